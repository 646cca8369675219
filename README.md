# Where the Waiting Goes

`waiting` shows why a command is slow when it's barely using the processor. It runs the command on
Linux, samples the state of each thread and the kernel routine in which it sleeps, and prints the
elapsed time by program and kind of wait. It doesn't need root.

Build it with `stet release -o out/waiting`, and put out/ on your PATH. Then put `waiting run` in
front of a command:

    waiting run sh -c 'sleep 1 | cat; python3 -c "
    import threading, time
    for _ in range(8): threading.Thread(target=threading.Event().wait, daemon=True).start()
    time.sleep(3)"'

When the command ends, a profile like this one goes to standard error:

    Elapsed: 4.04s, from 233 samples

    By program:
    100.0%      4.04s  sh
     75.2%      3.04s  ├─ python3  (+ 8 spare threads: 8 lock)
     74.2%      3.00s  │  ├─ [timer] hrtimer_nanosleep
      1.0%      0.04s  │  └─ [running]
     12.4%      0.50s  ├─ sleep
     12.4%      0.50s  │  └─ [timer] hrtimer_nanosleep
     12.4%      0.50s  └─ cat
     12.4%      0.50s     └─ [pipe] anon_pipe_read (for something to read)

    By kind of wait:
     86.6%      3.50s  [timer]
     12.4%      0.50s  [pipe]
      1.0%      0.04s  [running]

| Option, before the command | What it does |
|-|-|
| `-o FILE` | Saves the profile there, or adds it if the command's output goes to that file. If that fails, it's printed. |
| `-t FILE` | Uses your table of waits in place of the built-in one. |
| `--every TIME` | Sets the average time between samples, which is 20ms by default. They're closer at first, so that a short run has enough. |

The command keeps its input, output and exit code. If it wasn't started, the code is 2 for a wrong
option or table, 127 if it wasn't found, and otherwise 126. Ctrl-C still gives you the profile so far.

## Reading a profile
- **Each moment is counted once.** Programs that are alive together share it equally, and a program's
  threads share its part. Above, `sleep` and `cat` share one second.
- **A wait for a child goes to the child,** so `sh` has no time of its own. `[child]` is left only
  when no child could be seen. Reading, writing or polling only pipes whose other ends a process's
  descendants hold is a wait for a child too, as in `x=$(job)` or Python's `capture_output`.
- **Spare threads take no time.** They were idle for nearly all of their lives, and are summed up on
  their program's line. A thread that's stuck on a pipe or a socket for the whole run can look the
  same, so their kinds are given too.
- **`[unknown]`** is a routine that the table doesn't sort, or whose name the kernel hides, as it does
  for a program that runs as another user. Waits for the network are here.
- `[running]` includes waiting for a free processor, and `[stopped]` is a pause by a signal or a
  debugger. `(not sampled)` is time when nothing could be seen, as after Ctrl-Z.

## Limits
- **A worker's one long sleep can't be told from idleness.** It's set aside beside a working thread.
  Beside one that's nearly always parked but wakes now and then, such as a main thread that calls
  `join(0.1)` or one of Java's helpers, it gets half of the time, and `[lock]` gets the other half.
- **Idle means at rest for nine tenths of a thread's life.** A pool that polls on a timer, or rests on
  a pipe for only part of the run, counts as working, and can outweigh the real wait.
- **A parent that waits for its child by a timer, `select` or `epoll` shares the time with it,** as
  Node does.
- **A wait on a child's pipe stays with the parent if the pipe can't be identified.** That takes
  Linux 5.14, a 64-bit program on x86-64 or ARM64, and a system that lets you debug your own children.
  A child that runs as another user hides its pipes. A wait may also end before it's identified, so a
  parent keeps some of the time of children that live for only a few milliseconds.
- **A `poll` is identified by running `dd`,** which has to be on your PATH. It copies the poll's list
  of descriptors from the command's memory, without stopping it, in a millisecond or two. Samples are
  slower, and so fewer, if a parent has many polling threads or its children have thousands of open
  files.
- **`sigsuspend` is always `[child]`,** since shells wait there, even if a program wants an alarm.
- **A process whose parent has ended isn't followed,** so `(job &) | cat` shows only `cat`'s wait.
- **A signal that's sent to the whole process group, as by `kill %1`, may reach the command twice.**
  It shares the profiler's group, so that it keeps the terminal.

## Editing the table
Routines' names differ between kernels. If you know what an unknown one is, add a line for it:

    waiting table > waits.txt
    echo 'disk zil_commit_impl  # ZFS is saving' >> waits.txt
    waiting run -t waits.txt -o profile.txt sleep 1

## What's proved, and what's tested
Proved of the profile, for any samples and any table, whenever building it returns:
- Its times add up to the samples' lengths, to the microsecond. Given which threads are spare, each
  program's wait gets exactly what the sharing above gives it.
- A sample's time is `(not sampled)` if, and only if, the sample has no process. Otherwise it only goes
  to programs and waits that were in that sample.
- None goes to a wait for a child while a child of that process is seen. That includes a sleep that
  the sample says is on only descendants' pipes, if the table has its name. Finding those sleeps is
  only tested.
- A sleep whose name is hidden, or isn't in the table, is unknown.
- A *real* thread is one that's running, stopped or in a sleep that can't be interrupted, one that
  waits for a disk, a child or a lock other than the table's `parking` ones, or a main thread that isn't
  parked. It's never set aside. Unless it waits for a child that's seen, its wait gets at least an equal
  share, which parents that only wait and idle threads don't shrink, however many there are.
- An *idle* thread, which may be the main one, is parked, as it was for nine tenths of the time that
  it was seen and not stopped. It gets no time beside a real thread. Only tested: that it gives way to
  any other worker, that threads in one long sleep elsewhere are set aside, and how a process with no
  real thread shares its time.
- Every process in a sample has a wait that gets a share, unless it waits for a child that's seen.

Those bounds are defined in src/proofs/promises.stet, and the exact shares in src/proofs/profile.stet.

Proved of the rest:
- The samples' lengths add up to the time that was recorded, even after a long run's are thinned.
  Thinning keeps one sample of each pair, and time is only recorded as unseen if nothing was seen, its
  sample was far overdue, or the sampler reported a pause.
- Dividing a printed line's percentage and seconds among the lines below it loses nothing to rounding.
- The command is started at most once. Once it has ended, `main` returns its exit code, or 128 plus its
  signal's number. It's only sent a signal that the profiler got, and never SIGINT or SIGQUIT.

Only tested:
- **Taking the samples:** reading the clock and /proc, finding the children, noticing a pause, and
  handing the samples on to the profile. That they're a fair draw is tested on simulated jobs, for a
  job's start, its rhythm, the average of 100 runs, and thinning. The end of a run, after its last
  sample, is the exception: that sample stands for it too.
- **Finding the waits on descendants' pipes:** on drawn families of processes, and on the real kernel
  without root's capabilities, for each kind of call, pipe and holder of the other end. ARM64's numbers
  for the calls haven't been tried on a real machine.
- **Pauses:** that one of any length leaves each thread's share as it was.
- **The table:** reading it, and that each built-in line has the kind that its name suggests. Only
  the names that the test machine's kernel uses are tried for real.
- **The report:** grouping the times into a tree, which is compared with a plain model, the notes on
  spare threads, and writing it out without harm to the command's own output.
- **The command:** that it's started and waited for, that its streams and arguments pass through, that
  each signal is caught or passed on, and that the profiler ends by SIGINT if the command did.

The scripts in test/ run real commands on the real kernel, with up to 2,000 threads, real signals,
hidden names and a real disk. The disk's script is skipped unless it's on ext4, XFS or Btrfs.

Checked at run time: indexes, arithmetic, that each process has a thread and comes after its parent,
and that every thread has a history.
