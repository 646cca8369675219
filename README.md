# Where the Waiting Goes

`waiting` shows why a command is slow when it's barely using the processor. Say that a mailing job takes
an hour. This tool runs the job, and tells you how much of that hour each of its programs spent waiting
for a disk, a pipe, a lock, a timer or the network.

It works by taking about 50 samples a second, each of which notes whether every thread is running or
asleep, and the name of the kernel routine in which it sleeps. A table that you can edit sorts those
names into kinds of wait. It runs on Linux, and doesn't need root.

## Profiling a command
Build the program in this folder, and put it on your PATH:

```sh
stet release -o out/waiting
export PATH="$PWD/out:$PATH"
```

Then put `waiting run` in front of a command. This one sleeps for three seconds, and then runs a
pipeline for one more:

```sh
waiting run sh -c 'sleep 3; sleep 1 | cat'
```

When the command ends, its profile goes to standard error. Your numbers will differ a little, and so
may the routines' names.

```text
Elapsed: 4.00s, from 251 samples

By program:
100.0%      4.00s  sh
 87.5%      3.50s  ├─ sleep
 87.5%      3.50s  │  └─ [timer] hrtimer_nanosleep
 12.5%      0.50s  ├─ cat
 12.5%      0.50s  │  └─ [pipe] anon_pipe_read (for something to read)
  0.0%      0.00s  └─ [running]

By kind of wait:
 87.5%      3.50s  [timer]
 12.5%      0.50s  [pipe]
  0.0%      0.00s  [running]
```

The command keeps its input, output and exit code. If it wasn't started, the code is 2 for a wrong
option or table, 127 if it wasn't found, and otherwise 126. Ctrl-C still gives you the profile so far.
In a log, the profile comes after the command's output, and before what your script writes next.

## Reading a profile
"By program" shows each program below the one that started it, with its kinds of wait in brackets.
"By kind of wait" adds up the same time over all of the programs.

- **Each moment is counted once.** Programs that are alive together share it equally, and a program's
  threads share its part. Above, `sleep` and `cat` share the last second.
- **A wait for a child goes to the child,** so `sh` has no wait of its own. `[child]` is left only
  when no child could be seen. Reading, writing or polling only pipes whose other ends a process's
  descendants hold is a wait for a child too, as in `x=$(job)` or Python's `capture_output`.
- **Spare threads take no time.** They were idle for nearly all of their lives, so they're *set aside*,
  and summed up on their program's line, as in `python3  (+ 8 spare threads: 8 lock)`. A thread that's
  stuck on a pipe or a socket for the whole run can look the same, so their kinds are given too.
- **`[lock]`** is a wait for a lock, such as one on a file. It's also shown for a *parked* thread, which
  is waiting for another thread or to be given work.
- **`[network]`** is reading, writing, connecting or accepting on a TCP or UDP socket, or a `poll` or
  `select` on only those. It's found with or without `--targets`.
- **`[unknown]`** is a routine that the table doesn't sort, or whose name the kernel hides, as it does
  for a program that runs as another user. Waits on a local socket or a terminal are here, and so is
  every `epoll`, since an event loop watches idle connections too.
- `[running]` includes waiting for a free processor, and `[stopped]` is a pause by a signal or a
  debugger. `(not sampled)` is time when nothing could be seen, as after Ctrl-Z.

## Options
Options go between `run` and the command.

| Option | What it does |
|-|-|
| `-o FILE` | It adds the profile to the end of that file, on a new line, or creates the file. A file is never replaced, so two runs leave two profiles. If saving fails, the profile is printed. |
| `--targets` | It shows which servers and files each kind of wait was on. |
| `--min PERCENT` | It leaves out the lines that show less than this, such as `1`, `0.5` or `2.5%`. |
| `-t FILE` | It uses your table of waits in place of the built-in one. |
| `--every TIME` | It sets the average time between samples, which is 20ms by default. They're closer at first, so that a short run has enough. |

### Which server, or which file
A wait's *target* is the server or the file that it was on. This job waits two seconds for a server
that never answers, and then sleeps for one:

```sh
waiting run --targets python3 -c '
import select, socket, time
server = socket.create_server(("127.0.0.1", 2525))
select.select([socket.create_connection(("127.0.0.1", 2525))], [], [], 2)
time.sleep(1)'
```

"By program" is as it would be without the option, and the profile ends like this:

```text
By kind of wait:
 65.6%      2.00s  [network]
 65.6%      2.00s  └─ 127.0.0.1:2525
 32.8%      1.00s  [timer]
  1.6%      0.05s  [running]
```

| Target | What it means |
|-|-|
| `192.0.2.7:25`, `[2001:db8::5]:443` | The wait was on a socket with that peer, or one that was connecting to it. Names are never looked up. |
| `port 8080` | The socket had no peer, as a listening one doesn't. |
| `192.0.2.7:25, port 8080`, `many peers` | The wait was on several sockets at once, or idle threads were on several, and nothing says which one matters. Up to three different peers are listed. |
| `192.0.2.7:25 or something else` | An `epoll` watched that socket, or a `poll` or `select` had other things too. These stay `[unknown]`. |
| `/srv/club/list.lock` | The wait was for a lock on that file, or for a disk while that file was read, written or synced. |
| `(not identified)` | This is the rest of that kind's time. A kind with no target at all has no lines below it. |

### Leaving out the small lines
With `--min 1`, a line that would show less than 1.0% is left out, along with all that's below it. The
line above still counts its time, and the others keep their order and their numbers. So with
`--targets`, a job that talks to many servers may end like this:

```text
By kind of wait:
 99.5%     59.70s  [network]
 40.0%     24.00s  ├─ 192.0.2.7:25
 59.5%     35.70s  └─ (199 small lines)
  0.5%      0.30s  (2 small lines)
```

A line such as `(199 small lines)` has their sum, so that the top level still adds up to the elapsed
time, and a kind's targets to its line. It's only printed in those places, and not for `0.0% 0.00s`.

### Editing the table
Routines' names differ between kernels. If you know what an unknown one is, add a line for it:

```sh
waiting table > waits.txt
echo 'disk zil_commit_impl  # ZFS is saving' >> waits.txt
waiting run -t waits.txt -o profile.txt sleep 1
```

A routine that's listed as `unknown` becomes `[network]` whenever its thread is seen to be on the
network. Any other kind stands, including `network` itself.

## Limits
The everyday limits come first, and the details of the kernel last. A few of them fall short of a rule
in [NOTES.md](NOTES.md), and say so. Those rules still stand.

### Shares that can mislead you
- **Idle processes share the time.** One busy worker in a pool of eight processes gets an eighth of it,
  and a script that logs with `exec > >(tee log)` shows half of its time as `tee`'s `[pipe]`. Only
  threads are set aside, since the rule that no program is hidden (rule 5) wins over the rule that
  idle threads don't drown out the real wait (rule 4).
- **On one processor, short bursts of work are shown as waits.** A job that ran for half of its time,
  in 2ms bursts, showed 24% `[running]`. This falls short of the rule that the samples are a fair draw
  (rule 7).
- **A parent that waits for its child by a timer, `select` or `epoll` shares the time with it,** as
  Node does.
- **A process whose parent has ended isn't followed,** so `(job &) | cat` shows only `cat`'s wait.
- **A job that keeps renaming itself gets a line for each name.** If it shows its progress in its name,
  read "By kind of wait" instead.
- **A sleep that's resumed after Ctrl-Z may become `[unknown]`,** since the kernel may give it a name
  that's too general for the table.

### Jobs with several threads
- **One slow task in a thread pool can be set aside, which leaves the time to `[lock]`.** Its one long
  sleep looks idle, while the workers that have finished count as working. The real wait is then lost
  among threads that have nothing to do, which rule 4 is meant to prevent.
- **An idle listener beside a parked main thread takes all of the time.** If the main thread is in
  `Event().wait(3)`, and another is in an `accept` that nobody calls, the profile shows `[network]`.
  This falls short of the rule that idle threads don't drown out the real wait (rule 4).
- **A worker's one long sleep can't be told from idleness.** It's set aside beside a working thread.
  Beside one that's nearly always parked but wakes now and then, such as a main thread that calls
  `join(0.1)` or one of Java's helpers, it gets half of the time, and `[lock]` gets the other half.
- **A thread is only idle if it's at rest for nine tenths of its life.** A pool that polls on a timer,
  or rests on a pipe for only part of the run, counts as working, and can outweigh the real wait.

### Logs and signals
- **Another writer has to append, or it may write over the profile.** So use `3>>log` and `tee -a log`,
  and not `3>log` or `tee log`. Standard output and error can be opened either way. A `tee` that's
  behind may add the command's last lines after the profile.
- **A SIGINT that's sent to the profiler alone never reaches the job,** so `kill -INT` doesn't stop it.
  Ctrl-C does, since the terminal sends it to both. This falls short of the rule that your job runs as
  it would have without the profiler (rule 6).
- **Some signals can reach the command twice,** which falls short of rule 6 too. That happens to one
  that's sent to both the profiler and the command by name, as `pkill -f` may do, and to one such as
  SIGUSR1 that's sent to the whole process group. The command shares the profiler's group, so that it
  keeps the terminal. The group's SIGTERM, SIGHUP, SIGINT and SIGQUIT arrive once.
- **A SIGTERM or SIGHUP that's sent to the profiler alone may be passed on up to half a second late,**
  and two of a kind within that time may count as one. That's how long it takes to rule out that it
  went to the whole process group, as by `kill %1`, and so has reached the command already. A
  `/bin/sh` waits in the group to tell, and ends with the profiler. If it can't run, or is killed, every
  SIGTERM and SIGHUP is passed on.
- **Short-lived children that poll a socket can cause a stray message on standard error,** which begins
  "Exec: a child couldn't be started". It's about the profiler's `dd`, and not your job. It falls short
  of rule 6, since the job's standard error wouldn't have had it.

### Very large jobs
- **A very large pool gets almost no profile.** `multiprocessing.Pool(700)` gave 92% `(not sampled)`,
  because its samples took too long to count. The few that do count aren't a fair draw of the run, so
  this falls short of rule 7.
- **Slow samples are fewer, so their shares are rougher.** They're slow if a parent has many polling
  threads, or waits on something other than the standard streams of children that have thousands of
  open files. They're also slow for a job that uses the network, if it has many polling threads or the
  machine has thousands of connections. Every sample is then given as long, so no wait gains by being
  slow. If fewer than one sample in 25 is slow, the extra time may go to the sample after it.
- **A process's first network socket may be noticed late.** The delay is about a third of a second and
  four samples for each thousand files that it has open, and more if many processes are waiting. That's
  what keeps a job with no network socket sampled as often as ever.

### What the kernel doesn't show
To find a wait's pipe, socket or file, the profiler *looks* at the thread's system call. That takes a
64-bit program on x86-64 or ARM64, a system that lets you debug your own children, and a routine that's
in the table.

- **A `poll` or a `select` is identified by running `dd`,** which has to be on your PATH. It copies the
  list of descriptors from the command's memory, without stopping it, in a millisecond or two.
- **A wait on a child's pipe stays with the parent if the pipe can't be identified.** That also takes
  Linux 5.14, and a child that runs as another user hides its pipes. A wait may end before it's
  identified, so a parent keeps some of the time of children that live for only a few milliseconds.
- **Where looking fails, a wait keeps the table's kind and has no target,** so a wait for the network
  stays `[unknown]`. Looking doesn't see a UDP socket that has no port yet, a socket from another
  network namespace, an `epoll` inside another, or io_uring's work.
- **A wait that ends before the look does is treated in the same way.** A look takes about a tenth of a
  millisecond, which is longer than many of a fast disk's waits. For a `poll` or a `select` it takes
  about two, and more if many threads poll, so a fifth of a job's 10ms polls may stay `[unknown]`. A
  socket that's closed within a few milliseconds of the sample is missed too.
- **Not every wait for a disk has a file.** Opening a file, a mapped page, a copy between two files
  and a file that's been removed have none. A mapped page that's fetched in the middle of a read or a
  write is put down to that call's file.
- **`sigsuspend` is always `[child]`,** since shells wait there, even if a program wants an alarm.

## What's proved, and what's tested
A promise that's *proved* has been checked by Stet's prover for every possible input. One that's *only
tested* has been tried on examples.

In short, it's proved that no time is lost or counted twice, that a wait for a child gets no time while
a child is seen, that an unfamiliar name stays unknown, and that your job is started at most once.
But the proofs take the samples as given. Whether those show what your job really did is only tested.

### What's proved
These hold of the profile, for any samples and any table, unless the profiler crashes:
- Its times add up to the samples' lengths, to the microsecond. Once the spare threads are chosen, each
  program's wait gets exactly the share that "Reading a profile" describes.
- A sample's time is `(not sampled)` if, and only if, the sample has no process. Otherwise it only goes
  to programs and waits that were in that sample.
- No time goes to a wait for a child while a child of that process is seen. That includes a sleep that
  was found to be on only descendants' pipes, if the table has its name.
- A sleep whose name is hidden, or isn't in the table, is unknown and has no target. Any other has the
  table's kind, except that an unknown one is the network if it was found to be on only network sockets.
- A wait has no target but the one that was found for its thread, unless that's an idle thread that
  counts for others in its routine. Then it has the peers of just those that have its kind, and leaves
  none out. Wording them as one target is only tested.
- A target's name changes neither the wait's kind nor whether it goes to a child.
- Every process in a sample gets a share, unless one of its threads waits for a child that's seen.

These hold of spare threads, where *parked* means asleep in one of the table's `parking` routines:
- A *real* thread is never set aside. That's one that is:
  - running, stopped, or in a sleep that can't be interrupted;
  - waiting for a disk, a child, or a lock in which it isn't parked; or
  - the main thread, unless it's parked.
- A parked thread gets no time while its process has a real thread, if it was parked for nine tenths of
  the time that it was seen and not stopped. That goes for the main thread too.
- A real thread's wait gets at least an equal share, unless it's for a child that's seen. Those parked
  threads don't shrink that share, and nor do threads that wait for a child that's seen. An idle
  *process* does, so one busy worker in a pool of eight processes gets an eighth of the time.

The rest of choosing spare threads is only tested: that parked ones give way to other workers, that
ones in a long sleep elsewhere are set aside, that targets make no difference, and who gets the time in
a process with no real thread. So a worker that waits for a server, a pipe or a timer may be set aside,
along with its target.

The shares are defined in src/proofs/profile.stet, and the promises about them in
src/proofs/promises.stet.

These hold of the rest of the program:
- The samples' lengths add up to the time that was recorded, even after a long run's are thinned by
  keeping one of each pair.
- Time is only recorded as `(not sampled)` if nothing was seen, a pause was reported, or a sample would
  stand for more than 2s plus twice the time between samples. That last case includes a job so large
  that the profiler takes that long to look at it, so most of such a run can be `(not sampled)`.
- Dividing a line's percentage and seconds among the lines below it loses nothing to rounding, and
  gives none of them a larger percentage than its own.
- Of the lines directly below another, or at the top level, `--min` keeps just those that aren't small,
  in order and with the same numbers. With `(N small lines)`, they add up as before. Where that line is
  wanted, and drawing the tree, are only tested.
- The profiler never replaces, cuts or removes a file. It only opens one to read it or to add to its
  end. What it writes through its own standard output and error is only tested, and so is that the
  `dd` and `sh` that it runs change no file.
- The command is started at most once. It's only sent a signal that the profiler got, and never SIGINT
  or SIGQUIT.
- Once the command has ended, the exit code is the command's, or 128 plus its signal's number, unless
  the profiler itself crashes or ends by a signal.

### What's only tested
- **Taking the samples** is only tested. That covers reading the clock and /proc, finding the children,
  noticing a pause, and handing the samples on to the profile. That they're a fair draw is tested on
  simulated jobs, for a job's start, its rhythm, the average of 100 runs, thinning, and waits that are
  slow to look at. Real jobs with thousands of files are compared with their own clocks. The end of a
  run, after its last sample, is the exception: that sample stands for it too.
- **Finding the waits on descendants' pipes** is tested on generated families of processes. It's also
  tried on the real kernel without root's capabilities, for each kind of call, pipe and holder of the
  other end. ARM64's numbers for the calls haven't been tried on a real machine.
- **Finding the network and the targets** is tested on generated sets of descriptors. It's also tried on
  the real kernel without root's capabilities, for nearly every call on a socket, each sort of socket
  and file lock, and a synced file. That looking leaves a job's data and locks alone, and adds nothing
  to a wait's share, is tried there too. ARM64 and a second network namespace haven't been tried on a
  real machine.
- **Pauses** are tested to leave each thread's share as it was, however long they are.
- **The table** is tested for how it's read, and each built-in line for having the kind that its name
  suggests. Only the names that the test machine's kernel uses are tried for real.
- **The report's** tree is compared with a plain model. Tests also check that a kind's targets add up
  to its line and move no other, the notes on spare threads, and how PERCENT is read. A profile with
  `--min` is compared with the same one without it, for its lines, sums and joints. That the profile
  follows the command's output is tried on real logs, for each way to open and write one.
- **Running the command** is tested: it's started and waited for, its streams and arguments pass
  through, each signal is caught or passed on, and the profiler ends by SIGINT if the command did. That
  a SIGTERM or SIGHUP arrives once, and in time, is tried with generated timings and with real groups.

The scripts in test/ run real commands on the real kernel, with up to 2,000 threads, real signals,
hidden names and a real disk. The disk's script is skipped unless it's on ext4, XFS or Btrfs.

Some things are checked as the program runs, and would make it crash: indexes, arithmetic, that each
process has a thread and comes after its parent, and that every thread has a history.

## Changing the program
[NOTES.md](NOTES.md) has the rules that a change has to keep. To check one, run `stet prove --thorough`,
and then `stet test --thorough --scripts`.

In src/, sampler.stet takes each sample at the time that slots.stet gives. proc.stet reads the threads,
and pipes.stet and target_finder.stet look at what they're waiting on. recording.stet keeps the samples
until the job ends. Then spare.stet finds the idle threads, profile.stet divides the time, and
report.stet draws the tree.
