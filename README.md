# Where the Waiting Goes

`waiting` shows why a command is slow when it's barely using the processor. It runs the command on
Linux, samples the state of each thread and the kernel routine in which it sleeps, and prints the
elapsed time by program and kind of wait. It doesn't need root.

Build it with `stet release -o out/waiting`, and put out/ on your PATH. Then put `waiting run` in
front of a command:

    waiting run sh -c 'sleep 1 | cat; python3 -c "
    import threading, time
    for _ in range(8): threading.Thread(target=threading.Event().wait, daemon=True).start()
    time.sleep(3)"'

When the command ends, a profile like this one goes to standard error:

    Elapsed: 4.04s, from 233 samples

    By program:
    100.0%      4.04s  sh
     75.2%      3.04s  ├─ python3  (+ 8 spare threads: 8 lock)
     74.2%      3.00s  │  ├─ [timer] hrtimer_nanosleep
      1.0%      0.04s  │  └─ [running]
     12.4%      0.50s  ├─ sleep
     12.4%      0.50s  │  └─ [timer] hrtimer_nanosleep
     12.4%      0.50s  └─ cat
     12.4%      0.50s     └─ [pipe] anon_pipe_read (for something to read)

    By kind of wait:
     86.6%      3.50s  [timer]
     12.4%      0.50s  [pipe]
      1.0%      0.04s  [running]

| Option, before the command | What it does |
|-|-|
| `-o FILE` | Saves the profile there. If that fails, it's printed. |
| `-t FILE` | Uses your table of waits in place of the built-in one. |
| `--every TIME` | Sets the average time between samples, which is 20ms by default. They're closer together at first, so a short run has enough. |

The command keeps its input, output and exit code. If it wasn't started, the code is 2 for a wrong
option or table, 127 if it wasn't found, and otherwise 126. Ctrl-C still gives you the profile so far.

## Reading a profile
- **Each moment is counted once.** Programs that are alive together share it equally, and a program's
  threads share its part. Above, `sleep` and `cat` share one second.
- **A wait for a child goes to the child,** so `sh` has no time of its own. `[child]` is left only
  when no child could be seen.
- **Spare threads take no time.** They were idle nearly from start to finish, and are
  summed up on its line. A thread that's stuck on a pipe or a socket for the whole run can look the
  same, so their kinds are given too.
- **`[unknown]`** is a routine that the table doesn't sort, or whose name the kernel hides, as it does
  for a program that runs as another user. Waits for the network are here.
- `[running]` includes waiting for a free processor, and `[stopped]` is a pause by a signal or a
  debugger. `(not sampled)` is time when nothing could be seen, as after Ctrl-Z.

## Editing the table
Routines' names differ between kernels. If you know what an unknown one is, add a line for it:

    waiting table > waits.txt
    echo 'disk zil_commit_impl  # ZFS is saving' >> waits.txt
    waiting run -t waits.txt -o profile.txt sleep 1

## What's proved, and what's tested
Proved, for every input:
- The samples' lengths add up to the time that was recorded, even after a long run's are thinned,
  and the profile's times add up to the samples' lengths, to the microsecond. Reading the clock is
  only tested.
- Dividing a printed line's percentage and seconds among the lines below it loses nothing to rounding.
  Grouping the times into a tree and writing it out are only tested.
- A process with an observed child has its waits for children left out, and keeps the other waits
  of its counted threads. Finding the children, and that the time then reaches them, are only tested.
- A sleep whose name is hidden, or isn't in the table, is unknown. Reading the names and the table is
  only tested.
- A process never has all its threads set aside. Nor is a thread set aside while it's running, or
  waiting for a disk, a child or a lock other than the table's `parking` ones. That idle threads are
  set aside is only tested.
- The command is started at most once.

Tests also run real commands on the real kernel, with up to 2,000 threads. They check the shares, and
that a command's streams, arguments, signals and exit code pass through. Hidden names are only tested
with a simulated /proc. Indexes and arithmetic are checked at run time.
