# Notes

## Rules that must always hold
README.md's limits say where the program falls short of one of these.

1. No time is lost or counted twice. The shares add up to the elapsed time, and a kind's targets add
   up to that kind's line, as printed. Naming targets moves no time between programs or kinds.
2. While a parent waits for a child that can be seen, the time goes to what the child is doing. That
   includes a read, a write or a `poll` on only pipes whose other ends its seen descendants hold.
3. A wait whose name is hidden, or isn't in my table, is called unknown. It's never guessed.
4. Idle threads don't drown out the real wait, however many there are. Idle means at rest for nine
   tenths of a thread's life.
5. Setting threads aside never hides work, a wait for a disk, a file lock or a child, or a whole
   program.
6. My job runs once, as it would have without the profiler, and I get its exit code. So it gets a
   SIGTERM or SIGHUP once.
7. The samples are a fair draw of the run: its start, its end and its rhythm aren't favored, and a
   wait that's slow to identify takes no time from the others.
8. Writing the profile never removes or overwrites anything that was in a file.
9. Looking at a wait neither guesses nor disturbs my job, and doesn't need root. No wait is handed to
   a child, called the network or given a target on a guess: where looking fails or comes too late, it
   keeps the table's kind and has no target. Looking sends nothing, and takes none of my job's data or
   locks.
10. A job with no network socket, run without `--targets`, isn't sampled less often for the sake of
    the network.
11. The program is one static file, so it reads a job's memory by running `dd`.
12. With `--min`, every line that isn't small is still there, in the same order, and with the same
    percentage and seconds as without it. A line is small if it would show less than PERCENT.

## Other rules that a user would notice
These are the ones that neither SPEC.md nor README.md gives.

### Spare threads
- A thread is at rest in `parking` routines, however often it wakes. Any but the main thread is also
  at rest in one unbroken sleep that fills over half of its process's life and nine tenths of the time
  from its own start to its process's end. An idle thread is only set aside while it's asleep there.
- If all of a process's threads are idle, those in one unbroken `parking` sleep give way to the rest,
  of which one counts for each routine. If there are no others, they all count.
- A program's line shows the group of spare threads that was set aside for longest in one process. One
  that's on a network socket is `network` there.

### Children and programs
- The kernel doesn't say which child a parent waits for, so all its live children share the time.
- Named pipes count as pipes, and `splice`, `tee`, `vmsplice` and `sendfile` as reads and writes of
  them. A poll's negative descriptors are skipped, and a poll of nothing is on neither pipes nor the
  network. What a poll asks of a pipe matters only if that descriptor is open both ways.
- A child with its parent's name shares the parent's line. Names are the kernel's, cut to 15 bytes.
- The profile ends when the command's own process does. A process that outlives its parent is left
  running, and one that lives between two samples is missed.

### Targets
- A target is what was waited on at each sample. Several sockets' different peers are in byte order.
- Where one idle thread counts for several in its routine, the one with the lowest ID gives the kind.
  Any other spare thread, and a wait that went to a child, add to no target.
- A socket is only a target under `[network]` or `[unknown]`, and a file under `[lock]` or `[disk]`. So
  a wait on a socket that the table calls a timer has none. Nor has a lock that's inside the kernel.
- `(not identified)` is sorted as a target is. Under `[unknown]` it includes the time that wasn't sampled.
- For a target, `sendfile`, `splice` and `copy_file_range` are reads and writes.
- A look only counts if the thread hasn't woken since it was sampled. A process's sleeps aren't looked
  at for the network until it's seen to hold a network socket. Searches that find none take at most a
  twenty-fifth of the time, apart from each process's first. Each sample searches up to 256 of a
  process's descriptors.

### Samples
- The run is cut into slots, and each is sampled once, at a random moment. A slot is a tenth of the
  time so far, but at least 1ms and at most `--every`. A job that ends before any sample is
  `(not sampled)`.
- A slot's end is fixed before its sample is read. It leaves as much time after the sample as the
  second slowest of the last 50 took, as far as fits in a slot of 2s. That doesn't count searches for
  network sockets. A sample that takes longer leaves the extra time to the next.
- Once 200,000 sightings of threads and 200 samples are held, one of every two, chosen at random,
  stands for both, and samples are taken half as often. The heading counts those that were kept.
- The slot before a pause of the profiler is `(not sampled)` too. Any SIGCONT is taken for a pause, even
  the one that `timeout` sends. `(not sampled)` counts as unknown in the totals by kind.
- A pause doesn't break a thread's sleep, and time for which it's stopped isn't part of its life here.
  A pause of the job alone has to last long enough for a sample to show it.
- On a busy processor, the kernel may give no name for a sleep that has just begun. So a job with many
  short waits can have some `(name hidden)` time even though its names are visible.

### The report
- Lines are rounded so that they add up, so a last digit may differ from the plainly rounded one.
- `--min` leaves out `(not sampled)`, `(name hidden)` and `(not identified)` as it does any line. A
  routine that had a line of its own keeps it, even if it's the only one left.
- PERCENT is from 0 to 100, with at most one digit after a point. `.5` will do, but `5.`, a sign or an
  exponent is refused.
- `-o` takes no lock, and if a disk fills up, the part of the profile that fitted stays in the file. A
  file that can be written but not read gets a line break first, unless it's empty. The table's own
  file is refused before the command starts.
- A standard stream that leads to a file is switched to append before the profiler writes to it, and
  stays so for the script that shares it.
- A profile that couldn't be saved doesn't change the exit code, so that nothing retries a job that
  succeeded.

### Signals, and starting the command
- Every signal that would end the profiler is passed on to the command, apart from SIGINT and SIGQUIT.
  If the profiler is killed, by SIGKILL, a fault or one of its own limits, the command runs on.
- A SIGTERM or SIGHUP is held for 250ms, and dropped if the group got one of its kind within 250ms
  either way. It's passed on at once if the job has left the group, as `timeout` does, or if it came
  before the job started. One that the group gets in the very instant of that start can be missed.
- If the profiler was started with SIGTERM ignored, knowing the group's takes GNU's /usr/bin/env.
- While the profile is being written, SIGINT, SIGQUIT, SIGTERM or SIGHUP leaves it 5s to finish.
- The command doesn't get variables whose names begin with STET_, and never inherits blocked signals,
  or an ignored SIGPIPE or SIGCHLD. A script without #! is refused.
- A kernel without /proc/thread-self/wchan or children is refused before the command starts.
- A table with a wrong or repeated line is refused, with that line's number.
