# Reviews
Mended since: the first review's bugs 1 and 2 and its case of the wrong server, and the second's bug 2
and its case of `kill %1`. The rest are open.

## 2027-01-09, of 6fa4648
Tried the built program on x86-64, as root: the edges of `--min` and `--every`; odd arguments,
variables, PATHs and inherited limits; `-o` to links, full disks, pipes and the job's own logs;
signals; the profiler inside itself; jobs in sh, make, Perl, Node, Java and Python; locks on odd and
removed files; 200 servers; 2,000 polling threads; 3,000 children; and a tree 1,000 deep. I found no
fault in `--min` or in the sums. I didn't try a slow disk, a terminal, another user or ARM64.

### Bugs, worst first
1. **`-o` wipes a log that the job redirects its output to.**

       echo yesterday > mail.log
       waiting run -o mail.log sh -c 'echo sent >> mail.log'

   The log should keep both lines, by rule 8 in NOTES.md, and README.md says that the profile is added
   "if the command's output goes to that file". It holds only the profile, with no warning and exit
   code 0. The same happens to a script that begins with `exec >>mail.log 2>&1` and runs for a second,
   with `waiting run -o log JOB 3>>log`, and with `waiting run -o log JOB | tee -a log`.

2. **`-o` writes over the start of the job's output where it should add to it.**

       seq -f 'sent to member %g' 100 > members
       waiting run -o log cp members /dev/stdout > log

   The log should have all 100 lines, as it does without the profiler, and then the profile. It begins
   with the profile, and only 86 to 91 of the lines are left, with no warning. The job's whole output
   is lost in `waiting run -o log sh -c 'echo sent | tee /dev/stderr' 2>log`, and in
   `waiting run -o log sh -c 'echo failed >&2' >log 2>>log`. With `>>log` alone, nothing is lost.

3. **A large pool of processes gets almost no profile.**

       waiting run python3 -c 'import multiprocessing as m, time; m.Pool(700).map(time.sleep, [30]*700, 1)'

   Nearly all of it should be `[timer]`, as it is for 700 plain `m.Process`es (98%) or a pool of 400
   (94%). It gave 88% `(not sampled)` and 6% `[timer]`, with no warning, and nothing had been paused or
   hidden. A pool of 200 whose parent has 3,000 files open gave 88% too. README.md only says that such
   a job's samples are fewer. NOTES.md's rule on long intervals allows this, but here the whole wait
   is lost however long it lasts. The size that it takes will depend on the machine.

4. **A stray error is printed among the job's own.** The job is a C program that listens on a TCP
   socket, and 3,000 times forks a child and waits for it. Each child `poll`s that socket for 1 to 3ms
   and exits. `waiting run -o profile ./job` should print nothing, since neither the job nor the
   profile failed. In five runs of six, three of the six with `--every 1ms`, standard error got
   `Exec: a child couldn't be started because its input's file is missing. The program itself isn't
   missing. (said once an hour)`, which reads as if part of the job hadn't run. A like job in Python,
   with `select`, didn't show it in five runs.

### For the owner to decide
These follow the rules as they're written, but each could mislead you.
- **`--targets` can name the wrong server.** The main thread joins a worker that waits 3s for port
  2525, while a background thread sits on an idle connection to port 2526. If the background thread
  was started first, 98% goes to `127.0.0.1:2526`, and 2525 isn't listed. Started second, it's the
  other way round. The only hint is `1 network` among the spare threads. Should such threads share
  the time, or have no target?
- **One slow task in a thread pool is hidden.** With `p = ThreadPoolExecutor(8)`,
  `list(p.map(time.sleep, [.5]*7 + [3]))` gives 82% `[lock]` and 17% `[timer]`. The seven finished
  workers count as working, since they rested for under nine tenths of their lives, and the one that
  holds up the job is set aside. One slow mail server among quick ones would look like this.
- **Idle processes drown the real wait.** `multiprocessing.Pool(8).apply(time.sleep, [3])` gives 74%
  `[lock]`, 12% `[pipe]` and 12% `[timer]`. Rule 5 keeps every program, and so wins over rule 4.
- **An idle listener can take all of the time.** A main thread in `Event().wait(3)`, beside a thread
  in an `accept` that nobody calls, gives 98% `[network]`, and the main thread is set aside.
- **Half of the time goes to a runtime's own waits.** A Java program that only reads a socket for 4s
  shows 50% `[lock]`, and Node's `execSync("sleep 2")` shows 49% `[unknown]`. README.md gives both.

## 2027-01-09, of c8adfb2
This looks where the review above didn't. The code is the same, so its four bugs are still open.

Tried the built program on x86-64, as root: shares against those that jobs measured for themselves, on
one, two and four processors; a terminal, with Ctrl-C, Ctrl-Z, a background read and a hangup; direct,
synced and uncached work on ext4; SMTP by Python, Perl and curl; Go, ssh, wget, strace and gdb; closed,
full and non-blocking streams; odd tables and process names; `-o` into a folder that the job replaces;
and an eight-minute run that was thinned, which kept its shares and stayed near 32 MB. I saw no crash,
and no wrong exit code or target. I didn't try a really slow disk, another user or ARM64.

### Bugs, worst first
Both give wrong shares with no warning. They're biases, and not noise: each run was off the same way,
by far more than 1,000 samples allow. A release build shows them too.

1. **On one processor, half of a job's running time is shown as waiting.** With this in half.py, run
   `taskset -c 0 waiting run python3 half.py`, which stands in for a server with one core.

       import time
       start = time.time()
       while time.time() < start + 20:
           until = time.time() + .002
           while time.time() < until: pass
           time.sleep(.002)
       print(time.process_time() / (time.time() - start))

   It should be about half `[running]`, by rule 7. The job prints 0.49, and that's the profile on two
   processors, or with the job and the profiler on one each. It gave 25 to 27% `[running]`, 40 to 43%
   `[timer]` and 32 to 34% `[unknown]`, whose name is hidden. NOTES.md lets a *sleep* lose its name on a
   busy processor, but here three quarters of the run is put down to sleeps, and the job slept for half.
   With 1ms of work and 9ms of sleep, 10.6% was shown as 3.7%. An SMTP loop that used 26% of the
   processor was shown as 20%.

2. **A wait for a child's output takes time from other waits, if the parent has many files open.** With
   this in job.py, run `waiting run python3 job.py 4000`, where `ulimit -n` allows that many.

       import subprocess, sys, threading, time
       files = [open('/dev/null') for _ in range(int(sys.argv[1]))]
       start, paused = time.time(), 0
       while time.time() < start + 30:
           subprocess.run(['sleep', '.01'], capture_output=True)
           t = time.time(); threading.Event().wait(.03); paused += time.time() - t
       print(paused / (time.time() - start))

   `[lock]` should have the 71% that the job prints, by rule 7, as it does with no files open or
   without `capture_output`. It got 44 to 48%. The wait for `sleep`, which is under 29% of the run, got
   about half: 23 to 26% as `sleep`'s `[timer]`, and 24 to 27% more as python3's `[unknown]` poll. With
   900 files, which is within the usual limit, `[lock]` got 60 to 63%. README.md says that samples may be
   fewer, and that a short wait may stay with the parent, but not that other waits shrink. NOTES.md
   adds the time to read a sample to its slot, but rule 7 must always hold.

### For the owner to decide
README.md or NOTES.md allows each of these. The first two change what your job does, despite rule 6.
- **`kill %1` can cut the job's cleanup short.** README.md says that a signal to the group "may" reach
  the command twice, but it nearly always does. A Python job whose SIGTERM handler calls `sys.exit(1)`,
  and whose `finally` takes 0.1s to save its work, saved it 60 times in 60 by itself. Under the profiler
  it saved it once in 60, or 12 times on one processor. A mailing job could lose its list of who's been
  mailed. Is that a fair price for keeping the terminal?
- **A SIGINT to the profiler alone is dropped, so the mail keeps going out.** With
  `timeout --foreground -s INT 1` in front, `sh -c 'for i in 1 2 3 4; do sleep .9; echo sent $i; done'`
  sends one by itself, and all four under `waiting run`. Should a SIGINT that's not a terminal's be
  passed on?
- **A job that shows its progress in its name has no useful "By program".** With `--min 1`,
  `perl -e 'for (1..300) { $0 = "mail $_/300"; select undef, undef, undef, .05 }'` has only
  `100.0% (301 small lines)` there, since each name gets a line.
- **Logging through `tee` halves every share.** `bash -c 'exec > >(tee -a log); sleep 3; echo sent'` gives
  50% `[pipe]`. These are the idle processes of the review above, in a form that many scripts have.
- **Threads that poll on a timer drown the real wait.** Eight that loop on `time.sleep(.5)`, beside a
  main thread that waits 4s on a socket, give 88% `[timer]` and 11% `[network]`.
- **A sleep that's resumed after Ctrl-Z can lose its kind.** After `fg`, the rest of `sleep 3` is
  `[unknown] do_syscall_64` on this kernel, and that name is too general to add to the table.
