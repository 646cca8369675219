# Reviews

## 2027-01-09, of 6fa4648
Tried the built program on x86-64, as root: the edges of `--min` and `--every`; odd arguments,
variables, PATHs and inherited limits; `-o` to links, full disks, pipes and the job's own logs;
signals; the profiler inside itself; jobs in sh, make, Perl, Node, Java and Python; locks on odd and
removed files; 200 servers; 2,000 polling threads; 3,000 children; and a tree 1,000 deep. I found no
fault in `--min` or in the sums. I didn't try a slow disk, a terminal, another user or ARM64.

### Bugs, worst first
1. **`-o` wipes a log that the job redirects its output to.**

       echo yesterday > mail.log
       waiting run -o mail.log sh -c 'echo sent >> mail.log'

   The log should keep both lines, by rule 8 in NOTES.md, and README.md says that the profile is added
   "if the command's output goes to that file". It holds only the profile, with no warning and exit
   code 0. The same happens to a script that begins with `exec >>mail.log 2>&1` and runs for a second,
   with `waiting run -o log JOB 3>>log`, and with `waiting run -o log JOB | tee -a log`.

2. **`-o` writes over the start of the job's output where it should add to it.**

       seq -f 'sent to member %g' 100 > members
       waiting run -o log cp members /dev/stdout > log

   The log should have all 100 lines, as it does without the profiler, and then the profile. It begins
   with the profile, and only 86 to 91 of the lines are left, with no warning. The job's whole output
   is lost in `waiting run -o log sh -c 'echo sent | tee /dev/stderr' 2>log`, and in
   `waiting run -o log sh -c 'echo failed >&2' >log 2>>log`. With `>>log` alone, nothing is lost.

3. **A large pool of processes gets almost no profile.**

       waiting run python3 -c 'import multiprocessing as m, time; m.Pool(700).map(time.sleep, [30]*700, 1)'

   Nearly all of it should be `[timer]`, as it is for 700 plain `m.Process`es (98%) or a pool of 400
   (94%). It gave 88% `(not sampled)` and 6% `[timer]`, with no warning, and nothing had been paused or
   hidden. A pool of 200 whose parent has 3,000 files open gave 88% too. README.md only says that such
   a job's samples are fewer. NOTES.md's rule on long intervals allows this, but here the whole wait
   is lost however long it lasts. The size that it takes will depend on the machine.

4. **A stray error is printed among the job's own.** The job is a C program that listens on a TCP
   socket, and 3,000 times forks a child and waits for it. Each child `poll`s that socket for 1 to 3ms
   and exits. `waiting run -o profile ./job` should print nothing, since neither the job nor the
   profile failed. In five runs of six, three of the six with `--every 1ms`, standard error got
   `Exec: a child couldn't be started because its input's file is missing. The program itself isn't
   missing. (said once an hour)`, which reads as if part of the job hadn't run. A like job in Python,
   with `select`, didn't show it in five runs.

### For the owner to decide
These follow the rules as they're written, but each could mislead you.
- **`--targets` can name the wrong server.** The main thread joins a worker that waits 3s for port
  2525, while a background thread sits on an idle connection to port 2526. If the background thread
  was started first, 98% goes to `127.0.0.1:2526`, and 2525 isn't listed. Started second, it's the
  other way round. The only hint is `1 network` among the spare threads. Should such threads share
  the time, or have no target?
- **One slow task in a thread pool is hidden.** With `p = ThreadPoolExecutor(8)`,
  `list(p.map(time.sleep, [.5]*7 + [3]))` gives 82% `[lock]` and 17% `[timer]`. The seven finished
  workers count as working, since they rested for under nine tenths of their lives, and the one that
  holds up the job is set aside. One slow mail server among quick ones would look like this.
- **Idle processes drown the real wait.** `multiprocessing.Pool(8).apply(time.sleep, [3])` gives 74%
  `[lock]`, 12% `[pipe]` and 12% `[timer]`. Rule 5 keeps every program, and so wins over rule 4.
- **An idle listener can take all of the time.** A main thread in `Event().wait(3)`, beside a thread
  in an `accept` that nobody calls, gives 98% `[network]`, and the main thread is set aside.
- **Half of the time goes to a runtime's own waits.** A Java program that only reads a socket for 4s
  shows 50% `[lock]`, and Node's `execSync("sleep 2")` shows 49% `[unknown]`. README.md gives both.
