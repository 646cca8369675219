#!/usr/bin/env python3
"""Profiles real commands on the real kernel, with the built program, $PROGRAM."""
import os
import re
import subprocess

from profiling import expect, profile, python, shell

text = expect(["sleep", "1"], {"sleep/[timer]": 80})
assert float(re.match(r"Elapsed: ([\d.]+)s", text)[1]) >= 1, text

# A job that's shorter than the period isn't judged by how it began.
expect(["--every", "5s", "sleep", "1"], {"sleep/[timer]": 80})

expect(shell("timeout 9 sleep 1; true"), {"sh/timeout/sleep/[timer]": 75})
expect(["--min", "20", *shell("timeout 9 sh -c '(sleep 2); true'; true")], {"sh/timeout/sh/sleep/[timer]": 75})
expect(shell("sleep 1 & wait"), {"sh/sleep/[timer]": 75})
expect(shell("sleep 1 | cat"), {"sh/sleep/[timer]": 38, "sh/cat/[pipe]": 38})
expect(shell("yes | sleep 1"), {"sh/sleep/[timer]": 38, "sh/yes/[pipe]": 38})
expect(shell("timeout 1 sha256sum /dev/zero; true"), {"sh/timeout/sha256sum/[running]": 75})
expect(shell("(sleep 1; kill -CONT $$) & kill -STOP $$"), {"sh/[stopped]": 38})

with subprocess.Popen(["flock", "held", "sh", "-c", "echo; sleep 2"], stdout=subprocess.PIPE) as holder:
    holder.stdout.readline()
    expect(["flock", "held", "true"], {"flock/[lock]": 75})

text = expect(python("start(time.sleep, 99); time.sleep(3)"), {"job/[timer]": 80})
assert "job  (+ 21 spare threads: 20 lock, 1 timer)" in text, text
expect(python("start(time.sleep, 3).join()"), {"job/[timer]": 80})
expect(python("start(subprocess.run, ['sleep', '3']).join()"), {"job/sleep/[timer]": 80})

# The main thread only joins a worker, beside a pool that's idle on a pipe.
expect(python("""
import os
for _ in range(20): start(os.read, os.pipe()[0], 1)
start(time.sleep, 3).join()
"""), {"job/[timer]": 38})

# The main thread polls for a worker, whose one long sleep can't be told from idleness.
POLL = "while worker.is_alive(): worker.join(0.1)"
expect(python(f"worker = start(time.sleep, 3)\n{POLL}"), {"job/[timer]": 38, "job/[lock]": 38})
expect(python(f"worker = start(lambda: [time.sleep(0.05) for _ in range(60)])\n{POLL}"),
       {"job/[timer]": 80})

# Each batch has a pool of its own, which is never given work.
expect(python("""
for _ in range(2):
    closed = threading.Event()
    pool = [start(closed.wait) for _ in range(20)]
    time.sleep(1); closed.set()
    for thread in pool: thread.join()
"""), {"job/[timer]": 75})

# A worker that's stuck for the whole run shows beside a main thread that keeps ticking.
expect(python("""
held = open("held"); fcntl.flock(held, fcntl.LOCK_EX)
start(fcntl.flock, open("held"), fcntl.LOCK_EX)
for _ in range(30): time.sleep(0.1)
"""), {"job/[lock]": 38, "job/[timer]": 38})

# A long stop doesn't make idle threads count.
expect(python("""
import os, signal
for _ in range(8): start(os.read, os.pipe()[0], 1)
os.system(f"(sleep 3; kill -CONT {os.getpid()}) &")
os.kill(os.getpid(), signal.SIGSTOP)
time.sleep(2)
"""), {"job/[stopped]": 45, "job/[timer]": 30})

# The profiler's pause doesn't make a worker that keeps waking look idle.
expect(python("""
import os, select, signal
start(lambda: [time.sleep(0.05) for _ in range(999)])
time.sleep(0.1)
os.kill(os.getppid(), signal.SIGCONT)
select.select([], [], [], 3)
"""), {"job/[timer]": 38, "job/[unknown]": 35})

# Other ways to wait have their kinds too, and a socket isn't taken for a pipe.
expect(shell("mkfifo fifo; (sleep 1; echo > fifo) & cat fifo"), {"sh/cat/[pipe]": 38})
expect(python("""
held = open("record", "w"); fcntl.lockf(held, fcntl.LOCK_EX)
waiter = subprocess.Popen(["./job", "-S", "-c", "import fcntl; fcntl.lockf(1, fcntl.LOCK_EX)"], stdout=held)
time.sleep(2); held.close(); waiter.wait()
"""), {"job/[lock]": 35, "job/[timer]": 35})
expect(python("""
import signal, socket, os
signal.signal(signal.SIGALRM, lambda *_: os._exit(0)); signal.alarm(2)
near, far = socket.socketpair(); near.recv(1)
"""), {"job/[unknown]": 75})

# Processes that end while they're being read don't spoil a sample.
profile("--every", "100us", *shell("for i in $(seq 2000); do /bin/true; done"))
