#!/usr/bin/env python3
"""Checks what becomes of the job and its profile after each sort of real signal, with the built program, $PROGRAM.

signal_counts.py checks that a SIGTERM or a SIGHUP arrives just once.
"""
import os
import re
import select
import signal
import sys
import time
from signal import SIGHUP, SIGINT, SIGQUIT, SIGTERM

from profiling import start_in_session

# These are all the signals that end a program, apart from those that tell of its own faults and limits.
HARMLESS = "CHLD CONT STOP TSTP TTIN TTOU URG WINCH"
FAULTS_AND_LIMITS = "ABRT BUS FPE ILL KILL PIPE SEGV STKFLT SYS TRAP XCPU XFSZ"
SIGNALS = signal.valid_signals() - {
    getattr(signal, f"SIG{name}", None) for name in f"{HARMLESS} {FAULTS_AND_LIMITS}".split()}

# This job prints the number of each signal that it gets, until its input ends.
LISTENER = [sys.executable, "-S", "-c", f"""
import os, signal
for number in {[int(number) for number in SIGNALS]}:
    signal.signal(number, lambda got, _: os.write(1, b"%d\\n" % got))
os.write(1, b"ready\\n")
os.read(0, 1)
os._exit(5)"""]

# This one is ended by any of them.
SLEEPER = ["sh", "-c", "ulimit -c 0; echo ready; exec sleep 30"]


def start(job, wrapper=()):
    """Starts the profiler, and waits for its job to be ready."""
    run = start_in_session(job, wrapper)
    assert run.stdout.readline() == b"ready\n"
    return run


def expect_heard(run, number):
    assert select.select([run.stdout], [], [], 20)[0], f"the job never got signal {number}"
    assert run.stdout.readline() == b"%d\n" % number, number


def expect_end(run, status):
    """Returns the profile. A negative status is an end by that signal, and not an exit code."""
    output, errors = run.communicate()
    assert (run.returncode, output) == (status, b""), (status, run.returncode, output, errors)
    assert errors.startswith(b"\nElapsed: "), errors
    return errors


signal.alarm(120)  # A signal that's lost would leave this script waiting for it.

# `kill` sends its signal to the profiler alone, which passes it on each time.
for number in SIGNALS - {SIGINT, SIGQUIT}:
    run = start(LISTENER)
    for _ in range(2):
        run.send_signal(number)
        expect_heard(run, number)
    expect_end(run, 5)

    run = start(SLEEPER)
    run.send_signal(number)
    expect_end(run, 128 + number)

# It does so within half a second, even if a sample takes longer. Here each runs a dd that's stuck.
os.mkdir("stuck")
with open("stuck/dd", "w") as stuck:
    stuck.write("#!/bin/sh\nsleep 5\n")
os.chmod("stuck/dd", 0o755)
run = start([*LISTENER[:-1], """
import select, socket, threading
server = socket.create_server(("127.0.0.1", 0))
for _ in range(5): threading.Thread(target=select.select, args=([server], [], []), daemon=True).start()
""" + LISTENER[-1]], wrapper=[f"PATH={os.path.abspath('stuck')}:{os.environ['PATH']}"])
time.sleep(1)
delays = []
for number in [SIGTERM, SIGHUP, SIGTERM]:
    sent = time.monotonic()
    run.send_signal(number)
    expect_heard(run, number)
    delays.append(time.monotonic() - sent)
assert sorted(delays)[1] < 0.5, delays  # A busy machine may hold up one of them.
expect_end(run, 5)

# `kill %1` signals the whole group, and a second copy would cut this job's cleanup short.
SAVER = [sys.executable, "-S", "-c", """
import os, signal, sys, time
signal.signal(signal.SIGTERM, lambda *_: sys.exit(1))
try:
    os.write(1, b"ready\\n")
    time.sleep(30)
finally:
    time.sleep(0.8)
    os.write(1, b"saved\\n")"""]
for run in [start(SAVER) for _ in range(5)]:
    os.killpg(run.pid, SIGTERM)
    assert run.stdout.readline() == b"saved\n"
    expect_end(run, 1)

# A terminal's keys signal the whole group, so the job mustn't get a second copy from the profiler.
for number in [SIGINT, SIGQUIT]:
    run = start(LISTENER)
    os.killpg(run.pid, number)
    expect_heard(run, number)
    run.send_signal(number)
    run.send_signal(SIGTERM)
    expect_heard(run, SIGTERM)
    expect_end(run, 5)

# A shell only stops its script at Ctrl-C if the profiler ends by SIGINT, as its job did.
for number, status in [(SIGINT, -SIGINT), (SIGQUIT, 128 + SIGQUIT)]:
    run = start(SLEEPER)
    os.killpg(run.pid, number)
    expect_end(run, status)

# A job that only exits with that code wasn't interrupted.
expect_end(start(["sh", "-c", "echo ready; exit 130"]), 130)

# Under nohup, a hangup ends neither the profiler nor the job.
run = start(SLEEPER, wrapper=["nohup"])
os.killpg(run.pid, SIGHUP)
run.send_signal(SIGTERM)
expect_end(run, 128 + SIGTERM)

# Nothing is known of the time for which the profiler was stopped, so no sample may stand for it.
run = start(LISTENER)
os.killpg(run.pid, signal.SIGSTOP)
time.sleep(3)
os.killpg(run.pid, signal.SIGCONT)
unseen = re.search(rb"([\d.]+)s  \(not sampled\)", expect_end(run, 5))
assert unseen and float(unseen[1]) >= 2.5, unseen

# A pause wakes every thread, but that doesn't make workers of the idle ones.
run = start([sys.executable, "-S", "-c", """
import os, threading, time
for _ in range(20): threading.Thread(target=os.read, args=(os.pipe()[0], 1), daemon=True).start()
os.write(1, b"ready\\n")
for _ in range(40): time.sleep(0.1)"""])
time.sleep(2)
os.killpg(run.pid, signal.SIGSTOP)
time.sleep(1)
os.killpg(run.pid, signal.SIGCONT)
text = expect_end(run, 0).decode()
assert "(+ 20 spare threads: 20 pipe)" in text, text

# Nobody may be reading the pipe that the profile goes to. A signal has to end that wait.
DEAF = ["sh", "-c", "trap '' HUP INT QUIT TERM; echo ready; exit 5"]
os.mkfifo("unread")
runs = {number: start(["-o", "unread", *DEAF], wrapper=["prlimit", "--core=0"])
        for number in [SIGHUP, SIGINT, SIGQUIT, SIGTERM]}
for _ in range(20):
    time.sleep(1)
    for number, run in runs.items():
        run.send_signal(number)
    if all(run.poll() is not None for run in runs.values()):
        break
for run in runs.values():
    run.kill()
assert all(run.wait() == -number for number, run in runs.items()), runs

# But one that comes a moment too late for the job doesn't cost the profile.
run = start(["-o", "unread", *DEAF])
time.sleep(0.5)
run.send_signal(SIGTERM)
time.sleep(0.5)
with open("unread") as pipe:
    assert pipe.read().startswith("Elapsed: ")
assert run.wait() == 5
