#!/usr/bin/env python3
"""Counts the SIGTERMs and SIGHUPs that a job gets under the built program, $PROGRAM, however they're sent."""
import itertools
import os
import pty
import signal
import sys
import time
from pathlib import Path
from signal import SIGCONT, SIGHUP, SIGINT, SIGKILL, SIGSTOP, SIGTERM, SIGUSR1

from profiling import PROGRAM, check_all, start_in_session

KINDS = [SIGTERM, SIGHUP]

# Python may merge two calls of a handler, but it writes a byte here for each signal that arrives.
JOB = """
import os, signal
{setup}
os.set_blocking(1, False)
signal.set_wakeup_fd(1)
for kind in signal.SIGTERM, signal.SIGHUP, signal.SIGINT, signal.SIGUSR1: signal.signal(kind, lambda *_: None)
{first_act}
os.write(1, b"\\0")
os.read(0, 1)
os._exit(5)"""


def in_session(session):
    """Returns the processes that are still running there."""
    found = []
    for pid in filter(str.isdigit, os.listdir("/proc")):
        try:
            state, _, _, its_session = Path(f"/proc/{pid}/stat").read_bytes().rpartition(b")")[2].split()[:4]
        except OSError:
            continue
        if int(its_session) == session and state != b"Z":
            found.append(int(pid))
    return found


def send(run, whom, kind):
    if whom == "group":
        os.killpg(run.pid, kind)
    elif whom == "profiler":
        os.kill(run.pid, kind)
    else:  # As systemd does, or `pkill -P`.
        for pid in in_session(run.pid):
            if whom == "each process" or pid != run.pid:
                os.kill(pid, kind)


def check(steps, expected, wrapper=(), setup="", first_act=""):
    """Each step is a pause in seconds, or whom to send a signal to. Only KINDS are counted."""
    job = [sys.executable, "-S", "-c", JOB.format(setup=setup, first_act=first_act)]
    run = start_in_session(job, wrapper)
    early = b"".join(iter(lambda: run.stdout.read(1), b"\0"))
    for step in [*steps, 1.5]:
        send(run, *step) if isinstance(step, tuple) else time.sleep(step)
    output, errors = run.communicate()
    got = sorted(kind for kind in early + output if kind in KINDS)
    found = (got, run.returncode, errors.startswith(b"\nElapsed: "), in_session(run.pid))
    return "" if found == (sorted(expected), 5, True, []) else f"{steps} {wrapper} {setup} {first_act}: {found}\n"


SENDS = list(itertools.product(["group", "profiler", "each process"], KINDS))
cases = []

# Whatever came before, each signal arrives once. Two of different kinds needn't be apart.
for first, second in itertools.product(SENDS, repeat=2):
    cases.append(([first, 0.7, second], [first[1], second[1]]))
    if first[1] != second[1]:
        cases.append(([first, second], KINDS))

for kind in KINDS:
    group, alone = ("group", kind), ("profiler", kind)
    cases += [([group, gap] * 4, [kind] * 4) for gap in [0.15, 0.25, 0.35, 0.5]]
    cases += [
        ([alone, group], [kind]),  # As `timeout` does.
        ([("children", kind), 0.7, alone], [kind] * 2),
        ([("group", SIGINT), ("group", SIGUSR1), 0.1, group], [kind]),
        ([("group", SIGSTOP), 1, group, ("group", SIGCONT)], [kind]),  # As `kill %1` does after Ctrl-Z.
        ([("profiler", SIGSTOP), group, 1, ("profiler", SIGCONT)], [kind]),
        ([], [kind], (), "", f"os.killpg(0, {kind})"),
        ([group, 0.7, alone], [kind] * 2, ["PATH=/missing"]),
        ([group, 0.7, alone], [kind] * 2, (), "os.setpgid(0, 0)"),  # As `timeout` does, as the job.
    ]
cases.append(([("group", SIGTERM), 0.7, ("profiler", SIGTERM)], [SIGTERM] * 2, ["--ignore-signal=TERM"]))

signal.alarm(120)
check_all(check, cases, at_once=12)

# A profiler that's killed leaves only the job running, and that runs to its end.
run = start_in_session(["sh", "-c", "echo $$; read line; sleep 0.3; echo finished"])
job = int(run.stdout.readline())
run.send_signal(SIGKILL)
while in_session(run.pid) != [job]:
    time.sleep(0.1)
assert run.communicate()[0] == b"finished\n"

# The job keeps its terminal, and hears once that it has hung up.
pid, screen = pty.fork()
if pid == 0:
    os.execvp("env", ["env", "--default-signal", PROGRAM, "run", "-o", "profile", "sh", "-c", """
trap 'echo hangup >> heard' HUP; read line </dev/tty; echo $line > heard; sleep 1; sleep 1; sleep 1"""])
os.write(screen, b"typed\n")
while not (os.path.exists("heard") and Path("heard").read_text()):
    time.sleep(0.1)
os.close(screen)
assert os.waitpid(pid, 0)[1] == 0 and Path("heard").read_text() == "typed\nhangup\n", Path("heard").read_text()
