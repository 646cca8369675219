#!/usr/bin/env python3
"""Leaves the small lines out of real jobs' profiles, with the built program, $PROGRAM."""
import sys

from profiling import by_kind, profile

HELPERS = """
import ctypes, fcntl, os, select, signal, socket, threading, time

def child(name, work):
    pid = os.fork()
    if pid == 0:
        ctypes.CDLL(None).prctl(15, name.encode(), 0, 0, 0)
        work()
        os._exit(0)
    os.waitpid(pid, 0)

def compute(seconds):
    end = time.monotonic() + seconds
    while time.monotonic() < end: pass
"""


def check(options, job, listed, not_listed=()):
    """`profile` also checks that the top level adds up to the elapsed time."""
    text, shares = profile(*options.split(), sys.executable, "-S", "-c", HELPERS + job)
    assert all(words in text for words in listed), (listed, text)
    assert not any(words in text for words in not_listed), (not_listed, text)
    return text, shares


TWO_CHILDREN = """
child("mailer", lambda: time.sleep(2.5))
child("sweeper", lambda: time.sleep(0.4))
compute(1.5)
"""
check("--min 20", TWO_CHILDREN, ["mailer", "[timer]", "[running]"], ["sweeper"])
check("--min 2.5%", TWO_CHILDREN, ["mailer", "sweeper"])

check("--min 20", """
held = open("list.lock", "w")
fcntl.flock(held, fcntl.LOCK_EX)

def mail():
    threading.Event().wait(2.5)
    signal.setitimer(signal.ITIMER_REAL, 0.4)  # This ends the child.
    fcntl.flock(open("list.lock"), fcntl.LOCK_EX)

child("mailer", mail)
compute(1.5)
""", ["mailer", "[lock]", "for another thread"], ["on a file"])

check("--min 20.0", """
def mail():
    for _ in range(3): threading.Thread(target=threading.Event().wait, daemon=True).start()
    time.sleep(2.5)

child("mailer", mail)
child("sweeper", lambda: child("helper", lambda: time.sleep(0.4)))
compute(1.5)
""", ["mailer  (+ 3 spare threads: 3 lock)"], ["sweeper", "helper"])

text, shares = check("--min 20%", """
child("batch", lambda: [child(f"step{n}", lambda: time.sleep(0.4)) for n in range(7)])
compute(1.5)
""", ["batch"], ["step"])
assert next(share for path, share in shares.items() if path.endswith("/batch")) >= 45, text

# One slow server is listed, and one line has the time of 200 quicker ones.
text, _ = check("--targets --min 10", """
servers = [socket.create_server(("127.0.0.1", 0)) for _ in range(201)]
lines = [socket.create_connection(server.getsockname()) for server in servers]
for line in lines[1:]: select.select([line], [], [], 0.03)
select.select(lines[:1], [], [], 4)
""", [" small lines)"])
targets = {target: share for (kind, target), share in by_kind(text).items() if kind == "[network]"}
whole = targets.pop(None)
assert sum(target.startswith("127.0.0.1:") for target in targets) == 1, text
assert round(sum(targets.values()), 1) == whole, text
