#!/usr/bin/env python3
"""Compares shares from the built program, $PROGRAM, with those that a job measures for itself."""
import resource
import sys

from profiling import by_kind, profile

JOB = """
import os, subprocess, sys, threading, time
count, child_has_them = int(sys.argv[1]), sys.argv[2] == "child"
for _ in range(count): os.set_inheritable(os.open("/dev/null", os.O_RDONLY), True)
start, paused = time.monotonic(), 0
while time.monotonic() < start + 10:
    subprocess.run(["sleep", ".01"], capture_output=True, close_fds=not child_has_them)
    began = time.monotonic()
    threading.Event().wait(0.03)
    paused += time.monotonic() - began
with open("own", "w") as own: print(100 * paused / (time.monotonic() - start), file=own)
"""

most = resource.getrlimit(resource.RLIMIT_NOFILE)[1]
resource.setrlimit(resource.RLIMIT_NOFILE, (most, most))

# Over 300 samples or more, chance moves a share by under 3 points.
for count, holder in [(900, "parent"), (4000, "parent"), (4000, "child")]:
    text, _ = profile("--every", "10ms", sys.executable, "-S", "-c", JOB, str(min(count, most - 99)), holder)
    with open("own") as own:
        paused = float(own.read())
    shares = by_kind(text)
    assert abs(shares["[lock]", None] - paused) < 12, (count, holder, paused, text)

    # A wait that stayed with the parent would get as much as the child's timer does.
    assert shares.get(("[unknown]", None), 0) < 0.75 * shares["[timer]", None], (count, holder, text)
