#!/usr/bin/env python3
"""Profiles real commands on the real kernel, with the built program, $PROGRAM."""
import os
import re
import subprocess
import sys
import time

LINE = re.compile(r" *([\d.]+)% +([\d.]+)s  ([│├└─ ]*)(\S+)")


def profile(*arguments):
    """Returns the report, and each line's percentage by its path, such as "sh/sleep/[timer]"."""
    began = time.monotonic()
    run = subprocess.run([os.environ["PROGRAM"], "run", *arguments], capture_output=True, check=True)
    took = time.monotonic() - began
    text = run.stderr.decode().removeprefix("\n")
    assert text.startswith("Elapsed: "), text
    heading, tree = text.split("\n\n")[:2]
    elapsed = float(re.match(r"Elapsed: ([\d.]+)s", heading)[1])
    assert elapsed <= took + 0.005, (took, text)

    shares, path, top_level = {}, [], 0
    for line in tree.splitlines()[1:]:
        percent, seconds, indent, label = LINE.match(line).groups()
        path[len(indent) // 3:] = [label]
        shares["/".join(path)] = float(percent)
        if not indent:
            top_level += float(seconds)
    assert round(top_level, 2) == elapsed, text
    return text, shares


def expect(arguments, minimums):
    """The minimums leave room for the time that programs take to start on a busy machine."""
    text, shares = profile(*arguments)
    for path, minimum in minimums.items():
        assert shares.get(path, 0) >= minimum, f"expected {minimum}% in {path}:\n{text}"
    return text


def shell(script):
    return ["sh", "-c", script]


def python(script):
    """The command's name is "job", and it has a pool of 20 idle threads."""
    return ["./job", "-S", "-c", f"""
import fcntl, subprocess, threading, time
def start(work, *arguments):
    thread = threading.Thread(target=work, args=arguments, daemon=True)
    thread.start()
    return thread
for _ in range(20): start(threading.Event().wait)
{script}"""]


os.symlink(sys.executable, "job")

text = expect(["sleep", "1"], {"sleep/[timer]": 80})
assert float(re.match(r"Elapsed: ([\d.]+)s", text)[1]) >= 1, text

expect(shell("timeout 9 sleep 1; true"), {"sh/timeout/sleep/[timer]": 75})
expect(shell("sleep 1 & wait"), {"sh/sleep/[timer]": 75})
expect(shell("sleep 1 | cat"), {"sh/sleep/[timer]": 38, "sh/cat/[pipe]": 38})
expect(shell("yes | sleep 1"), {"sh/sleep/[timer]": 38, "sh/yes/[pipe]": 38})
expect(shell("timeout 1 sha256sum /dev/zero; true"), {"sh/timeout/sha256sum/[running]": 75})
expect(shell("(sleep 1; kill -CONT $$) & kill -STOP $$"), {"sh/[stopped]": 38})

with subprocess.Popen(["flock", "held", "sh", "-c", "echo; sleep 2"], stdout=subprocess.PIPE) as holder:
    holder.stdout.readline()
    expect(["flock", "held", "true"], {"flock/[lock]": 75})

text = expect(python("start(time.sleep, 99); time.sleep(3)"), {"job/[timer]": 80})
assert "job  (+ 21 spare threads: 20 lock, 1 timer)" in text, text
expect(python("start(time.sleep, 3).join()"), {"job/[timer]": 80})
expect(python("start(subprocess.run, ['sleep', '3']).join()"), {"job/sleep/[timer]": 80})

# A worker that's stuck for the whole run shows beside a main thread that keeps ticking.
expect(python("""
held = open("held"); fcntl.flock(held, fcntl.LOCK_EX)
start(fcntl.flock, open("held"), fcntl.LOCK_EX)
for _ in range(30): time.sleep(0.1)
"""), {"job/[lock]": 38, "job/[timer]": 38})

# Processes that end while they're being read don't spoil a sample.
profile("--every", "100us", *shell("for i in $(seq 2000); do /bin/true; done"))
