"""Helpers for the scripts that profile real commands with the built program, $PROGRAM."""
import os
import re
import subprocess
import sys
import time
from concurrent.futures import ThreadPoolExecutor

PROGRAM = os.environ["PROGRAM"]
LINE = re.compile(r" *([\d.]+)% +([\d.]+)s  ([│├└─ ]*)(\S+)")
WITHOUT_ROOT = ["setpriv", "--bounding-set=-all", "--inh-caps=-all"] if os.geteuid() == 0 else []


def profile(*arguments, wrapper=()):
    """Returns the report, and each line's percentage by its path, such as "sh/sleep/[timer]"."""
    began = time.monotonic()
    command = [*wrapper, PROGRAM, "run", *arguments]
    run = subprocess.run(command, capture_output=True, check=True)
    took = time.monotonic() - began
    text = run.stderr.decode().removeprefix("\n")
    assert text.startswith("Elapsed: "), text
    heading, tree = text.split("\n\n")[:2]
    elapsed = float(re.match(r"Elapsed: ([\d.]+)s", heading)[1])
    assert elapsed <= took + 0.005, (took, text)

    shares, path, top_level = {}, [], 0
    for line in tree.splitlines()[1:]:
        percent, seconds, indent, label = LINE.match(line).groups()
        path[len(indent) // 3:] = [label]
        shares["/".join(path)] = float(percent)
        if not indent:
            top_level += float(seconds)
    assert round(top_level, 2) == elapsed, text
    return text, shares


def expect(arguments, minimums, wrapper=()):
    """The minimums leave room for the time that programs take to start on a busy machine."""
    text, shares = profile(*arguments, wrapper=wrapper)
    for path, minimum in minimums.items():
        assert shares.get(path, 0) >= minimum, f"expected {minimum}% in {path}:\n{text}"
    return text


def start_in_session(arguments, wrapper=()):
    """Starts the profiler in a session and a group of its own, with no signal ignored, and returns at once."""
    return subprocess.Popen(
        ["env", "--default-signal", *wrapper, PROGRAM, "run", *arguments],
        stdin=subprocess.PIPE, stdout=subprocess.PIPE, stderr=subprocess.PIPE,
        bufsize=0, start_new_session=True)


def check_all(check, cases, at_once):
    """Reports every case that fails. `check` takes a case's parts, and returns what's wrong, if anything."""
    with ThreadPoolExecutor(at_once) as pool:
        failures = [failure for failure in pool.map(lambda case: check(*case), cases) if failure]
    assert not failures, "".join(failures) + f"{len(failures)} of {len(cases)} cases failed"


def by_kind(text):
    """Returns the percentage of each line under "By kind of wait", by its kind and its target or None."""
    shares = {}
    for line in text.split("By kind of wait:\n")[1].splitlines():
        found = LINE.match(line)
        label = line[found.start(4):]
        kind, target = (kind, label) if found[3] else (label, None)
        shares[kind, target] = float(found[1])
    return shares


def shell(script):
    return ["sh", "-c", script]


def python(script, setup=""):
    """The command's name is "job", and it has a pool of 20 idle threads, which starts after `setup`."""
    if not os.path.exists("job"):
        os.symlink(sys.executable, "job")
    return ["./job", "-S", "-c", f"""
import fcntl, subprocess, threading, time
{setup}
def start(work, *arguments):
    thread = threading.Thread(target=work, args=arguments, daemon=True)
    thread.start()
    return thread
for _ in range(20): start(threading.Event().wait)
{script}"""]
