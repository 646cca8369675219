#!/usr/bin/env python3
"""Sends the profile of the built program, $PROGRAM, to each place where it could do harm."""
import itertools
import os
import re
import shlex
import subprocess
from pathlib import Path

from profiling import WITHOUT_ROOT

LOGS = [Path("log"), Path("other")]
for log in LOGS:
    log.touch()
os.symlink("log", "link")
os.link("log", "alias")


def logs_after(script, before="yesterday\n", code=0):
    """Returns the text of both logs. The script can run the program as `waiting`."""
    for log in LOGS:
        log.write_text(before)
    run = subprocess.run(["sh", "-ec", f'waiting() {{ "$PROGRAM" "$@"; }}; {script}'], capture_output=True)
    assert (run.returncode, run.stderr) == (code, b""), (script, run)
    return [log.read_text() for log in LOGS]


def outline(text):
    """Returns a log's lines, with PROFILE in place of each profile."""
    profile = r"^\n?Elapsed: .*\n\nBy program:\n( *[\d.]+% .*\n)*\nBy kind of wait:\n( *[\d.]+% .*\n)*"
    return re.sub(profile, "PROFILE\n", text, flags=re.M).splitlines()


def expect_log(script, lines, **options):
    log, _ = logs_after(script, **options)
    assert outline(log) == lines, (script, log)


# Wherever the profile goes, it comes after all that would have been there without the profiler.
JOB = "sh -c 'echo printed; echo warned >&2; exit 3'"
for name, redirection in itertools.product(
    ["log", "./log", os.path.abspath("log"), "link", "alias", "other", "/dev/stdout", "/dev/stderr"],
    [">log 2>other", ">>log 2>>other", ">other 2>log", ">>other 2>>log"],
):
    plain = logs_after(f"{JOB} {redirection}", code=3)
    profiled = logs_after(f"waiting run -o {shlex.quote(name)} {JOB} {redirection}", code=3)
    case = (name, redirection, profiled)
    assert all(text.startswith(start) for text, start in zip(profiled, plain)), case
    assert "".join(profiled).count("Elapsed: ") == 1, case
    named = {"/dev/stdout": "printed", "/dev/stderr": "warned"}.get(name)
    holder = next(text for text in profiled if named in text) if named else Path(name).read_text()
    assert "Elapsed: " in holder, case

# A log that the profiler can't know of is kept too.
for job in [
    "sh -c 'echo sent >> log'",
    "sh -c 'exec >>log 2>&1; echo sent; sleep 0.2'",
    "sh -c 'echo sent >&3' 3>>log",
    "sh -c 'echo sent; until grep -q sent log; do sleep 0.1; done' | tee -a log",
]:
    expect_log(f"waiting run -o log {job}", ["yesterday", "sent", "PROFILE"])
expect_log("waiting run -o log sh -c 'exec >>log 2>&1; sleep 0.2'", ["yesterday", "PROFILE"])
expect_log("rm log; waiting run -o log true; waiting run -o log true; ln -f log alias", ["PROFILE", "PROFILE"])
expect_log("waiting run -o log true", ["unfinished", "PROFILE"], before="unfinished")

# A warning begins a line too.
NOT_SAVED = 'waiting: couldn\'t save the profile: "missing/log": no such file or folder'
expect_log("waiting run -o missing/log sh -c 'printf half >&2; exit 3' 2>log", ["half", NOT_SAVED, "PROFILE"], code=3)

# The job may write past the place that the profiler's own streams have reached.
MEMBERS = [f"sent to member {number}" for number in range(1, 101)]
Path("members").write_text("".join(f"{line}\n" for line in MEMBERS))
expect_log("waiting run -o log cp members /dev/stdout > log", [*MEMBERS, "PROFILE"])
expect_log("waiting run cp members /dev/stderr 2> log", [*MEMBERS, "PROFILE"])
expect_log("waiting run -o log sh -c 'echo failed >&2' >log 2>>log", ["failed", "PROFILE"])
expect_log("{ waiting run -o log echo sent; echo done; } > log", ["sent", "PROFILE", "done"])


def check_order(job, redirection, option):
    """The log has all that the job leaves there by itself, then the profile, then the script's last line."""
    alone = logs_after(f"{{ sh -c '{job}'; }} {redirection}")[0].splitlines()
    warning = [NOT_SAVED] * ("missing" in option)
    for stream in [1, 2]:
        if re.search(f"{stream}<?>+(log|&)", redirection):
            run = f"waiting run {option} sh -c '{job}'"
            log, _ = logs_after(f"{{ {run}; echo done >&{stream}; }} {redirection}")
            found = [line for line in outline(log) if line]
            assert found == [*alone, *warning, "PROFILE", "done"], (job, redirection, option, stream, found)


# However the job writes to its log, however that was opened, and however the profile gets there.
JOBS = ["true", "cat members", "cat members >&2", "cp members log", "cat members >> log", "printf half > log"]
TO_OUTPUT = ["1>log", "1>>log", "1<>log"]
TO_ERROR = ["2>log", "2>>log", "2<>log"]
TO_BOTH = [f"{output} {error}" for output in TO_OUTPUT for error in [*TO_ERROR, "2>&1"]]
for redirections, options in [
    ([f"{output} 2>other" for output in TO_OUTPUT] + TO_BOTH, ["-o log", "-o /dev/stdout"]),
    ([f"1>other {error}" for error in TO_ERROR] + TO_BOTH, ["", "-o alias", "-o /dev/stderr", "-o missing/log"]),
]:
    for case in itertools.product(JOBS, redirections, options):
        check_order(*case)

# The profiler needn't be allowed to open a log that it was given.
for option, redirection in [("", "2>log"), ("-o log", ">log")]:
    run = f"{' '.join(WITHOUT_ROOT)} \"$PROGRAM\" run {option} sh -c 'echo sent >>log; chmod 0 log'"
    expect_log(f"{run} {redirection}; chmod 644 log", ["sent", "PROFILE"])

# The script's own lock on its log doesn't hold up the profile.
expect_log('flock log timeout 20 "$PROGRAM" run -o log true', ["yesterday", "PROFILE"])

# What isn't a file is just written to.
expect_log("waiting run -o /dev/null true", ["yesterday"])
expect_log("waiting run -o /dev/fd/3 true 3>&1 >/dev/null | cat >>log", ["yesterday", "PROFILE"])
screen, terminal = os.openpty()
expect_log(f"waiting run -o {os.ttyname(terminal)} true", ["yesterday"])
assert os.read(screen, 9) == b"Elapsed: "

# A profile that can't be written leaves the exit code as it was, so that nothing retries the job.
for option, redirection, code in itertools.product(
    ["", "-o /dev/stdout", "-o /dev/stderr", "-o /dev/full", "-o missing/profile"],
    [">/dev/full", "2>/dev/full", ">/dev/full 2>&1", ">&- 2>&-"],
    [0, 3],
):
    command = f'"$PROGRAM" run {option} sh -c "exit {code}" {redirection}'
    assert subprocess.run(command, shell=True, capture_output=True).returncode == code, command
