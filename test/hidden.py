#!/usr/bin/env python3
"""Profiles a job whose routines the real kernel hides, with the built program, $PROGRAM."""
import os

from profiling import expect, python

# A process that isn't dumpable hides its routines, unless the profiler has root's capabilities.
HIDE = "import ctypes; PR_SET_DUMPABLE = 4; assert ctypes.CDLL(None).prctl(PR_SET_DUMPABLE, 0) == 0"
wrapper = ["setpriv", "--bounding-set=-all", "--inh-caps=-all"] if os.geteuid() == 0 else []

text = expect(python("time.sleep(2)", setup=HIDE), {"job/[unknown]": 75}, wrapper)
assert "(name hidden)" in text and "[timer]" not in text, text
assert "job  (+ 20 spare threads: 20 unknown)" in text, text

# A hidden wait isn't guessed to be for a child, so the parent keeps its half of the time.
expect(python("subprocess.run(['sleep', '2'])", setup=HIDE),
       {"job/[unknown]": 35, "job/sleep/[timer]": 35}, wrapper)
