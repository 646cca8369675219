#!/usr/bin/env python3
"""Profiles a job whose routines the real kernel hides, with the built program, $PROGRAM."""
from profiling import WITHOUT_ROOT, expect, python

# A process that isn't dumpable hides its routines, unless the profiler has root's capabilities.
HIDE = "import ctypes; PR_SET_DUMPABLE = 4; assert ctypes.CDLL(None).prctl(PR_SET_DUMPABLE, 0) == 0"

text = expect(python("time.sleep(2)", setup=HIDE), {"job/[unknown]": 75}, WITHOUT_ROOT)
assert "(name hidden)" in text and "[timer]" not in text, text
assert "job  (+ 20 spare threads: 20 unknown)" in text, text

# A hidden wait isn't guessed to be for a child, so the parent keeps its half of the time.
expect(python("subprocess.run(['sleep', '2'])", setup=HIDE),
       {"job/[unknown]": 35, "job/sleep/[timer]": 35}, WITHOUT_ROOT)
