#!/usr/bin/env python3
"""Profiles parents that wait on pipes, on the real kernel, with the built program, $PROGRAM."""
import sys

import pipe_job
from profiling import WITHOUT_ROOT, check_all, expect, profile, python, shell

expect(shell("x=$(sleep 2; echo sent); test $x = sent"), {"sh/sleep/[timer]": 80})
expect(python("subprocess.run(['sleep', '3'], capture_output=True)"), {"job/sleep/[timer]": 80})
expect(python("""
child = subprocess.Popen("sleep 3; test $(wc -c) = 2000000", shell=True, stdin=subprocess.PIPE)
child.stdin.write(b"x" * 2000000)
child.stdin.close()
assert child.wait() == 0
"""), {"job/sh/sleep/[timer]": 80})

# The parent is woken by each of its child's lines.
expect(python("""
subprocess.run("for i in $(seq 50); do echo $i; sleep 0.05; done", shell=True, capture_output=True)
"""), {"job/sh/sleep/[timer]": 70})

# The main thread has ended, so the process is only seen through its other threads.
expect(python("""
import ctypes, os
start(lambda: (subprocess.run(["sleep", "3"], capture_output=True), os._exit(0)))
ctypes.CDLL(None).pthread_exit(None)
"""), {"job/sleep/[timer]": 75})

# The inner shell has a child, but it's reading from its sibling.
expect(shell("sleep 2 | sh -c 'sleep 2 & read line'; true"), {"sh/[pipe]": 25, "sh/sleep/[timer]": 50})

expect(python("""
import select, socket
child = subprocess.Popen(["sleep", "3"], stdout=subprocess.PIPE)
near, far = socket.socketpair()
both = select.poll()
both.register(child.stdout, select.POLLIN)
both.register(near, select.POLLIN)
both.poll()
"""), {"job/[unknown]": 38, "job/sleep/[timer]": 38})


def check(call, kind, holder):
    """The waiter has no time of its own if it waits only for a descendant, and else as much as one."""
    text, shares = profile(sys.executable, "-S", pipe_job.__file__, call, kind, holder, wrapper=WITHOUT_ROOT)
    def share(*endings): return sum(part for path, part in shares.items() if path.endswith(endings))
    own, childs = share("/waiter/[pipe]", "/waiter/[unknown]"), share("/waiter/child/[timer]")
    if call not in pipe_job.OTHERS and holder in DESCENDANTS:
        is_right = own < childs * 0.25
    else:
        is_right = own > childs * 0.75 > 0
    return "" if is_right else f"{call}, on a {kind} that's held by {holder}:\n{text}\n"


DESCENDANTS = ["child", "grandchild", "child and itself"]
cases = {(call, "pipe", holder) for call in pipe_job.READS | pipe_job.WRITES for holder in ["child", "itself"]}
cases |= {(call, "pipe", "child") for call in pipe_job.OTHERS}
cases |= {
    (call, kind, holder)
    for call in ["read", "write", "poll to read", "poll to write"]
    for kind in ["pipe", "fifo", "two-way fifo"]
    for holder in DESCENDANTS + ["itself", "sibling", "parent", "outsider"]
}
check_all(check, sorted(cases), at_once=8)
