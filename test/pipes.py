#!/usr/bin/env python3
"""Profiles parents that wait on pipes, on the real kernel, with the built program, $PROGRAM."""
from profiling import expect, python, shell

expect(shell("x=$(sleep 2; echo sent); test $x = sent"), {"sh/sleep/[timer]": 80})
expect(python("subprocess.run(['sleep', '3'], capture_output=True)"), {"job/sleep/[timer]": 80})
expect(python("""
child = subprocess.Popen("sleep 3; test $(wc -c) = 2000000", shell=True, stdin=subprocess.PIPE)
child.stdin.write(b"x" * 2000000)
child.stdin.close()
assert child.wait() == 0
"""), {"job/sh/sleep/[timer]": 80})

# The inner shell has a child, but it's reading from its sibling.
expect(shell("sleep 2 | sh -c 'sleep 2 & read line'; true"), {"sh/[pipe]": 25, "sh/sleep/[timer]": 50})

expect(python("""
import select, socket
child = subprocess.Popen(["sleep", "3"], stdout=subprocess.PIPE)
near, far = socket.socketpair()
both = select.poll()
both.register(child.stdout, select.POLLIN)
both.register(near, select.POLLIN)
both.poll()
"""), {"job/[unknown]": 38, "job/sleep/[timer]": 38})
