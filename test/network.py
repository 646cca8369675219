#!/usr/bin/env python3
"""Profiles whole jobs that wait for servers, on the real kernel, with the built program, $PROGRAM."""
import os

import target_job
from profiling import WITHOUT_ROOT, by_kind, profile, python

mail, web = target_job.server(), target_job.server(backlog=64)
MAIL, WEB = target_job.name(mail), target_job.name(web)
SETUP = f"""
import os, select, socket, struct
def mail(): return socket.create_connection({mail.getsockname()})
def web(): return socket.create_connection({web.getsockname()})
def block(line, seconds):
    line.setsockopt(socket.SOL_SOCKET, socket.SO_RCVTIMEO, struct.pack("ll", *divmod(int(seconds * 1e6), 10**6)))
    try: line.recv(1)
    except BlockingIOError: pass
"""


def expect_targets(script, minimums, options=()):
    text, _ = profile("--targets", *options, *python(script, SETUP), wrapper=WITHOUT_ROOT)
    shares = by_kind(text)
    assert all(shares.get(key, 0) >= minimum for key, minimum in minimums.items()), (minimums, text)
    return text


# Spare threads are noted as the network, and add to no target.
text = expect_targets("""
for _ in range(8): start(web().recv, 1)
block(mail(), 2); time.sleep(1)
""", {("[network]", MAIL): 50, ("[timer]", None): 25})
assert "(+ 28 spare threads: 20 lock, 8 network)" in text and WEB not in text, text

# The main thread joins a worker, and nothing says whether its server or an idle line's is the slow one.
IDLE, WORKER = "start(web().recv, 1)", "worker = start(block, mail(), 2)"
for first, second in [(IDLE, WORKER), (WORKER, IDLE)]:
    expect_targets(f"{first}; {second}; worker.join()", {("[network]", ", ".join(sorted([MAIL, WEB]))): 75})

# A table that doesn't have the name leaves the wait unknown, and one that gives it a kind is obeyed.
for line, shown in [("", ("[unknown]", None)), ("timer", ("[timer]", None)), ("network", ("[network]", MAIL))]:
    with open("table", "w") as table:
        table.writelines(f"{line} {name}\n" for name in ["wait_woken", "sk_wait_data"] if line)
    text = expect_targets("block(mail(), 1.5)", {shown: 70}, ["-t", "table"])
    assert (MAIL in text) == (line == "network"), text

# Two servers take turns at one descriptor's number, with a local socket between them.
text = expect_targets("""
near, far = socket.socketpair()
lines = [mail(), near, web()]
shared = lines[0].dup()
for _ in range(25):
    for line, seconds in zip(lines, [0.06, 0.03, 0.03]):
        os.dup2(line.fileno(), shared.fileno())
        block(shared, seconds)
""", {("[network]", MAIL): 35, ("[network]", WEB): 14, ("[unknown]", None): 14})

# A connection is closed, and the next has its descriptor's number.
expect_targets("""
with web() as line: select.select([line], [], [], 1)
with mail() as line: polled = select.poll(); polled.register(line, select.POLLIN); polled.poll(2000)
""", {("[network]", MAIL): 50, ("[network]", WEB): 25})

# An event loop, and then a select that has a pipe too.
expect_targets("""
lines, loop = [web(), mail(), mail()], select.epoll()
for line in lines: loop.register(line, select.EPOLLIN)
loop.poll(2)
select.select([lines[0], os.pipe()[0]], [], [], 1)
""", {("[unknown]", f"{', '.join(sorted([MAIL, WEB]))} or something else"): 50,
      ("[unknown]", f"{WEB} or something else"): 25})

# The parent's wait goes to its child, which waits for the parent's lock.
expect_targets("""
held = open("list.lock", "w"); fcntl.flock(held, fcntl.LOCK_EX)
subprocess.run(["flock", "-w", "2", "list.lock", "true"], capture_output=True)
""", {("[lock]", os.path.realpath("list.lock")): 75})

# Looking sends nothing, and leaves the job its unread data and its lock on a file that's waited for.
expect_targets("""
own = socket.create_server(("127.0.0.1", 0))
line, (far, _) = socket.create_connection(own.getsockname()), own.accept()
far.send(b"unread")
held = open("record", "w"); fcntl.lockf(held, fcntl.LOCK_EX)
waiter = subprocess.Popen(["./job", "-S", "-c", "import fcntl; fcntl.lockf(1, fcntl.LOCK_EX)"], stdout=held)
select.select([], [], [line], 2)
assert waiter.poll() is None and line.recv(99) == b"unread" and not select.select([far, own], [], [], 0)[0]
held.close(); waiter.wait()
""", {("[lock]", os.path.realpath("record")): 35, ("[network]", None): 35})

# A parent with a connection still leaves a wait on its child's pipe to the child.
expect_targets("line = mail(); subprocess.run(['sleep', '2'], capture_output=True)", {("[timer]", None): 80})

# Looking at a wait adds nothing to its share, even if dd takes far longer than the time between samples.
os.mkdir("slow")
WITH_OTHER_DD = ["env", f"PATH={os.path.abspath('slow')}:{os.environ['PATH']}"]
with open("slow/dd", "w") as slow:
    slow.write("#!/bin/sh\nsleep 0.04\n")
os.chmod("slow/dd", 0o755)
text, _ = profile("--every", "5ms", *python("""
import random
line, end = mail(), time.monotonic() + 8
while time.monotonic() < end:
    select.select([line], [], [], random.uniform(0.002, 0.01))
    time.sleep(random.uniform(0.002, 0.01))
""", SETUP), wrapper=WITH_OTHER_DD)
assert 30 <= by_kind(text)["[timer]", None] <= 70 and "[network]" not in text, text

# A job with no network socket never has dd run, however many of its threads poll.
with open("slow/dd", "w") as slow:
    slow.write("#!/bin/sh\ntouch ran\n")
profile(*python("""
pairs = [socket.socketpair() for _ in range(50)]
for near, _ in pairs: start(lambda near=near: [select.select([near], [], [], 0.01) for _ in range(999)])
select.select([socket.socket(socket.AF_NETLINK, socket.SOCK_RAW)], [], [], 1)
""", SETUP), wrapper=WITH_OTHER_DD)
assert not os.path.exists("ran")
