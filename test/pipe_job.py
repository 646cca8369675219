"""A job for pipes.py. Its process "waiter" has a child that sleeps, and itself sleeps in one call.

The arguments name that call, the kind of pipe that it's on, and who holds the pipe's other end.
"""
import ctypes
import os
import select
import signal
import socket
import struct
import sys
import time

from polling import epoll, libc, poll, poll_with_pause, ppoll


def vmsplice(fd):
    byte = ctypes.create_string_buffer(1)
    libc.vmsplice(fd, struct.pack("PN", ctypes.addressof(byte), 1), 1, 0)


def own_pipe(contents=b""):
    ends = os.pipe()
    os.write(ends[1], contents)
    return ends


IN, OUT = select.POLLIN, select.POLLOUT
READS = {
    "read": lambda fd: os.read(fd, 1),
    "readv": lambda fd: os.readv(fd, [bytearray(1)]),
    "preadv2": lambda fd: os.preadv(fd, [bytearray(1)], -1),
    "splice from": lambda fd: os.splice(fd, own_pipe()[1], 1),
    "tee from": lambda fd: libc.tee(fd, own_pipe()[1], 1, 0),
    "poll to read": lambda fd: poll((fd, IN)),
    "ppoll": ppoll,
    "poll for anything": lambda fd: poll((fd, IN | OUT | select.POLLPRI)),
    "poll for the end": lambda fd: poll((fd, 0)),
    "poll with gaps": lambda fd: poll((-1, IN), (fd, IN), (-1, OUT)),
    "poll of many": lambda fd: poll(*[(os.dup(fd), IN) for _ in range(600)]),
    "poll with a pause": poll_with_pause,
}
WRITES = {
    "write": lambda fd: os.write(fd, b"x"),
    "writev": lambda fd: os.writev(fd, [b"x"]),
    "pwritev2": lambda fd: os.pwritev(fd, [b"x"], -1),
    "splice to": lambda fd: os.splice(own_pipe(b"x")[0], fd, 1),
    "tee to": lambda fd: libc.tee(own_pipe(b"x")[0], fd, 1, 0),
    "vmsplice": vmsplice,
    "sendfile": lambda fd: os.sendfile(fd, os.open(__file__, os.O_RDONLY), 0, 1),
    "poll to write": lambda fd: poll((fd, OUT)),
}

# These aren't waits for only that pipe. The child holds the shared socket, terminal and counter too.
OTHERS = {
    "select": lambda fd: select.select([fd], [], []),
    "epoll": epoll,
    "poll of nothing": lambda fd: poll(),
    "poll of only gaps": lambda fd: poll((-1, IN)),
    "poll with its own pipe": lambda fd: poll((fd, IN), (own_pipe()[0], IN)),
    "poll with a socket": lambda fd: poll((shared_sockets[0].fileno(), IN), (fd, IN)),
    "poll with a terminal": lambda fd: poll((fd, IN), (shared_terminal[1], IN)),
    "poll with a counter": lambda fd: poll((fd, IN), (shared_counter, IN)),
    "read of its own pipe": lambda fd: os.read(own_pipe()[0], 1),
}


def fork(work):
    pid = os.fork()
    if pid == 0:
        work()
        os._exit(0)
    return pid


def rename(name):
    PR_SET_NAME = 15
    libc.prctl(PR_SET_NAME, name.encode())


def close_unless(is_kept, *fds):
    if not is_kept:
        for fd in fds:
            os.close(fd)


def open_pipe():
    """Returns the waiter's end, another end of that way, and the other end. Writers find it full."""
    if kind == "pipe":
        reading, writing = os.pipe()
    else:
        name = f"fifo{os.getpid()}"
        os.mkfifo(name)
        both = os.open(name, os.O_RDWR)
        reading, writing = os.open(name, os.O_RDONLY), os.open(name, os.O_WRONLY)
        close_unless(kind == "two-way fifo", both)
    if call in WRITES:
        F_GETPIPE_SZ = 1032
        os.write(writing, bytes(libc.fcntl(writing, F_GETPIPE_SZ)))
    same, other = (writing, reading) if call in WRITES else (reading, writing)
    return both if kind == "two-way fifo" else os.dup(same), same, other


def nap():
    """Outlasts the waiter."""
    time.sleep(1.5)


def child():
    rename("child")
    os.close(near)
    if holder == "grandchild":
        fork(nap)
    close_unless(holder in ("child", "child and itself"), far)
    nap()


def waiter():
    rename("waiter")
    fork(child)
    close_unless(holder in ("itself", "child and itself"), far)
    signal.setitimer(signal.ITIMER_REAL, 0.7)
    (READS | WRITES | OTHERS)[call](near)


if __name__ == "__main__":
    call, kind, holder = sys.argv[1:]
    shared_sockets, shared_terminal, shared_counter = socket.socketpair(), os.openpty(), os.eventfd(0)

    # Every process keeps `same`, which is no use to the waiter.
    near, same, far = open_pipe()
    if holder == "sibling":
        fork(nap)
    if holder == "outsider":
        os.waitpid(fork(lambda: fork(nap)), 0)
    pid = fork(waiter)
    close_unless(holder == "parent", far)
    _, status = os.waitpid(pid, 0)
    assert os.waitstatus_to_exitcode(status) == -signal.SIGALRM, "the call didn't sleep"
