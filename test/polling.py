"""The ways to poll that pipe_job.py and target_job.py share.

Each entry is a descriptor or a socket to read, or a pair of a descriptor and the events to ask for.
"""
import ctypes
import os
import select
import signal
import struct
import time

libc = ctypes.CDLL(None)


def pack(entry):
    awaited, events = entry if isinstance(entry, tuple) else (entry, select.POLLIN)
    return struct.pack("ihh", awaited if isinstance(awaited, int) else awaited.fileno(), events, 0)


def poll_array(entries):
    return ctypes.create_string_buffer(b"".join(map(pack, entries)))


def poll(*entries):
    libc.poll(poll_array(entries), len(entries), -1)


def ppoll(*entries):
    libc.ppoll(poll_array(entries), len(entries), None, None)


def poll_with_pause(*entries):
    """The kernel resumes a poll that was stopped as another call."""
    waiter = os.getpid()
    if os.fork() == 0:
        for number in [signal.SIGSTOP, signal.SIGCONT]:
            time.sleep(0.03)
            os.kill(waiter, number)
        os._exit(0)
    poll(*entries)


def epoll(*to_read, call=select.epoll.poll):
    loop = select.epoll()
    for awaited in to_read:
        loop.register(awaited, select.EPOLLIN)
    call(loop)
