"""A job for targets.py, which sleeps for a second in the case that its first argument names.

Each case passes `wait` the kind and the target that it should be shown under, and its sleep.
"""
import ctypes
import fcntl
import json
import os
import select
import signal
import socket
import struct
import sys

from polling import epoll, libc, poll, poll_with_pause, ppoll

kept = []


def wait(kind, target, sleep):
    with open(sys.argv[2], "w") as expected:
        json.dump([kind, target], expected)
    signal.signal(signal.SIGALRM, lambda *_: os._exit(0))
    signal.setitimer(signal.ITIMER_REAL, 1)
    sleep()
    sys.exit("the call didn't sleep")


def server(host="127.0.0.1", kind=socket.SOCK_STREAM, backlog=16):
    """It never answers."""
    made = socket.socket(socket.AF_INET6 if ":" in host else socket.AF_INET, kind)
    made.bind((host, 0))
    if kind == socket.SOCK_STREAM:
        made.listen(backlog)
    kept.append(made)
    return made


def port(of):
    return of.getsockname()[1]


def name(of):
    return ("[%s]:%d" if of.family == socket.AF_INET6 else "%s:%d") % of.getsockname()[:2]


def client(of):
    made = socket.socket(of.family, of.type)
    made.connect(of.getsockname())
    kept.append(made)
    return made


def filled(line):
    try:
        while True:
            line.send(bytes(1 << 16), socket.MSG_DONTWAIT)
    except BlockingIOError:
        return line


def forever(write):
    while True:
        write()


def many_messages(call, line, *rest):
    data = ctypes.create_string_buffer(1 << 16)
    vector = ctypes.create_string_buffer(struct.pack("PN", ctypes.addressof(data), len(data)))
    header = struct.pack("PIPNPNiLL", 0, 0, ctypes.addressof(vector), 1, 0, 0, 0, 0, 0)
    forever(lambda: call(line.fileno(), ctypes.create_string_buffer(header), 1, 0, *rest))


def splice_to(line):
    reading, writing = os.pipe()
    forever(lambda: os.splice(reading, line.fileno(), os.write(writing, bytes(4096))))


def send_file(line):
    source = os.open(sys.executable, os.O_RDONLY)
    forever(lambda: os.sendfile(line.fileno(), source, 0, 1 << 20))


def select_past_its_set(line):
    """Old programs give their limit on descriptors as the count, however short the set is."""
    bits = (1 << line.fileno()).to_bytes(128, "little") + b"\xff" * 128
    libc.select(2048, ctypes.create_string_buffer(bits), None, None, None)


CALLS = {
    "read": lambda line: os.read(line.fileno(), 1),
    "readv": lambda line: os.readv(line.fileno(), [bytearray(1)]),
    "preadv2": lambda line: os.preadv(line.fileno(), [bytearray(1)], -1),
    "recvfrom": lambda line: line.recv(1),
    "recvmsg": lambda line: line.recvmsg(1),
    "recvmmsg": lambda line: many_messages(libc.recvmmsg, line, None),
    "splice from": lambda line: os.splice(line.fileno(), os.pipe()[1], 1),
    "write": lambda line: forever(lambda: os.write(line.fileno(), bytes(1 << 16))),
    "writev": lambda line: forever(lambda: os.writev(line.fileno(), [bytes(1 << 16)])),
    "pwritev2": lambda line: forever(lambda: os.pwritev(line.fileno(), [bytes(1 << 16)], -1)),
    "sendto": lambda line: forever(lambda: line.send(bytes(1 << 16))),
    "sendmsg": lambda line: forever(lambda: line.sendmsg([bytes(1 << 16)])),
    "sendmmsg": lambda line: many_messages(libc.sendmmsg, line),
    "splice to": lambda line: splice_to(filled(line)),
    "sendfile": send_file,
    "poll": poll,
    "ppoll": ppoll,
    "poll with gaps": lambda line: poll(-1, line, -1),
    "poll with a pause": poll_with_pause,
    "poll with a timeout": lambda line: (line.settimeout(9), line.recv(1)),
    "select": lambda line: select.select([line], [], []),
    "select for errors": lambda line: select.select([], [], [line], 9),
    "select past its set": select_past_its_set,
}


def on_client(call, of=None):
    of = of or server()
    wait("[network]", name(of), lambda: call(client(of)))


def on_own_port(call, own):
    wait("[network]", f"port {port(own)}", lambda: call(own))


def connect(call):
    """A server whose queue is full leaves a new client connecting."""
    full = server(backlog=0)
    client(full)
    wait("[network]", name(full), lambda: call(socket.socket(), full.getsockname()))


def mapped():
    mail, line = server(), socket.socket(socket.AF_INET6)
    line.connect(("::ffff:127.0.0.1", port(mail)))
    wait("[network]", name(mail), lambda: line.recv(1))


def elsewhere(sleep):
    """The job has a connection too, which it isn't waiting on."""
    client(server())
    wait("[unknown]", None, sleep)


def local(kind=socket.SOCK_STREAM):
    kept.append(socket.socketpair(type=kind))
    return kept[-1][0]


def on_several(call, count, *others):
    """Waits on two connections to each of `count` servers, and on any other descriptors."""
    servers = [server(f"127.0.0.{8 + at}") for at in range(count)]
    lines = [client(of) for of in servers * 2]
    target = ", ".join(sorted(map(name, servers))) if count <= 3 else "many peers"
    if others:
        wait("[unknown]", f"{target} or something else", lambda: call(*lines, *others))
    wait("[network]", target, lambda: call(*lines))


def epoll_pwait(loop):
    libc.epoll_pwait(loop.fileno(), ctypes.create_string_buffer(16), 1, -1, None)


def on_epoll(call):
    mail = server()
    wait("[unknown]", f"{name(mail)} or something else", lambda: epoll(client(mail), call=call))


def epoll_of_reused_number():
    """An epoll goes on watching a socket whose number has gone to another."""
    mail = server()
    line = client(mail)
    kept.append(line.dup())
    reuse = lambda loop: (os.dup2(client(server()).fileno(), line.fileno()), loop.poll())
    wait("[unknown]", f"{name(mail)} or something else", lambda: epoll(line, call=reuse))


def select_in_turn(*lines):
    select.select(lines[:1], [], lines[1:])


def connect_by_poll(line, address):
    line.settimeout(9)
    line.connect(address)


def netlink():
    return socket.socket(socket.AF_NETLINK, socket.SOCK_RAW)


def on_lock(lock, ending=b".lock", shown=".lock"):
    """The lock is held by the job's own first descriptor, and the file is opened through a link."""
    stem = os.path.realpath(f"held {os.getpid()}")
    kept.append(open(os.fsencode(stem) + ending, "w"))
    os.symlink(kept[-1].name, f"{stem}.link")
    (fcntl.flock if lock is fcntl.flock else lock_description)(kept[-1], fcntl.LOCK_EX)
    wait("[lock]", stem + shown, lambda: lock(open(f"{stem}.link", "r+"), fcntl.LOCK_EX))


def lock_description(file, _):
    fcntl.fcntl(file, fcntl.F_OFD_SETLKW, struct.pack("hhqqii", fcntl.F_WRLCK, 0, 0, 0, 0, 0))


RECEIVE = CALLS["recvfrom"]
CASES = {label: lambda call=call: on_client(call) for label, call in CALLS.items()} | {
    "connect": lambda: connect(socket.socket.connect),
    "accept": lambda: on_own_port(lambda own: libc.accept(own.fileno(), None, None), server()),
    "accept4": lambda: on_own_port(socket.socket.accept, server()),
    "UDP": lambda: on_client(RECEIVE, server(kind=socket.SOCK_DGRAM)),
    "UDP with no peer": lambda: on_own_port(RECEIVE, server(kind=socket.SOCK_DGRAM)),
    "IPv6": lambda: on_client(RECEIVE, server("::1")),
    "IPv6 UDP": lambda: on_client(RECEIVE, server("::1", socket.SOCK_DGRAM)),
    "IPv6 accept": lambda: on_own_port(socket.socket.accept, server("::1")),
    "IPv6 mapped": mapped,
    "local stream": lambda: elsewhere(lambda: RECEIVE(local())),
    "local datagram": lambda: elsewhere(lambda: RECEIVE(local(socket.SOCK_DGRAM))),
    "netlink": lambda: elsewhere(lambda: RECEIVE(netlink())),
    "terminal": lambda: elsewhere(lambda: os.read(os.openpty()[1], 1)),
    "connect by poll": lambda: connect(connect_by_poll),
    "poll of 3": lambda: on_several(poll, 3),
    "poll of 4": lambda: on_several(poll, 4),
    "select of 3": lambda: on_several(select_in_turn, 3),
    "select of 100": lambda: on_several(select_in_turn, 100),
    "poll with a pipe": lambda: on_several(poll, 2, os.pipe()[0]),
    "poll with a terminal": lambda: on_several(poll, 4, os.openpty()[1]),
    "poll with netlink": lambda: on_several(poll, 1, netlink()),
    "select with a local socket": lambda: on_several(select_in_turn, 1, local()),
    "epoll": lambda: on_epoll(select.epoll.poll),
    "epoll_pwait": lambda: on_epoll(epoll_pwait),
    "epoll of a reused number": epoll_of_reused_number,
    "epoll with others": lambda: on_several(epoll, 3, local(), os.pipe()[0], os.eventfd(0)),
    "epoll of a local socket": lambda: elsewhere(lambda: epoll(local())),
    "poll of a local socket": lambda: elsewhere(lambda: poll(local())),
    "poll of nothing": lambda: elsewhere(poll),
    "poll of only gaps": lambda: elsewhere(lambda: poll(-1)),
    "select of nothing": lambda: elsewhere(lambda: select.select([], [], [])),
    "flock": lambda: on_lock(fcntl.flock),
    "lockf": lambda: on_lock(fcntl.lockf),
    "lock of a description": lambda: on_lock(lock_description),
    "lock with an odd name": lambda: on_lock(fcntl.flock, b"\n\x1b\xff (deleted)", "\ufffd" * 3 + " (deleted)"),
}

if __name__ == "__main__":
    CASES[sys.argv[1]]()
