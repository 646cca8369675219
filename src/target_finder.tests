import exec { FakeExec, FakeStreams, Script, Scripts }
import io
import system { Disks, FakeDisk }
import tasks
import unix { FakeProcess }
import ./fake_proc { FileKind, info_text, poll_entry, set_memory, set_sleep, write_to_thread }
import ./scenes { asleep, on_disk, on_file_lock, on_futex, on_socket, on_timer, process }

with Fs, Disk, Disks, FileInfo, FileControl = FakeDisk.new()
with Exec, Scripts = FakeExec.new(), Net = FakeStreams.new()
with unix.Process = FakeProcess.new()

// What a descriptor of process 10 may lead to.
table Opened | kind: FileKind | peer: Text? {
  mail       | :socket        | "192.0.2.7:25"
  mail_again | :socket        | "192.0.2.7:25"
  web        | :socket        | "[2001:db8::5]:443"
  names      | :socket        | "10.0.0.1:53"
  listener   | :socket        | "port 8080"
  local      | :socket        | none
  netlink    | :socket        | none
  pipe       | :pipe          | none
  file       | :file          | none
  other_file | :file          | none
}

fn Opened.stat(self) -> io.Stat { fake_proc.make_file(@name, @kind) }

fn open(number: Int, opened: Opened) {
  flags = if opened.kind == :file { "0100002" } else { "02" }
  extra = if opened == :local { "scm_fds: 0\n" } else { "" }
  fake_proc.set_descriptor(10, number, opened.name, info_text(flags, opened.stat().inode, extra))
}

fn list_sockets(name: Str, peers: [(Opened, Str)]) {
  rows = peers.map(((opened, peer)) => fake_proc.socket_row(opened.stat().inode, peer))
  fake_proc.list_sockets(10, name, rows)
}

// Process 10 sleeps in this call, whose number is x86-64's.
fn sleeping(routine: Str?, call: Str, switches: Int = 0) -> Tree {
  fake_proc.set_call(10, call)
  set_sleep(10, routine else "0", switches)
  mail = "070200C0:0019"
  list_sockets("tcp", [(:mail, mail), (:mail_again, mail), (:listener, "00000000:0000")])
  list_sockets("tcp6", [(:web, "B80D0120000000000000000005000000:01BB")])
  list_sockets("udp", [(:names, "0100000A:0035")])
  [process("app", [asleep(10, routine, switches)])]
}

fn new_finder() -> Finder { Finder.new(waits.built_in(), :x86_64, wants_targets: true) }

fn found_by(edit finder: Finder, tree: Tree) -> Target? {
  finder.glance(tree[0].identity, tree[0].threads[0])
  finder.mark(tree).tree[0].threads[0].target
}

fn found(tree: Tree) -> Target? {
  var finder = new_finder()
  found_by(edit finder, tree)
}

const receive: Str = "45 0x3"
const on_mail = Target.sockets(["192.0.2.7:25"])

test "a call is on the network if, and only if, its own descriptor is" (
  own: Opened,
  other: Opened,
) {
  open(3, own)
  open(4, other)
  expect found(sleeping(on_socket, receive)) == own.peer.map(peer => Target.sockets([peer]))
}

test "a splice is on its socket at either end, unless it sleeps at its pipe" {
  open(3, :mail)
  open(4, :pipe)
  call = each("275 0x3 0x0 0x4", "275 0x4 0x0 0x3")
  expect found(sleeping(on_socket, call)) == on_mail

  var finder = Finder.new(waits.parse("unknown pipe_wait_readable"), :x86_64, wants_targets: true)
  expect found_by(edit finder, sleeping("pipe_wait_readable", call)) is none
}

test "a sleep isn't looked at if its name is hidden, unfamiliar or of another kind" {
  open(3, :mail)
  tree = sleeping(each(none, "brand_new_wait", on_timer), receive)
  expect found(tree) is none and Fs.read.calls.is_empty() and Fs.list.calls.is_empty()
}

test "a socket isn't guessed at if any part of it is hidden" {
  open(3, :mail)
  tree = sleeping(on_socket, receive)
  var finder = new_finder()
  expect found_by(edit finder, tree) == on_mail
  Fs.denied.push("/proc/10/task/10/{each("syscall", "fdinfo/3", "status", "net/tcp")}")
  expect found_by(edit finder, tree) is none
}

test "a socket isn't guessed at if the call isn't known, or its descriptor is closed" {
  open(3, :mail)
  expect found(sleeping(on_socket, each("running", "3 0x3", "426 0x3", "45 0x9"))) is none
}

test "a socket isn't guessed at on a processor whose calls aren't known" {
  open(3, :mail)
  var finder = Finder.new(waits.built_in(), none, wants_targets: true)
  expect found_by(edit finder, sleeping(on_socket, receive)) is none
}

test "a socket isn't guessed at if the thread has woken, even to make the same call" {
  open(3, :mail)
  tree = sleeping(on_socket, receive)
  (routine, switches) = each((on_socket, 1), ("0", 0))
  set_sleep(10, routine, switches)
  expect found(tree) is none
}

test "a sleep that's over by the end of the sample is known from the glance at it" {
  open(3, :mail)
  open(4, :web)
  tree = sleeping(on_socket, receive)
  var finder = new_finder()
  _ = found_by(edit finder, tree)
  finder.glance(tree[0].identity, tree[0].threads[0])
  _ = sleeping(on_socket, "45 0x4", switches: 1)
  expect finder.mark(tree).tree[0].threads[0].target == on_mail
}

test "a target is what the descriptor leads to at each sample" (turns: List<Opened>) {
  var finder = new_finder()
  for opened in turns.first_items(8) {
    open(3, opened)
    target = found_by(edit finder, sleeping(on_socket, receive))
    expect target == opened.peer.map(peer => Target.sockets([peer]))
    _ = tasks.sleep(1h)
  }
}

test "a socket that's connected again has its new peer" {
  open(3, :names)
  tree = sleeping(on_socket, receive)
  var finder = new_finder()
  expect found_by(edit finder, tree) == :sockets(["10.0.0.1:53"])
  list_sockets("udp", [(:names, "0200000A:0035")])
  expect found_by(edit finder, tree) == :sockets(["10.0.0.2:53"])
}

test "a process with only a local socket has neither its call nor the network's lists read" {
  open(3, :local)
  expect found(sleeping(on_socket, receive)) is none
  expect Fs.read.calls.size == 1  // This is the socket's fdinfo.
}

test "a search that finds nothing isn't repeated for 25 times as long as it took" {
  open(3, :file)
  tree = sleeping(on_socket, receive)
  var finder = new_finder()
  for nanoseconds in [0, 4_000_000] { unix.Process.read_clock.answer_next(nanoseconds) }
  expect found_by(edit finder, tree) is none

  open(3, :mail)
  _ = tasks.sleep(90ms)
  expect found_by(edit finder, tree) is none and Fs.list.calls.size == 1
  _ = tasks.sleep(20ms)
  expect found_by(edit finder, tree) == on_mail
}

test "a search of many files is spread over several samples, and misses none of them" {
  (socket, samples) = each((0, 1), (599, 1), (408, 1), (407, 2), (152, 2), (151, 3), (64, 3))
  for number in 0..600 {
    write_to_thread(10, "fdinfo/{number}", info_text("0100002", inode: none))
  }

  open(socket, :mail)
  tree = sleeping(on_socket, "45 0x{socket.hex(1)}")
  var finder = new_finder()
  for turn in 1..samples {
    expect found_by(edit finder, tree) is none and Fs.read.calls.size == 256 * turn
  }

  expect found_by(edit finder, tree) == on_mail
}

// Process 10 is in a poll or a select on its descriptors from 1 to `count`, which is at most 6.
fn watching(count: Int, is_select: Bool, switches: Int = 0) -> Tree {
  if is_select {
    set_memory([u8((2 << count) - 2)].utf8_lossy())
    return sleeping("do_select", "270 0x7 0x0 0x1000", switches)
  }

  entries = List.filled_by(count, at => poll_entry(u8(at + 1)))
  sleeping("do_sys_poll", fake_proc.poll_of(entries), switches)
}

type Watched = List<Opened> where it.size <= 6

// Four different peers are enough to make "many peers".
fn peers_of(watched: [Opened]) -> List<Text>? {
  var different = watched.filter_map(opened => opened.peer).sorted()
  different.dedup()
  different.truncate(4)
  if different.is_empty() { none } else { different }
}

test "a poll or a select is on the network if it has only network sockets" (watched: Watched) {
  open(9, :mail)
  for at, opened in watched { open(at + 1, opened) }
  is_pure = watched.all(opened => opened.peer is not none)
  expect found(watching(watched.size, each(false, true))) == peers_of(watched).map(named => {
    if is_pure { Target.sockets(named) } else { Target.sockets_or_else(named) }
  })
}

test "a select's sets are each read, but only as far as the kernel reads them" {
  open(1, :mail)
  set_memory("\u{2}" + "\u{0}".repeat(7))
  expect found(sleeping("do_select", "23 0x100000 0x10 0x20 0x30")) == on_mail
  expect Exec.calls.map(call => call[2..].join(" "))
    == ["skip=16 count=8", "skip=32 count=8", "skip=48 count=8"]
}

test "a poll isn't guessed at if a descriptor is closed, or if dd fails" {
  open(1, :mail)
  is_select = each(false, true)
  expect found(watching(2, is_select)) is none

  tree = watching(1, is_select)
  Exec.register("dd", each(Script { code: 1 }, Script { runnable: false }))
  expect found(tree) is none
}

test "a select isn't guessed at if the thread wakes while dd is running" {
  open(1, :mail)
  tree = watching(1, is_select: true)
  Exec.register("dd", Script { steps: [:sleep(2ms), :stdout("\u{2}")] })
  expect found(tree) == on_mail

  (target, _) = tasks.all(
    () => found(tree),
    () => {
      _ = tasks.sleep(1ms)
      set_sleep(10, "do_select", 1)
    },
  )

  expect target is none
}

test "a socket that's closed after its poll isn't taken for something else" {
  open(1, :mail)
  tree = watching(1, is_select: false)
  set_sleep(10, "do_sys_poll", 1)
  var directory = Directory.new()
  inodes = [Opened.mail.stat().inode, 12_345]
  expect target_of_sockets(inodes, false, 10, tree[0].threads[0], edit directory) is none
}

test "a poll's descriptors are read once for each sleep, and followed for each sample" {
  is_select = each(false, true)
  var finder = new_finder()
  for opened in [Opened.mail, Opened.web] {
    open(1, opened)
    expect found_by(edit finder, watching(1, is_select))
      == opened.peer.map(peer => Target.sockets([peer]))
  }

  expect Exec.calls.size == 1
  open(2, :local)
  expect found_by(edit finder, watching(2, is_select, switches: 1))
    == :sockets_or_else(["[2001:db8::5]:443"])
}

test "dd isn't run for a process with no network socket" {
  open(1, each(:local, :netlink, :pipe, :file))
  expect found(watching(1, each(false, true))) is none and Exec.calls.is_empty()
}

// Process 10 waits on its descriptor 3, an epoll whose entries all have descriptor 9's number.
fn in_epoll(watched: [Opened]) -> Tree {
  open(9, :names)
  entries = watched.map(opened => {
    // What isn't a socket has a socket's inode, on another device.
    socket = (if opened.kind == :socket { opened } else { Opened.web }).stat()
    device = socket.device + if opened.kind == :socket { 0 } else { 1 }
    "tfd: 9 events: 19 data: 9  pos:0 ino:{socket.inode.hex(1)} sdev:{device.hex(1)}\n"
  })

  write_to_thread(10, "fdinfo/3", info_text("02", 1034, entries.join("")))
  sleeping("do_epoll_wait", "232 0x3")
}

test "an epoll may always be waiting for something but its sockets" (watched: Watched) {
  expect found(in_epoll(watched)) == peers_of(watched).map(named => Target.sockets_or_else(named))
}

test "an epoll's sockets aren't read unless targets are wanted" {
  var finder = Finder.new(waits.built_in(), :x86_64, wants_targets: false)
  expect found_by(edit finder, in_epoll([:mail])) is none
  expect found_by(edit finder, sleeping(on_socket, "45 0x9")) == :sockets(["10.0.0.1:53"])
}

const flock: Str = "73 0x3 0x2"
const fsync: Str = "74 0x3"

test "a wait for a lock or a disk is on the file that its descriptor leads to at each sample" {
  var finder = new_finder()
  for opened in [Opened.file, Opened.other_file] {
    open(3, opened)
    path = "/opened/{opened.name}"
    expect found_by(edit finder, sleeping(on_file_lock, flock)) == :locked_file(path)
    expect found_by(edit finder, sleeping(on_disk, fsync)) == :used_file(path)
  }
}

test "a call on two descriptors is on a file only if it has just that one" {
  (other, target): (Opened, Target?) = each(
    (:mail, :used_file("/opened/file")),
    (:pipe, :used_file("/opened/file")),
    (:file, :used_file("/opened/file")),
    (:other_file, none),
  )
  open(3, :file)
  open(4, other)
  expect found(sleeping(on_disk, each("40 0x3 0x4", "326 0x4 0x0 0x3"))) == target
}

test "a file isn't guessed at if the call isn't on one, or it has no path" {
  for (number, opened) in [(3, Opened.file), (4, Opened.other_file), (5, Opened.mail)] {
    open(number, opened)
  }

  io.remove("/opened/other_file")
  call = each("-1", "257 0x3", "306 0x3", "74 0x4", "0 0x5", "74 0x9", "326 0x3 0x0 0x4")
  expect found(sleeping(on_disk, call)) is none
}

test "a file isn't guessed at if the thread has woken since it was sampled" {
  open(3, :file)
  tree = sleeping(on_disk, fsync)
  set_sleep(10, on_disk, 1)
  expect found(tree) is none
}

test "nothing is read for a parked thread, or for a file unless targets are wanted" {
  open(3, :file)
  (routine, wants_targets) = each((on_futex, true), (on_disk, false), (on_file_lock, false))
  var finder = Finder.new(waits.built_in(), :x86_64, wants_targets)
  expect found_by(edit finder, sleeping(routine, flock)) is none and Fs.read.calls.is_empty()
}
