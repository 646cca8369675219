import file_details
import system { FakeDisk }
import ./fake_proc { list_sockets, socket_row }

with Fs, Disk, FileInfo, FileControl = FakeDisk.new()

fn peer_of(inode: Int) -> Text? {
  var directory = Directory.new()
  directory.peer(10, 10, inode)
}

test "a socket is named by its peer, or else by its own port" {
  (version, peer, text) = each(
    ("", "070200C0:0019", "192.0.2.7:25"),
    ("", "00000000:0000", "port 8080"),
    ("6", "B80D0120000000000000000005000000:01BB", "[2001:db8::5]:443"),
    ("6", "B80D0120000000000000010001000000:FFFF", "[2001:db8::1:0:0:1]:65535"),
    ("6", "00000000000000000000000001000000:0035", "[::1]:53"),
    ("6", "0000000000000000FFFF0000070200C0:0019", "192.0.2.7:25"),
    ("6", "00000000000000000000000000000000:0000", "port 8080"),
  )
  rows = [socket_row(7, "0100007F:0001"), socket_row(77, peer), socket_row(777, "0100007F:0002")]
  list_sockets(10, each("tcp", "udp") + version, rows)
  expect peer_of(77) == text
}

test "a socket that's in another list, or in none, has no peer" {
  list_sockets(10, "tcp", [socket_row(7, "0100007F:0001")])
  list_sockets(10, each("raw", "icmp", "udplite"), [socket_row(77, "0100007F:0001")])
  expect peer_of(77) is none
}

test "a list that can't be read isn't taken for an empty one" {
  list_sockets(10, "tcp", [socket_row(77, "0100007F:0001")])
  Fs.denied.push("/proc/10/task/10/net/tcp")
  expect peer_of(77) fails io.Error { reason: :denied, .. }
}

test "each namespace's lists are read once" {
  list_sockets(10, "tcp", [socket_row(1, "0100007F:0001")])
  list_sockets(10, "udp", [])
  list_sockets(30, "tcp", [socket_row(2, "0100007F:0002")])
  io.make_folders("/proc/20/task/20/net")
  file_details.make_hard_link("/proc/10/task/10/net/tcp", "/proc/20/task/20/net/tcp")

  var directory = Directory.new()
  expect directory.peer(10, 10, 1) == "127.0.0.1:1" and Fs.read.calls.size == 1
  expect directory.peer(10, 10, 9) is none and directory.peer(20, 20, 9) is none
  expect directory.peer(30, 30, 2) == "127.0.0.1:2" and Fs.read.calls.size == 3
}

test "any bytes are a row, or are skipped" (row: List<u8>) { _ = parse_row(row) }
