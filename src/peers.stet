// Names network sockets by their peers, from the kernel's lists of TCP and UDP sockets.
import addr { Endpoint }
import io

const list_names: List<Text> = ["tcp", "tcp6", "udp", "udp6"]

data Socket { local: Endpoint, peer: Endpoint }

// A socket with no peer goes by its own port.
fn Socket.peer_text(self) -> Text {
  if @peer.port == 0 { "port {@local.port}" } else { "{@peer}" }
}

// Reads an endpoint such as 0100007F:0019. Each four bytes of the address are in the processor's
// order, which is little-endian on x86-64 and ARM64.
fn parse_endpoint(word: [u8]) -> Endpoint? {
  (digits, port) = word.cut(':')
  var bytes = List<u8>()
  for part in digits.chunks(8) { bytes.put_le32(try u32.of(try part.parse_digits(16))) }
  Endpoint {
    address: (try addr.from_bytes(bytes)).unmapped(),
    port: try u16.of(try (try port).parse_digits(16)),
  }
}

// Returns the socket and its inode, or none for the list's heading.
fn parse_row(row: [u8]) -> (Int, Socket)? {
  [_, local, peer, _, _, _, _, _, _, inode, ..] = row.words().list() else return none
  (try inode.to_int(), Socket { local: try parse_endpoint(local), peer: try parse_endpoint(peer) })
}

// What has been read for one sample. It isn't kept for the next, since a socket's peer can change.
pub type Directory {
  by_inode: Map<Int, Socket> = Map(),
  lists_read: Set<Int> = Set(),  // by their own inodes, which differ between network namespaces
}

pub fn Directory.new() -> Directory { Directory {} }

// Returns the peer of this thread's socket, or none if it isn't listed as a network socket. The
// lists are slow to read, so they're read only as far as is needed.
pub fn Directory.peer(edit self, pid: Int, thread_id: Int, inode: Int) -> Text? {
  if @by_inode.get(inode) is some(socket) { return socket.peer_text() }

  for name in list_names {
    path: Path = "/proc/{pid}/task/{thread_id}/net/{name}"
    list = io.stat(path) else continue  // A kernel may be built without IPv6.
    if @lists_read.has(list.inode) { continue }
    rows = io.read(path)
    @lists_read.add(list.inode)
    for (listed, socket) in rows.split('\n').filter_map(parse_row) { @by_inode[listed] = socket }
    if @by_inode.get(inode) is some(socket) { return socket.peer_text() }
  }

  none
}
