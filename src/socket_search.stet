// Searches each process for a network socket, a little at a time.
//
// A process's sleeps are only looked at for the network once it has had one, so that other jobs are
// sampled as often as if the network were never looked for.
import io
import unix
import ./descriptors
import ./peers { Directory }
import ./sample { Identity, Process, Tree }

// Searches that find no network socket get one part in this many of the time.
const rest_per_search = 25

// Nothing is seen during a search, so one sample's part of it takes only a millisecond or two.
const descriptors_per_turn = 256

// Descriptors with numbers below this were probably opened as their process started.
const early_descriptors = 64

// Whether a process has been seen to hold a network socket. All sockets are on one device.
type Search =
  | found(socket_device: Int)
  | under_way(unread: List<Int>, spent: Duration)
  | not_before(MonotonicTime)

pub type Searches { by_process: Map<Identity, Search> = Map() }

pub fn Searches.new() -> Searches { Searches {} }

// Returns the device that sockets are on, once this process has been seen to hold a network one.
pub fn Searches.socket_device(self, process: Identity) -> Int? {
  if @by_process.get(process) is some(:found(device)) { device } else { none }
}

fn find_network_socket(process: Process, numbers: [Int], edit directory: Directory) -> io.Stat? {
  pid = process.identity.pid
  thread_id = process.live_thread_id()
  for number in numbers {
    some(:socket(socket)) = descriptors.follow(pid, thread_id, number) else continue
    peer = directory.peer(pid, thread_id, socket.inode) catch _ { return none }
    if peer is not none { return socket }
  }

  none
}

// A socket is most likely among the first few descriptors that were opened, or among the newest.
fn likeliest_last(process: Process) -> List<Int> {
  numbers = descriptors.numbers(process.identity.pid, process.live_thread_id())
  numbers.sorted_by(number => (number < early_descriptors, number))
}

// Time spent waiting for a processor is left out, or a busy machine would put off the next search.
fn processor_time() -> Duration { 1us * (unix.Process.read_clock(:thread) / 1000) }

// Takes this process's search one turn further, if one is due. `sharers` is how many processes may
// need searching, which share the time that searches get.
pub fn Searches.advance(edit self, process: Process, sharers: Size, edit directory: Directory) {
  match @by_process.get(process.identity) {
    some(:found(_)) => return
    some(:not_before(time)) if Clock.monotonic() < time => return
    else => {}
  }

  began = processor_time()
  (unread, spent) = match take @by_process.swap_remove(process.identity) {
    some(:under_way(left, so_far)) => (left, so_far)
    else => (likeliest_last(process), 0s)
  }

  next = unread.last_items(descriptors_per_turn)
  socket = find_network_socket(process, next, edit directory)
  took = spent + (processor_time() - began)
  @by_process[process.identity] = if socket is some(found) {
    :found(found.device)
  } else if next.size < unread.size {
    :under_way(copy unread[..unread.size - next.size], took)
  } else {
    :not_before(Clock.monotonic() + took * rest_per_search * sharers)
  }
}

pub fn Searches.forget_all_but(edit self, tree: Tree) {
  alive = Set.of(tree.map(process => copy process.identity))
  @by_process.retain((identity, _) => alive.has(identity))
}
