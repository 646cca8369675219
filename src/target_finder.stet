// Finds what sleeping threads are waiting on.
import ./calls { Processor, TargetCall }
import ./descriptors
import ./peers { Directory }
import ./proc
import ./routines
import ./sample { Identity, Process, Thread, Tree }
import ./sleeps { Cache, Sleep }
import ./socket_search { Searches }
import ./targets { Target }
import ./waits { Entry, Table }

// What a thread's descriptors led to while it slept. Which sockets are the network's is left until
// later, since a short sleep would be over by the time that's known.
type Clue = sockets(inodes: List<Int>, has_others: Bool) | file(Target)

pub type Finder {
  names: Table,
  processor: Processor?,
  wants_targets: Bool,  // if not, only what makes a wait the network is looked for
  searches: Searches = Searches.new(),
  clues: Map<Int, Clue?> = Map(),  // for each thread that has been looked at for this sample
  awaited: Cache<Sleep, List<Int>> = Cache.new(),  // the descriptors that each sleep is on
}

pub fn Finder.new(take names: Table, processor: Processor?, wants_targets: Bool) -> Finder {
  Finder { names, processor, wants_targets }
}

// Returns the table's line for this thread's sleep, if it has one.
fn Finder.entry_for(self, thread: Thread) -> Entry? {
  routine = try thread.routine
  if @names.lists(routine) { @names.look_up(routine) } else { none }
}

// A splice between a pipe and a socket may be waiting for the pipe.
fn Finder.could_be_on_network(self, thread: Thread) -> Bool {
  @entry_for(thread)?.kind is some(:unknown | :network)
    and thread.routine is some(routine)
    and not routines.is_on_pipe(routine)
    and not thread.is_on_descendants_pipes
}

fn Finder.could_be_on_file(self, thread: Thread) -> Bool {
  entry = @entry_for(thread) else return false
  entry.kind is :disk | :lock and not entry.is_parking
}

fn Finder.read_file_clue(self, pid: Int, thread: Thread) -> Clue? {
  match try calls.read_for_targets(pid, thread, try @processor) {
    :lock(number) => :file(:locked_file(try descriptors.only_path(pid, thread.id, [number])))
    :transfer(numbers) => :file(:used_file(try descriptors.only_path(pid, thread.id, numbers)))
    :poll(_) | :select(_) | :epoll(_) => none
  }
}

fn sockets_among(pid: Int, thread_id: Int, numbers: [Int]) -> List<Int>? {
  var inodes = List<Int>()
  for number in numbers {
    if try descriptors.follow(pid, thread_id, number) is :socket(socket) {
      inodes.push(socket.inode)
    }
  }

  inodes
}

// Returns the descriptors that a call is on. Memory is read through the thread `reader`, and not
// once the sleep is over, since the runtime prints a complaint if the process has gone.
fn read_awaited(sleep: Sleep, call: TargetCall, reader: Int) -> List<Int>? {
  pid = sleep.process.pid
  match call {
    :transfer(numbers) => numbers
    :epoll(_) | :lock(_) => none
    :poll(array) => {
      if array.count == 0 or not proc.is_in_same_sleep(pid, sleep.thread) { return none }
      (try array.read(pid, reader)).map(awaited => awaited.descriptor)
    }
    :select(sets) => {
      var numbers = List<Int>()
      for address in sets.addresses {
        if not proc.is_in_same_sleep(pid, sleep.thread) { return none }
        numbers.append(try sets.read(pid, reader, address))
      }

      numbers
    }
  }
}

fn Finder.read_socket_clue(edit self, sleep: Sleep, reader: Int, device: Int) -> Clue? {
  pid = sleep.process.pid
  call = try calls.read_for_targets(pid, sleep.thread, try @processor)
  if call is :epoll(number) and @wants_targets {
    return :sockets(try descriptors.watched_on(device, pid, sleep.thread.id, number), true)
  }

  numbers = try @awaited.get_or_read(sleep, () => read_awaited(sleep, call, reader))
  inodes = try sockets_among(pid, sleep.thread.id, numbers)

  // A transfer's other descriptor is a pipe or a file, which has routines of its own to sleep in.
  :sockets(inodes, call is not :transfer(_) and inodes.size < numbers.size)
}

// A clue only counts if the thread is still in the sleep that was sampled, once it has been read.
fn Finder.look(edit self, process: Identity, thread: Thread, reader: Int) {
  if @clues.has(thread.id) { return }
  clue = if @wants_targets and @could_be_on_file(thread) {
    @read_file_clue(process.pid, thread)
  } else if @could_be_on_network(thread) and @searches.socket_device(process) is some(device) {
    @read_socket_clue(Sleep { process, thread }, reader, device)
  } else {
    return
  }

  is_sure = clue is not none and proc.is_in_same_sleep(process.pid, thread)
  @clues[thread.id] = if is_sure { clue } else { none }
}

fn target_of_sockets(
  inodes: [Int],
  has_others: Bool,
  pid: Int,
  thread: Thread,
  edit directory: Directory,
) -> Target? {
  listed = inodes.filter_map(inode => directory.peer(pid, thread.id, inode)) catch _ { return none }
  if listed.is_empty() { return none }

  // A socket that isn't listed is of another sort, unless it has been closed since the sleep.
  has_unlisted = listed.size < inodes.size
  if has_unlisted and not proc.is_in_same_sleep(pid, thread) { return none }
  kept = targets.condensed(listed)
  if has_others or has_unlisted { :sockets_or_else(kept) } else { :sockets(kept) }
}

// Looks at a thread that has just been read, since its sleep may not last until `mark`. A poll
// or a select is left until then, so that running dd doesn't hold up the rest of the sample.
pub fn Finder.glance(edit self, process: Identity, thread: Thread) {
  routine = thread.routine else return
  if routines.could_poll_or_select(routine) { return }
  @look(process, thread, thread.id)
}

pub data Marked {
  tree: Tree,
  search_time: Duration,  // how much of the marking went on searches for network sockets
}

// Sets the target of each thread that's seen to have one. Call it once after each sample's
// glances.
pub fn Finder.mark(edit self, take tree: Tree) -> Marked {
  var directory = Directory.new()
  sleepers = tree.filter(process => process.threads.any(thread => @could_be_on_network(thread)))
  var search_time = 0s
  for process in sleepers {
    began = Clock.monotonic()
    @searches.advance(process, sleepers.size, edit directory)
    search_time += Clock.monotonic() - began
    reader = process.live_thread_id()
    for thread in process.threads { @look(process.identity, thread, reader) }
  }

  @awaited.end_sample()
  clues = replace(edit @clues, Map())
  var processes: List<Process> = tree
  for edit process in processes {
    pid = process.identity.pid
    for edit thread in process.threads {
      some(some(clue)) = clues.get(thread.id) else continue
      thread.target = match clue {
        :sockets(inodes, has_others) =>
          target_of_sockets(inodes, has_others, pid, thread, edit directory)
        :file(target) => target
      }
    }
  }

  @searches.forget_all_but(processes)
  Marked { tree: processes, search_time }
}
