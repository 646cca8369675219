// Finds the threads that sleep on pipes whose other ends their process's descendants hold.
import ./calls { Awaited, Call, PollArray, Way }
import ./descriptors { Descriptor }
import ./sample { Identity, Process, Thread, Tree }

data Sleeper { thread: Thread, call: Call }

fn Sleeper.is_still_in_call(self, process: Process) -> Bool {
  calls.read(process.identity.pid, @thread) == @call
}

// Reading other threads' polls may have taken a while, and the runtime prints a complaint if it's
// asked for the memory of a process that has gone.
fn Sleeper.read_poll(self, process: Process, array: PollArray) -> List<Awaited>? {
  if not @is_still_in_call(process) { return none }
  array.read(process.identity.pid, process.live_thread_id())
}

fn sleepers_in(process: Process) -> List<Sleeper> {
  process.threads.filter_map(thread => {
    Sleeper { thread, call: try calls.read(process.identity.pid, thread) }
  })
}

fn is_descendant(tree: Tree, position: Size, ancestor: Size) -> Bool {
  var next = tree[position].parent
  while next is some(at) and at > ancestor { next = tree[at].parent }
  next == ancestor
}

data Holder { position: Size, descriptor: Descriptor }

// What the descendants of the sleepers' processes have open.
data Holders { tree: read Tree, by_inode: Map<Int, List<Holder>> }

fn Holders.below(tree: Tree, sleepers: Map<Size, List<Sleeper>>) -> Holders {
  var by_inode = Map<Int, List<Holder>>(), below = Set<Size>()
  for position, process in tree {
    if process.parent is some(above) and (sleepers.has(above) or below.has(above)) {
      below.add(position)
      for descriptor in descriptors.read_all(process) {
        by_inode.get_or_insert(descriptor.inode, []).push(Holder { position, descriptor })
      }
    }
  }

  Holders { tree, by_inode }
}

// Returns true if `own` is a pipe, and a descendant of the process at `position` has it open for
// the opposite of `way`.
fn Holders.hold_other_end(self, position: Size, own: Descriptor, way: Way) -> Bool {
  same_inode = @by_inode.get(own.inode) else return false
  likely = same_inode.filter(holder => {
    holder.descriptor.ways.has(way.opposite()) and is_descendant(@tree, holder.position, position)
  })

  if likely.is_empty() { return false }
  pipe = own.pipe() else return false
  likely.any(holder => holder.descriptor.pipe() is some(other) and other.is_same_file(pipe))
}

fn Holders.share_a_pipe_with(self, position: Size) -> Bool {
  descriptors.read_all(@tree[position])
    .any(own => own.ways.any(way => @hold_other_end(position, own, way)))
}

// A descriptor that's open only one way waits for its pipe's other end, whatever is asked of it.
fn Holders.hold_awaited_end(self, position: Size, thread: Thread, awaited: Awaited) -> Bool {
  pid = @tree[position].identity.pid
  own = descriptors.read(pid, thread.id, awaited.descriptor) else return false
  ways = own.ways.filter(way => own.ways.size == 1 or awaited.ways.has(way))
  ways.any(way => @hold_other_end(position, own, way))
}

// One sleep of one thread, since its count of switches grows each time that it wakes.
data Sleep { process: Identity, sleeper: Sleeper }

// A poll's descriptors are slow to read, so they're kept for as long as its sleep lasts.
pub type Finder {
  earlier: Map<Sleep, List<Awaited>> = Map(),
  latest: Map<Sleep, List<Awaited>> = Map(),
}

pub fn Finder.new() -> Finder { Finder {} }

fn Finder.awaited_by(edit self, process: Process, sleeper: Sleeper) -> List<Awaited>? {
  match sleeper.call {
    :transfer(descriptor, way) => [Awaited { descriptor, ways: [way] }]
    :poll(array) => {
      sleep = Sleep { process: process.identity, sleeper }
      polled = @earlier.swap_remove(sleep) else try sleeper.read_poll(process, array)
      @latest[sleep] = polled
      polled
    }
  }
}

// Returns the IDs of those sleepers, in the process at `position`, that wait only for descendants.
fn Finder.find(edit self, holders: Holders, position: Size, sleepers: [Sleeper]) -> List<Int> {
  process = holders.tree[position]

  // This spares reading the polls of a process that has no pipe to a descendant.
  if sleepers.any(sleeper => sleeper.call is :poll(_)) and not holders.share_a_pipe_with(position) {
    return []
  }

  var found = List<Int>()
  for sleeper in sleepers {
    thread = sleeper.thread
    awaited = @awaited_by(process, sleeper) else continue
    if awaited.is_empty() { continue }
    if not awaited.all(each => holders.hold_awaited_end(position, thread, each)) { continue }

    // If the thread has gone on to another call, these may not be the descriptors that it slept on.
    if sleeper.is_still_in_call(process) { found.push(thread.id) }
  }

  found
}

// Sets `is_on_descendants_pipes` for each thread that's seen to be.
pub fn Finder.mark(edit self, take tree: Tree) -> Tree {
  @earlier = replace(edit @latest, Map())
  var sleepers = Map<Size, List<Sleeper>>()
  for position in Set.of(tree.filter_map(process => process.parent)) {
    found = sleepers_in(tree[position])
    if found.size > 0 { sleepers[position] = found }
  }

  holders = Holders.below(tree, sleepers)
  var marked = Set<Int>()
  for position, found in sleepers { marked.extend(@find(holders, position, found)) }

  var processes: List<Process> = tree
  for edit process in processes {
    for edit thread in process.threads { thread.is_on_descendants_pipes = marked.has(thread.id) }
  }

  processes
}
