// Finds the threads that sleep on pipes whose other ends their process's descendants hold.
import ./calls { PipeCall }
import ./descriptors { Descriptor, Way }
import ./memory { Awaited, PollArray }
import ./proc
import ./sample { Process, Thread, Tree }
import ./sleeps { Cache, Sleep }

// Reading this many descriptors takes about as long as running dd.
const few_descriptors = 256

const standard_streams: List<Int> = [0, 1, 2]

fn has_more_descriptors_than(count: Int, process: Process) -> Bool {
  proc.descriptor_room(process.identity.pid, process.live_thread_id()) is some(room)
    and room > count
}

data Sleeper { thread: Thread, call: PipeCall }

fn Sleeper.is_still_in_call(self, process: Process) -> Bool {
  calls.read_for_pipes(process.identity.pid, @thread) == @call
}

// Reading other threads' polls may have taken a while, and the runtime prints a complaint if it's
// asked for the memory of a process that has gone.
fn Sleeper.read_poll(self, process: Process, array: PollArray) -> List<Awaited>? {
  if not @is_still_in_call(process) { return none }
  array.read(process.identity.pid, process.live_thread_id())
}

fn sleepers_in(process: Process) -> List<Sleeper> {
  process.threads.filter_map(thread => {
    Sleeper { thread, call: try calls.read_for_pipes(process.identity.pid, thread) }
  })
}

fn is_descendant(tree: Tree, position: Size, ancestor: Size) -> Bool {
  var next = tree[position].parent
  while next is some(at) and at > ancestor { next = tree[at].parent }
  next == ancestor
}

data Holder { position: Size, descriptor: Descriptor }

// What the descendants of the sleepers' processes have open.
data Holders { tree: read Tree, by_inode: Map<Int, List<Holder>>, is_partial: Bool }

// With `skims`, only the standard streams are read of a process that has many descriptors.
fn Holders.below(tree: Tree, sleepers: Map<Size, List<Sleeper>>, skims: Bool) -> Holders {
  var by_inode = Map<Int, List<Holder>>(), below = Set<Size>(), is_partial = false
  for position, process in tree {
    if process.parent is some(above) and (sleepers.has(above) or below.has(above)) {
      below.add(position)
      held = if skims and has_more_descriptors_than(few_descriptors, process) {
        is_partial = true
        descriptors.read_each(process, standard_streams)
      } else {
        descriptors.read_all(process)
      }

      for descriptor in held {
        by_inode.get_or_insert(descriptor.inode, []).push(Holder { position, descriptor })
      }
    }
  }

  Holders { tree, by_inode, is_partial }
}

// Returns true if `own` is a pipe, and a descendant of the process at `position` has it open for
// the opposite of `way`.
fn Holders.hold_other_end(self, position: Size, own: Descriptor, way: Way) -> Bool {
  same_inode = @by_inode.get(own.inode) else return false
  likely = same_inode.filter(holder => {
    holder.descriptor.ways.has(way.opposite()) and is_descendant(@tree, holder.position, position)
  })

  if likely.is_empty() { return false }
  pipe = own.pipe() else return false
  likely.any(holder => holder.descriptor.pipe() is some(other) and other.is_same_file(pipe))
}

fn Holders.share_a_pipe_with(self, position: Size) -> Bool {
  descriptors.read_all(@tree[position])
    .any(own => own.ways.any(way => @hold_other_end(position, own, way)))
}

// A descriptor that's open only one way waits for its pipe's other end, whatever is asked of it.
fn Holders.hold_awaited_end(self, position: Size, thread: Thread, awaited: Awaited) -> Bool {
  pid = @tree[position].identity.pid
  own = descriptors.read(pid, thread.id, awaited.descriptor) else return false
  ways = own.ways.filter(way => own.ways.size == 1 or awaited.ways.has(way))
  ways.any(way => @hold_other_end(position, own, way))
}

// A thread's call is read after its state, so it may be a later sleep's, and is part of the key.
pub type Finder { polls: Cache<(Sleep, PollArray), List<Awaited>> = Cache.new() }

pub fn Finder.new() -> Finder { Finder {} }

fn Finder.awaited_by(edit self, process: Process, sleeper: Sleeper) -> List<Awaited>? {
  match sleeper.call {
    :transfer(descriptor, way) => [Awaited { descriptor, ways: [way] }]
    :poll(array) => {
      sleep = Sleep { process: process.identity, thread: sleeper.thread }
      @polls.get_or_read((sleep, array), () => sleeper.read_poll(process, array))
    }
  }
}

// Returns the IDs of those sleepers, in the process at `position`, that wait only for descendants.
fn Finder.find(edit self, holders: Holders, position: Size, sleepers: [Sleeper]) -> List<Int> {
  process = holders.tree[position]

  // This spares reading the polls of a process that has no pipe to a descendant, unless it would
  // take longer than they do.
  polls = sleepers.count(sleeper => sleeper.call is :poll(_))
  if polls > 0
      and not has_more_descriptors_than(few_descriptors * polls, process)
      and not holders.share_a_pipe_with(position) {
    return []
  }

  var found = List<Int>()
  for sleeper in sleepers {
    thread = sleeper.thread
    awaited = @awaited_by(process, sleeper) else continue
    if awaited.is_empty() { continue }
    if not awaited.all(each => holders.hold_awaited_end(position, thread, each)) { continue }

    // If the thread has gone on to another call, these may not be the descriptors that it slept on.
    if sleeper.is_still_in_call(process) { found.push(thread.id) }
  }

  found
}

// Sets `is_on_descendants_pipes` for each thread that's seen to be.
pub fn Finder.mark(edit self, take tree: Tree) -> Tree {
  var sleepers = Map<Size, List<Sleeper>>()
  for position in Set.of(tree.filter_map(process => process.parent)) {
    found = sleepers_in(tree[position])
    if found.size > 0 { sleepers[position] = found }
  }

  // A short wait would be over before thousands of descriptors were read, and its pipe is most
  // likely a standard stream.
  var marked = Set<Int>()
  for skims in [true, false] {
    holders = Holders.below(tree, sleepers, skims)
    for position, found in sleepers { marked.extend(@find(holders, position, found)) }
    if not holders.is_partial { break }
    for position, edit found in sleepers {
      found.retain(one => not marked.has(one.thread.id) and one.is_still_in_call(tree[position]))
    }

    sleepers.retain((_, found) => found.size > 0)
  }

  @polls.end_sample()
  var processes: List<Process> = tree
  for edit process in processes {
    for edit thread in process.threads { thread.is_on_descendants_pipes = marked.has(thread.id) }
  }

  processes
}
