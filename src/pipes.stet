// Finds the threads that sleep on pipes whose other ends their process's descendants hold.
import ./calls { Call, Way }
import ./descriptors { Descriptor }
import ./sample { Process, Thread, Tree }

data Sleeper { thread: Thread, call: Call }

fn sleepers_in(process: Process) -> List<Sleeper> {
  process.threads.filter_map(thread => {
    Sleeper { thread, call: try calls.read(process.identity.pid, thread) }
  })
}

fn is_descendant(tree: Tree, position: Size, ancestor: Size) -> Bool {
  var next = tree[position].parent
  while next is some(at) and at > ancestor { next = tree[at].parent }
  next == ancestor
}

data Holder { position: Size, descriptor: Descriptor }

// What the descendants of the sleepers' processes have open.
data Holders { tree: read Tree, by_inode: Map<Int, List<Holder>> }

fn Holders.below(tree: Tree, sleepers: Map<Size, List<Sleeper>>) -> Holders {
  var by_inode = Map<Int, List<Holder>>(), below = Set<Size>()
  for position, process in tree {
    if process.parent is some(above) and (sleepers.has(above) or below.has(above)) {
      below.add(position)
      for descriptor in descriptors.read_all(process) {
        by_inode.get_or_insert(descriptor.inode, []).push(Holder { position, descriptor })
      }
    }
  }

  Holders { tree, by_inode }
}

// Returns true if `own` is a pipe, and a descendant of the process at `position` has it open for
// the opposite of `way`.
fn Holders.hold_other_end(self, position: Size, own: Descriptor, way: Way) -> Bool {
  same_inode = @by_inode.get(own.inode) else return false
  likely = same_inode.filter(holder => {
    holder.descriptor.ways.has(way.opposite()) and is_descendant(@tree, holder.position, position)
  })

  if likely.is_empty() { return false }
  pipe = own.pipe() else return false
  likely.any(holder => holder.descriptor.pipe() is some(other) and other.is_same_file(pipe))
}

fn Holders.are_awaited(self, position: Size, sleeper: Sleeper) -> Bool {
  pid = @tree[position].identity.pid
  :transfer(number, way) = sleeper.call
  own = descriptors.read(pid, sleeper.thread.id, number) else return false

  // If the thread has gone on to something else, the descriptor may not be the one that it slept
  // on.
  @hold_other_end(position, own, way) and calls.read(pid, sleeper.thread) == sleeper.call
}

// Sets `is_on_descendants_pipes` for each thread that's seen to be.
pub fn mark(take tree: Tree) -> Tree {
  var sleepers = Map<Size, List<Sleeper>>()
  for position in Set.of(tree.filter_map(process => process.parent)) {
    found = sleepers_in(tree[position])
    if found.size > 0 { sleepers[position] = found }
  }

  holders = Holders.below(tree, sleepers)
  var marked = Set<Int>()
  for position, found in sleepers {
    for sleeper in found {
      if holders.are_awaited(position, sleeper) { marked.add(sleeper.thread.id) }
    }
  }

  var processes: List<Process> = tree
  for edit process in processes {
    for edit thread in process.threads { thread.is_on_descendants_pipes = marked.has(thread.id) }
  }

  processes
}
