// What was seen of the command at one moment.
import ./targets { Target }

// A thread that's `blocked` is in a sleep that signals can't interrupt.
pub type State = running | sleeping | blocked | stopped

pub data Thread {
  id: Int,
  state: State,
  routine: Text? = none,  // where it sleeps, unless the kernel hides that
  switches: Int = 0,      // how often it has left a processor, which grows each time that it wakes

  // It's reading, writing or polling only pipes whose other ends its process's descendants hold.
  is_on_descendants_pipes: Bool = false,
  target: Target? = none,
}

// Process IDs are reused, and a process that executes another program starts a new story.
pub data Identity { pid: Int, start_time: Int = 0, name: Text }

pub data Process {
  identity: Identity,
  parent: Size? = none,  // its parent's position in the tree
  threads: List<Thread>,
} where threads.size > 0

// Returns a thread through which to read the process's descriptors and memory. The main one is
// best, since it stays in /proc for as long as the process does, but it may have ended.
pub fn Process.live_thread_id(self) -> Int {
  if @threads.any(thread => thread.id == @identity.pid) { @identity.pid } else { @threads[0].id }
}

// Each process comes after its parent.
pub type Tree = List<Process>
  where every at, process in it {
    if process.parent is some(above) { above < at }
  }

// A sample stands for a stretch of time around the moment when it was taken.
pub data Sample {
  micros: Size,
  processes: Tree,   // none, if nothing could be seen
  pauses: Size = 0,  // how often the profiler had been stopped, as Ctrl-Z does to the job too
}
