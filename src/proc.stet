// Reads the threads of a process and its descendants from /proc.
import io
import system
import unix
import ./sample { Identity, Process, State, Thread, Tree }

pub data Malformed { file: Text }

Malformed is Shown {
  fn text(self) -> LogLine {
    "a {@file} file in /proc isn't in the form that was expected"
  }
}

data Stat { identity: Identity, parent_pid: Int, group: Int }

// A program's name may have any bytes, including spaces and parentheses.
fn parse_stat(contents: [u8]) -> Stat? {
  (pid, rest) = contents.cut('(')
  (name, tail) = (try rest).cut_last(')')
  fields = (try tail).words().list()  // These begin with the third field in proc(5).
  identity = Identity {
    pid: try pid.trim().to_int(),
    start_time: try (try fields.get(19)).to_int(),
    name: name.utf8_lossy(),
  }

  Stat {
    identity,
    parent_pid: try (try fields.get(1)).to_int(),
    group: try (try fields.get(2)).to_int(),
  }
}

data Status { letter: u8, switches: Int }

// Finds a line such as "State: S", other than the first.
pub fn field(contents: [u8], label: Str) -> [u8]? {
  (_, rest) = contents.cut_bytes("\n{label}:")
  (try rest).cut('\n').0.trim()
}

fn parse_status(contents: [u8]) -> Status? {
  letter = try (try field(contents, "State")).first()
  voluntary = try (try field(contents, "voluntary_ctxt_switches")).to_int()
  forced = try (try field(contents, "nonvoluntary_ctxt_switches")).to_int()
  Status { letter, switches: try voluntary.checked_add(forced) }
}

// A thread that has ended has no state.
table state_of(letter: u8) -> State? {
  'R'               => :running
  'S'               => :sleeping
  'T' or 't'        => :stopped
  'Z' or 'X' or 'x' => none
  else              => :blocked
}

// Drops a compiler's suffix, such as .isra.0. For a name that's hidden, the kernel gives "0".
fn parse_routine(contents: [u8]) -> Text? {
  name = contents.trim().cut('.').0
  if (try name.first()).is_digit() { none } else { name.utf8_lossy() }
}

// A process may end at any moment, and one that changes its user may be hidden from this one.
fn is_out_of_sight(error: io.Error) -> Bool {
  if error.reason is :missing | :denied { return true }

  // Linux gives this error if the process ends after its file was opened.
  FileInfo.take_cause(error.reason)?.name() == "ESRCH"
}

fn read_if_visible(path: Path) -> List<u8>? {
  io.read(path) catch e {
    if not is_out_of_sight(e) { fail e }
    none
  }
}

fn list_if_visible(folder: Path) -> List<Text> {
  io.list_names(folder) catch e {
    if not is_out_of_sight(e) { fail e }
    []
  }
}

fn read_thread_once(pid: Int, id: Int) -> Thread? {
  contents = try read_if_visible("/proc/{pid}/task/{id}/status")
  status = parse_status(contents) else fail Malformed { file: "status" }
  var thread = Thread { id, state: try state_of(status.letter), switches: status.switches }
  if thread.state is :sleeping | :blocked {
    if read_if_visible("/proc/{pid}/task/{id}/wchan") is some(name) {
      thread.routine = parse_routine(name)
    }
  }

  thread
}

// A thread that wakes between the reads of its state and its routine looks as if its routine were
// hidden, so such a thread gets more looks.
fn read_thread(pid: Int, id: Int) -> Thread? {
  for _ in 0..2 {
    thread = try read_thread_once(pid, id)
    if thread.routine is not none or thread.state is :running | :stopped { return thread }
  }

  read_thread_once(pid, id)
}

// Returns true if the sleep in which this thread was read has lasted until now. The count of
// switches grows only once a new sleep has fully begun, so it's read after the routine that shows
// one has.
pub fn is_in_same_sleep(pid: Int, thread: Thread) -> Bool {
  name = io.read("/proc/{pid}/task/{thread.id}/wchan") catch _ { return false }
  status = io.read("/proc/{pid}/task/{thread.id}/status") catch _ { return false }
  parse_routine(name) == thread.routine and parse_status(status)?.switches == thread.switches
}

// Returns how many descriptors the kernel has made room for in this thread's process.
pub fn descriptor_room(pid: Int, thread_id: Int) -> Size? {
  status = io.read("/proc/{pid}/task/{thread_id}/status") catch _ { return none }
  Size.of(try (try field(status, "FDSize")).to_int())
}

fn group_of(pid: Int) -> Int? {
  parse_stat(io.read("/proc/{pid}/stat") catch _ { return none })?.group
}

// Returns true if both processes are seen to be in the same process group.
pub fn are_in_one_group(first: Int, second: Int) -> Bool {
  group_of(first) is some(group) and group_of(second) == group
}

fn read_children(pid: Int, thread_id: Int) -> List<Int> {
  contents = read_if_visible("/proc/{pid}/task/{thread_id}/children") else return []
  contents.words().map(word => word.to_int() else fail Malformed { file: "children" })
}

pub fn ignore_thread(_process: Identity, _thread: Thread) {}

// Returns the process `root` and those of its descendants that are alive and can be seen.
// Each thread is passed to `on_thread` as soon as it has been read.
pub fn read_tree(root: Int, on_thread: fn(Identity, Thread) = ignore_thread) -> Tree {
  var processes = List<Process>(), seen = Set<Int>(), pending = Deque<(Int, Size?)>()
  pending.push_back((root, none))
  while pending.pop_front() is some((pid, parent)) {
    // A child is listed twice if it passes from one thread to another while they're being read.
    if seen.has(pid) { continue }
    seen.add(pid)
    contents = read_if_visible("/proc/{pid}/stat") else continue
    stat = parse_stat(contents) else fail Malformed { file: "stat" }

    // The child that was listed may have ended, and left its ID to a stranger.
    if parent is some(at) and processes[at].identity.pid != stat.parent_pid { continue }

    ids = list_if_visible("/proc/{pid}/task").filter_map(name => name.to_int())
    threads = ids.filter_map(id => {
      thread = try read_thread(pid, id)
      on_thread(stat.identity, thread)
      thread
    })

    if threads.is_empty() { continue }
    for thread in threads {
      for child in read_children(pid, thread.id) { pending.push_back((child, processes.size)) }
    }

    processes.push(Process { identity: stat.identity, parent, threads })
  }

  processes
}

// Fails if /proc isn't mounted, or if the kernel was built without a file that's needed.
pub fn check_support() {
  _ = io.read("/proc/thread-self/wchan")
  _ = io.read("/proc/thread-self/children")
}
