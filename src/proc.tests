import system { FakeDisk }
import ./fake_proc { add_process, add_thread }

// Process 10 is a shell with two threads, each of which has started a child.
fn family() -> FakeDisk {
  var disk = FakeDisk.new()
  add_process(edit disk, 10, "sh", parent: 1)
  add_thread(edit disk, 10, 10, "S", "do_wait", children: "20 ")
  add_thread(edit disk, 10, 11, "R", "stale_name", children: "30 20 ")
  add_process(edit disk, 20, "a) R (b\n", parent: 10)
  add_thread(edit disk, 20, 20, "D", "submit_bio_wait.isra.0")
  add_process(edit disk, 30, "postdrop", parent: 10)
  add_thread(edit disk, 30, 30, "S", "0")
  disk
}

with Fs, Disk, FileInfo, FileControl = family()

fn pids() -> List<Int> { read_tree(10).map(process => process.identity.pid) }

test "each thread and each child is read once" {
  [shell, odd, hidden] = read_tree(10) else panic("there are three processes")
  expect shell.identity == Identity { pid: 10, start_time: 3415, name: "sh" }
  expect shell.parent is none and odd.parent == 0 and hidden.parent == 0
  expect shell.threads == [
    Thread { id: 10, state: :sleeping, routine: "do_wait", switches: 7 },
    Thread { id: 11, state: :running, switches: 7 },
  ]

  expect odd.identity.name == "a) R (b\n"
  expect odd.threads
    == [Thread { id: 20, state: :blocked, routine: "submit_bio_wait", switches: 7 }]
  expect hidden.threads == [Thread { id: 30, state: :sleeping, switches: 7 }]
}

type Draws = List<u8> where it.size <= 20

// Process 100 is the root, and each that follows has a parent among those before it.
test "in any tree, each process is found once, below its own parent" (drawn: Draws) {
  parents = [1] + List.filled_by(drawn.size, at => 100 + Int(drawn[at]) % (at + 1))
  var disk = FakeDisk.new()
  for at, parent in parents {
    pid = 100 + at
    children =
      List.filled_by(parents.size, of => if parents[of] == pid { "{100 + of} " } else { "" })
    add_process(edit disk, pid, "app", parent)
    add_thread(edit disk, pid, pid, "S", "do_wait", children: children.join(""))
  }

  with Fs, Disk, FileInfo, FileControl = take disk {
    tree = read_tree(100)
    expect tree.map(process => process.identity.pid).sorted()
      == List.filled_by(parents.size, at => 100 + at)
    for process in tree {
      parent = process.parent.map(at => tree[at].identity.pid) else 1
      expect parent == parents[process.identity.pid - 100]
    }
  }
}

test state_of {
  'R' => :running
  'S' => :sleeping
  'D' => :blocked
  'I' => :blocked
  'T' => :stopped
  't' => :stopped
  'Z' => none
  'X' => none
}

test "a routine is only called hidden after three looks, since its thread may just have woken" {
  expect read_thread(30, 30) == Thread { id: 30, state: :sleeping, switches: 7 }
  expect Fs.read.calls.size == 6
}

test "a child that has gone, or can't be read, isn't observed" {
  file = each("/proc/20/stat", "/proc/20/task/20/status")
  if each(true, false) { Fs.denied.push(file) } else { _ = Fs.files.swap_remove(file) }
  expect pids() == [10, 30]
}

test "a process that ends in the middle of a read is gone, and any other error is reported" {
  Fs.read.answer_next(:failed(:other))
  FileInfo.take_cause.answer_next(unix.SystemError { number: 3 })
  expect pids().is_empty()

  Fs.read.answer_next(:failed(:too_many))
  expect pids() fails io.Error { reason: :too_many, .. }
}

test "a routine that can't be read is hidden" {
  Fs.denied.push("/proc/20/task/20/wchan")
  expect read_tree(10)[1].threads[0].routine is none
}

fn with_change(change: fn(edit FakeDisk)) -> FakeDisk {
  var disk = family()
  change(edit disk)
  disk
}

test "a zombie isn't observed"
    with Fs, Disk, FileInfo, FileControl = with_change(d => add_thread(edit d, 20, 20, "Z", "0")) {
  expect pids() == [10, 30]
}

test "a stranger with a child's old ID isn't observed"
    with Fs, Disk, FileInfo, FileControl = with_change(d => add_process(edit d, 20, "x", 99)) {
  expect pids() == [10, 30]
}

test "a damaged file is reported" {
  Fs.write_file("/proc/20/stat", "20 (cut short) S 10")
  expect read_tree(10) fails Malformed { file: "stat" }

  name = each("status", "children")
  Fs.write_file("/proc/10/task/11/{name}", "nonsense")
  expect read_tree(10) fails Malformed { file: name }
}

test "a kernel that doesn't list children is refused" {
  Fs.write_file("/proc/thread-self/wchan", "0")
  expect check_support() fails io.Error { reason: :missing, .. }
  Fs.write_file("/proc/thread-self/children", "")
  check_support()
}

test "no contents make a parser panic" (contents: List<u8>) {
  _ = (parse_stat(contents), parse_status(contents), parse_routine(contents))
}

expect parse_routine(each("0", "", "0xffffffff8100")) is none
