import exec { FakeExec, FakeStreams, Script, Scripts }
import io
import system { Disks, FakeDisk }
import ./fake_proc { FileKind, info_text, poll_entry, poll_in, poll_of, poll_out, set_call }
import ./scenes { asleep, on_pipe, on_timer, process }

with Fs, Disk, Disks, FileInfo, FileControl = FakeDisk.new()
with Exec, Scripts = FakeExec.new(), Net = FakeStreams.new()

table Mode   | flags: Str  | reads: Bool | writes: Bool {
  read_only  | "02000000"  | true        | false
  write_only | "0104001"   | false       | true
  two_way    | "02"        | true        | true
  path_only  | "010000000" | false       | false
}

// Each of these has the same inode number in /proc, as files on different disks may.
table Opened | kind: FileKind {
  pipe       | :pipe
  other_pipe | :pipe
  plain_file | :file
}

fn open(pid: Int, number: Int, opened: Opened, mode: Mode) {
  _ = fake_proc.make_file(opened.name, opened.kind)
  fake_proc.set_descriptor(pid, number, opened.name, info_text(mode.flags, inode: 77))
}

// Makes the process look as if it had thousands of files open.
fn make_room(pid: Int) { fake_proc.set_sleep(pid, "0", descriptor_room: 4096) }

fn marked(tree: Tree) -> List<Int> {
  var finder = Finder.new()
  marked_by(edit finder, tree)
}

fn marked_by(edit finder: Finder, tree: Tree) -> List<Int> {
  threads = finder.mark(tree).flat_map(process => copy process.threads)
  threads.filter(thread => thread.is_on_descendants_pipes).map(thread => thread.id)
}

// A process reads or writes its descriptor 3, and also holds descriptor 4.
data Drawn {
  parent: u8,
  is_reading: Bool,
  awaited: Opened,
  is_two_way: Bool,
  held: (Opened, Mode),
  has_many_files: Bool,
}

type Family = List<Drawn> where it.size <= 6

fn Drawn.ends(self) -> List<(Opened, Mode)> {
  mode: Mode = if @is_two_way { :two_way } else if @is_reading { :read_only } else { :write_only }
  [(@awaited, mode), @held]
}

test "a wait is marked if, and only if, a descendant holds its pipe's other end" (family: Family) {
  var processes = List<Process>(), ancestors = List<List<Int>>()
  for at, drawn in family {
    parent: Size? = if at == 0 { none } else { Int(drawn.parent) % at }
    ancestors.push(if parent is some(above) { ancestors[above] + [above] } else { [] })
    routine = if drawn.is_reading { "fifo_pipe_read" } else { "fifo_pipe_write" }
    processes.push(process("app", [asleep(10 + at, routine)], parent))
    set_call(10 + at, if drawn.is_reading { "0 0x3 0x4 0x4" } else { "1 0x3 0x4 0x4" })
    if drawn.has_many_files { make_room(10 + at) }
    for index, (opened, mode) in drawn.ends() { open(10 + at, 3 + index, opened, mode) }
  }

  var expected = Set<Int>()
  for at, holder in family {
    for above in ancestors[at] {
      waiter = family[above]
      for (opened, mode) in holder.ends() {
        is_other_end = if waiter.is_reading { mode.writes } else { mode.reads }
        if opened == waiter.awaited and opened.kind == :pipe and is_other_end {
          expected.add(10 + above)
        }
      }
    }
  }

  expect marked(processes) == expected.keys().sorted()
}

// Process 10 sleeps in this routine, and its descriptor 3 is a pipe from its child.
fn parent_and_child(routine: Str?, call: Str) -> Tree {
  set_call(10, call)
  open(10, 3, :pipe, :read_only)
  open(20, 1, :pipe, :write_only)
  [process("sh", [asleep(10, routine)]), process("sleep", [asleep(20, on_timer)], parent: 0)]
}

const read_call: Str = "0 0x3 0x7ffc00 0x80"

test "a read has its number on either kind of processor" {
  expect marked(parent_and_child(on_pipe, each(read_call, "63 0x3 0x7ffc00 0x80"))) == [10]
}

test "a pipe isn't guessed at if any part of it is hidden" {
  tree = parent_and_child(on_pipe, read_call)
  Fs.denied.push(
    each(
      "/proc/10/task/10/syscall",
      "/proc/10/task/10/fdinfo/3",
      "/proc/20/task/20/fdinfo",
      "/proc/20/task/20/fdinfo/1",
    )
  )
  expect marked(tree).is_empty()
}

test "a pipe isn't guessed at if the call isn't known, or doesn't belong to the routine" {
  (routine, call): (Str?, Str) = each(
    (on_pipe, "running"),
    (on_pipe, "-1"),
    (on_pipe, "426 0x3 0x1 0x1"),
    (on_pipe, "1 0x3 0x7ffc00 0x80"),
    (on_timer, read_call),
    (none, read_call),
  )
  expect marked(parent_and_child(routine, call)).is_empty()
}

test "a pipe isn't guessed at on a kernel that doesn't give a descriptor's inode" {
  tree = parent_and_child(on_pipe, read_call)
  fake_proc.write_to_thread(20, "fdinfo/1", info_text("01", inode: none))
  expect marked(tree).is_empty()
}

test "a wait isn't marked if its thread has gone on to another descriptor by the end of the look" {
  tree = parent_and_child(on_pipe, "0 0x5 0x7ffc00 0x80")
  Fs.read.answer_next(:ok(copy read_call.bytes))
  expect marked(tree).is_empty()
}

test "a thread that wakes for a moment is looked at again" {
  tree = parent_and_child(on_pipe, read_call)
  Fs.read.answer_next(:ok(copy "running\n".bytes))
  expect marked(tree) == [10]
}

test "nothing is read for a process with no child, or one that isn't on a pipe" {
  tree = [process("sh", [asleep(10, on_timer)]), process("cat", [asleep(20, on_pipe)], parent: 0)]
  expect marked(tree).is_empty() and Fs.read.calls.is_empty() and Fs.list.calls.is_empty()
}

// Process 10 polls these entries.
fn polling(entries: [Text]) -> Tree { parent_and_child("do_sys_poll", poll_of(entries)) }

// What else a poll may include: the parent's descriptor, what's asked of it, and the child's.
data Extra { opened: Opened, mode: Mode, asks_to_read: Bool, childs: Mode? }

test "a poll is marked only if all of its descriptors are a descendant's pipes" (extra: Extra) {
  entries = [poll_entry(3), poll_entry(4, if extra.asks_to_read { poll_in } else { poll_out })]
  tree = polling(if each(true, false) { entries.reversed() } else { copy entries })
  for pid in [10, 20] {
    if each(false, true) { make_room(pid) }
  }

  open(10, 4, extra.opened, extra.mode)
  if extra.childs is some(mode) { open(20, 4, extra.opened, mode) }

  is_reading = extra.mode == :read_only or (extra.mode == :two_way and extra.asks_to_read)
  is_writing = extra.mode == :write_only or (extra.mode == :two_way and not extra.asks_to_read)
  child_writes = extra.opened == :pipe or extra.childs?.writes == true
  is_linked = (is_reading and child_writes) or (is_writing and extra.childs?.reads == true)
  expect marked(tree) == if is_linked and extra.opened.kind == :pipe { [10] } else { List<Int>() }
}

test "a wait on a child's output is found without listing anyone's thousands of files" {
  tree = if each(false, true) {
    polling([poll_entry(3)])
  } else {
    parent_and_child(on_pipe, read_call)
  }

  for pid in [10, 20] { make_room(pid) }
  expect marked(tree) == [10] and Fs.list.calls.is_empty()
}

test "a poll of nothing, or of a descriptor that isn't open, isn't marked" {
  entries: List<Text> = each([], [poll_entry(3), poll_entry(9)])
  expect marked(polling(entries)).is_empty()
}

test "a select, or a poll whose descriptors can't all be read, isn't marked" {
  whole = poll_entry(3) + poll_entry(3)
  (number, script) = each(
    (23, Script { steps: [:stdout(whole)] }),
    (7, Script { code: 1 }),
    (7, Script { steps: [:stdout(poll_entry(3))] }),
    (7, Script { steps: [:sleep(1h)] }),
    (7, Script { runnable: false }),
  )
  Exec.register("dd", script)
  expect marked(parent_and_child("do_sys_poll", "{number} 0x1000 0x2 0x0")).is_empty()
}

test "a poll's descriptors are read once for each sleep, and its pipes for each sample" {
  var tree: List<Process> = polling([poll_entry(3)]), finder = Finder.new()
  for _ in 0..3 { expect marked_by(edit finder, tree) == [10] }
  expect Exec.calls == [["dd", "iflag=skip_bytes,count_bytes", "skip=4096", "count=8"]]

  tree[0].threads[0].switches += 1
  expect marked_by(edit finder, tree) == [10] and Exec.calls.size == 2

  io.remove("/proc/20/task/20/fd/1")
  expect marked_by(edit finder, tree).is_empty() and Exec.calls.size == 2
}
