// Puts processes in a fake disk's /proc.
import exec { FakeExec, Script, Scripts }
import file_details
import io
import system { Disks, FakeDisk }

// A helper that's given no disk uses its test's fakes, which have to be of these types.
with Fs, Disk, Disks, FileInfo, FileControl = FakeDisk.new()
with Exec, Scripts = FakeExec.new()

pub fn add_process(edit disk: FakeDisk, pid: Int, name: Str, parent: Int) {
  fields = "S {parent} 1 1 0 -1 4194304 127 0 0 0 0 0 0 0 20 0 1 0 3415 2990080 405"
  disk.write_file("/proc/{pid}/stat", "{pid} ({name}) {fields}\n")
}

// The program's name is one that looks like the next line.
fn status_text(state: Str, sleeps: Int, preemptions: Int, descriptor_room: Int = 64) -> Text {
  "Name:\tState:\tZ\nState:\t{state} (words)\nFDSize:\t{descriptor_room}\n"
    + "voluntary_ctxt_switches:\t{sleeps}\nnonvoluntary_ctxt_switches:\t{preemptions}\n"
}

pub fn add_thread(
  edit disk: FakeDisk,
  pid: Int,
  id: Int,
  state: Str,
  wchan: Str,
  children: Str = "",
  sleeps: Int = 5,
) {
  folder = "/proc/{pid}/task/{id}"
  disk.write_file("{folder}/status", status_text(state, sleeps, preemptions: 2))
  disk.write_file("{folder}/wchan", wchan)
  disk.write_file("{folder}/children", children)
}

// From here on, a process is faked through its main thread.
pub fn write_to_thread(pid: Int, name: Str, contents: Str) {
  Fs.write_file("/proc/{pid}/task/{pid}/{name}", contents)
}

pub fn set_sleep(pid: Int, routine: Str, switches: Int = 0, descriptor_room: Int = 64) {
  write_to_thread(pid, "status", status_text("S", switches, preemptions: 0, descriptor_room))
  write_to_thread(pid, "wchan", routine)
}

// `call` has a call's number and its first arguments. The rest of them are 0.
pub fn call_line(call: Str, stack: Str = "0x7ffc00001000") -> Text {
  zeros = " 0x0".repeat(7 - call.words().count())
  "{call}{zeros} {stack} 0x7f0020\n"
}

pub fn set_call(pid: Int, call: Str) { write_to_thread(pid, "syscall", call_line(call)) }

// A descriptor's file in fdinfo. An old kernel gives no inode.
pub fn info_text(flags: Str, inode: Int?, extra_lines: Str = "") -> Text {
  inode_line = inode.map(number => "ino:\t{number}\n") else ""
  "pos:\t0\nflags:\t{flags}\nmnt_id:\t15\n{inode_line}{extra_lines}"
}

pub type FileKind = pipe | socket | file

// Makes this in /opened, unless it's there already.
pub fn make_file(name: Str, kind: FileKind) -> io.Stat {
  path: Path = "/opened/{name}"
  if io.stat(path) is some(made) { return made }
  io.make_folders("/opened")
  match kind {
    :pipe => file_details.make_pipe(path, 0o600)
    :socket => { _ = Disks.make_socket("/opened/{name}") }
    :file => io.save(path, "")
  }

  io.stat(path) else panic("it has just been made")
}

// Makes the descriptor lead to the file that has this name in /opened.
pub fn set_descriptor(pid: Int, number: Int, name: Str, info: Str) {
  link: Path = "/proc/{pid}/task/{pid}/fd/{number}"
  io.make_folders("/proc/{pid}/task/{pid}/fd")
  io.remove(link)
  file_details.make_symlink(system.any_path("/opened/{name}"), link)
  write_to_thread(pid, "fdinfo/{number}", info)
}

// Has dd print this, wherever it's asked to read.
pub fn set_memory(contents: Str) { Exec.register("dd", Script { steps: [:stdout(contents)] }) }

pub const poll_in: u8 = 1
pub const poll_out: u8 = 4

// A struct pollfd, as dd prints it.
pub fn poll_entry(descriptor: u8, events: u8 = poll_in) -> Text {
  [descriptor, 0, 0, 0, events, 0, 0, 0].utf8_lossy()
}

// Puts these entries in memory, and returns x86-64's call that polls them.
pub fn poll_of(entries: [Text]) -> Text {
  set_memory(entries.join(""))
  "7 0x1000 0x{entries.size.hex(1)} 0xffffffff"
}

// A row of /proc/net/tcp or a list like it. Its endpoints are as the kernel writes them.
pub fn socket_row(inode: Int, peer: Str, local: Str = "00000000:1F90") -> Text {
  "   0: {local} {peer} 01 00000000:00000000 00:00000000 00000000  1000        0 {inode} 1 0 100\n"
}

pub fn list_sockets(pid: Int, name: Str, rows: [Text]) {
  heading = "  sl  local_address rem_address st tx_queue rx_queue tr tm->when retrnsmt uid inode\n"
  write_to_thread(pid, "net/{name}", heading + rows.join(""))
}
