// Reads a process's open descriptors, without opening what they refer to.
//
// One that can't be read, for whatever reason, is a pipe that can't be identified.
import io
import system
import ./calls { Way }
import ./proc
import ./sample { Process }

pub data Descriptor { pid: Int, thread_id: Int, number: Int, inode: Int, ways: List<Way> }

const path_only = 0o10000000  // O_PATH

fn ways_of(flags: Int) -> List<Way> {
  match flags & (path_only | 3) {
    0 => [:reading]
    1 => [:writing]
    2 => [:reading, :writing]
    else => []
  }
}

pub fn read(pid: Int, thread_id: Int, number: Int) -> Descriptor? {
  info = io.read("/proc/{pid}/task/{thread_id}/fdinfo/{number}") catch _ { return none }
  flags = try (try proc.field(info, "flags")).parse_digits(8)
  inode = try (try proc.field(info, "ino")).to_int()
  Descriptor { pid, thread_id, number, inode, ways: ways_of(flags) }
}

pub fn read_all(process: Process) -> List<Descriptor> {
  pid = process.identity.pid
  thread_id = process.live_thread_id()
  names = io.list_names("/proc/{pid}/task/{thread_id}/fdinfo") catch _ { return [] }
  names.filter_map(name => read(pid, thread_id, try name.to_int()))
}

// Returns the pipe's identity, or none if this is something else. Unlike `read`, it asks the file's
// own disk, which may be the slow one that the job is waiting for, so leave it until last.
pub fn Descriptor.pipe(self) -> io.Stat? {
  link: Path = "/proc/{@pid}/task/{@thread_id}/fd/{@number}"
  found = try (io.stat(link.any_links()) catch _ { none })
  if found.kind == :pipe { found } else { none }
}
