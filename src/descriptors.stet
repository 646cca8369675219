// Reads a process's open descriptors, without opening what they refer to.
//
// One that can't be read, for whatever reason, is one that can't be identified.
import io
import system
import ./proc
import ./sample { Process }

pub type Way = reading | writing

pub fn Way.opposite(self) -> Way {
  if self == :reading { :writing } else { :reading }
}

pub data Descriptor { pid: Int, thread_id: Int, number: Int, inode: Int, ways: List<Way> }

const path_only = 0o10000000  // O_PATH

fn ways_of(flags: Int) -> List<Way> {
  match flags & (path_only | 3) {
    0 => [:reading]
    1 => [:writing]
    2 => [:reading, :writing]
    else => []
  }
}

fn read_info(pid: Int, thread_id: Int, number: Int) -> List<u8>? {
  io.read("/proc/{pid}/task/{thread_id}/fdinfo/{number}") catch _ { none }
}

fn flags_in(info: [u8]) -> Int? { (try proc.field(info, "flags")).parse_digits(8) }

fn link_to(pid: Int, thread_id: Int, number: Int) -> Path {
  link: Path = "/proc/{pid}/task/{thread_id}/fd/{number}"
  link.any_links()
}

pub fn read(pid: Int, thread_id: Int, number: Int) -> Descriptor? {
  info = try read_info(pid, thread_id, number)
  flags = try flags_in(info)
  inode = try (try proc.field(info, "ino")).to_int()
  Descriptor { pid, thread_id, number, inode, ways: ways_of(flags) }
}

pub fn numbers(pid: Int, thread_id: Int) -> List<Int> {
  names = io.list_names("/proc/{pid}/task/{thread_id}/fdinfo") catch _ { return [] }
  names.filter_map(name => name.to_int())
}

pub fn read_each(process: Process, wanted: [Int]) -> List<Descriptor> {
  thread_id = process.live_thread_id()
  wanted.filter_map(number => read(process.identity.pid, thread_id, number))
}

pub fn read_all(process: Process) -> List<Descriptor> {
  read_each(process, numbers(process.identity.pid, process.live_thread_id()))
}

// Returns the pipe's identity, or none if this is something else. Unlike `read`, it asks the file's
// own disk, which may be the slow one that the job is waiting for, so leave it until last.
pub fn Descriptor.pipe(self) -> io.Stat? {
  found = try (io.stat(link_to(@pid, @thread_id, @number)) catch _ { none })
  if found.kind == :pipe { found } else { none }
}

// Only a file that was opened by its name has O_LARGEFILE. Its bit differs between x86-64 and
// ARM64, and on each the other bit is O_NOFOLLOW.
const opened_by_name = 0o100000 | 0o400000 | path_only

// A Unix socket counts as `other`. Any other socket may turn out to be a network one.
pub type Destination = socket(io.Stat) | other

// Returns what the descriptor leads to, without asking any file's disk.
pub fn follow(pid: Int, thread_id: Int, number: Int) -> Destination? {
  info = try read_info(pid, thread_id, number)
  is_unix_socket = proc.field(info, "scm_fds") is not none
  if is_unix_socket or (try flags_in(info)) & opened_by_name != 0 { return :other }
  found = try (io.stat(link_to(pid, thread_id, number)) catch _ { none })
  if found.kind == :socket { :socket(found) } else { :other }
}

// Returns the inodes of what an epoll watches on this device. The numbers that it lists may have
// been reused since. Its devices are spelled as stat's are if they're below 256, as the sockets'
// is.
pub fn watched_on(device: Int, pid: Int, thread_id: Int, epoll: Int) -> List<Int>? {
  info = try read_info(pid, thread_id, epoll)
  info.split('\n').filter_map(line => {
    [.., inode, owner] = line.words().list() else return none
    if (try owner.strip_prefix("sdev:")).parse_digits(16) != device { return none }
    (try inode.strip_prefix("ino:")).parse_digits(16)
  })
}

// Returns the full path of the one file that these descriptors lead to, apart from any pipe or
// socket. Nothing says which of two files a copy is waiting for, and a removed file has no path.
pub fn only_path(pid: Int, thread_id: Int, awaited: [Int]) -> Text? {
  var paths = Set<Text>()
  for number in awaited {
    if (try flags_in(try read_info(pid, thread_id, number))) & opened_by_name == 0 { continue }

    // This only locates the file, by O_PATH, so it asks nothing of its disk and disturbs no lock.
    paths.add(try (io.real_path(link_to(pid, thread_id, number)) catch _ { none }))
  }

  [path] = paths.keys() else return none
  path
}
