// Reads the descriptors that a poll or a select lists in its process's memory, by running dd.
import exec
import tasks
import ./descriptors { Way }
import ./proc

// Stet reads a private file in /proc only from its start, so dd reads this part of it, which takes
// a millisecond or two. The file is opened here and not by dd, since many systems let only a
// process's ancestors open it.
fn read_bytes(pid: Int, thread_id: Int, address: Int, size: Int) -> List<u8>? {
  options = exec.Start {
    input: :file("/proc/{pid}/task/{thread_id}/mem", :read),
    input_permit: exec.any_input(),
    output: :pipe,
    group: :new_group,  // This keeps it from signals that are meant for the job.
  }

  // This isn't `exec.run`, whose signals main's claim couldn't tell from ones that go to the job.
  command: Command = "dd iflag=skip_bytes,count_bytes skip={address} count={size}"
  :started(child) = exec.start(command, options) else return none
  output = try Exec.stream(child, :output)
  var contents = List<u8>()
  tasks.limit_waits(1s, () => {
    while output.next() is some(piece) { contents.extend(piece) }
  }) catch _ {
    return none
  }

  _ = take child
  if contents.size == size { contents } else { none }
}

// Where a poll's descriptors are listed, in its process's memory.
pub data PollArray { address: Int, count: u32 }

// A descriptor that a thread waits on, with the ways in which it's asked to become ready.
pub data Awaited { descriptor: Int, ways: List<Way> }

const entry_size = 8  // A struct pollfd has a descriptor in 4 bytes, and its events in the next 2.

// POLLIN and POLLRDNORM, or POLLOUT and POLLWRNORM.
fn events_for(way: Way) -> u16 {
  if way == :reading { 0x41 } else { 0x104 }
}

// The kernel skips an entry whose descriptor is negative.
fn parse_polled(entries: [u8]) -> List<Awaited> {
  entries.chunks(entry_size).filter_map(entry => {
    descriptor = i32.wrap(try entry.le32(0))
    events = try entry.le16(4)
    if descriptor < 0 { return none }
    Awaited { descriptor, ways: Way.all.filter(way => events & events_for(way) != 0) }
  })
}

pub fn PollArray.read(self, pid: Int, thread_id: Int) -> List<Awaited>? {
  parse_polled(try read_bytes(pid, thread_id, @address, entry_size * Int(@count)))
}

// Where a select's sets are, in its process's memory. Each has a bit for `count` descriptors.
pub data SelectSets { addresses: List<Int>, count: u32 }

// Returns the descriptors below `count` that are in this set.
fn members(set: [u8], count: Int) -> List<Int> {
  var numbers = List<Int>()
  for number in 0..count {
    if (set[number / 8] >> (number % 8)) & 1 == 1 { numbers.push(number) }
  }

  numbers
}

// Returns the descriptors in the set at `address`. The kernel reads no further than its table of
// the process's descriptors reaches, so a set may be shorter than the count that's given for it.
pub fn SelectSets.read(self, pid: Int, thread_id: Int, address: Int) -> List<Int>? {
  count = min(Int(@count), try proc.descriptor_room(pid, thread_id))
  members(try read_bytes(pid, thread_id, address, count.ceil_div(8)), count)
}
