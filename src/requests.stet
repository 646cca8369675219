// Reads what a sleeping thread's system call is asking for, and of which descriptors.
import unix
import ./calls
import ./memory { PollArray, SelectSets }
import ./routines
import ./sample { Thread }

const waiting_locks: List<u32> = [7, 38]  // F_SETLKW and F_OFD_SETLKW

pub type Processor = x86_64 | aarch64

// Returns none on a processor whose numbers for the calls aren't known.
pub fn processor() -> Processor? {
  :ok(machine) = unix.Process.uname(:machine) else return none
  Processor.from_name(machine)
}

// Where a call's arguments have its descriptors.
type Form = first | first_two | first_and_third | poll | select | epoll | flock | fcntl

// A routine's name doesn't tell these apart as it does the calls on pipes, so the processor
// matters.
table Syscall     | x86_64: Int? | aarch64: Int? | form: Form {
  read            | 0            | 63            | :first
  write           | 1            | 64            | :first
  readv           | 19           | 65            | :first
  writev          | 20           | 66            | :first
  preadv2         | 327          | 286           | :first
  pwritev2        | 328          | 287           | :first
  pread64         | 17           | 67            | :first
  pwrite64        | 18           | 68            | :first
  preadv          | 295          | 69            | :first
  pwritev         | 296          | 70            | :first
  fsync           | 74           | 82            | :first
  fdatasync       | 75           | 83            | :first
  sync_file_range | 277          | 84            | :first
  connect         | 42           | 203           | :first
  accept          | 43           | 202           | :first
  accept4         | 288          | 242           | :first
  sendto          | 44           | 206           | :first
  recvfrom        | 45           | 207           | :first
  sendmsg         | 46           | 211           | :first
  recvmsg         | 47           | 212           | :first
  sendmmsg        | 307          | 269           | :first
  recvmmsg        | 299          | 243           | :first
  sendfile        | 40           | 71            | :first_two
  splice          | 275          | 76            | :first_and_third
  copy_file_range | 326          | 285           | :first_and_third
  poll            | 7            | none          | :poll
  ppoll           | 271          | 73            | :poll
  restart_syscall | 219          | 128           | :poll
  select          | 23           | none          | :select
  pselect6        | 270          | 72            | :select
  epoll_wait      | 232          | none          | :epoll
  epoll_pwait     | 281          | 22            | :epoll
  epoll_pwait2    | 441          | 441           | :epoll
  flock           | 73           | 32            | :flock
  fcntl           | 72           | 25            | :fcntl
}

fn Syscall.number(self, on: Processor) -> Int? {
  match on {
    :x86_64 => @x86_64
    :aarch64 => @aarch64
  }
}

pub type Request =
  | transfer(descriptors: List<Int>)  // to read, write, sync, connect or accept
  | poll(PollArray)
  | select(SelectSets)
  | epoll(descriptor: Int)
  | lock(descriptor: Int)

// The kernel ignores the high half of a register that holds an int.
fn int_argument(line: [u8], at: Size) -> u32? { u32.wrap(try calls.argument(line, at)) }

fn transfer(line: [u8], positions: [Size]) -> Request? {
  var descriptors = List<Int>()
  for at in positions { descriptors.push(try int_argument(line, at)) }
  :transfer(descriptors)
}

// A set that's left out has a null address.
fn select(line: [u8]) -> Request? {
  var addresses = List<Int>()
  for at in 1..=3 { addresses.push(try calls.argument(line, at)) }
  addresses.retain(address => address != 0)
  :select(SelectSets { addresses, count: try int_argument(line, 0) })
}

// The line has the call's number, its six arguments, and then the stack's address.
fn parse(line: [u8], routine: Str, on: Processor) -> Request? {
  number = try (try line.words().first()).to_int()
  call = try Syscall.all.first_where(call => call.number(on) == number)

  // A 32-bit program has other numbers for its calls.
  if u32.of(try calls.argument(line, 6)) is not none { return none }

  // A poll that was stopped goes on as restart_syscall, but so do other calls.
  if call == :restart_syscall and not routines.could_poll(routine) { return none }
  match call.form {
    :first => transfer(line, [0])
    :first_two => transfer(line, [0, 1])
    :first_and_third => transfer(line, [0, 2])
    :poll =>
      :poll(PollArray { address: try calls.argument(line, 0), count: try int_argument(line, 1) })
    :select => select(line)
    :epoll => :epoll(try int_argument(line, 0))
    :fcntl if not waiting_locks.has(try int_argument(line, 1)) => none
    :flock | :fcntl => :lock(try int_argument(line, 0))
  }
}

// Returns none if the thread has woken, or its call is hidden or isn't one of those above.
pub fn read(pid: Int, thread: Thread, on: Processor) -> Request? {
  parse(try calls.read_line(pid, thread.id), try thread.routine, on)
}
