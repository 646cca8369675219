// Reads which descriptors a sleeping thread is waiting on, from the system call that it's in.
//
// One table of calls is read in two ways, which differ on purpose:
//
//                         read_for_pipes                     read_for_targets
//   The routine           is a pipe's or a poll's            may be any
//   The processor         isn't needed                       has to be known
//   A 32-bit program      isn't told apart                   is left out
//   A thread that woke    gets more looks                    doesn't, since its sleep is over
//   tee and vmsplice      count                              don't, since they wait on a pipe
//   The answer has        the one end that's waited at       all of the call's descriptors
import io
import unix
import ./descriptors { Way }
import ./memory { PollArray, SelectSets }
import ./routines
import ./sample { Thread }

// A busy reader sleeps again within microseconds, so a thread that has woken gets more looks.
const looks_for_a_pipe = 10

const waiting_locks: List<u32> = [7, 38]  // F_SETLKW and F_OFD_SETLKW

pub type Processor = x86_64 | aarch64

// Returns none on a processor whose numbers for the calls aren't known.
pub fn processor() -> Processor? {
  :ok(machine) = unix.Process.uname(:machine) else return none
  Processor.from_name(machine)
}

// Where a call's arguments have the descriptors that may lead to a target.
type Form = first | first_two | first_and_third | poll | select | epoll | flock | fcntl

// The last two columns say which argument is the pipe, if the call sleeps to read or to write one.
table Syscall     | x86_64: Int? | aarch64: Int? | form: Form?      | pipe_in: Size? | pipe_out: Size? {
  read            | 0            | 63            | :first           | 0              | none
  write           | 1            | 64            | :first           | none           | 0
  readv           | 19           | 65            | :first           | 0              | none
  writev          | 20           | 66            | :first           | none           | 0
  preadv2         | 327          | 286           | :first           | 0              | none
  pwritev2        | 328          | 287           | :first           | none           | 0
  pread64         | 17           | 67            | :first           | none           | none
  pwrite64        | 18           | 68            | :first           | none           | none
  preadv          | 295          | 69            | :first           | none           | none
  pwritev         | 296          | 70            | :first           | none           | none
  fsync           | 74           | 82            | :first           | none           | none
  fdatasync       | 75           | 83            | :first           | none           | none
  sync_file_range | 277          | 84            | :first           | none           | none
  connect         | 42           | 203           | :first           | none           | none
  accept          | 43           | 202           | :first           | none           | none
  accept4         | 288          | 242           | :first           | none           | none
  sendto          | 44           | 206           | :first           | none           | none
  recvfrom        | 45           | 207           | :first           | none           | none
  sendmsg         | 46           | 211           | :first           | none           | none
  recvmsg         | 47           | 212           | :first           | none           | none
  sendmmsg        | 307          | 269           | :first           | none           | none
  recvmmsg        | 299          | 243           | :first           | none           | none
  sendfile        | 40           | 71            | :first_two       | none           | 0
  splice          | 275          | 76            | :first_and_third | 0              | 2
  copy_file_range | 326          | 285           | :first_and_third | none           | none
  tee             | 276          | 77            | none             | 0              | 1
  vmsplice        | 278          | 75            | none             | 0              | 0
  poll            | 7            | none          | :poll            | none           | none
  ppoll           | 271          | 73            | :poll            | none           | none
  restart_syscall | 219          | 128           | :poll            | none           | none
  select          | 23           | none          | :select          | none           | none
  pselect6        | 270          | 72            | :select          | none           | none
  epoll_wait      | 232          | none          | :epoll           | none           | none
  epoll_pwait     | 281          | 22            | :epoll           | none           | none
  epoll_pwait2    | 441          | 441           | :epoll           | none           | none
  flock           | 73           | 32            | :flock           | none           | none
  fcntl           | 72           | 25            | :fcntl           | none           | none
}

fn Syscall.number(self, on: Processor) -> Int? {
  match on {
    :x86_64 => @x86_64
    :aarch64 => @aarch64
  }
}

fn Syscall.pipe_argument(self, way: Way) -> Size? {
  match way {
    :reading => @pipe_in
    :writing => @pipe_out
  }
}

// A poll that was stopped goes on as restart_syscall, with the same arguments, but so do other
// calls.
fn Syscall.is_poll_in(self, routine: Str) -> Bool {
  @form == :poll and (self != :restart_syscall or routines.could_poll(routine))
}

// The line has the call's number, and then in hexadecimal its six arguments and the stack's
// address. The kernel may hide it even where it shows the routine, which mustn't cost us the
// sample.
fn read_line(pid: Int, thread_id: Int) -> List<u8>? {
  io.read("/proc/{pid}/task/{thread_id}/syscall") catch _ { none }
}

fn number_in(line: [u8]) -> Int? { (try line.words().first()).to_int() }

fn argument(line: [u8], at: Size) -> Int? {
  (try (try line.words().get(at + 1)).strip_prefix("0x")).parse_digits(16)
}

// The kernel ignores the high half of a register that holds an int.
fn int_argument(line: [u8], at: Size) -> u32? { u32.wrap(try argument(line, at)) }

fn poll_array(line: [u8]) -> PollArray? {
  PollArray { address: try argument(line, 0), count: try int_argument(line, 1) }
}

// A call that may be waiting for the other end of a pipe.
pub type PipeCall = transfer(descriptor: Int, way: Way) | poll(PollArray)

// A number may be one call's on x86-64 and another's on ARM64, but never of two that sleep on a
// pipe or in a poll. So here the routine tells them apart.
fn parse_for_pipes(line: [u8], routine: Str) -> PipeCall? {
  number = try number_in(line)
  candidates = Syscall.all.filter(call => call.x86_64 == number or call.aarch64 == number)
  if routines.could_poll(routine) and candidates.any(call => call.is_poll_in(routine)) {
    return :poll(try poll_array(line))
  }

  way = try routines.pipe_way(routine)
  at = try candidates.filter_map(call => call.pipe_argument(way)).first()
  :transfer(try int_argument(line, at), way)
}

// Returns none unless the thread is seen to be waiting on a pipe, or in a poll.
pub fn read_for_pipes(pid: Int, thread: Thread) -> PipeCall? {
  routine = try thread.routine
  could_be_on_pipe = routines.is_on_pipe(routine) or routines.could_poll(routine)
  if thread.state != :sleeping or not could_be_on_pipe { return none }
  for _ in 0..looks_for_a_pipe {
    line = try read_line(pid, thread.id)
    if not line.starts_with("running") { return parse_for_pipes(line, routine) }
  }

  none
}

// A call that may be waiting on sockets or a file.
pub type TargetCall =
  | transfer(descriptors: List<Int>)  // to read, write, sync, connect or accept
  | poll(PollArray)
  | select(SelectSets)
  | epoll(descriptor: Int)
  | lock(descriptor: Int)

fn transfer(line: [u8], positions: [Size]) -> TargetCall? {
  var numbers = List<Int>()
  for at in positions { numbers.push(try int_argument(line, at)) }
  :transfer(numbers)
}

// A set that's left out has a null address.
fn select_sets(line: [u8]) -> SelectSets? {
  var addresses = List<Int>()
  for at in 1..=3 { addresses.push(try argument(line, at)) }
  addresses.retain(address => address != 0)
  SelectSets { addresses, count: try int_argument(line, 0) }
}

// A routine's name doesn't tell these calls apart, so the processor matters.
fn parse_for_targets(line: [u8], routine: Str, on: Processor) -> TargetCall? {
  number = try number_in(line)
  call = try Syscall.all.first_where(call => call.number(on) == number)

  // A 32-bit program, which has a low stack, has other numbers for its calls.
  if u32.of(try argument(line, 6)) is not none { return none }
  match try call.form {
    :first => transfer(line, [0])
    :first_two => transfer(line, [0, 1])
    :first_and_third => transfer(line, [0, 2])
    :poll if not call.is_poll_in(routine) => none
    :poll => :poll(try poll_array(line))
    :select => :select(try select_sets(line))
    :epoll => :epoll(try int_argument(line, 0))
    :fcntl if not waiting_locks.has(try int_argument(line, 1)) => none
    :flock | :fcntl => :lock(try int_argument(line, 0))
  }
}

// Returns none if the thread has woken, or its call is hidden or has no form in the table.
pub fn read_for_targets(pid: Int, thread: Thread, on: Processor) -> TargetCall? {
  parse_for_targets(try read_line(pid, thread.id), try thread.routine, on)
}
