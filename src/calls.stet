// Reads which descriptors a sleeping thread is waiting on, from the system call that it's in.
import io
import ./descriptors { Way }
import ./memory { PollArray }
import ./routines
import ./sample { Thread }

// A busy reader sleeps again within microseconds, so a thread that has woken gets more looks.
const looks_at_a_call = 10

pub type Call = transfer(descriptor: Int, way: Way) | poll(PollArray)

// Which of a call's arguments is the pipe. Each call has its number on x86-64 and on ARM64, and
// neither number is that of another call that sleeps on a pipe.
table pipe_argument(number: Int, way: Way) -> Size? {
  0 or 63    | :reading => 0  // read
  19 or 65   | :reading => 0  // readv
  327 or 286 | :reading => 0  // preadv2
  1 or 64    | :writing => 0  // write
  20 or 66   | :writing => 0  // writev
  328 or 287 | :writing => 0  // pwritev2
  40 or 71   | :writing => 0  // sendfile
  278 or 75  | _        => 0  // vmsplice
  275 or 76  | :reading => 0  // splice
  275 or 76  | :writing => 2
  276 or 77  | :reading => 0  // tee
  276 or 77  | :writing => 1
  _          | _        => none
}

// These are poll, ppoll and restart_syscall on x86-64, and the last two on ARM64. A poll that was
// stopped goes on as restart_syscall, with the same arguments.
fn is_poll(number: Int) -> Bool { number is 7 | 271 | 219 | 73 | 128 }

// The line has the call's number, and then its arguments in hexadecimal.
fn parse_call(line: [u8], routine: Str) -> Call? {
  number = try (try line.words().first()).to_int()
  if routines.could_poll(routine) and is_poll(number) {
    return :poll(PollArray {
      address: try argument(line, 0),
      count: u32.wrap(try argument(line, 1)),
    })
  }

  // The kernel ignores the high half of a register that holds an int.
  way = try routines.pipe_way(routine)
  descriptor = u32.wrap(try argument(line, try pipe_argument(number, way)))
  :transfer(descriptor, way)
}

pub fn argument(line: [u8], at: Size) -> Int? {
  (try (try line.words().get(at + 1)).strip_prefix("0x")).parse_digits(16)
}

// The kernel may hide this even where it shows the routine, which mustn't cost us the sample.
pub fn read_line(pid: Int, thread_id: Int) -> List<u8>? {
  io.read("/proc/{pid}/task/{thread_id}/syscall") catch _ { none }
}

// Returns none unless the thread is seen to be waiting on a pipe, or in a poll.
pub fn read(pid: Int, thread: Thread) -> Call? {
  routine = try thread.routine
  could_be_on_pipe = routines.is_on_pipe(routine) or routines.could_poll(routine)
  if thread.state != :sleeping or not could_be_on_pipe { return none }
  for _ in 0..looks_at_a_call {
    line = try read_line(pid, thread.id)
    if not line.starts_with("running") { return parse_call(line, routine) }
  }

  none
}
