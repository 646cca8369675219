// Runs the user's command, and disturbs it as little as possible.
import exec
import sockets
import system
import tasks
import unix
import ./output

pub type Job { child: exec.ChildId, pub readonly pid: Int }

pub type Ending = exited(Int) | killed(Int)

// What ended a wait. It's `resumed` if the profiler had been stopped, and has been continued.
pub type Event = ended(Ending) | time_is_up | resumed

pub type StartFailure = not_found | not_runnable | failed(system.FsError)

// A terminal sends its keys' signals to the job too, so passing those on would deliver them twice.
const from_the_terminal: List<unix.SignalKind> = [:int, :quit]

// These don't end a program, or are about the profiler's own limit.
const not_for_the_job: List<unix.SignalKind> = [:chld, :cont, :tstp, :winch, :xcpu]

const passed_on: List<unix.SignalKind> = unix.SignalKind.all.filter(
  kind => kind.can_be_received and not from_the_terminal.has(kind) and not not_for_the_job.has(kind)
)

// The profiler has to outlive those signals to print its profile, and to know when it was stopped.
pub const caught_signals: List<unix.SignalKind> = from_the_terminal + passed_on + [:cont]

pub fn start(program: Str, arguments: [Text]) -> Job {
  options = exec.Start {
    input: :inherit,
    output: :inherit,
    error: :inherit,
    group: :inherit,
    passes_inherited_fds: true,
  }

  // It's detached so that a profiler that's killed doesn't take a half-done job with it.
  match exec.start_detached(exec.any_program(program, arguments), options) {
    :started(child) => Job { child, pid: Exec.pid(child) }
    :failed(:missing) => fail StartFailure.not_found
    :not_runnable => fail StartFailure.not_runnable
    :failed(reason) => fail StartFailure.failed(reason)
  }
}

// Waits for up to `limit`. A signal for the job doesn't cut the wait short, or a sample would be
// taken just as the job wakes to handle it.
pub fn Job.wait(self, limit: Duration, signals: sockets.SignalQueue) -> Event {
  deadline = Clock.monotonic() + limit
  loop {
    left = max(deadline - Clock.monotonic(), 0s)
    (status, signal) = tasks.race(() => exec.wait_for_end(@child), () => signals.next(wait: left))
    match status {
      :exited(code) => return :ended(:exited(code))
      :killed(number) => return :ended(:killed(number))
      :gone => panic("a job isn't waited for after it has ended")
      :timed_out => {}
    }

    kind = signal else return :time_is_up
    if kind == :cont { return :resumed }
    if passed_on.has(kind) and Exec.signal(@child, kind, false) is :failed(reason) {
      output.warn("couldn't pass a signal on to the command: {reason}")
    }

    if left == 0s { return :time_is_up }
  }
}

// Returns the code that a shell would report.
pub fn Ending.exit_code(self) -> u8 {
  match self {
    :exited(code) => u8(code)
    :killed(number) => u8(128 + number)
  }
}
