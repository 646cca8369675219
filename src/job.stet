// Runs the user's command, and disturbs it as little as possible.
import exec
import sockets
import system
import tasks
import unix
import ./output
import ./proc
import ./witness { Witness }

pub type Job {
  child: exec.ChildId,
  witness: Witness?,
  pub readonly pid: Int,
  pub readonly began: MonotonicTime,
}

pub type Ending = exited(Int) | killed(Int)

// What ended a wait. It's `resumed` if the profiler had been stopped, and has been continued.
pub type Event = ended(Ending) | time_is_up | resumed

pub type StartFailure = not_found | not_runnable | failed(system.FsError)

// A terminal sends its keys' signals to the job too, so passing those on would deliver them twice.
const from_the_terminal: List<unix.SignalKind> = [:int, :quit]

// These don't end a program, or are about the profiler's own limit.
const not_for_the_job: List<unix.SignalKind> = [:chld, :cont, :tstp, :winch, :xcpu]

const passed_on: List<unix.SignalKind> = unix.SignalKind.all.filter(
  kind => kind.can_be_received and not from_the_terminal.has(kind) and not not_for_the_job.has(kind)
)

// The profiler has to outlive those signals to print its profile.
pub const caught_signals: List<unix.SignalKind> = from_the_terminal + passed_on

// The profiler and the witness have had the same signal if they tell of it within this time.
const same_moment = 250ms

pub fn start(program: Str, arguments: [Text], signals: sockets.SignalQueue) -> Job {
  options = exec.Start {
    input: :inherit,
    output: :inherit,
    error: :inherit,
    group: :inherit,
    passes_inherited_fds: true,
  }

  // A signal that comes before the job does can't reach it directly, whatever the witness saw.
  started_witness = witness.start()
  var early = List<unix.SignalKind>()
  while signals.next(wait: 0s) is some(kind) {
    invariant every got in early {
      passed_on.has(got) and sockets.SignalQueue.next returned some(got)
    }

    if passed_on.has(kind) { early.push(kind) }
  }

  // It's detached so that a profiler that's killed doesn't take a half-done job with it.
  began = Clock.monotonic()
  child = match exec.start_detached(exec.any_program(program, arguments), options) {
    :started(started) => started
    :failed(:missing) => fail StartFailure.not_found
    :not_runnable => fail StartFailure.not_runnable
    :failed(reason) => fail StartFailure.failed(reason)
  }

  job = Job { child, witness: started_witness, pid: Exec.pid(child), began }
  for kind in early { job.pass_on(kind) }
  job
}

fn Job.pass_on(self, kind: unix.SignalKind) {
  if not Exec.has_ended(@child) and Exec.signal(@child, kind, false) is :failed(reason) {
    output.warn("couldn't pass a signal on to the command: {reason}")
  }
}

// Waits for the witness's next report, or else until a cancel.
fn Job.next_witnessed(self) -> List<unix.SignalKind> {
  if @witness is some(present) and present.next() is some(kinds) { return kinds }
  _ = tasks.sleep(forever)
  []
}

// A signal that the job may have had already.
data Held { kind: unix.SignalKind, since: MonotonicTime }

// Until it's canceled, passes on each signal that hasn't reached the job directly.
pub fn Job.relay(self, signals: sockets.SignalQueue) {
  var held = List<Held>(), witnessed = Map<unix.SignalKind, MonotonicTime>()
  while not tasks.is_canceled() {
    invariant every each in held {
      passed_on.has(each.kind) and sockets.SignalQueue.next returned some(each.kind)
    }

    // However late this task is, the witness is heard once more before a signal is passed on.
    asked = Clock.monotonic()
    wait = if held.first() is some(first) {
      max(first.since + same_moment - asked, 1ms)
    } else {
      forever
    }

    (signal, reported) = tasks.race(() => signals.next(wait), () => @next_witnessed())
    now = Clock.monotonic()
    for kind in reported { witnessed[kind] = now }
    if signal is some(kind) and passed_on.has(kind) {
      // A job that has left the group, as `timeout` does, gets none of the group's signals.
      if witness.watched.has(kind)
          and @witness is some(present)
          and proc.are_in_one_group(@pid, present.pid()) {
        present.prompt()
        held.push(Held { kind, since: now })
      } else {
        @pass_on(kind)
      }
    }

    held.retain(each => {
      not (witnessed.get(each.kind) is some(time) and time + same_moment >= each.since)
    })

    while held.first() is some(first) and first.since + same_moment <= asked {
      @pass_on(held.remove(0).kind)
    }
  }
}

// Waits for up to `limit`. `resumptions` has the profiler's SIGCONTs.
pub fn Job.wait(self, limit: Duration, resumptions: sockets.SignalQueue) -> Event {
  (status, signal) =
    tasks.race(() => exec.wait_for_end(@child), () => resumptions.next(wait: limit))
  match status {
    :exited(code) => :ended(:exited(code))
    :killed(number) => :ended(:killed(number))
    :gone => panic("a job isn't waited for after it has ended")
    :timed_out => if signal is none { :time_is_up } else { :resumed }
  }
}

pub fn Job.finish(take self) {
  if take @witness is some(present) { present.dismiss() }
}

// Returns the code that a shell would report.
pub fn Ending.exit_code(self) -> u8 {
  match self {
    :exited(code) => u8(code)
    :killed(number) => u8(128 + number)
  }
}
