// Samples a job until it ends.
//
// The run is cut into slots. Each has one sample, which is taken at a random moment in it and
// stands for all of it. So no part of a job is favored, be it the start or a beat in its rhythm.
import sockets
import tasks
import ./job { Ending, Job }
import ./pace { Pace }
import ./pipes
import ./proc
import ./recording { Recording }
import ./sample { Sample, Tree }
import ./target_finder

// Slow samples are spread out at random by as much as they take, up to this, so that they don't
// fall into step with the job.
const widest_spread = 250ms

// A sample that stands for much more than this isn't counted, so no allowance takes a slot past it.
const longest_allowed = 2s

pub data Outcome {
  ending: Ending,
  samples: List<Sample>,
  trouble: Text?,  // why the latest sample that failed did so
}

pub fn watch(
  program: Str,
  arguments: [Text],
  period: Duration,
  signals: sockets.SignalQueue,
  edit finder: target_finder.Finder,
) -> Outcome {
  sockets.receive_signals([:cont], resumptions => {
    started = job.start(program, arguments, signals)

    // Signals have a task of their own, so that a slow sample doesn't hold one up.
    outcome = tasks.cancel_when(
      () => take_samples(started, period, resumptions, edit finder),
      () => started.relay(signals),
    )

    started.finish()
    outcome
  })
}

fn take_samples(
  started: Job,
  period: Duration,
  resumptions: sockets.SignalQueue,
  edit finder: target_finder.Finder,
) -> Outcome {
  began = started.began
  var recorded = Recording.new(period), trouble: Text? = none, pace = Pace.new()
  var latest: Tree? = none, next_slot = Clock.monotonic() - began, pipe_waits = pipes.Finder.new()
  loop {
    rest_of_slot = max(next_slot - (Clock.monotonic() - began), 0s)
    allowance = pace.allowance()
    length = max(recorded.slot_length(next_slot), min(allowance, widest_spread))
    offset = 1us * Random.below(length.micros())
    event = started.wait(rest_of_slot + offset, resumptions)
    now = Clock.monotonic() - began

    // The job has ended before its last slot's sample, so the one before stands for that too.
    if event is :ended(ending) {
      recorded.add(latest else [], until: now.micros())
      return Outcome { ending, samples: recorded.finish(), trouble }
    }

    // The pause may have come while the latest sample was being read, so that one can't be trusted.
    if event is :resumed {
      recorded.add_pause(until: now.micros())
      latest = none
      next_slot = now
      continue
    }

    // The first slot also has the time that the job took to start.
    if latest.take() is some(seen) { recorded.add(seen, until: min(next_slot, now).micros()) }

    // The slot's end is fixed before its sample is read, so that what's found can't change it.
    next_slot = max(now + length - offset, min(now + allowance, next_slot + longest_allowed))

    // A sample that fails is no reason to abandon the job. Its time is shown as not sampled.
    tree = proc.read_tree(started.pid, (owner, thread) => finder.glance(owner, thread)) catch e {
      trouble = "{e}"
      []
    }

    latest = finder.mark(pipe_waits.mark(tree))

    // Searching for network sockets mustn't make the samples of a job that has none fewer.
    pace.add(Clock.monotonic() - began - now - finder.search_time)
  }
}
