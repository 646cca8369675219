// Samples a job until it ends, at the times that slots.stet gives.
import sockets
import tasks
import ./job { Ending, Job }
import ./pipes
import ./proc
import ./recording { Recording }
import ./sample { Sample, Tree }
import ./slots { Schedule }
import ./target_finder

pub data Outcome {
  ending: Ending,
  samples: List<Sample>,
  trouble: Text?,  // why the latest sample that failed did so
}

pub fn watch(
  program: Str,
  arguments: [Text],
  period: Duration,
  signals: sockets.SignalQueue,
  edit finder: target_finder.Finder,
) -> Outcome {
  sockets.receive_signals([:cont], resumptions => {
    started = job.start(program, arguments, signals)

    // Signals have a task of their own, so that a slow sample doesn't hold one up.
    outcome = tasks.cancel_when(
      () => take_samples(started, period, resumptions, edit finder),
      () => started.relay(signals),
    )

    started.finish()
    outcome
  })
}

fn take_samples(
  started: Job,
  period: Duration,
  resumptions: sockets.SignalQueue,
  edit finder: target_finder.Finder,
) -> Outcome {
  began = started.began
  var recorded = Recording.new(period), schedule = Schedule.new(Clock.monotonic() - began)
  var latest: Tree? = none, trouble: Text? = none, pipe_waits = pipes.Finder.new()
  loop {
    slot = schedule.draw_slot(recorded.period)
    event = started.wait(slot.time_to_sample(Clock.monotonic() - began), resumptions)
    now = Clock.monotonic() - began

    // The job has ended before its last slot's sample, so the one before stands for that too.
    if event is :ended(ending) {
      recorded.add(latest else [], until: now.micros())
      return Outcome { ending, samples: recorded.finish(), trouble }
    }

    // The pause may have come while the latest sample was being read, so that one can't be trusted.
    if event is :resumed {
      recorded.add_pause(until: now.micros())
      latest = none
      schedule.resume(now)
      continue
    }

    // The first slot also has the time that the job took to start.
    if latest.take() is some(seen) { recorded.add(seen, until: min(slot.start, now).micros()) }
    schedule.fix_end(slot, sampled_at: now)

    // A sample that fails is no reason to abandon the job. Its time is shown as not sampled.
    tree = proc.read_tree(started.pid, (owner, thread) => finder.glance(owner, thread)) catch e {
      trouble = "{e}"
      []
    }

    marked = finder.mark(pipe_waits.mark(tree))
    schedule.add_reading(Clock.monotonic() - began - now, marked.search_time)
    latest = take marked.tree
  }
}
