// Samples a job until it ends.
import sockets
import ./job { Ending }
import ./proc
import ./recording { Recording }
import ./sample { Sample }

pub data Outcome {
  ending: Ending,
  samples: List<Sample>,
  trouble: Text?,  // why the latest sample that failed did so
}

// A fixed pause could fall into step with a job's own rhythm, and always see the same part of it.
fn pause_around(period: Duration) -> Duration { period * (50 + Random.below(101)) / 100 }

pub fn watch(
  program: Str,
  arguments: [Text],
  period: Duration,
  signals: sockets.SignalQueue,
) -> Outcome {
  began = Clock.monotonic()
  started = job.start(program, arguments)
  var recorded = Recording.new(period), trouble: Text? = none
  loop {
    // A sample that fails is no reason to abandon the job. Its time is shown as not sampled.
    processes = proc.read_tree(started.pid) catch e {
      trouble = "{e}"
      []
    }

    status = started.wait(pause_around(recorded.period), signals)
    recorded.add(processes, until: (Clock.monotonic() - began).micros())
    if status is some(ending) {
      return Outcome { ending, samples: recorded.finish(), trouble }
    }
  }
}
