// Keeps the samples of a run, which cover its time with no gap and no overlap.
import ./sample { Process, Sample }

pub type Recording { pub readonly samples: List<Sample>, pub readonly elapsed: Size }
  claim @samples.sum(interval => interval.micros) == @elapsed

pub fn Recording.new() -> Recording { Recording { samples: [], elapsed: 0 } }

// `processes` stands for the time from the end of the recording to `until`, which is in
// microseconds from the start of the run.
pub fn Recording.add(edit self, take processes: List<Process>, until: Size) {
  require until >= @elapsed
  claim @elapsed == until

  @samples.push(Sample { micros: until - @elapsed, processes })
  @elapsed = until
}
