// Keeps the samples of a run, which cover its time with no gap and no overlap.
//
// Spare threads are only known at the end, so samples are kept until then. To fit a run of any
// length in memory, a full recording drops one of every two samples, and asks for half as many.
import ./sample { Process, Sample, Tree }
import ./slots

const usual_capacity = 200_000  // This many sightings of threads take some tens of megabytes.
const fewest_to_thin = 200      // Below this, the shares would be too rough.

pub type Recording {
  samples: List<Sample> = [],
  unseen: Size = 0,  // the time that no sample stands for
  sightings: Size = 0,
  pauses: Size = 0,
  capacity: Size,
  pub readonly period: Duration,   // how often samples are wanted
  pub readonly elapsed: Size = 0,  // in microseconds
}
  claim @samples.sum(interval => interval.micros) + @unseen == @elapsed
  claim every interval in @samples { interval.processes.size > 0 }

pub fn Recording.new(period: Duration, capacity: Size = usual_capacity) -> Recording {
  claim result.elapsed == 0

  Recording { period, capacity }
}

fn thread_count(processes: [Process]) -> Size { processes.sum(process => process.threads.size) }

spec fn is_from_pair(kept: Sample, samples: [Sample], at: Int) -> Bool {
  samples.get(2 * at)?.processes == kept.processes
    or samples.get(2 * at + 1)?.processes == kept.processes
}

// One sample of each pair stands for the time of both. It's chosen at random, by their lengths, so
// that it's as fair a draw of that time as each was of its own.
fn thinned(take samples: List<Sample>) -> List<Sample> {
  claim result.sum(interval => interval.micros) == (old samples).sum(interval => interval.micros)
  claim result.size == ((old samples).size + 1) / 2
  claim every at, pair in result { is_from_pair(pair, old samples, at) }

  var kept = List<Sample>()
  for at, next in take samples {
    invariant kept.size == (at + 1) / 2

    if at % 2 == 0 {
      kept.push(next)
    } else {
      edit pair = kept[at / 2]
      pair.micros += next.micros
      if Random.below(pair.micros) < next.micros { pair = Sample { ..next, micros: pair.micros } }
    }
  }

  kept
}

// `processes` stands for the time from the end of the recording to `until`, which is in
// microseconds from the start of the run.
pub fn Recording.add(edit self, take processes: Tree, until: Size) {
  require until >= @elapsed
  claim @elapsed == until

  // Time is only given up on if nothing was seen, or if the sample is far overdue.
  claim if (old processes).size > 0 and 1us * (until - old @elapsed) <= old @period * 2 + 2s {
    @unseen == old @unseen
  } else {
    @unseen == old @unseen + until - old @elapsed
  }

  length = until - @elapsed
  if processes.is_empty() or slots.is_overdue(1us * length, @period) {
    @unseen += length
  } else {
    @sightings += thread_count(processes)
    @samples.push(Sample { micros: length, processes, pauses: @pauses })
  }

  @elapsed = until
  if @sightings > @capacity and @samples.size >= fewest_to_thin { @thin() }
}

// The profiler was stopped for some of the time from the end of the recording to `until`.
pub fn Recording.add_pause(edit self, until: Size) {
  require until >= @elapsed
  claim @elapsed == until and @unseen == old @unseen + until - old @elapsed

  @add([], until)
  @pauses += 1
}

fn Recording.thin(edit self) {
  claim @elapsed == old @elapsed and @unseen == old @unseen

  @samples = thinned(replace(edit @samples, []))
  @sightings = @samples.sum(interval => thread_count(interval.processes))
  @period = max(@period, 1us * (@elapsed - @unseen) / @samples.size)
}

// Returns the samples, and then one with no processes for all the time that they don't cover.
pub fn Recording.finish(take self) -> List<Sample> {
  claim result.sum(interval => interval.micros) == old @elapsed
  claim result.sum(interval => if interval.processes.size == 0 { interval.micros } else { 0 })
    == old @unseen

  unseen = Sample { micros: @unseen, processes: [] }
  @samples + [unseen]
}
