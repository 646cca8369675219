// Says when each sample is taken, and how much time it stands for. Times are from the run's start.
//
// The run is cut into slots. Each has one sample, which is taken at a random moment in it and
// stands for all of it. So no part of a job is favored, be it the start or a beat in its rhythm.
//
// Nothing is seen while a sample is being read and looked at. If that time depended on what the
// sample found, it would favor that wait or the ones after it. So every sample has an allowance of
// as long as the slow ones have been taking.

const shortest = 1ms

// Slow samples are spread out at random by as much as they take, up to this, so that they don't
// fall into step with the job.
const widest_spread = 250ms

// A slot this long counts at any period, so no allowance takes a slot past it.
const always_counted = 2s

const remembered = 50

// If a slot has lasted far longer than was meant, nobody knows what happened in it.
pub fn is_overdue(length: Duration, period: Duration) -> Bool {
  length > period * 2 + always_counted
}

// Slots begin short, so that a job that ends within a period or two still gets many samples.
pub fn usual_length(start: Duration, period: Duration) -> Duration {
  min(period, max(shortest, start / 10))
}

pub data Slot {
  start: Duration,
  length: Duration,
  offset: Duration,     // how far into it the sample is due
  allowance: Duration,  // how long the sample may take to read
}

// A slot that has already begun, as after a slow sample, still has its whole offset to wait.
pub fn Slot.time_to_sample(self, now: Duration) -> Duration { max(@start - now, 0s) + @offset }

// A sample that's late moves its slot's end by as much.
fn Slot.end(self, sampled_at: Duration) -> Duration {
  usual_end = sampled_at + @length - @offset
  end_of_allowance = min(sampled_at + @allowance, @start + always_counted)
  max(usual_end, end_of_allowance)
}

pub type Schedule {
  next_start: Duration,
  reading_times: Deque<Duration> = Deque(),  // those of the latest samples
}

pub fn Schedule.new(start: Duration) -> Schedule { Schedule { next_start: start } }

// The very slowest is left out, since it may only have been held up by the machine.
fn Schedule.allowance(self) -> Duration {
  [.., second_slowest, _] = @reading_times.map(took => took).sorted() else return 0s
  second_slowest
}

pub fn Schedule.draw_slot(self, period: Duration) -> Slot {
  allowance = @allowance()
  length = max(usual_length(@next_start, period), min(allowance, widest_spread))
  Slot { start: @next_start, length, offset: 1us * Random.below(length.micros()), allowance }
}

// Call this before the slot's sample is read, so that what's found can't change the slot's end.
pub fn Schedule.fix_end(edit self, slot: Slot, sampled_at: Duration) {
  @next_start = slot.end(sampled_at)
}

// Drops the slot that a pause has cut into.
pub fn Schedule.resume(edit self, now: Duration) { @next_start = now }

// Searching for network sockets mustn't make the samples of a job that has none fewer, so the part
// of `took` that it used isn't allowed for.
pub fn Schedule.add_reading(edit self, took: Duration, search_time: Duration) {
  @reading_times.push_back(took - search_time)
  if @reading_times.size > remembered { _ = @reading_times.pop_front() }
}
