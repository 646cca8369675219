// Says how much time to allow for a sample, before anything is known of what it will find.
//
// Nothing is seen while a sample is being read and looked at. If that time depended on what the
// sample found, it would favor that wait or the ones after it. So every sample is allowed as long
// as the slow ones have been taking.

const remembered = 50

pub type Pace { recent: Deque<Duration> = Deque() }

pub fn Pace.new() -> Pace { Pace {} }

pub fn Pace.add(edit self, took: Duration) {
  @recent.push_back(took)
  if @recent.size > remembered { _ = @recent.pop_front() }
}

// The very slowest is left out, since it may only have been held up by the machine.
pub fn Pace.allowance(self) -> Duration {
  [.., second_slowest, _] = @recent.map(took => took).sorted() else return 0s
  second_slowest
}
