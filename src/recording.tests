import ./scenes { asleep, on_disk, on_timer, process, span }

fn waiting_on(routine: Str) -> List<Process> { [process("app", [asleep(1, routine)])] }

fn time_on(routine: Str, samples: [Sample]) -> Int {
  samples.filter(seen => seen.processes == waiting_on(routine)).sum(seen => seen.micros)
}

test "each sample stands for the time since the one before it ended" {
  var recorded = Recording.new(20ms)
  recorded.add(waiting_on(on_disk), until: 15_000)
  recorded.add([], until: 20_000)
  recorded.add(waiting_on(on_timer), until: 50_000)
  expect recorded.finish()
    == [span(15_000, waiting_on(on_disk)), span(30_000, waiting_on(on_timer)), span(5000, [])]
}

test "no sample stands for an hour during which the profiler was suspended" {
  var recorded = Recording.new(20ms)
  recorded.add(waiting_on(on_disk), until: 1h.micros())
  expect recorded.finish() == [span(1h.micros(), [])]
}

test "a week's run stays within its capacity, and keeps its proportions" {
  var recorded = Recording.new(20ms, capacity: 1000), taken = 0
  day = 24h.micros()
  while recorded.elapsed < 7 * day {
    routine = if recorded.elapsed < day { on_disk } else { on_timer }
    slot = slots.usual_length(1us * recorded.elapsed, recorded.period)
    recorded.add(waiting_on(routine), until: recorded.elapsed + slot.micros())
    taken += 1
    expect recorded.samples.size <= 1000
  }

  samples = recorded.finish()
  expect taken < 10_000 and samples.size > 500 and samples.last()?.micros == 0
  expect (time_on(on_disk, samples) - day).abs() < 7 * day / 500
}

test "a job with more threads than the capacity still keeps enough samples" {
  var recorded = Recording.new(20ms, capacity: 0)
  for at in 1..=1000 { recorded.add(waiting_on(on_disk), until: at * 20_000) }
  expect 100 <= recorded.samples.size < 200
}

// With 500 samples or more, chance moves a share of a quarter by about 2 points.
test "thinning favors no part of a job's rhythm, and no sample beyond its length" {
  // Each step has its length in halves of the period.
  rhythm: List<(Text, Size)> = each(
    [(on_disk, 2), (on_timer, 2), (on_timer, 2), (on_timer, 2)],
    [(on_disk, 1), (on_timer, 3)],
    [(on_timer, 3), (on_disk, 1)],
  )

  var recorded = Recording.new(20ms, capacity: 999)
  for at in 0..4000 {
    (routine, halves) = rhythm[at % rhythm.size]
    until = recorded.elapsed + (recorded.period * halves / 2).micros()
    recorded.add(waiting_on(routine), until)
  }

  percent = time_on(on_disk, recorded.samples) * 100 / recorded.elapsed
  expect recorded.samples.size <= 1000 and 15 <= percent <= 35
}

test "each sample knows how many pauses came before it, even after thinning" {
  var recorded = Recording.new(20ms, capacity: 0)
  for at in 1..=1000 {
    if at == 500 { recorded.add_pause(until: at * 20_000 - 5000) }
    recorded.add(waiting_on(if at < 500 { on_disk } else { on_timer }), until: at * 20_000)
  }

  expect recorded.unseen == 15_000
  for seen in recorded.samples {
    expect seen.pauses == if seen.processes == waiting_on(on_disk) { 0 } else { 1 }
  }
}
