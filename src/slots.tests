test "two slow samples set the allowance, until they're forgotten" {
  var schedule = Schedule.new(0s)
  for took in [1ms, 40ms, 1ms] { schedule.add_reading(took, search_time: 0s) }
  expect schedule.allowance() == 1ms

  schedule.add_reading(30ms, search_time: 0s)
  for _ in 0..40 { schedule.add_reading(1ms, search_time: 0s) }
  expect schedule.allowance() == 30ms

  for _ in 0..10 { schedule.add_reading(1ms, search_time: 0s) }
  expect schedule.allowance() == 1ms
}

test "a search for sockets adds nothing to the allowance" {
  var schedule = Schedule.new(0s)
  for _ in 0..2 { schedule.add_reading(40ms, search_time: 39ms) }
  expect schedule.allowance() == 1ms
}

test "a slot ends as much later as its sample was late, or as its allowance needs" {
  (sampled_at, allowance, end) = each(
    (1005ms, 0s, 1020ms),
    (1105ms, 0s, 1120ms),
    (1005ms, 100ms, 1105ms),
    (1005ms, 1h, 3s),
    (4005ms, 1h, 4020ms),
  )
  expect Slot { start: 1s, length: 20ms, offset: 5ms, allowance }.end(sampled_at) == end
}

test "no allowance makes a slot overdue" (period_micros: u32, took_micros: u32, start_micros: u32) {
  period = 1us * (Int(period_micros) + 1)
  var schedule = Schedule.new(1us * start_micros)
  for _ in 0..2 { schedule.add_reading(1us * took_micros, search_time: 0s) }
  slot = schedule.draw_slot(period)
  expect not is_overdue(slot.end(slot.start + slot.offset) - slot.start, period)
}
