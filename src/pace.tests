test "two slow samples set the allowance, until they're forgotten" {
  var pace = Pace.new()
  for took in [1ms, 40ms, 1ms] { pace.add(took) }
  expect pace.allowance() == 1ms

  pace.add(30ms)
  for _ in 0..40 { pace.add(1ms) }
  expect pace.allowance() == 30ms

  for _ in 0..10 { pace.add(1ms) }
  expect pace.allowance() == 1ms
}
