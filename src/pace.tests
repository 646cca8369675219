test "two slow samples set the allowance, until they're forgotten" {
  (slow, allowed) = each((30ms, 30ms), (1h, 1s))
  var pace = Pace.new()
  for took in [1ms, slow, 1ms] { pace.add(took) }
  expect pace.allowance() == 1ms

  pace.add(slow)
  for _ in 0..40 { pace.add(1ms) }
  expect pace.allowance() == allowed

  for _ in 0..10 { pace.add(1ms) }
  expect pace.allowance() == 1ms
}
