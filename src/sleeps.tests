test "what was read is kept until a sample doesn't ask for it" {
  var cache = Cache<Text, Int>.new()
  expect cache.get_or_read("nap", () => none) is none
  expect cache.get_or_read("nap", () => 1) == 1
  for _ in 0..3 {
    expect cache.get_or_read("nap", () => 2) == 1
    cache.end_sample()
  }

  cache.end_sample()
  expect cache.get_or_read("nap", () => 3) == 3
}
