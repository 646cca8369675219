expect word_peers(["port 80", "port 80"]) == "port 80"
expect word_peers(["port 1", "[::1]:2", "9.0.0.1:3", "port 1"]) == "9.0.0.1:3, [::1]:2, port 1"

expect word_peers(["9.0.0.1:25", "10.0.0.1:25", "10.0.0.1:110"])
  == "10.0.0.1:110, 10.0.0.1:25, 9.0.0.1:25"

expect word_peers(["port 1", "port 2", "port 3", "port 4"]) == "many peers"

test "condensing the parts of a target doesn't change it" (first: List<u8>, second: List<u8>) {
  ones = first.map(port => "port {port % 6}")
  others = second.map(port => "port {port % 6}")
  expect word_peers(condensed(ones) + condensed(others)) == word_peers(ones + others)
}
