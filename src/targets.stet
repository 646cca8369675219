// What a wait is on, and how the report words that.
//
// A peer is one socket's text, such as "192.0.2.7:25" or "port 8080". A target may have several.

const most_named = 3

// What a sleeping thread's call was seen to be waiting on. Each case holds its peers or its path.
pub type Target =
  | sockets(List<Text>)          // network sockets, and nothing else
  | sockets_or_else(List<Text>)  // network sockets in an epoll, or polled along with something else
  | locked_file(Text)            // a file that it's asking to lock
  | used_file(Text)              // a file that it's reading, writing or syncing

// Returns as few of these as it takes to word their target, even if others are added later.
pub fn condensed(peers: [Text]) -> List<Text> {
  copy Set.of(peers).keys().sorted().first_items(most_named + 1)
}

fn word_peers(peers: [Text]) -> Text {
  different = Set.of(peers).keys()
  if different.size > most_named { "many peers" } else { different.sorted().join(", ") }
}

pub fn Target.wording(self) -> Text {
  match self {
    :sockets(peers) => word_peers(peers)
    :sockets_or_else(peers) => "{word_peers(peers)} or something else"
    :locked_file(path) | :used_file(path) => copy path
  }
}
