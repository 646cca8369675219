// Remembers what was read about a sleep for as long as it lasts, since a poll's descriptors are
// slow to read.
import ./sample { Identity, Thread }

// One sleep of one thread, since its count of switches grows each time that it wakes.
pub data Sleep { process: Identity, thread: Thread }

// An entry is forgotten after a sample that doesn't ask for it.
pub type Cache<K: Key + Copy + Owned, V: Copy + Owned> { earlier: Map<K, V>, latest: Map<K, V> }

pub fn Cache.new() -> Cache<K, V> { Cache { earlier: Map(), latest: Map() } }

// A read that fails is tried again the next time.
pub fn Cache.get_or_read(edit self, key: K, read: fn() -> V?) -> V? {
  if @latest.get(key) is some(known) { return known }
  value = @earlier.swap_remove(key) else try read()
  @latest[key] = value
  value
}

pub fn Cache.end_sample(edit self) { @earlier = replace(edit @latest, Map()) }
