// What a kernel routine's name says about how to look at a sleep in it.
//
// This only chooses what to read. The kind of a wait comes from the table in waits.stet.
import ./descriptors { Way }

// The name of an epoll's routine passes too, and a select may sleep in a poll's routine.
pub fn could_poll(routine: Str) -> Bool { routine.contains("poll") }

// Returns true if the sleep's descriptors may be listed in memory, and not in its call.
pub fn could_poll_or_select(routine: Str) -> Bool {
  could_poll(routine) or routine.contains("select")
}

pub fn is_on_pipe(routine: Str) -> Bool { routine.contains("pipe") }

// Which end of a pipe a routine waits at.
pub fn pipe_way(routine: Str) -> Way? {
  if not is_on_pipe(routine) { return none }
  if routine.contains("read") {
    :reading
  } else if routine.contains("writ") {
    :writing
  } else {
    none
  }
}

test pipe_way {
  "anon_pipe_read"     => :reading
  "pipe_wait_writable" => :writing
  "pipe_wait"          => none
  "timerfd_read"       => none
}
