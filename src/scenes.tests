// Short ways to write samples in tests.
import ./sample { Identity, Process, Sample, Thread }
import ./targets { Target }

pub const on_disk: Str = "submit_bio_wait"
pub const on_pipe: Str = "anon_pipe_read"
pub const on_timer: Str = "hrtimer_nanosleep"
pub const on_file_lock: Str = "locks_lock_inode_wait"
pub const on_futex: Str = "__futex_wait"
pub const on_child: Str = "do_wait"
pub const on_socket: Str = "wait_woken"

pub fn asleep(id: Int, routine: Str?, switches: Int = 0) -> Thread {
  Thread { id, state: :sleeping, routine, switches }
}

pub fn running(id: Int) -> Thread { Thread { id, state: :running } }

// The first thread is the main one.
pub fn process(name: Str, threads: [Thread], parent: Size? = none) -> Process {
  Process { identity: Identity { pid: threads[0].id, name }, parent, threads }
}

pub fn span(micros: Size, processes: [Process]) -> Sample { Sample { micros, processes } }

pub fn asleep_on(id: Int, routine: Str?, target: Target?) -> Thread {
  Thread { ..asleep(id, routine), target }
}
