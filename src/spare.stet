// Finds the threads that were idle throughout a run, which is only known once it's over.
import ./sample { Identity, Process, Sample, Thread }
import ./waits { Table }

// Returns true if this sleep could be idleness. However long it lasts, a wait for a disk, a child
// or a lock that isn't a parking place is a wait for something that the thread has asked for.
fn could_be_idle(thread: Thread, names: Table) -> Bool {
  entry = names.look_up(thread.routine)
  thread.state == :sleeping and (entry.is_parking or entry.kind is :pipe | :timer | :unknown)
}

fn is_parked(thread: Thread, names: Table) -> Bool {
  thread.state == :sleeping and names.look_up(thread.routine).is_parking
}

// A sleep from which the thread didn't wake, even between samples.
data Sleep { routine: Text? = none, switches: Int? = none, micros: Size = 0 }

data ThreadHistory {
  born: Size,  // how long its process had been seen for
  latest: Sleep = Sleep {},
  longest: Sleep = Sleep {},
  parked_micros: Size = 0,
}

fn ThreadHistory.add(edit self, thread: Thread, micros: Size, names: Table) {
  if not could_be_idle(thread, names) { return }
  if is_parked(thread, names) { @parked_micros += micros }
  if @latest.switches != thread.switches or @latest.routine != thread.routine {
    @latest = Sleep { routine: thread.routine, switches: thread.switches }
  }

  @latest.micros += micros
  if @latest.micros > @longest.micros { @longest = @latest }
}

data ProcessHistory { micros: Size = 0, threads: Map<Int, ThreadHistory> = Map() }

// The other tenth allows for starting and stopping.
fn is_nearly_all(part: Int, whole: Int) -> Bool { part * 10 >= whole * 9 }

pub type History { processes: Map<Identity, ProcessHistory> }

pub fn History.of(samples: [Sample], names: Table) -> History {
  var processes = Map<Identity, ProcessHistory>()
  for interval in samples {
    for process in interval.processes {
      edit life = processes.get_or_insert(process.identity, ProcessHistory {})
      for thread in process.threads {
        edit past = life.threads.get_or_insert(thread.id, ThreadHistory { born: life.micros })
        past.add(thread, interval.micros, names)
      }

      life.micros += interval.micros
    }
  }

  History { processes }
}

// The lower the rank, the more a thread says about what its process is waiting for. The middle two
// tie because either may be the job: a worker in one long read, or one that pauses between tasks.
table Activity | rank: Int {
  active       | 0
  dormant      | 1  // in one long sleep, on a pipe, a timer or something unknown
  ticking      | 1  // nearly always parked, though it wakes, as a runtime's helpers do
  parked       | 2  // in one long wait for another thread, or to be given work
}

fn History.activity(self, process: Identity, thread: Thread, names: Table) -> Activity {
  if not could_be_idle(thread, names) { return :active }
  life = @processes.get(process) else panic("the history covers every process")
  past = life.threads.get(thread.id) else panic("the history covers every thread")

  // This runs to the end of the process, since a thread that ends sooner has woken to do so.
  since_birth = life.micros - past.born
  sleep = past.longest
  never_wakes = sleep.routine == thread.routine and is_nearly_all(sleep.micros, since_birth)
  if never_wakes and is_parked(thread, names) { return :parked }

  // Unless it's only waiting for the other threads to finish, the main thread is doing the job.
  if thread.id == process.pid { return :active }

  // A thread that's started late for one wait, such as the job's last task, isn't idle.
  if never_wakes and sleep.micros * 2 > life.micros { return :dormant }
  if is_parked(thread, names) and is_nearly_all(past.parked_micros, since_birth) { return :ticking }
  :active
}

pub data Sorted { counted: List<Thread>, spare: List<Thread> }

// Work, and waits for a disk, a child or a file lock.
pub spec fn must_be_shown(thread: Thread, names: Table) -> Bool {
  entry = names.look_up(thread.routine)
  thread.state != :sleeping or (entry.kind is :disk | :child | :lock and not entry.is_parking)
}

// An idle thread is only set aside while its process has a thread that says more. If they're all
// idle, then one of them is in the wait that holds the process up.
pub fn History.sort_threads(self, process: Process, names: Table) -> Sorted {
  claim result.counted.size + result.spare.size == process.threads.size
  claim if process.threads.size > 0 { result.counted.size > 0 }
  claim every thread in result.spare { not must_be_shown(thread, names) }
  claim every thread in process.threads { result.counted.has(thread) or result.spare.has(thread) }

  ranks = process.threads.map(thread => @activity(process.identity, thread, names).rank)
  best = ranks.min()
  var sorted = Sorted { counted: [], spare: [] }
  for at, thread in process.threads {
    invariant sorted.counted.size > 0 or every done in 0..at { ranks[done] != best }

    if ranks[at] == best { sorted.counted.push(thread) } else { sorted.spare.push(thread) }
  }

  sorted
}
