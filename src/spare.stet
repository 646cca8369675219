// Finds the threads that were idle throughout a run, which is only known once it's over.
part proofs/spare

import ./sample { Identity, Process, Sample, Thread }
import ./waits { Table }

// Returns true if this sleep could be idleness. However long it lasts, a wait for a disk, a child
// or a lock that isn't a parking place is a wait for something that the thread has asked for.
fn could_be_idle(thread: Thread, names: Table) -> Bool {
  entry = names.look_up(thread.routine)
  thread.state == :sleeping
    and (entry.is_parking or entry.kind is :pipe | :timer | :network | :unknown)
}

fn is_parked(thread: Thread, names: Table) -> Bool {
  thread.state == :sleeping and names.look_up(thread.routine).is_parking
}

// A sleep from which the thread didn't wake, even between samples.
data UnbrokenSleep { routine: Text? = none, switches: Int? = none, micros: Size = 0 }

data ThreadHistory {
  born: Size,  // how long its process had been seen for
  pauses: Size = 0,
  latest: UnbrokenSleep = UnbrokenSleep {},
  longest: UnbrokenSleep = UnbrokenSleep {},  // since the last pause
  earlier_micros: Size = 0,  // the longest sleep before each pause, added up
  earlier_routines: Set<Text?> = Set(),  // where those were, since a sleep may resume elsewhere
  stopped_micros: Size = 0,
  seen_micros: Size = 0,  // apart from when it was stopped
  parked_micros: Size = 0,
}

// A pause wakes every thread, so an idle one has a long sleep on each side of it.
fn ThreadHistory.pause(edit self) {
  @earlier_micros += @longest.micros
  if @longest.micros > 0 { @earlier_routines.add(@longest.routine) }
  @latest = UnbrokenSleep {}
  @longest = UnbrokenSleep {}
}

fn ThreadHistory.add(edit self, thread: Thread, micros: Size, pauses: Size, names: Table) {
  if thread.state == :stopped or pauses != @pauses { @pause() }
  @pauses = pauses
  if thread.state == :stopped {
    @stopped_micros += micros
    return
  }

  @seen_micros += micros
  if not could_be_idle(thread, names) { return }
  if is_parked(thread, names) { @parked_micros += micros }
  if @latest.switches != thread.switches or @latest.routine != thread.routine {
    @latest = UnbrokenSleep { routine: thread.routine, switches: thread.switches }
  }

  @latest.micros += micros
  if @latest.micros > @longest.micros { @longest = @latest }
}

data ProcessHistory { micros: Size = 0, threads: Map<Int, ThreadHistory> = Map() }

fn ProcessHistory.add(edit self, process: Process, micros: Size, pauses: Size, names: Table) {
  claim every id: Int {
    @threads.has(id) == ((old self).threads.has(id) or has_id(process.threads, id))
      and @seen(id) == (old self).seen(id) + seen_for(process.threads, micros, id)
      and @parked(id) >= (old self).parked(id) + parked_for(process.threads, micros, id, names)
  }

  for at, thread in process.threads {
    invariant every id: Int {
      done = process.threads[..at]
      @threads.has(id) == ((old self).threads.has(id) or has_id(done, id))
        and @seen(id) == (old self).seen(id) + seen_for(done, micros, id)
        and @parked(id) >= (old self).parked(id) + parked_for(done, micros, id, names)
    }

    edit past = @threads.get_or_insert(thread.id, ThreadHistory { born: @micros })
    past.add(thread, micros, pauses, names)
  }

  @micros += micros
}

// The other tenth allows for starting and stopping.
fn is_nearly_all(part: Int, whole: Int) -> Bool { part * 10 >= whole * 9 }

pub type History { processes: Map<Identity, ProcessHistory> }

fn History.add(edit self, interval: Sample, names: Table) {
  claim @follows(old self, interval.processes, interval.micros, names)

  for at, process in interval.processes {
    invariant @follows(old self, interval.processes[..at], interval.micros, names)

    edit life = @processes.get_or_insert(process.identity, ProcessHistory {})
    life.add(process, interval.micros, interval.pauses, names)
  }
}

pub fn History.of(samples: [Sample], names: Table) -> History {
  claim result.is_of(samples, names)

  var history = History { processes: Map() }
  for interval in samples { history.add(interval, names) }

  history
}

// The lower the rank, the more a thread says about what its process is waiting for. The middle two
// tie because either may be the job: a worker in one long read, or one that pauses between tasks.
table Activity | rank: Int {
  active       | 0
  dormant      | 1  // in one long sleep, on a pipe, a timer, the network or something unknown
  ticking      | 1  // nearly always parked, though it wakes or ends, as a runtime's helpers do
  parked       | 2  // in one long wait for another thread, or to be given work
}

// `life` is how long the thread's process was seen for.
fn ThreadHistory.activity(
  self,
  thread: Thread,
  is_main: Bool,
  life: Size,
  names: Table,
) -> Activity {
  if not could_be_idle(thread, names) { return :active }

  // This runs to the end of the process, since a thread that ends sooner has woken to do so.
  since_birth = life - @born - @stopped_micros
  rested = @earlier_micros + @longest.micros
  is_in_place = @longest.routine == thread.routine or @earlier_routines.has(thread.routine)
  never_wakes = is_in_place and is_nearly_all(rested, since_birth)
  if never_wakes and is_parked(thread, names) { return :parked }
  if is_parked(thread, names) and is_nearly_all(@parked_micros, @seen_micros) { return :ticking }

  // Unless it's nearly always waiting for the other threads, the main thread is doing the job.
  if is_main { return :active }

  // A thread that's started late for one wait, such as the job's last task, isn't idle.
  if never_wakes and rested * 2 > life - @stopped_micros { return :dormant }
  :active
}

fn History.activity(self, process: Identity, thread: Thread, names: Table) -> Activity {
  claim result.rank == @rank(process, thread, names)

  life = @processes.get(process) else panic("the history covers every process")
  past = life.threads.get(thread.id) else panic("the history covers every thread")
  past.activity(thread, thread.id == process.pid, life.micros, names)
}

// Picks one of these threads for each routine that they sleep in.
fn lowest_ids(threads: [Thread]) -> Map<Text?, Int> {
  claim are_lowest_ids(result, threads)

  var lowest = Map<Text?, Int>()
  for thread in threads {
    lowest[thread.routine] = min(thread.id, lowest.get(thread.routine) else thread.id)
  }

  lowest
}

// Returns whether each of the process's threads is counted.
//
// An idle thread is only set aside while its process has a thread that says more. If they're all
// idle, then one of them is in the wait that holds the process up. Nothing says which, so each
// routine counts once, however many dormant or ticking threads sleep in it.
fn History.choose(self, process: Process, names: Table) -> List<Bool> {
  claim result.size == process.threads.size
  claim every at, thread in process.threads { result[at] == @counts(process, thread, names) }

  ranks = process.threads.map(thread => @activity(process.identity, thread, names).rank)
  best = ranks.min()
  prove every at, thread in process.threads {
    (ranks[at] == best) == @says_most(process, thread, names)
  }

  if best != Activity.dormant.rank { return ranks.map(rank => rank == best) }

  var tied = List<Thread>()
  for at, thread in process.threads {
    invariant tied == process.threads[..at].filter(other => @says_most(process, other, names))

    if ranks[at] == best { tied.push(thread) }
  }

  picked = lowest_ids(tied)
  List.filled_by(ranks.size, at => {
    thread = process.threads[at]
    ranks[at] == best and picked.get(thread.routine) == thread.id
  })
}

// Returns the idle threads that a counted thread counts for, which include itself. There are none
// unless it was picked to stand for its routine.
pub fn History.represented_by(
  self,
  process: Process,
  thread: Thread,
  names: Table,
) -> List<Thread> {
  claim result == @stands_for(process, thread, names)

  rank = @activity(process.identity, thread, names).rank
  if rank != Activity.dormant.rank { return [] }
  process.threads.filter(other => {
    other.routine == thread.routine and @activity(process.identity, other, names).rank == rank
  })
}

pub data Sorted { counted: List<Thread>, spare: List<Thread> }

pub fn History.sort_threads(self, process: Process, names: Table) -> Sorted {
  claim result.counted == process.threads.filter(thread => @counts(process, thread, names))
  claim result.counted.size + result.spare.size == process.threads.size
  claim if process.threads.size > 0 { result.counted.size > 0 }
  claim every thread in result.spare { not must_be_shown(thread, names) }
  claim every thread in process.threads { result.counted.has(thread) or result.spare.has(thread) }

  is_counted = @choose(process, names)
  proof some_thread_counts(self, process, names)
  var sorted = Sorted { counted: [], spare: [] }
  for at, thread in process.threads {
    if is_counted[at] { sorted.counted.push(thread) } else { sorted.spare.push(thread) }
  }

  sorted
}
