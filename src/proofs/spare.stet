// Says which threads have to be counted and which have to be set aside, and proves that they are.
part of spare

// Work, and waits for a disk, a child or a file lock.
pub spec fn must_be_shown(thread: Thread, names: Table) -> Bool {
  entry = names.look_up(thread.routine)
  thread.state != :sleeping or (entry.kind is :disk | :child | :lock and not entry.is_parking)
}

spec fn sleeps_parked(thread: Thread, names: Table) -> Bool {
  thread.state is :sleeping and names.look_up(thread.routine).is_parking
}

// This thread is plainly doing the job, or waiting for it.
pub spec fn is_real(process: Process, thread: Thread, names: Table) -> Bool {
  must_be_shown(thread, names)
    or (thread.id == process.identity.pid and not sleeps_parked(thread, names))
}

// This thread is parked, as it was for nine tenths of the time that it was seen and not stopped.
pub spec fn is_idle(samples: [Sample], identity: Identity, thread: Thread, names: Table) -> Bool {
  id = thread.id
  sleeps_parked(thread, names)
    and was_seen(samples, identity, id)
    and time_parked(samples, identity, id, names) * 10 >= time_seen(samples, identity, id) * 9
}

// Whether `sort_threads` counts this thread, and doesn't set it aside.
pub spec fn History.counts(self, process: Process, thread: Thread, names: Table) -> Bool {
  @says_most(process, thread, names) and not @repeats_another(process, thread, names)
}

spec fn History.says_most(self, process: Process, thread: Thread, names: Table) -> Bool {
  rank = @rank(process.identity, thread, names)
  every other in process.threads { rank <= @rank(process.identity, other, names) }
}

spec fn History.repeats_another(self, process: Process, thread: Thread, names: Table) -> Bool {
  rank = @rank(process.identity, thread, names)
  rank == Activity.dormant.rank and any other in process.threads {
    @rank(process.identity, other, names) == rank
      and other.routine == thread.routine
      and other.id < thread.id
  }
}

pub spec fn History.stands_for(self, process: Process, thread: Thread, names: Table) -> [Thread] {
  claim if is_real(process, thread, names) { result.size == 0 }
  claim every other in result {
    process.threads.has(other) and other.routine == thread.routine
  }

  rank = @rank(process.identity, thread, names)
  if rank != Activity.dormant.rank { return [] }
  process.threads.filter(other => {
    other.routine == thread.routine and @rank(process.identity, other, names) == rank
  })
}

spec fn are_lowest_ids(lowest: Map<Text?, Int>, threads: [Thread]) -> Bool {
  (every thread in threads { lowest.get(thread.routine) is some(id) and id <= thread.id })
    and every routine: Text? {
      if lowest.get(routine) is some(id) {
        any thread in threads { thread.routine == routine and thread.id == id }
      }
    }
}

pub proof fn real_threads_count(history: History, process: Process, thread: Thread, names: Table) {
  require is_real(process, thread, names)
  claim history.counts(process, thread, names)
}

pub proof fn some_thread_counts(history: History, process: Process, names: Table) {
  claim any thread in process.threads { history.counts(process, thread, names) }

  tied = process.threads.filter(thread => history.says_most(process, thread, names))
  prove any thread in process.threads { history.says_most(process, thread, names) }
  prove tied.min_by(thread => thread.id) is some(first) and history.counts(process, first, names)
}

pub proof fn idle_threads_give_way(
  history: History,
  samples: [Sample],
  process: Process,
  names: Table,
) {
  require history.is_of(samples, names)
  require any thread in process.threads { is_real(process, thread, names) }
  claim every thread in process.threads {
    if is_idle(samples, process.identity, thread, names) {
      not history.counts(process, thread, names)
    }
  }
}

// What the samples say of one thread.

spec fn has_id(threads: [Thread], id: Int) -> Bool { threads.any(thread => thread.id == id) }

spec fn shows(processes: [Process], identity: Identity, id: Int) -> Bool {
  processes.any(process => process.identity == identity and has_id(process.threads, id))
}

spec fn was_seen(samples: [Sample], identity: Identity, id: Int) -> Bool {
  samples.any(interval => shows(interval.processes, identity, id))
}

// The time for which a thread is stopped says nothing about it.
spec fn seen_for(threads: [Thread], micros: Int, id: Int) -> Int {
  threads.sum(thread => if thread.id == id and thread.state != :stopped { micros } else { 0 })
}

spec fn seen_in(processes: [Process], micros: Int, identity: Identity, id: Int) -> Int {
  processes.sum(process => if process.identity == identity {
    seen_for(process.threads, micros, id)
  } else {
    0
  })
}

spec fn time_seen(samples: [Sample], identity: Identity, id: Int) -> Int {
  samples.sum(interval => seen_in(interval.processes, interval.micros, identity, id))
}

spec fn parked_for(threads: [Thread], micros: Int, id: Int, names: Table) -> Int {
  if threads.any(thread => thread.id == id and sleeps_parked(thread, names)) { micros } else { 0 }
}

spec fn parked_in(
  processes: [Process],
  micros: Int,
  identity: Identity,
  id: Int,
  names: Table,
) -> Int {
  processes.sum(process => if process.identity == identity {
    parked_for(process.threads, micros, id, names)
  } else {
    0
  })
}

spec fn time_parked(samples: [Sample], identity: Identity, id: Int, names: Table) -> Int {
  samples.sum(interval => parked_in(interval.processes, interval.micros, identity, id, names))
}

// What a history says of it.

spec fn ProcessHistory.seen(self, id: Int) -> Int { @threads.get(id)?.seen_micros else 0 }
spec fn ProcessHistory.parked(self, id: Int) -> Int { @threads.get(id)?.parked_micros else 0 }

spec fn History.knows(self, identity: Identity, id: Int) -> Bool {
  @processes.get(identity) is some(life) and life.threads.has(id)
}

spec fn History.seen(self, identity: Identity, id: Int) -> Int {
  if @processes.get(identity) is some(life) { life.seen(id) } else { 0 }
}

spec fn History.parked(self, identity: Identity, id: Int) -> Int {
  if @processes.get(identity) is some(life) { life.parked(id) } else { 0 }
}

spec fn History.rank(self, identity: Identity, thread: Thread, names: Table) -> Int {
  life = @processes.get(identity) else return 0
  past = life.threads.get(thread.id) else return 0
  past.activity(thread, thread.id == identity.pid, life.micros, names).rank
}

// This history is `earlier`, and then `micros` of these processes.
spec fn History.follows(
  self,
  earlier: History,
  processes: [Process],
  micros: Int,
  names: Table,
) -> Bool {
  every identity: Identity, id: Int {
    @knows(identity, id) == (earlier.knows(identity, id) or shows(processes, identity, id))
      and @seen(identity, id)
        <= earlier.seen(identity, id) + seen_in(processes, micros, identity, id)
      and @parked(identity, id)
        >= earlier.parked(identity, id) + parked_in(processes, micros, identity, id, names)
  }
}

// This history makes no thread look older, or less often parked, than these samples show.
pub spec fn History.is_of(self, samples: [Sample], names: Table) -> Bool {
  every identity: Identity, id: Int {
    @knows(identity, id) == was_seen(samples, identity, id)
      and @seen(identity, id) <= time_seen(samples, identity, id)
      and @parked(identity, id) >= time_parked(samples, identity, id, names)
  }
}
