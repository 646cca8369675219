// Divides each sample's time among the threads that were seen in it, and adds up the parts.
import ./sample { Process, Sample, Thread }
import ./shares
import ./waits { Kind, Table }

pub data Wait { kind: Kind, routine: Text? = none }

// What some time was spent on. `programs` leads from the command down to the program that waited,
// and is empty for time when nothing could be seen.
pub data Place { programs: List<Text>, wait: Wait }

pub type Profile { pub readonly micros_by_place: Map<Place, Size> }

pub spec fn Profile.total(self) -> Int { @micros_by_place.values().sum() }

fn wait_of(thread: Thread, names: Table) -> Wait {
  // A sleep is only given a kind by its name's line in the table.
  claim if thread.state is :sleeping | :blocked and result.kind != :unknown {
    thread.routine is some(name) and names.lists(name) and result.kind == names.look_up(name).kind
  }

  match thread.state {
    :running => Wait { kind: :running }
    :stopped => Wait { kind: :stopped }
    :sleeping | :blocked => Wait {
      kind: names.look_up(thread.routine).kind,
      routine: thread.routine,
    }
  }
}

// A subshell, or a worker that was forked, has its parent's name, and counts as the same program.
fn programs_down_to(processes: [Process], position: Size) -> List<Text> {
  var programs = List<Text>(), next: Size? = position
  while next is some(at) {
    programs.push(processes[at].identity.name)
    next = processes[at].parent
  }

  programs.dedup()
  programs.reversed()
}

// Returns the waits for which the process at `position` answers itself.
fn own_waits(processes: [Process], position: Size, take seen: List<Wait>) -> List<Wait> {
  // A wait for a child is left to the children if any is observed, and every other wait is kept.
  claim if processes.any(process => process.parent == position) {
    result == (old seen).filter(wait => wait.kind != :child)
  } else {
    result == old seen
  }

  if not seen.any(wait => wait.kind == :child) { return seen }
  if not processes.any(process => process.parent == position) { return seen }
  seen.filter(wait => wait.kind != :child)
}

// A process that takes a part of a sample's time.
data Taker { programs: List<Text>, waits: List<Wait> } where waits.size > 0

fn takers(processes: [Process], names: Table) -> List<Taker> {
  claim result.size > 0

  var found = List<Taker>()
  for at, process in processes {
    waits = own_waits(processes, at, process.threads.map(thread => wait_of(thread, names)))
    if waits.size > 0 {
      found.push(Taker { programs: programs_down_to(processes, at), waits })
    }
  }

  if found.is_empty() {
    found.push(Taker { programs: [], waits: [Wait { kind: :unknown }] })
  }

  found
}

fn Profile.credit(edit self, taker: Taker, micros: Size) {
  claim @total() == (old self).total() + micros

  parts = shares.split_evenly(micros, taker.waits.size)
  for at, part in parts {
    invariant @total() == (old self).total() + parts[..at].sum()

    place = Place { programs: copy taker.programs, wait: taker.waits[at] }
    @micros_by_place.get_or_insert(place, 0) += part
  }
}

// Processes share equally whatever their numbers of threads, so one can't drown out the others.
fn Profile.add(edit self, interval: Sample, names: Table) {
  claim @total() == (old self).total() + interval.micros

  found = takers(interval.processes, names)
  parts = shares.split_evenly(interval.micros, found.size)
  for at, part in parts {
    invariant @total() == (old self).total() + parts[..at].sum()

    @credit(found[at], part)
  }
}

pub fn build(samples: [Sample], names: Table) -> Profile {
  // Each sampled interval is divided exactly once.
  claim result.total() == samples.sum(interval => interval.micros)

  var profile = Profile { micros_by_place: Map() }
  for at, interval in samples {
    invariant profile.total() == samples[..at].sum(done => done.micros)

    profile.add(interval, names)
  }

  profile
}
