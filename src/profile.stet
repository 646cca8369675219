// Divides each sample's time among the threads that were seen in it, and adds up the parts.
part proofs/profile, proofs/promises, proofs/bounds

import ./sample { Process, Sample, Thread, Tree }
import ./shares
import ./spare { History }
import ./targets { Target }
import ./waits { Kind, Table }

pub data Wait { kind: Kind, routine: Text? = none, target: Target? = none }

// What some time was spent on. `programs` leads from the command down to the program that waited,
// and is empty for time when nothing could be seen.
pub data Place { programs: List<Text>, wait: Wait }

// The threads of one process that were set aside together, with a kind of wait for each.
data SpareGroup { programs: List<Text>, kinds: List<Kind> }

pub type Profile {
  pub readonly micros_by_place: Map<Place, Size> = Map(),
  micros_by_spare_group: Map<SpareGroup, Size> = Map(),
}

pub spec fn Profile.total(self) -> Int { @micros_by_place.values().sum() }
pub spec fn Profile.time_at(self, place: Place) -> Int { @micros_by_place.get(place) else 0 }

// The kind of a sleep that's on this target, if the table lists its name as `listed`. It's none
// if the target has no place there.
table kind_with(listed: Kind, target: Target) -> Kind? {
  :unknown or :network | :sockets(_)         => :network
  :unknown             | :sockets_or_else(_) => :unknown
  :lock                | :locked_file(_)     => :lock
  :disk                | :used_file(_)       => :disk
  _                    | _                   => none
}

fn wait_of(thread: Thread, names: Table) -> Wait {
  // A sleep is only given a kind or a target if its name has a line in the table. The kind is that
  // line's, unless the line says unknown and the thread was seen to be on only network sockets.
  claim if thread.state is :sleeping | :blocked
      and (result.kind != :unknown or result.target is not none) {
    thread.routine is some(name)
      and names.lists(name)
      and (result.kind == names.look_up(name).kind
        or (names.look_up(name).kind == :unknown
          and result.kind == :network
          and thread.target is some(:sockets(_))))
  }

  // A wait has no target but the one that was seen.
  claim result.target is none or result.target == thread.target
  claim result == wait_seen(thread, names)

  match thread.state {
    :running => Wait { kind: :running }
    :stopped => Wait { kind: :stopped }
    :sleeping | :blocked => {
      is_listed = thread.routine is some(name) and names.lists(name)
      listed = names.look_up(thread.routine).kind
      if is_listed and thread.target is some(target) and kind_with(listed, target) is some(kind) {
        return Wait { kind, routine: thread.routine, target }
      }

      Wait { kind: listed, routine: thread.routine }
    }
  }
}

fn Wait.peers(self) -> [Text] {
  if @target is some(:sockets(peers) | :sockets_or_else(peers)) { peers } else { [] }
}

// Nothing says which of the idle threads that one counts for matters, so its wait names the peers
// of all that have its kind.
fn counted_wait(process: Process, thread: Thread, history: History, names: Table) -> Wait {
  claim result == wait_shown(process, thread, history, names)

  own = wait_of(thread, names)
  group = history.represented_by(process, thread, names)
  waits = group.map(other => wait_of(other, names))
  prove waits == history.stands_for(process, thread, names).map(other => wait_seen(other, names))

  peers = waits.filter(wait => wait.kind == own.kind).flat_map(wait => copy wait.peers())
  prove peers == all_peers(history.stands_for(process, thread, names), own.kind, names)

  if peers.is_empty() { return own }
  Wait {
    ..own,
    target: if own.kind == :network { :sockets(peers) } else { :sockets_or_else(peers) },
  }
}

// A subshell, or a worker that was forked, has its parent's name, and counts as the same program.
fn programs_down_to(processes: Tree, position: Size) -> List<Text> {
  claim result == lineage(processes, position)

  var programs = List<Text>(), next: Size? = position
  while next is some(at) {
    invariant lineage(processes, position)
      == if next is some(above) {
        extended_lineage(lineage(processes, above), programs.reversed())
      } else {
        programs.reversed()
      }

    name = processes[at].identity.name
    if programs.last() != name { programs.push(name) }
    next = processes[at].parent
  }

  programs.reversed()
}

fn waits_for_child(thread: Thread, names: Table) -> Bool {
  claim result == is_for_child(thread, names)

  if wait_of(thread, names).kind == :child { return true }

  // A name that's hidden or unfamiliar stays unknown, whatever else was seen of the sleep.
  name = thread.routine else return false
  thread.state == :sleeping and thread.is_on_descendants_pipes and names.lists(name)
}

// Returns the waits of these threads for which the process at `position` answers itself.
fn own_waits(
  processes: [Process],
  position: Size,
  threads: [Thread],
  history: History,
  names: Table,
) -> List<Wait> {
  require position < processes.size

  // A wait for a child is left to the children if any is observed, and every other wait is kept.
  claim result
    == waits_kept(processes[position], threads, has_child(processes, position), history, names)

  leaves_some = threads.any(thread => waits_for_child(thread, names))
    and processes.any(process => process.parent == position)
  own = threads.filter(thread => not (leaves_some and waits_for_child(thread, names)))
  own.map(thread => counted_wait(processes[position], thread, history, names))
}

// A process that takes a part of a sample's time.
data Taker { programs: List<Text>, waits: List<Wait> } where waits.size > 0

// How one sample's threads are accounted for.
data Roll { takers: List<Taker>, spare_groups: List<SpareGroup> } where takers.size > 0

fn call_roll(processes: Tree, history: History, names: Table) -> Roll {
  claim if processes.is_empty() {
    result.takers == [Taker { programs: [], waits: [Wait { kind: :unknown }] }]
  } else {
    are_takers(result.takers, processes, processes.size, history, names)
  }

  var takers = List<Taker>(), spare_groups = List<SpareGroup>()
  for at, process in processes {
    invariant are_takers(takers, processes, at, history, names)

    // The last process has no child to leave its time to.
    invariant if at == processes.size > 0 { takers.size > 0 }

    threads = history.sort_threads(process, names)
    if threads.spare.size > 0 {
      kinds = threads.spare.map(thread => wait_of(thread, names).kind).sorted_by(kind => Int(kind))
      spare_groups.push(SpareGroup { programs: programs_down_to(processes, at), kinds })
    }

    waits = own_waits(processes, at, threads.counted, history, names)
    if waits.size > 0 {
      takers.push(Taker { programs: programs_down_to(processes, at), waits })
    }
  }

  if takers.is_empty() {
    takers.push(Taker { programs: [], waits: [Wait { kind: :unknown }] })
  }

  Roll { takers, spare_groups }
}

fn Profile.credit(edit self, taker: Taker, micros: Size) {
  claim @total() == (old self).total() + micros
  claim every place: Place {
    @time_at(place)
      == (old self).time_at(place) + due_from(taker.programs, taker.waits, micros, place)
  }

  parts = shares.split_evenly(micros, taker.waits.size)
  for at, part in parts {
    invariant @total() == (old self).total() + parts[..at].sum()
    invariant every other: Place {
      @time_at(other)
        == (old self).time_at(other) + range_list(0, at)
          .sum(done => due_for_wait(taker.programs, taker.waits, micros, done, other))
    }

    place = Place { programs: copy taker.programs, wait: taker.waits[at] }
    @micros_by_place.get_or_insert(place, 0) += part
  }
}

// Processes share equally whatever their numbers of threads, so one can't drown out the others.
fn Profile.add(edit self, interval: Sample, history: History, names: Table) {
  claim @total() == (old self).total() + interval.micros
  claim every place: Place {
    @time_at(place) == (old self).time_at(place) + due(interval, history, names, place)
  }

  roll = call_roll(interval.processes, history, names)
  for group in roll.spare_groups {
    @micros_by_spare_group.get_or_insert(group, 0) += interval.micros
  }

  parts = shares.split_evenly(interval.micros, roll.takers.size)
  for at, part in parts {
    invariant every place: Place {
      @time_at(place)
        == (old self).time_at(place)
          + range_list(0, at).sum(turn => due_from_taker(interval, turn, history, names, place))
    }

    prove every place: Place {
      due_from(roll.takers[at].programs, roll.takers[at].waits, part, place)
        == due_from_taker(interval, at, history, names, place)
    }

    @credit(roll.takers[at], part)
  }
}

pub fn build(samples: [Sample], names: Table) -> Profile {
  // Each sampled interval is divided exactly once.
  claim result.total() == samples.sum(interval => interval.micros)

  // Each place gets just what's due to it from each sample.
  claim every place: Place {
    result.time_at(place)
      == samples.sum(interval => due(interval, History.of(samples, names), names, place))
  }

  // No real wait is lost. No time goes to a wait that wasn't seen, to a parent's wait for a child
  // that was, or to an idle thread beside a real one.
  claim every place: Place {
    least_time(samples, names, place) <= result.time_at(place) <= most_time(samples, names, place)
  }

  history = History.of(samples, names)
  prove every place: Place {
    time = samples.sum(interval => due(interval, history, names, place))
    least_time(samples, names, place) <= time <= most_time(samples, names, place)
  } by {
    all_due_is_bounded(samples, history, names, place)
  }

  var profile = Profile {}
  for interval in samples { profile.add(interval, history, names) }

  profile
}

// Returns a kind of wait for each spare thread of each program. A program's spare threads come and
// go, so this is the group that was set aside for longest.
pub fn Profile.spare_threads(self) -> Map<List<Text>, List<Kind>> {
  shortest_first = @micros_by_spare_group.entry_list().sorted_by(entry => entry.value)
  var usual = Map<List<Text>, List<Kind>>()
  for entry in shortest_first { usual[entry.key.programs] = entry.key.kinds }
  usual
}
