// Says where each sample's time is due.
part of profile

// The processes that have a wait to answer for share a sample's time equally, and each one's waits
// share its part. If there are none, it all goes to the place that has no programs.
pub spec fn due(interval: Sample, history: History, names: Table, place: Place) -> Int {
  count = takers_before(interval.processes, interval.processes.size, history, names).size
  range_list(0, max(count, 1)).sum(turn => due_from_taker(interval, turn, history, names, place))
}

spec fn wait_seen(thread: Thread, names: Table) -> Wait {
  if thread.state is :running { return Wait { kind: :running } }
  if thread.state is :stopped { return Wait { kind: :stopped } }
  Wait {
    kind: kind_seen(thread, names),
    routine: thread.routine,
    target: if shows_target(thread, names) { thread.target } else { none },
  }
}

spec fn is_named(thread: Thread, names: Table) -> Bool {
  thread.routine is some(name) and names.lists(name)
}

// A sleep that the table lists as unknown is the network if it's on only network sockets.
spec fn kind_seen(thread: Thread, names: Table) -> Kind {
  listed = names.kind_of(thread.routine)
  is_on_sockets = thread.target is some(:sockets(_))
  if is_named(thread, names) and listed == :unknown and is_on_sockets { :network } else { listed }
}

// Each sort of target belongs under one kind of wait.
spec fn shows_target(thread: Thread, names: Table) -> Bool {
  kind = kind_seen(thread, names)
  is_named(thread, names) and match thread.target {
    some(:sockets(_)) => kind == :network
    some(:sockets_or_else(_)) => kind == :unknown
    some(:locked_file(_)) => kind == :lock
    some(:used_file(_)) => kind == :disk
    none => false
  }
}

// The table says that this is a wait for a child, or it's a sleep on descendants' pipes whose name
// the table has.
spec fn is_for_child(thread: Thread, names: Table) -> Bool {
  wait_seen(thread, names).kind == :child
    or (thread.state is :sleeping and thread.is_on_descendants_pipes and is_named(thread, names))
}

// The programs from the command down to the process at `at`.
spec fn lineage(processes: [Process], at: Int) -> [Text] {
  decreases at
  claim if 0 <= at < processes.size { result.last() == processes[at].identity.name }

  process = processes.get(at) else return []
  name = process.identity.name
  if process.parent is some(above) and above < at {
    extended_lineage(lineage(processes, above), [name])
  } else {
    [name]
  }
}

// A process with its parent's name adds nothing to the path.
spec fn extended_lineage(above: [Text], below: [Text]) -> [Text] {
  if below.size > 0 and above.last() == below[0] { above + below[1..] } else { above + below }
}

spec fn has_child(processes: [Process], at: Int) -> Bool {
  processes.any(process => process.parent is some(above) and above == at)
}

// The waits of a process's counted threads, apart from those for a child that can be seen.
spec fn answers_for(processes: [Process], at: Int, history: History, names: Table) -> [Wait] {
  process = processes.get(at) else return []
  counted = process.threads.filter(thread => history.counts(process, thread, names))
  waits_kept(process, counted, has_child(processes, at), history, names)
}

spec fn waits_kept(
  process: Process,
  threads: [Thread],
  is_parent: Bool,
  history: History,
  names: Table,
) -> [Wait] {
  kept = threads.filter(thread => not (is_parent and is_for_child(thread, names)))
  kept.map(thread => wait_shown(process, thread, history, names))
}

spec fn wait_shown(process: Process, thread: Thread, history: History, names: Table) -> Wait {
  seen = wait_seen(thread, names)
  peers = all_peers(history.stands_for(process, thread, names), seen.kind, names)
  if not (0 < peers.size <= Size.max_items()) { return seen }
  Wait {
    ..seen,
    target: if seen.kind == :network { :sockets(peers) } else { :sockets_or_else(peers) },
  }
}

// No server that one of these threads waits for goes unnamed, and no other is blamed.
spec fn all_peers(threads: [Thread], kind: Kind, names: Table) -> [Text] {
  claim every peer: Text {
    result.has(peer) == any thread in threads { is_on_peer(thread, kind, peer, names) }
  }

  alike = threads.map(thread => wait_seen(thread, names)).filter(wait => wait.kind == kind)
  alike.flat_map(wait => copy wait.peers())
}

spec fn is_on_peer(thread: Thread, kind: Kind, peer: Text, names: Table) -> Bool {
  seen = wait_seen(thread, names)
  seen.kind == kind and seen.peers().has(peer)
}

// The positions, below `end`, of the processes that have a wait to answer for.
spec fn takers_before(processes: [Process], end: Int, history: History, names: Table) -> [Int] {
  range_list(0, end).filter(at => answers_for(processes, at, history, names).size > 0)
}

spec fn are_takers(
  takers: [Taker],
  processes: [Process],
  end: Int,
  history: History,
  names: Table,
) -> Bool {
  positions = takers_before(processes, end, history, names)
  takers.size == positions.size and every turn, at in positions {
    takers[turn].programs == lineage(processes, at)
      and takers[turn].waits == answers_for(processes, at, history, names)
  }
}

spec fn due_for_wait(programs: [Text], waits: [Wait], micros: Int, turn: Int, place: Place) -> Int {
  if place.programs == programs and waits.get(turn) == place.wait {
    shares.even_share(micros, waits.size, turn)
  } else {
    0
  }
}

spec fn due_from(programs: [Text], waits: [Wait], micros: Int, place: Place) -> Int {
  range_list(0, waits.size).sum(turn => due_for_wait(programs, waits, micros, turn, place))
}

spec fn due_from_taker(
  interval: Sample,
  turn: Int,
  history: History,
  names: Table,
  place: Place,
) -> Int {
  processes = interval.processes
  takers = takers_before(processes, processes.size, history, names)
  at = takers.get(turn) else return due_from([], [Wait { kind: :unknown }], interval.micros, place)
  micros = shares.even_share(interval.micros, takers.size, turn)
  due_from(lineage(processes, at), answers_for(processes, at, history, names), micros, place)
}
