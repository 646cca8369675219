// Proves that what's due to a place is within the bounds in promises.stet.
part of profile

proof fn all_due_is_bounded(samples: [Sample], history: History, names: Table, place: Place) {
  require history.is_of(samples, names)
  claim least_time(samples, names, place)
    <= samples.sum(interval => due(interval, history, names, place))
    <= most_time(samples, names, place)

  prove every interval in samples {
    scene = Scene { interval, samples, names }
    scene.least_due(place) <= due(interval, history, names, place) <= scene.most_due(place)
  } by {
    due_is_at_least(Scene { interval, samples, names }, history, place)
    due_is_at_most(Scene { interval, samples, names }, history, place)
  }
}

proof fn due_is_at_most(scene: Scene, history: History, place: Place) {
  require history.is_of(scene.samples, scene.names)
  claim due(scene.interval, history, scene.names, place) <= scene.most_due(place)

  Scene { interval, names, .. } = scene
  processes = interval.processes
  takers = takers_before(processes, processes.size, history, names)
  if processes.size > 0 {
    someone_takes(processes, history, names)
    shares.even_shares_add_up(interval.micros, takers.size, takers.size)
    prove every turn in 0..takers.size {
      given = due_from_taker(interval, turn, history, names, place)
      given <= shares.even_share(interval.micros, takers.size, turn)
        and (given == 0 or scene.most_due(place) == interval.micros)
    } by {
      at = takers[turn]
      waits = answers_for(processes, at, history, names)
      micros = shares.even_share(interval.micros, takers.size, turn)
      answers_are_candidates(scene, history, at)
      bounds_of_due_from(lineage(processes, at), waits, micros, place)
    }

    sum_le(
      range_list(0, takers.size),
      turn => due_from_taker(interval, turn, history, names, place),
      turn => shares.even_share(interval.micros, takers.size, turn),
    )
  }
}

proof fn due_is_at_least(scene: Scene, history: History, place: Place) {
  require history.is_of(scene.samples, scene.names)
  claim due(scene.interval, history, scene.names, place) >= scene.least_due(place)

  Scene { interval, names, .. } = scene
  processes = interval.processes
  due_is_never_negative(interval, history, names, place)
  if processes.size == 0 {
    // With no process, the whole sample is a gap.
    gap_is_due(scene, history, place)
  } else if range_list(0, processes.size).find_where(at => scene.has_real_wait(at, place))
      is some(at) {
    process = processes[at]
    prove scene.has_real_wait(at, place)
    prove every thread in process.threads {
      if spare.is_real(process, thread, names) { history.counts(process, thread, names) }
    } by {
      spare.real_threads_count(history, process, thread, names)
    }

    prove every thread in process.threads {
      if spare.is_real(process, thread, names) {
        wait_shown(process, thread, history, names) == wait_seen(thread, names)
      }
    }

    answer_gets_its_share(scene, history, at, place)
  }
}

proof fn gap_is_due(scene: Scene, history: History, place: Place) {
  require scene.interval.processes.size == 0
  claim due(scene.interval, history, scene.names, place) == scene.due_from_gap(place)
}

proof fn someone_takes(processes: Tree, history: History, names: Table) {
  require processes.size > 0
  claim takers_before(processes, processes.size, history, names).size > 0

  last = processes.size - 1
  spare.some_thread_counts(history, processes[last], names)

  // Children come after their parents, so the last process has none to leave its time to.
  prove not has_child(processes, last)
}

proof fn answers_are_candidates(scene: Scene, history: History, at: Int) {
  require history.is_of(scene.samples, scene.names), 0 <= at < scene.interval.processes.size
  claim answers_for(scene.interval.processes, at, history, scene.names).size
    <= scene.candidates(at).size
  claim every wait in answers_for(scene.interval.processes, at, history, scene.names) {
    any thread in scene.candidates(at) { scene.could_show(at, thread, wait) }
  }

  Scene { interval, samples, names } = scene
  process = interval.processes[at]
  if any thread in process.threads { spare.is_real(process, thread, names) } {
    spare.idle_threads_give_way(history, samples, process, names)
  }

  prove every thread in process.threads {
    if history.counts(process, thread, names) { not scene.gives_way(process, thread) }
  }

  counted = process.threads.filter(thread => history.counts(process, thread, names))
  waits = answers_for(interval.processes, at, history, names)
  prove waits.size == counted.count(thread => not scene.waits_for_seen_child(at, thread))
  prove waits.size == process.threads.count(
    thread => history.counts(process, thread, names) and not scene.waits_for_seen_child(at, thread)
  )
  fewer_pass(
    process.threads,
    thread => history.counts(process, thread, names) and not scene.waits_for_seen_child(at, thread),
    thread => not scene.waits_for_seen_child(at, thread) and not scene.gives_way(process, thread),
  )
  prove every thread in counted {
    scene.waits_for_seen_child(at, thread) or scene.candidates(at).has(thread)
  }

  prove every thread in counted {
    scene.could_show(at, thread, wait_shown(process, thread, history, names))
  } by {
    shown_wait_was_seen(scene, history, at, thread)
  }
}

proof fn shown_wait_was_seen(scene: Scene, history: History, at: Int, thread: Thread) {
  require 0 <= at < scene.interval.processes.size
  claim scene.could_show(
    at,
    thread,
    wait_shown(scene.interval.processes[at], thread, history, scene.names),
  )
}

proof fn kept_waits_are_answered(scene: Scene, history: History, at: Int, thread: Thread) {
  require 0 <= at < scene.interval.processes.size
  require scene.interval.processes[at].threads.has(thread)
  require history.counts(scene.interval.processes[at], thread, scene.names)
  claim scene.waits_for_seen_child(at, thread)
    or answers_for(scene.interval.processes, at, history, scene.names)
      .has(wait_shown(scene.interval.processes[at], thread, history, scene.names))
}

proof fn answer_gets_its_share(scene: Scene, history: History, at: Int, place: Place) {
  require history.is_of(scene.samples, scene.names), 0 <= at < scene.interval.processes.size
  require place.programs == lineage(scene.interval.processes, at)
  require answers_for(scene.interval.processes, at, history, scene.names).has(place.wait)
  claim due(scene.interval, history, scene.names, place) >= scene.candidates_share(at)

  Scene { interval, names, .. } = scene
  processes = interval.processes
  takers = takers_before(processes, processes.size, history, names)
  waits = answers_for(processes, at, history, names)
  takers_are_sharers(scene, history)
  answers_are_candidates(scene, history, at)
  prove range_list(0, processes.size)[at] == at
  prove takers.has(at)

  if takers.find(at) is some(found) {
    micros = shares.even_share(interval.micros, takers.size, found)
    turns = range_list(0, takers.size)
    bounds_of_due_from(lineage(processes, at), waits, micros, place)
    term_is_within_sum(turns, found, turn => due_from_taker(interval, turn, history, names, place))
    more_among_fewer(interval.micros, scene.sharers(), interval.micros, takers.size)
    more_among_fewer(
      interval.micros / scene.sharers(),
      scene.candidates(at).size,
      micros,
      waits.size,
    )
  }
}

proof fn takers_are_sharers(scene: Scene, history: History) {
  require history.is_of(scene.samples, scene.names)
  claim takers_before(
    scene.interval.processes, scene.interval.processes.size, history, scene.names,
  ).size <= scene.sharers()

  processes = scene.interval.processes
  prove every at in range_list(0, processes.size) {
    answers_for(processes, at, history, scene.names).size <= scene.candidates(at).size
  } by {
    answers_are_candidates(scene, history, at)
  }

  fewer_pass(
    range_list(0, processes.size),
    at => answers_for(processes, at, history, scene.names).size > 0,
    at => scene.candidates(at).size > 0,
  )
}

proof fn bounds_of_due_from(programs: [Text], waits: [Wait], micros: Int, place: Place) {
  require micros >= 0, waits.size > 0
  claim if place.programs == programs and waits.has(place.wait) {
    micros / waits.size <= due_from(programs, waits, micros, place) <= micros
  } else {
    due_from(programs, waits, micros, place) == 0
  }

  turns = range_list(0, waits.size)
  shares.even_shares_add_up(micros, waits.size, waits.size)

  // No turn gives this place more than that turn's even share.
  sum_le(
    turns,
    turn => due_for_wait(programs, waits, micros, turn, place),
    turn => shares.even_share(micros, waits.size, turn),
  )
  if waits.find(place.wait) is some(found) {
    term_is_within_sum(turns, found, turn => due_for_wait(programs, waits, micros, turn, place))
  }
}

proof fn due_is_never_negative(interval: Sample, history: History, names: Table, place: Place) {
  claim every turn: Int { due_from_taker(interval, turn, history, names, place) >= 0 }
  claim due(interval, history, names, place) >= 0
}

proof fn term_is_within_sum(turns: [Int], at: Int, term: fn(Int) -> Int) {
  require 0 <= at < turns.size, every turn in turns { term(turn) >= 0 }
  claim term(turns[at]) <= turns.sum(term)
}

proof fn fewer_pass<T: Exact>(items: [T], strict: fn(T) -> Bool, lax: fn(T) -> Bool) {
  require every item in items { lax(item) or not strict(item) }
  claim items.filter(strict).size <= items.count(lax)
}

proof fn more_among_fewer(less: Int, many: Int, more: Int, few: Int) {
  require 0 <= less <= more, 0 < few <= many
  claim 0 <= less / many <= more / few
}
