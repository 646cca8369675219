// The least and the most time that a place may get, judged from the samples alone.
part of profile

pub spec fn least_time(samples: [Sample], names: Table, place: Place) -> Int {
  samples.sum(interval => Scene { interval, samples, names }.least_due(place))
}

pub spec fn most_time(samples: [Sample], names: Table, place: Place) -> Int {
  samples.sum(interval => Scene { interval, samples, names }.most_due(place))
}

// One sample of a run.
spec data Scene { interval: Sample, samples: [Sample], names: Table }

// A real wait gets a candidate's share, however many idle threads and waiting parents there are.
spec fn Scene.least_due(self, place: Place) -> Int {
  count = @interval.processes.size
  if count == 0 { return @due_from_gap(place) }
  at = range_list(0, count).find_where(at => @has_real_wait(at, place)) else return 0
  @candidates_share(at)
}

// Only a candidate gets any time.
spec fn Scene.most_due(self, place: Place) -> Int {
  count = @interval.processes.size
  if count == 0 { return @due_from_gap(place) }
  is_seen = any at in 0..count {
    place.programs == lineage(@interval.processes, at)
      and any thread in @candidates(at) { @could_show(at, thread, place.wait) }
  }

  if is_seen { @interval.micros } else { 0 }
}

// A thread shows the wait that it was seen in. Only its target may differ, if it isn't a real
// thread, and then only by naming peers of its process's waits of the same routine and kind.
spec fn Scene.could_show(self, at: Int, thread: Thread, wait: Wait) -> Bool {
  process = @interval.processes.get(at) else return false
  seen = wait_seen(thread, @names)
  wait == seen
    or (not spare.is_real(process, thread, @names)
      and wait.kind == seen.kind
      and wait.routine == seen.routine
      and wait.peers().size > 0
      and every peer in wait.peers() {
        any other in process.threads {
          other.routine == thread.routine and is_on_peer(other, wait.kind, peer, @names)
        }
      })
}

spec fn Scene.due_from_gap(self, place: Place) -> Int {
  is_unsampled = place.programs.size == 0 and place.wait == Wait { kind: :unknown }
  if is_unsampled { @interval.micros } else { 0 }
}

// The threads of the process at `at`, less those that wait for a child that can be seen, and the
// idle ones beside a real one.
spec fn Scene.candidates(self, at: Int) -> [Thread] {
  process = @interval.processes.get(at) else return []
  process.threads.filter(
    thread => not @waits_for_seen_child(at, thread) and not @gives_way(process, thread)
  )
}

spec fn Scene.waits_for_seen_child(self, at: Int, thread: Thread) -> Bool {
  is_for_child(thread, @names) and has_child(@interval.processes, at)
}

spec fn Scene.gives_way(self, process: Process, thread: Thread) -> Bool {
  spare.is_idle(@samples, process.identity, thread, @names)
    and any other in process.threads { spare.is_real(process, other, @names) }
}

// What one of a process's candidates gets, if every candidate in the sample is counted.
spec fn Scene.candidates_share(self, at: Int) -> Int {
  @interval.micros / max(@sharers(), 1) / max(@candidates(at).size, 1)
}

spec fn Scene.sharers(self) -> Int {
  range_list(0, @interval.processes.size).count(at => @candidates(at).size > 0)
}

spec fn Scene.has_real_wait(self, at: Int, place: Place) -> Bool {
  process = @interval.processes.get(at) else return false
  any thread in process.threads {
    spare.is_real(process, thread, @names)
      and not @waits_for_seen_child(at, thread)
      and @is_at(at, thread, place)
  }
}

spec fn Scene.is_at(self, at: Int, thread: Thread, place: Place) -> Bool {
  place.programs == lineage(@interval.processes, at) and place.wait == wait_seen(thread, @names)
}

// No program is hidden: unless it leaves its time to a child, one of its waits gets a share.
pub proof fn every_process_shows(
  interval: Sample,
  samples: [Sample],
  history: History,
  names: Table,
  at: Size,
) {
  require history.is_of(samples, names), at < interval.processes.size
  claim any thread in interval.processes[at].threads {
    scene = Scene { interval, samples, names }
    wait = wait_shown(interval.processes[at], thread, history, names)
    scene.waits_for_seen_child(at, thread)
      or (scene.could_show(at, thread, wait) and every place: Place {
        if place.programs == lineage(interval.processes, at) and place.wait == wait {
          due(interval, history, names, place) >= scene.candidates_share(at)
        }
      })
  }

  scene = Scene { interval, samples, names }
  process = interval.processes[at]
  spare.some_thread_counts(history, process, names)
  if process.threads.first_where(thread => history.counts(process, thread, names)) is some(thread) {
    shown_wait_was_seen(scene, history, at, thread)
    prove every place: Place {
      if place.programs == lineage(interval.processes, at)
          and place.wait == wait_shown(process, thread, history, names)
          and not scene.waits_for_seen_child(at, thread) {
        due(interval, history, names, place) >= scene.candidates_share(at)
      }
    } by {
      // A thread that isn't set aside answers for its process, and every answer gets a share.
      kept_waits_are_answered(scene, history, at, thread)
      answer_gets_its_share(scene, history, at, place)
    }
  }
}

// Whatever a thread is seen to be on, it keeps its routine, and its wait goes to a child or
// doesn't. Its kind depends only on whether that's network sockets alone, and never on a target's
// name.
pub proof fn targets_move_no_time(thread: Thread, other: Target?, names: Table) {
  spec renamed = Thread { ..thread, target: other }
  claim wait_seen(renamed, names).routine == wait_seen(thread, names).routine
  claim is_for_child(renamed, names) == is_for_child(thread, names)
  claim if (other is some(:sockets(_))) == (thread.target is some(:sockets(_))) {
    wait_seen(renamed, names).kind == wait_seen(thread, names).kind
  }
}
