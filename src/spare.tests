import ./scenes {
  asleep, on_child, on_disk, on_file_lock, on_futex, on_pipe, on_timer, process, running, span,
}

// Samples one process 100 times, and returns the threads that are spare in the sample `moment`.
fn spare_at(moment: Int, threads_at: fn(Int) -> List<Thread>) -> List<Int> {
  names = waits.built_in()
  samples = List.filled_by(100, at => span(10, [process("app", threads_at(at))]))
  sorted = History.of(samples, names).sort_threads(samples[moment].processes[0], names)
  sorted.spare.map(thread => thread.id)
}

// A thread that wakes between every two samples.
fn waking(id: Int, routine: Str, at: Int) -> Thread { asleep(id, routine, switches: at) }

test "a thread that never wakes is spare" {
  routine: Str? = each(on_futex, on_pipe, on_timer, "do_epoll_wait", none)
  expect spare_at(50, at => [waking(1, on_timer, at), asleep(2, routine)]) == [2]
}

test "a thread that wakes between samples isn't spare, though it's always seen in one place" {
  routine = each(on_pipe, on_timer, "wait_woken")
  expect spare_at(50, at => [running(1), waking(2, routine, at)]).is_empty()
}

test "a thread that's stuck on a disk, a file lock or a child is never spare" {
  routine = each(on_disk, on_file_lock, on_child)
  expect spare_at(50, at => [waking(1, on_timer, at), asleep(2, routine)]).is_empty()
}

test "a thread in a sleep that can't be interrupted is never spare" {
  expect spare_at(50, _ => [running(1), Thread { id: 2, state: :blocked }]).is_empty()
}

test "a main thread's one long wait is the real one" {
  routine = each(on_pipe, on_timer, "wait_woken")
  expect spare_at(50, _ => [asleep(1, routine), asleep(2, on_futex), asleep(3, on_timer)]) == [2, 3]
}

test "a main thread that only waits for a worker gives way to it" {
  expect spare_at(50, _ => [asleep(1, on_futex), asleep(2, on_pipe), asleep(3, on_futex)]) == [1, 3]
}

test "a main thread that keeps waking is spare if it's parked for nine tenths of its life" {
  (busy_for, expected): (Int, List<Int>) = each((0, [1]), (10, [1]), (11, []))
  spare = spare_at(50, at => {
    [if at < busy_for { running(1) } else { waking(1, on_futex, at) }, waking(2, on_timer, at)]
  })

  expect spare == expected
}

test "if every thread is parked, they're all counted" {
  expect spare_at(50, _ => [asleep(1, on_futex), asleep(2, on_futex)]).is_empty()
}

test "a helper that only wakes for housekeeping is spare" {
  expect spare_at(50, at => [waking(1, on_pipe, at), waking(2, on_futex, at)]) == [2]
}

test "a worker that pauses in a parking place doesn't give way to a thread that never wakes" {
  spare = spare_at(50, at => {
    [asleep(1, on_futex), waking(2, on_futex, at), asleep(3, on_pipe), asleep(4, on_futex)]
  })

  expect spare == [1, 4]
}

test "a spare thread may be busy for a tenth of the time, and is counted while it is" {
  (busy_for, moment, expected): (Int, Int, List<Int>) =
    each((10, 50, [2]), (10, 5, []), (11, 50, []))
  routine = each(on_futex, on_timer)
  spare = spare_at(moment, at => {
    [running(1), if at < busy_for { waking(2, on_pipe, at) } else { asleep(2, routine) }]
  })

  expect spare == expected
}

test "a thread that's started for one short wait isn't spare" {
  expect spare_at(each(50, 95), at => [running(1), asleep(2 + at / 10, on_pipe)]).is_empty()
}

test "a late thread's one sleep has to fill over half of its process's life" {
  (born, expected): (Int, List<Int>) = each((49, [2]), (50, []))
  spare =
    spare_at(90, at => if at < born { [running(1)] } else { [running(1), asleep(2, on_pipe)] })
  expect spare == expected
}

test "a sleep that's seen in two routines isn't one unbroken sleep" {
  expect spare_at(each(25, 75), at => [
    running(1),
    asleep(2, if at < 50 { on_pipe } else { on_timer }),
  ]).is_empty()
}

test "a pool that's started late is spare" {
  (born, routine) = each((30, on_futex), (80, on_futex), (30, on_timer))
  spare =
    spare_at(90, at => if at < born { [running(1)] } else { [running(1), asleep(2, routine)] })
  expect spare == [2]
}

test "a pool that's closed before its process ends is spare" {
  expect spare_at(30, at => [waking(1, on_timer, at), asleep(2 + at / 25, on_futex)]) == [3]
}

test "a process doesn't inherit the history of an earlier one with its ID" {
  names = waits.built_in()
  earlier = process("app", [running(1), asleep(2, on_futex)])
  later = Process { ..earlier, identity: Identity { ..earlier.identity, start_time: 9 } }
  busy = Process { ..later, threads: [running(1), running(2)] }
  history = History.of([span(1000, [earlier]), span(10, [later]), span(10, [busy])], names)
  expect history.sort_threads(later, names).spare.is_empty()
}

test "a thread that only wakes to be stopped is spare" {
  spare = spare_at(each(10, 90), at => {
    if 30 <= at < 70 {
      return [Thread { id: 1, state: :stopped }, Thread { id: 2, state: :stopped }]
    }

    [running(1), asleep(2, on_pipe, switches: if at < 30 { 0 } else { 2 })]
  })

  expect spare == [2]
}

test "a long stop is no part of the life that an idle thread's sleep has to fill" {
  spare = spare_at(90, at => {
    if at < 60 {
      return [Thread { id: 1, state: :stopped }, Thread { id: 2, state: :stopped }]
    }

    [asleep(1, on_timer), asleep(2, on_pipe)]
  })

  expect spare == [2]
}

test "a thread that keeps waking from a timer is still working after the profiler's pause" {
  names = waits.built_in()
  samples = List.filled_by(100, at => {
    app = process("app", [asleep(1, "do_select"), waking(2, on_timer, at / 2)])
    Sample { micros: 10, processes: [app], pauses: if at < 3 { 0 } else { 1 } }
  })

  expect History.of(samples, names).sort_threads(samples[50].processes[0], names).spare.is_empty()
}

test "a sleep may resume in another routine after a pause, but a worker is still a worker" {
  spare = spare_at(each(10, 90), at => {
    threads = [
      running(1),
      asleep(2, if at < 50 { on_timer } else { "do_nanosleep" }),
      asleep(3, on_pipe, switches: at / 25),
    ]

    threads.map(thread => if at == 50 {
      Thread { id: thread.id, state: :stopped }
    } else {
      copy thread
    })
  })

  expect spare == [2]
}

test "a routine that the table gives to the network is as idle as an unknown one" {
  names = waits.parse("{each("network", "unknown")} wait_woken")
  samples = List.filled_by(100, at => {
    span(10, [process("app", [running(1), asleep(2, "wait_woken"), waking(3, "wait_woken", at)])])
  })

  sorted = History.of(samples, names).sort_threads(samples[50].processes[0], names)
  expect sorted.spare.map(thread => thread.id) == [2]
}
