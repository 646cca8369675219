import ./sample { Identity }
import ./scenes {
  asleep, asleep_on, on_child, on_disk, on_file_lock, on_futex, on_pipe, on_socket, on_timer,
  process, running, span,
}

// Returns a line such as "sh/cat pipe 50" for each place.
fn lines(samples: [Sample]) -> List<Text> {
  build(samples, waits.built_in()).micros_by_place
    .map((place, micros) => "{place.programs.join("/")} {place.wait.kind.name} {micros}")
    .sorted()
}

fn shell() -> Process { process("sh", [asleep(1, on_child)]) }

test "a wait for a child goes down through each generation" {
  make = process("make", [asleep(2, on_child)], parent: 0)
  compiler = process("cc", [asleep(3, on_disk)], parent: 1)
  expect lines([span(100, [shell(), make, compiler])]) == ["sh/make/cc disk 100"]
}

test "a wait for a child that can't be seen stays with the parent" {
  expect lines([span(100, [shell()])]) == ["sh child 100"]
}

test "a sibling isn't taken for a child" {
  sudo = process("sudo", [asleep(2, on_child)], parent: 0)
  cat = process("cat", [asleep(3, on_pipe)], parent: 0)
  expect lines([span(100, [shell(), sudo, cat])]) == ["sh/cat pipe 50", "sh/sudo child 50"]
}

fn on_childs_pipe(id: Int, routine: Str?) -> Thread {
  Thread { ..asleep(id, routine), is_on_descendants_pipes: true }
}

test "a wait on a descendant's pipe goes to all of the children, if the table has its name" {
  (routine, kept): (Str?, Bool) =
    each((on_pipe, false), ("do_sys_poll", false), ("brand_new_poll", true), (none, true))
  one = process("one", [asleep(2, on_timer)], parent: 0)
  two = process("two", [running(3)], parent: 0)
  expect lines([span(60, [process("sh", [on_childs_pipe(1, routine)]), one, two])])
    == if kept {
      ["sh unknown 20", "sh/one timer 20", "sh/two running 20"]
    } else {
      ["sh/one timer 30", "sh/two running 30"]
    }
}

test "a thread that's idle on a child's pipe is still spare" {
  parent = process("app", [asleep(1, on_timer), on_childs_pipe(2, on_pipe)])
  samples = [span(100, [parent, process("cat", [running(3)], parent: 0)])]
  expect lines(samples) == ["app timer 50", "app/cat running 50"]
  expect build(samples, waits.built_in()).spare_threads().values() == [[Kind.pipe]]
}

test "a parent that does something else shares the time with its child" {
  parent = process("app", [asleep(1, on_child), running(2)])
  child = process("sleep", [asleep(3, on_timer)], parent: 0)
  expect lines([span(100, [parent, child])]) == ["app running 50", "app/sleep timer 50"]
}

test "processes share equally, and then their threads do" {
  one = process("one", [asleep(2, on_pipe)], parent: 0)
  two = process("two", [running(3), asleep(4, on_disk)], parent: 0)
  expect lines([span(100, [shell(), one, two])])
    == ["sh/one pipe 50", "sh/two disk 25", "sh/two running 25"]
}

test "a subshell counts as its shell" {
  subshell = process("sh", [asleep(2, on_child)], parent: 0)
  cat = process("cat", [asleep(3, on_pipe)], parent: 1)
  expect lines([span(100, [shell(), subshell, cat])]) == ["sh/cat pipe 100"]
}

test "a hidden or unfamiliar name is unknown, even in a sleep that's usual for a disk" {
  routine: Str? = each(none, "brand_new_wait")
  thread = Thread { id: 1, state: each(:sleeping, :blocked), routine }
  expect lines([span(100, [process("app", [thread])])]) == ["app unknown 100"]
}

test "samples count by their lengths, even those in which nothing was seen" {
  stopped = process("app", [Thread { id: 1, state: :stopped }])
  samples = [span(10, [stopped]), span(7, []), span(30, [stopped])]
  expect lines(samples) == [" unknown 7", "app stopped 40"]
}

test "any number of idle threads leaves the profile as it was" (pool: u8, lengths: List<u16>) {
  real_wait = each(on_disk, on_pipe, on_timer, on_child, "wait_woken")
  idle = List.filled_by(pool, at => asleep(100 + at, if at % 2 == 0 { on_futex } else { on_timer }))
  child = process("cat", [running(2)], parent: 0)
  alone = process("app", [asleep(1, real_wait)])
  crowded = Process { ..alone, threads: alone.threads + idle }
  expect lines(lengths.map(micros => span(Int(micros) + 1, [crowded, child])))
    == lines(lengths.map(micros => span(Int(micros) + 1, [alone, child])))
}

// What a thread does for a whole run.
table Habit | routine: Text? | wakes: Bool | is_idle: Bool {
  parks     | on_futex       | false       | true
  ticks     | on_futex       | true        | true
  listens   | on_pipe        | false       | true
  naps      | on_timer       | false       | true
  hides     | none           | false       | true
  reads     | on_pipe        | true        | false
  paces     | on_timer       | true        | false
  saves     | on_disk        | true        | false
}

type Habits = List<Habit> where it.size <= 8

fn run_of(habits: [Habit]) -> List<Sample> {
  List.filled_by(20, at => {
    threads = List.filled_by(habits.size, id => {
      asleep(id, habits[id].routine, switches: if habits[id].wakes { at } else { 0 })
    })

    span(1000, [process("app", threads)])
  })
}

test "whatever the other threads do, a crowd of idle ones is as one" (others: Habits, more: u8) {
  idle = each(Habit.all.filter(habit => habit.is_idle))
  habits = [each(Habit.all)] + others + [idle]
  expect lines(run_of(habits + List.filled(more % 32, idle))) == lines(run_of(habits))
}

// With another ID for the process, its first thread is no longer the main one.
test "a parked main thread is judged as a parked helper is" (others: Habits) {
  as_main = run_of([each(Habit.parks, Habit.ticks)] + others)
  as_helper = as_main.map(interval => {
    app = interval.processes[0]
    span(interval.micros, [Process { ..app, identity: Identity { ..app.identity, pid: 99 } }])
  })

  expect lines(as_main) == lines(as_helper)
}

// A pause comes before one of the samples. The job may be seen to be stopped, for a time that can
// be far longer than the rest of its life, and the profiler may be told of the pause.
data Pause { before: Turn, stopped_millis: u8?, is_reported: Bool }
type Turn = Int where 1 <= it < 20

fn with_pause(samples: [Sample], pause: Pause) -> List<Sample> {
  var paused = copy samples
  for edit interval in paused[pause.before..] {
    if pause.is_reported { interval.pauses += 1 }
    if pause.is_reported or pause.stopped_millis is not none {
      for edit thread in interval.processes[0].threads { thread.switches += 2 }
    }
  }

  millis = pause.stopped_millis else return paused
  threads = samples[0].processes[0].threads.map(thread => Thread { id: thread.id, state: :stopped })
  paused.insert(pause.before, span(1000 * (Int(millis) + 1), [process("app", threads)]))
  paused
}

test "a pause of any length leaves each thread's share as it was" (others: Habits, pause: Pause) {
  samples = run_of([each(Habit.all)] + others)
  expect lines(with_pause(samples, pause)).filter(line => not line.contains("stopped"))
    == lines(samples)
}

// Java runs the program on a second thread, which the main one joins, and has helpers that tick.
test "a runtime's helpers don't drown out a worker's one long wait" {
  samples = List.filled_by(100, at => {
    helpers = List.filled_by(4, id => asleep(3 + id, on_futex, switches: at))
    span(10, [process("java", [asleep(1, on_futex), asleep(2, on_pipe)] + helpers)])
  })

  expect lines(samples) == ["java lock 500", "java pipe 500"]
}

test "a main thread that polls for its worker doesn't hide the worker's wait" {
  (sleeps, expected): (Int, List<Text>) =
    each((1, ["app lock 600", "app timer 600"]), (60, ["app timer 1200"]))
  samples = List.filled_by(120, at => {
    worker = asleep(2, on_timer, switches: at * sleeps / 120)
    span(10, [process("app", [asleep(1, on_futex, switches: at / 4), worker])])
  })

  expect lines(samples) == expected
}

// Each process has one thread, and a parent among those before it.
data Drawn { parent: u8, waits_for_child: Bool }

test "in any tree, the time goes equally to all but the parents that wait" (drawn: List<Drawn>) {
  var processes: List<Process> = [shell()]
  for next in drawn {
    pid = processes.size + 1
    thread = asleep(pid, if next.waits_for_child { on_child } else { on_disk })
    processes.push(process("p{pid}", [thread], parent: Int(next.parent) % processes.size))
  }

  var expected = Set.of(processes.map(seen => seen.identity.name))
  for child in processes {
    parent = processes[child.parent else continue]
    if parent.threads[0].routine == on_child { _ = expected.swap_remove(parent.identity.name) }
  }

  credited = build([span(expected.size * 7, processes)], waits.built_in()).micros_by_place
  expect Set.of(credited.filter_map((place, _) => copy place.programs.last())) == expected
  expect credited.values() == List.filled(expected.size, 7)
}

const mail: Text = "192.0.2.7:25"

test "a sleep's kind and target follow from its line in the table, and what it was seen to be on" {
  (routine, seen, kind, is_shown): (Str?, Target?, Kind, Bool) = each(
    (on_socket, :sockets([mail]), :network, true),
    (on_socket, none, :unknown, false),
    (on_socket, :used_file("/list"), :unknown, false),
    ("do_select", :sockets_or_else([mail]), :unknown, true),
    ("on_the_wire", :sockets([mail]), :network, true),
    ("on_the_wire", :sockets_or_else([mail]), :network, false),
    ("on_the_wire", none, :network, false),
    (on_timer, :sockets([mail]), :timer, false),
    (on_file_lock, :locked_file("/list"), :lock, true),
    ("rwsem_down_write_slowpath", :used_file("/list"), :lock, false),
    (on_disk, :used_file("/list"), :disk, true),
    (on_disk, :locked_file("/list"), :disk, false),
    ("brand_new_wait", :sockets([mail]), :unknown, false),
    ("brand_new_wait", :sockets_or_else([mail]), :unknown, false),
    (none, :sockets([mail]), :unknown, false),
  )
  target = if is_shown { seen } else { none }
  names = waits.parse(waits.built_in_text + "network on_the_wire")
  measured = build([span(100, [process("app", [asleep_on(1, routine, seen)])])], names)
  expect measured.micros_by_place.keys()
    == [Place { programs: ["app"], wait: Wait { kind, routine, target } }]
}

test "a spare thread on a socket is noted as the network, and has no time" {
  samples = [span(100, [process("app", [running(1), asleep_on(2, on_socket, :sockets([mail]))])])]
  expect lines(samples) == ["app running 100"]
  expect build(samples, waits.built_in()).spare_threads().values() == [[Kind.network]]
}

// One of a thread's sightings, in a parent that has a child.
data Sighting { routine: u8, target: Target?, wakes: Bool, is_on_descendants_pipes: Bool }
type Sightings = List<[Sighting; 3]> where it.size <= 12

fn times_by_routine(samples: [Sample]) -> Map<(List<Text>, Text?), Int> {
  var times = Map<(List<Text>, Text?), Int>()
  for place, micros in build(samples, waits.built_in()).micros_by_place {
    times.get_or_insert((place.programs, place.wait.routine), 0) += micros
  }

  times
}

test "what threads are on changes neither which are spare nor what goes to a child" (
  run: Sightings,
) {
  routines = [on_socket, "do_sys_poll", on_disk, on_file_lock, on_futex, on_child]
  samples = List.filled_by(run.size, at => {
    threads = List.filled_by(3, id => {
      seen = run[at][id]
      Thread {
        ..asleep_on(id, routines[seen.routine % 6], seen.target),
        switches: if seen.wakes { at } else { 0 },
        is_on_descendants_pipes: seen.is_on_descendants_pipes,
      }
    })

    span(1000, [process("app", threads), process("cat", [running(9)], parent: 0)])
  })

  var unseen = copy samples
  for edit interval in unseen {
    for edit thread in interval.processes[0].threads { thread.target = none }
  }

  expect times_by_routine(samples) == times_by_routine(unseen)
}
