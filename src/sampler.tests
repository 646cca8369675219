// That the real main's samples cover a run and are a fair draw of it, on a simulated machine.
import exec { Script }
import sim
import server/scenarios { main_host, run_command, start_command, write_file }
import ./fake_proc { add_process, add_thread, call_line, info_text }
import ./main { job_pid, mail, with_tool }
import ./scenes { on_child, on_disk, on_futex, on_pipe, on_timer }
import ./waits

with scenarios

test "the profile covers the whole run, whatever the time between samples" {
  with_tool(() => {
    Exec.register("mail", mail)
    run = run_command("run --every {each("20ms", "3s", "1h")} mail")
    expect run.stdout == "" and run.stderr.starts_with("\nElapsed: 10.00s, from ")
    expect run.stderr.contains("100.0%     10.00s  mail\n100.0%     10.00s  └─ [unknown] nap\n")
  })
}

test "the time that samples take to read is the job's too" {
  with_tool(() => {
    sim.set_max_delay(2ms)  // A sample then takes about 10ms.
    Exec.register("mail", mail)
    text = run_command("run --every {each("1ms", "20ms", "1h")} mail").stderr
    expect text.starts_with("\nElapsed: 10.00s, ") or text.starts_with("\nElapsed: 10.01s, ")
    expect text.contains("s  └─ [unknown] nap\n") and not text.contains("not sampled")
  })
}

test "a job that ends before any sample isn't guessed at" {
  with_tool(() => {
    Exec.register("mail", Script {})
    run = run_command("run mail")
    expect run.exit_code == 0 and run.stderr.starts_with("\nElapsed: 0.00s, from 0 samples\n")
  })
}

// A part of a job's life. It runs if the routine is "0", and otherwise sleeps there.
data Phase { routine: Text, length: Duration }

// Profiles a job that goes through these phases, and returns its share of `kind` in permille.
fn share_of(kind: waits.Kind, period: Str, phases: [Phase]) -> Int {
  var text = ""
  with_tool(() => {
    whole = 1us * phases.sum(phase => phase.length.micros())
    Exec.register("mail", Script { steps: [:sleep(whole)] })
    tool = start_command("run --every {period} mail")
    for phase in phases {
      state = if phase.routine == "0" { "R" } else { "S" }
      main_host().edit_disk(disk => add_thread(edit disk, job_pid, job_pid, state, phase.routine))
      _ = tasks.sleep(phase.length)
    }

    expect tool.wait_for_exit(1s) == 0
    text = tool.stderr()
  })

  share_in(text, kind)
}

fn share_in(text: Str, kind: waits.Kind) -> Int {
  line = text.lines().last_where(line => line.ends_with("s  [{kind.name}]")) else return 0
  line.cut('%').0.trim().replace(".", "").to_int() else panic("a line begins with its share")
}

test "a job's start doesn't stand for the rest, however seldom samples are taken" {
  phases = [Phase { routine: "0", length: 30ms }, Phase { routine: on_timer, length: 2970ms }]
  expect 985 <= share_of(:timer, each("20ms", "5s", "1h"), phases) <= 995
}

// Over 500 samples, chance moves a share of a fifth by about 20 permille.
test "samples don't fall into step with a job's rhythm" {
  beat = each(50ms, 100ms, 200ms)
  var phases = List<Phase>()
  for _ in 0..50s / beat {
    phases.push(Phase { routine: on_disk, length: beat / 5 })
    phases.push(Phase { routine: on_timer, length: beat * 4 / 5 })
  }

  expect 120 <= share_of(:disk, "100ms", phases) <= 280
}

// If each sample stood for the time after it, the first phase would average some 520 permille.
// Chance moves the average of 100 runs by about 2.
test "on average, neither the earlier nor the later of two waits is favored" {
  phases = [Phase { routine: on_disk, length: 500ms }, Phase { routine: on_timer, length: 500ms }]
  shares = List.filled_by(100, _ => share_of(:disk, "1s", phases))
  expect 490 <= shares.sum() / shares.size <= 510
}

// What makes the samples of a wait slow: many files or threads in its process, or in a child that
// only lives during it.
table Slow     | routine: Str  | call: Str          | crowded: Int {
  childs_pipe  | on_pipe       | "0 0x3 0x0 0x80"   | job_pid + 1
  childs_poll  | "do_sys_poll" | "7 0x1000 0x1 0x0" | job_pid + 1
  parents_poll | "do_sys_poll" | "7 0x1000 0x1 0x0" | job_pid
  threads      | on_child      | "61 0x0 0x0 0x0"   | job_pid + 1
}

// Each read takes 2ms, which stands for a job with some hundred times as many files. Over
// the 600 samples or more of a run, chance moves a share by about 25 permille.
test "a wait that's slow to identify neither takes time from another nor gives it any" {
  set_time_limit(120s)
  slow = each(Slow.all)
  (count, slow_length, lock_length) = each((40, 35ms, 100ms), (40, 80ms, 55ms), (15, 20ms, 20ms))
  with_tool(() => {
    child = job_pid + 1
    main_host().edit_disk(disk => {
      add_process(edit disk, child, "sleep", parent: job_pid)
      add_thread(edit disk, child, child, "S", on_timer)
      disk.write_file("/proc/{job_pid}/task/{job_pid}/syscall", call_line(slow.call))
      for at in 0..count {
        if slow == :threads {
          add_thread(edit disk, child, child + at / 3, "S", on_timer)
        } else {
          path = "/proc/{slow.crowded}/task/{slow.crowded}/fdinfo/{at}"
          disk.write_file(path, info_text("0100000", inode: 5))
        }
      }
    })

    // A poll that's unknown would be searched for sockets too, and here that seems to cost nothing.
    write_file("sorted", waits.built_in_text.replace("unknown  do_sys_poll", "pipe do_sys_poll"))
    Exec.register("mail", Script { steps: [:sleep(100s)] })
    sim.set_max_delay(1ms)
    tool = start_command("run --table sorted --every 10ms mail")
    began = Clock.monotonic()
    var locked = 0s
    while Clock.monotonic() - began < 100s {
      main_host()
        .edit_disk(disk => add_thread(edit disk, job_pid, job_pid, "S", slow.routine, "{child}"))
      _ = tasks.sleep(slow_length)
      main_host().edit_disk(disk => add_thread(edit disk, job_pid, job_pid, "S", on_futex))
      since = Clock.monotonic()
      _ = tasks.sleep(lock_length)
      locked += Clock.monotonic() - since
    }

    expect tool.wait_for_exit(1s) == 0
    expect (share_in(tool.stderr(), :lock) - locked.ms() / 100).abs() < 100
  })
}

test "allowing for samples that take over a second leaves no time unsampled" {
  with_tool(() => {
    main_host().edit_disk(disk => {
      for id in 1..each(170, 270) { add_thread(edit disk, job_pid, job_pid + id, "S", on_futex) }
    })

    Exec.register("mail", Script { steps: [:sleep(30s)] })
    sim.set_max_delay(1ms)
    text = run_command("run mail").stderr
    expect sample_count(text) < 30 and not text.contains("not sampled")
  })
}

// Ctrl-Z stops the profiler along with the job, and `kill -STOP` may stop the job alone.
data Pause { after_seconds: FewSeconds, seconds: FewSeconds, stops_profiler: Bool }
type FewSeconds = Int where 1 <= it <= 4
type Pauses = List<Pause> where it.size <= 3

// The main thread and a worker wake at each turn. The helper only wakes to be stopped.
fn set_threads(state: Str, turn: Int, helper_routine: Str, pause_count: Int) {
  main_host().edit_disk(disk => {
    add_thread(edit disk, job_pid, job_pid, state, on_timer, sleeps: turn)
    add_thread(edit disk, job_pid, job_pid + 1, state, "wait_woken", sleeps: turn)
    add_thread(edit disk, job_pid, job_pid + 2, state, helper_routine, sleeps: 2 * pause_count)
  })
}

test "however a job is paused, its helper stays spare and its worker counted" (pauses: Pauses) {
  (routine, kind) = each((on_pipe, "pipe"), (on_futex, "lock"))
  with_tool(() => {
    Exec.register("mail", Script { steps: [:sleep(1h)] })
    var turn = 0
    set_threads("S", turn, routine, 0)
    tool = start_command("run --every 200ms mail")
    for at in 0..=pauses.size {
      for _ in 0..10 * (pauses.get(at)?.after_seconds else 4) {
        turn += 1
        set_threads("S", turn, routine, at)
        _ = tasks.sleep(100ms)
      }

      pause = pauses.get(at) else break
      set_threads("T", turn, routine, at)
      if pause.stops_profiler { tool.signal(:stop) }
      _ = tasks.sleep(1s * pause.seconds)
      set_threads("S", turn, routine, at + 1)
      if pause.stops_profiler { tool.signal(:cont) }
    }

    tool.signal(:term)
    expect tool.wait_for_exit(1s) == 143
    text = tool.stderr()
    expect text.contains("mail  (+ 1 spare thread: 1 {kind})\n") and not text.contains("[{kind}]")
    expect text.contains("[unknown] wait_woken")
  })
}

fn sample_count(text: Str) -> Int {
  text.replace(",", "").words().get(3)?.to_int() else panic("the fourth word is the count")
}

test "samples are taken as often as was asked, after some extra ones at the start" {
  with_tool(() => {
    Exec.register("mail", Script { steps: [:sleep(1000s)] })
    expect 1000 <= sample_count(run_command("run --every 1s mail").stderr) <= 1100
  })
}

test "a signal doesn't bring on a sample" {
  with_tool(() => {
    Exec.register("mail", Script { ..mail, ignores_signals: true })
    tool = start_command("run --every 1s mail")
    for _ in 0..500 {
      _ = tasks.sleep(10ms)
      tool.signal(:hup)
    }

    expect tool.wait_for_exit(1m) == 3 and Exec.signals.size == 500
    expect sample_count(tool.stderr()) < 100
  })
}
