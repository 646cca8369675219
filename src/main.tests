// These tests run the real main on a simulated machine.
import exec { Script }
import server/scenarios {
  CommandResult, main_host, read_file, read_file_bytes, run_command, start_command, write_file,
}
import sim
import tasks
import ./fake_proc { add_process, add_thread, call_line, info_text }
import ./scenes { on_child, on_disk, on_futex, on_pipe, on_timer }

with scenarios

// The simulated machine gives these IDs to its first command's children.
const witness_pid = 4_000_001
const job_pid = 4_000_002

const mail = Script { steps: [:sleep(10s)], code: 3 }

// In the machine's /proc, the job sleeps in a routine called nap. Calls take no time, so that
// the elapsed time is exact even if the job ends while a sample is being read.
fn with_tool(scene: fn()) {
  sim.set_max_delay(0ms)
  scenarios.run(main, autostart: false, () => {
    write_file("/proc/thread-self/wchan", "0")
    write_file("/proc/thread-self/children", "")
    Exec.register("/usr/bin/env", Script { steps: [:stdout("\n"), :read_to_end] })
    main_host().edit_disk(disk => {
      add_process(edit disk, witness_pid, "sh", parent: 1)
      add_process(edit disk, job_pid, "mail", parent: 1)
      add_thread(edit disk, job_pid, job_pid, "S", "nap")
    })

    scene()
  })
}

// Returns what has been started, apart from the witness.
fn commands() -> List<List<Text>> { Exec.calls.filter(call => not call.has("/bin/sh")) }

test "the built-in table is printed" {
  with_tool(() => {
    expect run_command("table") == CommandResult { stdout: waits.built_in_text }
  })
}

test "the command runs once with its own options, and its exit code is kept" {
  with_tool(() => {
    Exec.register("mail", mail)
    expect run_command("run mail --help -x").exit_code == 3
    expect commands() == [["mail", "--help", "-x"]]
  })
}

test "all but a terminal's signals are passed on each time, and the job decides when to end" {
  with_tool(() => {
    Exec.register("mail", Script { ..mail, ignores_signals: true })
    (kind, passed_on): (unix.SignalKind, List<unix.SignalKind>) = each(
      (:term, [:term, :term]),
      (:hup, [:hup, :hup]),
      (:usr1, [:usr1, :usr1]),
      (:int, []),
      (:quit, []),
    )
    tool = start_command("run mail")
    for _ in 0..2 {
      _ = tasks.sleep(1s)
      tool.signal(kind)
    }

    expect tool.wait_for_exit(1m) == 3 and Exec.signals == passed_on and commands().size == 1
    expect tool.stderr().contains("100.0%     10.00s  mail\n")
  })
}

test "a job that a signal ends has its profile so far, and a shell's exit code" {
  with_tool(() => {
    Exec.register("mail", mail)
    (kind, code): (unix.SignalKind, Int) = each((:term, 143), (:hup, 129))
    tool = start_command("run --every 1h mail")
    _ = tasks.sleep(4s)
    tool.signal(kind)
    expect tool.wait_for_exit(1s) == code and tool.stderr().contains("100.0%      4.25s  mail\n")
  })
}

// A signal comes some time after the one before. The witness reports one that's sent to the group,
// up to 200ms before or after the profiler gets it.
data Sent { kind: Watched, to_group: Bool, gap: Millis, lag: Millis }
type Watched = term | hup
type Millis = Int where 0 <= it <= 400
type Sendings = List<Sent> where it.size <= 6

fn Watched.signal(self) -> unix.SignalKind {
  if self == :term { :term } else { :hup }
}

test "a signal is passed on in time if it's the profiler's alone, and never if it's the group's" (
  sent: Sendings,
) {
  var times = List<Duration>(), reports = List<(Duration, Watched)>()
  for next in sent {
    time = (times.last() else 1s) + 2ms * next.gap
    times.push(time)
    if next.to_group { reports.push((time + 1ms * next.lag - 200ms, next.kind)) }
  }

  var steps: List<exec.ScriptStep> = [:stdout("\n")], reached = 0s
  for (time, kind) in reports.sorted_by(report => report.0) {
    steps.extend([:sleep(time - reached), :stdout("{kind.name[..1]}\n")])
    reached = time
  }

  with_tool(() => {
    Exec.register_once("/usr/bin/env", Script { steps: steps + [:read_to_end] })
    Exec.register("mail", Script { ..mail, ignores_signals: true })
    tool = start_command("run --every 1s mail")
    for at, next in sent {
      _ = tasks.sleep(times[at] - (times.get(at - 1) else 0s))
      tool.signal(next.kind.signal())
    }

    _ = tasks.sleep(500ms)
    for kind in Watched.all {
      var alone = List<Duration>(), to_group = List<Duration>()
      for at, next in sent {
        if next.kind != kind { continue }
        if next.to_group { to_group.push(times[at]) } else { alone.push(times[at]) }
      }

      apart = alone.filter(time => not to_group.any(other => other - 500ms < time < other + 500ms))
      expect apart.size <= Exec.signals.count(of => of == kind.signal()) <= alone.size
    }

    expect tool.wait_for_exit(1m) == 3
  })
}

test "a signal is still passed on if the witness can't be started, or has gone" {
  with_tool(() => {
    script = each(Script { runnable: false }, Script { code: 1 }, Script { steps: [:stdout("\n")] })
    for program in ["/usr/bin/env", "/bin/sh"] { Exec.register_once(program, script) }
    Exec.register("mail", mail)
    tool = start_command("run mail")
    _ = tasks.sleep(1s)
    tool.signal(:term)
    expect tool.wait_for_exit(500ms) == 143
  })
}

test "a signal that comes before the job is passed on, though the witness saw it" {
  with_tool(() => {
    steps: List<exec.ScriptStep> = [:sleep(20ms), :stdout("\n"), :sleep(1ms), :stdout("t\n")]
    Exec.register_once("/usr/bin/env", Script { steps: steps + [:read_to_end] })
    Exec.register("mail", mail)
    tool = start_command("run mail")
    _ = tasks.sleep(10ms)
    tool.signal(:term)
    expect tool.wait_for_exit(500ms) == 143
  })
}

test "a command that can't be started has a shell's exit code, and no profile" {
  with_tool(() => {
    Exec.only_scripts = true
    Exec.register("notes", Script { runnable: false })
    expect run_command("run mail")
      == CommandResult { exit_code: 127, stderr: "waiting: mail: command not found\n" }
    expect run_command("run notes") == CommandResult {
      exit_code: 126,
      stderr: "waiting: notes: not a program, or a script without #!\n",
    }
  })
}

test "a wrong command line runs nothing" {
  with_tool(() => {
    expect run_command(
      each("", "run", "table mail", "run --nonsense mail", "run --every 0s mail")
    ).exit_code == 2
    expect Exec.calls.is_empty()
  })
}

test "the profile covers the whole run, whatever the time between samples" {
  with_tool(() => {
    Exec.register("mail", mail)
    run = run_command("run --every {each("20ms", "3s", "1h")} mail")
    expect run.stdout == "" and run.stderr.starts_with("\nElapsed: 10.00s, from ")
    expect run.stderr.contains("100.0%     10.00s  mail\n100.0%     10.00s  └─ [unknown] nap\n")
  })
}

test "the time that samples take to read is the job's too" {
  with_tool(() => {
    sim.set_max_delay(2ms)  // A sample then takes about 10ms.
    Exec.register("mail", mail)
    text = run_command("run --every {each("1ms", "20ms", "1h")} mail").stderr
    expect text.starts_with("\nElapsed: 10.00s, ") or text.starts_with("\nElapsed: 10.01s, ")
    expect text.contains("s  └─ [unknown] nap\n") and not text.contains("not sampled")
  })
}

test "a job that ends before any sample isn't guessed at" {
  with_tool(() => {
    Exec.register("mail", Script {})
    run = run_command("run mail")
    expect run.exit_code == 0 and run.stderr.starts_with("\nElapsed: 0.00s, from 0 samples\n")
  })
}

// A part of a job's life. It runs if the routine is "0", and otherwise sleeps there.
data Phase { routine: Text, length: Duration }

// Profiles a job that goes through these phases, and returns its share of `kind` in permille.
fn share_of(kind: waits.Kind, period: Str, phases: [Phase]) -> Int {
  var text = ""
  with_tool(() => {
    whole = 1us * phases.sum(phase => phase.length.micros())
    Exec.register("mail", Script { steps: [:sleep(whole)] })
    tool = start_command("run --every {period} mail")
    for phase in phases {
      state = if phase.routine == "0" { "R" } else { "S" }
      main_host().edit_disk(disk => add_thread(edit disk, job_pid, job_pid, state, phase.routine))
      _ = tasks.sleep(phase.length)
    }

    expect tool.wait_for_exit(1s) == 0
    text = tool.stderr()
  })

  share_in(text, kind)
}

fn share_in(text: Str, kind: waits.Kind) -> Int {
  line = text.lines().last_where(line => line.ends_with("s  [{kind.name}]")) else return 0
  line.cut('%').0.trim().replace(".", "").to_int() else panic("a line begins with its share")
}

test "a job's start doesn't stand for the rest, however seldom samples are taken" {
  phases = [Phase { routine: "0", length: 30ms }, Phase { routine: on_timer, length: 2970ms }]
  expect 985 <= share_of(:timer, each("20ms", "5s", "1h"), phases) <= 995
}

// Over 500 samples, chance moves a share of a fifth by about 20 permille.
test "samples don't fall into step with a job's rhythm" {
  beat = each(50ms, 100ms, 200ms)
  var phases = List<Phase>()
  for _ in 0..50s / beat {
    phases.push(Phase { routine: on_disk, length: beat / 5 })
    phases.push(Phase { routine: on_timer, length: beat * 4 / 5 })
  }

  expect 120 <= share_of(:disk, "100ms", phases) <= 280
}

// If each sample stood for the time after it, the first phase would average some 520 permille.
// Chance moves the average of 100 runs by about 2.
test "on average, neither the earlier nor the later of two waits is favored" {
  phases = [Phase { routine: on_disk, length: 500ms }, Phase { routine: on_timer, length: 500ms }]
  shares = List.filled_by(100, _ => share_of(:disk, "1s", phases))
  expect 490 <= shares.sum() / shares.size <= 510
}

// What makes the samples of a wait slow: many files or threads in its process, or in a child that
// only lives during it.
table Slow     | routine: Str  | call: Str          | crowded: Int {
  childs_pipe  | on_pipe       | "0 0x3 0x0 0x80"   | job_pid + 1
  childs_poll  | "do_sys_poll" | "7 0x1000 0x1 0x0" | job_pid + 1
  parents_poll | "do_sys_poll" | "7 0x1000 0x1 0x0" | job_pid
  threads      | on_child      | "61 0x0 0x0 0x0"   | job_pid + 1
}

// Each read takes 2ms, which stands for a job with some hundred times as many files. Over
// the 600 samples or more of a run, chance moves a share by about 25 permille.
test "a wait that's slow to identify neither takes time from another nor gives it any" {
  set_time_limit(120s)
  slow = each(Slow.all)
  (count, slow_length, lock_length) = each((40, 35ms, 100ms), (40, 80ms, 55ms), (15, 20ms, 20ms))
  with_tool(() => {
    child = job_pid + 1
    main_host().edit_disk(disk => {
      add_process(edit disk, child, "sleep", parent: job_pid)
      add_thread(edit disk, child, child, "S", on_timer)
      disk.write_file("/proc/{job_pid}/task/{job_pid}/syscall", call_line(slow.call))
      for at in 0..count {
        if slow == :threads {
          add_thread(edit disk, child, child + at / 3, "S", on_timer)
        } else {
          path = "/proc/{slow.crowded}/task/{slow.crowded}/fdinfo/{at}"
          disk.write_file(path, info_text("0100000", inode: 5))
        }
      }
    })

    // A poll that's unknown would be searched for sockets too, and here that seems to cost nothing.
    write_file("sorted", waits.built_in_text.replace("unknown  do_sys_poll", "pipe do_sys_poll"))
    Exec.register("mail", Script { steps: [:sleep(100s)] })
    sim.set_max_delay(1ms)
    tool = start_command("run --table sorted --every 10ms mail")
    began = Clock.monotonic()
    var locked = 0s
    while Clock.monotonic() - began < 100s {
      main_host()
        .edit_disk(disk => add_thread(edit disk, job_pid, job_pid, "S", slow.routine, "{child}"))
      _ = tasks.sleep(slow_length)
      main_host().edit_disk(disk => add_thread(edit disk, job_pid, job_pid, "S", on_futex))
      since = Clock.monotonic()
      _ = tasks.sleep(lock_length)
      locked += Clock.monotonic() - since
    }

    expect tool.wait_for_exit(1s) == 0
    expect (share_in(tool.stderr(), :lock) - locked.ms() / 100).abs() < 100
  })
}

test "allowing for samples that take over a second leaves no time unsampled" {
  with_tool(() => {
    main_host().edit_disk(disk => {
      for id in 1..each(170, 270) { add_thread(edit disk, job_pid, job_pid + id, "S", on_futex) }
    })

    Exec.register("mail", Script { steps: [:sleep(30s)] })
    sim.set_max_delay(1ms)
    text = run_command("run mail").stderr
    expect sample_count(text) < 30 and not text.contains("not sampled")
  })
}

// Ctrl-Z stops the profiler along with the job, and `kill -STOP` may stop the job alone.
data Pause { after_seconds: FewSeconds, seconds: FewSeconds, stops_profiler: Bool }
type FewSeconds = Int where 1 <= it <= 4
type Pauses = List<Pause> where it.size <= 3

// The main thread and a worker wake at each turn. The helper only wakes to be stopped.
fn set_threads(state: Str, turn: Int, helper_routine: Str, pause_count: Int) {
  main_host().edit_disk(disk => {
    add_thread(edit disk, job_pid, job_pid, state, on_timer, sleeps: turn)
    add_thread(edit disk, job_pid, job_pid + 1, state, "wait_woken", sleeps: turn)
    add_thread(edit disk, job_pid, job_pid + 2, state, helper_routine, sleeps: 2 * pause_count)
  })
}

test "however a job is paused, its helper stays spare and its worker counted" (pauses: Pauses) {
  (routine, kind) = each((on_pipe, "pipe"), (on_futex, "lock"))
  with_tool(() => {
    Exec.register("mail", Script { steps: [:sleep(1h)] })
    var turn = 0
    set_threads("S", turn, routine, 0)
    tool = start_command("run --every 200ms mail")
    for at in 0..=pauses.size {
      for _ in 0..10 * (pauses.get(at)?.after_seconds else 4) {
        turn += 1
        set_threads("S", turn, routine, at)
        _ = tasks.sleep(100ms)
      }

      pause = pauses.get(at) else break
      set_threads("T", turn, routine, at)
      if pause.stops_profiler { tool.signal(:stop) }
      _ = tasks.sleep(1s * pause.seconds)
      set_threads("S", turn, routine, at + 1)
      if pause.stops_profiler { tool.signal(:cont) }
    }

    tool.signal(:term)
    expect tool.wait_for_exit(1s) == 143
    text = tool.stderr()
    expect text.contains("mail  (+ 1 spare thread: 1 {kind})\n") and not text.contains("[{kind}]")
    expect text.contains("[unknown] wait_woken")
  })
}

fn sample_count(text: Str) -> Int {
  text.replace(",", "").words().get(3)?.to_int() else panic("the fourth word is the count")
}

test "samples are taken as often as was asked, after some extra ones at the start" {
  with_tool(() => {
    Exec.register("mail", Script { steps: [:sleep(1000s)] })
    expect 1000 <= sample_count(run_command("run --every 1s mail").stderr) <= 1100
  })
}

test "a signal doesn't bring on a sample" {
  with_tool(() => {
    Exec.register("mail", Script { ..mail, ignores_signals: true })
    tool = start_command("run --every 1s mail")
    for _ in 0..500 {
      _ = tasks.sleep(10ms)
      tool.signal(:hup)
    }

    expect tool.wait_for_exit(1m) == 3 and Exec.signals.size == 500
    expect sample_count(tool.stderr()) < 100
  })
}

test "samples that fail are reported, and the job still finishes" {
  with_tool(() => {
    Exec.register("mail", mail)
    write_file("/proc/{job_pid}/stat", "nonsense")
    run = run_command("run mail")
    expect run.exit_code == 3
    expect run.stderr.starts_with("waiting: some time wasn't sampled: a stat file in /proc isn't")
    expect run.stderr.contains("100.0%     10.00s  (not sampled)\n")
  })
}

test "a system that can't be sampled is refused before the job starts" {
  with_tool(() => {
    main_host().edit_disk(disk => disk.denied.push("/proc/thread-self/wchan"))
    run = run_command("run mail")
    expect run.exit_code == 2 and run.stderr.contains("can't be sampled") and Exec.calls.is_empty()
  })
}

test "an edited table sorts a name that was unknown" {
  with_tool(() => {
    Exec.register("mail", mail)
    write_file("mine", waits.built_in_text + "timer nap  # a short one\n")
    expect run_command("run --table mine mail").stderr.contains("└─ [timer] nap (a short one)\n")
  })
}

test "a table that can't be used is refused before the job starts" {
  with_tool(() => {
    write_file("mine", "timer nap\ndisk nap\n")
    (options, message) = each(
      ("-t mine", "mine: line 2: this routine is already listed"),
      ("-t lost", "\"lost\": no such file or folder"),
      ("-t mine -o ./mine", "the profile would be saved over the table"),
    )

    expect run_command("run {options} mail")
      == CommandResult { exit_code: 2, stderr: "waiting: {message}\n" }
    expect Exec.calls.is_empty()
  })
}

test "a profile is saved, or else printed" {
  with_tool(() => {
    Exec.register("mail", mail)
    write_file("mine", "timer nap\n")
    expect run_command("run -t mine -o profile mail") == CommandResult { exit_code: 3 }
    expect read_file("profile") is some(saved) and saved.ends_with("100.0%     10.00s  [timer]\n")

    main_host().edit_disk(disk => { disk.free_bytes = 0 })
    run = run_command("run -o other mail")
    expect run.exit_code == 3 and run.stderr.starts_with("waiting: couldn't save the profile: ")
    expect run.stderr.ends_with("100.0%     10.00s  [unknown]\n")
  })
}

test "a profile comes after all that its file holds, on a line of its own" (log: List<u8>?) {
  with_tool(() => {
    Exec.register("mail", Script { steps: [:sleep(100ms)] })
    if log is some(bytes) { write_file("log", bytes) }
    for _ in 0..2 {
      var expected = read_file_bytes("log") else []
      if expected.size > 0 and not expected.ends_with("\n") { expected.push('\n') }
      expected.extend("Elapsed: 0.10s")
      expect run_command("run -o log mail") == CommandResult {}
      expect read_file_bytes("log")?.starts_with(expected) == true
    }
  })
}

test "a profile that doesn't fit is printed, and its file keeps what it held" (room: u8) {
  with_tool(() => {
    Exec.register("mail", Script { steps: [:sleep(100ms)], code: 3 })
    write_file("log", "yesterday\n")
    main_host().edit_disk(disk => { disk.free_bytes = room % 100 })
    run = run_command("run -o log mail")
    expect run.exit_code == 3 and run.stderr.ends_with("100.0%      0.10s  [unknown]\n")
    expect read_file("log")?.starts_with("yesterday\n") == true
  })
}

test "small lines are left out of a profile that's printed or saved" {
  with_tool(() => {
    Exec.register("mail", mail)
    (option, is_listed) = each(
      ("", true),
      ("--min 0", true),
      ("--min 2.5%", true),
      ("--min 20", false),
      ("--min=20.0", false),
    )
    is_saved = each(false, true)
    tool = start_command("run {option} {if is_saved { "-o profile" } else { "" }} mail")
    _ = tasks.sleep(9s)
    main_host().edit_disk(disk => add_thread(edit disk, job_pid, job_pid, "S", on_disk))
    expect tool.wait_for_exit(1m) == 3

    text = if is_saved { read_file("profile") else "" } else { tool.stderr() }
    expect text.contains("100.0%     10.00s  mail\n") and text.contains("[unknown] nap\n")
    expect text.contains("[disk]") == is_listed
  })
}

test "a wrong percentage is refused before the job starts" {
  with_tool(() => {
    run = run_command("run --min {each("100.1", "0.25", "-1", "lots", "")} echo sent")
    expect run.exit_code == 2 and run.stderr.contains("--min") and Exec.calls.is_empty()
  })
}

test "--min is in the help, and after the command it's the command's own" {
  with_tool(() => {
    expect run_command("run --help").stdout.contains("--min PERCENT")
    Exec.register("mail", mail)
    run = run_command("run --min 0 mail --min lots")
    expect run.exit_code == 3 and run.stderr.contains("Elapsed")
    expect commands() == [["mail", "--min", "lots"]]
  })
}
