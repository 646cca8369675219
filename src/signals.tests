// What the real main does with signals, on a simulated machine.
import exec { Script }
import tasks
import unix
import server/scenarios { start_command }
import ./main { commands, mail, with_tool }

with scenarios

test "all but a terminal's signals are passed on each time, and the job decides when to end" {
  with_tool(() => {
    Exec.register("mail", Script { ..mail, ignores_signals: true })
    (kind, passed_on): (unix.SignalKind, List<unix.SignalKind>) = each(
      (:term, [:term, :term]),
      (:hup, [:hup, :hup]),
      (:usr1, [:usr1, :usr1]),
      (:int, []),
      (:quit, []),
    )
    tool = start_command("run mail")
    for _ in 0..2 {
      _ = tasks.sleep(1s)
      tool.signal(kind)
    }

    expect tool.wait_for_exit(1m) == 3 and Exec.signals == passed_on and commands().size == 1
    expect tool.stderr().contains("100.0%     10.00s  mail\n")
  })
}

test "a job that a signal ends has its profile so far, and a shell's exit code" {
  with_tool(() => {
    Exec.register("mail", mail)
    (kind, code): (unix.SignalKind, Int) = each((:term, 143), (:hup, 129))
    tool = start_command("run --every 1h mail")
    _ = tasks.sleep(4s)
    tool.signal(kind)
    expect tool.wait_for_exit(1s) == code and tool.stderr().contains("100.0%      4.25s  mail\n")
  })
}

// A signal comes some time after the one before. The witness reports one that's sent to the group,
// up to 200ms before or after the profiler gets it.
data Sent { kind: Watched, to_group: Bool, gap: Millis, lag: Millis }
type Watched = term | hup
type Millis = Int where 0 <= it <= 400
type Sendings = List<Sent> where it.size <= 6

fn Watched.signal(self) -> unix.SignalKind {
  if self == :term { :term } else { :hup }
}

test "a signal is passed on in time if it's the profiler's alone, and never if it's the group's" (
  sent: Sendings,
) {
  var times = List<Duration>(), reports = List<(Duration, Watched)>()
  for next in sent {
    time = (times.last() else 1s) + 2ms * next.gap
    times.push(time)
    if next.to_group { reports.push((time + 1ms * next.lag - 200ms, next.kind)) }
  }

  var steps: List<exec.ScriptStep> = [:stdout("\n")], reached = 0s
  for (time, kind) in reports.sorted_by(report => report.0) {
    steps.extend([:sleep(time - reached), :stdout("{kind.name[..1]}\n")])
    reached = time
  }

  with_tool(() => {
    Exec.register_once("/usr/bin/env", Script { steps: steps + [:read_to_end] })
    Exec.register("mail", Script { ..mail, ignores_signals: true })
    tool = start_command("run --every 1s mail")
    for at, next in sent {
      _ = tasks.sleep(times[at] - (times.get(at - 1) else 0s))
      tool.signal(next.kind.signal())
    }

    _ = tasks.sleep(500ms)
    for kind in Watched.all {
      var alone = List<Duration>(), to_group = List<Duration>()
      for at, next in sent {
        if next.kind != kind { continue }
        if next.to_group { to_group.push(times[at]) } else { alone.push(times[at]) }
      }

      apart = alone.filter(time => not to_group.any(other => other - 500ms < time < other + 500ms))
      expect apart.size <= Exec.signals.count(of => of == kind.signal()) <= alone.size
    }

    expect tool.wait_for_exit(1m) == 3
  })
}

test "a signal is still passed on if the witness can't be started, or has gone" {
  with_tool(() => {
    script = each(Script { runnable: false }, Script { code: 1 }, Script { steps: [:stdout("\n")] })
    for program in ["/usr/bin/env", "/bin/sh"] { Exec.register_once(program, script) }
    Exec.register("mail", mail)
    tool = start_command("run mail")
    _ = tasks.sleep(1s)
    tool.signal(:term)
    expect tool.wait_for_exit(500ms) == 143
  })
}

test "a signal that comes before the job is passed on, though the witness saw it" {
  with_tool(() => {
    steps: List<exec.ScriptStep> = [:sleep(20ms), :stdout("\n"), :sleep(1ms), :stdout("t\n")]
    Exec.register_once("/usr/bin/env", Script { steps: steps + [:read_to_end] })
    Exec.register("mail", mail)
    tool = start_command("run mail")
    _ = tasks.sleep(10ms)
    tool.signal(:term)
    expect tool.wait_for_exit(500ms) == 143
  })
}
