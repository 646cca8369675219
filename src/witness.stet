// Tells which signals were sent to the profiler's whole process group.
//
// Nothing in a signal says so. But a witness is another process in the group, which gets those
// and not the ones that are sent to the profiler alone. It's a shell, and not a copy of this
// program, so that `killall` and `pidof` don't take it for the profiler.
import exec
import net
import tasks
import unix { SignalKind }

pub const watched: List<SignalKind> = [:term, :hup]

const time_to_start = 5s
const time_to_end = 1s

// Each report is one byte, so that no read can cut it in two.
fn letter_for(kind: SignalKind) -> u8 { kind.name[0] }

// The script prints a line once its traps are set, and ends with its input. It stops at Ctrl-Z as
// the rest of the group does.
fn script() -> Text {
  ignored = SignalKind.all.filter(kind => kind.can_be_received and kind is not :tstp | :chld)
  var lines: List<Text> = ["trap '' {ignored.map(kind => "{kind.number}").join(" ")}"]
  for kind in watched {
    lines.push("trap 'echo {Char(letter_for(kind))}; got=1' {kind.number}")
  }

  lines.push(`echo; while read line || [ "$got" ]; do got=; done`)
  lines.join("; ")
}

// Dropping this kills the process.
pub type Witness { child: exec.Child, input: net.ConnId, output: net.ConnId }

fn start_by(command: Command) -> Witness? {
  options = exec.Start {
    input: :pipe,
    input_permit: exec.any_input(),
    output: :pipe,
    group: :inherit,
    settings: [exec.unset("*")],
  }

  :started(child) = exec.start(command, options) else return none
  input = try Exec.stream(child, :input)
  output = try Exec.stream(child, :output)
  _ = try (tasks.limit_waits(time_to_start, () => output.next()) catch _ { none })
  Witness { child, input, output }
}

// A shell can't trap a signal that its parent was told to ignore. GNU's env undoes that, but other
// systems' can't.
pub fn start() -> Witness? {
  start_by("/usr/bin/env --default-signal /bin/sh -c {exec.any_argument(script())}")
    else start_by("/bin/sh -c {exec.any_argument(script())}")
}

pub fn Witness.pid(self) -> Int { Exec.pid(@child) }

// A shell that gets a signal just as it begins to read runs no trap until it has read a line.
pub fn Witness.prompt(self) {
  tasks.limit_waits(1ms, () => @input.add("\n")) catch _ {}
}

// Waits for the witness to report some signals. Returns none if it has gone, or at a cancel.
pub fn Witness.next(self) -> List<SignalKind>? {
  report = try (@output.next() catch _ { none })
  watched.filter(kind => report.has(letter_for(kind)))
}

// Ends the witness and waits for that, so that it doesn't outlive the profiler even for a moment.
pub fn Witness.dismiss(take self) {
  _ = Net.close(@input)
  _ = tasks.limit_waits(time_to_end, () => Exec.wait(@child))
}
