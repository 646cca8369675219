// waiting run [OPTIONS] PROGRAM [ARGUMENTS...]
// waiting table
import cli
import exec
import io
import sockets
import unix
import ./calls
import ./job
import ./output
import ./percent { Percent }
import ./proc
import ./profile
import ./report
import ./sampler
import ./target_finder
import ./waits

// No file that's opened by its name loses a byte. It's only read or added to, unless it's a stream
// such as a pipe.
claim before Disk.open(_, mode, _) { mode is :read | :to_stream }

claim never uses files except [
  files.read,
  FileControl.open_append,
  FileControl.append,
  Disk.open,
  Disk.write_at,
  io.File.sync,
  Exec.spawn,
]

const last_chance = 5s

// Shows where a slow command's time goes.
type Action =
  | run(Options)  // run a command, and print its profile
  | table         // print the built-in table of waits, to edit

data Options {
  table: cli.File?,  // use this table of waits in place of the built-in one
  out: cli.File?,  // add the profile to the end of this file, which is never replaced
  every: Period = 20ms,  // the average time between samples
  targets: Bool,  // show which servers and files each kind of wait was on
  min: Percent = Percent { permille: 0 },  // leave out the lines that show less than this
  program: Text,
  arguments: cli.Rest,
}

type Period = Duration where it > 0s, "has to be more than 0s"

Action is cli.Cli

Options is cli.Cli {
  table as "-t --table FILE",
  out as "-o --out FILE",
  every as "--every TIME",
  min as "--min PERCENT",
  program as "PROGRAM",
  arguments as "ARGUMENTS"
}

// Why the command wasn't started.
data Refusal { exit_code: u8, message: Text }

fn bad_setup(message: Str) -> Refusal { Refusal { exit_code: 2, message } }

fn start_refusal(program: Str, failure: job.StartFailure) -> Refusal {
  (exit_code, why): (u8, Text) = match failure {
    :not_found => (127, "command not found")
    :not_runnable => (126, "not a program, or a script without #!")
    :failed(reason) => (126, "{reason}")
  }

  Refusal { exit_code, message: "{program}: {why}" }
}

fn read_table(path: Path, out: Path?) -> waits.Table {
  text = {
    if out is some(saved) and io.is_same_file(path, saved) {
      fail bad_setup("the profile would be saved over the table")
    }

    io.read_text(path)
  } catch io.Error(e) {
    fail bad_setup("{e}")
  }

  waits.parse(text) catch e {
    fail bad_setup("{path}: line {e.line_number}: {e.problem.message}")
  }
}

fn run(options: Options) -> job.Ending {
  out = options.out?.path()
  names = if options.table is some(file) { read_table(file.path(), out) } else { waits.built_in() }
  proc.check_support() catch e {
    fail bad_setup("this system's threads can't be sampled: {e}")
  }

  var finder = target_finder.Finder.new(names, calls.processor(), options.targets)
  sockets.receive_signals(job.caught_signals, signals => {
    outcome = sampler.watch(
      options.program,
      options.arguments.texts(),
      options.every,
      signals,
      edit finder,
    ) catch failure {
      fail start_refusal(options.program, failure)
    }

    if outcome.trouble is some(why) { output.warn("some time wasn't sampled: {why}") }

    measured = profile.build(outcome.samples, names)
    sample_count = outcome.samples.count(interval => interval.processes.size > 0)
    text = report.render(measured, sample_count, names, options.targets, options.min.permille)

    // A pipe that nobody reads would block forever, so a signal now leaves only a little time.
    _ = sockets.until_signal([:int, :quit, :term, :hup], last_chance, () => {
      as_cleanup(() => output.deliver(text, out))
    })

    outcome.ending
  })
}

fn print_table() -> u8 {
  io.write_stdout(waits.built_in_text) catch e { return io.report(1, "waiting: {e}") }
  0
}

fn main() -> u8 {
  // The job may send mail, so it's never started a second time.
  claim exec.start_detached.calls.size <= 1

  // The job is never killed or interrupted, except by a signal that was sent to the profiler.
  claim before Exec.signal(_, kind, is_for_group) {
    kind is not :int | :quit and not is_for_group and sockets.SignalQueue.next returned some(kind)
  }

  // Whatever happens to the profile, the exit code is the job's, or a shell's for its signal.
  claim every exec.wait_for_end(_) returned status {
    match status {
      :exited(code) => result == code
      :killed(number) => result == 128 + number
      else => true
    }
  }

  action = cli.read<Action>("waiting") catch e { return cli.report(e) }
  :run(options) = action else return print_table()
  ending = run(options) catch refusal {
    output.warn(refusal.message)
    return refusal.exit_code
  }

  // A shell only stops its script at Ctrl-C if its child ends by that signal.
  if ending == :killed(unix.SignalKind.int.number) { Signals.exit_with_signal(:int) }
  ending.exit_code()
}
