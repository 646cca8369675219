// waiting run [OPTIONS] PROGRAM [ARGUMENTS...]
// waiting table
import cli
import exec
import io
import sockets
import system
import unix
import ./job
import ./proc
import ./profile
import ./report
import ./sampler
import ./waits

// Shows where a slow command's time goes.
type Action =
  | run(Options)  // run a command, and print its profile
  | table         // print the built-in table of waits, to edit

data Options {
  every: Period = 20ms,  // the average time between samples
  program: Text,
  arguments: cli.Rest,
}

type Period = Duration where it > 0s, "has to be more than 0s"

Action is cli.Cli

Options is cli.Cli {
  every as "--every TIME", program as "PROGRAM", arguments as "ARGUMENTS"
}

// Why the command wasn't started.
data Refusal { exit_code: u8, message: Text }

fn start_refusal(program: Str, failure: job.StartFailure) -> Refusal {
  (exit_code, why): (u8, Text) = match failure {
    :not_found => (127, "command not found")
    :not_runnable => (126, "not a program, or a script without #!")
    :failed(reason) => (126, "{reason}")
  }

  Refusal { exit_code, message: "{program}: {why}" }
}

fn warn(message: Str) { Log.line("waiting: {system.unquoted_line(message)}") }

fn run(options: Options) -> job.Ending {
  names = waits.built_in()
  proc.check_support() catch e {
    fail Refusal { exit_code: 2, message: "this system's threads can't be sampled: {e}" }
  }

  sockets.receive_signals(job.caught_signals, signals => {
    outcome = sampler.watch(
      options.program,
      options.arguments.texts(),
      options.every,
      signals,
    ) catch failure {
      fail start_refusal(options.program, failure)
    }

    if outcome.trouble is some(why) { warn("some time wasn't sampled: {why}") }

    samples = outcome.recorded.samples
    io.print_error(report.render(profile.build(samples, names), samples.size, names).trim_end())
    outcome.ending
  })
}

fn print_table() -> u8 {
  io.write_stdout(waits.built_in_text) catch e { return io.report(1, "waiting: {e}") }
  0
}

fn main() -> u8 {
  // The job may send mail, so it's never started a second time.
  claim exec.start_detached.calls.size <= 1

  action = cli.read<Action>("waiting") catch e { return cli.report(e) }
  :run(options) = action else return print_table()
  ending = run(options) catch refusal {
    warn(refusal.message)
    return refusal.exit_code
  }

  // A shell only stops its script at Ctrl-C if its child ends by that signal.
  if ending == :killed(unix.SignalKind.int.number) { Signals.exit_with_signal(:int) }
  ending.exit_code()
}
