// waiting run [OPTIONS] PROGRAM [ARGUMENTS...]
// waiting table
import cli
import exec
import io
import sockets
import unix
import ./job
import ./waits

// Shows where a slow command's time goes.
type Action =
  | run(Options)  // run a command, and print its profile
  | table         // print the built-in table of waits, to edit

data Options { program: Text, arguments: cli.Rest }

Action is cli.Cli
Options is cli.Cli { program as "PROGRAM", arguments as "ARGUMENTS" }

fn print_table() -> u8 {
  io.write_stdout(waits.built_in_text) catch e { return io.report(1, "waiting: {e}") }
  0
}

fn watch(program: Str, arguments: [Text]) -> job.Ending {
  sockets.receive_signals(job.caught_signals, signals => {
    started = job.start(program, arguments)
    loop {
      if started.wait(forever, signals) is some(ending) { return ending }
    }
  })
}

fn run(options: Options) -> u8 {
  program = options.program
  ending = watch(program, options.arguments.texts()) catch failure {
    return match failure {
      :not_found => io.report(127, "waiting: {program}: command not found")
      :not_runnable => io.report(126, "waiting: {program}: not a program, or a script without #!")
      :failed(reason) => io.report(126, "waiting: {program}: {reason}")
    }
  }

  // A shell only stops its script at Ctrl-C if its child ends by that signal.
  if ending == :killed(unix.SignalKind.int.number) { Signals.exit_with_signal(:int) }
  ending.exit_code()
}

fn main() -> u8 {
  // The job may send mail, so it's never started a second time.
  claim exec.start_detached.calls.size <= 1

  action = cli.read<Action>("waiting") catch e { return cli.report(e) }
  match action {
    :run(options) => run(options)
    :table => print_table()
  }
}
