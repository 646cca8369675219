// waiting [OPTIONS] PROGRAM [ARGUMENTS...]
import cli
import io
import ./waits

// Runs a command, and prints where its time went.
data Options {
  print_table: Bool,  // print the built-in table of waits, to edit
}

Options is cli.Cli

fn print_table() -> u8 {
  io.write_stdout(waits.built_in_text) catch e { return io.report(1, "waiting: {e}") }
  0
}

fn main() -> u8 {
  options = cli.read<Options>("waiting") catch e { return cli.report(e) }
  if options.print_table { return print_table() }
  0
}
