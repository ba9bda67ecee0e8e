// The command line of `bells`. It's read into a Command, which ring_command.stet or
// compress_command.stet runs, and how that ends becomes the exit code.
import cli
import io
import system
import ./bad_input { BadInput }
import ./compress_command
import ./ring_command
import ./ring_options { Options }
import ./touches
import ./truth

// Expands change ringing's place notation into rows, and compresses rows into notation.
type Command =
  // ring notation such as x16x16x16,12 until it comes round
  | ring(notation: cli.AnyText?, Options)
  // recover notation from a row on each line of a file or standard input
  | compress(file: cli.FileOrDash?)

Command is cli.Cli

// The command was run with just its own arguments, and the exit code says how it ended.
spec fn was_run(command: Command, exit_code: u8) -> Bool {
  match command {
    :ring(argument, options) => (last ring_command.run(argument, options) returned code
        and exit_code == code)
      or (ring_command.run(argument, options) failed _ and exit_code is 2 | 3)
    :compress(file) => (compress_command.run(file) returned _ and exit_code == 0)
      or (compress_command.run(file) failed _ and exit_code is 2 | 3)
  }
}

fn run(command: Command) -> u8 {
  match command {
    :ring(argument, options) => ring_command.run(argument, options)
    :compress(file) => {
      compress_command.run(file)
      0
    }
  }
}

fn main() -> u8 {
  // The command that was given is the only one that's run, and nothing is added to its output.
  claim ring_command.run.calls.size + compress_command.run.calls.size <= 1
  claim ring_command.ring.calls.size + compress_command.run.calls.size <= 1
  claim never uses Stdout except [ring_command.ring, compress_command.run, cli.read, cli.report]
  claim never uses files except [ring_command.run, compress_command.run]
  claim never uses Stdin except [ring_command.run, compress_command.run]
  claim cli.read failed _ or (last cli.read<Command> returned given and was_run(given, result))

  // It exits with 3 just if output was lost.
  claim (result == 3) == (io.with_stdout failed _)

  // Once a touch is rung, only a true one exits with 0, and only a false one with 1.
  claim every touches.ring returned rung {
    result == 3 or result == if truth.is_true(rung) { 0 } else { 1 }
  }

  command = cli.read<Command>("bells", reject_repeats: true) catch e { return cli.report(e) }
  run(command) catch e {
    match e {
      BadInput(bad) => io.report(2, "bells: {system.unquoted_line(bad.message)}")
      io.Error(lost) => io.report(3, "bells: the output is incomplete: {lost}")
    }
  }
}
