// The command line of `bells`. Only this module reads or prints.
import cli
import io
import system
import ./changes { Stage }
import ./notation
import ./report
import ./rows { Row }
import ./touches
import ./truth

// Expands change ringing's place notation into rows.
type Command =
  | ring(notation: cli.AnyText, Ring)  // ring notation such as x16x16x16,12 until it comes round

data Ring {
  bells: Stage?,  // how many bells, if not the fewest that the notation needs
  start: Text?,   // the opening row, if not rounds
  only: Part?,    // print just one part
}

type Part = rows | truth

Command is cli.Cli

Ring is cli.Cli {
  bells as "-n --bells N", start as "--start ROW", only as "--only"
}

// What the user gave can't be used.
type BadInput { message: Text }

fn opening_row(options: Ring, fewest_bells: Stage) -> Row {
  start = options.start else return Row.rounds(options.bells else fewest_bells)
  row = Row.parse(start) catch e { fail BadInput { message: "--start: {e}" } }
  if options.bells is some(stage) and stage != row.stage() {
    fail BadInput {
      message: "--start has {row.stage().with_noun("bell", "bells")}, but --bells is {stage}",
    }
  }

  row
}

// Returns the exit code, which is 0 for a true touch and 1 for a false one.
fn ring(text: Str, options: Ring) -> u8 {
  method = notation.parse(text) catch e { fail BadInput { message: "notation: {e}" } }
  opening = opening_row(options, method.fewest_bells())
  lead = method.expand(opening.stage()) catch e { fail BadInput { message: "notation: {e}" } }
  rung = touches.ring(opening, lead)
  repeats = truth.find_repeats(rung)
  io.with_stdout(add => {
    if options.only is none | some(:rows) { report.print_rows(rung, line => add("{line}\n")) }
    if options.only is none | some(:truth) {
      report.print_truth(rung, repeats, line => add("{line}\n"))
    }
  })

  if repeats.is_empty() { 0 } else { 1 }
}

fn run(command: Command) -> u8 {
  match command {
    :ring(text, options) => ring(text.text(), options)
  }
}

fn main() -> u8 {
  command = cli.read<Command>("bells") catch e { return cli.report(e) }
  run(command) catch e {
    match e {
      BadInput(bad) => io.report(2, "bells: {system.unquoted_line(bad.message)}")
      io.Error(lost) => io.report(3, "bells: the output is incomplete: {lost}")
    }
  }
}
