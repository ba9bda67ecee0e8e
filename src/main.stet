// The command line of `bells`. Only this module reads or prints.
import cli
import io
import system
import ./bad_input { BadInput }
import ./changes { Change }
import ./choices
import ./composing
import ./courses
import ./notation
import ./notation_file
import ./recovery
import ./report
import ./ring_options { Options }
import ./rows { Row }
import ./touches
import ./truth

// Expands change ringing's place notation into rows, and compresses rows into notation.
type Command =
  // ring notation such as x16x16x16,12 until it comes round
  | ring(notation: cli.AnyText?, Options)
  // recover notation from a row on each line of a file or standard input
  | compress(file: cli.FileOrDash?)

Command is cli.Cli

const byte_order_mark = "\u{feff}"
const max_argument_bytes = 131_071  // This is Linux's limit.

// Reads all of a file or standard input, apart from a byte-order mark.
fn read_text(file: cli.FileOrDash?, if_not_utf8: Str) -> Text {
  claim if succeeds {
    last io.Reader.read_all returned all
      and all.utf8() is some(text)
      and result == text.trim_prefix(byte_order_mark)
  }

  claim before io.reader_or_stdin(path) { path?.display() == file?.path()?.display() }
  claim if fails {
    io.reader_or_stdin failed _
      or io.Reader.read_all failed _
      or (last io.Reader.read_all returned all and not is_utf8(all))
  }

  input = io.reader_or_stdin(file?.path()).read_all() catch e { fail BadInput { message: "{e}" } }
  text = input.utf8() else fail BadInput { message: if_not_utf8 }
  text.trim_prefix(byte_order_mark)
}

// What compress prints, read as a file, asks for the lead and the opening row that it recovered.
pub proof fn printed_notation_is_rung(
  file: Str,
  arguments: [u8],
  lead: [Change],
  opening: Row,
  options: Options,
) {
  require file.bytes == arguments + "\n", recovery.asks_for(arguments, lead, opening)
  require options.bells is none, options.start is none

  spec contents = notation_file.split(file)

  claim not file.starts_with(byte_order_mark)
  claim options.can_add(contents)
  claim ring_options.refuse_short_options(contents.notation) succeeds
  claim notation.stands_for(contents.notation, lead, opening.stage())
  claim if options.with_option_from(contents) returns both
      and notation.parse(contents.notation) returns written {
    choices.is_opening_row(opening, both, written.fewest_bells())
  }

  notation_file.reads_line(file, arguments)
}

fn ring_command(argument: cli.AnyText?, options: Options) -> u8 {
  // Nothing is read unless --file asks for it, and there's no notation argument.
  claim never uses files except [read_text]
  claim never uses Stdin except [read_text]
  claim before read_text(file, _) {
    argument is none and file is not none and identical(file, options.file)
  }

  // What's rung is the argument, or else the file's notation with its option.
  claim before ring(text, used) {
    if argument is some(given) {
      options.file is none and text == given.text() and identical(used, options)
    } else {
      last read_text returned all
        and last notation_file.split(all) returned contents
        and text == contents.notation
        and options.with_option_from(contents) returns both
        and identical(used, both)
    }
  }

  // The output and the exit code are all ring's.
  claim never uses Stdout except [ring]
  claim if succeeds { last ring returned code and result == code }
  claim if fails {
    (argument is none) == (options.file is none)
      or read_text failed _
      or Options.with_option_from failed _
      or ring failed _
  }

  match (argument, options.file) {
    (some(given), none) => ring(given.text(), options)
    (none, some(_)) => {
      text = read_text(options.file, if_not_utf8: "the notation isn't UTF-8 text")
      contents = notation_file.split(text)
      ring(contents.notation, options.with_option_from(contents))
    }
    (some(_), some(_)) => fail BadInput { message: "ring takes NOTATION or --file, but not both" }
    (none, none) => fail BadInput { message: "ring needs NOTATION or --file (see --help)" }
  }
}

// Returns the exit code, which is 0 for a true touch and 1 for a false one.
fn ring(text: Str, options: Options) -> u8 {
  // Only one touch is rung, and it's the one that was asked for.
  claim touches.ring.calls.size <= 1
  claim before touches.ring(first, asked) {
    notation.parse(text) returns written
      and choices.is_opening_row(first, options, written.fewest_bells())
      and notation.stands_for(text, asked.lead, first.stage())
      and choices.observed_bell(options.observe, first, asked.lead) returns observed
      and composing.is_asked_for(asked, options, first.stage(), first.place_of(observed))
  }

  // It reads nothing itself.
  claim never uses files
  claim never uses Stdin

  // It refuses nothing that its readers accept.
  claim if fails BadInput(_) {
    ring_options.refuse_short_options failed _
      or notation.parse failed _
      or choices.opening_row failed _
      or notation.Notation.expand failed _
      or choices.observed_bell failed _
      or composing.compose failed _
      or choices.named_bell failed _
  }

  // The bell that's followed is the one that was asked for.
  claim before report.print_path(rung, _, bell) {
    choices.is_named(bell, options.path, rung[0].stage())
  }

  claim before report.print_table(rung, _, _, bell) {
    choices.is_named(bell, options.path, rung[0].stage())
  }

  // Courses are those of the touch that was rung, and of the observation bell.
  claim before courses.print_courses(rung, asked, bell, _) {
    last touches.ring(_, asked) returned all
      and rung == all
      and choices.is_observed(bell, options.observe, rung[0], asked.lead)
  }

  claim if succeeds and options.only is some(:calling) {
    last courses.calling returned letters and io.printed() == letters.bytes + "\n"
  }

  claim before courses.calling(rung, asked, bell) {
    last touches.ring(_, asked) returned all
      and rung == all
      and choices.is_observed(bell, options.observe, rung[0], asked.lead)
  }

  claim if succeeds {
    last touches.ring returned rung and result == if truth.is_true(rung) { 0 } else { 1 }
  }

  claim if succeeds and options.only is some(:rows) {
    last touches.ring returned rung and io.printed() == report.row_lines(rung)
  }

  // What's printed ends with a line for each repeat, and then the right verdict.
  claim if succeeds and options.only is none | some(:truth) {
    last touches.ring returned rung
      and last truth.find_repeats(rung) returned repeats
      and last report.verdict returned verdict
      and verdict.starts_with(if truth.is_true(rung) { "True: " } else { "False: " })
      and io.printed() is some(out)
      and out.ends_with(report.repeat_lines(rung, repeats) + verdict + "\n")
  }

  // With --only truth, nothing comes before those.
  claim if succeeds and options.only is some(:truth) {
    last truth.find_repeats(rung) returned repeats
      and io.printed() == report.repeat_lines(rung, repeats) + report.verdict(rung, repeats) + "\n"
  }

  ring_options.refuse_short_options(text)
  method = notation.parse(text) catch e { fail BadInput { message: "notation: {e}" } }
  opening = choices.opening_row(options, method.fewest_bells())
  lead = method.expand(opening.stage()) catch e { fail BadInput { message: "notation: {e}" } }
  observed = choices.observed_bell(options.observe, opening, lead)
  composition = composing.compose(options, lead, opening.stage(), opening.place_of(observed))
  bell = choices.named_bell("--path", options.path, opening.stage())

  rung = touches.ring(opening, composition)
  repeats = truth.find_repeats(rung)
  match options.only {
    some(:rows) => print_rows(rung)
    some(:path) => print_lines(print => report.print_path(rung, lead.size, bell, print))
    some(:truth) => print_truth(rung, repeats)
    some(:calling) => print_lines(print => print(courses.calling(rung, composition, observed)))
    some(:courses) =>
      print_lines(print => courses.print_courses(rung, composition, observed, print))
    none => {
      print_lines(print => {
        report.print_table(rung, composition, repeats, bell, print)
        print("")
      })

      print_truth(rung, repeats)
    }
  }

  if repeats.is_empty() { 0 } else { 1 }
}

fn print_rows(rung: [Row]) {
  claim if succeeds { io.printed() == report.row_lines(rung) }

  print_lines(print => report.print_rows(rung, print))
}

fn print_truth(rung: [Row], repeats: [truth.Repeat]) {
  claim if succeeds {
    io.printed() == report.repeat_lines(rung, repeats) + report.verdict(rung, repeats) + "\n"
  }

  print_lines(print => report.print_repeats(rung, repeats, print))
  print_lines(print => print(report.verdict(rung, repeats)))
}

// Linux starts a program only if each argument, with the zero that ends it, fits in 128 KB.
spec fn can_be_passed(arguments: [u8]) -> Bool {
  every word in arguments.parts(' ') { word.size + 1 <= 128 * 1024 }
}

spec fn notes_on(found: recovery.Recovered) -> [LogLine] {
  on_size: [LogLine] = if can_be_passed(found.arguments) { [] } else { [too_long_note()] }
  match found.first_return {
    :last_row => on_size
    :early(line) => on_size + [early_return_note(line)]
    :missing => on_size + [no_return_note()]
  }
}

fn compress(file: cli.FileOrDash?) {
  // Notation is recovered from all that was read, apart from a byte-order mark.
  claim before recovery.recover(given) {
    last io.Reader.read_all returned all
      and (all == given.bytes or all == byte_order_mark.bytes + given.bytes)
  }

  claim if succeeds {
    last recovery.recover returned found and io.printed() == found.arguments.bytes + "\n"
  }

  // If it says nothing more, ring can be started with those arguments, and rings just the rows.
  claim if succeeds {
    last recovery.recover returned found
      and (Log.line never called)
        == (can_be_passed(found.arguments) and found.first_return is :last_row)
  }

  // Each note is written just when it applies.
  claim if succeeds {
    last recovery.recover returned found
      and Log.line.calls.map(call => call.args.s) == notes_on(found)
  }

  text = read_text(file, if_not_utf8: "the rows aren't UTF-8 text")
  recovered = recovery.recover(text) catch e { fail BadInput { message: "{e}" } }

  print_lines(print => print(recovered.arguments))
  if recovered.arguments.split(' ').any(word => word.size > max_argument_bytes) {
    Log.line(too_long_note())
  }

  match recovered.first_return {
    :last_row => {}
    :early(line) => Log.line(early_return_note(line))
    :missing => Log.line(no_return_note())
  }
}

fn too_long_note() -> LogLine {
  "bells: note: this notation is too long for an argument, so give it to ring with --file"
}

fn early_return_note(line: Size) -> LogLine {
  "bells: note: the opening row returns on line {line}, so ring would stop there"
}

fn no_return_note() -> LogLine {
  "bells: note: the rows don't come round, so ring would go on past them"
}

fn print_lines(fill: fn(fn(Str) fails io.Error) fails io.Error) {
  io.with_stdout(add => fill(line => add("{line}\n")))
}

// The command was run with just its own arguments, and the exit code says how it ended.
spec fn was_run(command: Command, exit_code: u8) -> Bool {
  match command {
    :ring(argument, options) => (last ring_command(argument, options) returned code
        and exit_code == code)
      or (ring_command(argument, options) failed _ and exit_code is 2 | 3)
    :compress(file) => (compress(file) returned _ and exit_code == 0)
      or (compress(file) failed _ and exit_code is 2 | 3)
  }
}

fn run(command: Command) -> u8 {
  match command {
    :ring(argument, options) => ring_command(argument, options)
    :compress(file) => {
      compress(file)
      0
    }
  }
}

fn main() -> u8 {
  // The command that was given is the only one that's run, and nothing is added to its output.
  claim ring_command.calls.size + compress.calls.size <= 1
  claim ring.calls.size + compress.calls.size <= 1
  claim never uses Stdout except [ring, compress, cli.read, cli.report]
  claim never uses files except [ring_command, compress]
  claim never uses Stdin except [ring_command, compress]
  claim cli.read failed _ or (last cli.read<Command> returned given and was_run(given, result))

  // It exits with 3 just if output was lost.
  claim (result == 3) == (io.with_stdout failed _)

  // Once a touch is rung, only a true one exits with 0, and only a false one with 1.
  claim every touches.ring returned rung {
    result == 3 or result == if truth.is_true(rung) { 0 } else { 1 }
  }

  command = cli.read<Command>("bells", reject_repeats: true) catch e { return cli.report(e) }
  run(command) catch e {
    match e {
      BadInput(bad) => io.report(2, "bells: {system.unquoted_line(bad.message)}")
      io.Error(lost) => io.report(3, "bells: the output is incomplete: {lost}")
    }
  }
}
