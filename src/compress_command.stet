// `bells compress`, and its notes on why ring might not give the rows back.
import cli
import io
import ./bad_input { BadInput }
import ./recovery
import ./streams { byte_order_mark, print_lines, read_text }

const max_argument_bytes = 131_071  // This is Linux's limit.

pub fn run(file: cli.FileOrDash?) {
  // Notation is recovered from all that was read, apart from a byte-order mark.
  claim before recovery.recover(given) {
    last io.Reader.read_all returned all
      and (all == given.bytes or all == byte_order_mark.bytes + given.bytes)
  }

  claim if succeeds {
    last recovery.recover returned found and io.printed() == found.arguments.bytes + "\n"
  }

  // Each note is written just when it applies. So if there's none, ring can be started with those
  // arguments, and rings just the rows.
  claim if succeeds {
    last recovery.recover returned found
      and Log.line.calls.map(call => call.args.s) == notes_on(found)
  }

  text = read_text(file, if_not_utf8: "the rows aren't UTF-8 text")
  recovered = recovery.recover(text) catch e { fail BadInput { message: "{e}" } }

  print_lines(print => print(recovered.arguments))
  if recovered.arguments.split(' ').any(word => word.size > max_argument_bytes) {
    Log.line(too_long_note())
  }

  match recovered.first_return {
    :last_row => {}
    :early(line) => Log.line(early_return_note(line))
    :missing => Log.line(no_return_note())
  }
}

// Linux starts a program only if each argument, with the zero that ends it, fits in 128 KB.
spec fn can_be_passed(arguments: [u8]) -> Bool {
  every word in arguments.parts(' ') { word.size + 1 <= 128 * 1024 }
}

spec fn notes_on(found: recovery.Recovered) -> [LogLine] {
  on_size: [LogLine] = if can_be_passed(found.arguments) { [] } else { [too_long_note()] }
  match found.first_return {
    :last_row => on_size
    :early(line) => on_size + [early_return_note(line)]
    :missing => on_size + [no_return_note()]
  }
}

fn too_long_note() -> LogLine {
  "bells: note: this notation is too long for an argument, so give it to ring with --file"
}

fn early_return_note(line: Size) -> LogLine {
  "bells: note: the opening row returns on line {line}, so ring would stop there"
}

fn no_return_note() -> LogLine {
  "bells: note: the rows don't come round, so ring would go on past them"
}
