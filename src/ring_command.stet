// `bells ring`. `run` finds the notation, and `ring` takes it and the options to what's printed.
import cli
import io
import ./bad_input { BadInput }
import ./choices
import ./composing
import ./compositions { Composition }
import ./courses
import ./notation
import ./notation_file
import ./report
import ./ring_options { Options }
import ./rows { Bell, Row }
import ./streams { print_lines, read_text }
import ./touches
import ./truth

pub fn run(argument: cli.AnyText?, options: Options) -> u8 {
  // Nothing is read unless --file asks for it, and there's no notation argument.
  claim never uses files except [read_text]
  claim never uses Stdin except [read_text]
  claim before read_text(file, _) {
    argument is none and file is not none and identical(file, options.file)
  }

  // What's rung is the argument, or else the file's notation with its option.
  claim before ring(text, used) {
    if argument is some(given) {
      options.file is none and text == given.text() and identical(used, options)
    } else {
      last read_text returned all
        and last notation_file.split(all) returned contents
        and text == contents.notation
        and options.with_option_from(contents) returns both
        and identical(used, both)
    }
  }

  // The output and the exit code are all ring's.
  claim never uses Stdout except [ring]
  claim if succeeds { last ring returned code and result == code }
  claim if fails {
    (argument is none) == (options.file is none)
      or read_text failed _
      or Options.with_option_from failed _
      or ring failed _
  }

  match (argument, options.file) {
    (some(given), none) => ring(given.text(), options)
    (none, some(_)) => {
      text = read_text(options.file, if_not_utf8: "the notation isn't UTF-8 text")
      contents = notation_file.split(text)
      ring(contents.notation, options.with_option_from(contents))
    }
    (some(_), some(_)) => fail BadInput { message: "ring takes NOTATION or --file, but not both" }
    (none, none) => fail BadInput { message: "ring needs NOTATION or --file (see --help)" }
  }
}

// These are the rows and the composition of the touch that was rung, and its observation bell.
spec fn is_as_rung(rung: [Row], composition: Composition, bell: Bell, options: Options) -> Bool {
  last touches.ring(_, composition) returned all
    and rung == all
    and choices.is_observed(bell, options.observe, rung[0], composition.lead)
}

// Returns the exit code, which is 0 for a true touch and 1 for a false one.
pub fn ring(text: Str, options: Options) -> u8 {
  // Only one touch is rung, and it's the one that was asked for.
  claim touches.ring.calls.size <= 1
  claim before touches.ring(first, asked) {
    notation.parse(text) returns written
      and choices.is_opening_row(first, options, written.fewest_bells())
      and notation.stands_for(text, asked.lead, first.stage())
      and choices.observed_bell(options.observe, first, asked.lead) returns observed
      and composing.is_asked_for(asked, options, first.stage(), first.place_of(observed))
  }

  // It reads nothing itself.
  claim never uses files
  claim never uses Stdin

  // It refuses nothing that its readers accept.
  claim if fails BadInput(_) {
    ring_options.refuse_short_options failed _
      or notation.parse failed _
      or choices.opening_row failed _
      or notation.Notation.expand failed _
      or choices.observed_bell failed _
      or composing.compose failed _
      or choices.named_bell failed _
  }

  // The bell that's followed is the one that was asked for.
  claim before report.print_path(rung, _, bell) {
    choices.is_named(bell, options.path, rung[0].stage())
  }

  claim before report.print_table(rung, _, _, bell) {
    choices.is_named(bell, options.path, rung[0].stage())
  }

  // Courses are those of the touch that was rung.
  claim before courses.print_courses(rung, asked, bell, _) {
    is_as_rung(rung, asked, bell, options)
  }

  claim before courses.calling(rung, asked, bell) { is_as_rung(rung, asked, bell, options) }

  claim if succeeds and options.only is some(:calling) {
    last courses.calling returned letters and io.printed() == letters.bytes + "\n"
  }

  claim if succeeds {
    last touches.ring returned rung and result == if truth.is_true(rung) { 0 } else { 1 }
  }

  claim if succeeds and options.only is some(:rows) {
    last touches.ring returned rung and io.printed() == report.row_lines(rung)
  }

  // What's printed ends with a line for each repeat, and then the right verdict.
  claim if succeeds and options.only is none | some(:truth) {
    last touches.ring returned rung
      and last truth.find_repeats(rung) returned repeats
      and last report.verdict returned verdict
      and verdict.starts_with(if truth.is_true(rung) { "True: " } else { "False: " })
      and io.printed() is some(out)
      and out.ends_with(report.repeat_lines(rung, repeats) + verdict + "\n")
  }

  // With --only truth, nothing comes before those.
  claim if succeeds and options.only is some(:truth) {
    last truth.find_repeats(rung) returned repeats
      and io.printed() == report.repeat_lines(rung, repeats) + report.verdict(rung, repeats) + "\n"
  }

  ring_options.refuse_short_options(text)
  method = notation.parse(text) catch e { fail BadInput { message: "notation: {e}" } }
  opening = choices.opening_row(options, method.fewest_bells())
  lead = method.expand(opening.stage()) catch e { fail BadInput { message: "notation: {e}" } }
  observed = choices.observed_bell(options.observe, opening, lead)
  composition = composing.compose(options, lead, opening.stage(), opening.place_of(observed))
  bell = choices.named_bell("--path", options.path, opening.stage())

  rung = touches.ring(opening, composition)
  repeats = truth.find_repeats(rung)
  match options.only {
    some(:rows) => print_rows(rung)
    some(:path) => print_lines(print => report.print_path(rung, lead.size, bell, print))
    some(:truth) => print_truth(rung, repeats)
    some(:calling) => print_lines(print => print(courses.calling(rung, composition, observed)))
    some(:courses) =>
      print_lines(print => courses.print_courses(rung, composition, observed, print))
    none => {
      print_lines(print => {
        report.print_table(rung, composition, repeats, bell, print)
        print("")
      })

      print_truth(rung, repeats)
    }
  }

  if repeats.is_empty() { 0 } else { 1 }
}

fn print_rows(rung: [Row]) {
  claim if succeeds { io.printed() == report.row_lines(rung) }

  print_lines(print => report.print_rows(rung, print))
}

fn print_truth(rung: [Row], repeats: [truth.Repeat]) {
  claim if succeeds {
    io.printed() == report.repeat_lines(rung, repeats) + report.verdict(rung, repeats) + "\n"
  }

  print_lines(print => report.print_repeats(rung, repeats, print))
  print_lines(print => print(report.verdict(rung, repeats)))
}
