// The options of the ring command. The comments on their fields are the text of --help.
import cli
import unicode
import ./bad_input { BadInput }
import ./changes { Stage }
import ./notation_file

pub data Options {
  file: cli.FileOrDash?,      // read the notation from this file
  bells: Stage?,              // how many bells, if not the fewest that the notation needs
  start: Text?,               // the opening row, if not rounds
  calls: List<(Text, Text)>,  // define a call for the lead end, as b=14, or for change 3, as b=14@3
  calling: Text?,             // a letter for each lead, with p for plain, as ppb. It repeats
  positions: Text?,           // where each call leaves the observation bell, as '3(W H W) sH'
  observe: Text?,             // the observation bell, if not the highest numbered working bell
  path: Text?,                // the bell to follow, if not the highest numbered
  only: Part?,                // print just one part
}

pub type Part = rows | path | truth | calling | courses

pub Options is cli.Cli {
  file as "--file FILE",
  bells as "-n --bells N",
  start as "--start ROW",
  calls as "--call LETTER=NOTATION",
  calling as "--calling LETTERS",
  positions as "--positions TEXT",
  observe as "--observe BELL",
  path as "-p --path BELL",
  only as "--only"
}

// As - is x, and N and P are places, these two options would otherwise be rung as notation.
pub fn refuse_short_options(text: Str) {
  claim if fails { text.contains("-n") or text.contains("-p") }

  for option in ["-n", "-p"] {
    // Searching first saves splitting a long file into words.
    if text.contains(option) and unicode.words(text).has(option) {
      fail BadInput {
        message: "notation: '{option}' is an option. If you meant it as notation, write xN for -n, or xP for -p",
      }
    }
  }
}

fn given_twice(name: Str) -> BadInput {
  BadInput { message: "{name} was given twice, in the file and on the command line" }
}

pub spec fn Options.can_add(self, contents: notation_file.Contents) -> Bool {
  (contents.start is none or @start is none)
    and if contents.bells is some(number) {
      @bells is none and parsed_int(number) is some(count) and 1 <= count <= changes.max_bells
    } else {
      true
    }
}

// An option in a file counts as if it were on the command line.
pub fn Options.with_option_from(self, contents: notation_file.Contents) -> Options {
  claim succeeds == @can_add(contents)
  claim if succeeds {
    identical(result, Options { ..self, bells: result.bells, start: result.start })
      and (if contents.bells is some(number) {
        result.bells is some(count) and parsed_int(number) == count
      } else {
        result.bells == @bells
      })
      and (if contents.start is some(row) {
        result.start is some(start) and start == row
      } else {
        result.start == @start
      })
  }

  var options = copy self
  if contents.bells is some(number) {
    if @bells is not none { fail given_twice("--bells") }
    count = number.to_int() else fail BadInput { message: "--bells has to be an integer" }
    options.bells = Stage.of(count)
      else fail BadInput { message: "--bells must be 1 to {changes.max_bells}" }
  }

  if contents.start is some(row) {
    if @start is not none { fail given_twice("--start") }
    options.start = row
  }

  options
}
