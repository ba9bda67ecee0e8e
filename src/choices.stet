// The opening row and the bells that ring's options choose, and what's chosen without them.
import ./bad_input { BadInput }
import ./changes { Change, Stage }
import ./covers
import ./ring_options { Options }
import ./rows { Bell, Row }

pub spec fn is_opening_row(row: Row, options: Options, fewest_bells: Stage) -> Bool {
  if options.start is some(start) {
    row.is_read_from(start) and (options.bells is none or options.bells == row.stage())
  } else {
    row.stage() == (options.bells else fewest_bells) and row.is_rounds()
  }
}

pub fn opening_row(options: Options, fewest_bells: Stage) -> Row {
  claim if succeeds { is_opening_row(result, options, fewest_bells) }
  claim if fails {
    every row: Row { not is_opening_row(row, options, fewest_bells) }
  }

  start = options.start else return Row.rounds(options.bells else fewest_bells)
  row = Row.parse(start) catch e { fail BadInput { message: "--start: {e}" } }
  if options.bells is some(stage) and stage != row.stage() {
    fail BadInput {
      message: "--start has {row.stage().with_noun("bell", "bells")}, but --bells is {stage}",
    }
  }

  row
}

// With no name, it's the highest numbered bell.
pub spec fn is_named(bell: Int, name: Text?, stage: Int) -> Bool {
  given = name else return bell == stage - 1
  given.bytes == signed_decimal(bell + 1)
    or (given.size == 1 and changes.place_named(given[0]) is some(place) and place == bell)
}

// Takes a bell's number, such as 11, or its symbol, such as E.
pub fn named_bell(option: Str, name: Text?, stage: Stage) -> Bell {
  claim if succeeds { result < stage and is_named(result, name, stage) }
  claim if fails {
    every bell in 0..stage { not is_named(bell, name, stage) }
  }

  given = name else return Bell(stage - 1)
  for bell in 0..stage {
    if given == "{bell + 1}" or given.upper_ascii() == changes.symbols[bell..bell + 1] {
      return Bell(bell)
    }
  }

  fail BadInput {
    message: "{option}: there's no bell '{given}' on {stage.with_noun("bell", "bells")}",
  }
}

pub spec fn is_observed(bell: Int, name: Text?, opening: Row, lead: [Change]) -> Bool {
  if name is none { return covers.is_highest_working(bell, opening, lead) }
  is_named(bell, name, opening.stage())
}

pub fn observed_bell(name: Text?, opening: Row, lead: [Change]) -> Bell {
  claim if succeeds {
    result < opening.stage() and is_observed(result, name, opening, lead)
  }

  claim if fails {
    name is not none
      and every bell in 0..opening.stage() { not is_observed(bell, name, opening, lead) }
  }

  if name is none { return covers.highest_working_bell(opening, lead) }
  named_bell("--observe", name, opening.stage())
}
