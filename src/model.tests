// Compares the command with a slow model that's written from the spec, and shares no code with it.
import server/scenarios { CommandResult, run_command }
import ./main

type Bells = Int where 2 <= it <= 7

// The places that are written for one change, as bits. With none, it's an x.
type Places = Int where 0 <= it < 128
type Section = List<Places> where 1 <= it.size <= 4
type Calling = List<Bool> where 1 <= it.size <= 5

fn named_places(bits: Places, bells: Bells) -> List<Int> {
  List.filled_by(bells, at => at + 1).filter(place => (bits >> (place - 1)) % 2 == 1)
}

fn spell(section: [Places], bells: Bells) -> Text {
  section
    .map(bits => {
      digits = named_places(bits, bells).map(place => "{place}").join("")
      if digits.is_empty() { "x" } else { digits }
    })
    .join(".")
}

// Returns none if the bells outside the still places can't all swap with a neighbor.
fn swap_pairs(row: [Int], still: [Int]) -> List<Int>? {
  var next = copy row, place = 1
  while place <= row.size {
    if not still.has(place) {
      if place == row.size or still.has(place + 1) { return none }
      next.swap(place - 1, place)
      place += 1
    }

    place += 1
  }

  next
}

// Supplies as few outside places as will let the bells pair.
fn next_row(row: [Int], bits: Places) -> List<Int>? {
  named = named_places(bits, row.size)
  swap_pairs(row, named)
    else swap_pairs(row, named + [row.size])
    else swap_pairs(row, named + [1])
    else swap_pairs(row, named + [1, row.size])
}

fn mirror(section: [Places]) -> List<Places> { section + section.reversed()[1..] }

// The bob replaces the last change of each lead that's true in the calling. Returns none if a
// change is impossible.
fn model_rows(bells: Bells, lead: [Places], bob: Places, calling: [Bool]) -> List<Text>? {
  rounds = List.filled_by(bells, at => at + 1)
  for bits in lead + [bob] { _ = try next_row(rounds, bits) }

  var rows: List<List<Int>> = [rounds], is_calling_done = false
  loop {
    for number, is_bob in calling {
      for at, plain in lead {
        is_called = is_bob and at == lead.size - 1
        rows.push(try next_row(rows[rows.size - 1], if is_called { bob } else { plain }))
        if number == calling.size - 1 and is_called == is_bob { is_calling_done = true }
        if is_calling_done and rows[rows.size - 1] == rounds {
          return rows.map(row => row.map(bell => "{bell}").join(""))
        }
      }
    }
  }
}

fn model_repeats(rows: [Text]) -> List<Text> {
  var lines = List<Text>()
  for at in 0..(rows.size - 1) {
    if rows[..at].find(rows[at]) is some(first) {
      lines.push("Row {at} repeats row {first}: {rows[at]}")
    }
  }

  lines
}

fn check_touch(bells: Bells, first: Section, second: Section?, bob: Places, calling: Calling) {
  var lead: List<Places> = first, method = spell(first, bells)
  if second is some(other) {
    lead = mirror(first) + mirror(other)
    method += ",{spell(other, bells)}"
  }

  letters = calling.map(is_bob => if is_bob { "b" } else { "p" }).join("")
  command = "ring {method} -n {bells} --call b={spell([bob], bells)} --calling {letters}"
  printed = run_command("{command} --only rows")
  rows = model_rows(bells, lead, bob, calling) else {
    expect printed.exit_code == 2
      and printed.stdout == ""
      and printed.stderr.contains("nobody to swap with")
    return
  }

  repeats = model_repeats(rows)
  expect printed == CommandResult {
    exit_code: if repeats.is_empty() { 0 } else { 1 },
    stdout: rows.join("\n") + "\n",
  }

  verdict = run_command("{command} --only truth").stdout
  lines = verdict.lines()
  expect lines[..lines.size - 1].join("\n") == repeats.join("\n")
  expect lines[lines.size - 1].starts_with(
    "{if repeats.is_empty() { "True" } else { "False" }}: {rows.size - 1} change"
  )

  // The recovered notation rings the same rows, as far as the first return of rounds.
  recovered = run_command("compress", input: printed.stdout)
  length = (rows[1..].find(rows[0]) else panic("the rows come round")) + 2
  expect run_command("ring {recovered.stdout.trim()} --only rows").stdout.lines().join("\n")
    == rows[..length].join("\n")
  expect recovered.stderr.is_empty() == (length == rows.size)
}

test "a touch matches the model" (
  bells: Bells,
  first: Section,
  second: Section?,
  bob: Places,
  calling: Calling,
) with scenarios {
  scenarios.run(main.main, autostart: false, () => check_touch(bells, first, second, bob, calling))
}

// Most sets of places are impossible, so this test moves each on to the next one that's possible.
test "a touch of possible changes matches the model" (
  bells: Bells,
  first: Section,
  second: Section?,
  bob: Places,
  calling: Calling,
) with scenarios {
  scenarios.run(main.main, autostart: false, () => {
    check_touch(
      bells,
      all_possible(first, bells),
      second.map(other => all_possible(other, bells)),
      possible(bob, bells),
      calling,
    )
  })
}

fn possible(bits: Places, bells: Bells) -> Places {
  var found = bits
  while next_row(List.filled(bells, 0), found) is none { found = (found + 1) % 128 }
  found
}

fn all_possible(section: Section, bells: Bells) -> Section {
  section.map(bits => possible(bits, bells))
}
