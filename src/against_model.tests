// Compares the command with the slow model in model.tests. draws.tests makes the inputs, and
// spelling.tests types them.
import random
import server/scenarios { CommandResult, run_command, write_file }
import ./draws {
  Bells, Draw, DrawnPosition, DrawnPositions, FewBells, Layout, Walk, by_positions, even_draw,
  even_picks, even_positions, pick_changes, shuffled, wander, with_covers, with_lead_end,
}
import ./model {
  Call, Request, as_lines, model_arguments, model_calling, model_courses, model_path, model_repeats,
  model_table, model_truth, next_row, rounds, spell,
}
import ./spelling { Spelling, arguments_for, notation_for, options_for }
import ./tool { with_tool }

fn check_touch(request: Request, spelling: Spelling) {
  arguments = arguments_for(request, spelling)
  printed = run_command("ring --only rows {arguments}")
  touch = request.touch() else {
    reason = if request.positions.is_empty() { "nobody to swap with" } else { "would never" }
    expect printed.exit_code == 2 and printed.stdout == "" and printed.stderr.contains(reason)
    return
  }

  rows = touch.map(rung => spell(rung.row))
  repeats = model_repeats(rows)
  exit_code = if repeats.all(repeated => repeated is none) { 0 } else { 1 }
  truth = model_truth(rows, repeats)
  lead_size = request.lead().size
  bell = request.path else rows[0].size
  expect printed == CommandResult { exit_code, stdout: as_lines(rows) }
  expect run_command("ring --only truth {arguments}") == CommandResult { exit_code, stdout: truth }
  expect run_command("ring --only path {arguments}")
    == CommandResult { exit_code, stdout: model_path(touch, lead_size, bell) }
  expect run_command("ring {arguments}") == CommandResult {
    exit_code,
    stdout: "{model_table(touch, repeats, lead_size, bell)}\n{truth}",
  }

  expect run_command("ring --only courses {arguments}")
    == CommandResult { exit_code, stdout: model_courses(request, touch) }

  // The printed calling rings the same rows.
  letters = model_calling(request, touch)
  expect run_command("ring --only calling {arguments}")
    == CommandResult { exit_code, stdout: "{letters}\n" }
  uncalled = arguments_for(Request { ..request, calling: [], positions: [] }, spelling)
  expect run_command("ring --only rows --calling '{letters}' {uncalled}") == printed

  // The recovered notation rings the same rows, as far as the first return of the opening one.
  recovered = run_command("compress", input: printed.stdout)
  length = (rows[1..].find(rows[0]) else panic("the rows come round")) + 2
  expect run_command("ring {recovered.stdout.trim()} --only rows").stdout
    == as_lines(rows[..length])
  expect recovered.stderr.is_empty() == (length == rows.size)
}

fn check_draw(draw: Draw, bells: Bells, only_possible: Bool) {
  request = draw.fit(bells, only_possible)
  with_tool(() => check_touch(request, draw.spelling))
}

fn check_positions(draw: Draw, drawn: [DrawnPosition], bells: Bells) {
  request = by_positions(draw.fit(bells, only_possible: true), drawn)
  with_tool(() => check_touch(request, draw.spelling))
}

// This compares the command with itself, so it holds whatever the model takes a cover to be.
fn check_covers(request: Request, bells: Int) {
  (bare, covered) =
    (arguments_for(request, :terse), arguments_for(with_covers(request, bells), :terse))
  expect run_command("ring --only calling {covered}") == run_command("ring --only calling {bare}")

  n = request.opening().size
  covers = spell(rounds(bells)[n..])
  courses = run_command("ring --only courses {bare}").stdout
  expect run_command("ring --only courses {covered}").stdout
    == courses.lines().map(line => "{line[..n]}{covers}{line[n..]}\n").join("")
}

fn check_file(request: Request, spelling: Spelling, layout: Layout) {
  var line = notation_for(request, spelling), rest = copy request
  if layout.holds is :bells and rest.bells.take() is some(bells) { line.add(" --bells {bells}") }
  if layout.holds is :start and rest.start.take() is some(row) {
    line.add(" --start {spelling.cased(spell(row))}")
  }

  write_file("lead", layout.file(line))
  for only in [
    "", "--only rows", "--only path", "--only truth", "--only calling", "--only courses",
  ] {
    expected = run_command("ring {only} {arguments_for(request, spelling)}")
    options = "{only} {options_for(rest, spelling)}"
    expect run_command("ring --file lead {options}") == expected
    expect run_command("ring {options} --file -", input: layout.file(line)) == expected
  }
}

fn check_walk(walk: Walk, bells: Bells) {
  lead = pick_changes(walk.lead, bells, only_possible: true)
  var rows: List<List<Int>> = [shuffled(walk.shuffle, bells)], lines = List<Text>(), note = ""
  for at in 0..=walk.length {
    rows.push(next_row(rows[at], lead[at % lead.size]) else panic("the changes are possible"))
  }

  var rung_again = rows.map(spell)
  for at, row in rows {
    if walk.blanks.any(pick => pick == at) { lines.push(" ") }
    lines.push(spell(row))
    if note.is_empty() and 0 < at < rows.size - 1 and row == rows[0] {
      note = "bells: note: the opening row returns on line {lines.size}, so ring would stop there\n"
      rung_again.truncate(at + 1)
    }
  }

  comes_round = rows[1..].has(rows[0])
  if not comes_round {
    note = "bells: note: the rows don't come round, so ring would go on past them\n"
  }

  arguments = model_arguments(rows)
  recovered = run_command("compress", input: as_lines(lines))
  expect recovered == CommandResult { stdout: "{arguments}\n", stderr: note }

  printed = run_command("ring {arguments} --only rows").stdout
  expect run_command("ring --file - --only rows", input: "{arguments}\n").stdout == printed
  expect printed.starts_with(as_lines(rung_again))
  expect comes_round == (printed == as_lines(rung_again))

  // There's a note just if ring doesn't ring exactly these rows.
  expect recovered.stderr.is_empty() == (printed == as_lines(rows.map(spell)))
}

test "a touch matches the model" (draw: Draw, bells: Bells) with scenarios {
  check_draw(draw, bells, only_possible: false)
}

test "a touch of possible changes matches the model" (draw: Draw, bells: FewBells) with scenarios {
  check_draw(draw, bells, only_possible: true)
}

test "a touch on any number of bells matches the model" (draw: Draw, bells: Bells) with scenarios {
  check_draw(draw, bells, only_possible: true)
}

// Generated values lean toward short lists, so they seldom have several long calls at once. Here,
// every size is as likely as any other.
test "evenly drawn touches match the model on each number of bells" with scenarios {
  bells = each(1..=33)
  var rng = random.new(u64(100 * bells + each(0..if bells <= 8 { 25 } else { 3 })))
  check_draw(even_draw(edit rng), bells, only_possible: true)
}

test "a touch by positions matches the model" (draw: Draw, drawn: DrawnPositions, bells: FewBells)
    with scenarios {
  check_positions(draw, drawn, bells)
}

test "evenly drawn positions match the model on each number of bells" with scenarios {
  set_time_limit(120s)
  bells = each(1..=33)
  var rng = random.new(u64(100 * bells + each(0..if bells <= 8 { 25 } else { 3 })))
  drawn = even_positions(edit rng)
  check_positions(even_draw(edit rng), drawn, bells)
}

test "standard calls match the model on each number of bells" with scenarios {
  set_time_limit(120s)
  (bells, lead_end) = (each(4..=33), each(0..5))
  var rng = random.new(u64(100 * bells + lead_end))
  request = with_lead_end(bells, lead_end, edit rng)

  with_tool(() => {
    check_touch(by_positions(request, even_positions(edit rng)), :terse)
    for name in ["b", "s"] {
      if request.known_calls().any(call => call.letter == name) { continue }
      uncalled = arguments_for(Request { ..request, calling: [] }, :terse)
      for option in ["--positions {name}H", "--calling {name}"] {
        refusal = run_command("ring {option} {uncalled}")
        expect refusal.exit_code == 2 and refusal.stdout == ""
        expect refusal.stderr.contains("'{name}'") and refusal.stderr.contains("--call ")
      }
    }
  })
}

test "covers never change which calls are rung, or where" with scenarios {
  set_time_limit(120s)
  (working, lead_end, covers) = (each(4, 5, 6, 7, 8, 9, 12, 31), each(0..5), each(1, 2))
  var rng = random.new(u64(100 * working + 10 * lead_end + covers))
  request = with_lead_end(working, lead_end, edit rng)
  placed = by_positions(request, even_positions(edit rng))

  with_tool(() => {
    check_covers(placed, working + covers)
    check_touch(with_covers(placed, working + covers), :terse)

    // A call that's refused without the covers is refused with them.
    for letter in ["b", "s"] {
      call = Call { letter, changes: [], position: none }
      check_covers(Request { ..request, calling: [none, call] }, working + covers)
    }
  })
}

test "covers never change the calls of a drawn touch" (
  draw: Draw,
  drawn: DrawnPositions,
  working: FewBells,
  covers: FewBells,
) with scenarios {
  request = draw.fit(working, only_possible: true)
  plain = rounds(request.opening().size)

  // If nothing moves, the bells that are added aren't covers.
  if request.lead().all(named => next_row(plain, named) == plain) { return }
  with_tool(() => {
    check_covers(by_positions(request, drawn), plain.size + covers)
  })
}

test "a file is rung as its notation and option would be on the command line" (
  draw: Draw,
  bells: Bells,
  only_possible: Bool,
  layout: Layout,
) with scenarios {
  request = draw.fit(bells, only_possible)
  with_tool(() => check_file(request, draw.spelling, layout))
}

test "compress matches the model" (walk: Walk, few: FewBells, bells: Bells) with scenarios {
  with_tool(() => {
    check_walk(walk, few)
    check_walk(walk, bells)
  })
}

test "recovered notation of any length rings the rows again" with scenarios {
  (bells, changes) = (each(16, 33), each(100, 5_000, 30_000))
  var rng = random.new(u64(bells + changes))
  opening = shuffled(even_picks(edit rng, 0, each(0, 33)), bells)
  rows = as_lines(wander(opening, changes, edit rng))
  with_tool(() => {
    recovered = run_command("compress", input: rows).stdout
    expect (recovered.size > 128 * 1024) == (changes == 30_000)
    expect run_command("ring --file - --only rows", input: recovered).stdout == rows
  })
}
