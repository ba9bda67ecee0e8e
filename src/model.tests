// Compares the command with a slow model that's written from the spec, and shares no code with it.
// Here, bells and places are counted from 1.
import random
import server/scenarios { CommandResult, run_command, write_file }
import ./tool { with_tool }

type Bells = Int where 1 <= it <= 33

// On few bells, rows often repeat and touches often come round early.
type FewBells = Int where 1 <= it <= 7

// Chooses one of some things, by its remainder.
type Pick = Int where 0 <= it < 100

// Picks the places that are written for one change. With none, it's an x.
type Places = List<Pick> where it.size <= 7
type Section = List<Places> where 1 <= it.size <= 4
type Sections = List<Section> where 1 <= it.size <= 3
data DrawnCall { changes: Section, position: Pick? }
type DrawnCalls = List<DrawnCall> where it.size <= 3
type Calling = List<Pick> where 1 <= it.size <= 5

table Spelling | cross: Str | between: Str | is_lower: Bool {
  dotted       | ".x."      | "."          | false
  terse        | "x"        | "."          | true
  dashed       | "-"        | "."          | false
  spaced       | " X "      | " "          | true
}

// What's generated. `fit` makes a Request of it, for some number of bells.
data Draw {
  sections: Sections,
  calls: DrawnCalls,
  calling: Calling,
  shuffle: List<Pick>?,
  gives_bells: Bool,
  path: Pick?,
  observe: Pick?,
  spelling: Spelling,
}

// The places that are written for each of some changes.
type Changes = List<List<Int>>

data Call { letter: Text, changes: Changes, position: Int? }

// A call that's given by its position, such as H or :6.
data Placed { call: Call, position: Text }

// What a ringer asks for.
data Request {
  sections: List<Changes>,
  calls: List<Call>,
  calling: List<Call?>,
  positions: List<Placed> = [],
  start: List<Int>?,
  bells: Int?,
  path: Int?,
  observe: Int?,
}

fn rounds(bells: Int) -> List<Int> { List.filled_by(bells, at => at + 1) }
fn symbol(bell: Int) -> Text { "1234567890ETABCDFGHJKLMNPQRSUVWYZ"[bell - 1..bell] }
fn spell(bells: [Int]) -> Text { bells.map(symbol).join("") }
fn as_lines(lines: [Text]) -> Text { lines.join("\n") + "\n" }

// Most sets of places are impossible, so `only_possible` drops each place that would make one so.
fn Draw.fit(self, bells: Bells, only_possible: Bool) -> Request {
  var request = Request {
    sections: @sections.map(section => pick_changes(section, bells, only_possible)),
    calls: [],
    calling: [],
    start: @shuffle.map(picks => shuffled(picks, bells)),
    bells: if @gives_bells { bells } else { none },
    path: none,
    observe: none,
  }

  stage = request.opening().size
  lead_size = request.lead().size
  for at, call in @calls {
    changes = pick_changes(call.changes.first_items(lead_size), stage, only_possible)
    position = call.position.map(pick => pick % (lead_size - changes.size + 1) + 1)
    request.calls.push(Call { letter: "sbx"[at..at + 1], changes, position })
  }

  calls = request.known_calls()
  request.calling = @calling.map(pick => copy calls.get(pick % (calls.size + 1)))
  request.path = @path.map(pick => pick % stage + 1)
  request.observe = @observe.map(pick => pick % stage + 1)
  request
}

fn pick_changes(section: [Places], bells: Int, only_possible: Bool) -> Changes {
  section.map(picks => {
    var named = List<Int>()
    for place in rounds(bells) {
      if not picks.any(pick => pick % bells + 1 == place) { continue }
      if only_possible and next_row(rounds(bells), named + [place]) is none { continue }
      named.push(place)
    }

    named
  })
}

fn shuffled(picks: [Pick], bells: Int) -> List<Int> {
  var row = rounds(bells)
  for at, pick in picks { row.swap(at % bells, pick % bells) }
  row
}

fn Spelling.cased(self, text: Str) -> Text {
  if @is_lower { text.lower_ascii() } else { text.upper_ascii() }
}

fn Spelling.bell(self, bell: Int) -> Text {
  if self is :dotted { "{bell}" } else { @cased(symbol(bell)) }
}

fn Spelling.notation(self, changes: Changes) -> Text {
  var text = ""
  for at, named in changes {
    if at > 0 and named.size > 0 and changes[at - 1].size > 0 { text.add(@between) }
    text.add(if named.is_empty() { @cross } else { @cased(spell(named)) })
  }

  text
}

fn Request.notation(self, spelling: Spelling) -> Text {
  @sections.map(section => spelling.notation(section)).join(",")
}

fn Request.options(self, spelling: Spelling) -> Text {
  var options = ""
  if @bells is some(bells) { options.add(" -n {bells}") }
  if @start is some(row) { options.add(" --start {spelling.cased(spell(row))}") }
  if @path is some(bell) { options.add(" -p {spelling.bell(bell)}") }
  if @observe is some(bell) { options.add(" --observe {spelling.bell(bell)}") }

  for call in @calls {
    letter = if spelling is :spaced { call.letter.upper_ascii() } else { call.letter }
    options.add(" --call {letter}='{spelling.notation(call.changes)}'")
    if call.position is some(position) { options.add("@{position}") }
  }

  if @calling.size > 1 or (@calling.size == 1 and @known_calls().size > 0) {
    letters = @calling.map(call => "{call?.letter else "p"}")
    gap = if spelling is :spaced { " " } else { "" }
    options.add(" --calling '{spelling.cased(letters.join(gap))}'")
  }

  if @positions.size > 0 {
    items = @positions.map(placed => {
      letter = match placed.call.letter {
        "b" => if spelling is :dotted { "b" } else { "" }
        else => spelling.cased(placed.call.letter)
      }

      letter + spelling.cased(placed.position)
    })

    options.add(" --positions '{items.join(" ")}'")
  }

  options
}

fn Request.arguments(self, spelling: Spelling) -> Text {
  notation = @notation(spelling)

  // As in any command, the first -- ends the options.
  "{@options(spelling)}{if notation == "--" { " --" } else { "" }} '{notation}'"
}

// Returns none if the bells outside the still places can't all swap with a neighbor.
fn swap_pairs(row: [Int], still: [Int]) -> List<Int>? {
  var next = copy row, place = 1
  while place <= row.size {
    if not still.has(place) {
      if place == row.size or still.has(place + 1) { return none }
      next.swap(place - 1, place)
      place += 1
    }

    place += 1
  }

  next
}

// Supplies as few outside places as will let the bells pair.
fn next_row(row: [Int], named: [Int]) -> List<Int>? {
  swap_pairs(row, named)
    else swap_pairs(row, named + [row.size])
    else swap_pairs(row, named + [1])
    else swap_pairs(row, named + [1, row.size])
}

fn Request.lead(self) -> Changes {
  if @sections.size == 1 { return @sections[0] }
  @sections.flat_map(section => section + section.reversed()[1..])
}

fn fewest_bells(lead: Changes) -> Int {
  highest = lead.flat_map(named => named).max() else 1
  needs_partner = lead.any(named => named.is_empty()) and highest % 2 == 1 and highest < 33
  if needs_partner { highest + 1 } else { highest }
}

fn Request.opening(self) -> List<Int> { @start else rounds(@bells else fewest_bells(@lead())) }

// How many bells aren't covers.
fn Request.working(self) -> Int {
  plain = rounds(@opening().size)
  rows = @lead().filter_map(named => next_row(plain, named))
  plain.filter(place => rows.any(row => row[place - 1] != place)).max() else plain.size
}

// Names all the places that a change on the first `working` bells keeps still, and then the rest.
fn covered(named: [Int], working: Int, bells: Int) -> List<Int> {
  after = next_row(rounds(working), named) else panic("it's possible")
  rounds(bells).filter(place => place > working or after[place - 1] == place)
}

fn Request.has_standard_calls(self) -> Bool {
  (n, lead) = (@working(), @lead())
  after = next_row(rounds(@opening().size), lead[lead.size - 1]) else return false
  still = rounds(n).filter(place => after[place - 1] == place)
  n >= 6 and if n % 2 == 0 { still == [1, 2] or still == [1, n] } else { still == [1, 2, n] }
}

// The calls that are defined, and the standard ones that they don't take the place of.
fn Request.known_calls(self) -> List<Call> {
  if not @has_standard_calls() { return @calls }
  (n, bells) = (@working(), @opening().size)
  standard: List<Call> = [
    Call { letter: "b", changes: [covered([1, 4], n, bells)], position: none },
    Call { letter: "s", changes: [covered([1, 2, 3, 4], n, bells)], position: none },
  ]
  @calls + standard.filter(call => @calls.all(own => own.letter != call.letter))
}

// A row, and the call, if any, that began with the change that made it. With a call, it has the
// position that the call was made at.
data Rung { row: List<Int>, call: Text? = none, position: Text? = none }

fn Request.first_called(self, called: Call?) -> Int {
  call = called else return 1
  call.position else (@lead().size - call.changes.size + 1)
}

// Returns a whole lead's rows, and the one before them.
fn Request.ring_lead(self, from: [Int], called: Call?) -> List<List<Int>> {
  var lead = @lead(), rows: List<List<Int>> = [from]
  if called is some(call) {
    for at, named in call.changes { lead[@first_called(called) - 1 + at] = named }
  }

  for at, named in lead {
    rows.push(next_row(rows[at], named) else panic("they're possible"))
  }

  rows
}

// Every way to write where the observation bell is at the end of these rows, the usual one first.
fn Request.positions_after(self, rows: [List<Int>]) -> List<Text> {
  (before, end) = (rows[rows.size - 2], rows[rows.size - 1])
  (n, place) = (@working(), @observed_place(end))
  (wrong, middle) = if n % 2 == 1 and @has_standard_calls() {
    (n - 2, n - 1)
  } else {
    (n - 1, n - 2)
  }

  places = [n, wrong, if n > 1 and before[1] == end[1] { 2 } else { 3 }, 2, 3, 4, middle, 5]
  var positions = List<Text>()
  for at, named in places {
    if named == place { positions.push("HWBITFMV"[at..at + 1]) }
  }

  positions + [":{place}"]
}

// Adds plain leads to a part until `is_due` accepts the row that they've reached, and returns that
// row. This is none if they come back to the first row, as they'd then only repeat themselves.
fn Request.ring_plain(
  self,
  edit part: List<Call?>,
  first: [Int],
  is_due: fn([Int]) -> Bool,
) -> List<Int>? {
  var row = copy first
  while not is_due(row) {
    part.push(none)
    row = @ring_lead(row, none)[@lead().size]
    if row == first { return none }
  }

  row
}

// Returns the calling of a part that begins with this row, or none if it can't be finished.
fn Request.part(self, first: [Int]) -> List<Call?>? {
  if @positions.is_empty() { return @calling }
  var part = List<Call?>(), row = copy first
  for placed in @positions {
    row = try @ring_plain(edit part, row, from => {
      @positions_after(@ring_lead(from, placed.call)).has(placed.position)
    })

    part.push(placed.call)
    row = @ring_lead(row, placed.call)[@lead().size]
  }

  _ = try @ring_plain(edit part, row, end => @is_course_end(end))
  part
}

// Returns none if a change is impossible, or a position is out of reach.
fn Request.touch(self) -> List<Rung>? {
  opening = @opening()
  for named in @lead() + @calls.flat_map(call => call.changes) { _ = try next_row(opening, named) }

  var touch: List<Rung> = [Rung { row: opening }], is_calling_done = false
  loop {
    part = try @part(touch[touch.size - 1].row)
    last = if @positions.is_empty() {
      part.size - 1
    } else {
      try part.find_last_where(called => called is not none)
    }

    for number, called in part {
      rows = @ring_lead(touch[touch.size - 1].row, called)
      first_called = @first_called(called)
      for at, row in rows[1..] {
        touch.push(
          if at + 1 == first_called and called is some(call) {
            Rung { row, call: call.letter, position: @positions_after(rows)[0] }
          } else {
            Rung { row }
          }
        )

        if number == last and at + 1 == first_called { is_calling_done = true }
        if is_calling_done and row == opening { return touch }
      }
    }
  }
}

// Gives for each row the one that it repeats, if any. The final return repeats none.
fn model_repeats(rows: [Text]) -> List<Int?> {
  List.filled_by(rows.size, at => if at < rows.size - 1 { rows[..at].find(rows[at]) } else { none })
}

fn counted(count: Int, noun: Str) -> Text {
  "{count.with_commas()} {noun}{if count == 1 { "" } else { "s" }}"
}

fn model_truth(rows: [Text], repeats: [Int?]) -> Text {
  var lines = List<Text>()
  for at, repeated in repeats {
    if repeated is some(first) { lines.push("Row {at} repeats row {first}: {rows[at]}") }
  }

  length = "{counted(rows.size - 1, "change")} on {counted(rows[0].size, "bell")}"
  if lines.is_empty() { return "True: {length}, and no row repeats.\n" }
  as_lines(lines) + "False: {length}, with {counted(lines.size, "repeat")}.\n"
}

fn model_path(touch: [Rung], lead_size: Int, bell: Int) -> Text {
  var text = ""
  for at, rung in touch {
    place = (rung.row.find(bell) else panic("each row has each bell")) + 1
    text.add(if at == 0 { "{place}" } else { " {place}" })
    if 0 < at < touch.size - 1 and at % lead_size == 0 { text.add("\n{place}") }
  }

  text + "\n"
}

fn Request.observed_place(self, row: [Int]) -> Int {
  bell = @observe else @opening()[..@working()].max() else panic("some bell isn't a cover")
  (row.find(bell) else panic("each row has each bell")) + 1
}

fn Request.is_course_end(self, row: [Int]) -> Bool {
  @observed_place(row) == @observed_place(@opening())
}

// The rows of each lead that was begun, in each course.
fn Request.courses(self, touch: [Rung]) -> List<List<List<Rung>>> {
  var courses: List<List<List<Rung>>> = [[]]
  for lead in touch[1..].chunks(@lead().size) {
    courses[courses.size - 1].push(lead)
    if @is_course_end(lead[lead.size - 1].row) { courses.push([]) }
  }

  courses.filter(course => course.size > 0)
}

fn letter_of(lead: [Rung]) -> Text { lead.filter_map(rung => rung.call).first() else "p" }

fn model_calling(request: Request, touch: [Rung]) -> Text {
  request.courses(touch).map(course => course.map(letter_of).join("")).join(" ")
}

fn model_courses(request: Request, touch: [Rung]) -> Text {
  as_lines(request.courses(touch).map(course => {
    rungs = course.flat_map(lead => lead)
    calls = rungs.filter_map(rung => "{(try rung.call).replace("b", "")}{try rung.position}")
    spell(rungs[rungs.size - 1].row) + if calls.is_empty() { "" } else { "  {calls.join(" ")}" }
  }))
}

// Names a change by the places in which two rows have the same bell.
fn change_between(before: [Int], after: [Int]) -> Text {
  still = rounds(before.size).filter(place => before[place - 1] == after[place - 1])
  if still.is_empty() { "x" } else { spell(still) }
}

fn model_table(touch: [Rung], repeats: [Int?], lead_size: Int, bell: Int) -> Text {
  var changes: List<Text> = [""], lines = List<Text>()
  for at in 1..touch.size {
    changes.push(change_between(touch[at - 1].row, touch[at].row))
  }

  width = changes.map(change => change.size).max() else 0
  for at, rung in touch {
    var remarks = List<Text>()
    if rung.call is some(letter) { remarks.push("call {letter}") }
    if at > 0 and at % lead_size == 0 { remarks.push("end of lead {at / lead_size}") }
    if repeats[at] is some(first) { remarks.push("repeats row {first}") }

    columns: List<Text> = [
      "{at}".pad_start("{touch.size - 1}".size),
      changes[at].pad_end(width),
      spell(rung.row),
      rung.row.map(other => if other == bell { symbol(bell) } else { "." }).join(" "),
      remarks.join(", "),
    ]
    lines.push(columns.join("  ").trim_end())
  }

  as_lines(lines)
}

fn check_touch(request: Request, spelling: Spelling) {
  arguments = request.arguments(spelling)
  printed = run_command("ring --only rows {arguments}")
  touch = request.touch() else {
    reason = if request.positions.is_empty() { "nobody to swap with" } else { "would never" }
    expect printed.exit_code == 2 and printed.stdout == "" and printed.stderr.contains(reason)
    return
  }

  rows = touch.map(rung => spell(rung.row))
  repeats = model_repeats(rows)
  exit_code = if repeats.all(repeated => repeated is none) { 0 } else { 1 }
  truth = model_truth(rows, repeats)
  lead_size = request.lead().size
  bell = request.path else rows[0].size
  expect printed == CommandResult { exit_code, stdout: as_lines(rows) }
  expect run_command("ring --only truth {arguments}") == CommandResult { exit_code, stdout: truth }
  expect run_command("ring --only path {arguments}")
    == CommandResult { exit_code, stdout: model_path(touch, lead_size, bell) }
  expect run_command("ring {arguments}") == CommandResult {
    exit_code,
    stdout: "{model_table(touch, repeats, lead_size, bell)}\n{truth}",
  }

  expect run_command("ring --only courses {arguments}")
    == CommandResult { exit_code, stdout: model_courses(request, touch) }

  // The printed calling rings the same rows.
  letters = model_calling(request, touch)
  expect run_command("ring --only calling {arguments}")
    == CommandResult { exit_code, stdout: "{letters}\n" }
  uncalled = Request { ..request, calling: [], positions: [] }.arguments(spelling)
  expect run_command("ring --only rows --calling '{letters}' {uncalled}") == printed

  // The recovered notation rings the same rows, as far as the first return of the opening one.
  recovered = run_command("compress", input: printed.stdout)
  length = (rows[1..].find(rows[0]) else panic("the rows come round")) + 2
  expect run_command("ring {recovered.stdout.trim()} --only rows").stdout
    == as_lines(rows[..length])
  expect recovered.stderr.is_empty() == (length == rows.size)
}

fn check_draw(draw: Draw, bells: Bells, only_possible: Bool) {
  request = draw.fit(bells, only_possible)
  with_tool(() => check_touch(request, draw.spelling))
}

test "a touch matches the model" (draw: Draw, bells: Bells) with scenarios {
  check_draw(draw, bells, only_possible: false)
}

test "a touch of possible changes matches the model" (draw: Draw, bells: FewBells) with scenarios {
  check_draw(draw, bells, only_possible: true)
}

test "a touch on any number of bells matches the model" (draw: Draw, bells: Bells) with scenarios {
  check_draw(draw, bells, only_possible: true)
}

// Generated values lean toward short lists, so they seldom have several long calls at once. Here,
// every size is as likely as any other.
test "evenly drawn touches match the model on each number of bells" with scenarios {
  bells = each(1..=33)
  var rng = random.new(u64(100 * bells + each(0..if bells <= 8 { 25 } else { 3 })))
  check_draw(even_draw(edit rng), bells, only_possible: true)
}

fn even_draw(edit rng: random.Rng) -> Draw {
  Draw {
    sections: List.filled_by(1 + rng.below(3), _ => even_section(edit rng)),
    calls: List.filled_by(rng.below(4), _ => {
      DrawnCall { changes: even_section(edit rng), position: even_picks(edit rng, 0, 1).first() }
    }),
    calling: even_picks(edit rng, 1, 5),
    shuffle: if rng.below(2) == 0 { even_picks(edit rng, 1, 33) } else { none },
    gives_bells: rng.below(2) == 0,
    path: even_picks(edit rng, 0, 1).first(),
    observe: even_picks(edit rng, 0, 1).first(),
    spelling: Spelling.all[rng.below(Spelling.all.size)],
  }
}

fn even_section(edit rng: random.Rng) -> Section {
  List.filled_by(1 + rng.below(4), _ => even_picks(edit rng, 0, 7))
}

fn even_picks(edit rng: random.Rng, fewest: Size, most: Size) -> List<Pick> {
  List.filled_by(fewest + rng.below(most - fewest + 1), _ => Pick(rng.below(100)))
}

// Picks a call, and a position for it.
data DrawnPosition { call: Pick, plain_leads: Pick, name: Pick }
type DrawnPositions = List<DrawnPosition> where 1 <= it.size <= 5

// Most positions never come up, so most of these are found by ringing some leads and looking.
fn Request.by_positions(self, drawn: [DrawnPosition]) -> Request {
  var request = Request { ..self, calling: [] }, row = @opening()
  if @known_calls().is_empty() {
    request.calls.push(Call { letter: "b", changes: [[1]], position: none })
  }

  calls = request.known_calls()
  for picks in drawn {
    call = calls[picks.call % calls.size]
    for _ in 0..(picks.plain_leads % 8) { row = @ring_lead(row, none)[@lead().size] }
    rows = @ring_lead(row, call)
    names: List<Text> = if picks.name < 90 {
      @positions_after(rows)
    } else {
      ["H", "W", "M", "I", "T", "F", "V", "B", ":0", ":{picks.plain_leads % 35}"]
    }

    request.positions.push(Placed { call, position: names[picks.name % names.size] })
    row = rows[@lead().size]
  }

  request
}

fn check_positions(draw: Draw, drawn: [DrawnPosition], bells: Bells) {
  request = draw.fit(bells, only_possible: true).by_positions(drawn)
  with_tool(() => check_touch(request, draw.spelling))
}

test "a touch by positions matches the model" (draw: Draw, drawn: DrawnPositions, bells: FewBells)
    with scenarios {
  check_positions(draw, drawn, bells)
}

test "evenly drawn positions match the model on each number of bells" with scenarios {
  set_time_limit(120s)
  bells = each(1..=33)
  var rng = random.new(u64(100 * bells + each(0..if bells <= 8 { 25 } else { 3 })))
  drawn = even_positions(edit rng)
  check_positions(even_draw(edit rng), drawn, bells)
}

fn even_positions(edit rng: random.Rng) -> List<DrawnPosition> {
  List.filled_by(1 + rng.below(5), _ => {
    picks = even_picks(edit rng, 3, 3)
    DrawnPosition { call: picks[0], plain_leads: picks[1], name: picks[2] }
  })
}

// Drawn leads seldom end as the standard calls need, so these end in those ways and in some near
// misses. One call may be defined, for the bob, the single or neither.
fn with_lead_end(bells: Bells, lead_end: Int, edit rng: random.Rng) -> Request {
  var request = Draw { ..even_draw(edit rng), gives_bells: true }.fit(bells, only_possible: true)
  lead_ends: Changes = [[2], [1, 2], [1], [bells], [1, 4]]
  request.sections = [request.lead() + [lead_ends[lead_end]]]
  letter = "bsx"[(bells + lead_end) % 3..].first_bytes(1)
  request.calls = request.calls.first_items(1).map(call => Call { ..call, letter })
  request
}

test "standard calls match the model on each number of bells" with scenarios {
  set_time_limit(120s)
  (bells, lead_end) = (each(4..=33), each(0..5))
  var rng = random.new(u64(100 * bells + lead_end))
  request = with_lead_end(bells, lead_end, edit rng)

  with_tool(() => {
    check_touch(request.by_positions(even_positions(edit rng)), :terse)
    for name in ["b", "s"] {
      if request.known_calls().any(call => call.letter == name) { continue }
      uncalled = Request { ..request, calling: [] }.arguments(:terse)
      for option in ["--positions {name}H", "--calling {name}"] {
        refusal = run_command("ring {option} {uncalled}")
        expect refusal.exit_code == 2 and refusal.stdout == ""
        expect refusal.stderr.contains("'{name}'") and refusal.stderr.contains("--call ")
      }
    }
  })
}

fn Call.covered(self, working: Int, bells: Int) -> Call {
  Call { ..self, changes: @changes.map(named => covered(named, working, bells)) }
}

// The same request on more bells, which stay behind the others in every change and call.
fn Request.covered(self, bells: Int) -> Request {
  n = @opening().size
  Request {
    ..self,
    sections: @sections.map(section => section.map(named => covered(named, n, bells))),
    calls: @calls.map(call => call.covered(n, bells)),
    calling: @calling.map(called => called?.covered(n, bells)),
    positions: @positions.map(placed => Placed { ..placed, call: placed.call.covered(n, bells) }),
    start: @start.map(row => row + rounds(bells)[n..]),
    bells,
  }
}

// This compares the command with itself, so it holds whatever the model takes a cover to be.
fn check_covers(request: Request, bells: Int) {
  (bare, with_covers) = (request.arguments(:terse), request.covered(bells).arguments(:terse))
  expect run_command("ring --only calling {with_covers}")
    == run_command("ring --only calling {bare}")

  n = request.opening().size
  covers = spell(rounds(bells)[n..])
  courses = run_command("ring --only courses {bare}").stdout
  expect run_command("ring --only courses {with_covers}").stdout
    == courses.lines().map(line => "{line[..n]}{covers}{line[n..]}\n").join("")
}

test "covers never change which calls are rung, or where" with scenarios {
  set_time_limit(120s)
  (working, lead_end, covers) = (each(4, 5, 6, 7, 8, 9, 12, 31), each(0..5), each(1, 2))
  var rng = random.new(u64(100 * working + 10 * lead_end + covers))
  request = with_lead_end(working, lead_end, edit rng)
  by_positions = request.by_positions(even_positions(edit rng))

  with_tool(() => {
    check_covers(by_positions, working + covers)
    check_touch(by_positions.covered(working + covers), :terse)

    // A call that's refused without the covers is refused with them.
    for letter in ["b", "s"] {
      call = Call { letter, changes: [], position: none }
      check_covers(Request { ..request, calling: [none, call] }, working + covers)
    }
  })
}

test "covers never change the calls of a drawn touch" (
  draw: Draw,
  drawn: DrawnPositions,
  working: FewBells,
  covers: FewBells,
) with scenarios {
  request = draw.fit(working, only_possible: true)
  plain = rounds(request.opening().size)

  // If nothing moves, the bells that are added aren't covers.
  if request.lead().all(named => next_row(plain, named) == plain) { return }
  with_tool(() => {
    check_covers(request.by_positions(drawn), plain.size + covers)
  })
}

const gaps: List<Text> = [" ", "\t", "\n", "\r\n", "\r", " \n\n\t", "\u{c}", "\u{85}", "\u{2028}"]

// How a file is laid out. Its spaces take turns at the gaps that are picked.
data Layout { has_mark: Bool, is_padded: Bool, gaps: List<Pick>, holds: Held }
type Held = bells | start | no_option

fn Layout.file(self, line: Str) -> Text {
  var file: Text = if @has_mark { "\u{feff}" } else { "" }
  for at, word in (if @is_padded { " {line} " } else { "{line}" }).split(' ').list() {
    if at > 0 {
      file.add(if @gaps.is_empty() { " " } else { gaps[@gaps[at % @gaps.size] % gaps.size] })
    }

    file.add(word)
  }

  file
}

fn check_file(request: Request, spelling: Spelling, layout: Layout) {
  var line = request.notation(spelling), rest = copy request
  if layout.holds is :bells and rest.bells.take() is some(bells) { line.add(" --bells {bells}") }
  if layout.holds is :start and rest.start.take() is some(row) {
    line.add(" --start {spelling.cased(spell(row))}")
  }

  write_file("lead", layout.file(line))
  for only in [
    "", "--only rows", "--only path", "--only truth", "--only calling", "--only courses",
  ] {
    expected = run_command("ring {only} {request.arguments(spelling)}")
    options = "{only} {rest.options(spelling)}"
    expect run_command("ring --file lead {options}") == expected
    expect run_command("ring {options} --file -", input: layout.file(line)) == expected
  }
}

test "a file is rung as its notation and option would be on the command line" (
  draw: Draw,
  bells: Bells,
  only_possible: Bool,
  layout: Layout,
) with scenarios {
  request = draw.fit(bells, only_possible)
  with_tool(() => check_file(request, draw.spelling, layout))
}

// The shortest lead that makes the changes when it's rung a whole number of times.
fn shortest_lead(changes: [Text]) -> List<Text> {
  for size in 1..changes.size {
    if changes[size..] + changes[..size] == changes { return changes[..size] }
  }

  changes
}

fn dotted(changes: [Text]) -> Text { changes.join(".").replace(".x", "x").replace("x.", "x") }

// The comma goes as late as it can.
fn model_notation(lead: [Text]) -> Text {
  for comma in reverse 1..lead.size {
    (front, back) = (lead[..comma], lead[comma..])
    if lead.size == 2 or front.size % 2 == 0 or back.size % 2 == 0 { continue }
    if front.reversed() == front and back.reversed() == back {
      return "{dotted(front[..front.size / 2 + 1])},{dotted(back[..back.size / 2 + 1])}"
    }
  }

  dotted(lead)
}

fn model_arguments(rows: [List<Int>]) -> Text {
  bells = rows[0].size
  lead = shortest_lead(List.filled_by(rows.size - 1, at => change_between(rows[at], rows[at + 1])))
  notation = model_notation(lead)
  if rows[0] != rounds(bells) { return "{notation} --start {spell(rows[0])}" }
  named = lead.map(change => rounds(bells).filter(place => change.contains(symbol(place))))
  if fewest_bells(named) == bells { notation } else { "{notation} --bells {bells}" }
}

// Rows that needn't come round, or end with a lead. A blank line goes before each row that's
// picked.
data Walk { lead: Section, length: Pick, shuffle: List<Pick>, blanks: List<Pick> }

fn check_walk(walk: Walk, bells: Bells) {
  lead = pick_changes(walk.lead, bells, only_possible: true)
  var rows: List<List<Int>> = [shuffled(walk.shuffle, bells)], lines = List<Text>(), note = ""
  for at in 0..=walk.length {
    rows.push(next_row(rows[at], lead[at % lead.size]) else panic("the changes are possible"))
  }

  var rung_again = rows.map(spell)
  for at, row in rows {
    if walk.blanks.any(pick => pick == at) { lines.push(" ") }
    lines.push(spell(row))
    if note.is_empty() and 0 < at < rows.size - 1 and row == rows[0] {
      note = "bells: note: the opening row returns on line {lines.size}, so ring would stop there\n"
      rung_again.truncate(at + 1)
    }
  }

  comes_round = rows[1..].has(rows[0])
  if not comes_round {
    note = "bells: note: the rows don't come round, so ring would go on past them\n"
  }

  arguments = model_arguments(rows)
  recovered = run_command("compress", input: as_lines(lines))
  expect recovered == CommandResult { stdout: "{arguments}\n", stderr: note }

  printed = run_command("ring {arguments} --only rows").stdout
  expect run_command("ring --file - --only rows", input: "{arguments}\n").stdout == printed
  expect printed.starts_with(as_lines(rung_again))
  expect comes_round == (printed == as_lines(rung_again))

  // There's a note just if ring doesn't ring exactly these rows.
  expect recovered.stderr.is_empty() == (printed == as_lines(rows.map(spell)))
}

test "compress matches the model" (walk: Walk, few: FewBells, bells: Bells) with scenarios {
  with_tool(() => {
    check_walk(walk, few)
    check_walk(walk, bells)
  })
}

// Swaps pairs at random for this many changes, and then sorts the bells back to the opening row.
fn wander(opening: [Int], changes: Int, edit rng: random.Rng) -> List<Text> {
  var rows: List<Text> = [spell(opening)], places = rounds(opening.size)
  while rows.size <= changes or not places.is_sorted() {
    var at = 1
    while at < places.size {
      is_wanted = if rows.size <= changes { rng.below(2) == 0 } else { places[at - 1] > places[at] }
      if is_wanted { places.swap(at - 1, at) }
      at += if is_wanted { 2 } else { 1 }
    }

    rows.push(spell(places.map(place => opening[place - 1])))
  }

  rows
}

test "recovered notation of any length rings the rows again" with scenarios {
  (bells, changes) = (each(16, 33), each(100, 5_000, 30_000))
  var rng = random.new(u64(bells + changes))
  opening = shuffled(even_picks(edit rng, 0, each(0, 33)), bells)
  rows = as_lines(wander(opening, changes, edit rng))
  with_tool(() => {
    recovered = run_command("compress", input: rows).stdout
    expect (recovered.size > 128 * 1024) == (changes == 30_000)
    expect run_command("ring --file - --only rows", input: recovered).stdout == rows
  })
}
