// A slow model of the command, which is written from the spec and shares no code with it.
// Here, bells and places are counted from 1.

// The places that are written for each of some changes.
pub type Changes = List<List<Int>>

pub data Call { letter: Text, changes: Changes, position: Int? }

// A call that's given by its position, such as H or :6.
pub data Placed { call: Call, position: Text }

// What a ringer asks for.
pub data Request {
  sections: List<Changes>,
  calls: List<Call>,
  calling: List<Call?>,
  positions: List<Placed> = [],
  start: List<Int>?,
  bells: Int?,
  path: Int?,
  observe: Int?,
}

pub fn rounds(bells: Int) -> List<Int> { List.filled_by(bells, at => at + 1) }
pub fn symbol(bell: Int) -> Text { "1234567890ETABCDFGHJKLMNPQRSUVWYZ"[bell - 1..bell] }
pub fn spell(bells: [Int]) -> Text { bells.map(symbol).join("") }
pub fn as_lines(lines: [Text]) -> Text { lines.join("\n") + "\n" }

// Ringing

// Returns none if the bells outside the still places can't all swap with a neighbor.
fn swap_pairs(row: [Int], still: [Int]) -> List<Int>? {
  var next = copy row, place = 1
  while place <= row.size {
    if not still.has(place) {
      if place == row.size or still.has(place + 1) { return none }
      next.swap(place - 1, place)
      place += 1
    }

    place += 1
  }

  next
}

// Supplies as few outside places as will let the bells pair.
pub fn next_row(row: [Int], named: [Int]) -> List<Int>? {
  swap_pairs(row, named)
    else swap_pairs(row, named + [row.size])
    else swap_pairs(row, named + [1])
    else swap_pairs(row, named + [1, row.size])
}

pub fn Request.lead(self) -> Changes {
  if @sections.size == 1 { return @sections[0] }
  @sections.flat_map(section => section + section.reversed()[1..])
}

fn fewest_bells(lead: Changes) -> Int {
  highest = lead.flat_map(named => named).max() else 1
  needs_partner = lead.any(named => named.is_empty()) and highest % 2 == 1 and highest < 33
  if needs_partner { highest + 1 } else { highest }
}

pub fn Request.opening(self) -> List<Int> { @start else rounds(@bells else fewest_bells(@lead())) }

// How many bells aren't covers.
fn Request.working(self) -> Int {
  plain = rounds(@opening().size)
  rows = @lead().filter_map(named => next_row(plain, named))
  plain.filter(place => rows.any(row => row[place - 1] != place)).max() else plain.size
}

// Names all the places that a change on the first `working` bells keeps still, and then the rest.
pub fn still_places(named: [Int], working: Int, bells: Int) -> List<Int> {
  after = next_row(rounds(working), named) else panic("it's possible")
  rounds(bells).filter(place => place > working or after[place - 1] == place)
}

fn Request.has_standard_calls(self) -> Bool {
  (n, lead) = (@working(), @lead())
  after = next_row(rounds(@opening().size), lead[lead.size - 1]) else return false
  still = rounds(n).filter(place => after[place - 1] == place)
  n >= 6 and if n % 2 == 0 { still == [1, 2] or still == [1, n] } else { still == [1, 2, n] }
}

// The calls that are defined, and the standard ones that they don't take the place of.
pub fn Request.known_calls(self) -> List<Call> {
  if not @has_standard_calls() { return @calls }
  (n, bells) = (@working(), @opening().size)
  standard: List<Call> = [
    Call { letter: "b", changes: [still_places([1, 4], n, bells)], position: none },
    Call { letter: "s", changes: [still_places([1, 2, 3, 4], n, bells)], position: none },
  ]
  @calls + standard.filter(call => @calls.all(own => own.letter != call.letter))
}

// A row, and the call, if any, that began with the change that made it. With a call, it has the
// position that the call was made at.
pub data Rung { row: List<Int>, call: Text? = none, position: Text? = none }

fn Request.first_called(self, called: Call?) -> Int {
  call = called else return 1
  call.position else (@lead().size - call.changes.size + 1)
}

// Returns a whole lead's rows, and the one before them.
pub fn Request.ring_lead(self, from: [Int], called: Call?) -> List<List<Int>> {
  var lead = @lead(), rows: List<List<Int>> = [from]
  if called is some(call) {
    for at, named in call.changes { lead[@first_called(called) - 1 + at] = named }
  }

  for at, named in lead {
    rows.push(next_row(rows[at], named) else panic("they're possible"))
  }

  rows
}

// Every way to write where the observation bell is at the end of these rows, the usual one first.
pub fn Request.positions_after(self, rows: [List<Int>]) -> List<Text> {
  (before, end) = (rows[rows.size - 2], rows[rows.size - 1])
  (n, place) = (@working(), @observed_place(end))
  (wrong, middle) = if n % 2 == 1 and @has_standard_calls() {
    (n - 2, n - 1)
  } else {
    (n - 1, n - 2)
  }

  places = [n, wrong, if n > 1 and before[1] == end[1] { 2 } else { 3 }, 2, 3, 4, middle, 5]
  var positions = List<Text>()
  for at, named in places {
    if named == place { positions.push("HWBITFMV"[at..at + 1]) }
  }

  positions + [":{place}"]
}

// Adds plain leads to a part until `is_due` accepts the row that they've reached, and returns that
// row. This is none if they come back to the first row, as they'd then only repeat themselves.
fn Request.ring_plain(
  self,
  edit part: List<Call?>,
  first: [Int],
  is_due: fn([Int]) -> Bool,
) -> List<Int>? {
  var row = copy first
  while not is_due(row) {
    part.push(none)
    row = @ring_lead(row, none)[@lead().size]
    if row == first { return none }
  }

  row
}

// Returns the calling of a part that begins with this row, or none if it can't be finished.
fn Request.part(self, first: [Int]) -> List<Call?>? {
  if @positions.is_empty() { return @calling }
  var part = List<Call?>(), row = copy first
  for placed in @positions {
    row = try @ring_plain(edit part, row, from => {
      @positions_after(@ring_lead(from, placed.call)).has(placed.position)
    })

    part.push(placed.call)
    row = @ring_lead(row, placed.call)[@lead().size]
  }

  _ = try @ring_plain(edit part, row, end => @is_course_end(end))
  part
}

// Returns none if a change is impossible, or a position is out of reach.
pub fn Request.touch(self) -> List<Rung>? {
  opening = @opening()
  for named in @lead() + @calls.flat_map(call => call.changes) { _ = try next_row(opening, named) }

  var touch: List<Rung> = [Rung { row: opening }], is_calling_done = false
  loop {
    part = try @part(touch[touch.size - 1].row)
    last = if @positions.is_empty() {
      part.size - 1
    } else {
      try part.find_last_where(called => called is not none)
    }

    for number, called in part {
      rows = @ring_lead(touch[touch.size - 1].row, called)
      first_called = @first_called(called)
      for at, row in rows[1..] {
        touch.push(
          if at + 1 == first_called and called is some(call) {
            Rung { row, call: call.letter, position: @positions_after(rows)[0] }
          } else {
            Rung { row }
          }
        )

        if number == last and at + 1 == first_called { is_calling_done = true }
        if is_calling_done and row == opening { return touch }
      }
    }
  }
}

fn Request.observed_place(self, row: [Int]) -> Int {
  bell = @observe else @opening()[..@working()].max() else panic("some bell isn't a cover")
  (row.find(bell) else panic("each row has each bell")) + 1
}

fn Request.is_course_end(self, row: [Int]) -> Bool {
  @observed_place(row) == @observed_place(@opening())
}

// What ring prints

// Gives for each row the one that it repeats, if any. The final return repeats none.
pub fn model_repeats(rows: [Text]) -> List<Int?> {
  List.filled_by(rows.size, at => if at < rows.size - 1 { rows[..at].find(rows[at]) } else { none })
}

fn counted(count: Int, noun: Str) -> Text {
  "{count.with_commas()} {noun}{if count == 1 { "" } else { "s" }}"
}

pub fn model_truth(rows: [Text], repeats: [Int?]) -> Text {
  var lines = List<Text>()
  for at, repeated in repeats {
    if repeated is some(first) { lines.push("Row {at} repeats row {first}: {rows[at]}") }
  }

  length = "{counted(rows.size - 1, "change")} on {counted(rows[0].size, "bell")}"
  if lines.is_empty() { return "True: {length}, and no row repeats.\n" }
  as_lines(lines) + "False: {length}, with {counted(lines.size, "repeat")}.\n"
}

pub fn model_path(touch: [Rung], lead_size: Int, bell: Int) -> Text {
  var text = ""
  for at, rung in touch {
    place = (rung.row.find(bell) else panic("each row has each bell")) + 1
    text.add(if at == 0 { "{place}" } else { " {place}" })
    if 0 < at < touch.size - 1 and at % lead_size == 0 { text.add("\n{place}") }
  }

  text + "\n"
}

// The rows of each lead that was begun, in each course.
fn Request.courses(self, touch: [Rung]) -> List<List<List<Rung>>> {
  var courses: List<List<List<Rung>>> = [[]]
  for lead in touch[1..].chunks(@lead().size) {
    courses[courses.size - 1].push(lead)
    if @is_course_end(lead[lead.size - 1].row) { courses.push([]) }
  }

  courses.filter(course => course.size > 0)
}

fn letter_of(lead: [Rung]) -> Text { lead.filter_map(rung => rung.call).first() else "p" }

pub fn model_calling(request: Request, touch: [Rung]) -> Text {
  request.courses(touch).map(course => course.map(letter_of).join("")).join(" ")
}

pub fn model_courses(request: Request, touch: [Rung]) -> Text {
  as_lines(request.courses(touch).map(course => {
    rungs = course.flat_map(lead => lead)
    calls = rungs.filter_map(rung => "{(try rung.call).replace("b", "")}{try rung.position}")
    spell(rungs[rungs.size - 1].row) + if calls.is_empty() { "" } else { "  {calls.join(" ")}" }
  }))
}

// Names a change by the places in which two rows have the same bell.
fn change_between(before: [Int], after: [Int]) -> Text {
  still = rounds(before.size).filter(place => before[place - 1] == after[place - 1])
  if still.is_empty() { "x" } else { spell(still) }
}

pub fn model_table(touch: [Rung], repeats: [Int?], lead_size: Int, bell: Int) -> Text {
  var changes: List<Text> = [""], lines = List<Text>()
  for at in 1..touch.size {
    changes.push(change_between(touch[at - 1].row, touch[at].row))
  }

  width = changes.map(change => change.size).max() else 0
  for at, rung in touch {
    var remarks = List<Text>()
    if rung.call is some(letter) { remarks.push("call {letter}") }
    if at > 0 and at % lead_size == 0 { remarks.push("end of lead {at / lead_size}") }
    if repeats[at] is some(first) { remarks.push("repeats row {first}") }

    columns: List<Text> = [
      "{at}".pad_start("{touch.size - 1}".size),
      changes[at].pad_end(width),
      spell(rung.row),
      rung.row.map(other => if other == bell { symbol(bell) } else { "." }).join(" "),
      remarks.join(", "),
    ]
    lines.push(columns.join("  ").trim_end())
  }

  as_lines(lines)
}

// What compress prints

// The shortest lead that makes the changes when it's rung a whole number of times.
fn shortest_lead(changes: [Text]) -> List<Text> {
  for size in 1..changes.size {
    if changes[size..] + changes[..size] == changes { return changes[..size] }
  }

  changes
}

fn dotted(changes: [Text]) -> Text { changes.join(".").replace(".x", "x").replace("x.", "x") }

// The comma goes as late as it can.
fn model_notation(lead: [Text]) -> Text {
  for comma in reverse 1..lead.size {
    (front, back) = (lead[..comma], lead[comma..])
    if lead.size == 2 or front.size % 2 == 0 or back.size % 2 == 0 { continue }
    if front.reversed() == front and back.reversed() == back {
      return "{dotted(front[..front.size / 2 + 1])},{dotted(back[..back.size / 2 + 1])}"
    }
  }

  dotted(lead)
}

pub fn model_arguments(rows: [List<Int>]) -> Text {
  bells = rows[0].size
  lead = shortest_lead(List.filled_by(rows.size - 1, at => change_between(rows[at], rows[at + 1])))
  notation = model_notation(lead)
  if rows[0] != rounds(bells) { return "{notation} --start {spell(rows[0])}" }
  named = lead.map(change => rounds(bells).filter(place => change.contains(symbol(place))))
  if fewest_bells(named) == bells { notation } else { "{notation} --bells {bells}" }
}
