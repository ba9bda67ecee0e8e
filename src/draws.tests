// Draws the requests and rows that the command and the model are both given.
import random
import ./model { Call, Changes, Placed, Request, next_row, rounds, spell, still_places }
import ./spelling { Spelling }

pub type Bells = Int where 1 <= it <= 33

// On few bells, rows often repeat and touches often come round early.
pub type FewBells = Int where 1 <= it <= 7

// Chooses one of some things, by its remainder.
pub type Pick = Int where 0 <= it < 100

// Picks the places that are written for one change. With none, it's an x.
type Places = List<Pick> where it.size <= 7
type Section = List<Places> where 1 <= it.size <= 4
type Sections = List<Section> where 1 <= it.size <= 3
data DrawnCall { changes: Section, position: Pick? }
type DrawnCalls = List<DrawnCall> where it.size <= 3
type Calling = List<Pick> where 1 <= it.size <= 5

// What's generated. `fit` makes a Request of it, for some number of bells.
pub data Draw {
  sections: Sections,
  calls: DrawnCalls,
  calling: Calling,
  shuffle: List<Pick>?,
  gives_bells: Bool,
  path: Pick?,
  observe: Pick?,
  spelling: Spelling,
}

// Most sets of places are impossible, so `only_possible` drops each place that would make one so.
pub fn Draw.fit(self, bells: Bells, only_possible: Bool) -> Request {
  var request = Request {
    sections: @sections.map(section => pick_changes(section, bells, only_possible)),
    calls: [],
    calling: [],
    start: @shuffle.map(picks => shuffled(picks, bells)),
    bells: if @gives_bells { bells } else { none },
    path: none,
    observe: none,
  }

  stage = request.opening().size
  lead_size = request.lead().size
  for at, call in @calls {
    changes = pick_changes(call.changes.first_items(lead_size), stage, only_possible)
    position = call.position.map(pick => pick % (lead_size - changes.size + 1) + 1)
    request.calls.push(Call { letter: "sbx"[at..at + 1], changes, position })
  }

  calls = request.known_calls()
  request.calling = @calling.map(pick => copy calls.get(pick % (calls.size + 1)))
  request.path = @path.map(pick => pick % stage + 1)
  request.observe = @observe.map(pick => pick % stage + 1)
  request
}

pub fn pick_changes(section: [Places], bells: Int, only_possible: Bool) -> Changes {
  section.map(picks => {
    var named = List<Int>()
    for place in rounds(bells) {
      if not picks.any(pick => pick % bells + 1 == place) { continue }
      if only_possible and next_row(rounds(bells), named + [place]) is none { continue }
      named.push(place)
    }

    named
  })
}

pub fn shuffled(picks: [Pick], bells: Int) -> List<Int> {
  var row = rounds(bells)
  for at, pick in picks { row.swap(at % bells, pick % bells) }
  row
}

// Even draws

pub fn even_draw(edit rng: random.Rng) -> Draw {
  Draw {
    sections: List.filled_by(1 + rng.below(3), _ => even_section(edit rng)),
    calls: List.filled_by(rng.below(4), _ => {
      DrawnCall { changes: even_section(edit rng), position: even_picks(edit rng, 0, 1).first() }
    }),
    calling: even_picks(edit rng, 1, 5),
    shuffle: if rng.below(2) == 0 { even_picks(edit rng, 1, 33) } else { none },
    gives_bells: rng.below(2) == 0,
    path: even_picks(edit rng, 0, 1).first(),
    observe: even_picks(edit rng, 0, 1).first(),
    spelling: Spelling.all[rng.below(Spelling.all.size)],
  }
}

fn even_section(edit rng: random.Rng) -> Section {
  List.filled_by(1 + rng.below(4), _ => even_picks(edit rng, 0, 7))
}

pub fn even_picks(edit rng: random.Rng, fewest: Size, most: Size) -> List<Pick> {
  List.filled_by(fewest + rng.below(most - fewest + 1), _ => Pick(rng.below(100)))
}

// Positions

// Picks a call, and a position for it.
pub data DrawnPosition { call: Pick, plain_leads: Pick, name: Pick }
pub type DrawnPositions = List<DrawnPosition> where 1 <= it.size <= 5

// Most positions never come up, so most of these are found by ringing some leads and looking.
pub fn by_positions(request: Request, drawn: [DrawnPosition]) -> Request {
  var placed = Request { ..request, calling: [] }, row = request.opening()
  if request.known_calls().is_empty() {
    placed.calls.push(Call { letter: "b", changes: [[1]], position: none })
  }

  calls = placed.known_calls()
  for picks in drawn {
    call = calls[picks.call % calls.size]
    for _ in 0..(picks.plain_leads % 8) { row = request.ring_lead(row, none)[request.lead().size] }
    rows = request.ring_lead(row, call)
    names: List<Text> = if picks.name < 90 {
      request.positions_after(rows)
    } else {
      ["H", "W", "M", "I", "T", "F", "V", "B", ":0", ":{picks.plain_leads % 35}"]
    }

    placed.positions.push(Placed { call, position: names[picks.name % names.size] })
    row = rows[request.lead().size]
  }

  placed
}

pub fn even_positions(edit rng: random.Rng) -> List<DrawnPosition> {
  List.filled_by(1 + rng.below(5), _ => {
    picks = even_picks(edit rng, 3, 3)
    DrawnPosition { call: picks[0], plain_leads: picks[1], name: picks[2] }
  })
}

// Standard calls and covers

// Drawn leads seldom end as the standard calls need, so these end in those ways and in some near
// misses. One call may be defined, for the bob, the single or neither.
pub fn with_lead_end(bells: Bells, lead_end: Int, edit rng: random.Rng) -> Request {
  var request = Draw { ..even_draw(edit rng), gives_bells: true }.fit(bells, only_possible: true)
  lead_ends: Changes = [[2], [1, 2], [1], [bells], [1, 4]]
  request.sections = [request.lead() + [lead_ends[lead_end]]]
  letter = "bsx"[(bells + lead_end) % 3..].first_bytes(1)
  request.calls = request.calls.first_items(1).map(call => Call { ..call, letter })
  request
}

fn Call.keeping_covers_still(self, working: Int, bells: Int) -> Call {
  Call { ..self, changes: @changes.map(named => still_places(named, working, bells)) }
}

// The same request on more bells, which stay behind the others in every change and call.
pub fn with_covers(request: Request, bells: Int) -> Request {
  n = request.opening().size
  Request {
    ..request,
    sections: request.sections.map(section => section.map(named => still_places(named, n, bells))),
    calls: request.calls.map(call => call.keeping_covers_still(n, bells)),
    calling: request.calling.map(called => called?.keeping_covers_still(n, bells)),
    positions: request.positions.map(placed => Placed {
      ..placed,
      call: placed.call.keeping_covers_still(n, bells),
    }),
    start: request.start.map(row => row + rounds(bells)[n..]),
    bells,
  }
}

// Files

const gaps: List<Text> = [" ", "\t", "\n", "\r\n", "\r", " \n\n\t", "\u{c}", "\u{85}", "\u{2028}"]

// How a file is laid out. Its spaces take turns at the gaps that are picked.
pub data Layout { has_mark: Bool, is_padded: Bool, gaps: List<Pick>, holds: Held }
pub type Held = bells | start | no_option

pub fn Layout.file(self, line: Str) -> Text {
  var file: Text = if @has_mark { "\u{feff}" } else { "" }
  for at, word in (if @is_padded { " {line} " } else { "{line}" }).split(' ').list() {
    if at > 0 {
      file.add(if @gaps.is_empty() { " " } else { gaps[@gaps[at % @gaps.size] % gaps.size] })
    }

    file.add(word)
  }

  file
}

// Rows to compress

// Rows that needn't come round, or end with a lead. A blank line goes before each row that's
// picked.
pub data Walk { lead: Section, length: Pick, shuffle: List<Pick>, blanks: List<Pick> }

// Swaps pairs at random for this many changes, and then sorts the bells back to the opening row.
pub fn wander(opening: [Int], changes: Int, edit rng: random.Rng) -> List<Text> {
  var rows: List<Text> = [spell(opening)], places = rounds(opening.size)
  while rows.size <= changes or not places.is_sorted() {
    var at = 1
    while at < places.size {
      is_wanted = if rows.size <= changes { rng.below(2) == 0 } else { places[at - 1] > places[at] }
      if is_wanted { places.swap(at - 1, at) }
      at += if is_wanted { 2 } else { 1 }
    }

    rows.push(spell(places.map(place => opening[place - 1])))
  }

  rows
}
