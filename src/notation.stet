// Place notation, such as x16x16x16,12.
import ./changes { Change, Place, Stage, are_on, symbols }

part proofs/notation

// Notation that has been read, but not yet fitted to a number of bells.
pub type Notation { sections: List<Section> }
  claim every section in @sections { all_rising(section) }

// The changes between commas.
type Section = List<Written> where it.size > 0

// The places that are written for one change. An x has none.
type Written = List<Place>

spec fn all_rising(section: [Written]) -> Bool {
  every written in section { changes.is_rising(written) }
}

pub type NotationError =
  | unknown_symbol(Char)
  | no_changes
  | empty_section
  | out_of_order(earlier: Place, later: Place)
  | too_high(place: Place, stage: Stage)
  | unpaired(written: Text, place: Place)

pub NotationError is Shown {
  fn text(self) -> Text {
    match self {
      :unknown_symbol(symbol) => "'{symbol}' isn't a place, an x, a dot or a comma"
      :no_changes => "there are no changes"
      :empty_section => "a comma needs changes on both sides"
      :out_of_order(earlier, later) => "place {spell([later])} can't follow place {spell([earlier])} in one change. Is a dot missing?"
      :too_high(place, stage) =>
        "there's no place {spell([place])} on {stage.with_noun("bell", "bells")}"
      :unpaired(written, place) =>
        "{written} leaves the bell in place {spell([place])} nobody to swap with"
    }
  }
}

fn spell(places: [Place]) -> Text { places.map(place => "{changes.symbol_of(place)}").join("") }

// The changes that are complete, and the places that have been read since the last of them.
spec data Reading { written: List<Written>, places: List<Place> }

spec fn Reading.finished(self) -> [Written] {
  if @places.is_empty() { @written } else { @written + [@places] }
}

// The grammar of a section, a code point at a time. This is none if the character is refused.
spec fn Reading.after(self, code: Int) -> Reading? {
  if code == 'x' or code == 'X' or code == '-' {
    return Reading { written: @finished() + [[]], places: [] }
  }

  if code == '.' or changes.is_space(code) { return Reading { written: @finished(), places: [] } }
  place = try changes.place_named(code)
  if @places.last() is some(earlier) and earlier >= place { return none }
  Reading { written: @written, places: @places + [place] }
}

spec fn reading(codes: [Int]) -> Reading? {
  last = codes.last() else return Reading { written: [], places: [] }
  (try reading(codes[..codes.size - 1])).after(last)
}

// The changes that are written between two commas. There are none if the text isn't notation.
spec fn written_in(part: [u8]) -> [Written] {
  if reading(utf8_chars(part)) is some(whole) { whole.finished() } else { [] }
}

pub spec fn is_notation(text: [u8]) -> Bool {
  every part in text.parts(',') { written_in(part).size > 0 }
}

spec fn sections_in(text: [u8]) -> [[Written]] { text.parts(',').map(part => written_in(part)) }

pub spec fn Notation.is_read_from(self, text: [u8]) -> Bool { @sections == sections_in(text) }

pub fn parse(text: Str) -> Notation {
  claim succeeds == is_notation(text)
  claim if succeeds { result.is_read_from(text) }

  spec parts = text.parts(',')
  var sections = List<Section>()
  for part in text.split(',') {
    invariant sections.size <= parts.size and _rest.remaining() == parts[sections.size..]

    section = Section.of(parse_changes(part))
      else fail if text.has(',') { NotationError.empty_section } else { NotationError.no_changes }
    sections.push(section)
  }

  Notation { sections }
}

fn parse_changes(text: Str) -> List<Written> {
  claim if succeeds { all_rising(result) and result == written_in(text) }
  claim if fails { written_in(text).is_empty() }

  var written = List<Written>(), places = List<Place>()
  spec codes = utf8_chars(text)
  for at, symbol in text.char_list() {
    invariant reading(codes[..at]) == Reading { written, places }
    invariant all_rising(written) and changes.is_rising(places)

    prove reading(codes[..at + 1]) == Reading { written, places }.after(Int(symbol))
    proof refusal_is_final(codes, at + 1)
    is_cross = symbol is 'x' | 'X' | '-'
    if is_cross or symbol == '.' or symbol.is_space() {
      if not places.is_empty() { written.push(replace(edit places, [])) }
      if is_cross { written.push([]) }
      continue
    }

    place = changes.read_symbol(symbol) else fail NotationError.unknown_symbol(symbol)
    if places.last() is some(earlier) and earlier >= place {
      fail NotationError.out_of_order(earlier, place)
    }

    places.push(place)
  }

  if not places.is_empty() { written.push(places) }
  written
}

// The places that are written for each change of a lead, in the order that they're rung.
spec fn in_ringing_order(sections: [[Written]]) -> [Written] {
  if sections.size == 1 { sections[0] } else { all_mirrored(sections) }
}

spec fn all_mirrored(sections: [[Written]]) -> [Written] {
  sections.flat_map(section => there_and_back(section))
}

spec fn there_and_back<T: Exact>(section: [T]) -> [T] {
  if section.is_empty() { [] } else { section + section.reversed()[1..] }
}

pub spec fn Notation.written_lead(self) -> [Written] { in_ringing_order(@sections) }

// There's one change for each that's written, and it has the places that are written for it.
pub spec fn are_named_by(rung: [Change], written: [Written], stage: Int) -> Bool {
  rung.size == written.size and every at, change in rung { change.is_named_by(written[at], stage) }
}

pub spec fn Notation.stands_for(self, lead: [Change], stage: Int) -> Bool {
  are_named_by(lead, @written_lead(), stage)
}

// What it means for some changes to be the ones that a text spells.
pub spec fn stands_for(text: [u8], lead: [Change], stage: Int) -> Bool {
  is_notation(text)
    and are_possible(sections_in(text), stage)
    and are_named_by(lead, in_ringing_order(sections_in(text)), stage)
}

// Such a text is accepted, and gives that lead and no other.
pub proof fn expands_to(text: Str, lead: [Change], stage: Stage) {
  require stands_for(text, lead, stage)
  claim parse(text).expand(stage) == lead

  if parse(text) returns method and method.expand(stage) returns expanded {
    places_decide_changes(expanded, lead, method.written_lead(), stage)
  }
}

pub spec fn Notation.can_be_rung(self, stage: Int) -> Bool { are_possible(@sections, stage) }

spec fn are_possible(sections: [[Written]], stage: Int) -> Bool {
  every section in sections {
    every written in section { is_possible(written, stage) }
  }
}

spec fn is_possible(written: [Place], stage: Int) -> Bool {
  changes.can_pair(written) and every place in written { place < stage }
}

// Returns the changes that the notation stands for. If it has a comma, every section is mirrored.
pub fn Notation.expand(self, stage: Stage) -> List<Change> {
  claim succeeds == @can_be_rung(stage)
  claim if succeeds { @stands_for(result, stage) }

  var expanded = List<Change>()
  for at, section in @sections {
    invariant if @sections.size == 1 and at == 1 {
      are_named_by(expanded, @sections[0], stage)
    } else {
      are_named_by(expanded, all_mirrored(@sections[..at]), stage)
    }

    fitted = section.map(written => fit(written, stage))
    expanded.append(if @sections.size > 1 { mirrored(fitted) } else { fitted })
  }

  expanded
}

fn fit(written: Written, stage: Stage) -> Change {
  proved require changes.is_rising(written)
  claim succeeds == is_possible(written, stage)
  claim if succeeds { result.is_named_by(written, stage) }

  if written.last() is some(highest) and highest >= stage {
    fail NotationError.too_high(highest, stage)
  }

  Change.from_places(written, stage) catch e {
    fail NotationError.unpaired(spell(written), e.place)
  }
}

// Rings a section forward and then backward. Its last change is the pivot, and is rung only once.
fn mirrored(section: [Change]) -> List<Change> {
  require section.size > 0
  claim result == there_and_back(section)

  // These restate `there_and_back` on purpose, as a check on it.
  claim result.size == 2 * section.size - 1
  claim every at, change in section {
    result[at] == change and result[result.size - 1 - at] == change
  }

  section + section[..section.size - 1].reversed()
}

spec fn has_room(stage: Int, section: [Written]) -> Bool {
  every written in section {
    if written.last() is some(highest) { highest < stage } else { suits_cross(stage) }
  }
}

spec fn suits_cross(stage: Int) -> Bool { stage % 2 == 0 or stage == changes.max_bells }

spec fn is_enough(stage: Int, sections: [[Written]]) -> Bool {
  every section in sections { has_room(stage, section) }
}

spec fn is_fewest(stage: Int, sections: [[Written]]) -> Bool {
  is_enough(stage, sections) and every fewer in 1..stage { not is_enough(fewer, sections) }
}

// The text is rung on this many bells, unless an option says otherwise.
pub spec fn implies_stage(text: [u8], stage: Stage) -> Bool { is_fewest(stage, sections_in(text)) }

// Returns the fewest bells that have every written place, and that an x can swap in pairs.
pub fn Notation.fewest_bells(self) -> Stage {
  claim is_fewest(result, @sections)

  var stage: Stage = 1, has_cross = false
  for number, section in @sections {
    for at, written in section {
      invariant every bells: Stage {
        (is_enough(bells, @sections[..number]) and has_room(bells, section[..at]))
          == (bells >= stage and (suits_cross(bells) or not has_cross))
      }

      if written.last() is some(highest) {
        stage = max(stage, highest + 1)
      } else {
        has_cross = true
      }
    }
  }

  // At the most bells, there's no symbol left for one more.
  if has_cross and stage < changes.max_bells { stage.round_up(2) } else { stage }
}

// Writes a lead, with a comma if it's two mirrored sections.
pub fn write(lead: [Change]) -> Text {
  proved require lead.size > 0, are_on(lead[0].moves.size, lead)
  claim stands_for(result, lead, lead[0].moves.size)

  // A shell takes it as one word, and it can't be mistaken for an option.
  claim every byte in result.bytes { is_in_section(byte) or byte == ',' }

  (first, second) = mirrored_sections(lead) else {
    text = write_changes(lead)
    proof one_section_reads_back(text, lead, lead[0].moves.size)
    return text
  }

  (front, back) = (write_changes(first), write_changes(second))
  proof two_sections_read_back(front, back, first, second, lead, lead[0].moves.size)
  "{front},{back}"
}

spec fn is_in_section(byte: u8) -> Bool { byte is '0'..='9' | 'A'..='Z' | 'x' | '.' }

spec fn in_full(section: [Change]) -> [Written] { section.map(change => change.still_places()) }

spec fn spells(text: [u8], section: [Change]) -> Bool {
  written_in(text) == in_full(section) and every byte in text { is_in_section(byte) }
}

fn write_changes(section: [Change]) -> Text {
  claim spells(result, section)

  var text = ""
  for at, change in section {
    invariant every byte in text.bytes { is_in_section(byte) }
    invariant reading(utf8_chars(text)) is some(so_far)
      and so_far.finished() == in_full(section[..at])
      and (so_far.places.is_empty() or (at > 0 and not section[at - 1].is_cross()))

    proof reads_one_more(text, '.')
    if at > 0 and not change.is_cross() and not section[at - 1].is_cross() { text.push('.') }
    proof reads_change(text, change)
    text.add("{change}")
  }

  text
}

// Returns two sections that make the lead when they're mirrored, if that's any shorter.
fn mirrored_sections(lead: [Change]) -> ([Change], [Change])? {
  claim if result is some((first, second)) {
    first.size > 0 and second.size > 0 and there_and_back(first) + there_and_back(second) == lead
  }

  // A mirrored section has an odd number of changes, so two have an even number.
  if lead.size <= 2 or lead.size % 2 == 1 { return none }

  // Reversing two palindromes only swaps them, so the comma can only be where that rotation starts.
  // Trying every pivot would take quadratic time on a long lead that's nearly symmetric.
  could_split = find_rotations(lead, lead.reversed())
  for pivot in reverse 0..(lead.size / 2) {
    if not could_split[2 * pivot + 1] { continue }
    (front, back) = (lead[..2 * pivot + 1], lead[2 * pivot + 1..])
    if is_palindrome(back) and is_palindrome(front) {
      return (front[..pivot + 1], back[..back.size / 2 + 1])
    }
  }

  none
}

// Says for each position whether the lead, read round from there, is `wanted`. This is the
// Knuth-Morris-Pratt search.
fn find_rotations(lead: [Change], wanted: [Change]) -> List<Bool> {
  require lead.size == wanted.size, lead.size > 0

  // A match of n changes that can't be extended falls back to one of fallback[n].
  var fallback = List.filled(wanted.size + 1, 0)
  for at in 1..wanted.size {
    fallback[at + 1] = extend_match(wanted, fallback, fallback[at], wanted[at])
  }

  var starts = List.filled(lead.size, false), matched = 0
  for at in 0..(2 * lead.size - 1) {
    matched = extend_match(wanted, fallback, matched, lead[at % lead.size])
    if matched == wanted.size { starts[at + 1 - matched] = true }
  }

  starts
}

fn extend_match(wanted: [Change], fallback: [Int], matched: Size, next: Change) -> Size {
  var size = matched
  while size == wanted.size or wanted[size] != next {
    if size == 0 { return 0 }
    size = fallback[size]
  }

  size + 1
}

fn is_palindrome(section: [Change]) -> Bool {
  claim result == every at in 0..section.size { section[at] == section[section.size - 1 - at] }

  for at in 0..(section.size / 2) {
    if section[at] != section[section.size - 1 - at] { return false }
  }

  true
}
