// Lemmas about reading and writing notation.
part of notation

proof fn refusal_is_final(codes: [Int], end: Int) {
  require 0 <= end <= codes.size
  claim if reading(codes[..end]) is none { reading(codes) is none }

  if end < codes.size { refusal_is_final(codes[..codes.size - 1], end) }
}

proof fn reads_one_more(text: [u8], byte: u8) {
  require is_utf8(text), byte < 128, reading(utf8_chars(text)) is not none
  claim is_utf8(text + [byte])
  claim reading(utf8_chars(text)) is some(so_far)
    and reading(utf8_chars(text + [byte])) == so_far.after(byte)
}

proof fn reads_places(text: [u8], places: [Place]) {
  require is_utf8(text), changes.is_rising(places), places.size <= changes.max_bells
  require reading(utf8_chars(text)) is some(so_far) and so_far.places.is_empty()

  spec longer = text + changes.spelling(places)

  claim is_utf8(longer)
  claim reading(utf8_chars(text)) is some(before)
    and reading(utf8_chars(longer)) == Reading { written: before.written, places }

  if places.last() is some(place) {
    earlier = places[..places.size - 1]
    reads_places(text, earlier)
    changes.symbol_names_its_place(place)
    reads_one_more(text + changes.spelling(earlier), symbols[place])
    prove longer == text + changes.spelling(earlier) + [symbols[place]]
  }
}

// An x ends the change before it. Any other change has to start afresh.
proof fn reads_change(text: [u8], change: Change) {
  require is_utf8(text)
  require reading(utf8_chars(text)) is some(so_far)
    and (change.is_cross() or so_far.places.is_empty())
  claim every byte in change.spelling() { is_in_section(byte) }
  claim reading(utf8_chars(text)) is some(before)
    and reading(utf8_chars(text + change.spelling())) is some(now)
    and now.finished() == before.finished() + [change.still_places()]
    and now.places.is_empty() == change.is_cross()

  changes.still_places_name_it(change)

  if change.is_cross() {
    reads_one_more(text, 'x')
  } else {
    reads_places(text, change.still_places())
  }
}

proof fn full_places_name_them(section: [Change], stage: Int) {
  require are_on(stage, section)
  claim are_named_by(section, in_full(section), stage)
  claim every written in in_full(section) { is_possible(written, stage) }

  prove every change in section {
    change.is_named_by(change.still_places(), stage) and is_possible(change.still_places(), stage)
  } by {
    changes.still_places_name_it(change)
  }
}

proof fn one_section_reads_back(text: [u8], lead: [Change], stage: Int) {
  require lead.size > 0, are_on(stage, lead), spells(text, lead)
  claim stands_for(text, lead, stage)

  full_places_name_them(lead, stage)
}

proof fn two_sections_read_back(
  front: [u8],
  back: [u8],
  first: [Change],
  second: [Change],
  lead: [Change],
  stage: Int,
) {
  require first.size > 0, second.size > 0, spells(front, first), spells(back, second)
  require are_on(stage, lead)
  require there_and_back(first) + there_and_back(second) == lead
  claim stands_for(front + [','] + back, lead, stage)

  parts_join(front, ',', back)
  full_places_name_them(first, stage)
  full_places_name_them(second, stage)
  prove all_mirrored([in_full(first), in_full(second)])
    == there_and_back(in_full(first)) + there_and_back(in_full(second))
  prove are_named_by(there_and_back(first), there_and_back(in_full(first)), stage)
  prove are_named_by(there_and_back(second), there_and_back(in_full(second)), stage)
}

proof fn places_decide_changes(a: [Change], b: [Change], written: [Written], stage: Int) {
  require are_named_by(a, written, stage), are_named_by(b, written, stage)
  claim a == b

  prove every at in 0..a.size { a[at] == b[at] } by {
    changes.places_decide_change(a[at], b[at], written[at], stage)
  }
}
