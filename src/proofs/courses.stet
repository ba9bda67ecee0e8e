// Lemmas about ringing a touch again from its letters.
part of courses

spec fn is_lower_case(text: [u8]) -> Bool {
  every byte in text { byte is 'a'..='z' | ' ' }
}

// The letters of a text that `is_lower_case`, where each byte is a character.
spec fn letters_in(text: [u8]) -> [Char] {
  text.filter(byte => byte != ' ').map(byte => Char(byte))
}

proof fn letters_read_back(text: Str) {
  require is_lower_case(text)
  claim compositions.lead_letters(text) == letters_in(text)

  decodes_to_bytes(text)
}

proof fn decodes_to_bytes(text: Str) {
  require is_lower_case(text)
  claim text.chars.remaining().filter(letter => not letter.is_space()) == letters_in(text)
  decreases text.size

  if text.size > 0 { decodes_to_bytes(text[1..]) }
}

proof fn letters_are_accepted(composition: Composition, calls: [Call], letters: Str, length: Int) {
  spec named = compositions.lead_letters(letters)

  require length > 0, are_letters_of(named, composition, length)
  require compositions.have_different_names(calls), composition.uses_only(calls)

  claim compositions.is_calling(letters, calls)
}

// `again` has the leads that a touch of this length began, and just the calls that it began.
spec fn is_written_out(again: Composition, composition: Composition, length: Int) -> Bool {
  lead_size = composition.lead.size
  again.lead == composition.lead
    and again.needed_leads == again.calling.size
    and (again.calling.size - 1) * lead_size < length <= again.calling.size * lead_size
    and every number, called in again.calling {
      match composition.calling[number % composition.calling.size] {
        some(call) if number * lead_size + call.from < length => called == call
        else => called is none
      }
    }
}

proof fn has_calls_begun(
  composition: Composition,
  again: Composition,
  calls: [Call],
  letters: Str,
  length: Int,
) {
  require compositions.have_different_names(calls)
  require composition.uses_only(calls), again.uses_only(calls)
  require are_letters_of(compositions.lead_letters(letters), composition, length)
  require again.lead == composition.lead, again.follows(letters)
  claim is_written_out(again, composition, length)
}

proof fn same_rows(
  composition: Composition,
  again: Composition,
  rung: [Row],
  other: [Row],
  end: Int,
) {
  require touches.follows(rung, composition), touches.follows(other, again), rung[0] == other[0]
  require is_written_out(again, composition, rung.size - 1), 0 <= end < min(rung.size, other.size)
  claim every at in 0..=end { other[at] == rung[at] }
  decreases end

  if end > 0 { same_rows(composition, again, rung, other, end - 1) }
}

// The letters are done by the end of the touch, and no sooner than what they were written from.
proof fn done_in_time(composition: Composition, again: Composition, length: Int, sooner: Int) {
  require is_written_out(again, composition, length), composition.is_called_by(length)
  claim again.is_called_by(length)
  claim if again.is_called_by(sooner) { composition.is_called_by(sooner) }
}

spec fn is_touch(rung: [Row], composition: Composition) -> Bool {
  touches.follows(rung, composition)
    and rung.size >= 2
    and rung[rung.size - 1] == rung[0]
    and composition.is_called_by(rung.size - 1)
    and every at in 1..(rung.size - 1) {
      if composition.is_called_by(at) { rung[at] != rung[0] }
    }
}

proof fn same_touch(composition: Composition, again: Composition, rung: [Row], other: [Row]) {
  require is_touch(rung, composition), is_touch(other, again), rung[0] == other[0]
  require is_written_out(again, composition, rung.size - 1)
  claim other == rung

  same_rows(composition, again, rung, other, min(rung.size, other.size) - 1)
  done_in_time(composition, again, rung.size - 1, other.size - 1)
}
