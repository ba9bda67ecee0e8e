// A course runs until a lead ends with the observation bell in the place that it opened in, or
// until the touch ends.
import ./compositions { Call, Composition }
import ./leads
import ./positions
import ./rows { Bell, Row }
import ./touches

part proofs/courses

fn is_home(rung: [Row], at: Size, observed: Bell) -> Bool {
  rung[at].place_of(observed) == rung[0].place_of(observed)
}

// There's a letter for each lead that a touch of this length began. It's that of the lead's call if
// that began too, and otherwise p.
pub spec fn are_letters_of(letters: [Char], composition: Composition, length: Int) -> Bool {
  (letters.size - 1) * composition.lead.size < length <= letters.size * composition.lead.size
    and every number, letter in letters { letter == letter_of(composition, number, length) }
}

spec fn letter_of(composition: Composition, number: Int, length: Int) -> Char {
  match composition.calling[number.floor_mod(composition.calling.size)] {
    some(call) if number * composition.lead.size + call.from < length => call.name
    else => 'p'
  }
}

// Returns a letter for each lead that was begun, with a space between courses.
pub fn calling(rung: [Row], composition: Composition, observed: Bell) -> Text {
  require rung.size > 0
  claim are_letters_of(compositions.lead_letters(result), composition, rung.size - 1)

  (length, lead_size) = (rung.size - 1, composition.lead.size)
  var letters = ""
  for number in 0..length.ceil_div(lead_size) {
    invariant is_lower_case(letters) and letters_in(letters).size == number
    invariant every done, letter in letters_in(letters) {
      letter == letter_of(composition, done, length)
    }

    if number > 0 and is_home(rung, number * lead_size, observed) { letters.push(' ') }
    letters.push_char(composition.call_begun(number, length)?.name else compositions.plain_lead)
  }

  proof letters_read_back(letters)
  letters
}

// Given to --calling with the same calls, the letters are accepted, and ring the same rows.
pub proof fn calling_rings_the_same_rows(
  opening: Row,
  composition: Composition,
  calls: [Call],
  observed: Bell,
) {
  require composition.stage() == opening.stage(), observed < opening.stage()
  require compositions.have_different_names(calls), composition.uses_only(calls)

  claim if touches.ring(opening, composition) returns rung
      and calling(rung, composition, observed) returns letters {
    compositions.is_calling(letters, calls)
      and if Composition.called(composition.lead, calls, letters) returns again
          and touches.ring(opening, again) returns other {
            other == rung
          }
  }

  if touches.ring(opening, composition) returns rung
      and calling(rung, composition, observed) returns letters {
    letters_are_accepted(composition, calls, letters, rung.size - 1)
    if Composition.called(composition.lead, calls, letters) returns again
        and touches.ring(opening, again) returns other {
      has_calls_begun(composition, again, calls, letters, rung.size - 1)
      same_touch(composition, again, rung, other)
    }
  }
}

// Prints each course's last row, and the calls that began in it.
pub fn print_courses<E>(
  rung: [Row],
  composition: Composition,
  observed: Bell,
  print: fn(Str) fails E,
) {
  (length, lead) = (rung.size - 1, composition.lead)
  back = positions.BackPlaces.of(lead)
  var calls = List<Text>()
  for number in 0..length.ceil_div(lead.size) {
    start = number * lead.size
    if composition.call_begun(number, length) is some(call) {
      // The lead's last row can't be used, since the touch may come round before it.
      place = leads.end_place(lead, call, rung[start].place_of(observed))
      calls.push(positions.write(call.name, place, back, leads.last_change(lead, call)))
    }

    // A touch ends with its opening row, so its last course does too.
    end = min(start + lead.size, length)
    if is_home(rung, end, observed) {
      print("{rung[end]}  {calls.join(" ")}".trim_end())
      calls.clear()
    }
  }
}
