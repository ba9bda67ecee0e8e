// A course runs until a lead ends with the observation bell in the place that it opened in, or
// until the touch ends.
import ./compositions { Composition }
import ./leads
import ./positions
import ./rows { Bell, Row }

fn is_home(rung: [Row], at: Size, observed: Bell) -> Bool {
  rung[at].place_of(observed) == rung[0].place_of(observed)
}

// Returns a letter for each lead that was begun, with a space between courses.
pub fn calling(rung: [Row], composition: Composition, observed: Bell) -> Text {
  (length, lead_size) = (rung.size - 1, composition.lead.size)
  var letters = ""
  for number in 0..length.ceil_div(lead_size) {
    if number > 0 and is_home(rung, number * lead_size, observed) { letters.push(' ') }
    letters.push_char(composition.call_begun(number, length)?.name else compositions.plain_lead)
  }

  letters
}

// Prints each course's last row, and the calls that began in it.
pub fn print_courses<E>(
  rung: [Row],
  composition: Composition,
  observed: Bell,
  print: fn(Str) fails E,
) {
  (length, lead) = (rung.size - 1, composition.lead)
  var calls = List<Text>()
  for number in 0..length.ceil_div(lead.size) {
    start = number * lead.size
    if composition.call_begun(number, length) is some(call) {
      // The lead's last row can't be used, since the touch may come round before it.
      place = leads.end_place(lead, call, rung[start].place_of(observed))
      calls.push(positions.write(call.name, place, leads.last_change(lead, call)))
    }

    // A touch ends with its opening row, so its last course does too.
    end = min(start + lead.size, length)
    if is_home(rung, end, observed) {
      print("{rung[end]}  {calls.join(" ")}".trim_end())
      calls.clear()
    }
  }
}
