// A course runs until a lead ends with the observation bell in the place that it opened in, or
// until the touch ends.
import ./compositions { Composition }
import ./rows { Bell, Row }

fn is_home(rung: [Row], at: Size, observed: Bell) -> Bool {
  rung[at].place_of(observed) == rung[0].place_of(observed)
}

// Returns a letter for each lead that was begun, with a space between courses.
pub fn calling(rung: [Row], composition: Composition, observed: Bell) -> Text {
  (length, lead_size) = (rung.size - 1, composition.lead.size)
  var letters = ""
  for number in 0..length.ceil_div(lead_size) {
    if number > 0 and is_home(rung, number * lead_size, observed) { letters.push(' ') }
    letters.push_char(composition.call_begun(number, length)?.name else compositions.plain_lead)
  }

  letters
}
