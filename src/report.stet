// What the ring command prints.
import ./changes
import ./compositions { Composition }
import ./rows { Bell, Row }
import ./truth { Repeat }

// Prints each row's number, the change that made it, the row, a drawing of the bell's place in it,
// and any remarks.
pub fn print_table<E>(
  rung: [Row],
  composition: Composition,
  repeats: [Repeat],
  bell: Bell,
  print: fn(Str) fails E,
) {
  lead_size = composition.lead.size
  number_width = "{rung.size - 1}".size
  var change_width = 0
  for done in 0..(rung.size - 1) {
    change_width = max(change_width, "{composition.change(done)}".size)
  }

  first_rung = Map.of(repeats, repeat => (repeat.at, repeat.first))
  for at, row in rung {
    change = if at == 0 { "" } else { "{composition.change(at - 1)}" }
    var remarks = List<Text>()
    if at > 0 and composition.call_made(at - 1) is some(name) { remarks.push("call {name}") }
    if at > 0 and at % lead_size == 0 { remarks.push("end of lead {at / lead_size}") }
    if first_rung.get(at) is some(first) { remarks.push("repeats row {first}") }

    number = "{at}".pad_start(number_width)
    line = "{number}  {change.pad_end(change_width)}  {row}  {draw_place(row, bell)}  {remarks.join(", ")}"
    print(line.trim_end())
  }
}

// Shows one bell in a row, with a dot for each of the others.
fn draw_place(row: Row, bell: Bell) -> Text {
  row.bells.map(each => if each == bell { "{changes.symbol_of(bell)}" } else { "." }).join(" ")
}

// Prints the places that the bell rings in, with a line for each lead. Each line begins with the
// place that the one before it ended in.
pub fn print_path<E>(rung: [Row], lead_size: Size, bell: Bell, print: fn(Str) fails E) {
  last = rung.size - 1
  for from in 0..last by lead_size {
    rows_of_lead = rung[from..min(from + lead_size, last) + 1]
    print(rows_of_lead.map(row => "{row.place_of(bell) + 1}").join(" "))
  }
}

pub fn print_rows<E>(rung: [Row], print: fn(Str) fails E) {
  for row in rung { print("{row}") }
}

pub fn print_repeats<E>(rung: [Row], repeats: [Repeat], print: fn(Str) fails E) {
  for repeat in repeats {
    print("Row {repeat.at} repeats row {repeat.first}: {rung[repeat.at]}")
  }
}

pub fn verdict(rung: [Row], repeats: [Repeat]) -> Text {
  claim result.starts_with(if repeats.is_empty() { "True: " } else { "False: " })

  length = "{(rung.size - 1).with_noun("change", "changes")} on {rung[0].stage().with_noun("bell", "bells")}"
  if repeats.is_empty() {
    "True: {length}, and no row repeats."
  } else {
    "False: {length}, with {repeats.size.with_noun("repeat", "repeats")}."
  }
}

pub spec fn row_lines(rung: [Row]) -> [u8] { rung.flat_map(row => row.spelling() + "\n") }

pub spec fn repeat_lines(rung: [Row], repeats: [Repeat]) -> [u8] {
  repeats.flat_map(repeat => repeat_line(rung, repeat))
}

spec fn repeat_line(rung: [Row], repeat: Repeat) -> [u8] {
  row = rung.get(repeat.at) else return []
  "Row {repeat.at} repeats row {repeat.first}: ".bytes + row.spelling() + "\n"
}
