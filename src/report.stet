// What the ring command prints.
import ./rows { Row }
import ./truth { Repeat }

pub fn print_rows<E>(rung: [Row], print: fn(Str) fails E) {
  for row in rung { print("{row}") }
}

// Lists the repeats, and then gives the verdict.
pub fn print_truth<E>(rung: [Row], repeats: [Repeat], print: fn(Str) fails E) {
  for repeat in repeats {
    print("Row {repeat.at} repeats row {repeat.first}: {rung[repeat.at]}")
  }

  length = "{(rung.size - 1).with_noun("change", "changes")} on {rung[0].stage().with_noun("bell", "bells")}"
  if repeats.is_empty() {
    print("True: {length}, and no row repeats.")
  } else {
    print("False: {length}, with {repeats.size.with_noun("repeat", "repeats")}.")
  }
}
