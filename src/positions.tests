import ./notation

// Names each place in turn, for a call with this last change. Plain hunt moves every bell.
fn names(call: Char, last_change: Str, stage: changes.Stage, method: Str = "x1") -> Text {
  back = BackPlaces.of(notation.parse(method).expand(stage))
  change = notation.parse(last_change).expand(stage)[0]
  List.filled_by(stage, place => write(call, Place(place), back, change)).join(" ")
}

test "a place has the first name that fits it" {
  expect names('b', "14", 10) == ":1 I B F V :6 :7 M W H"
  expect names('s', "1234", 8) == "s:1 sB sT sF sV sM sW sH"
  expect names('b', "14", 6) == ":1 I B F W H"
  expect names('b', "3", 3) == "M W H"
  expect names('b', "1", 1) == "H"
}

test "on an odd number, W and M change places just if the method has the standard calls" {
  expect names('b', "147", 7, "7.1.7.1.7.1.7,127") == ":1 I B F W M H"
  expect names('b', "1478", 8, "7.1.7.1.7.1.7,127") == ":1 I B F W M H :8"
  expect names('b', "147", 7, "3,1.7.1.7.1.7.1") == ":1 I B F M W H"
  expect names('b', "145", 5, "5.1.5.1.5,125") == ":1 I B W H"
}

const names_of_calls = ["b", "s", "h"]

// Reads positions, and writes out each call in full.
fn in_full(text: Str) -> Text {
  calls = names_of_calls.map(name => Call.parse(name, "14", 1, 4))
  parse(text, calls)
    .map(
      wanted => "{calls[wanted.call].name}" + match wanted.position {
        :named(named) => "{named.letter}"
        :numbered(number) => ":{number}"
      }
    )
    .join(" ")
}

test "a call is a position, after an optional letter" {
  expect in_full("H w B i T f M v") == "bH bW bB bI bT bF bM bV"
  expect in_full("sH Sb bb hH :6 S:10 :007 :0") == "sH sB bB hH b:6 s:10 b:7 b:0"
  expect in_full(" W\t\n\u{a0}H ") == "bW bH"
}

test "a count repeats a call or a group" {
  expect in_full("2sH 02:6 1W") == "sH sH b:6 b:6 bW"
  expect in_full("B 2(M 2(W sH)) H") == "bB bM bW sH bW sH bM bW sH bW sH bH"
  expect in_full("2( ( W ) 2(H ))") == "bW bH bH bW bH bH"
}

test "malformed positions are refused" {
  word = each("X", "2", "0H", "-1H", "+1H", "s2H", "ssH", "H2", "W,H", "éH", "Hé", "[H]", "0(H)")
  expect in_full("W {word} H") fails :malformed(word)
  expect in_full(
    each(":", "s:", ":E", ":-1", ":+6", ":6H", "::6", "2 H", "2 (H)")
  ) fails :malformed(_)
  expect in_full(each("(W)(H)", "W(H)", "(W)H", "(W)2", "(2)", "s(H)")) fails :malformed(_)
}

test "a capital B is a position, and never a call's letter" {
  (count, call) = each(("", "BW"), ("2", "Bh"), ("", "B:4"), ("", "BB"), ("", "Bb"))
  expect in_full("H ({count}{call})") fails :before_as_call(call)
  expect parse(call, []) fails :before_as_call(call)
  expect in_full("B bB sB bW 2B") == "bB bB sB bW bB bB"
}

// With the standard calls, which most methods have, and positions in capitals as they're printed.
test "two calls with no space between them are never read as anything else" {
  calls = ["b", "s"].map(name => Call.parse(name, "14", 1, 4))
  positions = Named.all.map(named => "{named.letter}") + [":4"]
  items =
    ["", "b", "s", "2", "2s"].flat_map(front => positions.map(position => "{front}{position}"))
  for first in items {
    for second in items {
      text = "{first}{second}"
      count: Size? = parse(text, calls).size catch _ { none }
      expect (text, count) == (text, none)
    }
  }
}

test "brackets have to match, and to hold something" {
  expect in_full(each("(H", "H)", ") H (", "((H)")) fails :unmatched_bracket
  expect in_full(each("()", "H 2( )", "(() H)")) fails :empty_group
  expect in_full(each("", " \n")) fails :no_calls
}

test "a call has to be defined" {
  expect in_full("H 2WH") fails PositionsError.undefined("WH", 'w')
  expect in_full("PH") fails :plain_as_call("PH")
  expect parse("H", []) fails :undefined("H", 'b')
}

test "there may be 10,000 calls, and no more" {
  most = each("10000H", "100(50W 25(M H))", "W 9999H", "H ".repeat(10_000))
  expect in_full(most).words().count() == 10_000
  expect in_full(each("{most} H", "H {most}", "2({most})")) fails :too_many_calls
}

test "no count is large enough to wrap" {
  count = each("10001", "4294967297", "18446744073709551617", "9".repeat(100))
  expect in_full(each("{count}H", "{count}(W H)", "{count}({count}H)")) fails :too_many_calls
  expect in_full("2(".repeat(64) + "H" + ")".repeat(64)) fails :too_many_calls
}

test "groups nest as deeply as an argument allows" {
  expect in_full("(".repeat(65_000) + "2H" + ")".repeat(65_000)) == "bH bH"
}

// A slow reader that's written from the rules in README.md and NOTES.md, and shares no code with
// `parse`. It returns the calls of a list of items.
fn model_items(text: Str) -> List<Text>? {
  var items: List<Text> = [""], depth = 0
  for byte in text.bytes {
    depth += if byte == '(' { 1 } else if byte == ')' { -1 } else { 0 }
    if byte == ' ' and depth == 0 {
      items.push("")
    } else {
      items[items.size - 1].add("{Char(byte)}")
    }
  }

  var calls = List<Text>()
  for item in items.filter(each => each != "") { calls.append(try model_item(item)) }
  if 1 <= calls.size <= 10_000 { calls } else { none }
}

fn model_item(item: Str) -> List<Text>? {
  count_size = try item.bytes.find_where(byte => not byte.is_digit())
  count = if count_size == 0 { 1 } else { try item[..count_size].to_int() }
  if not 1 <= count <= 10_000 { return none }
  once = try model_once(item[count_size..])
  List.filled(count, once).flat_map(calls => calls)
}

fn model_once(item: Str) -> List<Text>? {
  if item.starts_with("(") { return model_items(try item[1..].strip_suffix(")")) }
  if item.size > 1 and item[0] == 'B' { return none }
  for letter in ["", "b", "s", "h"] {
    position = item.lower_ascii().strip_prefix(letter) else continue
    name = if letter == "" { "b" } else { letter }
    if position.size == 1 and "hwmitfvb".contains(position) {
      return ["{name}{position.upper_ascii()}"]
    }

    if position.strip_prefix(":")?.parse_digits(10) is some(number) { return ["{name}:{number}"] }
  }

  none
}

test "every short text is read as a slow reader reads it" {
  symbols = "( )20:sHwB"
  first = each(0..10)
  for number in 0..10.pow(5) {
    var text: Text = symbols[first..first + 1]
    for power in 0..5 { text.push(symbols[number / 10.pow(power) % 10]) }

    calls: Text? = in_full(text) catch _ { none }
    expect (text, calls) == (text, model_items(text)?.join(" "))
  }
}
