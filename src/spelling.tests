// The ways that a request can be typed on the command line.
import ./model { Changes, Request, spell, symbol }

pub table Spelling | cross: Str | between: Str | is_lower: Bool {
  dotted           | ".x."      | "."          | false
  terse            | "x"        | "."          | true
  dashed           | "-"        | "."          | false
  spaced           | " X "      | " "          | true
}

pub fn Spelling.cased(self, text: Str) -> Text {
  if @is_lower { text.lower_ascii() } else { text.upper_ascii() }
}

fn Spelling.bell(self, bell: Int) -> Text {
  if self is :dotted { "{bell}" } else { @cased(symbol(bell)) }
}

pub fn Spelling.notation(self, changes: Changes) -> Text {
  var text = ""
  for at, named in changes {
    if at > 0 and named.size > 0 and changes[at - 1].size > 0 { text.add(@between) }
    text.add(if named.is_empty() { @cross } else { @cased(spell(named)) })
  }

  text
}

pub fn notation_for(request: Request, spelling: Spelling) -> Text {
  request.sections.map(section => spelling.notation(section)).join(",")
}

pub fn options_for(request: Request, spelling: Spelling) -> Text {
  var options = ""
  if request.bells is some(bells) { options.add(" -n {bells}") }
  if request.start is some(row) { options.add(" --start {spelling.cased(spell(row))}") }
  if request.path is some(bell) { options.add(" -p {spelling.bell(bell)}") }
  if request.observe is some(bell) { options.add(" --observe {spelling.bell(bell)}") }

  for call in request.calls {
    letter = if spelling is :spaced { call.letter.upper_ascii() } else { call.letter }
    options.add(" --call {letter}='{spelling.notation(call.changes)}'")
    if call.position is some(position) { options.add("@{position}") }
  }

  if request.calling.size > 1 or (request.calling.size == 1 and request.known_calls().size > 0) {
    letters = request.calling.map(call => "{call?.letter else "p"}")
    gap = if spelling is :spaced { " " } else { "" }
    options.add(" --calling '{spelling.cased(letters.join(gap))}'")
  }

  if request.positions.size > 0 {
    items = request.positions.map(placed => {
      letter = match placed.call.letter {
        "b" => if spelling is :dotted { "b" } else { "" }
        else => spelling.cased(placed.call.letter)
      }

      letter + spelling.cased(placed.position)
    })

    options.add(" --positions '{items.join(" ")}'")
  }

  options
}

pub fn arguments_for(request: Request, spelling: Spelling) -> Text {
  notation = notation_for(request, spelling)

  // As in any command, the first -- ends the options.
  "{options_for(request, spelling)}{if notation == "--" { " --" } else { "" }} '{notation}'"
}
