// The pipe from compress to ring --file. `recovery.recovered_notation_rings_the_rows` says what
// compress's arguments ask for, and this says that ring reads them so.
import ../changes { Change }
import ../choices
import ../notation
import ../notation_file
import ../recovery
import ../ring_options { Options }
import ../rows { Row }
import ../streams { byte_order_mark }

// What compress prints, read as a file, asks for the lead and the opening row that it recovered.
pub proof fn printed_notation_is_rung(
  file: Str,
  arguments: [u8],
  lead: [Change],
  opening: Row,
  options: Options,
) {
  require file.bytes == arguments + "\n", recovery.asks_for(arguments, lead, opening)
  require options.bells is none, options.start is none

  spec contents = notation_file.split(file)

  claim not file.starts_with(byte_order_mark)
  claim options.can_add(contents)
  claim ring_options.refuse_short_options(contents.notation) succeeds
  claim notation.stands_for(contents.notation, lead, opening.stage())
  claim if options.with_option_from(contents) returns both
      and notation.parse(contents.notation) returns written {
    choices.is_opening_row(opening, both, written.fewest_bells())
  }

  notation_file.reads_line(file, arguments)
}
