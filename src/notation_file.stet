// A file of notation, which may end with --bells N or --start ROW, as compress prints them.
import unicode

pub data Contents { notation: Str, bells: Str? = none, start: Str? = none }

// All but a final option is notation. So an option that's anywhere else is refused with the
// notation, as neither one's letters are places in rising order.
pub fn split(text: Str) -> Contents {
  line = without_final_spaces(text)
  (before_value, value) = cut_last_word(line)
  (notation, name) = cut_last_word(before_value)
  if name == "--bells" { return Contents { notation, bells: value } }
  if name == "--start" { return Contents { notation, start: value } }
  Contents { notation: line }
}

// Leaves out the spaces before the word.
fn cut_last_word(text: Str) -> (Str, Str) {
  (before, word) = unicode.split_suffix_where(text, symbol => not symbol.is_space())
  (without_final_spaces(before), word)
}

fn without_final_spaces(text: Str) -> Str {
  unicode.split_suffix_where(text, symbol => symbol.is_space()).0
}
