// Lemmas about files of notation.
part of notation_file

proof fn keeps_both_words(before: Str, first: Str, between: Str, second: Str, after: Str) {
  require Run.spaces.fills(before), Run.spaces.fills(between), Run.spaces.fills(after)
  require Run.word.fills(first), Run.word.fills(second)
  claim without_spaces(before.bytes + first.bytes + between.bytes + second.bytes + after.bytes)
    == utf8_chars(first) + utf8_chars(second)

  adds_run([], :spaces, before)
  adds_run(before, :word, first)
  adds_run(before.bytes + first.bytes, :spaces, between)
  adds_run(before.bytes + first.bytes + between.bytes, :word, second)
  adds_run(before.bytes + first.bytes + between.bytes + second.bytes, :spaces, after)
}

proof fn adds_run(text: [u8], run: Run, more: [u8]) {
  require is_utf8(text), is_utf8(more), run.fills(more)
  claim is_utf8(text + more)
  claim without_spaces(text + more)
    == without_spaces(text) + if run is :word { utf8_chars(more) } else { [] }
  claim if more.size > 0 {
    every other: Run { other.ends(text + more) == (other == run) }
  }

  utf8_chars_join(text, more)
}

// A text can be cut before its final run in only one place.
proof fn cuts_at(run: Run, text: Str, before: [u8], last: [u8]) {
  require is_utf8(before), is_utf8(last), text.bytes == before + last
  require run.fills(last), not run.ends(before)
  claim cut_last(run, text).0.bytes == before and cut_last(run, text).1.bytes == last

  if cut_last(run, text) returns cut {
    utf8_chars_join(before, last)
    utf8_chars_join(cut.0, cut.1)
    utf8_back(before, cut.0)
  }
}

proof fn plain_word_is_run(word: [u8]) {
  require is_plain_word(word)
  claim is_run(:word, word) and not Run.spaces.ends(word)
}
