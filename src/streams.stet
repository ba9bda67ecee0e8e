// How both commands read their input and print their output.
import cli
import io
import ./bad_input { BadInput }

pub const byte_order_mark = "\u{feff}"

// Reads all of a file or standard input, apart from a byte-order mark.
pub fn read_text(file: cli.FileOrDash?, if_not_utf8: Str) -> Text {
  claim if succeeds {
    last io.Reader.read_all returned all
      and all.utf8() is some(text)
      and result == text.trim_prefix(byte_order_mark)
  }

  claim before io.reader_or_stdin(path) { path?.display() == file?.path()?.display() }
  claim if fails {
    io.reader_or_stdin failed _
      or io.Reader.read_all failed _
      or (last io.Reader.read_all returned all and not is_utf8(all))
  }

  input = io.reader_or_stdin(file?.path()).read_all() catch e { fail BadInput { message: "{e}" } }
  text = input.utf8() else fail BadInput { message: if_not_utf8 }
  text.trim_prefix(byte_order_mark)
}

pub fn print_lines(fill: fn(fn(Str) fails io.Error) fails io.Error) {
  io.with_stdout(add => fill(line => add("{line}\n")))
}
