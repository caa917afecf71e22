// Ctrl-Z, the DOS mark for the end of a file, and the padding that a cable transfer puts after it.
import ./book

pub const mark: Ascii = 26

// Padding may be any noise. But if two files were joined, or a stray mark fell inside one, what
// follows is data, and ending there would lose it in silence.
pub fn strip(text: Str, is_data: fn(Str) -> Bool) -> Str {
  (body, some(padding)) = text.cut(mark) else return text
  mark_line = body.count("\n") + 1
  for offset, line in padding.lines() {
    if has_data(line, is_data) {
      fail book.refused(
        mark_line + offset,
        "this has data, but Ctrl-Z ended the file on line {mark_line}",
      )
    }
  }

  body
}

// A note ends at a CR or at another mark, so that it can't hide what follows.
fn has_data(line: Str, is_data: fn(Str) -> Bool) -> Bool {
  line.replace("\u{0}", "").split('\r').any(part => part.split(mark).any(is_data))
}
