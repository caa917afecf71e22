// Ctrl-Z, the DOS mark for the end of a file, and the padding that a cable transfer puts after it.
import ./book

pub const mark: Ascii = 26

// Padding may be any noise. But if two files were joined, or a stray mark fell inside one, what
// follows is data, and ending there would lose it in silence.
pub fn strip(text: Str, is_data: fn(Str) -> Bool) -> Str {
  claim if succeeds { is_before_mark(result, text) }

  // It's refused just when the end would hide data.
  claim fails
    == (text.cut(mark).1 is some(rest) and any line in rest.lines() { has_data(line, is_data) })

  (body, some(padding)) = text.cut(mark) else return text
  mark_line = body.count("\n") + 1
  for offset, line in padding.lines() {
    if has_data(line, is_data) {
      fail book.refused(
        mark_line + offset,
        "this has data, but Ctrl-Z ended the file on line {mark_line}",
      )
    }
  }

  body
}

// Whether `body` is all that comes before the first mark, or the whole text if there's none.
pub spec fn is_before_mark(body: Str, text: Str) -> Bool {
  body.bytes.is_prefix_of(text.bytes)
    and not body.bytes.has(26)
    and (body.size == text.size or text.bytes[body.size] == 26)
}

// Whether the marks that follow `body` have a digit or a decimal point on both sides.
pub spec fn splits_number(body: Str, text: Str) -> Bool {
  body.bytes.last() is some('0'..='9' | '.') and any after in body.size + 1..text.size {
    text.bytes[after] is '0'..='9' | '.' and every at in body.size..after { text.bytes[at] == 26 }
  }
}

// A note ends at a CR or at another mark, so that it can't hide what follows.
fn has_data(line: Str, is_data: fn(Str) -> Bool) -> Bool {
  line.replace("\u{0}", "").split('\r').any(part => part.split(mark).any(is_data))
}
