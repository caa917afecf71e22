// Ctrl-Z, the DOS mark for the end of a file, and the padding that a cable transfer puts after it.
import ./book { Problem, Refused }

pub const mark: Ascii = 26

// Padding may be any noise. But if two files were joined, or a stray mark fell inside one, what
// follows is data, and ending there would lose it in silence. With `guards_numbers`, the rest of a
// number counts as data too.
pub fn strip(text: Str, is_data: fn(Str) -> Bool, guards_numbers: Bool) -> Str {
  claim if succeeds { is_before_mark(result, text) }
  claim if succeeds and guards_numbers { not splits_number(result, text) }

  // It's refused just when the end would hide data.
  claim fails
    == ((guards_numbers and splits_number(text.cut(mark).0, text))
      or (text.cut(mark).1 is some(rest) and any line in rest.lines() { has_data(line, is_data) }))

  (body, some(padding)) = text.cut(mark) else return text
  mark_line = body.count("\n") + 1
  var lost = List<Int>()
  if guards_numbers and is_in_number(body, padding) { lost.push(mark_line) }
  if padding.lines().find_where(line => has_data(line, is_data)) is some(offset) {
    lost.push_unique(mark_line + offset)
  }

  if lost.is_empty() { return body }
  message = "this has data, but Ctrl-Z ended the file on line {mark_line}"
  fail Refused { problems: lost.map(line => Problem { line, message }) }
}

fn is_in_number(body: Str, padding: Str) -> Bool {
  is_numeric(body.bytes.last()) and is_numeric(padding.bytes.first_where(byte => byte != mark))
}

fn is_numeric(byte: u8?) -> Bool { byte is some('0'..='9' | '.') }

// Whether `body` is all that comes before the first mark, or the whole text if there's none.
pub spec fn is_before_mark(body: Str, text: Str) -> Bool {
  body.bytes.is_prefix_of(text.bytes)
    and not body.bytes.has(26)
    and (body.size == text.size or text.bytes[body.size] == 26)
}

// Whether the marks that follow `body` have a digit or a decimal point on both sides.
pub spec fn splits_number(body: Str, text: Str) -> Bool {
  body.bytes.last() is some('0'..='9' | '.') and any after in body.size + 1..text.size {
    text.bytes[after] is '0'..='9' | '.' and every at in body.size..after { text.bytes[at] == 26 }
  }
}

// A note ends at a CR or at another mark, so that it can't hide what follows.
fn has_data(line: Str, is_data: fn(Str) -> Bool) -> Bool {
  line.replace("\u{0}", "").split('\r').any(part => part.split(mark).any(is_data))
}
