// Ctrl-Z, the DOS mark for the end of a file, and the padding that a cable transfer puts after it.
import ./edits
import ./problems { Problem, Refused }
import ./records

const mark: Ascii = 26

pub type FileKind = raw | edits

// Padding may be any noise. But if two files were joined, or a stray mark fell inside one, what
// follows is data, and ending there would lose it in silence. In a raw file, the rest of a number
// counts as data too.
pub fn strip(text: Str, kind: FileKind) -> Str {
  claim if succeeds { is_before_mark(result, text) }
  claim if succeeds and kind == :raw { not splits_number(result, text) }

  // It's refused just when the end would hide data, unless a raw file has nothing before the mark.
  claim fails
    == ((kind == :raw and splits_number(text.cut(mark).0, text))
      or (text.cut(mark).1 is some(rest)
        and (kind == :edits or not text.cut(mark).0.is_empty())
        and any line in rest.lines() { has_data(line, kind) }))

  (body, some(padding)) = text.cut(mark) else return text

  // Whatever follows, such a file will be refused for having no points.
  if kind == :raw and body.is_empty() { return body }

  mark_line = body.count("\n") + 1
  var lost = List<Int>()
  if kind == :raw and is_in_number(body, padding) { lost.push(mark_line) }
  if padding.lines().find_where(line => has_data(line, kind)) is some(offset) {
    lost.push_unique(mark_line + offset)
  }

  if lost.is_empty() { return body }
  message = "this has data, but Ctrl-Z ended the file on line {mark_line}"
  fail Refused { problems: lost.map(line => Problem { line, message }) }
}

fn is_in_number(body: Str, padding: Str) -> Bool {
  is_numeric(body.bytes.last()) and is_numeric(padding.bytes.first_where(byte => byte != mark))
}

fn is_numeric(byte: u8?) -> Bool { byte is some('0'..='9' | '.') }

// Whether `body` is all that comes before the first mark, or the whole text if there's none.
pub spec fn is_before_mark(body: Str, text: Str) -> Bool {
  body.bytes.is_prefix_of(text.bytes)
    and not body.bytes.has(26)
    and (body.size == text.size or text.bytes[body.size] == 26)
}

// Whether the marks that follow `body` have a digit or a decimal point on both sides.
pub spec fn splits_number(body: Str, text: Str) -> Bool {
  body.bytes.last() is some('0'..='9' | '.') and any after in body.size + 1..text.size {
    text.bytes[after] is '0'..='9' | '.' and every at in body.size..after { text.bytes[at] == 26 }
  }
}

// A note ends at a CR or at another mark, so that it can't hide what follows.
fn has_data(line: Str, kind: FileKind) -> Bool {
  line.replace("\u{0}", "").split('\r').any(part => part.split(mark).any(piece => {
    match kind {
      :raw => records.has_reading(piece)
      :edits => edits.has_edit(piece)
    }
  }))
}
