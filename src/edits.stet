// The office's corrections to a raw file. Each line of an edits file has a raw line's number, one
// change and a reason, as in `18,SD454.684,--digits swapped`.
import ./fields { bad_line }
import ./problems { Problem, Refused }
import ./records { Record }

pub data Edit { line: Int, change: Change, reason: Text }

pub type Change = skip | kind(Text) | set(code: Text, field: Text) | remove(code: Text)

// An edit, and what it replaced as that was written.
pub data Made { correction: Edit, was: Text? }

// The raw text is never changed. A line that has edits is read from here instead.
pub type Edits {
  pub readonly made: List<Made> = [],  // by raw line, and then as they were written
  lines: Map<Int, EditedLine> = Map(),
}

data EditedLine { text: Text, changes: List<Change> = [] }

pub const unedited = Edits {}

// Reports all the bad edits together, by their lines in `text`.
pub fn read(text: Str, raw: Str) -> Edits {
  // Every edit is refused or made, and none is made that the file doesn't have.
  claim if succeeds {
    every line in text.lines() {
      parse(line) returns parsed
        and (parsed is not some(correction)
          or any made in result.made { made.correction == correction })
    }
  }

  claim if succeeds {
    every made in result.made {
      any line in text.lines() {
        parse(line) returns some(correction) and made.correction == correction
      }
    }
  }

  // No raw line is changed without an edit to show for it.
  claim if succeeds { result.are_all_shown() }

  raw_lines = raw.lines()
  var edits = Edits {}, problems = List<Problem>()
  for index, line in text.lines() {
    invariant if problems.is_empty() { edits.are_all_shown() }
    invariant if problems.is_empty() {
      every done in text.lines()[..index] {
        parse(done) returns parsed
          and (parsed is not some(correction)
            or any made in edits.made { made.correction == correction })
      }
    }

    edits.add(line, raw_lines) catch e {
      problems.push(Problem { line: index + 1, message: e.message })
    }
  }

  if not problems.is_empty() { fail Refused { problems } }
  edits.made.sort_by(each => each.correction.line)
  edits
}

spec fn Edits.are_all_shown(self) -> Bool {
  every number: Int {
    @lines.has(number) == any made in @made { made.correction.line == number }
  }
}

pub fn Edits.has(self, number: Int) -> Bool { @lines.has(number) }

// What the raw line with this number says once it's edited.
pub fn Edits.record(self, number: Int, line: Str) -> Record? {
  claim if succeeds and not @lines.has(number) {
    records.parse(line) returns record and identical(result, record)
  }

  edited = @lines.get(number) else return records.parse(line)
  records.parse(edited.text, edited.changes.any(change => change is :set("HR", _)))
}

fn Edits.add(edit self, line: Str, raw_lines: [Str]) {
  correction = parse(line) else return
  number = correction.line
  raw = raw_lines.get(number - 1) else fail bad_line("the raw file has no line {number}")
  if records.is_ignored(raw) { fail bad_line("line {number} is blank, a note or a JB line") }

  edit edited = @lines.get_or_insert(number, EditedLine { text: raw.trim() })
  if edited.changes.any(other => other.clashes_with(correction.change)) {
    fail bad_line("this clashes with an earlier edit to line {number}")
  }

  (text, was) = apply(correction, edited.text)
  edited.text = text
  edited.changes.push(correction.change)
  @made.push(Made { correction, was })
}

fn Change.clashes_with(self, other: Change) -> Bool {
  match (self, other) {
    (:skip, _) | (_, :skip) | (:kind(_), :kind(_)) => true
    (:set(code, _) | :remove(code), :set(rival, _) | :remove(rival)) => code == rival
    (:kind(_), :set(_, _) | :remove(_)) | (:set(_, _) | :remove(_), :kind(_)) => false
  }
}

// Returns the changed line, and what was replaced.
fn apply(correction: Edit, line: Str) -> (Text, Text?) {
  kind = line.cut(',').0
  rest = line[kind.size..]
  match correction.change {
    :skip => ("", line)
    :kind(new_kind) => {
      if not is_changeable_kind(kind) {
        fail bad_line("line {correction.line} isn't a TR or SS line, so its kind can't change")
      }

      ("{new_kind}{rest}", kind)
    }
    :set(code, field) => {
      (others, was) = fields.without(rest, code)
      ("{kind},{field}{others}", was)
    }
    :remove(code) => {
      (others, was) = fields.without(rest, code)
      if was is none {
        fail bad_line("line {correction.line} has no {code} to remove")
      }

      ("{kind}{others}", was)
    }
  }
}

fn is_changeable_kind(kind: Str) -> Bool { kind == "TR" or kind == "SS" }

// Returns none for a blank line or a note.
fn parse(line: Str) -> Edit? {
  claim if succeeds {
    (result is none) == (line.trim().is_empty() or line.trim().starts_with("--"))
  }

  claim if succeeds and result is some(correction) { not correction.reason.is_empty() }

  text = line.trim()

  // In a file whose lines end in CR alone, a note or a reason would hide all that follows it.
  if text.has('\r') { fail bad_line("lines must end in LF or CR LF") }
  if text.is_empty() or text.starts_with("--") { return none }

  (request, reason) = text.cut_text(",--")
  [number, change] = request.split(',').map(each => each.trim()) else fail malformed()
  raw_line = number.parse_digits(10) else fail malformed()
  if change.is_empty() { fail malformed() }
  if (reason else "").is_blank() { fail bad_line("an edit needs a reason, after ,--") }
  Edit { line: raw_line, change: parse_change(change), reason: (reason else "").trim() }
}

fn malformed() -> fields.BadLine {
  bad_line("an edit is a line's number, one change and a reason, as in 18,SD454.684,--misread")
}

// Any field can be removed, since a damaged line may have any code.
fn parse_change(text: Str) -> Change {
  if text == "skip" { return :skip }
  if is_changeable_kind(text) { return :kind(text) }
  (code, value) = fields.code_and_value(text)
  if value.is_empty() { return :remove(code) }
  if is_code(code) { return :set(code, text) }
  fail bad_line("{text}: a change is skip, TR, SS or a field, such as FP3A or N 5000")
}

fn is_code(code: Str) -> Bool {
  code == "N" or code == "E" or (code.size == 2 and code.bytes.all(letter => letter is 'A'..='Z'))
}

// Tells an edit from noise, even one that has lost its number or its reason.
pub fn has_edit(line: Str) -> Bool {
  if line.trim().starts_with("--") { return false }
  if line.contains(",--") { return true }
  var follows_number = false
  for untrimmed in line.split(',') {
    part = untrimmed.trim()
    if follows_number and (part == "skip" or is_code(fields.code_and_value(part).0)) { return true }
    follows_number = part.bytes.last() is some('0'..='9')
  }

  false
}
