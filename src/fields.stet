// The fields of one raw line, such as `OP1,FP2,AR90.3000,SD25.550,--IRON PIN`. Each is a
// two-character code followed by its value.
import ./angles { Angle }
import ./geometry { Length }

// Why a line can't be used.
pub data BadLine { message: Text }

pub fn bad_line(take message: Text) -> BadLine { BadLine { message } }

// Reading a field removes it, so that `finish` can refuse any that wasn't understood.
pub type Fields { values: Map<Text, Text>, pub readonly description: Text }

pub fn Fields.new(text: Str) -> Fields {
  // The description comes last, and may hold commas.
  (coded, description) = text.cut_text(",--")
  var values = Map<Text, Text>()
  for untrimmed in coded.split(',') {
    field = untrimmed.trim()
    if field.is_empty() { continue }
    (code, value) = code_and_value(field)
    if values.has(code) { fail bad_line("{code} is given twice") }
    values[code] = value
  }

  Fields { values, description: (description else "").trim() }
}

pub fn code_and_value(field: Str) -> (Str, Str) {
  head = field.first_bytes(2)
  (head.trim(), field[head.size..].trim())  // Northing and easting have a letter and a space.
}

// Takes the fields with this code out of what follows a line's kind. Returns the rest as it was
// written, and any that were taken out.
pub fn without(text: Str, code: Str) -> (Text, Text?) {
  coded = text.cut_text(",--").0
  var kept = List<Str>(), taken = List<Str>()
  for field in coded.split(',') {
    if code_and_value(field.trim()).0 == code { taken.push(field.trim()) } else { kept.push(field) }
  }

  (kept.join(",") + text[coded.size..], if taken.is_empty() { none } else { taken.join(",") })
}

pub fn Fields.finish(self) {
  for code, value in @values {
    fail bad_line("{code}{value}: this field isn't supported here")
  }
}

// A code with no value counts as missing.
pub fn Fields.text(edit self, code: Str) -> Text? {
  value = try @values.swap_remove(code)
  if value.is_empty() { none } else { value }
}

pub fn Fields.name(edit self, code: Str) -> Text? {
  name = try @text(code)

  // Bytes that aren't UTF-8 all read as U+FFFD, which could merge two points.
  if name.has_controls() or name.contains("\u{fffd}") {
    fail bad_line("{code}{name}: a point's name must be printable UTF-8")
  }

  name
}

pub fn Fields.angle(edit self, code: Str) -> Angle? {
  text = try @text(code)
  angles.parse(text) catch refusal { fail bad_line("{code}{text}: {refusal.message}") }
}

// Some collectors write more decimals than a Length has, so those are rounded off.
pub fn Fields.length(edit self, code: Str, low: Length, high: Length) -> Length? {
  number = try @number(code, F64(low), F64(high))
  geometry.rounded(number)
}

pub fn Fields.number(edit self, code: Str, low: F64, high: F64) -> F64? {
  text = try @text(code)
  if text.to_float() is some(number) and low <= number <= high { return number }
  fail bad_line("{code} must be a number from {low} to {high}, and not {text}")
}

pub fn missing(code: Str) -> BadLine { bad_line("{code} is missing") }
