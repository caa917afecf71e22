// Draws edits for a raw file, and makes the same changes by hand, without the program's code.
import random

pub data Drawn {
  edits: Text,
  by_hand: Text,
  rows: List<Text>,  // as the report should list them, with single spaces
}

// A raw line taken apart. `rod` is a height for this sighting alone.
data Line {
  kind: Text,
  fields: List<Text>,
  description: Text,
  rod: Text? = none,
  is_skipped: Bool = false,
}

fn Line.new(text: Str) -> Line {
  coded = text.cut_text(",--").0
  parts = coded.split(',').map(part => "{part}")
  Line { kind: parts[0], fields: parts[1..], description: text[coded.size..] }
}

fn Line.text(self) -> Text { ([@kind] + @fields).join(",") + @description }

fn Line.is_sighting(self) -> Bool { ["SS", "TR", "FD", "FR", "BD", "BR"].has(@kind) }

// Returns the edit's change, and the report's Was and Now.
fn Line.change(edit self, edit rng: random.Rng) -> (Text, Text, Text) {
  at = rng.below(@fields.size)
  field = copy @fields[at]
  match rng.below(8) {
    0 => {
      @is_skipped = true
      ("skip", @text(), "skip")
    }
    1 | 2 if @kind == "TR" or @kind == "SS" => {
      was = replace(edit @kind, if @kind == "TR" { "SS" } else { "TR" })
      (@kind, was, @kind)
    }
    3 | 4 if @is_sighting() => {
      rod = "HR{4 + rng.below(2)}.9"
      @rod = rod
      (rod, "-", rod)
    }
    5 => {
      _ = @fields.remove(at)
      (field[..2].trim(), field, "-")
    }
    6 if @kind == "OC" => {
      @fields.push("EL7")
      ("EL7", "-", "EL7")
    }
    else => {
      @fields[at] = "{field[..field.size - 1]}{rng.below(10)}"
      (@fields[at], field, @fields[at])
    }
  }
}

// Every sighting in `raw` has to come after an LS line with an HR.
pub fn draw(raw: Str, seed: u64) -> Drawn {
  var rng = random.new(seed), lines = raw.lines().map(text => Line(text))
  var edits = "", rows = List<(Int, Text)>(), skipped = Set<Int>(), changed = Set<(Int, Text)>()
  for reason in 0..=rng.below(4) {
    index = rng.below(lines.size)
    var line = copy lines[index]
    if line.kind == "JB" or line.kind.starts_with("--") or line.fields.is_empty() { continue }
    (change, was, now) = line.change(edit rng)

    // An edit that would clash is left out, and so is one that would leave no rod to go back to.
    subject: Text = if change == "TR" or change == "SS" {
      "kind"
    } else {
      change.first_bytes(2).trim()
    }

    is_touched = changed.any(each => each.0 == index)
    if skipped.has(index) or changed.has((index, subject)) or (line.is_skipped and is_touched) {
      continue
    }

    if line.kind == "LS" and (line.is_skipped or change == "HR") { continue }

    if line.is_skipped { skipped.add(index) }
    changed.add((index, subject))
    lines[index] = line
    edits += "{index + 1},{change},--reason {reason}\n"
    rows.push((index, "{index + 1} {was} {now} reason {reason}"))
  }

  Drawn { edits, by_hand: written(lines), rows: rows.sorted_by(row => row.0).map(row => row.1) }
}

fn written(lines: [Line]) -> Text {
  var text = "", usual_rod = ""
  for line in lines.filter(each => not each.is_skipped) {
    if line.kind == "LS" {
      usual_rod = line.fields.first_where(each => each.starts_with("HR")) else usual_rod
    }

    text += if line.rod is some(rod) {
      "LS,{rod}\n{line.text()}\nLS,{usual_rod}\n"
    } else {
      "{line.text()}\n"
    }
  }

  text
}
