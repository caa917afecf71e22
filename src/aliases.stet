// A collector won't store a point twice, so crews often close a loop on a new name for its first
// point. An alias says that two names are one point.
import ./records { Record }

pub data Alias { name: Text, original: Text }

pub Alias is Shown, FromText {
  misfit = "must be two point names, as in 6=1"

  fn text(self) -> Text { "{@name}={@original}" }

  fn read(text: Str) -> Alias? {
    (name, some(original)) = text.cut('=') else return none
    if name.is_empty() or original.is_empty() { none } else { Alias { name, original } }
  }
}

pub data BadAlias { message: Text }

// Replaces each alias with its original. A mistyped name is refused, since it would leave a loop
// open.
pub fn apply(aliases: [Alias], edit lines: List<(Int, Record)>) {
  var originals = Map<Text, Text>(), unseen = Set<Text>()
  for alias in aliases {
    if aliases.any(other => other.name == alias.original) or originals.has(alias.name) {
      fail BadAlias {
        message: "each name can stand for only one point, which isn't an alias itself",
      }
    }

    originals[alias.name] = alias.original
    unseen.extend([alias.name, alias.original])
  }

  for edit line in lines {
    each_name(edit line.1, (edit name) => {
      _ = unseen.swap_remove(name)
      if originals.get(name) is some(original) { name = original }
    })
  }

  for name in unseen {
    fail BadAlias { message: "the raw file has no point {name}" }
  }
}

fn each_name(edit record: Record, visit: fn(edit Text)) {
  match edit record {
    :mode(_) | :heights(_) => {}
    :stored_point(point) | :occupy(point) => visit(edit point.name)
    :backsight(backsight) => {
      if edit backsight.station is some(name) { visit(edit name) }
      if edit backsight.target is some(name) { visit(edit name) }
    }
    :observation(observation) => {
      if edit observation.station is some(name) { visit(edit name) }
      visit(edit observation.target)
    }
  }
}
