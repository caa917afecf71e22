// A collector won't store a point twice, so crews often close a loop on a new name for its first
// point. An alias says that two names are one point.
import ./records { Record }

pub data Alias { name: Text, original: Text }

pub Alias is Shown, FromText {
  misfit = "must be two point names, as in 6=1"

  fn text(self) -> Text { "{@name}={@original}" }

  fn read(text: Str) -> Alias? {
    (name, some(original)) = text.cut('=') else return none
    if name.is_empty() or original.is_empty() { none } else { Alias { name, original } }
  }
}

pub data BadAlias { message: Text }

// Replaces each alias with its original. A mistyped name is refused, since it would leave a loop
// open.
pub fn apply(aliases: [Alias], edit lines: List<(Int, Record)>) {
  claim lines.size == (old lines).size
  claim if succeeds {
    every i, line in old lines {
      lines[i].0 == line.0 and is_renamed(aliases, line.1, lines[i].1)
    }
  }

  var originals = Map<Text, Text>(), unseen = Set<Text>()
  for at, alias in aliases {
    invariant every name: Text {
      originals.get(name) == aliases[..at].first_where(each => each.name == name)?.original
    }

    if aliases.any(other => other.name == alias.original) or originals.has(alias.name) {
      fail BadAlias {
        message: "each name can stand for only one point, which isn't an alias itself",
      }
    }

    originals[alias.name] = alias.original
    unseen.extend([alias.name, alias.original])
  }

  prove every name: Text { (originals.get(name) else name) == resolved(aliases, name) }
  for at in 0..lines.size {
    invariant every i in 0..at {
      lines[i].0 == (old lines)[i].0 and is_renamed(aliases, (old lines)[i].1, lines[i].1)
    }

    each_name(edit lines[at].1, (edit name) => {
      _ = unseen.swap_remove(name)
      if originals.get(name) is some(original) { name = original }
    })
  }

  for name in unseen {
    fail BadAlias { message: "the raw file has no point {name}" }
  }
}

// The name that a point goes by once the aliases are applied.
pub spec fn resolved(aliases: [Alias], name: Text) -> Text {
  aliases.first_where(alias => alias.name == name)?.original else name
}

// Whether it's the same kind of line, and any point or angle that it states is the same but for
// names.
spec fn is_renamed(aliases: [Alias], before: Record, after: Record) -> Bool {
  match before {
    :stored_point(was) => after is :stored_point(now)
      and now.name == resolved(aliases, was.name)
      and now.position == was.position
    :occupy(was) => after is :occupy(now)
      and now.name == resolved(aliases, was.name)
      and now.position == was.position
    :observation(_) => after is :observation(_)
    :backsight(was) =>
      after is :backsight(now) and now.azimuth == was.azimuth and now.circle == was.circle
    :mode(_) | :heights(_) => after is :mode(_) | :heights(_)
  }
}

fn each_name(edit record: Record, visit: fn(edit Text)) {
  match edit record {
    :mode(_) | :heights(_) => {}
    :stored_point(point) | :occupy(point) => visit(edit point.name)
    :backsight(backsight) => {
      if edit backsight.station is some(name) { visit(edit name) }
      if edit backsight.target is some(name) { visit(edit name) }
    }
    :observation(observation) => {
      if edit observation.station is some(name) { visit(edit name) }
      visit(edit observation.target)
    }
  }
}
