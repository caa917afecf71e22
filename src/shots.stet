// Averages a setup's repeated sightings into one shot for each target.
import ./angles { Angle, Seconds }
import ./book { Sighting }
import ./geometry { Length }
import ./records { Purpose }

pub data Shot {
  line: Int,  // of the first sighting
  purpose: Purpose,
  target: Text,
  angle: Angle,
  distance: Length?,
  rise: Length?,
  rise_only_lines: List<Int>,  // the sightings whose zenith gave the rise and nothing else
  description: Text,
  sighting_count: Size,
  spread: Spread,
}

// How far apart the extreme sightings were.
pub data Spread { angle: Seconds, distance: Length, rise: Length }

// The shots come in the order that their targets were first sighted.
pub fn average(sightings: [Sighting]) -> List<Shot> {
  sightings.group_by(sighting => sighting.target).map((_, repeats) => combine(repeats))
}

fn combine(repeats: [Sighting]) -> Shot {
  readings = repeats.map(each => each.angle)
  distances = repeats.filter_map(each => each.distance)
  rises = repeats.filter_map(each => each.rise)
  Shot {
    line: repeats[0].line,
    purpose: repeats.first_where(each => each.purpose != :side)?.purpose else :side,
    target: repeats[0].target,
    angle: angles.mean(readings),
    distance: mean(distances),
    rise: mean(rises),
    rise_only_lines: repeats.filter(each => each.is_zenith_for_rise).map(each => each.line),
    description: repeats.first_where(each => not each.description.is_empty())?.description else "",
    sighting_count: repeats.size,
    spread: Spread {
      angle: angles.spread(readings),
      distance: spread(distances),
      rise: spread(rises),
    },
  }
}

fn mean(lengths: [Length]) -> Length? {
  if lengths.is_empty() { none } else { lengths.sum().div(lengths.size, :half_even) }
}

fn spread(lengths: [Length]) -> Length {
  if lengths.max() is some(high) and lengths.min() is some(low) { high - low } else { 0 }
}
