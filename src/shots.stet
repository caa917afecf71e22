// Averages a setup's repeated sightings into one shot for each target.
import ./angles { Angle, Seconds }
import ./geometry { Length }
import ./records { Purpose }
import ./rounds { Sighting }

pub data Shot {
  line: Int,  // of the first sighting
  purpose: Purpose,
  target: Text,
  angle: Angle,
  distance: Length?,
  rise: Length?,
  rise_only_lines: List<Int>,  // the sightings whose zenith gave the rise and nothing else
  description: Text,
  sighting_count: Size,
  spread: Spread,
}

// How far apart the extreme sightings were.
pub data Spread { angle: Seconds, distance: Length, rise: Length }

// The shots come in the order that their targets were first sighted.
pub fn average(sightings: [Sighting]) -> List<Shot> {
  // No sighting is left out.
  claim every sighting in sightings {
    any shot in result { shot.target == sighting.target }
  }

  claim every shot in result {
    is_mean_of(shot, sightings.filter(each => each.target == shot.target))
  }

  sightings.group_by(sighting => sighting.target).map((_, repeats) => combine(repeats))
}

pub spec fn is_mean_of(shot: Shot, repeats: [Sighting]) -> Bool {
  shot.sighting_count == repeats.size
    and repeats.size > 0
    and (shot.purpose == :side) == repeats.all(each => each.purpose == :side)
    and shot.angle == angles.mean(repeats.map(each => each.angle))
    and is_average(shot.distance, repeats.filter_map(each => each.distance))
    and is_average(shot.rise, repeats.filter_map(each => each.rise))
}

// To the nearest millionth of a unit.
spec fn is_average(average: Length?, lengths: [Length]) -> Bool {
  found = average else return lengths.is_empty()
  error = found.units * lengths.size - lengths.sum(length => length.units)
  lengths.size > 0 and -lengths.size <= 2 * error <= lengths.size
}

fn combine(repeats: [Sighting]) -> Shot {
  claim result.target == repeats[0].target and is_mean_of(result, repeats)

  readings = repeats.map(each => each.angle)
  distances = repeats.filter_map(each => each.distance)
  rises = repeats.filter_map(each => each.rise)
  Shot {
    line: repeats[0].line,
    purpose: repeats.first_where(each => each.purpose != :side)?.purpose else :side,
    target: repeats[0].target,
    angle: angles.mean(readings),
    distance: mean(distances),
    rise: mean(rises),
    rise_only_lines: repeats.filter(each => each.is_zenith_for_rise).map(each => each.line),
    description: repeats.first_where(each => not each.description.is_empty())?.description else "",
    sighting_count: repeats.size,
    spread: Spread {
      angle: angles.spread(readings),
      distance: spread(distances),
      rise: spread(rises),
    },
  }
}

fn mean(lengths: [Length]) -> Length? {
  claim is_average(result, lengths)

  if lengths.is_empty() { none } else { lengths.sum().div(lengths.size, :half_even) }
}

fn spread(lengths: [Length]) -> Length {
  if lengths.max() is some(high) and lengths.min() is some(low) { high - low } else { 0 }
}
