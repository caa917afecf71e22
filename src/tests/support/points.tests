// Reads the program's points and azimuths back as floats, to compare with a model's.
import /src/point_file
import /src/reduction
import ./crew { Sight }
import ./textbook { Spot }

pub fn points_in(reduced: reduction.Reduction) -> Map<Text, Spot> {
  read_points(point_file.text(reduced))
}

pub fn read_points(file: Str) -> Map<Text, Spot> {
  var points = Map<Text, Spot>()
  for line in file.lines() {
    cells = line.split(',').list()
    numbers = cells[1..4].map(cell => cell.to_float() else panic("not a number: {line}"))
    points[cells[0]] = Spot { north: numbers[0], east: numbers[1], up: numbers[2] }
  }

  points
}

pub fn unrounded_points(reduced: reduction.Reduction) -> Map<Text, Spot> {
  var points = Map<Text, Spot>()
  for name, point in reduced.network.points {
    at = reduced.position(point)
    points[name] = Spot { north: F64(at.north), east: F64(at.east), up: F64(at.up else 0) }
  }

  points
}

// Each sighting's final backsight azimuth, by the order of preference in NOTES.md. It takes from
// the program only the final points, which sightings are legs, and the final azimuth of a line that
// was measured earlier.
pub fn final_backsights(sights: [Sight], reduced: reduction.Reduction) -> List<F64> {
  points = unrounded_points(reduced)
  var lines = Map<(Int, Int), F64>(), located: List<Int> = [0, 1], backsights = List<F64>()
  var sighted = Set<(Int, Int)>()
  for index, sight in sights {
    (from, back, to) = (sight.station, sight.backsight, sight.target)
    if not located.has(back) and not lines.has((from, back)) {
      lines[(from, back)] = sight.given_azimuth
      lines[(back, from)] = sight.given_azimuth + 180.0
    }

    backsights.push(
      if from + back > 1 and lines.get((from, back)) is some(known) {
        known
      } else {
        points["{from}"].azimuth_to(points["{back}"])
      }
    )

    is_leg = reduced.network.courses[index].role is :locates | :closes(_)
    is_preferred = not lines.has((from, to)) or (is_leg and sighted.has((from, to)))
    if to != back and not sight.is_check_shot and is_preferred {
      sighted.add((from, to))
      lines[(from, to)] = F64(reduced.rays[index].azimuth) / 3600.0
      lines[(to, from)] = lines[(from, to)] + 180.0
    }

    if reduced.rays[index].end is not none { located.push_unique(to) }
  }

  backsights
}
