// Writes raw files from marks whose true positions are known. It never calls the program's code.
import random
import ./textbook { Spot, packed, range }

pub type Slip = Int where -40 <= it <= 40

pub type Mark = Int where 0 <= it <= 7

pub fn true_spot(mark: Int) -> Spot {
  Spot { north: F64(mark * mark * 7 % 11 * 40), east: F64(mark * 60), up: F64(mark % 3) }
}

pub type Kind = traverse | side | angle_only | reversed

// A crew that wanders over eight marks in any order, of which 0 and 1 are control.
pub data Move { station: Mark, backsight: Mark, target: Mark, kind: Kind, slip: Slip }

// What the crew wrote down for a move. Each is one of the program's courses, in the same order.
pub data Sight {
  move: Int,
  station: Int,
  backsight: Int,
  given_azimuth: F64,
  target: Int,
  angle: F64,
  distance: F64,
  rise: F64,
  is_new_side_shot: Bool,
  is_check_shot: Bool,
}

// Returns the raw file, and its sightings.
pub fn wander(moves: [Move], slip_scale: F64) -> (Text, List<Sight>) {
  var raw = "SP,PN0,N 0,E 0,EL0\nSP,PN1,N 280,E 60,EL1\nLS,HI2,HR2\n"
  var located: List<Int> = [0, 1], sights = List<Sight>()
  for index, move in moves {
    // Counting back from the newest point makes long traverses likely.
    station = located[located.size - 1 - move.station / 3 % located.size]
    if move.backsight == station or move.target == station { continue }
    (here, target) = (true_spot(station), true_spot(move.target))
    backsight = here.azimuth_to(true_spot(move.backsight))
    slip = F64(move.slip) * slip_scale
    angle = here.azimuth_to(target) - backsight + slip / 3600.0
    distance = here.distance_to(target) + slip / 1000.0
    rise = target.up - here.up + slip / 1000.0

    // A setup with no name for its backsight comes between, so that no sightings are averaged.
    raw += "OC,OP{station}\nBK,BS0\nBK,BP{move.backsight},BS{packed(backsight)}\n"
    raw += match move.kind {
      :traverse => "TR,FP{move.target},AR{packed(angle)},{range(distance, rise)}\n"
      :side => "SS,FP{move.target},AR{packed(angle)},{range(distance, rise)}\n"
      :angle_only => "TR,FP{move.target},AR{packed(angle)}\n"
      :reversed => "FR,FP{move.target},AR{packed(angle + 180.0)},{range(-distance, rise)}\n"
    }

    is_new = move.kind != :angle_only and not located.has(move.target)
    if is_new { located.push(move.target) }
    sights.push(Sight {
      move: index,
      station,
      backsight: move.backsight,
      given_azimuth: backsight,
      target: move.target,
      angle,
      distance,
      rise,
      is_new_side_shot: is_new and move.kind == :side,
      is_check_shot: not is_new and move.kind == :side,
    })
  }

  (raw, sights)
}

// Generated moves lean toward zeros, which the crew skips. These are drawn evenly.
pub fn even_moves(seed: u64) -> List<Move> {
  var rng = random.new(seed)
  List.filled_by(16, _ => Move {
    station: rng.below(8),
    backsight: rng.below(8),
    target: rng.below(8),
    kind: Kind.all[rng.below(4)],
    slip: rng.below(81) - 40,
  })
}
