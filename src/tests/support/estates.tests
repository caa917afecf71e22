// Surveys of several square lots, of which one may have a blunder, with the textbook's answer.
import ./textbook { Spot, packed, range, walk }

// In seconds, or thousandths of a unit. A lot's slips never add up to more than its limits allow.
type Slip = Int where -4 <= it <= 4

// A lot begins at the control point, or at a corner of an earlier lot.
pub data Lot {
  parent: u8,
  corner: u8,
  first_turn: u8,
  angle_slips: [Slip; 5],
  distance_slips: [Slip; 4],
  rise_slips: [Slip; 4],
}

pub type Blunder = angle | distance | height

pub data Estate {
  raw: Text = "SP,PN0,N 0,E 0,EL0\nLS,HI2,HR2\n",
  closing_lines: List<Int> = [],
  points: Map<Text, Spot> = Map(),
  in_doubt: Set<Text> = Set(),
}

data Station { name: Text, spot: Spot, backsight: Text, azimuth: F64 }

// `bad` is the position of the lot that has the blunder, if any has.
pub fn survey(lots: [Lot], bad: Int?, blunder: Blunder) -> Estate {
  origin = Spot { north: 0.0, east: 0.0, up: 0.0 }
  var estate = Estate {}, corners = List<Station>()
  estate.points["0"] = origin
  for index, lot in lots {
    start = corners.get(Int(lot.parent) % (index + 1) * 3 + Int(lot.corner) % 3)
      else Station { name: "0", spot: origin, backsight: "MARK", azimuth: 30.0 }
    corners += estate.add_lot("lot{index}", lot, start, if bad == index { blunder } else { none })
  }

  estate
}

// Goes around the lot, with a side shot from each new corner. Returns those corners.
fn Estate.add_lot(
  edit self,
  name: Str,
  lot: Lot,
  start: Station,
  blunder: Blunder?,
) -> List<Station> {
  var slips = lot.angle_slips[..].map(slip => F64(slip) / 3600.0)
  var lengths = lot.distance_slips[..].map(slip => 100.0 + F64(slip) / 1000.0)
  var rises = lot.rise_slips[..].map(slip => F64(slip) / 1000.0)
  match blunder {
    none => {}
    some(:angle) => slips[4] += 70.0 / 3600.0  // The positions would close, were it spread.
    some(:distance) => lengths[1] += 0.2
    some(:height) => rises[2] += 0.2
  }

  true_turns = [F64(lot.first_turn), 90.0, 90.0, 90.0, 90.0 - F64(lot.first_turn)]
  turns = List.filled_by(5, i => true_turns[i] + slips[i])
  names: List<Text> = [start.backsight, start.name, "{name}a", "{name}b", "{name}c", start.name]
  for i in 0..4 {
    @raw += "OC,OP{names[i + 1]}\nBK,BP{names[i]},BS{packed(start.azimuth)}\n"
    @raw += "TR,FP{names[i + 2]},AR{packed(turns[i])},{range(lengths[i], rises[i])}\n"
    if i == 3 { @closing_lines.push(@raw.count("\n")) }
    if i > 0 { @raw += "SS,FP{names[i + 1]}s,AR200,ZE90,SD500\n" }
  }

  @raw += "OC,OP{start.name}\nBK,BP{names[4]}\nTR,FP{start.backsight},AR{packed(turns[4])}\n"

  spread = if blunder is none { 1.0 } else { 0.0 }
  used_turns = turns[..4].map(turn => turn - spread * slips.sum() / 5.0)
  walked = walk(start.spot, start.azimuth, used_turns, lengths, rises)
  end = walked[4].0
  var corners = List<Station>()
  for i in 1..4 {
    (spot, azimuth) = walked[i]
    share = spread * lengths[..i].sum() / lengths.sum()
    adjusted = Spot {
      north: spot.north - share * (end.north - start.spot.north),
      east: spot.east - share * (end.east - start.spot.east),
      up: spot.up - share * (end.up - start.spot.up),
    }

    corner = names[i + 1]
    corners.push(Station { name: corner, spot: adjusted, backsight: names[i], azimuth })
    @points[corner] = adjusted
    @points["{corner}s"] = adjusted.onward(azimuth + 200.0, 500.0)
    if blunder is not none or @in_doubt.has(start.name) { @in_doubt.extend([corner, "{corner}s"]) }
  }

  corners
}
