// Why a steady difference between the faces cancels.
part of book

// Where a round reads its backsight in both faces, the difference changes no sighting's angle.
pub proof fn faces_cancel(round: Round, skewed: Round, difference: Angle) {
  require is_skewed(round.sightings, skewed.sightings, difference)
  require any each in round.sightings { each.purpose == :backsight and each.face == :direct }
  require any each in round.sightings { each.purpose == :backsight and each.face == :reversed }

  claim every i, sighting in round.sightings {
    if sighting.purpose != :backsight {
      skewed.zeros().angle_to(skewed.sightings[i]) == round.zeros().angle_to(sighting)
    }
  }

  // Each face's readings turn together, and so does their mean.
  readings_turn(round.sightings, skewed.sightings, :direct, difference)
  readings_turn(round.sightings, skewed.sightings, :reversed, difference)
  mean_turns(readings_in(round.sightings, :direct), readings_in(skewed.sightings, :direct), 0)
  mean_turns(
    readings_in(round.sightings, :reversed),
    readings_in(skewed.sightings, :reversed),
    difference,
  )
  prove skewed.zeros().direct == round.zeros().direct
  prove skewed.zeros().reversed.units
    == (round.zeros().reversed.units + difference.units) % angles.full_turn.units
}

spec fn readings_in(sightings: [Sighting], face: Face) -> [Angle] {
  sightings
    .filter(each => each.purpose == :backsight)
    .filter(each => each.face == face)
    .map(each => each.angle)
}

spec fn are_turned(readings: [Angle], turned: [Angle], turn: Angle) -> Bool {
  turned.size == readings.size and every i, reading in readings {
    turned[i].units == (reading.units + turn.units) % angles.full_turn.units
  }
}

proof fn readings_turn(sightings: [Sighting], skewed: [Sighting], face: Face, difference: Angle) {
  require is_skewed(sightings, skewed, difference)

  claim are_turned(
    readings_in(sightings, face),
    readings_in(skewed, face),
    if face == :reversed { difference } else { 0 },
  )

  if sightings.size > 0 {
    last = sightings.size - 1
    readings_turn(sightings[..last], skewed[..last], face, difference)
  }
}

proof fn mean_turns(readings: [Angle], turned: [Angle], turn: Angle) {
  require are_turned(readings, turned, turn), 0 < readings.size <= 1 << 48

  claim angles.mean(turned).units
    == (angles.mean(readings).units + turn.units) % angles.full_turn.units

  prove every i, reading in readings {
    angles.turn_between(turned[0], turned[i]) == angles.turn_between(readings[0], reading)
  }
}

// Whether they are the same sightings, from an instrument whose reversed face reads this much more.
spec fn is_skewed(sightings: [Sighting], skewed: [Sighting], difference: Angle) -> Bool {
  skewed.size == sightings.size and every i, sighting in sightings {
    skewed[i].purpose == sighting.purpose
      and skewed[i].face == sighting.face
      and skewed[i].angle.units
        == (sighting.angle.units + if sighting.face == :reversed { difference.units } else { 0 })
          % angles.full_turn.units
  }
}
