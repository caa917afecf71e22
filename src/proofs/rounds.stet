// Why a steady difference between the faces cancels.
part of rounds

// Where a round reads its backsight in both faces, the difference changes no sighting's angle.
pub proof fn faces_cancel(round: Round, skewed: Round, difference: Angle) {
  require is_skewed(round.readings, skewed.readings, difference)
  require any each in round.readings { each.purpose == :backsight and each.face == :direct }
  require any each in round.readings { each.purpose == :backsight and each.face == :reversed }

  claim every i, reading in round.readings {
    if reading.purpose != :backsight {
      skewed.zeros().angle_to(skewed.readings[i]) == round.zeros().angle_to(reading)
    }
  }

  // Each face's readings turn together, and so does their mean.
  circles_turn(round.readings, skewed.readings, :direct, difference)
  circles_turn(round.readings, skewed.readings, :reversed, difference)
  mean_turns(circles_in(round.readings, :direct), circles_in(skewed.readings, :direct), 0)
  mean_turns(
    circles_in(round.readings, :reversed),
    circles_in(skewed.readings, :reversed),
    difference,
  )
  prove skewed.zeros().direct == round.zeros().direct
  prove skewed.zeros().reversed.units
    == (round.zeros().reversed.units + difference.units) % angles.full_turn.units
}

spec fn circles_in(readings: [Reading], face: Face) -> [Angle] {
  readings
    .filter(each => each.purpose == :backsight)
    .filter(each => each.face == face)
    .map(each => each.circle)
}

spec fn are_turned(circles: [Angle], turned: [Angle], turn: Angle) -> Bool {
  turned.size == circles.size and every i, circle in circles {
    turned[i].units == (circle.units + turn.units) % angles.full_turn.units
  }
}

proof fn circles_turn(readings: [Reading], skewed: [Reading], face: Face, difference: Angle) {
  require is_skewed(readings, skewed, difference)

  claim are_turned(
    circles_in(readings, face),
    circles_in(skewed, face),
    if face == :reversed { difference } else { 0 },
  )

  if readings.size > 0 {
    last = readings.size - 1
    circles_turn(readings[..last], skewed[..last], face, difference)
  }
}

proof fn mean_turns(circles: [Angle], turned: [Angle], turn: Angle) {
  require are_turned(circles, turned, turn), 0 < circles.size <= 1 << 48

  claim angles.mean(turned).units
    == (angles.mean(circles).units + turn.units) % angles.full_turn.units

  prove every i, circle in circles {
    angles.turn_between(turned[0], turned[i]) == angles.turn_between(circles[0], circle)
  }
}

// Whether they are the same readings, from an instrument whose reversed face reads this much more.
spec fn is_skewed(readings: [Reading], skewed: [Reading], difference: Angle) -> Bool {
  skewed.size == readings.size and every i, reading in readings {
    skewed[i].purpose == reading.purpose
      and skewed[i].face == reading.face
      and skewed[i].circle.units
        == (reading.circle.units + if reading.face == :reversed { difference.units } else { 0 })
          % angles.full_turn.units
  }
}
