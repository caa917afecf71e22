// A loop that's outside its limits, and the points that are marked as resting on it.
import server/scenarios { CommandResult, read_file, run_command }
import /src/closure { Limits }
import /src/reduction
import /src/review
import /src/spreads { Tolerance }
import ./support/command { failed_loop, with_raw }
import ./support/crew { Move, even_moves, true_spot, wander }
import ./support/estates { Blunder, Lot }
import ./support/points { read_points, unrounded_points }
import ./support/surveys { square }

test "a loop outside the allowed error is reported, and its points are still written"
    with scenarios {
  with_raw(square("100.5", "SS,FPs,AR180,HD1"), () => {
    warning = "loop 1 is outside the allowed error, and was left unadjusted"
    run = run_command("job -p out")
    expect run.exit_code == 1 and run.stderr == "fieldbook: job:14: {warning}\n"
    expect run.stdout.contains("NEEDS ATTENTION\n  line 14: {warning}\n\nLOOP 1: NOT ADJUSTED\n")
    expect run.stdout.contains("0.5000 (N -0.5000, E +0.0000), 1:801, OUTSIDE 1:10,000\n")
    expect run.stdout.count("rests on an unadjusted loop") == 4
    expect read_file("out")?.contains("s,101.0000,100.0000,,\n") == true
    expect run_command("job -p out --ratio 801").exit_code == 0
    expect run_command("job -p out --ratio 802").exit_code == 1
  })
}

// A square that closes on a new name, 0.08 long and 0.1 high.
const rough_square = """
  SP,PN1,N 0,E 0,EL10
  LS,HI5,HR5
  OC,OP1
  BK,BPA,BS0
  TR,FP2,AR90,ZE90,SD100
  OC,OP2
  BK,BP1
  TR,FP3,AR90,ZE90,SD100
  OC,OP3
  BK,BP2
  TR,FP4,AR90,ZE90,SD100
  OC,OP4
  BK,BP3
  LS,HR4.9
  TR,FP6,AR90,ZE90,SD100.08
  """

test "a loop that the default ratios fail is adjusted under looser ones" with scenarios {
  stdout = """
    FIELD BOOK REDUCTION
      Raw file  job
      Unit      not stated
      Points    4
      Loops     1 adjusted, 0 left unadjusted

    LOOP 1: ADJUSTED
      Route          1 - 2 - 3 - 4 - 1
      Closed on      line 15
      Length         400.0800 in 4 legs
      Angle error    not checked, for lack of a closing angle
      Closing error  0.0800 (N -0.0800, E +0.0000), 1:5,001, within 1:5,000
      Height error   +0.1000, 1:4,000, within 1:4,000

    CORRECTIONS
      Point  Located by       Moved N  Moved E  Moved EL
      1      control
      2      traverse from 1  +0.0200  +0.0000   -0.0250
      3      traverse from 2  +0.0400  +0.0000   -0.0500
      4      traverse from 3  +0.0600  +0.0000   -0.0750

    """
  with_raw(rough_square, () => {
    expect run_command("job -p out --same 6=1 -r report")
      == CommandResult { exit_code: 1, stderr: failed_loop(15, 1) }
    expect run_command("job -p out --same 6=1 --ratio 5000 --height-ratio 4000")
      == CommandResult { stdout }
  })
}

test "one bad loop among good ones is reported, and it alone is left as measured" (
  lots: [Lot; 4],
  bad_lot: u8?,
  blunder: Blunder,
) with scenarios {
  bad = bad_lot.map(lot => Int(lot) % 4)
  estate = estates.survey(lots, bad, blunder)
  with_raw(estate.raw, () => {
    run = run_command("job -p out")
    if bad is some(index) {
      warning = "{estate.closing_lines[index]}: loop {index + 1} is outside the allowed error, and "
        + "was left unadjusted"
      expect run.exit_code == 1 and run.stderr == "fieldbook: job:{warning}\n"
      expect run.stdout.contains(
        "3 adjusted, 1 left unadjusted\n\nNEEDS ATTENTION\n  line {warning}\n\n"
      )

      row = match blunder {
        :angle => "Angle"
        :distance => "Closing"
        :height => "Height"
      }

      expect run.stdout.lines()
          .filter(line => line.contains("OUTSIDE"))
          .map(line => line.words().first())
        == [row]
    } else {
      expect run.exit_code == 0 and run.stderr == ""
      expect run.stdout.contains("4 adjusted, 0 left unadjusted\n\nLOOP 1")
      expect not run.stdout.contains("OUTSIDE")
    }

    for index in 0..4 {
      verdict = if bad == index { "NOT ADJUSTED" } else { "ADJUSTED" }
      expect run.stdout.contains("LOOP {index + 1}: {verdict}\n")
    }

    marked = run.stdout.lines().filter(line => line.ends_with("rests on an unadjusted loop"))
    expect Set.of(marked.map(line => "{line.trim().cut(' ').0}")) == estate.in_doubt

    points = read_points(read_file("out") else "")
    expect points.size == estate.points.size
    for name, expected in estate.points { expect points[name].is_near(expected, 0.0002) }
  })
}

test "a point is marked if a leg of an unadjusted loop has any effect on it" {
  moves = even_moves(u64(each(0..500)))
  (raw, sights) = wander(moves, 1.0)
  reduced = reduction.reduce(raw, Limits {})
  in_doubt = review.review(reduced, Tolerance {}).in_doubt
  for outcome in reduced.outcomes.filter(each => not each.is_adjusted) {
    for leg in outcome.free_legs {
      var other_moves = copy moves
      edit changed = other_moves[sights[leg.course].move]
      changed.slip += if changed.slip > 0 { -1 } else { 1 }
      other = reduction.reduce(wander(other_moves, 1.0).0, Limits {})

      // If that tips a loop over its limit or back, it's rightly handled another way.
      if other.outcomes.map(each => each.is_adjusted)
          != reduced.outcomes.map(each => each.is_adjusted) {
        continue
      }

      for _, point in reduced.network.points {
        course = point.source.course() else continue
        expect in_doubt[course] or other.position(point) == reduced.position(point)
      }
    }
  }
}

test "wherever a blunder is in a loop, every point that it puts wrong is marked" {
  exact = even_moves(u64(each(0..100))).map(move => Move { ..move, slip: 0 })
  for course, sight in wander(exact, 0.0).1 {
    var moves = copy exact
    moves[sight.move].slip = 40
    reduced = reduction.reduce(wander(moves, 100.0).0, Limits {})
    is_caught = reduced.outcomes.any(outcome => {
      is_leg = outcome.circuit.legs.any(leg => leg.course == course)
      is_angle = outcome.balance is some(balance)
        and balance.bearings.any(bearing => bearing.course == course)
      not outcome.is_adjusted and (is_leg or is_angle)
    })

    if not is_caught { continue }
    in_doubt = review.review(reduced, Tolerance {}).in_doubt
    for name, spot in unrounded_points(reduced) {
      located_by = reduced.network.points[name].source.course() else continue
      truth = true_spot(name.to_int() else panic("marks are numbered"))
      expect in_doubt[located_by] or spot.is_near(truth, 0.0002)
    }
  }
}
