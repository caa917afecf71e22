// Rounds whose sightings are taken with the telescope direct and reversed.
import random
import server/scenarios { CommandResult, run_command }
import /src/closure { Limits }
import /src/point_file
import /src/reduction
import ./support/command { with_raw }
import ./support/crew { even_moves, true_spot, wander }
import ./support/points { points_in }
import ./support/textbook { as_written, packed, range }

test "a true square closes when only its backsights are read in both faces" with scenarios {
  raw = """
    SP,PN1,N 1000,E 1000
    SP,PN2,N 2000,E 1000
    OC,OP1
    BK,OP1,BP2,BC0.0000
    BD,OP1,FP2,AR0.0000
    BR,OP1,FP2,AR180.0020
    TR,OP1,FP3,AR90.0000,HD500
    OC,OP3
    BK,OP3,BP1,BC0.0000
    BD,OP3,FP1,AR0.0000
    BR,OP3,FP1,AR180.0020
    TR,OP3,FP4,AR270.0000,HD500
    OC,OP4
    BK,OP4,BP3,BC0.0000
    BD,OP4,FP3,AR0.0000
    BR,OP4,FP3,AR180.0020
    TR,OP4,FP5,AR270.0000,HD500
    OC,OP5
    BK,OP5,BP4,BC0.0000
    BD,OP5,FP4,AR0.0000
    BR,OP5,FP4,AR180.0020
    TR,OP5,FP1,AR270.0000,HD500
    OC,OP1
    BK,OP1,BP5,BC0.0000
    BD,OP1,FP5,AR0.0000
    BR,OP1,FP5,AR180.0020
    TR,OP1,FP2,AR180.0000
    """
  expected = """
    FIELD BOOK REDUCTION
      Raw file  job
      Unit      not stated
      Points    5
      Loops     1 adjusted, 0 left unadjusted

    LOOP 1: ADJUSTED
      Route             1 - 3 - 4 - 5 - 1
      Closed on         line 22
      Length            2000.0000 in 4 legs
      Angle error       +0.0" in 5 angles, within 44.7"
      Before balancing  0.0000 (N +0.0000, E +0.0000), exact
      Closing error     0.0000 (N +0.0000, E +0.0000), exact, within 1:10,000
      Height error      not checked, for lack of heights

    REPEATED SIGHTINGS
      Line  From  To  Times      Angle  Spread  Distance  Spread  Rise  Spread
         5  1     2       2  0-00-00.0   20.0"         -       -     -       -
        10  3     1       2  0-00-00.0   20.0"         -       -     -       -
        15  4     3       2  0-00-00.0   20.0"         -       -     -       -
        20  5     4       2  0-00-00.0   20.0"         -       -     -       -
        25  1     5       2  0-00-00.0   20.0"         -       -     -       -

    CORRECTIONS
      Point  Located by       Moved N  Moved E  Moved EL
      1      control
      2      control
      3      traverse from 1  +0.0000  +0.0000         -
      4      traverse from 3  +0.0000  +0.0000         -
      5      traverse from 4  +0.0000  +0.0000         -

    """
  with_raw(raw, () => {
    expect run_command("job -p out") == CommandResult { stdout: expected }
  })
}

test "a side shot in either face is turned from the backsight's reading in that face"
    with scenarios {
  raw = """
    SP,PN1,N 1000,E 1000
    SP,PN2,N 2000,E 1000
    SP,PN3,N 1000,E 2000
    SP,PN4,N 0,E 1000
    OC,OP1
    BK,OP1,BP2,BC0.0000
    BD,OP1,FP2,AR0.0000
    BR,OP1,FP2,AR180.0040
    SS,OP1,FP3,AR90.0000,ZE90.0000,SD1000
    SS,OP1,FP4,AR0.0040,ZE270.0000,SD1000
    FD,OP1,FP5,AR45.0000,HD300
    FR,OP1,FP5,AR225.0044,HD300
    """
  expected = """
    FIELD BOOK REDUCTION
      Raw file  job
      Unit      not stated
      Points    5
      Loops     none, so nothing was adjusted

    REPEATED SIGHTINGS
      Line  From  To  Times       Angle  Spread  Distance  Spread  Rise  Spread
         7  1     2       2   0-00-00.0   40.0"         -       -     -       -
        11  1     5       2  45-00-02.0    4.0"  300.0000  0.0000     -       -

    CHECK SHOTS
      Line  From  To  Observed less computed
         9  1     3   N +0.0000, E +0.0000
        10  1     4   N +0.0000, E +0.0000

    CORRECTIONS
      Point  Located by       Moved N  Moved E  Moved EL
      1      control
      2      control
      3      control
      4      control
      5      traverse from 1  +0.0000  +0.0000         -

    """
  with_raw(raw, () => {
    expect run_command("job -p out") == CommandResult { stdout: expected }
  })
}

test "a round with no backsight reading in a face uses the other, or else BC" with scenarios {
  raw = """
    SP,PN1,N 1000,E 1000
    SP,PN2,N 2000,E 1000
    OC,OP1
    BK,OP1,BP2,BC0.0000
    BD,OP1,FP2,AR0.0010
    FR,OP1,FP3,AR270.0030,HD300
    BK,OP1,BP2,BC90.0000
    FD,OP1,FP3,AR180.0026,HD300
    BR,OP1,FP2,AR270.0004
    BK,OP1,BP2,BC120.0000
    FR,OP1,FP3,AR30.0024,HD300
    """
  expected = """
    FIELD BOOK REDUCTION
      Raw file  job
      Unit      not stated
      Points    3
      Loops     none, so nothing was adjusted

    REPEATED SIGHTINGS
      Line  From  To  Times       Angle  Spread  Distance  Spread  Rise  Spread
         5  1     2       2   0-00-00.0    0.0"         -       -     -       -
         6  1     3       3  90-00-22.0    4.0"  300.0000  0.0000     -       -

    CORRECTIONS
      Point  Located by       Moved N  Moved E  Moved EL
      1      control
      2      control
      3      traverse from 1  +0.0000  +0.0000         -

    """
  with_raw(raw, () => {
    expect run_command("job -p out") == CommandResult { stdout: expected }
  })
}

test "the backsight's own readings are compared across both faces" with scenarios {
  raw = """
    SP,PN1,N 1000,E 1000
    SP,PN2,N 2000,E 1000
    SP,PN3,N 1000,E 2000
    OC,OP1
    BK,OP1,BP2,BC0.0000
    BD,OP1,FP2,AR0.0000
    BR,OP1,FP2,AR180.0120
    SS,OP1,FP3,AR90.0000,HD1000
    """
  expected = """
    FIELD BOOK REDUCTION
      Raw file  job
      Unit      not stated
      Points    3
      Loops     none, so nothing was adjusted

    NEEDS ATTENTION
      line 6: the sightings of 2 disagree

    REPEATED SIGHTINGS
      Line  From  To  Times      Angle  Spread  Distance  Spread  Rise  Spread
         6  1     2       2  0-00-00.0   80.0"         -       -     -       -  OUTSIDE

    CHECK SHOTS
      Line  From  To  Observed less computed
         8  1     3   N +0.0000, E +0.0000

    CORRECTIONS
      Point  Located by  Moved N  Moved E  Moved EL
      1      control
      2      control
      3      control

    """
  with_raw(raw, () => {
    expect run_command("job -p out") == CommandResult {
      exit_code: 1,
      stdout: expected,
      stderr: "fieldbook: job:6: the sightings of 2 disagree\n",
    }
  })
}

// The same survey in rounds, each of which reads the backsight in both faces and the target in
// either. The reversed face reads `difference` seconds too much.
fn in_two_faces(seed: u64, slip_scale: F64, difference: Int) -> Text {
  moves = even_moves(seed)
  (plain, sights) = wander(moves, slip_scale)
  var rng = random.new(seed), raw = copy plain.cut_text("OC,").0
  for sight in sights {
    raw += "OC,OP{sight.station}\nBK,BS0\n"
    for _ in 0..=rng.below(2) {
      direct = F64(rng.below(4) * 90)
      reversed = direct + 180.0 + F64(difference) / 3600.0
      var lines = List<Text>()
      for (kind, zero) in [("BD", direct), ("BR", reversed)] {
        // However many readings there are, their mean is the true one.
        offsets: List<Int> = match rng.below(3) {
          0 => [0]
          1 => [-3, 3]
          else => [1, 4, -5]
        }

        for offset in offsets {
          lines.push("{kind},FP{sight.backsight},AR{packed(zero + F64(offset) / 3600.0)}\n")
        }
      }

      for _ in 0..=rng.below(2) {
        is_reversed = rng.below(2) == 0
        circle = as_written(sight.angle) + if is_reversed { reversed } else { direct }
        fields = "FP{sight.target},AR{packed(circle)}"
        measured = range(if is_reversed { -sight.distance } else { sight.distance }, sight.rise)
        lines.push(match moves[sight.move].kind {
          :traverse => "TR,{fields},{measured}\n"
          :side => "SS,{fields},{measured}\n"
          :angle_only => "{if is_reversed { "FR" } else { "FD" }},{fields}\n"
          :reversed => "{if is_reversed { "FR" } else { "FD" }},{fields},{measured}\n"
        })
      }

      rng.shuffle(edit lines)
      raw += "BK,BP{sight.backsight},BS{packed(sight.given_azimuth)},BC7\n" + lines.join("")
    }
  }

  raw
}

test "exact sightings give the true positions, however much the faces differ" {
  raw = in_two_faces(u64(each(0..100)), 0.0, each(0, 20, -55, 7200))
  for name, spot in points_in(reduction.reduce(raw, Limits {})) {
    expect spot.is_near(true_spot(name.to_int() else panic("marks are numbered")), 0.0002)
  }
}

test "a steady difference between the faces moves no point, and changes no loop's verdict" {
  seed = u64(each(0..100))
  found = reduction.reduce(in_two_faces(seed, 0.5, each(20, -55, 7200)), Limits {})
  expected = reduction.reduce(in_two_faces(seed, 0.5, 0), Limits {})
  expect point_file.text(found) == point_file.text(expected)
  expect found.outcomes == expected.outcomes
}
