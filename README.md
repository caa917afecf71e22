# fieldbook

Reduces a total station's raw file to coordinates. It averages repeated sightings, checks each
closed loop, spreads an allowed closing error around it, and carries the corrections to every point
that depends on it. It writes a point file and a report of the errors.

    stet build && cp tmp/main tmp/fieldbook
    tmp/fieldbook examples/elm.rw5 --points tmp/elm.csv --report tmp/elm.txt

[examples/](examples) has that raw file, its [points](examples/elm.csv) and its
[report](examples/elm.txt). The point file's columns are name, northing, easting, elevation and
description, with no header. Without `--report`, the report is printed.

| Option | Default | Meaning |
|-|-|-|
| `--ratio N` | 10000 | A loop may miss by 1 in N of its length |
| `--height-ratio N` | 5000 | The same, in height |
| `--angle SECONDS` | 20 | A loop's angles may miss by this times the square root of their number |
| `--angle-spread SECONDS` | 60 | Repeated sightings, check shots and ignored figures may differ by this angle |
| `--distance-spread LENGTH` | 0.03 | And by this distance, in the file's unit |
| `--edits FILE` | | The office's [corrections](#edits) to the raw file. It can be given only once |
| `--same NEW=OLD` | | Two names are one point, as when a loop from 1 closes on 6. It can be repeated |

| Exit code | Meaning |
|-|-|
| 0 | Both files were written, and everything is within its limit |
| 1 | Both were written, but something is outside its limit. The report begins with what |
| 2 | The command line, the raw file or the edits were refused. A refused input changes no output |
| 3 | An output couldn't be written. The points go first, so the report may be an older one |

An output whose name ends in `.rw5`, in any capitals, is refused whether or not it exists, and so is a
link to such a name. Another job's raw file isn't protected under any other ending.

## The raw file

It's the part of the RW5 format shown here. Any other line or field is refused, with its line number.

| Line | Fields |
|-|-|
| `SP,PN1,N 5000,E 5000,EL100,--CAP` | A control point. `EL` and the description are optional |
| `OC,OP1` | The instrument stands on point 1. A point that isn't known yet needs `N ` and `E ` too |
| `BK,OP1,BP9,BS180.0000,BC0.0000` | The backsight, its azimuth if that isn't known yet, and its circle reading |
| `LS,HI5.1,HR5.0` | The heights of the instrument and the rod, until they are changed |
| `TR,OP1,FP2,AR260.5340,ZE89.3106,SD393.7` | A traverse sighting: angle right, zenith and slope distance. It may have `HD`, a level distance, in place of `SD`, and then `ZE` is optional. Or it may have no distance |
| `SS,…` | A side shot, with the same fields |
| `FD,…` `FR,…` | A traverse sighting, with the telescope direct or reversed |
| `BD,…` `BR,…` | A reading of the backsight, direct or reversed. These take the place of `BC` |
| `MO,UN2,SF1.0,EC0` | The unit (0 feet, 1 meters, 2 US survey feet), scale factor, and whether to correct for curvature. `AD`, `AU` and `EO` have to be 0 |
| `JB,…` `--note` | Ignored |

Ctrl-Z (byte 26) ends the file, whether it begins a line or comes straight after the last line's text.
The mark is ignored, and so is its padding: more marks, zero bytes, line endings or noise such as `~~#`.
A file with nothing before the mark has no points, and is refused. If readings such as `AR90.3000`
follow the mark, as when two downloads were joined, the file is refused so that they aren't lost, and
the first such line is named.

A file is also refused, with the mark's line, if its first mark or run of marks has a digit or a decimal
point both straight before it and straight after it, as in `HD5<Ctrl-Z>0.123`. Noise that looks like that
is refused too, even in a note. A download that stops inside a number is read as it stands. A mark between
a code and its number, as in `HD<Ctrl-Z>50.123`, makes that number padding.

Angles are DDD.MMSS, with up to six more digits for a fraction of a second. So `90.3` is 90°30′00″,
and `90.6` is refused.

A round is what follows one BK line. A sighting's angle is turned from the mean of its round's BD or BR
readings in its own face. If the round has none in that face, those in the other serve, and with
neither, `BC` does.

An OC line's coordinates are ignored for a point that was stored or measured, and so is a `BS` along a
line that's known. Such a figure moves nothing and leaves the exit code alone. But the report lists it
under NOT USED if it's too far from both the final figure and the one that there would be if no loop
were adjusted. Too far is more than `--distance-spread`, horizontally or in height, or more than
`--angle-spread`. Heights are compared only where both have one. The row gives the line's coordinates
less the final ones, or the backsight's final azimuth.

A `BC` that readings replaced is listed there too, if it's more than `--angle-spread` from the mean of
its round's BD readings, or with none, of its BR readings less half a turn. The row gives that mean. The
instrument may have been bumped, but the readings are still used, and the exit code is left alone.

That covers only ignored figures. A `BS` that's used isn't compared with where its mark is located
later.

## How loops are adjusted

A loop closes when a traverse sighting reaches a point that's already located: its own start, other
control, or another station. A side shot to such a point is only a check, and moves nothing. A
traverse sighting closes no loop if it's to the backsight, along a leg, or from control to control.

If the crew then sets up on that point and takes a traverse sighting along a known line, that's the
closing angle, and its error is shared equally among the angles. The error in position and height is
then shared by length (the compass rule). If any of the three is outside its limit, none is spread,
and the report marks each point that rests on that loop.

The first distance to a point locates it, even a side shot's, since a crew may mean to close on it. So
a rough shot to a later station needs a name of its own, or it can split a good loop in two.

A monument to close on needs an SP line, since an OC line's coordinates are ignored once the point has
been measured. Heights stop at control that has no elevation, so the points beyond it have none.

## Check shots with no distance

A sighting with no distance is a check shot, unless it's a backsight reading or a closing angle. It's
compared with the azimuth between the final coordinates of its ends, wherever in the file its target is
located. If its line already had an azimuth, from a `BS` or an earlier sighting, it's compared with that
too. The row shows the larger difference, or on a tie the one from the coordinates. Beyond
`--angle-spread`, it's OUTSIDE and needs attention.

A target that's never located, or that ends on top of the station, gives no azimuth. If there's no
earlier one either, the row says that the angle locates nothing.

## Finding a blunder

An unadjusted loop's section ends with a `Suspect` row for each figure that would explain it alone, in
line order. The line is the shot's first.

    Suspect  line 13, angle at 2 to 3, too large by 0-09-14.0, leaving 0.0409
    Suspect  line 18, distance 3 to 4, too short by 9.0279, leaving 0.0184

If the loop's angle error is outside its limit, the whole error is taken out of each angle that would
have taken a share, in turn. Otherwise, if its closing error is outside, each leg that no adjusted loop
has is tried: the error's part along the leg is the blunder, and its part across is what's left. A
figure is a suspect if `--ratio` allows the closing error that's left, over the reported length.

With no suspect, the row reads `no single angle or distance`. A loop that fails only in height has no
row. Naming a suspect changes nothing, so check it against the paper book before you edit it. Parallel
legs explain the same error.

Finding a wrong angle needs a closing angle. Without one, only distances are tried, and a wrong angle
can even pass for one of those.

## Edits

The raw file is the county's record, so corrections go in a file of their own, given by `--edits`. Each
line has a raw line's number, one change and a reason. Blank lines and `--` notes are ignored. This
file may end in Ctrl-Z and padding too, but it's refused if an edit follows the mark.

| Edit | Change |
|-|-|
| `22,skip,--hit a car` | The line counts as blank |
| `18,SD454.684,--digits swapped` | The field replaces the one with that code, or is added |
| `11,CE,--empty reading` | A code with no value removes the field |
| `14,HR5.50,--rod raised` | On a sighting, the rod height for that sighting alone |
| `17,TR,--the closing leg` | `TR` or `SS`, on a line of either kind, is its new kind |

Edits come before a line is checked, and before `--same`, so they can mend a line that would be refused.
Every other rule then applies, with the raw file's line numbers, and a message that refuses an edited
line ends with `(as edited)`. The report lists each edit under EDITS, with what it replaced. Making one
doesn't itself need attention.

An edit is refused, and named as `FILE:LINE`, if it's malformed or has no reason, if it's to a blank
line, a note, a JB line or a line past the end, or if it removes a field that isn't there. So are two
changes to one field or kind, and `skip` with another change to its line. An edits file that can't be
read, or that an output names, is refused too. A raw line that has only Ctrl-Z or padding is past the
end.

## What's proved, and what's tested

Each of these is proved for every input on which the program finishes. That it never crashes is only
tested, on damaged files. That `--same` renames the right sightings is only tested too. A shot, here, is
all of one setup's sightings of one target.

**The end of a file**

- The survey and its edits are read from just the text before each file's first Ctrl-Z, or from all of
  it if there's none. The rest of this section speaks of that text.
- No survey is reduced from a raw file whose first mark, or run of marks, has a digit or a decimal point
  on both sides.

Only tested: that a file with readings or edits after the mark is refused, that one with only padding
isn't, and that it then gives the same output as without the mark.

**Angles and averages**

- An angle's text reads as exactly the degrees, minutes and seconds written. It's refused just when
  it's malformed, too precise, above 360°, or has sixty or more minutes or seconds.
- A shot's angle, distance and rise are the averages of all of its sightings. The angle is taken the
  short way from the first reading, and lies among the readings.
- In a round that reads its backsight in both faces, a steady difference between the faces' circle
  readings changes the angle of no side or traverse sighting.

Only tested: splitting a line into fields, reading other numbers, which lines are side shots, which
face, round and setup a sighting belongs to, what serves when a face has no backsight reading, that
the faces' difference goes on to move no point and change no verdict, and reducing for a reversed
telescope's half turn, slope, scale and curvature.

**Loops**

- Every closing leg gets a verdict. Its loop is adjusted just when its errors in angle, position and
  height are all within the options' limits. Those errors are measured on the survey as the earlier
  loops left it, and the last two with the loop's angles balanced. A loop with no closing angle, or no
  heights, is judged on the rest.
- A closing angle that was found is checked, even if an earlier loop has settled it, unless its known
  line has both ends in one place.
- In the final coordinates, an adjusted loop closes exactly in position, and in height if it has
  heights, however loops overlap.
- Each leg that takes a share takes one in proportion to its length, and no more than the ratio allows
  for that length, both to within a millionth of a unit.
- An error in angle is split into shares that are equal, to within a millionth of a second, and cancel
  it. That the lines are then turned by those shares is only tested.
- Leaving a loop unadjusted moves no point and turns no line, so the trial balancing of its angles is
  undone. In the final coordinates it still misses by exactly what was measured.
- Each unadjusted loop gets a warning with its line. Once both outputs are written, the exit code is 0
  just when every loop was adjusted and no repeat or check shot was found to be outside its limit.

Only tested: which sightings count as closing legs and closing angles, the order of the loops, which
legs and angles can take a share and so count toward the limits, judging repeats, marking the points that
rest on an unadjusted loop, and the text of the report.

**Check shots**

- With exit code 0, every check shot that has no distance is within `--angle-spread` of the azimuth
  between its ends, as their coordinates are rounded for the point file, wherever those give one.

Only tested: that a good one passes, the comparison with an earlier azimuth, which difference the row
shows, and judging a check shot that has a distance. The proof takes the rounding and the trigonometry as
they are.

**Suspects**

- A loop is searched just when its angle error or its closing error is outside the limit. If it's the
  angles, each suspect is one that was found to take a share, and is off by the whole error. Otherwise
  each is a leg of the loop that no adjusted loop has.
- The ratio allows what each suspect is said to leave.
- The search changes no verdict and moves no point, since all that's proved of loops holds with it.

Only tested: working out a distance's blunder and what a figure leaves, which way it's off, that no
figure is missing from the report, and the rows' order and text. On drawn surveys, the suspects are
compared with a slow model that lays the whole survey out again for each angle.

**Edits**

- Only blank lines and notes are skipped in an edits file. If it isn't refused, every other line is an
  edit with a reason, and is in the list that the report is given. That list has no other edit.
- A raw line is read as it stands unless that list has an edit to it.

Only tested: reading an edit, changing its line, which edits are refused, `(as edited)`, and printing
the list. So is that an edited run matches a file changed by hand, on drawn edits. Wherever this page
proves something about a raw line, it's the line as edited.

**Points**

- Every shot starts from the final position of the point that it names as its station.
- A side shot ends at its measured distance and rise from there, and at its measured angle from the
  backsight's final azimuth. The angle isn't promised for a side shot that's a leg of a loop, unless
  its backsight is a given azimuth, a line of control, or another leg of that loop. NOTES.md says why.
- A spur, or any other shot that's neither a loop's leg nor one of its angles, keeps its measured
  angle, distance and rise.
- The point file has one row for each point, with its name and its final position.
- Every SP line's point is control, at the position that was read from that line. Any other control
  point is at the position read from one of its OC lines. No adjustment moves either kind.

Only tested: the trigonometry, which line a backsight's azimuth comes from, which OC lines give
control, refusing a position or an azimuth that contradicts an earlier one, and rounding a coordinate
to four decimals. The proofs take those as they are.

A backsight's final azimuth needn't be the one between its final coordinates. Along an adjusted leg,
the two can differ a little. If it comes from a `BS`, or from an earlier sighting with no distance, they
can differ by any amount. The sighting is compared with those coordinates, as a check shot, but a `BS`
that's used isn't.

**Nothing lost**

- Only blank lines, notes and JB lines are skipped. Every observation line becomes a sighting, and
  every sighting is part of a shot. Every shot locates a point, closes a loop or its angles, reads the
  backsight, or is listed as a check. A shot with no distance may be listed without being compared
  with anything, if the point file gives its line no azimuth.
- Every OC line's position and every BK line's azimuth is kept as it was read. It's picked for NOT USED
  if it's too far from both the unadjusted survey and the final one, unless the backsight ends on top
  of its station. Matching it to its point or its setup's backsight, and printing the row, are only
  tested.
- So is every `BC`, which is picked if it's too far from the backsight reading that's kept with it. That
  this is the right mean is only tested.
- Nothing is saved to a path until it has been seen not to lead to the raw file or the edits file.
- Nothing is saved under a name that ends in `.rw5`, in any capitals. A link is looked up first, and
  isn't saved to if it was found to lead to such a name. That such a run exits with 2 and saves neither
  output, and that other names are allowed, are only tested.

Only tested: that each number on a line counts. For every kind of sighting, changing its angle, zenith
or distance either changes the output, or the report says that it wasn't used or locates nothing. The
report doesn't mention `HI` and `HR` where no height comes of them, or an ignored `BC`, `BS` or
position that agrees with the survey.

Generated surveys are also compared with a textbook reduction, with one bad loop among good ones, and
with the true positions that they were made from. No file from a real instrument has been tried.
