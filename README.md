# fieldbook

`fieldbook` is a command that turns a survey crew's raw file, downloaded from a total station, into
coordinates. It averages repeated sightings, checks each closed loop, spreads an allowed closing error
around it, and carries the corrections to every point that depends on it. It writes a point file for
CAD and a report of the errors.

## Running it

From the top of this project, these commands build the program and reduce a small lot survey.

    stet build && cp tmp/main tmp/fieldbook
    cd examples
    ../tmp/fieldbook elm.rw5 --points ../tmp/elm.csv --report ../tmp/elm.txt

The two files that they write match [examples/elm.csv](examples/elm.csv) and
[examples/elm.txt](examples/elm.txt). The point file's columns are name, northing, easting, elevation
and description, with no header. Without `--report`, the report is printed. Read
[Limits](#limits) before you rely on either.

## The words used here

- A **station** is the point that the instrument stands on, and its **backsight** is the point or
  direction that angles are turned from. An **azimuth** is a direction clockwise from north.
- **Control** is a point whose coordinates the raw file gives.
- A **setup** is one stay at a station, with one backsight. It has one or more **rounds**, each with its
  own reading of the instrument's horizontal circle on that backsight.
- A **sighting** is one line of the raw file that measures an angle, and perhaps a distance and a
  **rise** (a difference in height), to a target. It's taken in one of two **faces**, with the telescope
  direct or reversed.
- A **shot** is the average of all of one setup's sightings of one target. A **traverse** shot carries
  the survey on to another station, and a **side shot** only picks up a point along the way.
- A **loop** is a chain of shots, its **legs**, that ends on a point that was already located. Its
  **closing error** is how far it misses that point. A **spur** is a traverse that never closes.
- A **check shot** is one to a point that's located some other way, so it's only compared. A
  **pointing** is a shot with no distance.
- A **figure** is a number in the raw file, such as an angle, a distance or a position.

## Options and exit codes

| Option | Default | Meaning |
|-|-|-|
| `--ratio N` | 10000 | A loop may miss by 1 in N of its length |
| `--height-ratio N` | 5000 | A loop's height may miss by 1 in N of its length |
| `--angle SECONDS` | 20 | A loop's angles may miss by this times the square root of their number |
| `--angle-spread SECONDS` | 60 | Repeated sightings, check shots and ignored figures may differ by this angle |
| `--distance-spread LENGTH` | 0.03 | They may differ by this distance, in the file's unit. A checked distance or rise also gets the angle's allowance at its range, so by default a check shot at 1,000 may miss by 0.32 |
| `--edits FILE` | | The office's [corrections](#edits) to the raw file. It can be given only once |
| `--same NEW=OLD` | | Two names are one point, as when a loop from 1 closes on 6. It can be repeated |

| Exit code | Meaning |
|-|-|
| 0 | Both files were written, and everything is within its limit |
| 1 | Both were written, but something is outside its limit. The report lists it first, under NEEDS ATTENTION |
| 2 | The command line, the raw file or the edits were refused. A refused raw file or edits file changes no output |
| 3 | An output couldn't be written. The points go first, so the report may be an older one |

An output is refused if it's the raw file, the edits file or the other output. So is one whose name ends
in `.rw5`, in any capitals, whether or not it exists, and a link to such a name.

## The raw file

The program reads the part of the RW5 format shown here. Any other line or field is refused, with its
line number.

| Line | Fields |
|-|-|
| `SP,PN1,N 5000,E 5000,EL100,--CAP` | A control point. `EL` and the description are optional |
| `OC,OP1` | The instrument stands on point 1. A point that isn't known yet needs `N ` and `E ` too |
| `BK,OP1,BP9,BS180.0000,BC0.0000` | The backsight, its azimuth if that isn't known yet, and its circle reading |
| `LS,HI5.1,HR5.0` | The heights of the instrument and the rod, until they are changed |
| `TR,OP1,FP2,AR260.5340,ZE89.3106,SD393.7` | A traverse sighting: angle right, zenith and slope distance. It may have `HD`, a level distance, in place of `SD`, and then `ZE` is optional. Or it may have no distance |
| `SS,…` | A side shot, with the same fields |
| `FD,…` `FR,…` | A traverse sighting, with the telescope direct or reversed |
| `BD,…` `BR,…` | A reading of the backsight, direct or reversed. These take the place of `BC` |
| `MO,UN2,SF1.0,EC0` | The unit (0 feet, 1 meters, 2 US survey feet), scale factor, and whether to correct for curvature. `AD`, `AU` and `EO` have to be 0 |
| `JB,…` `--note` | Ignored |

Ctrl-Z (byte 26) ends the file, whether it begins a line or comes straight after the last line's text.
The mark is ignored, and so is its padding: more marks, zero bytes, line endings or noise such as `~~#`.
A file with no points is refused, as is any with nothing before the mark. If readings such as `AR90.3000`
follow the mark, as when two downloads were joined, the file is refused so that they aren't lost, and
the first such line is named.

A file is also refused, with the mark's line, if its first mark or run of marks has a digit or a decimal
point both straight before it and straight after it, as in `HD5<Ctrl-Z>0.123`. Noise that looks like that
is refused too, even in a note.

Angles are DDD.MMSS, with up to six more digits for a fraction of a second. So `90.3` is 90°30′00″,
and `90.6` is refused.

Each BK line begins a round. A sighting's angle is turned from the mean of its round's BD or BR
readings in its own face. If the round has none in that face, those in the other serve, and with
neither, `BC` does.

An OC line's coordinates are ignored for a point that was stored or measured, and so is a `BS` along a
line that's known. Such a figure moves nothing and leaves the exit code alone. But the report lists it
under NOT USED if it's too far from both the final figure and the one that there would be if no loop
were adjusted. Too far is more than `--distance-spread`, horizontally or in height, or more than
`--angle-spread`. Heights are compared only where both have one. The row gives the line's coordinates
less the final ones, or the backsight's final azimuth.

A `BC` that readings replaced is listed there too, if it's more than `--angle-spread` from the mean of
its round's BD readings, or with none, of its BR readings less half a turn. The row gives that mean. The
instrument may have been bumped, but the readings are still used, and the exit code is left alone.

## How loops are adjusted

A loop closes when a traverse sighting reaches a point that's already located: its own start, other
control, or another station. A side shot to such a point is only a check, and moves nothing. A
traverse sighting closes no loop if it's to the backsight, along a leg, or from control to control.

If the crew then sets up on that point and takes a traverse sighting along a known line, that's the
closing angle, and its error is shared equally among the angles. The error in position and height is
then shared by length (the compass rule). If any of the three is outside its limit, none is spread,
and the report marks each point that rests on that loop.

The first distance to a point locates it, even a side shot's, since a crew may mean to close on it.

## Pointings

A pointing is a check shot, unless it's a backsight reading or a closing angle. It's
compared with the azimuth between the final coordinates of its ends, wherever in the file its target is
located. If its line already had an azimuth, from a `BS` or an earlier sighting, it's compared with that
too. The row shows the larger difference, or on a tie the one from the coordinates. Beyond
`--angle-spread`, it's OUTSIDE and needs attention.

A target that's never located, or that ends on top of the station, gives no azimuth. If there's no
earlier one either, the row says that the angle locates nothing.

## Finding a blunder

An unadjusted loop's section ends with a `Suspect` row for each figure that would explain it alone, in
line order. The line is the shot's first.

    Suspect  line 13, angle at 2 to 3, too large by 0-09-14.0, leaving 0.0409
    Suspect  line 18, distance 3 to 4, too short by 9.0279, leaving 0.0184

If the loop's angle error is outside its limit, the whole error is taken out of each angle that would
have taken a share, in turn. Otherwise, if its closing error is outside, each leg that no adjusted loop
has is tried: the error's part along the leg is the blunder, and its part across is what's left. A
figure is a suspect if `--ratio` allows the closing error that's left, over the reported length.

With no suspect, the row reads `no single angle or distance`. A loop that fails only in height has no
row. Naming a suspect changes nothing, so check it against the paper book before you edit it. Parallel
legs explain the same error.

## Edits

The raw file is the county's record, so corrections go in a file of their own, given by `--edits`. Each
line has a raw line's number, one change and a reason. Blank lines and `--` notes are ignored. This
file may end in Ctrl-Z and padding too, but it's refused if an edit follows the mark.

| Edit | Change |
|-|-|
| `22,skip,--hit a car` | The line counts as blank |
| `18,SD454.684,--digits swapped` | The field replaces the one with that code, or is added |
| `11,CE,--empty reading` | A code with no value removes the field |
| `14,HR5.50,--rod raised` | On a sighting, the rod height for that sighting alone |
| `17,TR,--the closing leg` | `TR` or `SS`, on a line of either kind, is its new kind |

Edits come before a line is checked, and before `--same`, so they can mend a line that would be refused.
Every other rule then applies, with the raw file's line numbers, and a message that refuses an edited
line ends with `(as edited)`. The report lists each edit under EDITS, with what it replaced. Making one
doesn't itself need attention.

An edit is refused, and named as `FILE:LINE`, if it's malformed or has no reason, if it's to a blank
line, a note, a JB line or a line past the end, or if it removes a field that isn't there. So are two
changes to one field or kind, and `skip` with another change to its line. An edits file that can't be
read, or that an output names, is refused too. A raw line that has only Ctrl-Z or padding is past the
end.

## Limits

In most of these cases the exit code is 0, so nothing warns you.

**Damaged downloads**

- A download that stops inside a number is read as it stands.
- A Ctrl-Z between a code and its number, as in `HD<Ctrl-Z>50.123` on the last line, makes that number
  padding. The sighting then locates nothing, and an `EL` is lost with no row at all.
- Padding that looks like a reading, such as `E 5`, refuses the whole download, and no edit can mend it.
- A lost line ending after a description hides the next sighting, which becomes part of the description.

**Figures that are dropped or trusted**

- A `BS` that's used isn't compared with where its mark is located later.
- An OC line's elevation is dropped, with no row, if the point's SP line has none. Heights stop at
  control that has no elevation, so the points beyond it have none.
- A description is dropped unless it's on the shot that locates the point, or the line that makes it
  control.
- A zenith above 180° means a reversed telescope, even if the report lists it as NOT USED. So `ZE190`
  for `ZE90` puts a point on the other side of its station.
- A checked distance may be off by far more than `--distance-spread`, and by more than a loop could be.
- If an edit skips the shot that located a station, the collector's coordinates on its OC line make it
  control, just where the bad shot put it.

**Loops**

- A monument to close on needs an SP line, and a rough shot to a later station needs a name of its own.
  Otherwise that shot locates the station, and can split a good loop in two.
- A loop's limits go by the legs that earlier loops have left it. So the order of two shots in one setup
  can fail a good loop.
- Finding a wrong angle needs a closing angle. Without one, only distances are tried, and a wrong angle
  can even pass for one of those.
- A failed loop can leave every wrong point unmarked. This happens if a wrong angle turns a whole earlier
  loop, which still closes and so clears its legs.
- If the closing angle is turned to a side shot, a blunder in that shot is blamed on good angles, and its
  point isn't marked.

**Files and size**

- If `--points` and `--report` name one file that doesn't exist yet, the run is refused only after the
  points have been written there.
- A raw file whose name doesn't end in `.rw5` can be overwritten if it's another job's, or is piped in.
  The report is lost if the shell redirects it to the point file.
- Coordinates may be up to 1,000,000,000 either way, distances and heights up to 100,000, and the scale
  factor from 0.9 to 1.1.
- A job of 160,000 points takes about a second, but thousands of loops that all begin early and close
  late take much longer: about 15 seconds for 3,000.

## What's proved, and what's only tested

What's proved has been checked by Stet's prover for every input on which the program finishes. What's
only tested has been tried on examples and on generated surveys. `stet prove --thorough` and
`stet test --thorough --scripts` check both again.

The proofs speak of the raw file as it is once it's edited, and they take the trigonometry and the
rounding as given. Those two are only tested, and so are the report's text, renaming by `--same`, and
that the program never crashes. The tests compare generated surveys with a textbook reduction and with
the true positions that they were made from. No file from a real instrument has been tried.

### Reading the files

It's proved that:

- Each file is read up to its first Ctrl-Z, or whole if it has none. No survey is reduced from a raw
  file whose first Ctrl-Z falls inside a number.
- An angle means exactly the degrees, minutes and seconds written. It's refused just when it's
  malformed, too precise, above 360°, or has sixty or more minutes or seconds.
- Only blank lines, notes and JB lines are skipped, and every sighting becomes part of a shot.
- Unless the edits file is refused, each of its lines is blank, a note, or an edit with a reason. The
  report is given all of those edits and no others, and no raw line changes without one.

Splitting a line into fields and reading its other numbers are only tested, as is that data after a Ctrl-Z
is refused and padding changes nothing. So are making an edit, refusing a bad one, and that an edited run
matches a file changed by hand.

### Averaging

It's proved that:

- A shot's angle, distance and rise are the averages of all of its sightings. The angle lies among the
  readings, even if they are on both sides of north.
- If a round reads its backsight in both faces, a steady difference between the faces changes the angle
  of no side or traverse sighting.

It's only tested that such a difference then moves no point and changes no verdict. So are the sorting
of lines into kinds, faces, rounds and setups, what serves when a face has no backsight reading, and the
corrections for a reversed telescope, slope, scale and curvature.

### Loops

It's proved that:

- Every loop that was found is adjusted just when its errors in angle, position and height are all
  within your limits. It's measured as the earlier loops left it, and its position and height are
  measured with its angles balanced. With no closing angle, or no heights, it's judged on the rest.
- A closing angle that was found is always checked, unless its known line has both ends in one place.
- An adjusted loop closes exactly in the final coordinates, however loops overlap.
- A leg's share of the error is in proportion to its length, and is no more than the ratio allows for
  that length, both to a millionth of a unit.
- An error in angle is split into shares that cancel it, and are equal to a millionth of a second.
- Leaving a loop unadjusted moves no point and turns no line. It still misses by just what was measured,
  and it gets a warning with its line.
- Once both outputs are written, the exit code is 0 just when every loop was adjusted, and no repeated
  sighting or check shot was found to be outside its limit.

Finding the loops and their closing angles is only tested. So are the order of the loops, which legs and
angles take a share, turning the lines by their shares, and marking the points that rest on a failed
loop.

### Points

It's proved that:

- The point file has one row for each point, with its name and its final position.
- Every SP line's point is control, just where that line puts it. Any other control point is where one
  of its OC lines puts it. No adjustment moves either kind.
- Every shot starts from its station's final position.
- A side shot keeps its measured distance and rise. It also keeps its angle from the backsight's final
  azimuth, unless it's a leg of a loop and its backsight isn't a given azimuth, a line of control or
  another leg of that loop. NOTES.md says why.
- A spur, or any other shot that's neither a loop's leg nor one of its angles, keeps its measured
  angle, distance and rise.

Choosing a backsight's azimuth is only tested. It needn't be the azimuth between the final coordinates:
the two can differ a little along an adjusted leg, and by any amount if it came from a `BS` or a
pointing. Which OC lines give control, and refusing a position or an azimuth that contradicts an earlier
one, are only tested too.

### Checks and ignored figures

It's proved that:

- Every shot locates a point, closes a loop or its angles, reads the backsight, or is listed as a check.
- With exit code 0, every pointing that's listed as a check is within `--angle-spread` of the azimuth
  between its ends in the point file, wherever those give one.
- An OC line's position or a `BS` is picked for NOT USED if it's too far from both the unadjusted survey
  and the final one, unless that backsight ends on top of its station. So is a `BC` that's too far from
  the backsight reading that was kept for its round.

Matching each of those figures to its point, backsight or reading is only tested. So are judging repeated
sightings and check shots that have a distance, passing a good pointing, and which miss its row shows.

It's also only tested that every number counts: changing a sighting's angle, zenith or distance changes
the output, unless the report says that it wasn't used or locates nothing. The report doesn't mention
`HI` and `HR` where no height comes of them, or an ignored figure that agrees with the survey.

### Suspects

It's proved that:

- A loop is searched just when its angle error or its closing error is outside the limit.
- If its angles missed, each suspect is an angle that was found to take a share, and is said to be off by
  the whole error. Otherwise each is one of its legs that no adjusted loop has.
- The ratio allows the closing error that each suspect is said to leave.
- The search moves no point and changes no verdict.

Working out a distance's blunder, which way a figure is off and what it leaves are only tested, and so is
that no suspect is missed. The tests compare them with a slow model that tries every figure.

### Your files

It's proved that:

- Nothing is saved to a path until it has been seen not to lead to the raw file or the edits file.
- Nothing is saved under a name that ends in `.rw5`, in any capitals, or through a link that was found
  to lead to one.

It's only tested that such a run exits with 2 and saves neither output, and that other names are allowed.

## Working on it

[SPEC.md](SPEC.md) is the owner's brief, and [NOTES.md](NOTES.md) has the finer rules. Start reading at
`run`, in src/main.stet, and then at `reduce`, in src/reduction.stet. A module's own tests are beside it.
src/tests has the tests of whole runs, by subject, and src/tests/support has their fixtures and models.
src/proofs has the lemmas, and test/ has scripts that try the built program.
