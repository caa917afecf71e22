# Notes

## Rules that must always hold

1. An angle means exactly the degrees, minutes and seconds that were written, and sixty minutes or
   sixty seconds is refused.
2. Repeated sightings average to a direction among them, even on both sides of north.
3. An adjusted loop closes exactly, and no leg takes more than its share of the error.
4. A loop outside the allowed error is reported, and none of its error is spread.
5. Every side observation, and every other dependent point, moves with the station that it was taken
   from. A control point never moves.
6. No observation is dropped in silence. An ignored position, azimuth or BC that the survey contradicts,
   by more than the spread allowed, is refused or listed.
7. No output is saved over the raw file or the edits file, or under a name that ends in `.rw5`, even
   through a link.
8. Where the backsight is read in both faces, a steady difference between the faces moves no point and
   changes no loop's verdict. Each round has to read both for itself.
9. Every edit is refused or shown in the report, and an edited run gives the same points, verdicts and
   exit code as a raw file changed that way by hand.
10. Naming a suspect moves no point and changes no verdict.
11. A file is read up to its first Ctrl-Z, or whole if it has none, and gives the same points, report
    and exit code with that mark and its padding as without them. Readings and edits aren't padding, so
    a file that has any after Ctrl-Z is refused. So is a raw file whose first mark, or run of marks, has
    a digit or a decimal point on both sides.
12. With exit code 0, every check shot that has no distance agrees with the point file within the angle
    spread, wherever that gives its line an azimuth.

## Other rules

### Reading the raw file

- A file has one unit.
- 360.0000 reads as zero, and a distance of zero means that none was measured.
- A line is refused if its kind says one face and its zenith says the other.
- A zenith beside HD gives a rise, as one beside SD does. There, or with no distance, a zenith of zero
  means that none was measured.
- A point has no elevation unless its station has one, and the sighting has a zenith, HI and HR.
- Lengths are kept to six decimals and printed to four.
- Curvature uses a radius of 6,371 km and a refraction coefficient of 0.14, and changes only heights.
- A byte that isn't UTF-8 becomes U+FFFD in a description, and is refused in a point's name.
- After a raw file's first Ctrl-Z, a reading is a field for a point, a coordinate, an angle, a distance
  or a height whose value begins with a number, as in `FP2` or `AR90.3000`, even on a damaged line.
  After an edits file's, an edit is text with `,--`, or with a number, a comma and then `skip` or a
  code. In either file, a note is padding, and so is all else, however long.

### Control and backsights

- An SP point is control wherever its line stands. Storing it again with other coordinates is refused.
- Until a point has an SP line or a distance measured to it, its OC lines have to give the same
  coordinates, though a later one may leave out EL.
- While a backsight has no position, a second, different BS to it from the same station is refused.
- A backsight's azimuth is the first of these that exists: between two control points, first given or
  measured along that line, between computed positions, or the BK line's BS. A side shot to a point
  that's already located doesn't count as measuring its line, and a leg takes over from an earlier
  pointing along it from the same station.

### Averaging and checking

- Consecutive BK lines with the same station and backsight are rounds of one setup, so a crew that
  advances the circle has to repeat the BK line. A missing BC is zero.
- A later visit's sighting is a check, and so is a distance back along a leg. Neither is averaged with
  the first.
- Repeated sightings are averaged, and their spread is judged, on their angles from the backsight. The
  BD and BR readings themselves are compared across both faces, so their spread shows the difference.
  Sightings that disagree are flagged, and are averaged all the same.
- The spread of repeated rises gets the angle's allowance, as a check shot does. That of distances
  doesn't.
- If a setup has both side and traverse sightings of a point, their average is a traverse sighting.
- A pointing is compared with coordinates to six decimals, and as it was balanced if it's one of an
  adjusted loop's angles. But if that and any earlier azimuth pass, and the point file's four decimals
  put it outside the spread, as they can on a very short line, its row shows that miss. Its target is on
  top of the station if the point file gives them the same northing and easting.
- A zenith that gives neither a distance nor a height, and a backsight reading with no other sighting
  after its BK line, are listed in the report under NOT USED. They don't change the exit code.
- A missing BC is never listed there, and nor is a BS whose backsight's azimuth would come from two final
  positions that are the same. A line's BC row follows its BS row.

### Loops and suspects

- Loops are adjusted and numbered in the order that they began. A later loop never moves an earlier
  one's legs, even if that was left unadjusted, and its limits go by the legs and angles that are left.
- A side shot that's a loop's leg takes no share of the closing error. Its azimuth is held from then
  on, or the loop couldn't close exactly, so it doesn't turn if its backsight moves afterward.
- Any other side shot turns with a balanced backsight, and with one whose azimuth comes from adjusted
  coordinates. Setups aren't oriented again from adjusted coordinates, so a shot aimed at its backsight
  can miss that point's final coordinates by the leg's share of the error.
- If one of a loop's backsights comes from computed positions, the angles taken up to the locating of
  its two ends take no share, and don't count toward the limit.
- If an earlier loop has settled a loop's closing angle, the error in angle is judged over all of its
  angles, but isn't spread, and no angle is tried as a suspect.
- A point rests on an unadjusted loop if it depends on one of its legs, even a side shot, or on one of
  its angles when those miss. A leg that it holds fixed doesn't count if an adjusted loop has it too.
- A loop that hangs from an unadjusted one, or closes on it, can be adjusted, and its points are marked
  all the same.
- A suspect is tried on the survey as the earlier loops left it, so their legs don't turn with a
  suspect angle. A backsight from computed positions does turn, if the angle moves its ends.
- A leg is cleared of suspicion by any adjusted loop that has it, even a later one. A leg that's a side
  shot is tried like any other, and a row names its ends in the order that they were measured.

### Edits

- An edit can't change a description. It may restate a field or a kind, and is listed like any other.
- An edit can remove a field with any code, but can only set one whose code is two capitals, or N or E.
  Its value is checked with the rest of the line, so a bad one refuses the raw line, as edited.
- If a raw line gives a code twice, an edit to that code means both. They are replaced by the one new
  field, or both removed, and Was shows both.

### Which refusal comes first

- Readings or edits after a Ctrl-Z, and a number that it splits, are refused before that file's other
  lines are checked, so no edit can mend them. If a file has both, the mark's line and the first line of
  readings are both named.
- All the bad edits are named together, and of two that clash, the later one. The raw file's lines
  aren't checked until there are none.
- An output is refused for ending in `.rw5` only if nothing else refuses the run, and `--points` is
  named before `--report`. If both name one new `.rw5` file, the message says that they are the same
  file, and nothing is written.
