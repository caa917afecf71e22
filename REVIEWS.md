# Reviews

Each review describes the program as it was then. Since these two, the first one's bug and its cases 2
and 3 have been mended, as have the pointing in its case 1 and the second one's case 9. The owner has
left the other cases as built.

## 2027-01-09, at 3695bf0

One bug was found. Each input below is a raw file, run with `--points p.csv` and the default limits.

### Bug: an earlier pointing makes a check shot that misses read as perfect

    SP,PN1,N 0,E 0
    OC,OP1
    BK,BPM,BS0
    SS,FP3,AR45
    TR,FP2,AR0,HD300
    OC,OP2
    BK,BP1
    TR,FP3,AR270,HD310
    OC,OP3
    BK,BP2
    SS,FP1,AR315

Line 8 has the blunder: the true distance is 300. Lines 4 and 11 are right, and sight the line between
1 and 3 from its two ends.

**The right answer** is exit code 1, with `the check shot misses 1` on line 11. That line observes an
azimuth of 225°, and the point file gives 225°56′21″ from 3 to 1. The report's column is "Observed less
computed", and README.md allows a check shot 60″. With line 4 deleted, the program says just that:
`-3381.1" OUTSIDE`, and exit code 1. One more correct reading shouldn't clear a blunder.

**The program** exits with 0, puts 3 at N 300, E 310, which is 10 off, and reports:

    Line  From  To  Observed less computed
       4  1     3   an angle with no distance, which locates nothing
      11  3     1   +0.0"

It does the same if line 4 is a TR, or if `BK,BP3,BS45` and `TR,FP2,AR315,HD300` replace lines 3 to 5.
NOTES.md puts a measured azimuth before computed positions for a backsight, but not for a check shot.

### For the owner to decide

README.md, NOTES.md or the last ticket allows each of these, but each could hurt. Where a case gives
only its last lines, it begins with the first three above.

1. **A pointing made before its target is located is never compared with it, yet can orient a setup.**
   In the file above, make line 4 `SS,FP3,AR55` (10° wrong) and line 8's distance 300, and end with
   `BK,BP1` and `SS,FP4,AR180,HD100` in place of lines 10 and 11. Point 4 lands 17.4 off, with exit code
   0, and the report says only that line 4 "locates nothing". A `BS` that's used isn't compared either.
   Should both be checked against the final coordinates?
2. **A backsight reading replaces `BC` in silence, however far apart they are.** `SS,FP2,AR90,HD500` and
   then `BD,FPM,AR0.1000`, as when the instrument was bumped before a last look at the backsight, moves
   2 by 1.45. The exit code is 0, and the report has no row. Should a `BC` that far off be listed?
3. **A stray Ctrl-Z in the last number of a file cuts it short.** `SS,FP2,AR90,HD5<Ctrl-Z>0.123,--PIN`
   puts 2 at 5 and not 50.123, with exit code 0. Should digits straight after the mark be refused?
4. **Padding that looks like a reading refuses a whole download,** and no edit can mend it. Both `E 5`
   and a leftover piece of a line, `R90,HD50`, do so. This is the open question in NOTES.md.
5. **A lost line ending after a description hides the next sighting.**
   `SS,FP2,AR90,HD50,--PINSS,FP3,AR10,HD20` gives no point 3, with exit code 0. Its text is in 2's
   description.
6. **An elevation on an OC line is dropped if the point's SP line has none.** With `OC,OP1,N 0,E 0,EL100`
   as line 2, no point gets an elevation, and the report doesn't list the line.
7. **A run that's refused can leave a point file.** `--points n --report ./n`, with no `n` yet, exits
   with 2 and leaves the points in `n`.

### What was tried

- 4,000 simulated surveys with known true positions, several control points, overlapping loops, revisits,
  pointings and side shots. Exact readings always gave the true points and exit code 0. With 2″ of
  noise, 92 exited with 1. In the two that were read, a loop's limit went by the one short leg
  that was left, as NOTES.md says.
- Over 8,000 planted blunders, looking at marks and suspects. In the nine that were read where a wrong
  point had no mark or the blunder wasn't named, a backsight came from computed positions. Then more
  blunders, looking for a sighting that contradicts the point file on exit code 0, which found the bug.
- 9,000 damaged files with extreme numbers and options, each with and without Ctrl-Z and random padding.
  None crashed, and padding changed no output. Also Latin-1 straight before the mark, and a byte order
  mark on the edits.
- The same job twice in one file, a raw file from a pipe, outputs that name an input by another path,
  a dangling link, a full disk and a missing folder. No input was overwritten.
- 50,000 rounds of one setup took 0.1 s, as did 2,000 ties to one monument. Loops that all begin early
  and close late take quadratic time: 1.7 s for 1,000 of them among 33,000 points, and 15 s for 3,000
  among 99,000. That's beyond a real job, so it isn't counted as a bug.

## 2027-01-09, at dee3556

No new bug was found. The program hasn't changed since the review above, so its bug and its cases stand.

### For the owner to decide

README.md or NOTES.md allows each of these, but each could hurt. Each input has the default limits,
and follows these three lines, so that it begins on line 4:

    SP,PN1,N 0,E 0
    OC,OP1
    BK,BPM,BS0

1. **Skipping a bad shot can turn its result into control.** Take `TR,FP2,AR90,HD75`, the collector's
   `OC,OP2,N 0,E 75`, `BK,BP1,BS270` and `SS,FP3,AR90,HD20`. With the edit `4,skip,--hit a car`, 2 and 3
   stay just where the bad shot put them, and the exit code is 0. The only sign is that 2's row now says
   `control`. Should the report name a station that an edit makes into control?
2. **A zenith that's listed as NOT USED can move a point to the other side of its station.**
   `SS,FP2,AR90,ZE190,HD50`, with a slip for `ZE90`, puts 2 at E -50 and not E 50, with exit code 0. The
   report says that its `ZE` wasn't used, though it was read as a reversed telescope. Should the row
   say so?
3. **A failed loop can leave every wrong point unmarked.** Here line 4 should be `AR0`, so 2 is 5.2 off
   and 3 is 8.7 off. Loop 1 turns as a whole, and is adjusted. Loop 2 fails, with exit code 1, but loop 1
   has cleared its legs, so no point is marked. Should a loop that returns to its own start clear the
   angle that orients it?

       TR,FP2,AR1,HD300
       OC,OP2
       BK,BP1
       TR,FP3,AR270,HD400
       OC,OP3
       BK,BP2
       TR,FP1,AR323.0748,HD500
       TR,FP9,AR90,HD500
       SP,PN9,N 800,E 400

4. **If the closing angle is turned to a side shot, a blunder in that shot is blamed on others.** Here
   line 4 should be `AR180`. The loop fails by 1°, and the suspects are lines 5 and 14, which are right.
   The good points 2 and 3 are marked, and 9, the only wrong one, isn't. Should a side shot's angle be
   tried and marked, though it takes no share?

       SS,FP9,AR181,HD200
       TR,FP2,AR0,HD300
       OC,OP2
       BK,BP1
       TR,FP3,AR270,HD400
       OC,OP3
       BK,BP2
       TR,FP1,AR323.0748,HD500
       OC,OP1
       BK,BP3
       TR,FP9,AR126.5212

5. **The order of two shots in one setup can fail a good loop.** The loop 1-2-3-4-1 closes at 1:13,539,
   and is adjusted if the last two lines are swapped, or if the tie to 9 is left out. As it stands, the
   tie takes three of its legs, and it's left unadjusted at 1:5,403, with exit code 1 and no suspect.
   Should the limit go by the whole loop?

       TR,FP2,AR0,HD1000.15
       TR,FP9,AR45,HD50
       OC,OP2
       BK,BP1
       TR,FP3,AR270,HD1000
       OC,OP3
       BK,BP2
       TR,FP4,AR270,HD1000
       OC,OP4
       BK,BP3
       TR,FP9,AR272.0556,HD965.29
       TR,FP1,AR270.0030,HD1000

6. **A checked distance may be off by far more than `--distance-spread`.** After `TR,FP2,AR0,HD1000.3`,
   `OC,OP2` and `BK,BP1`, the distance back, `BD,FP1,AR0,HD1000`, passes with exit code 0. That's ten
   times the 0.03 in README.md's table, and 1:3,333, which a loop wouldn't be allowed. Should the angle's
   allowance count along the line, as well as across it?
7. **A description is dropped unless it's on the shot that locates the point.** With `BD,FPM,AR0,HD300`,
   `TR,FP2,AR90,HD400`, `OC,OP2`, `BK,BP1` and `TR,FPM,AR36.5212,HD500,--IRON PIN`, M has no description,
   and the report doesn't mention one. Should a later description fill an empty one?
8. **A download that's cut short inside a number is read as whole.** Of the 978 ways to cut
   examples/elm.rw5 short, 15 give exit code 0 with a point more than 1 off. Should the report mention a
   last line that has neither a line ending nor Ctrl-Z?
9. **`--points` replaces another job's raw file.** `fieldbook -p *.rw5`, in a folder with two, writes the
   second one's points over the first, with exit code 0. Should an output that holds raw lines be refused?

### What was tried

- 4,000 simulated surveys with heights, slope distances, all three units, scale, curvature, both faces
  and several rounds. Exact readings always gave the true positions and elevations, and exit code 0.
  With 2″ of noise, no point was more than 0.35 off.
- The same surveys with the circle advanced, and with 300″ between the faces. Neither moved a point.
  Wild check shots moved points only in the 38 where a setup was repeated straight away, so that they
  could be averaged as a round, as NOTES.md says.
- 6,000 surveys with one distance or rise spoiled. On exit code 0, no distance or rise contradicted the
  point file. Renaming a point partway through, and joining it again by `--same` or by edits, gave the
  same points and exit code.
- Blunders planted in 8,000 surveys, to look at marks and suspects. Fourteen of the runs with an
  unmarked point or an unnamed blunder were read. Each followed README.md and NOTES.md, as 3 and 4 do.
- 30,000 tangled files on a few points, with places that coincide, legs from 0.000001 to 100,000, and
  the loosest limits. None crashed.
- Standard input, hard links, `/dev/stdout`, a closed output, paths with `..` or a last slash, misspelled
  and repeated options, edits to line 0 or to a huge number, and edits saved as UTF-16. Each was read
  rightly or refused, but for what the shell hides or redirects: `-p o > o` loses the report, and
  `cat a.rw5 | fieldbook /dev/stdin -p a.rw5` replaces a.rw5.
- A failed loop of 10,000 legs took under 0.1 s, and 5,000 targets sighted from two stations took 2.3 s.
