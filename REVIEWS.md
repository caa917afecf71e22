# Reviews

## 2027-01-09, at 3695bf0

One bug was found. Each input below is a raw file, run with `--points p.csv` and the default limits.

### Bug: an earlier pointing makes a check shot that misses read as perfect

    SP,PN1,N 0,E 0
    OC,OP1
    BK,BPM,BS0
    SS,FP3,AR45
    TR,FP2,AR0,HD300
    OC,OP2
    BK,BP1
    TR,FP3,AR270,HD310
    OC,OP3
    BK,BP2
    SS,FP1,AR315

Line 8 has the blunder: the true distance is 300. Lines 4 and 11 are right, and sight the line between
1 and 3 from its two ends.

**The right answer** is exit code 1, with `the check shot misses 1` on line 11. That line observes an
azimuth of 225°, and the point file gives 225°56′21″ from 3 to 1. The report's column is "Observed less
computed", and README.md allows a check shot 60″. With line 4 deleted, the program says just that:
`-3381.1" OUTSIDE`, and exit code 1. One more correct reading shouldn't clear a blunder.

**The program** exits with 0, puts 3 at N 300, E 310, which is 10 off, and reports:

    Line  From  To  Observed less computed
       4  1     3   an angle with no distance, which locates nothing
      11  3     1   +0.0"

It does the same if line 4 is a TR, or if `BK,BP3,BS45` and `TR,FP2,AR315,HD300` replace lines 3 to 5.
NOTES.md puts a measured azimuth before computed positions for a backsight, but not for a check shot.

### For the owner to decide

README.md, NOTES.md or the last ticket allows each of these, but each could hurt. Where a case gives
only its last lines, it begins with the first three above.

1. **A pointing made before its target is located is never compared with it, yet can orient a setup.**
   In the file above, make line 4 `SS,FP3,AR55` (10° wrong) and line 8's distance 300, and end with
   `BK,BP1` and `SS,FP4,AR180,HD100` in place of lines 10 and 11. Point 4 lands 17.4 off, with exit code
   0, and the report says only that line 4 "locates nothing". A `BS` that's used isn't compared either.
   Should both be checked against the final coordinates?
2. **A backsight reading replaces `BC` in silence, however far apart they are.** `SS,FP2,AR90,HD500` and
   then `BD,FPM,AR0.1000`, as when the instrument was bumped before a last look at the backsight, moves
   2 by 1.45. The exit code is 0, and the report has no row. Should a `BC` that far off be listed?
3. **A stray Ctrl-Z in the last number of a file cuts it short.** `SS,FP2,AR90,HD5<Ctrl-Z>0.123,--PIN`
   puts 2 at 5 and not 50.123, with exit code 0. Should digits straight after the mark be refused?
4. **Padding that looks like a reading refuses a whole download,** and no edit can mend it. Both `E 5`
   and a leftover piece of a line, `R90,HD50`, do so. This is the open question in NOTES.md.
5. **A lost line ending after a description hides the next sighting.**
   `SS,FP2,AR90,HD50,--PINSS,FP3,AR10,HD20` gives no point 3, with exit code 0. Its text is in 2's
   description.
6. **An elevation on an OC line is dropped if the point's SP line has none.** With `OC,OP1,N 0,E 0,EL100`
   as line 2, no point gets an elevation, and the report doesn't list the line.
7. **A run that's refused can leave a point file.** `--points n --report ./n`, with no `n` yet, exits
   with 2 and leaves the points in `n`.

### What was tried

- 4,000 simulated surveys with known true positions, several control points, overlapping loops, revisits,
  pointings and side shots. Exact readings always gave the true points and exit code 0. With 2″ of
  noise, 92 exited with 1. In the two that were read, a loop's limit went by the one short leg
  that was left, as NOTES.md says.
- Over 8,000 planted blunders, looking at marks and suspects. In the nine that were read where a wrong
  point had no mark or the blunder wasn't named, a backsight came from computed positions. Then more
  blunders, looking for a sighting that contradicts the point file on exit code 0, which found the bug.
- 9,000 damaged files with extreme numbers and options, each with and without Ctrl-Z and random padding.
  None crashed, and padding changed no output. Also Latin-1 straight before the mark, and a byte order
  mark on the edits.
- The same job twice in one file, a raw file from a pipe, outputs that name an input by another path,
  a dangling link, a full disk and a missing folder. No input was overwritten.
- 50,000 rounds of one setup took 0.1 s, as did 2,000 ties to one monument. Loops that all begin early
  and close late take quadratic time: 1.7 s for 1,000 of them among 33,000 points, and 15 s for 3,000
  among 99,000. That's beyond a real job, so it isn't counted as a bug.
