# fieldbook

Reduces a total station's raw file to coordinates. It averages repeated sightings, checks each
closed loop, spreads an allowed closing error around it, and carries the corrections to every point
that depends on it. It writes a point file and a report of the errors.

    stet build && cp tmp/main tmp/fieldbook
    tmp/fieldbook examples/elm.rw5 --points tmp/elm.csv --report tmp/elm.txt

[examples/](examples) has that raw file, its [points](examples/elm.csv) and its
[report](examples/elm.txt). The point file's columns are name, northing, easting, elevation and
description, with no header. Without `--report`, the report is printed.

| Option | Default | Meaning |
|-|-|-|
| `--ratio N` | 10000 | A loop may miss by 1 in N of its length |
| `--height-ratio N` | 5000 | The same, in height |
| `--angle SECONDS` | 20 | A loop's angles may miss by this times the square root of their number |
| `--angle-spread SECONDS` | 60 | Repeated sightings and check shots may differ by this angle |
| `--distance-spread LENGTH` | 0.03 | And by this distance, in the file's unit |
| `--same NEW=OLD` | | Two names are one point, as when a loop from 1 closes on 6. It can be repeated |

| Exit code | Meaning |
|-|-|
| 0 | Both files were written, and everything is within its limit |
| 1 | Both were written, but something is outside its limit. The report begins with what |
| 2 | The command line or the raw file was refused. A refused raw file changes no output |
| 3 | An output couldn't be written. The points go first, so the report may be an older one |

## The raw file

It's the part of the RW5 format shown here. Any other line or field is refused, with its line number.

| Line | Fields |
|-|-|
| `SP,PN1,N 5000,E 5000,EL100,--CAP` | A control point. `EL` and the description are optional |
| `OC,OP1` | The instrument stands on point 1. A point that isn't known yet needs `N ` and `E ` too |
| `BK,OP1,BP9,BS180.0000,BC0.0000` | The backsight, its azimuth if that isn't known yet, and its circle reading |
| `LS,HI5.1,HR5.0` | The heights of the instrument and the rod, until they are changed |
| `TR,OP1,FP2,AR260.5340,ZE89.3106,SD393.7` | A traverse sighting: angle right, zenith and slope distance. It may have `HD`, a level distance, in place of `SD`, and then `ZE` is optional. Or it may have no distance |
| `SS,…` | A side shot, with the same fields |
| `FD,…` `FR,…` | A traverse sighting, with the telescope direct or reversed |
| `BD,…` `BR,…` | A reading of the backsight, direct or reversed. These take the place of `BC` |
| `MO,UN2,SF1.0,EC0` | The unit (0 feet, 1 meters, 2 US survey feet), scale factor, and whether to correct for curvature. `AD`, `AU` and `EO` have to be 0 |
| `JB,…` `--note` | Ignored |

Angles are DDD.MMSS, with up to six more digits for a fraction of a second. So `90.3` is 90°30′00″,
and `90.6` is refused.

## How loops are adjusted

A loop closes when a traverse sighting reaches a point that's already located: its own start, other
control, or another station. A side shot to such a point is only a check, and moves nothing.

If the crew then sets up on that point and takes a traverse sighting along a known line, that's the
closing angle, and its error is shared equally among the angles. The error in position and height is
then shared by length (the compass rule). If any of the three is outside its limit, none is spread,
and the report marks each point that rests on that loop.

## What's proved, and what's tested

Proved, for every input:

- An angle's text reads as exactly the degrees, minutes and seconds written. It's refused just when
  it's malformed, too precise, above 360°, or has sixty or more minutes or seconds.
- The mean of circle readings is their true average, taken the short way from the first, and lies
  among them.
- Given a loop's error and its legs, the error is accepted just when it's within the limits. The
  shares then cancel it exactly, and each is proportional to within a millionth of a unit or second.
  To the same precision, no leg's share exceeds what the ratio allows for its own length.
- A loop that's reported as unadjusted gives its legs no share of its error in position or height.
- Every shot starts from the final position of the point that it was linked to as its station. A side
  shot takes no share of any error in position or height, so it ends at its measured offset from there.

Checked on every run: each adjusted loop still closes exactly once all the loops are done.

Only tested: reading lines and fields, reducing faces and slopes, the trigonometry, averaging
distances, linking shots to their stations and backsights, finding loops and their errors, carrying
and undoing balanced angles, the check shots, both output files, and leaving the raw file alone.
Generated surveys are compared with a textbook reduction and with the true positions that they were
made from. No file from a real instrument has been tried.
