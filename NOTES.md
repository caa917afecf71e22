# Notes

## Open questions about the spec

- **Which raw format?** The spec names none. Its setup, backsight and observation lines with packed
  angles match the RW5 files of field data collectors, so the program reads the part of RW5 that
  README.md lists. No file from the county's crews was at hand to try.
- **What is the allowed error?** The spec gives no figure. The defaults are 1:10,000 in position,
  1:5,000 in height, and 20 seconds times the square root of the number of angles. Each is an option.
- **What if the crew sets up on a side shot, and a loop runs through it?** The spec says that every
  side observation moves with its station, so that leg takes no share of the closing error. A leg
  has to be recorded as a traverse sighting to take one.

## Rules that must always hold

1. An angle means exactly the degrees, minutes and seconds that were written, and sixty minutes or
   sixty seconds is refused.
2. Repeated sightings average to a direction among them, even on both sides of north.
3. An adjusted loop closes exactly, and no leg takes more than its share of the error.
4. A loop outside the allowed error is reported, and none of its error is spread.
5. Every side observation, and every other dependent point, moves with the station that it was taken
   from. A control point never moves.
6. No observation is dropped in silence, and the raw file is never overwritten.
