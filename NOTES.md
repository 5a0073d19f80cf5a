# Notes

## Open questions about the spec
- **What is a grid?** Taken to be a CSV file with one label in each cell, as a spreadsheet exports.
- **Do regions that meet only at a corner touch?** Taken to be no: they have to share a side. A
  short border counts as much as a long one.
- **Is a rotated tile a "shifted copy"?** Taken to be no, since level and upright stripes are easy
  to tell apart. A shift wraps around the tile's edges, as the repeated fill does.
- **Does "the most different tiles" ask for the best set there is?** Taken to be no. That can't be
  found in a reasonable time, so the search returns the best set that it meets.

## Rules that must always hold
1. No two of my categories get patterns that are merely shifted copies of each other.
2. Categories that I declare as ordered get strictly more dark dots at each step.
3. The legend shows exactly the tiles that the picture uses, each beside its own label.
4. Where two of my regions touch, their fills are as different as the search could make them.
5. The same grid and options always give me the same picture.
6. A run that fails never damages my grid or an earlier picture.
