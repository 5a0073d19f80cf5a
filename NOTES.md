# Notes

## Open questions about the spec
- **What is a grid?** Taken to be a CSV file with one label in each cell, as a spreadsheet exports.
- **Do regions that meet only at a corner touch?** Taken to be no: they have to share a side. A
  short border counts as much as a long one.
- **Is a rotated tile a "shifted copy"?** Taken to be no, since level and upright stripes are easy
  to tell apart. A shift wraps around the tile's edges, as the repeated fill does.
- **Does "the most different tiles" ask for the best set there is?** Taken to be no. That can't be
  found in a reasonable time, so the search returns the best set that it meets.
- **May the scores be worked out when the program is built?** Taken to be no, since the spec has the
  command compare the pairs, though that takes a millisecond of each run. The list of patterns is
  generated when it's built.
- **Must orders that share labels be met whenever some set would fit?** Taken to be no. Tiles are
  handed out in one pass, so orders that need nearly every tile of some darknesses may be refused,
  even with only 73 labels. Trying every way could take very long.
- **Is a blank line in a grid of one column an empty cell?** Taken to be no, so the labels above and
  below it touch. Otherwise a stray blank line would add a row. A `.` leaves a gap.
- **Should a run that can't print its legend keep the earlier picture?** Taken to be no: it fails
  with the whole new picture in place. Printing first would give a legend with no picture whenever
  the save failed.
- **How large may a picture be?** Taken to be whatever a PNG can hold, and memory could if its
  pixels were all there at once. Beyond that memory the run ends with 102, so the limit depends on
  the machine. A fixed one would allow a plain refusal.
- **Should labels that only look alike be refused, or marked?** Taken to be no. Two that differ by a
  tab, a line break or an invisible character print alike, and a label that's spelled `Zurich (#3)`
  can have the same caption as `Zürich`. Each still has its own tile and its own row.

## Rules that must always hold
1. No two of my categories get patterns that are merely shifted copies of each other.
2. Categories that I declare as ordered get strictly more dark dots at each step.
3. The legend shows exactly the tiles that the picture uses, each beside its own label.
4. Where two of my regions touch, their fills are as different as the search could make them.
5. The same grid and options always give me the same picture.
6. A run that fails never damages my grid or an earlier picture.

## Other rules
- Labels are compared with their case. Spaces around a label don't count, and nor does the way that
  an accent was typed. Separate regions with one label are one category.
- The grid has no header, its rows have to be the same length, and blank lines are skipped.
- A grid file that changes while it's being read is read again.
- An order is written as a row of CSV. It needs two or more labels, all in the grid. Orders may
  share labels, but not form a loop.
- No tile is blank or solid, and some darknesses have few tiles, so several very long orders may not
  fit. Separate orders are refused only if nothing could fit.
- The legend lists ordered labels first, as they were declared, and then the rest as they first
  appear in the grid.
- The picture's font has only ASCII. Another label loses the accents on its letters, gets a `-` for
  a dash and a `?` for any other character, and is followed by its number in the printed legend, as
  in `Zurich (#3)`.
- An outline is a black line between two white ones, and takes three dots from a cell. With
  `--cell` below 11, a region that's one cell wide doesn't show a whole tile.
- The picture replaces an existing file, but never the grid. A grid that comes through a pipe, or
  any other stream, could be from any file, so then it replaces only a PNG or an empty file.
- The picture is saved before the legend is printed, so `-o /dev/stdout` gives the PNG and then the
  text. A named pipe is refused as the picture's file.
- A run that's killed as it saves may leave a hidden file beside the picture, until the next save.
