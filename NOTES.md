# Notes
There are no open questions about the spec.

## Rules that must always hold
1. No two of my categories, and no two labels in a key, get patterns that are merely shifted copies
   of each other.
2. Each order that I give gets strictly more dark dots at each step, drawn or not.
3. The legend shows exactly the tiles that the picture uses, each beside its own label.
4. Where two of my regions touch, in the main grid or a `--with` grid, their fills are as different
   as the search could make them around the key's tiles.
5. The same grids, key and options always give me the same picture, and so does repeating a run.
6. No run damages my files. It never harms my key or a grid, and its picture never replaces a file
   that's neither empty nor a PNG. A run that fails never damages an earlier picture, and one that's
   refused leaves all my files as they were.
7. Once a label has a tile in my key, no run changes or loses it, and every chart drawn with that
   key shows that tile for that label and no other.
8. No picture drawn with `--max-dark N` has a fill with more than N dark dots, in the chart or in
   its legend.
9. Byte order marks at the start of a grid's row, however many, never change the picture or the
   legend.

## Other rules
### Grids and labels
- Labels are compared with their case. Spaces around a label don't count, and nor does the way that
  an accent was typed. Any other difference makes two labels, even if they look alike. Separate
  regions with one label are one category.
- Blank lines are skipped, so it takes a `.` to leave a gap in a grid of one column. A line of only
  byte order marks is blank.
- Regions touch if they share a side, and not just a corner. A short border counts as much as a long
  one.
- A grid file that changes while it's being read is read again.

### Tiles and orders
- A shift wraps around the tile's edges. A rotated tile isn't a shifted copy.
- The pairs of tiles are scored on each run, and not when the program is built.
- An order is written as a row of CSV, and needs two or more labels. Orders may share labels, but
  not form a loop.
- No tile is blank or solid, and some darknesses have few tiles, so several very long orders may not
  fit.
- If kept tiles contradict an order or leave it no room, the refusal names the stretch of labels
  that's at fault.
- `--max-dark` isn't saved in the key. With 63 it rules nothing out, so no refusal mentions it.
- Every label of the key and the grids counts toward the limit of 590. Under `--max-dark`, each
  needs a pattern that's light enough, unless it keeps a darker tile. Such a tile still counts in
  the search and in orders.

### The picture and the legend
- The legend lists the main grid's ordered labels first, as they were declared, and then its others
  in the key's order, or with no key as they first appear.
- A most alike neighbor is one that the label touches in the main grid, and of two that tie, the
  first to appear there.
- Each column of the printed legend is only as wide as its heading and its own rows need.
- The picture's font has only ASCII. Any other label loses the accents on its letters, gets a `-`
  for a dash and a `?` for any other character, and is followed by its number in the printed legend,
  as in `Zurich (#3)`.
- An outline is a black line between two white ones, and takes three dots from a cell.

### The key
- A key's header is `label,tile`, in lowercase. Spaces around any of its cells don't count, and a
  file of only blank lines is a new key. Any other file that isn't a valid key is refused.
- A piped grid counts as the key, and so is refused, if the key's file holds the same grid.
- A save gives each tile its `0x`, ends lines in LF, and drops blank lines and spaces around a cell.
  New rows follow the old: ordered labels as declared, and then the rest as they first appear in the
  main grid and then in each `--with` grid. A key that gains nothing isn't written.

### Saving
- Every refusal comes first. Then the key is saved, then the picture, and then the legend is
  printed. If one of those three fails, the run stops there and keeps what it has saved, and that
  isn't a refusal. So the key keeps what it gained if `-o` is a folder, a named pipe or in a missing
  folder, or if another program has put a file that isn't a PNG there since the run first looked.
- A run that has something to add to the key exits with 2, and saves nothing, if the key has changed
  in any way since the run read it.
- Of runs that share a key and one `-o`, the last to finish leaves its picture, which still agrees
  with the key.
- With `-o /dev/stdout`, /dev/stderr, /dev/fd/1 or /dev/fd/2, the picture is added to that stream,
  as the legend is after it, and replaces no file. So `>> log` works whatever log holds, but with
  `1<> log` the shell has all that's printed written over log's start.
- A run that's killed as it saves may leave a hidden file beside the picture, until the next save.
