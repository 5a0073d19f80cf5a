# Notes

## Open questions about the spec
- **Does `-o /dev/stdout >> log` work if log is neither empty nor a PNG?** Taken to be yes, since the
  picture is added to the stream, as the legend is, and replaces no file. So it is for /dev/stderr,
  /dev/fd/1 and /dev/fd/2. With `1<> log`, the shell has all that's printed written over log's start.
- **What if a row starts with several byte order marks?** All are taken to be ignored, even on the
  first row, since otherwise adding one there would break rule 11. A line of only marks is blank.
- **Is a run "refused", for rule 10, if its picture can't be saved?** Taken to be no, since the owner
  let that stand. So if `-o` is a folder, a named pipe or in a missing folder, the key keeps what it
  gained.

## Rules that must always hold
1. No two of my categories, and no two labels in a key, get patterns that are merely shifted copies
   of each other.
2. Each order that I give gets strictly more dark dots at each step, drawn or not.
3. The legend shows exactly the tiles that the picture uses, each beside its own label.
4. Where two of my regions touch, in the main grid or a `--with` grid, their fills are as different
   as the search could make them around the key's tiles.
5. The same grids, key and options always give me the same picture, and so does repeating a run.
6. A run that fails never damages an earlier picture, and no run damages my key or any of my grids.
7. Once a label has a tile in my key, no run changes or loses it, and every chart drawn with that
   key shows that tile for that label and no other.
8. No picture drawn with `--max-dark N` has a fill with more than N dark dots, in the chart or in
   its legend.
9. The picture never replaces a file of mine that's neither empty nor a PNG.
10. A refused run leaves all my files as they were.
11. A byte order mark at the start of a grid's row never changes the picture or the legend.

## Other rules
- Labels are compared with their case. Spaces around a label don't count, and nor does the way that
  an accent was typed. Separate regions with one label are one category.
- The grid has no header, its rows have to be the same length, and blank lines are skipped. That's
  so in a grid of one column too, where it takes a `.` to leave a gap.
- Regions touch if they share a side, and not just a corner. A short border counts as much as a long
  one.
- A shift wraps around the tile's edges. A rotated tile isn't a shifted copy.
- The pairs of tiles are scored on each run, and not when the program is built.
- A grid file that changes while it's being read is read again.
- An order is written as a row of CSV. It needs two or more labels, each in a grid or the key.
  Orders may share labels, but not form a loop. They aren't saved.
- No tile is blank or solid, and some darknesses have few tiles, so several very long orders may not
  fit. A single order is refused only if nothing could fit, and so are separate ones if no tile is
  kept. Others may be refused though a set would fit.
- An order's new labels are spread over the darkness between its kept ones. If kept tiles contradict
  it or leave it no room, the run exits with 1 and names the stretch of labels that's at fault.
- `--max-dark` isn't saved in the key. With 63 it rules nothing out, so no refusal mentions it.
- The patterns that are needed under `--max-dark` are one for each label of the key and the grids,
  apart from those that keep a darker tile. Such a tile still counts in the search and in orders.
- The legend lists the main grid's ordered labels first, as they were declared, and then its others
  in the key's order, or with no key as they first appear. A most alike neighbor is one that the
  label touches in the main grid, and of two that tie, the first to appear there.
- Each column of the printed legend is only as wide as its heading and its own rows need.
- Labels that only look alike aren't refused or marked. Each has its own tile and its own row.
- The picture's font has only ASCII. Another label loses the accents on its letters, gets a `-` for
  a dash and a `?` for any other character, and is followed by its number in the printed legend, as
  in `Zurich (#3)`.
- An outline is a black line between two white ones, and takes three dots from a cell. With
  `--cell` below 11, a region that's one cell wide doesn't show a whole tile.
- The picture's file is looked at before the key is saved, and again as the picture is. If another
  program puts a file that isn't a PNG there in between, the picture can't be saved.
- The picture is saved before the legend is printed, so `-o /dev/stdout` gives the PNG and then the
  text. It can't be saved to a named pipe.
- A run that's killed as it saves may leave a hidden file beside the picture, until the next save.
- A run that can't print its legend fails with the whole new picture in place.
- A key's header is `label,tile`, in lowercase. Spaces around any of its cells don't count, and a
  file of only blank lines is a new key.
- A save keeps the places, labels and tiles of a key's old rows, but each tile gets its `0x`, lines
  end in LF, and blank lines and spaces around a cell go.
- A label such as `=A1` or `007` is saved as the grid spells it, with no guard from a spreadsheet.
- A piped grid counts as the key if the key's file holds the same grid. Any other file is saved to
  only if it's empty or a valid key.
- Every label of the key and the grids gets a tile of its own, and counts toward the limit of 590.
  The search also keeps new tiles unlike those of labels that no grid has.
- A key's new rows follow the old: ordered labels as declared, and then the rest as they first appear
  in the main grid and then in each `--with` grid. A key that gains nothing isn't written.
- The key is saved before the picture, so it keeps what it gained if the picture then can't be
  saved. If the key can't be saved, the picture is left alone.
- A run that has something to save exits with 2, and saves nothing, if the key has changed since the
  run read it.
- Runs that share a key don't take turns at one `-o`. The picture is that of the last to finish,
  which may not be the last to have saved the key. It still agrees with the key.
