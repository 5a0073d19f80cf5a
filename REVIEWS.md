# Reviews
Both bugs below have been mended. So have item 1, and item 7's semicolons, tabs and byte order marks.
The owner has let the other items stand.

## 2027-01-07, at e681c84
One bug. No run broke the spec's three rules or went over `--max-dark`.

### Bug: the picture overwrites a key that comes through a pipe
    printf 'coal,gas\n' > g.csv
    fills g.csv -o g.png --key k.csv
    cat k.csv | fills g.csv -o k.csv --key /dev/stdin

- **Right answer:** exit with 2 and leave k.csv alone. Rule 6 in NOTES.md says that no run damages
  the key. The same slip in `-o` is refused with `--key k.csv`, with `--key /dev/stdin < k.csv`, and
  for a piped grid.
- **What it did:** it printed the legend and exited with 0. k.csv was then a PNG, and the key was
  lost. `--key <(cat k.csv)` does the same. It takes a key that already has every label's tile, since
  a piped key that would gain one exits with 2.

### For the owner to decide
Each of these was seen, looks deliberate or is in the notes, and could still hurt a user.
1. **`-o` replaces any file that the run doesn't read.** `fills g.csv -o k.csv`, with no `--key`,
   turns the series' key into a PNG and exits with 0. Should it replace only a PNG?
2. **Nothing says when a label gets a new tile.** A mistyped `--key`, a key that's cut short at the
   end of a row, or one whose `007` has become `7`, as in a spreadsheet, gives a known label another
   fill, with exit 0. With a mistyped name, gas got the very stripes that coal had in the last chart.
3. **A label such as `=1+1` goes into the key as it is,** where a spreadsheet would take it for a
   formula.
4. **A small cell can lose its fill.** With the grid `dry,mid,wet,x,y`, that same order and
   `--cell 8`, dry is pure white inside its outline, like the background, and y is solid black.
5. **A saved order may have no room to grow at its ends.** `--order low,mid,high --max-dark 32` keeps
   1, 16 and 32 dots, so a later `low,mid,high,top` is refused under that limit.
6. **Orders that share labels can be refused though a set fits.** Take the orders c1 to c63, `a,c4`,
   `b,c4`, and `p,sN,c5` for s1 to s7. A one-row grid that starts `a,b,p` exits with 1, and one that
   starts `p,a,b` is drawn. It seems rare: none of 22,000 small random sets that fit was refused.
7. **Some grids are misread with no warning.** Semicolons or tabs make each line one label. A blank
   line in a grid of one column leaves no gap. If two exports with byte order marks are joined, the
   second mark stays in its label, so the legend lists `a` twice, with two tiles.
8. **Labels in other alphabets can't be read in the picture.** `уголь` and `нефть` are captioned
   `????? (#1)` and `????? (#2)`.
9. **A run that fails may still have saved.** `-o` in a missing folder exits with 2 after the key has
   gained tiles, and `> /dev/full` exits with 2 after the picture is saved.

### Also tried, with nothing wrong
- About 20,000 random runs that mixed `--max-dark`, keys, `--with` and orders, on up to 590 labels.
  A separate model checked the refusals, the saved key, the scores, a repeat on one core, and for up
  to 24 labels that no free tile was better. For 1,900, the tiles were read back from the pixels.
- 2,500 sets of separate orders under a limit, each refused just when nothing could fit. Two touching
  labels get the best pair under every limit from 2 to 63. Orders spread well under 11 limits.
- 2,500 grids of odd labels (quotes, line breaks, control characters, accents, `label`, a tile's
  hex), saved to a key and drawn again through a pipe. Bad line endings and bad option values.
- Links, named pipes, redirections and two names for one file, a key cut inside a tile, the output
  piped back in, and a large grid that was replaced during 200 runs.
- 150 rounds of eight runs that shared a key, some of them killed. No printed tile was lost.
- A row and a column of 200,000 cells, 3000 by 3000 cells, a million labels, a label of a million
  letters, 1,000 `--with` grids, `--zoom 300` and `--cell 20000`. None took 2 s.

## 2027-01-07, a second review, at 2422c31
One new bug, in how well the fills differ. The bug above is still there, and is the worse of the two.

### Bug: with several orders, a long one is bunched at the light end
    a=$(seq -s, -f a%g 32); b=$(seq -s, -f b%g 32)
    echo $a,.,$b > g.csv
    fills g.csv -o g.png --order $a --order $b

- **Right answer:** about two more dark dots at each step, as either order gets alone. README.md says
  that the search "spreads each order from light to dark", and the same bunching of a single order
  was mended as a bug in 5b0f505. There's room for both. Draw `$a` alone with a new key, and then run
  the above with that key: only 3 of the 62 steps are then of one dot, and the most alike neighbors
  score 13.
- **What it did:** it exited with 0, and a1 to a20 got 1, 2, 3 and so on up to 20 dots, while the last
  step was of 5. In all, 41 steps were of one dot, and the most alike neighbors scored 8. Seeds 1 to
  5 give 39 to 43. Two orders of 31 have just one such step.
- **Shorter orders meet it under a limit.** With `--max-dark 37`, three orders of 19 in such a row
  get 25 steps of one dot. Added to a key one at a time, they get 5.
- **So does an order beside short, unrelated ones.** Take a key in which `hi` has
  `0xfeffffffffffff7e`, as `--order lo,hi` on the grid `lo,hi` saves it, and the row a1 to a24 and then
  `.,x,hi,y`. With a1 to a24 in order and `--order hi,x`, they have one step of one dot. Add
  `--order hi,y`, and they start 1, 2, 3, 4, 5, 6, 7, 8. The key then keeps those tiles.

### For the owner to decide
These were seen too, and follow the nine above.

10. **Labels that are only in the key cost a chart much of its contrast.** The grid `coal,gas` scores
    151 alone. With a key from a row of 20 other labels it scores 91, and with 400 it scores 64, though
    pairs that score 151 and 147 are free. NOTES.md says that new tiles are kept unlike absent
    labels' too, but SPEC.md gives "the most different tiles to touching regions". Which comes first?
11. **A key with two hard links becomes two keys** at its first save, with no warning. A new label
    then got one tile by one name and another by the other. Symbolic links are safe.
12. **A repeated option silently takes its last value.** `--key a.csv --key b.csv` ignores a.csv, and
    `--max-dark 8 --max-dark 40` drew a fill of 40 dots.

### Also tried, with nothing wrong
- Every pixel of 9,000 pictures against a separate model, with outlines, swatches and captions, at
  zooms up to 33. They had rows on both sides of the compressor's 32 KB reach, and 700 were large
  enough to be written as they were compressed.
- The atlas gives the same pictures, in the same time, as the builds from before `--max-dark` and
  before `--key`. So do `--max-dark 63` and a new key. The release build's pictures are the same too,
  and so are four that were drawn without AVX-512, under valgrind.
- 16,000 small sets of orders, with keys and limits, against an exact solver. Each was refused just
  when nothing could fit, and a single order's refusal named a stretch that can't fit.
- 1,900 charts that were built to fit, with up to 590 labels and 3,000 orders. None crashed, and the
  slowest took 11 s. 53 were refused, as README.md allows for several orders. Each of those had over
  40 labels or hundreds of orders.
- About 400 large grids with a line ending at the edge of a buffer or a part, CRLF, byte order marks
  and very long lines, each against the same cells quoted and piped.
- 600 rounds of six runs that reached one key, missing or not, by six symbolic links.
- Closed standard streams, a limit on file size, names of 255 bytes or not in UTF-8, paths with `..`
  or a final `/`, a key with a byte order mark, orders that start with `-`, and extreme seeds.
