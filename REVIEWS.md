# Reviews

## 2027-01-07, at e681c84
One bug. No run broke the spec's three rules or went over `--max-dark`.

### Bug: the picture overwrites a key that comes through a pipe
    printf 'coal,gas\n' > g.csv
    fills g.csv -o g.png --key k.csv
    cat k.csv | fills g.csv -o k.csv --key /dev/stdin

- **Right answer:** exit with 2 and leave k.csv alone. Rule 6 in NOTES.md says that no run damages
  the key. The same slip in `-o` is refused with `--key k.csv`, with `--key /dev/stdin < k.csv`, and
  for a piped grid.
- **What it did:** it printed the legend and exited with 0. k.csv was then a PNG, and the key was
  lost. `--key <(cat k.csv)` does the same. It takes a key that already has every label's tile, since
  a piped key that would gain one exits with 2.

### For the owner to decide
Each of these was seen, looks deliberate or is in the notes, and could still hurt a user.
1. **`-o` replaces any file that the run doesn't read.** `fills g.csv -o k.csv`, with no `--key`,
   turns the series' key into a PNG and exits with 0. Should it replace only a PNG?
2. **Nothing says when a label gets a new tile.** A mistyped `--key`, a key that's cut short at the
   end of a row, or one whose `007` has become `7`, as in a spreadsheet, gives a known label another
   fill, with exit 0. With a mistyped name, gas got the very stripes that coal had in the last chart.
3. **A label such as `=1+1` goes into the key as it is,** where a spreadsheet would take it for a
   formula.
4. **A small cell can lose its fill.** With the grid `dry,mid,wet,x,y`, that same order and
   `--cell 8`, dry is pure white inside its outline, like the background, and y is solid black.
5. **A saved order may have no room to grow at its ends.** `--order low,mid,high --max-dark 32` keeps
   1, 16 and 32 dots, so a later `low,mid,high,top` is refused under that limit.
6. **Orders that share labels can be refused though a set fits.** Take the orders c1 to c63, `a,c4`,
   `b,c4`, and `p,sN,c5` for s1 to s7. A one-row grid that starts `a,b,p` exits with 1, and one that
   starts `p,a,b` is drawn. It seems rare: none of 22,000 small random sets that fit was refused.
7. **Some grids are misread with no warning.** Semicolons or tabs make each line one label. A blank
   line in a grid of one column leaves no gap. If two exports with byte order marks are joined, the
   second mark stays in its label, so the legend lists `a` twice, with two tiles.
8. **Labels in other alphabets can't be read in the picture.** `уголь` and `нефть` are captioned
   `????? (#1)` and `????? (#2)`.
9. **A run that fails may still have saved.** `-o` in a missing folder exits with 2 after the key has
   gained tiles, and `> /dev/full` exits with 2 after the picture is saved.

### Also tried, with nothing wrong
- About 20,000 random runs that mixed `--max-dark`, keys, `--with` and orders, on up to 590 labels.
  A separate model checked the refusals, the saved key, the scores, a repeat on one core, and for up
  to 24 labels that no free tile was better. For 1,900, the tiles were read back from the pixels.
- 2,500 sets of separate orders under a limit, each refused just when nothing could fit. Two touching
  labels get the best pair under every limit from 2 to 63. Orders spread well under 11 limits.
- 2,500 grids of odd labels (quotes, line breaks, control characters, accents, `label`, a tile's
  hex), saved to a key and drawn again through a pipe. Bad line endings and bad option values.
- Links, named pipes, redirections and two names for one file, a key cut inside a tile, the output
  piped back in, and a large grid that was replaced during 200 runs.
- 150 rounds of eight runs that shared a key, some of them killed. No printed tile was lost.
- A row and a column of 200,000 cells, 3000 by 3000 cells, a million labels, a label of a million
  letters, 1,000 `--with` grids, `--zoom 300` and `--cell 20000`. None took 2 s.
