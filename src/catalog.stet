// Generates the stripes, dots and weaves that the search chooses from.
import ./tile { Darkness, Offset, Tile, darkness, dot_count, rotated, shifted, side }

pub type Family = stripes | dots | weave

pub data Pattern { tile: Tile, family: Family }

// A blank tile would look like the background, and a solid one would hide a region's outline.
pub const lightest: Darkness = 1
pub const darkest: Darkness = dot_count - 1

// Each of these lines crosses the tile from left to right, and meets itself in the next tile.
const level: Tile = 0xff00_0000_0000_0000
const diagonal: Tile = 0x8040_2010_0804_0201
const shallow: Tile = 0xc030_0c03_c030_0c03
const zigzag: Tile = 0x8041_2214_0800_0000
const small_zigzag: Tile = 0x8855_2200_0000_0000
const wave: Tile = 0xe011_0e00_0000_0000

// A rhythm has a bit for each row in which a line is repeated. These give evenly spaced stripes
// of each thickness, and then pairs of stripes.
const rhythms: List<u8> = [0x01, 0x03, 0x07, 0x0f, 0x11, 0x33, 0x55, 0x05, 0x1b]

const shapes: List<Tile> = [
  0x8000_0000_0000_0000,  // speck
  0xc0c0_0000_0000_0000,  // small square
  0xe0e0_e000_0000_0000,  // square
  0xe0a0_e000_0000_0000,  // hollow square
  0xf888_8888_f800_0000,  // large hollow square
  0x60f0_f060_0000_0000,  // disk
  0x70f8_f8f8_7000_0000,  // large disk
  0x6090_9060_0000_0000,  // ring
  0x7088_8888_7000_0000,  // large ring
  0x40a0_4000_0000_0000,  // small ring
  0x40e0_4000_0000_0000,  // plus
  0x2020_f820_2000_0000,  // large plus
  0xa040_a000_0000_0000,  // cross
  0x8850_2050_8800_0000,  // large cross
  0x2070_f870_2000_0000,  // diamond
  0x2070_f800_0000_0000,  // triangle
  0x2050_8800_0000_0000,  // caret
  0xc000_0000_0000_0000,  // short dash
  0xf000_0000_0000_0000,  // dash
  0xf8f8_0000_0000_0000,  // thick dash
  0x8040_2000_0000_0000,  // slash
]

// A lattice has a dot wherever a shape is stamped.
const single: Tile = 0x8000_0000_0000_0000
const staggered: Tile = 0x8000_0000_0800_0000
const square: Tile = 0x8800_0000_8800_0000

const lattices: List<Tile> = [
  single,
  staggered,
  square,
  0x8800_2200_8800_2200,  // close and staggered
  0xaa00_aa00_aa00_aa00,  // close and square
]

// The top left and bottom right quarters of a tile.
const checkers: Tile = 0xf0f0_f0f0_0f0f_0f0f

const gray: Tile = 0xaa55_aa55_aa55_aa55

const bricks: List<Tile> = [0xff80_8080_ff08_0808, 0xff88_ff22_ff88_ff22, 0x8040_2010_1824_4281]

// The patterns from lightest to darkest. None is a shifted copy of another, and there's at least
// one of every darkness from `lightest` to `darkest`.
pub const patterns: List<Pattern> = generate()

fn generate() -> List<Pattern> {
  var catalog = Catalog {}
  add_stripes(edit catalog)
  add_dots(edit catalog)
  add_weaves(edit catalog)
  add_halftones(edit catalog)
  catalog.patterns.sorted_by(pattern => darkness(pattern.tile))
}

type Catalog { patterns: List<Pattern> = [], canonical_tiles: Set<Tile> = Set() }

fn Catalog.add(edit self, new: Tile, family: Family) {
  if lightest <= darkness(new) <= darkest and @canonical_tiles.add(tile.canonical(new)) {
    @patterns.push(Pattern { tile: new, family })
  }
}

// Adds a tile in each position that it can be turned or flipped to, and the negative of each.
fn Catalog.add_variants(edit self, new: Tile, family: Family) {
  if looks_gray(new) { return }
  var turned = new
  for _ in 0..4 {
    for variant in [turned, tile.mirrored(turned)] {
      @add(variant, family)
      @add(~variant, family)
    }

    turned = rotated(turned)
  }
}

// When most dots differ from the next, the eye sees only gray. Such tiles would score as very
// different and yet look alike, so the catalog has just one.
fn looks_gray(fill: Tile) -> Bool {
  darkness(fill ^ shifted(fill, 1, 0)) + darkness(fill ^ shifted(fill, 0, 1)) > dot_count
}

fn add_stripes(edit catalog: Catalog) {
  for line in [level, diagonal, shallow, zigzag, small_zigzag, wave] {
    for rhythm in rhythms { catalog.add_variants(stripes(line, rhythm), :stripes) }
  }
}

fn add_dots(edit catalog: Catalog) {
  for shape in shapes {
    for lattice in lattices {
      dots = stamped(shape, lattice)
      do_overlap = darkness(dots) < darkness(shape) * darkness(lattice)
      if not do_overlap { catalog.add_variants(dots, :dots) }
    }
  }
}

fn add_weaves(edit catalog: Catalog) {
  for line in [level, diagonal] {
    for rhythm in rhythms {
      warp = stripes(line, rhythm)
      weft = rotated(warp)
      catalog.add_variants(warp | weft, :weave)                             // mesh
      catalog.add_variants(warp ^ weft, :weave)                             // checks
      catalog.add_variants((warp & checkers) | (weft & ~checkers), :weave)  // basket
    }
  }

  for wall in bricks { catalog.add_variants(wall, :weave) }
  catalog.add(gray, :weave)
}

// Grows round spots a dot at a time, which gives every darkness for a long order to step through.
fn add_halftones(edit catalog: Catalog) {
  var nearest_first = List.filled_by(dot_count, at => (Offset(at % side), Offset(at / side)))
  nearest_first.sort_by(((x, y)) => (4 * x - 13).pow(2) + (4 * y - 13).pow(2))
  for lattice in [staggered, single] {
    var spots: Tile = 0
    for (x, y) in nearest_first {
      each_dot(shifted(lattice, x, y), (right, down) => {
        spots |= shifted(single, right, down)
        catalog.add(spots, :dots)
      })
    }
  }
}

fn stripes(line: Tile, rhythm: u8) -> Tile {
  var all_lines: Tile = 0
  for down in 0..side {
    if (rhythm >> down) & 1 == 1 { all_lines |= shifted(line, 0, down) }
  }

  all_lines
}

fn stamped(shape: Tile, lattice: Tile) -> Tile {
  var all_shapes: Tile = 0
  each_dot(lattice, (x, y) => { all_shapes |= shifted(shape, x, y) })
  all_shapes
}

// Calls visit with the column and row of each dark dot.
fn each_dot(dots: Tile, visit: fn(Offset, Offset)) {
  var remaining = dots
  while remaining != 0 {
    at = dot_count - 1 - remaining.trailing_zeros()
    visit(at % side, at / side)
    remaining &= remaining - 1  // This clears the lowest bit that's set.
  }
}
