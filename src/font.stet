// A small font for the legend's captions. It has the printable ASCII characters, each as a tile.
import unicode
import ./bitmap { Bitmap, Rectangle }
import ./tile { Tile, side }

// The distance from one character to the next, which includes a blank column.
pub const advance = 6
pub const height = side

// The sheet has bands of 16 characters, each a heading and then eight rows of dots.
const sheet: [u8] = embed "font.txt"
const glyphs: List<Tile> = read_sheet(sheet)

fn read_sheet(text: [u8]) -> List<Tile> {
  lines = text.split('\n').list()
  List.filled_by(95, i => {
    var glyph: Tile = 0
    for y in 0..side {
      for x in 0..advance - 1 {
        is_dark = lines[i / 16 * (side + 1) + 1 + y][i % 16 * advance + x] == '#'
        if is_dark { glyph |= u64(1) << (63 - side * y - x) }
      }
    }

    glyph
  })
}

// Returns the nearest text that the font can draw. It has no accents, and a question mark for each
// other character that the font lacks.
pub fn spelling(text: Str) -> Text {
  var spelled = ""
  for c in unicode.nfd(text).chars {
    match c {
      ' '..='~' => spelled.push_char(c)
      '\u{300}'..='\u{36f}' => {}
      '\u{2010}'..='\u{2015}' | '\u{2212}' => spelled.push('-')
      else => spelled.push('?')
    }
  }

  spelled
}

// The text has to come from `spelling`. It's drawn on white, with its top left corner at x and y.
pub fn write(edit bitmap: Bitmap, x: Size, y: Size, text: Str) {
  for i, byte in text.bytes {
    left = x + i * advance

    // A fill is laid from the bitmap's corner, so the glyph is shifted to where this box will cut
    // it.
    glyph = tile.shifted(glyphs[byte - ' '], left % side, y % side)
    bitmap.fill(Rectangle { x: left, y, width: advance, height }, glyph)
  }
}
