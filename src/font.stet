// A small font for the legend's captions. It has the printable ASCII characters, each as a tile.
import unicode
import ./bitmap { Bitmap, Rectangle }
import ./tile { Tile, side }

// The distance from one character to the next, which includes a blank column.
pub const advance = 6
pub const height = side

// The sheet has bands of 16 characters, each a heading and then eight rows of dots.
const sheet: [u8] = embed "font.txt"
const glyphs: List<Tile> = read_sheet(sheet)

fn read_sheet(text: [u8]) -> List<Tile> {
  lines = text.split('\n').list()
  List.filled_by(95, i => {
    var glyph: Tile = 0
    for y in 0..side {
      for x in 0..advance - 1 {
        is_dark = lines[i / 16 * (side + 1) + 1 + y][i % 16 * advance + x] == '#'
        if is_dark { glyph |= u64(1) << (63 - side * y - x) }
      }
    }

    glyph
  })
}

// Returns the nearest text that the font can draw. Its letters have no accents, and it has a
// question mark for each other character that the font lacks.
pub fn spelling(text: Str) -> Text {
  var spelled = ""
  for c in unicode.nfc(text).chars {
    match c {
      ' '..='~' => spelled.push_char(c)
      '\u{300}'..='\u{36f}' if spelled.bytes.last() is some(last) and last.is_letter() => {}
      '\u{2010}'..='\u{2015}' | '\u{2212}' => spelled.push('-')
      else => {
        // A mark on anything but a letter changes its meaning, as the stroke in ≠ does.
        base = unicode.nfd("{c}")[0]
        spelled.push(if base.is_letter() { base } else { '?' })
      }
    }
  }

  spelled
}

// Whether a dot is dark, this far right and down from the corner of some text.
pub spec fn is_inked(text: Str, x: Int, y: Int) -> Bool {
  0 <= x < text.size * advance
    and glyphs.get(text[x / advance] - ' ') is some(glyph)
    and tile.is_dark(glyph, x % advance, y)
}

// Whether `count` characters have been drawn, and nothing else has changed.
pub spec fn has_text(
  bitmap: Bitmap,
  before: Bitmap,
  left: Int,
  top: Int,
  text: Str,
  count: Int,
) -> Bool {
  every y in 0..bitmap.height {
    every x in 0..bitmap.width {
      bitmap.is_dark(x, y)
        == if left <= x < left + count * advance and top <= y < top + height {
          is_inked(text, x - left, y - top)
        } else {
          before.is_dark(x, y)
        }
    }
  }
}

// The text has to come from `spelling`. It's drawn on white, with its top left corner at x and y.
pub fn write(edit bitmap: Bitmap, x: Size, y: Size, text: Str) {
  claim bitmap.width == old bitmap.width and bitmap.height == old bitmap.height
  claim has_text(bitmap, old bitmap, x, y, text, text.size)

  for i, byte in text.bytes {
    invariant has_text(bitmap, old bitmap, x, y, text, i)

    left = x + i * advance

    // A fill is laid from the bitmap's corner, so the glyph is shifted to where this box will cut
    // it.
    glyph = tile.shifted(glyphs[byte - ' '], left % side, y % side)
    bitmap.fill(Rectangle { x: left, y, width: advance, height }, glyph)
  }
}
