import ./plain

test "text looks the same wherever it's written" {
  (x, y) = (each(0..9), each(0, 3, 15))
  var bitmap = Bitmap(40, 24)
  write(edit bitmap, x, y, "Fy 7")
  rows = List.filled_by(height, down => {
    List
      .filled_by(24, right => if plain.bit(bitmap.row(y + down), x + right) { "#" } else { "." })
      .join("")
  })

  expect rows.join("\n") == """
    #####.............#####.
    #.....................#.
    #.....#...#..........#..
    ####..#...#.........#...
    #.....#...#........#....
    #......####........#....
    #.........#........#....
    .......###..............
    """
}

test "no two characters look alike" { expect Set.of(glyphs).size == 95 }

test "other characters are spelled as nearly as the font can" {
  expect spelling("São Tomé, 10–20%") == "Sao Tome, 10-20%"
  expect spelling("東京\n") == "???"
}

test "any text's spelling can be drawn" (text: Text) {
  spelled = spelling(text)
  var bitmap = Bitmap(spelled.size * advance, height)
  write(edit bitmap, 0, 0, spelled)
}

test "only a letter loses a mark without a sign of it" {
  for base in 0x20..0x7f {
    for mark in 0x300..0x370 {
      spelled = spelling("{char(base)}{char(mark)}")
      expect if u8(base).is_letter() { spelled == "{char(base)}" } else { spelled.ends_with("?") }
    }
  }
}

test "each character is drawn as itself, a plain letter or dash for one of those, or a question mark" {
  // No character after these has parts.
  for code in 0..0x30000 {
    c = Char.of(u32(code)) else continue
    spelled = spelling("{c}")
    expect spelled == unicode.nfc("{c}")
      or (unicode.is_letter(c) and spelled.size == 1 and unicode.nfd("{c}").starts_with(spelled))
      or ("‐‑‒–—―−".contains("{c}") and spelled == "-")
      or (spelled.size > 0 and spelled.bytes.all(byte => byte == '?'))
  }
}

fn char(code: Int) -> Char { Char.of(u32(code)) else panic("it isn't a surrogate") }
