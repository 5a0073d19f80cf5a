import ./plain

test "text looks the same wherever it's written" {
  (x, y) = (each(0..9), each(0, 3, 15))
  var bitmap = Bitmap(40, 24)
  write(edit bitmap, x, y, "Fy 7")
  rows = List.filled_by(height, down => {
    List
      .filled_by(24, right => if plain.bit(bitmap.row(y + down), x + right) { "#" } else { "." })
      .join("")
  })

  expect rows.join("\n") == """
    #####.............#####.
    #.....................#.
    #.....#...#..........#..
    ####..#...#.........#...
    #.....#...#........#....
    #......####........#....
    #.........#........#....
    .......###..............
    """
}

test "no two characters look alike" { expect Set.of(glyphs).size == 95 }

test "other characters are spelled as nearly as the font can" {
  expect spelling("São Tomé, 10–20%") == "Sao Tome, 10-20%"
  expect spelling("東京\n") == "???"
}

test "any text's spelling can be drawn" (text: Text) {
  spelled = spelling(text)
  var bitmap = Bitmap(spelled.size * advance, height)
  write(edit bitmap, 0, 0, spelled)
}
