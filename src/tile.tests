import ./plain

const top_line: Tile = 0xff00_0000_0000_0000
const left_line: Tile = 0x8080_8080_8080_8080

test "a line moves and turns as it would on paper" {
  expect shifted(top_line, 3, 1) == 0x00ff_0000_0000_0000
  expect shifted(left_line, 7, 2) == 0x0101_0101_0101_0101
  expect shifted(0x01, 1, 1) == 0x8000_0000_0000_0000
  expect rotated(left_line) == top_line
  expect mirrored(left_line) == rotated(top_line)
}

test "the masks agree with moving each dot" (tile: Tile, right: Offset, down: Offset) {
  expect shifted(tile, right, down) == plain.tile_of((x, y) => plain.dot(tile, x - right, y - down))
  expect rotated(tile) == plain.tile_of((x, y) => plain.dot(tile, y, 7 - x))
  expect mirrored(tile) == plain.tile_of((x, y) => plain.dot(tile, 7 - x, y))
  expect darkness(tile) == plain.darkness(tile)
}

test "every shift of a tile is a copy of it, with the same canonical form" (
  tile: Tile,
  right: Offset,
  down: Offset,
) {
  moved = shifted(tile, right, down)
  expect is_shifted_copy(tile, moved) and is_shifted_copy(moved, tile)
  expect canonical(moved) == canonical(tile)
  expect is_shifted_copy(tile, canonical(tile))
}

test "a turned line isn't a shifted copy" { expect not is_shifted_copy(top_line, left_line) }
