import ./plain

type Column = Int where 0 <= it <= 35
type Row = Int where 0 <= it <= 11
data Fill { xs: (Column, Column), ys: (Row, Row), tile: Tile }

fn Fill.area(self) -> Rectangle {
  (x, y) = (min(@xs.0, @xs.1), min(@ys.0, @ys.1))
  Rectangle { x, y, width: max(@xs.0, @xs.1) - x, height: max(@ys.0, @ys.1) - y }
}

test "each dot comes from the last fill that covered it" (fills: List<Fill>) {
  var bitmap = Bitmap(35, 11)
  for fill in fills { bitmap.fill(fill.area(), fill.tile) }
  for y in 0..11 {
    for x in 0..35 {
      last = fills.last_where(fill => {
        area = fill.area()
        area.x <= x < area.x + area.width and area.y <= y < area.y + area.height
      })

      expect plain.bit(bitmap.row(y), x) == plain.dot(last?.tile else white, x, y)
    }
  }
}
