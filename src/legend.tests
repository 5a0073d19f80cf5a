import ./catalog
import ./order { Step }

fn entries_for(labels: [Text], steps: [Step], chart_height: Size) -> List<Entry> {
  patterns = catalog.patterns[..labels.size].reversed()
  palette = Palette.checked(patterns, steps) else panic("the steps lead darker")
  lay_out(labels, palette, 80, 16, chart_height)
}

test "ordered labels come first, and one that can't be spelled has its number" {
  entries = entries_for(["東", "high", "西", "low"], [Step { lighter: 3, darker: 1 }], 100)
  expect entries.map(entry => entry.caption) == ["low", "high", "? (#3)", "? (#4)"]
  expect entries.map(entry => entry.category) == [3, 1, 0, 2]
}

test "each label has one entry, and nothing overlaps" (labels: List<Text>, chart_height: u8) {
  entries = entries_for(labels, [], chart_height)
  expect entries.map(entry => Int(entry.category)) == List.filled_by(labels.size, i => i)
  areas = entries.flat_map(entry => [entry.swatch.grown(1), entry.caption_area])
  for i, one in areas {
    for other in areas[..i] {
      expect one.x >= other.right()
        or other.x >= one.right()
        or one.y >= other.bottom()
        or other.y >= one.bottom()
    }
  }
}

test "a caption doesn't say the opposite of its label" {
  expect entries_for(["=0", "≠0"], [], 100).map(entry => entry.caption) == ["=0", "?0 (#2)"]
}
