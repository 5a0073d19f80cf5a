// How a label is spelled in a grid, a key or an order, and what doesn't count as part of it.
import unicode
import ./chart { Category }
import ./runs { Cell, background }

// Spaces around a label don't count, and nor does the way that its accents were typed.
pub fn label_of(text: Str) -> Text { unicode.nfc(unicode.trim(text)) }

pub fn is_background(label: Str) -> Bool { label == "" or label == "." }

pub fn find_label(labels: [Text], text: Str) -> Category? {
  claim (result is not none) == labels.has(label_of(text))
  claim if result is some(category) { labels.get(category) == label_of(text) }

  labels.find(label_of(text)).map(at => Category(at))
}

// A label that hasn't been seen before gets the next category.
pub fn cell_for(text: Str, edit categories: Map<Text, Category>) -> Cell {
  label = label_of(text)
  unused = Category(categories.size)
  if is_background(label) { background } else { categories.get_or_insert(label, unused) + 1 }
}

pub const byte_order_mark = "\u{feff}"

// Exports that were joined leave a mark at the start of a row, and an empty one leaves another.
pub inline fn without_marks(row: [u8]) -> [u8] {
  var at: Size = 0
  while row[at..].starts_with(byte_order_mark) { at += byte_order_mark.size }
  row[at..]
}
