// Why skipping repeated text, and finding a spelling in the cache, lose nothing.
part of scanner

// Each spelling's number is its position.
spec fn are_numbered(numbers: Map<List<u8>, u32>) -> Bool {
  every at, entry in numbers.entry_list() { entry.value == at }
}

spec fn Cached.is_right(self, spellings: [List<u8>]) -> Bool {
  @packed.size < 0 or (@number < spellings.size and @packed.spells(spellings[@number]))
}

spec fn Packed.spells(self, bytes: [u8]) -> Bool {
  @size == bytes.size <= 16 and every at, byte in bytes {
    byte == if at < 8 { byte_of(@head, at) } else { byte_of(@tail, at - 8) }
  }
}

proof fn packed_has_bytes(text: [u8], size: Size, packed: Packed) {
  require size <= 16 <= text.size, packed.size == size
  require packed.head == text.load_le64(0) & low_bytes[min(size, 8)]
  require packed.tail == text.load_le64(8) & low_bytes[max(size - 8, 0)]
  claim packed.spells(text[..size])

  loaded_word_has_bytes(text, 0)
  loaded_word_has_bytes(text, 8)
  mask_keeps_low_bytes(text.load_le64(0), min(size, 8))
  mask_keeps_low_bytes(text.load_le64(8), max(size - 8, 0))
}

proof fn mask_keeps_low_bytes(word: u64, count: Int) {
  require 0 <= count <= 8
  claim every at in 0..count { byte_of(word & low_bytes[count], at) == byte_of(word, at) } by {
    cases count
  }
}

// Whether the first few bytes come again, one period later.
spec fn repeats(text: [u8], period: Int, length: Int) -> Bool {
  period >= 0
    and (length == 0 or 0 < length <= text.size - period)
    and every at in 0..length { text[at] == text[at + period] }
}

proof fn low_zeros_are_equal_bytes(text: [u8], one: Size, other: Size) {
  require one + 8 <= text.size, other + 8 <= text.size

  spec count = (text.load_le64(one) ^ text.load_le64(other)).trailing_zeros() / 8
  claim every at in one..one + count { text[at] == text[at - one + other] }

  loaded_word_has_bytes(text, one)
  loaded_word_has_bytes(text, other)
  (first, second) = (text.load_le64(one), text.load_le64(other))
  prove every k in 0..8 {
    k >= (first ^ second).trailing_zeros() / 8 or byte_of(first, k) == byte_of(second, k)
  } by bits
}

// The text starts with a cell of this size, which ends at a comma or at the end.
proof fn whole_periods_repeat(text: [u8], size: Int, length: Int, count: Int) {
  spec period = size + 1

  require 0 <= size, size == text.size or text.get(size) == ','
  require repeats(text, period, length), 1 <= count <= 1 + length / period
  decreases count

  claim count * period <= text.size + 1
  claim (text + [','])[..count * period] == repeated(text[..size] + [','], count)
  claim (text + [','])[(count - 1) * period..count * period] == text[..size] + [',']

  if count > 1 { whole_periods_repeat(text, size, length, count - 1) }
}

proof fn more_spellings_write_the_same(row: [Run], few: [List<u8>], many: [List<u8>]) {
  require few.is_prefix_of(many), every run in row { run.cell < few.size }
  claim written(row, many) == written(row, few)

  if row.size > 0 {
    more_spellings_write_the_same(row[..row.size - 1], few, many)
  }
}
