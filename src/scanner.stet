// Splits lines of CSV into runs of cells that are spelled alike, without visiting each cell.
//
// It checks nothing, and doesn't know about a line break inside quotes. But a mistake, or such a
// break, always leaves some spelling that isn't a valid cell by itself, so the caller checks those.
part proofs/scanner

import masks
import ./runs { Run, end_of, is_rising }
import ./spelling { without_marks }

const cache_bits = 9
const block_size = 64

// A spelling of up to 16 bytes, padded with zeros.
type Packed { head: u64 = 0, tail: u64 = 0, size: Int = -1 }
type Cached { packed: Packed = Packed {}, number: u32 = 0 }

// A run's cell is the number of its spelling.
pub data Scan { spellings: List<List<u8>>, rows: List<List<Run>> }

pub spec fn Scan.has_rising_rows(self) -> Bool {
  every row in @rows { is_rising(row) }
}

pub type Scanner {
  numbers: Map<List<u8>, u32> = Map(),
  cache: [Cached; 1 << cache_bits] = [Cached {}; 1 << cache_bits],
  rows: List<List<Run>> = [],
  row: List<Run> = [],
}
  claim every row in @rows { is_rising(row) }
  claim are_numbered(@numbers)
  claim every cached in @cache { cached.is_right(@numbers.keys()) }

// Writes a row's cells out again, with a comma after each.
spec fn written(row: [Run], spellings: [List<u8>]) -> [u8] {
  last = row.last() else return []
  earlier = row[..row.size - 1]
  written(earlier, spellings)
    + repeated(spelling_at(spellings, last.cell) + [','], last.end - end_of(earlier))
}

spec fn spelling_at(spellings: [List<u8>], number: Int) -> [u8] {
  if 0 <= number < spellings.size { spellings[number] } else { [] }
}

spec fn repeated(bytes: [u8], count: Int) -> [u8] {
  if count <= 0 { [] } else { repeated(bytes, count - 1) + bytes }
}

pub fn Scanner.new() -> Scanner { Scanner {} }

pub fn Scanner.finish(take self) -> Scan {
  claim result.has_rising_rows()

  Scan { spellings: @numbers.keys(), rows: take @rows }
}

pub fn scan(lines: [u8]) -> Scan {
  var scanner = Scanner()
  scanner.add(lines)
  scanner.finish()
}

// The text has to be whole lines, though the file's last may have no ending.
pub simd fn Scanner.add(edit self, lines: [u8]) {
  var at = 0
  while at < lines.size {
    ending = at + lines[at..].find_or_end('\n')
    has_return = at < ending < lines.size and lines[ending - 1] == '\r'
    line = without_marks(lines[at..ending - Int(has_return)])
    if not line.is_empty() { @add_row(line) }
    at = ending + 1
  }
}

inline fn Scanner.add_row(edit self, line: [u8]) {
  // The new row's cells spell just this line, and earlier rows keep their spellings.
  claim @rows.size == old @rows.size + 1 and (old @rows).is_prefix_of(@rows)
  claim written(@rows[@rows.size - 1], @numbers.keys()) == line + [',']
  claim (old @numbers).keys().is_prefix_of(@numbers.keys())

  @row.clear()
  var at = 0, width = 0
  while at <= line.size {
    invariant end_of(@row) == width and if at == 0 { @row.is_empty() } else { is_rising(@row) }
    invariant 0 <= at <= line.size + 1 and written(@row, @numbers.keys()) == (line + [','])[..at]

    rest = line[at..]
    size = cell_size(rest)
    spec before = @numbers.keys()
    number = @number_of(rest, size)
    proof more_spellings_write_the_same(@row, before, @numbers.keys())

    // Cells that are spelled alike make text that repeats, with its commas.
    period = size + 1
    count = 1 + repeat_length(rest, period) / period
    proof whole_periods_repeat(rest, size, repeat_length(rest, period), count)
    width += count
    @row.push(Run { end: u32(width), cell: number })
    at += count * period
  }

  @rows.push(copy @row[..])
}

// A cell ends at the first comma that isn't inside quotes.
inline fn cell_size(text: [u8]) -> Size {
  claim result == text.size or text.get(result) == ','

  if text.size >= 32 and text[0] != '"' {
    commas = masks.bitmask_x32(k => text[k] == ',')
    if commas != 0 { return commas.trailing_zeros() }
  }

  var is_quoted = false
  for at, byte in text {
    if byte == ',' and not is_quoted { return at }
    if byte == '"' { is_quoted = not is_quoted }
  }

  text.size
}

// Counts the bytes from `period` on that are the same as the one that far before them.
inline fn repeat_length(text: [u8], period: Size) -> Size {
  claim repeats(text, period, result)

  var length: Size = 0
  while length + period + 2 * block_size <= text.size {
    near = unequal_bytes(text, length, period)
    far = unequal_bytes(text, length + block_size, period)
    if near | far != 0 {
      return length + near.trailing_zeros() + Int(near == 0) * far.trailing_zeros()
    }

    length += 2 * block_size
  }

  while length + period + 8 <= text.size {
    invariant repeats(text, period, length)

    unequal = text.load_le64(length) ^ text.load_le64(length + period)
    proof low_zeros_are_equal_bytes(text, length, length + period)
    if unequal != 0 { return length + unequal.trailing_zeros() / 8 }
    length += 8
  }

  while length + period < text.size and text[length] == text[length + period] { length += 1 }
  length
}

inline fn unequal_bytes(text: [u8], at: Size, period: Size) -> u64 {
  require at + period + block_size <= text.size
  claim every k in at..at + result.trailing_zeros() { text[k] == text[k + period] }

  masks.bitmask_x64(k => text[at + k] != text[at + period + k])
}

// Numbers the spelling that's the first `size` bytes of the text.
inline fn Scanner.number_of(edit self, text: [u8], size: Size) -> u32 {
  claim result < @numbers.size and @numbers.keys()[result] == text[..size]
  claim (old @numbers).keys().is_prefix_of(@numbers.keys())

  if size > 16 or text.size < 16 { return @look_up(text[..size]) }
  packed = Packed {
    head: text.load_le64(0) & low_bytes[min(size, 8)],
    tail: text.load_le64(8) & low_bytes[max(size - 8, 0)],
    size,
  }

  proof packed_has_bytes(text, size, packed)
  slot = ((packed.head ^ packed.tail.rotate_left(29)) *% 0x9e37_79b9_7f4a_7c15) >> (64 - cache_bits)
  if @cache[slot].packed != packed {
    @cache[slot] = Cached { packed, number: @look_up(text[..size]) }
  }

  @cache[slot].number
}

const low_bytes: [u64; 9] = [
  0, 0xff, 0xffff, 0xff_ffff, 0xffff_ffff, 0xff_ffff_ffff, 0xffff_ffff_ffff, 0xff_ffff_ffff_ffff,
  0xffff_ffff_ffff_ffff,
]

fn Scanner.look_up(edit self, spelling: [u8]) -> u32 {
  claim result < @numbers.size and @numbers.keys()[result] == spelling
  claim (old @numbers).keys().is_prefix_of(@numbers.keys())

  unused = u32(@numbers.size)
  @numbers.get_or_insert(spelling, unused)
}
