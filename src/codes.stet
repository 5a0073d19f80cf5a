// The fixed codes of RFC 1951, and a writer for them. Bits fill each byte from its low end.
import cpu/simd512

pub const min_repeat = 3
pub const max_repeat = 258
pub const max_distance = 32_768

// Some bits, of which the lowest is sent first.
pub data Code { bits: u32 = 0, count: u32 = 0 }

pub const literal_codes: [Code; 256] = codes_by(symbol_code)
pub const end_of_block: Code = symbol_code(256)

// By the length of the repeat, less the least there can be.
pub const length_codes: [Code; 256] = codes_by(length_code)

fn codes_by(code_for: fn(Int) -> Code) -> [Code; 256] {
  var codes = [Code {}; 256]
  for i in 0..256 { codes[i] = code_for(i) }
  codes
}

// Unlike a number, a code is sent with its highest bit first.
fn highest_first(code: Int, count: u32) -> Code {
  Code { bits: u16(code).reverse_bits() >> (16 - count), count }
}

fn symbol_code(symbol: Int) -> Code {
  match symbol {
    0..=143 => highest_first(0x30 + symbol, 8)
    144..=255 => highest_first(0x190 + symbol - 144, 9)
    256..=279 => highest_first(symbol - 256, 7)
    else => highest_first(0xc0 + symbol - 280, 8)
  }
}

// A length or a distance is sent like a float: a code has its size and its top few bits, and the
// rest of its bits follow.
fn length_code(above_least: Int) -> Code {
  if above_least == max_repeat - min_repeat { return symbol_code(285) }
  (top, rest) = split_bits(above_least, 3)
  symbol_code(257 + 4 * Int(rest.count) + top).then(rest)
}

pub fn distance_code(distance: Int) -> Code {
  require 1 <= distance <= max_distance

  (top, rest) = split_bits(distance - 1, 2)
  highest_first(2 * Int(rest.count) + top, 5).then(rest)
}

// Returns a number's top bits, and the rest of them.
fn split_bits(number: Int, top_count: Int) -> (Int, Code) {
  count = max(u64(number).bit_width() - top_count, 0)
  (number >> count, Code { bits: u32(number & ((1 << count) - 1)), count: u32(count) })
}

pub fn Code.then(self, next: Code) -> Code {
  Code { bits: @bits | (next.bits << @count), count: @count + next.count }
}

// Where the next bit goes. The bytes are kept apart, so that a loop can hold this in registers.
pub type Cursor { pub readonly size: Size = 0, pending: u64 = 0, pending_count: u32 = 0 }

// The most bits that can be put at once.
pub const max_put = 56

pub fn Cursor.new() -> Cursor { Cursor {} }

// It needs room for eight bytes after `size`. The last partial byte is stored there too.
pub inline fn Cursor.put(edit self, edit bytes: [u8], bits: u64, count: u32) {
  all_bits = @pending | (bits <<% (@pending_count & 7))
  all_count = @pending_count +% count
  bytes.store_le64(@size, all_bits)
  @size += all_count >> 3
  @pending = all_bits >> (all_count & max_put)
  @pending_count = all_count & 7
}

pub type Bits { pub bytes: List<u8> = [], pub cursor: Cursor = Cursor {} }

pub fn Bits.new() -> Bits { Bits {} }

// Makes room to put this many more bytes.
pub fn Bits.reserve(edit self, size: Size) {
  needed = @cursor.size + size + 8
  if needed > @bytes.size { @bytes.grow_to(needed, 0) }
}

pub fn Bits.add(edit self, code: Code) {
  @reserve(4)
  @cursor.put(edit @bytes, code.bits, code.count)
}

pub fn Bits.whole_bytes(self) -> [u8] { @bytes[..@cursor.size] }

// Forgets the whole bytes, and keeps the few bits after them.
pub fn Bits.drop_whole_bytes(edit self) { @cursor.size = 0 }

// Adds the bits of whole bytes, wherever in a byte the last ones ended.
pub simd fn Bits.add_bytes(edit self, more: [u8]) {
  simd512.enable()
  last = more.last() else return
  @reserve(more.size)
  shift = Int(@cursor.pending_count & 7)
  edit out = @bytes[@cursor.size..][..more.size]
  out[0] = u8.wrap(@cursor.pending) | (more[0] <<% shift)
  for i in 1..more.size {
    out[i] = (more[i] <<% shift) | (more[i - 1] >> 1 >> (7 - shift))
  }

  @cursor.size += more.size
  @cursor.pending = last >> 1 >> (7 - shift)
}

// The bits that come after the whole bytes.
pub fn Bits.partial_byte(self) -> Code {
  Code { bits: u32(@cursor.pending), count: @cursor.pending_count }
}
