// Compresses bytes as a zlib stream (RFC 1950 and 1951), with the format's fixed codes.
//
// A general compressor has to search for repeats. A tiled picture repeats at a few known distances,
// so the caller names those, and nothing else is tried.

const min_repeat = 3
const max_repeat = 258
const max_distance = 32_768
const end_of_block = 256

pub fn zlib(data: [u8], distances: [Int]) -> List<u8> {
  require distances.all(distance => distance > 0)

  var out = BitWriter { bytes: [0x78, 0x01] }
  out.put(0b011, 3)  // This is the last block, and it has the fixed codes.
  var at = 0
  while at < data.size {
    var length = 0, best_distance = 0
    for distance in distances {
      if distance > min(at, max_distance) or length == max_repeat { continue }
      repeated = repeat_length(data, at, distance)
      if repeated > length { (length, best_distance) = (repeated, distance) }
    }

    if length >= min_repeat {
      out.put_repeat(length, best_distance)
      at += length
    } else {
      out.put_symbol(data[at])
      at += 1
    }
  }

  out.put_symbol(end_of_block)
  out.put(0, 7)  // This pushes out the last partial byte.
  out.bytes.put_be32(adler32(data))
  out.bytes
}

inline fn repeat_length(data: [u8], at: Int, distance: Int) -> Int {
  limit = min(max_repeat, data.size - at)
  var length = 0
  while length + 8 <= limit {
    unequal = data.load_le64(at + length) ^ data.load_le64(at + length - distance)
    if unequal != 0 { return length + unequal.trailing_zeros() / 8 }
    length += 8
  }

  while length < limit and data[at + length] == data[at + length - distance] { length += 1 }
  length
}

// Bits fill each byte from its low end.
type BitWriter { bytes: List<u8>, pending: Int = 0, pending_count: Int = 0 }

fn BitWriter.put(edit self, bits: Int, count: Int) {
  @pending |= bits << @pending_count
  @pending_count += count
  while @pending_count >= 8 {
    @bytes.push(u8.wrap(@pending))
    @pending >>= 8
    @pending_count -= 8
  }
}

// Unlike a number, a code is sent with its highest bit first.
fn BitWriter.put_code(edit self, code: Int, count: Int) {
  @put(u16(code).reverse_bits() >> (16 - count), count)
}

fn BitWriter.put_symbol(edit self, symbol: Int) {
  match symbol {
    0..=143 => @put_code(0x30 + symbol, 8)
    144..=255 => @put_code(0x190 + symbol - 144, 9)
    256..=279 => @put_code(symbol - 256, 7)
    else => @put_code(0xc0 + symbol - 280, 8)
  }
}

// A length or a distance is sent like a float: a code has its size and its top few bits, and the
// rest of its bits follow.
fn BitWriter.put_repeat(edit self, length: Int, distance: Int) {
  if length == max_repeat {
    @put_symbol(285)
  } else {
    (top, rest, rest_count) = split_bits(length - min_repeat, 3)
    @put_symbol(257 + 4 * rest_count + top)
    @put(rest, rest_count)
  }

  (top, rest, rest_count) = split_bits(distance - 1, 2)
  @put_code(2 * rest_count + top, 5)
  @put(rest, rest_count)
}

// Returns a number's top bits, the rest of them, and how many bits the rest has.
fn split_bits(number: Int, top_count: Int) -> (Int, Int, Int) {
  rest_count = max(u64(number).bit_width() - top_count, 0)
  (number >> rest_count, number & ((1 << rest_count) - 1), rest_count)
}

fn adler32(data: [u8]) -> u32 {
  modulus = 65_521
  var sum = 1, sum_of_sums = 0
  for chunk in data.chunks(1 << 16) {
    for byte in chunk {
      sum += byte
      sum_of_sums += sum
    }

    (sum, sum_of_sums) = (sum % modulus, sum_of_sums % modulus)
  }

  u32((sum_of_sums << 16) | sum)
}
