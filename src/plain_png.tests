// The PNG writer and its compressor in their plain forms, for tests to compare the real ones with.
// They hold the whole picture, and work through it from start to end.
import crc
import ./bitmap { Bitmap }
import ./png { Scale }

const signature: [u8; 8] = [0x89, 'P', 'N', 'G', '\r', '\n', 0x1a, '\n']

// Each dot becomes a square of `zoom` pixels on a side.
pub fn encode(bitmap: Bitmap, zoom: Scale, chunk_size: Int) -> List<u8> {
  var header = List<u8>()
  header.put_be32(u32(bitmap.width * zoom))
  header.put_be32(u32(bitmap.height * zoom))
  header.extend([1, 0, 0, 0, 0])  // one bit of gray, and no interlacing

  // The pixels repeat one line up, one tile up and one tile to the left.
  line_size = 1 + (bitmap.width * zoom).ceil_div(8)
  stream = zlib(scan_lines(bitmap, zoom, line_size), [line_size, 8 * zoom * line_size, zoom])

  var file = copy signature[..]
  add_chunk(edit file, "IHDR", header)
  for piece in stream.chunks(chunk_size) { add_chunk(edit file, "IDAT", piece) }
  add_chunk(edit file, "IEND", [])
  file
}

fn scan_lines(bitmap: Bitmap, zoom: Scale, line_size: Size) -> List<u8> {
  var lines = List<u8>(), line = List<u8>()
  pixels_for = List.filled_by(256, dots => pixels(u8(dots), zoom))
  for y in 0..bitmap.height {
    line.clear()
    line.push(0)  // The line isn't filtered.
    for dots in bitmap.row(y) { line.extend(pixels_for[dots]) }
    for _ in 0..zoom { lines.extend(line[..line_size]) }
  }

  lines
}

// Widens eight dots to `zoom` bytes, and flips them, since a set bit is white in a PNG.
fn pixels(dots: u8, zoom: Scale) -> List<u8> {
  var bytes = List.filled(zoom, u8(0))
  for x in 0..8 * zoom {
    if dots & (u8(0x80) >> (x / zoom)) == 0 { bytes[x / 8] |= u8(0x80) >> (x % 8) }
  }

  bytes
}

fn add_chunk(edit file: List<u8>, kind: Str, contents: [u8]) {
  file.put_be32(u32(contents.size))
  start = file.size
  file.extend(kind)
  file.extend(contents)
  file.put_be32(crc.crc32(0, file[start..]))
}

const min_repeat = 3
const max_repeat = 258
const max_distance = 32_768
const end_of_block = 256

pub fn zlib(data: [u8], distances: [Int]) -> List<u8> {
  require distances.all(distance => distance > 0)

  var out = BitWriter { bytes: [0x78, 0x01] }
  out.put(0b011, 3)  // This is the last block, and it has the fixed codes.
  var at = 0
  while at < data.size {
    var length = 0, best_distance = 0
    for distance in distances {
      if distance > min(at, max_distance) or length == max_repeat { continue }
      repeated = repeat_length(data, at, distance)
      if repeated > length { (length, best_distance) = (repeated, distance) }
    }

    if length >= min_repeat {
      out.put_repeat(length, best_distance)
      at += length
    } else {
      out.put_symbol(data[at])
      at += 1
    }
  }

  out.put_symbol(end_of_block)
  out.put(0, 7)  // This pushes out the last partial byte.
  out.bytes.put_be32(adler32(data))
  out.bytes
}

fn repeat_length(data: [u8], at: Int, distance: Int) -> Int {
  limit = min(max_repeat, data.size - at)
  var length = 0
  while length + 8 <= limit {
    unequal = data.load_le64(at + length) ^ data.load_le64(at + length - distance)
    if unequal != 0 { return length + unequal.trailing_zeros() / 8 }
    length += 8
  }

  while length < limit and data[at + length] == data[at + length - distance] { length += 1 }
  length
}

// Bits fill each byte from its low end.
type BitWriter { bytes: List<u8>, pending: Int = 0, pending_count: Int = 0 }

fn BitWriter.put(edit self, bits: Int, count: Int) {
  @pending |= bits << @pending_count
  @pending_count += count
  while @pending_count >= 8 {
    @bytes.push(u8.wrap(@pending))
    @pending >>= 8
    @pending_count -= 8
  }
}

// Unlike a number, a code is sent with its highest bit first.
fn BitWriter.put_code(edit self, code: Int, count: Int) {
  @put(u16(code).reverse_bits() >> (16 - count), count)
}

fn BitWriter.put_symbol(edit self, symbol: Int) {
  match symbol {
    0..=143 => @put_code(0x30 + symbol, 8)
    144..=255 => @put_code(0x190 + symbol - 144, 9)
    256..=279 => @put_code(symbol - 256, 7)
    else => @put_code(0xc0 + symbol - 280, 8)
  }
}

// A length or a distance is sent like a float: a code has its size and its top few bits, and the
// rest of its bits follow.
fn BitWriter.put_repeat(edit self, length: Int, distance: Int) {
  if length == max_repeat {
    @put_symbol(285)
  } else {
    (top, rest, rest_count) = split_bits(length - min_repeat, 3)
    @put_symbol(257 + 4 * rest_count + top)
    @put(rest, rest_count)
  }

  (top, rest, rest_count) = split_bits(distance - 1, 2)
  @put_code(2 * rest_count + top, 5)
  @put(rest, rest_count)
}

// Returns a number's top bits, the rest of them, and how many bits the rest has.
fn split_bits(number: Int, top_count: Int) -> (Int, Int, Int) {
  rest_count = max(u64(number).bit_width() - top_count, 0)
  (number >> rest_count, number & ((1 << rest_count) - 1), rest_count)
}

fn adler32(data: [u8]) -> u32 {
  modulus = 65_521
  var sum = 1, sum_of_sums = 0
  for chunk in data.chunks(1 << 16) {
    for byte in chunk {
      sum += byte
      sum_of_sums += sum
    }

    (sum, sum_of_sums) = (sum % modulus, sum_of_sums % modulus)
  }

  u32((sum_of_sums << 16) | sum)
}
