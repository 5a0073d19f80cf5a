import random
import ./adler { Sums }
import ./inflate { unzlib }
import ./plain_png

// Compresses the data in parts of one size, adding `piece_size` bytes at a time.
fn zlib(
  data: [u8],
  distances: [Int],
  part_size: Int = 1 << 20,
  piece_size: Int = 1000,
  batch: Size = default_batch,
) -> List<u8> {
  var out = Bits()
  out.add_bytes([0x78, 0x01])
  out.add(Code { bits: 0b011, count: 3 })
  for part in 0..data.size.ceil_div(part_size) {
    from = part * part_size
    start = max(from - history_size(distances), 0)
    var deflater = Deflater(distances, start, from, min(from + part_size, data.size), batch)
    for piece in data[start..].chunks(piece_size) { deflater.add(piece) }
    bits = deflater.finish()
    out.add_bytes(bits.whole_bytes())
    out.add(bits.partial_byte())
  }

  out.add(codes.end_of_block)
  out.add(Code { count: 7 })
  concat([out.whole_bytes(), Sums.of(data).checksum().be_bytes()])
}

test "in parts of any size, it sends just what the plain version does" (seed: u16) {
  var rng = random.new(seed), data = List<u8>()
  distances = List.filled_by(min(rng.below(7), 3), _ => 1 + rng.below(1 << rng.below(10)))
  while data.size < 5000 {
    back = rng.choice(distances) else 1
    for _ in 0..rng.below(1 << rng.below(11)) { data.push(data.get(data.size - back) else 0) }
    for _ in 0..rng.below(1 << rng.below(5)) { data.push(u8(rng.below(1 << rng.below(9)))) }
  }

  [part_size, piece_size, batch] =
    List.filled_by(3, _ => 1 + rng.below(8 << rng.below(11)))[..] else panic("there are three")
  expect zlib(data, distances, part_size + 20, piece_size, batch) == plain_png.zlib(data, distances)
}

test "the smallest streams are the ones that zlib writes" {
  expect zlib([], [1]) == [0x78, 0x01, 0x03, 0x00, 0, 0, 0, 1]
  expect zlib("a", [1]) == [0x78, 0x01, 0x4b, 0x04, 0x00, 0, 0x62, 0, 0x62]
}

test "runs of any bytes read back" (runs: List<(u8, u8)>, distances: List<u8>) {
  data = runs.flat_map(((byte, count)) => List.filled(count, byte))
  expect unzlib(zlib(data, distances.first_items(3).map(distance => Int(distance) + 1))) == data
}

test "a repeat of each length reads back" {
  for size in 0..600 {
    data = List.filled(size, u8(0xff))
    expect unzlib(zlib(data, [1])) == data
  }
}

test "a repeat is used at each size of distance, up to the format's limit" {
  var rng = random.new(1)
  for power in 1..=15 {
    for distance in [(1 << power) - 1, 1 << power, (1 << power) + 1, 3 << power] {
      noise = rng.bytes(distance)
      data = List.filled_by(distance + 1000, i => noise[i % distance])
      stream = zlib(data, [distance])
      expect unzlib(stream) == data
      expect (stream.size < zlib(data, []).size - 500) == (distance <= 32_768)
    }
  }
}
