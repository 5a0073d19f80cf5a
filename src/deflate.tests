import random
import ./inflate { unzlib }

test "the smallest streams are the ones that zlib writes" {
  expect zlib([], [1]) == [0x78, 0x01, 0x03, 0x00, 0, 0, 0, 1]
  expect zlib("a", [1]) == [0x78, 0x01, 0x4b, 0x04, 0x00, 0, 0x62, 0, 0x62]
}

test "runs of any bytes read back" (runs: List<(u8, u8)>, distances: List<u8>) {
  data = runs.flat_map(((byte, count)) => List.filled(count, byte))
  expect unzlib(zlib(data, distances.map(distance => Int(distance) + 1))) == data
}

test "a repeat of each length reads back" {
  for size in 0..600 {
    data = List.filled(size, u8(0xff))
    expect unzlib(zlib(data, [1])) == data
  }
}

test "a repeat is used at each size of distance, up to the format's limit" {
  var rng = random.new(1)
  for power in 1..=15 {
    for distance in [(1 << power) - 1, 1 << power, (1 << power) + 1, 3 << power] {
      noise = rng.bytes(distance)
      data = List.filled_by(distance + 1000, i => noise[i % distance])
      stream = zlib(data, [distance])
      expect unzlib(stream) == data
      expect (stream.size < zlib(data, []).size - 500) == (distance <= 32_768)
    }
  }
}
