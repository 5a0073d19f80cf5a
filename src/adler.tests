import random

fn plain_checksum(bytes: [u8]) -> Int {
  var low = 1, high = 0
  for byte in bytes {
    low = (low + byte) % 65_521
    high = (high + low) % 65_521
  }

  65_536 * high + low
}

expect Sums.of("Wikipedia").checksum() == 0x11e6_0398

test "two pieces join up as the whole" (size: u16, cut: u16) {
  var rng = random.new(size)
  bytes = rng.bytes(size)
  at = min(cut, size)
  expect Sums.of(bytes[..at]).then(Sums.of(bytes[at..])).checksum() == plain_checksum(bytes)
}

test "the largest bytes don't overflow a lane" {
  bytes = List.filled(each(511, 512, 8191, 8192, 8193, 200_000), u8(0xff))
  expect Sums.of(bytes).checksum() == plain_checksum(bytes)
}
