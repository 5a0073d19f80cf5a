// A plain reader of a zlib stream with one block of fixed codes, written from RFC 1951's tables.

const length_bases: List<Int> = [
  3, 4, 5, 6, 7, 8, 9, 10, 11, 13, 15, 17, 19, 23, 27, 31, 35, 43, 51, 59, 67, 83, 99, 115, 131,
  163, 195, 227, 258,
]

const distance_bases: List<Int> = [
  1, 2, 3, 4, 5, 7, 9, 13, 17, 25, 33, 49, 65, 97, 129, 193, 257, 385, 513, 769, 1025, 1537, 2049,
  3073, 4097, 6145, 8193, 12_289, 16_385, 24_577,
]

type Bits { bytes: [u8], at: Int }

fn Bits.number(edit self, count: Int) -> Int {
  var number = 0
  for i in 0..count {
    number += ((Int(@bytes[@at / 8]) >> (@at % 8)) & 1) << i
    @at += 1
  }

  number
}

fn Bits.code(edit self, count: Int) -> Int {
  var code = 0
  for _ in 0..count { code = 2 * code + @number(1) }
  code
}

fn Bits.symbol(edit self) -> Int {
  seven = @code(7)
  if seven < 24 { return 256 + seven }
  eight = 2 * seven + @code(1)
  if eight < 192 { return eight - 48 }
  if eight < 200 { return 280 + eight - 192 }
  144 + 2 * eight + @code(1) - 400
}

pub fn unzlib(stream: [u8]) -> List<u8> {
  var bits = Bits { bytes: stream, at: 16 }, data = List<u8>()
  expect stream[0] == 0x78 and stream.load_be16(0) % 31 == 0
  expect bits.number(1) == 1 and bits.number(2) == 1
  loop {
    symbol = bits.symbol()
    if symbol == 256 { break }
    if symbol < 256 {
      data.push(u8(symbol))
      continue
    }

    extra_bits = if 265 <= symbol < 285 { (symbol - 261) / 4 } else { 0 }
    length = length_bases[symbol - 257] + bits.number(extra_bits)
    code = bits.code(5)
    distance = distance_bases[code] + bits.number(max(code / 2 - 1, 0))
    for _ in 0..length { data.push(data[data.size - distance]) }
  }

  var low = 1, high = 0
  for byte in data {
    low = (low + byte) % 65_521
    high = (high + low) % 65_521
  }

  expect stream[bits.at.ceil_div(8)..] == u32(65_536 * high + low).be_bytes()
  data
}
