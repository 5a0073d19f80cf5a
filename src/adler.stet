// The Adler-32 checksum of RFC 1950, in a form that can be worked out in pieces and joined.

const modulus = 65_521
const lane_count = 32

// A lane's sum of sums fits in 16 bits for this many bytes.
const rows_at_once = 16
const block_size = lane_count * rows_at_once

type Residue = Int where 0 <= it < modulus

// `weighted` counts each byte once for itself and once for each that follows it.
pub type Sums { size: Residue = 0, plain: Residue = 0, weighted: Residue = 0 }

pub fn Sums.new() -> Sums { Sums {} }

pub fn Sums.then(self, later: Sums) -> Sums {
  Sums {
    size: (@size + later.size) % modulus,
    plain: (@plain + later.plain) % modulus,
    weighted: (@weighted + @plain * later.size + later.weighted) % modulus,
  }
}

pub fn Sums.checksum(self) -> u32 {
  u32((((@size + @weighted) % modulus) << 16) | ((1 + @plain) % modulus))
}

pub fn Sums.of(bytes: [u8]) -> Sums {
  var sums = Sums {}
  for piece in bytes.chunks(16 * block_size) { sums = sums.then(sums_of_piece(piece)) }
  sums
}

// Each lane sums every 32nd byte, and the piece is short enough that no lane overflows. It's summed
// as if zeros came first, to fill out a whole block, since they'd add nothing.
simd fn sums_of_piece(piece: [u8]) -> Sums {
  require piece.size <= 16 * block_size

  var plain = [u32(0); lane_count], weighted = [u32(0); lane_count]
  var first = [u8(0); block_size]
  odd_size = piece.size % block_size
  first[block_size - odd_size..].copy_from(piece[..odd_size])
  add_block(first, edit plain, edit weighted)
  for at in odd_size..piece.size by block_size {
    add_block(piece[at..][..block_size], edit plain, edit weighted)
  }

  var plain_total: u32 = 0, weighted_total: u32 = 0, excess: u32 = 0
  for k in 0..lane_count {
    plain_total +%= plain[k]
    weighted_total +%= weighted[k]
    excess +%= u32(k) *% plain[k]
  }

  Sums {
    size: piece.size,
    plain: plain_total % modulus,
    weighted: (lane_count * Int(weighted_total) - excess) % modulus,
  }
}

inline fn add_block(block: [u8], edit plain: [u32; lane_count], edit weighted: [u32; lane_count]) {
  require block.size == block_size

  var sums = [u16(0); lane_count], sums_of_sums = [u16(0); lane_count]
  for row in 0..rows_at_once {
    for k in 0..lane_count {
      sums[k] +%= u16(block[lane_count * row + k])
      sums_of_sums[k] +%= sums[k]
    }
  }

  for k in 0..lane_count {
    weighted[k] +%= rows_at_once *% plain[k] +% u32(sums_of_sums[k])
    plain[k] +%= u32(sums[k])
  }
}
