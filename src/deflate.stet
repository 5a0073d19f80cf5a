// Compresses bytes with the fixed codes of RFC 1951.
//
// A general compressor has to search for repeats. A tiled picture repeats at a few known distances,
// so the caller names those, and nothing else is tried. At each place it takes the longest repeat,
// or the first of equals, and sends a literal if there's none.
//
// A byte that differs from the one at every distance is a seam: no repeat can cover it, so what's
// sent from there on doesn't depend on what was sent before. A stream can therefore be cut at seams
// into parts that are compressed apart, and they join up as just the bits of one pass.
import masks
import cpu/simd512
import ./codes {
  Bits, Code, Cursor, length_codes, literal_codes, max_distance, max_repeat, min_repeat,
}

const block_size = 64

// The fast loop sends up to this many literals and then a repeat, and reads whole blocks.
const max_literals = 6
const lookahead = 5 * block_size

// This many bytes are gathered before they're compressed.
const default_batch = 48 * 1024

type Distance = Int where 1 <= it <= max_distance

type Stage = seeking | sending | done

// Compresses the part of a stream that runs from the first seam at or after `from` to the first at
// or after `to`. The stream's two ends count as seams.
pub type Deflater {
  distances: List<Distance>,
  distance_codes: List<Code>,
  history: Size,  // the longest distance

  // These are places in the window, which slides along the stream.
  at: Int,        // what's before it has been sent, or isn't in this part
  searched: Int,  // from `to` up to here, there's no seam
  to: Int,

  stage: Stage,
  window: List<u8>,
  capacity: Size,
  out: Bits,
}

// It takes up to three distances, and ignores any that the format can't. The first byte that's
// added is at `start` in the stream, which has to be 0 or at least `history_size` before `from`.
pub fn Deflater.new(
  distances: [Int],
  start: Size,
  from: Size,
  to: Size,
  batch: Size = default_batch,
) -> Deflater {
  require distances.size <= 3, start == 0 or start <= from - history_size(distances), from <= to

  usable = distances.filter_map(distance => Distance.of(distance))
  history = history_size(distances)
  var window = List<u8>()
  capacity = history + lookahead + max(batch, 1)
  window.reserve(capacity)

  // This is usually enough. Memory that isn't touched costs nothing, but an outgrown buffer does.
  var out = Bits()
  out.bytes.reserve(min((to - from) / 16, 1 << 20) + 4096)
  Deflater {
    distances: usable,
    distance_codes: usable.map(distance => codes.distance_code(distance)),
    history,
    at: from - start,
    searched: to - start,
    to: to - start,
    stage: if from == to { :done } else if from == 0 { :sending } else { :seeking },
    window,
    capacity,
    out,
  }
}

pub fn history_size(distances: [Int]) -> Size {
  distances.filter_map(distance => Distance.of(distance)).max() else 0
}

// Whether it has reached the end of its part, and so needs no more bytes.
pub fn Deflater.is_done(self) -> Bool { @stage is :done }

pub fn Deflater.add(edit self, bytes: [u8]) {
  var rest = bytes
  while not rest.is_empty() and @stage is not :done {
    piece = rest.first_items(@capacity - @window.size)
    @window.extend(piece)
    rest = rest[piece.size..]
    if @window.size == @capacity or @window.size > @to { @compress() }
    if @window.size == @capacity { @slide() }
  }
}

// Unless it's done, all the rest of the stream has to have been added.
pub fn Deflater.finish(take self) -> Bits {
  @compress()
  if @stage is :sending { @send_plainly(@window.size, @window.size) }
  take @out
}

fn Deflater.compress(edit self) {
  if @stage is :seeking {
    limit = min(@to, @window.size)
    @at = @next_seam(@at, limit)
    if @at < limit { @stage = :sending } else if @at == @to { @stage = :done }
  }

  if @stage is not :sending { return }
  @searched = @next_seam(@searched, @window.size)
  end = min(@searched, @window.size)

  // Near the start of the stream, some distances reach back too far.
  @send_plainly(min(@history, end - lookahead), end)
  match @distances[..] {
    [a, b, c] => @send_quickly([a, b, c], end)
    [a, b] => @send_quickly([a, b], end)
    else => @send_plainly(end - lookahead, end)
  }

  if end < @window.size {
    @send_plainly(end, end)
    @stage = :done
  }
}

fn Deflater.slide(edit self) {
  dropped = min(@at, @window.size) - @history
  if dropped <= 0 { return }
  @window.remove_range(0, dropped)
  (@at, @searched, @to) = (@at - dropped, @searched - dropped, @to - dropped)
}

// Returns the first seam from one place up to the other, or else the later of the two.
simd fn Deflater.next_seam(self, from: Int, limit: Int) -> Int {
  var at = from
  while at < limit {
    if at >= @history and at + block_size <= limit {
      var seams = u64.max_value()
      for distance in @distances { seams &= ~equal_bytes(@window, at, distance) }
      at += seams.trailing_zeros()
      if seams != 0 { break }
    } else {
      if @distances.all(back => back > at or @window[at] != @window[at - back]) { break }
      at += 1
    }
  }

  at
}

inline fn equal_bytes(data: [u8], at: Size, distance: Distance) -> u64 {
  require distance <= at, at + block_size <= data.size

  masks.bitmask_x64(k => data[at + k] == data[at - distance + k])
}

// Sends what starts before `stop`, as if the stream ended at `end`.
fn Deflater.send_plainly(edit self, stop: Int, end: Size) {
  data = @window[..end]
  while @at < stop {
    var length = 0, best_distance = 0
    for distance in @distances {
      if distance > @at { continue }
      ahead = data[@at..].first_items(max_repeat)
      repeated = ahead.common_prefix(data[@at - distance..]).size
      if repeated > length { (length, best_distance) = (repeated, distance) }
    }

    if length >= min_repeat {
      @out.add(length_codes[length - min_repeat].then(codes.distance_code(best_distance)))
      @at += length
    } else {
      @out.add(literal_codes[data[@at]])
      @at += 1
    }
  }
}

// Sends what starts at least `lookahead` before the end.
fn Deflater.send_quickly<n>(edit self, distances: [Distance; n], end: Size) {
  while @history <= @at <= end - lookahead {
    @out.reserve(2048)
    data = @window[..end]
    @at = send_some(data, @at, distances, @distance_codes, edit @out.bytes, edit @out.cursor)
  }
}

// Goes on until the data or the room runs short, and returns where it got to. The number of
// literals and the length of a repeat can't be predicted, so it only branches on their rare values.
simd fn send_some<n>(
  data: [u8],
  from: Size,
  distances: [Distance; n],
  distance_codes: [Code],
  edit out: [u8],
  edit saved_cursor: Cursor,
) -> Size {
  require distances.all(distance => distance <= from), distance_codes.size == n

  simd512.enable()
  var at = from, cursor = saved_cursor
  while at + lookahead <= data.size and cursor.size + 16 <= out.size {
    var near = [u64(0); n], far = [u64(0); n], starts: u64 = 0
    for d in 0..n {
      near[d] = equal_bytes(data, at, distances[d])
      far[d] = equal_bytes(data, at + block_size, distances[d])
      starts |= near[d] & (near[d] >> 1) & (near[d] >> 2)
    }

    literal_count = (starts | (1 << max_literals)).trailing_zeros()
    put_literals(data[at..][..8], literal_count, edit out, edit cursor)
    if starts & ((2 << max_literals) - 1) == 0 {
      at += max_literals
      continue
    }

    // The best repeat has the highest rank: where it ends, and then how early its distance comes.
    var rank = 0
    for d in 0..n {
      // The far block counts only if the repeat reaches it.
      near_end = (~near[d] & (u64.max_value() <<% literal_count)).trailing_zeros()
      end = near_end + ((~far[d]).trailing_zeros() & -(near_end / block_size))
      rank = max(rank, 4 * end + 3 - d)
    }

    if rank >= 4 * 2 * block_size {
      rank = long_rank(data, at, literal_count, distances, near, far)
    }

    length = (rank >> 2) - literal_count
    put_repeat(length, distance_codes[~rank & 3], edit out, edit cursor)
    at += rank >> 2

    // A line that's like the one above is a row of the longest repeats.
    if length == max_repeat {
      while at + lookahead <= data.size
          and cursor.size + 16 <= out.size
          and is_longest_repeat(data, at, distances[0]) {
        put_repeat(max_repeat, distance_codes[0], edit out, edit cursor)
        at += max_repeat
      }
    }
  }

  saved_cursor = cursor
  at
}

// Ranks the repeats that fill the first two blocks.
inline fn long_rank<n>(
  data: [u8],
  at: Size,
  literal_count: Int,
  distances: [Distance; n],
  near: [u64; n],
  far: [u64; n],
) -> Int {
  var rank = 0
  for d in 0..n {
    if (~near[d] >> literal_count) | ~far[d] != 0 { continue }
    var rest = 0
    for block in reverse 2..5 {
      equal_count = (~equal_bytes(data, at + block_size * block, distances[d])).trailing_zeros()
      rest = equal_count + (rest & -(equal_count / block_size))
    }

    rank = max(rank, 4 * min(2 * block_size + rest, literal_count + max_repeat) + 3 - d)
  }

  rank
}

inline fn is_longest_repeat(data: [u8], at: Size, distance: Distance) -> Bool {
  (ahead, behind) = (data[at..][..max_repeat], data[at - distance..][..max_repeat])
  var unequal = [u8(0); block_size]
  for block in 0..4 {
    for k in 0..block_size {
      unequal[k] |= ahead[block_size * block + k] ^ behind[block_size * block + k]
    }
  }

  (masks.bitmask_x64(k => unequal[k] != 0) == 0) & (ahead.load_le16(256) == behind.load_le16(256))
}

inline fn put_repeat(length: Int, distance_code: Code, edit out: [u8], edit cursor: Cursor) {
  length_code = length_codes[length - min_repeat]
  bits = u64(length_code.bits) | (u64(distance_code.bits) <<% (length_code.count & 63))
  cursor.put(edit out, bits, length_code.count +% distance_code.count)
}

// Sends the first few of eight bytes, with no branch on how many.
inline fn put_literals(bytes: [u8], count: Int, edit out: [u8], edit cursor: Cursor) {
  require bytes.size == 8, 0 <= count <= max_literals

  var bits: u64 = 0
  for i in reverse 0..max_literals {
    code = literal_codes[bytes[i]]
    bits = (bits <<% (code.count & 63)) | code.bits
  }

  // A byte of 0x90 or more takes nine bits, and any other takes eight.
  word = bytes.load_le64(0) & ~(u64.max_value() <<% (8 * count))
  long_bytes = word & ((word & 0x7f7f_7f7f_7f7f) +% 0x7070_7070_7070) & 0x8080_8080_8080
  size = (8 * count + long_bytes.count_ones()) & 63
  cursor.put(edit out, bits & ~(u64.max_value() <<% size), u32(size))
}
