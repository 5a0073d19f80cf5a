// Compresses bytes with the fixed codes of RFC 1951.
//
// A general compressor has to search for repeats. A tiled picture repeats at a few known distances,
// so the caller names those, and nothing else is tried. At each place it takes the longest repeat,
// or the first of equals, and sends a literal if there's none.
//
// A byte that differs from the one at every distance is a seam: no repeat can cover it, so what's
// sent from there on doesn't depend on what was sent before. A stream can therefore be cut at seams
// into parts that are compressed apart, and they join up as just the bits of one pass.
import arrays
import masks
import ./codes {
  Bits, Code, Cursor, length_codes, literal_codes, max_distance, max_repeat, min_repeat,
}

const block_size = 64

// The fast loop sends up to this many literals and then a repeat, and reads whole blocks.
const max_literals = 5
const lookahead = max_literals + max_repeat + block_size

// The bytes that are gathered before they're compressed. More would leave the fastest cache.
const default_batch = 24 * 1024

type Distance = Int where 1 <= it <= max_distance

type Stage = seeking | sending | done

// Compresses the part of a stream that runs from the first seam at or after `from` to the first at
// or after `to`. The stream's two ends count as seams.
pub type Deflater {
  distances: List<Distance>,
  history: Size,  // the longest distance

  // These are places in the window, which slides along the stream.
  at: Int,        // what's before it has been sent, or isn't in this part
  searched: Int,  // from `to` up to here, there's no seam
  to: Int,

  stage: Stage,
  window: List<u8>,
  capacity: Size,
  out: Bits,
}

// It takes up to three distances, and ignores any that the format can't. The first byte that's
// added is at `start` in the stream, which has to be 0 or at least `history_size` before `from`.
pub fn Deflater.new(
  distances: [Int],
  start: Size,
  from: Size,
  to: Size,
  batch: Size = default_batch,
) -> Deflater {
  require distances.size <= 3, start == 0 or start <= from - history_size(distances), from <= to

  history = history_size(distances)
  var window = List<u8>()
  capacity = history + lookahead + max(batch, 1)
  window.reserve(capacity)
  Deflater {
    distances: distances.filter_map(distance => Distance.of(distance)),
    history,
    at: from - start,
    searched: to - start,
    to: to - start,
    stage: if from == to { :done } else if from == 0 { :sending } else { :seeking },
    window,
    capacity,
    out: Bits(),
  }
}

pub fn history_size(distances: [Int]) -> Size {
  distances.filter_map(distance => Distance.of(distance)).max() else 0
}

// Whether it has reached the end of its part, and so needs no more bytes.
pub fn Deflater.is_done(self) -> Bool { @stage is :done }

pub fn Deflater.add(edit self, bytes: [u8]) {
  var rest = bytes
  while not rest.is_empty() and @stage is not :done {
    piece = rest.first_items(@capacity - @window.size)
    @window.extend(piece)
    rest = rest[piece.size..]
    if @window.size == @capacity or @window.size > @to { @compress() }
    if @window.size == @capacity { @slide() }
  }
}

// Unless it's done, all the rest of the stream has to have been added.
pub fn Deflater.finish(take self) -> Bits {
  @compress()
  if @stage is :sending { @send_plainly(@window.size, @window.size) }
  take @out
}

fn Deflater.compress(edit self) {
  if @stage is :seeking {
    limit = min(@to, @window.size)
    @at = @next_seam(@at, limit)
    if @at < limit { @stage = :sending } else if @at == @to { @stage = :done }
  }

  if @stage is not :sending { return }
  @searched = @next_seam(@searched, @window.size)
  end = min(@searched, @window.size)

  // Near the start of the stream, some distances reach back too far.
  @send_plainly(min(@history, end - lookahead), end)
  match @distances[..] {
    [a, b, c] => @send_quickly([a, b, c], end)
    [a, b] => @send_quickly([a, b], end)
    else => @send_plainly(end - lookahead, end)
  }

  if end < @window.size {
    @send_plainly(end, end)
    @stage = :done
  }
}

fn Deflater.slide(edit self) {
  dropped = min(@at, @window.size) - @history
  if dropped <= 0 { return }
  @window.remove_range(0, dropped)
  (@at, @searched, @to) = (@at - dropped, @searched - dropped, @to - dropped)
}

// Returns the first seam from one place up to the other, or else the later of the two.
simd fn Deflater.next_seam(self, from: Int, limit: Int) -> Int {
  var at = from
  while at < limit {
    if at >= @history and at + block_size <= limit {
      var seams = u64.max_value()
      for distance in @distances { seams &= ~equal_bytes(@window, at, distance) }
      at += seams.trailing_zeros()
      if seams != 0 { break }
    } else {
      if @distances.all(back => back > at or @window[at] != @window[at - back]) { break }
      at += 1
    }
  }

  at
}

inline fn equal_bytes(data: [u8], at: Size, distance: Distance) -> u64 {
  require distance <= at, at + block_size <= data.size

  masks.bitmask_x64(k => data[at + k] == data[at - distance + k])
}

// Sends what starts before `stop`, as if the stream ended at `end`.
fn Deflater.send_plainly(edit self, stop: Int, end: Size) {
  data = @window[..end]
  while @at < stop {
    var length = 0, best_distance = 0
    for distance in @distances {
      if distance > @at { continue }
      ahead = data[@at..].first_items(max_repeat)
      repeated = ahead.common_prefix(data[@at - distance..]).size
      if repeated > length { (length, best_distance) = (repeated, distance) }
    }

    if length >= min_repeat {
      @out.add(length_codes[length - min_repeat].then(codes.distance_code(best_distance)))
      @at += length
    } else {
      @out.add(literal_codes[data[@at]])
      @at += 1
    }
  }
}

// Sends what starts at least `lookahead` before the end.
fn Deflater.send_quickly<n>(edit self, distances: [Distance; n], end: Size) {
  while @history <= @at <= end - lookahead {
    @out.reserve(2048)
    @at = send_some(@window[..end], @at, distances, edit @out.bytes, edit @out.cursor)
  }
}

// Goes on until the data or the room runs short, and returns where it got to.
simd fn send_some<n>(
  data: [u8],
  from: Size,
  distances: [Distance; n],
  edit out: [u8],
  edit saved_cursor: Cursor,
) -> Size {
  require distances.all(distance => distance <= from)

  distance_codes = arrays.map(distances, distance => codes.distance_code(distance))
  var at = from, cursor = saved_cursor
  while at + lookahead <= data.size and cursor.size + 16 <= out.size {
    var equal = [u64(0); n], starts: u64 = 0
    for d in 0..n {
      equal[d] = equal_bytes(data, at, distances[d])
      starts |= equal[d] & (equal[d] >> 1) & (equal[d] >> 2)
    }

    literal_count = (starts | (1 << max_literals)).trailing_zeros()
    if literal_count > 0 {
      put_literals(data.load_le64(at), literal_count, edit out, edit cursor)
      if (starts >> literal_count) & 1 == 0 {
        at += literal_count
        continue
      }
    }

    // The best repeat has the highest rank, which is its length and then how early its distance is.
    var rank = 0
    for d in 0..n {
      var length = (~(equal[d] >> literal_count)).trailing_zeros()
      if length + literal_count == block_size {
        length = min(length + equal_run(data, at + block_size, distances[d]), max_repeat)
      }

      rank = max(rank, 4 * length + 3 - d)
      if length == max_repeat { break }
    }

    (length_code, distance_code) =
      (length_codes[rank / 4 - min_repeat], distance_codes[3 - rank % 4])
    bits = u64(length_code.bits) | (u64(distance_code.bits) <<% (length_code.count & 63))
    cursor.put(edit out, bits, length_code.count +% distance_code.count)
    at += literal_count + rank / 4
  }

  saved_cursor = cursor
  at
}

// Counts the equal bytes in up to four blocks, which is enough to finish the longest repeat.
inline fn equal_run(data: [u8], at: Size, distance: Distance) -> Int {
  for block in 0..4 {
    unequal = ~equal_bytes(data, at + block_size * block, distance)
    if unequal != 0 { return block_size * block + unequal.trailing_zeros() }
  }

  4 * block_size
}

// Sends the first few bytes of a word, with no branch on how many.
inline fn put_literals(word: u64, count: Int, edit out: [u8], edit cursor: Cursor) {
  var bits: u64 = 0, sizes: u64 = 0, size: u8 = 0
  for i in 0..max_literals {
    code = literal_codes[u8.wrap(word >> (8 * i))]
    bits |= u64(code.bits) <<% (size & 63)
    size +%= code.count
    sizes |= u64(size) << (8 * i + 8)
  }

  wanted = u8.wrap(sizes >> (8 * count))
  cursor.put(edit out, bits & ((u64(1) <<% (wanted & 63)) -% 1), wanted)
}
