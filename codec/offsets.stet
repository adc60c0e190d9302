// Finds where each brick's body is in the file.
//
// An offset for every brick would take more memory than the entries do. So the entries are taken in
// stretches that fill one vector. Only a stretch's first offset is kept, and the rest are added up.

import masks
import parallel
import ./brick { entry_size, offset_at, tag_at }
import ./rows { Row, lanes }

// The number of bytes in a stretch's entries.
const stretch_size = lanes * entry_size

pub type Offsets { of_stretches: List<Size> }

// Whether they're for these entries, whose bodies run from `start` to `end`.
pub spec fn Offsets.are_for(self, entries: [u8], start: Int, end: Int) -> Bool {
  entries.size % entry_size == 0
    and 0 <= start
    and start + offset_at(entries, entries.size / entry_size) == end
    and end <= 1 << 56
    and @of_stretches.size == entries.size / stretch_size + 1
    and every n, offset in @of_stretches { offset == start + offset_at(entries, lanes * n) }
}

pub spec fn Offsets.start(self) -> Int { @of_stretches.first() else 0 }

// Returns none unless each entry is valid, and their bodies run exactly from `start` to `end`.
pub fn Offsets.find(entries: [u8], start: Size, end: Size) -> Offsets? {
  proved require entries.size % entry_size == 0
  claim never panics
  claim if result is some(found) {
    found.are_for(entries, start, end) and brick.are_valid_entries(entries)
  }

  // The last stretch is never full, so that there's also an offset for the end of the last body.
  sizes = parallel.filled_by(entries.size / stretch_size + 1, n => measure(entries, n))
  var of_stretches = List<Size>.filled(sizes.size, 0), at = start
  for n, measured in sizes {
    invariant at == start + offset_at(entries, lanes * n)
    invariant every done in 0..n {
      of_stretches[done] == start + offset_at(entries, lanes * done)
    }

    invariant every done in 0..lanes * n { brick.is_valid(tag_at(entries, done)) }

    size = try measured
    if size > end - at { return none }
    of_stretches[n] = at
    at += size
  }

  proof nothing_follows(entries, lanes * of_stretches.size)
  if at == end { Offsets { of_stretches } } else { none }
}

proof fn nothing_follows(entries: [u8], n: Int) {
  require entries.size % entry_size == 0, n >= entries.size / entry_size
  claim offset_at(entries, n) == offset_at(entries, entries.size / entry_size)
}

// Returns the total size of a stretch's bodies, or none if one of its entries isn't valid.
simd fn measure(entries: [u8], number: Size) -> Size? {
  proved require entries.size % entry_size == 0 and number <= entries.size / stretch_size
  spec first = lanes * number
  claim never panics
  claim (result is not none)
    == every n in first..first + lanes { brick.is_valid(tag_at(entries, n)) }
  claim if result is some(size) {
    size == offset_at(entries, first + lanes) - offset_at(entries, first)
  }

  stretch = Stretch.read(entries, number)
  proof stretch_adds_up(stretch, entries, number, lanes)
  if masks.bitmask_x32(k => not brick.is_valid(stretch.tags[k])) != 0 { return none }
  stretch.size_of_first(lanes)
}

pub inline fn Offsets.of_body(self, number: Size, entries: [u8]) -> Size {
  spec count = entries.size / entry_size
  proved require @are_for(entries, @start(), @start() + offset_at(entries, count))
    and number <= count
  claim never panics
  claim result == @start() + offset_at(entries, number)

  stretch = Stretch.read(entries, number / lanes)
  proof stretch_adds_up(stretch, entries, number / lanes, number % lanes)
  @of_stretches[number / lanes] + stretch.size_of_first(number % lanes)
}

// Asks for the memory that `of_body` will read.
pub inline fn Offsets.prefetch(self, number: Int, entries: [u8]) {
  @of_stretches.prefetch(number / lanes)
  for at in [0, stretch_size / 2, stretch_size - 1] {
    entries.prefetch(number / lanes * stretch_size + at)
  }
}

// The first byte of each entry, and the number that follows it.
type Stretch { tags: Row, values: Row }

spec fn Stretch.is_in(self, entries: [u8], number: Int) -> Bool {
  every k in 0..lanes {
    @tags[k] == tag_at(entries, lanes * number + k)
      and @values[k] == brick.value_at(entries, lanes * number + k)
  }
}

spec fn Stretch.total(self, count: Int) -> Int {
  decreases count

  if 0 < count <= lanes {
    @total(count - 1) + brick.body_size(@tags[count - 1], @values[count - 1])
  } else {
    0
  }
}

proof fn stretch_adds_up(stretch: Stretch, entries: [u8], number: Int, count: Int) {
  require stretch.is_in(entries, number), 0 <= number, 0 <= count <= lanes
  claim stretch.total(count)
    == offset_at(entries, lanes * number + count) - offset_at(entries, lanes * number)
  decreases count

  if count > 0 { stretch_adds_up(stretch, entries, number, count - 1) }
}

// Past the last entry, a stretch has uniform bricks.
inline fn Stretch.read(entries: [u8], number: Size) -> Stretch {
  proved require entries.size % entry_size == 0 and number <= entries.size / stretch_size
  claim never panics
  claim result.is_in(entries, number)

  rest = entries[number * stretch_size..]
  if rest.size >= stretch_size { return Stretch.of(rest[..stretch_size]) }
  var padded = [u8(0); stretch_size]
  padded[..rest.size].copy_from(rest)
  Stretch.of(padded)
}

inline fn Stretch.of(entries: [u8]) -> Stretch {
  require entries.size == stretch_size
  claim result.is_in(entries, 0)

  var stretch = Stretch { tags: [0; lanes], values: [0; lanes] }
  for k in 0..lanes { stretch.tags[k] = entries[entry_size * k] }
  for k in 0..lanes { stretch.values[k] = entries.load_le16(entry_size * k + 1) }
  stretch
}

// Returns the total size of its first bodies.
inline fn Stretch.size_of_first(self, count: Int) -> Size {
  require 0 <= count <= lanes
  claim result == @total(count)

  var sizes: Row = [0; lanes]
  for k in 0..lanes { sizes[k] = brick.body_size(@tags[k], @values[k]) }

  var total = u32(0)
  for k in 0..lanes {
    invariant total == @total(min(k, count)) and total <= 65535 * k

    total += if u16(k) < u16(count) { u32(sizes[k]) } else { 0 }
  }

  total
}
