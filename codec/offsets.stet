// Finds where each brick's body is in the file.
//
// An offset for every brick would take more memory than the entries do. So only the first of each
// group is kept, and the rest are added up from the group's entries, in one vector.

import masks
import parallel
import ./brick { entry_size, offset_at, tag_at }
import ./rows { Row, lanes }

const group_size = lanes * entry_size

pub type Offsets { of_groups: List<Size> }

// Whether they're for these entries, whose bodies run from `start` to `end`.
pub spec fn Offsets.are_for(self, entries: [u8], start: Int, end: Int) -> Bool {
  entries.size % entry_size == 0
    and 0 <= start
    and start + offset_at(entries, entries.size / entry_size) == end
    and end <= 1 << 56
    and @of_groups.size == entries.size / group_size + 1
    and every n, offset in @of_groups { offset == start + offset_at(entries, lanes * n) }
}

pub spec fn Offsets.start(self) -> Int { @of_groups.first() else 0 }

// Returns none unless each entry is valid, and their bodies run exactly from `start` to `end`.
pub fn Offsets.find(entries: [u8], start: Size, end: Size) -> Offsets? {
  proved require entries.size % entry_size == 0
  claim never panics
  claim if result is some(found) {
    found.are_for(entries, start, end) and brick.are_valid_entries(entries)
  }

  // The last group is never full, so that there's also an offset for the end of the last body.
  sizes = parallel.filled_by(entries.size / group_size + 1, n => measure(entries, n))
  var of_groups = List<Size>.filled(sizes.size, 0), at = start
  for n, measured in sizes {
    invariant at == start + offset_at(entries, lanes * n)
    invariant every done in 0..n { of_groups[done] == start + offset_at(entries, lanes * done) }
    invariant every done in 0..lanes * n { brick.is_valid(tag_at(entries, done)) }

    size = try measured
    if size > end - at { return none }
    of_groups[n] = at
    at += size
  }

  proof nothing_follows(entries, lanes * of_groups.size)
  if at == end { Offsets { of_groups } } else { none }
}

proof fn nothing_follows(entries: [u8], n: Int) {
  require entries.size % entry_size == 0, n >= entries.size / entry_size
  claim offset_at(entries, n) == offset_at(entries, entries.size / entry_size)
}

// Returns the total size of a group's bodies, or none if one of its entries isn't valid.
simd fn measure(entries: [u8], number: Size) -> Size? {
  proved require entries.size % entry_size == 0 and number <= entries.size / group_size
  spec first = lanes * number
  claim never panics
  claim (result is not none)
    == every n in first..first + lanes { brick.is_valid(tag_at(entries, n)) }
  claim if result is some(size) {
    size == offset_at(entries, first + lanes) - offset_at(entries, first)
  }

  group = Group.read(entries, number)
  proof group_adds_up(group, entries, number, lanes)
  if masks.bitmask_x32(k => not brick.is_valid(group.tags[k])) != 0 { return none }
  group.size_of_first(lanes)
}

pub inline fn Offsets.of_body(self, number: Size, entries: [u8]) -> Size {
  spec count = entries.size / entry_size
  proved require @are_for(entries, @start(), @start() + offset_at(entries, count))
    and number <= count
  claim never panics
  claim result == @start() + offset_at(entries, number)

  group = Group.read(entries, number / lanes)
  proof group_adds_up(group, entries, number / lanes, number % lanes)
  @of_groups[number / lanes] + group.size_of_first(number % lanes)
}

// Asks for the memory that `of_body` will read.
pub inline fn Offsets.prefetch(self, number: Int, entries: [u8]) {
  @of_groups.prefetch(number / lanes)
  for at in [0, group_size / 2, group_size - 1] {
    entries.prefetch(number / lanes * group_size + at)
  }
}

// The first byte of each entry, and the number that follows it.
type Group { tags: Row, values: Row }

spec fn Group.is_in(self, entries: [u8], number: Int) -> Bool {
  every k in 0..lanes {
    @tags[k] == tag_at(entries, lanes * number + k)
      and @values[k] == brick.value_at(entries, lanes * number + k)
  }
}

spec fn Group.total(self, count: Int) -> Int {
  decreases count

  if 0 < count <= lanes {
    @total(count - 1) + brick.body_size(@tags[count - 1], @values[count - 1])
  } else {
    0
  }
}

proof fn group_adds_up(group: Group, entries: [u8], number: Int, count: Int) {
  require group.is_in(entries, number), 0 <= number, 0 <= count <= lanes
  claim group.total(count)
    == offset_at(entries, lanes * number + count) - offset_at(entries, lanes * number)
  decreases count

  if count > 0 { group_adds_up(group, entries, number, count - 1) }
}

// Past the last entry, a group has uniform bricks.
inline fn Group.read(entries: [u8], number: Size) -> Group {
  proved require entries.size % entry_size == 0 and number <= entries.size / group_size
  claim never panics
  claim result.is_in(entries, number)

  rest = entries[number * group_size..]
  if rest.size >= group_size { return Group.of(rest[..group_size]) }
  var padded = [u8(0); group_size]
  padded[..rest.size].copy_from(rest)
  Group.of(padded)
}

inline fn Group.of(entries: [u8]) -> Group {
  require entries.size == group_size
  claim result.is_in(entries, 0)

  var group = Group { tags: [0; lanes], values: [0; lanes] }
  for k in 0..lanes { group.tags[k] = entries[entry_size * k] }
  for k in 0..lanes { group.values[k] = entries.load_le16(entry_size * k + 1) }
  group
}

// Returns the total size of its first bodies.
inline fn Group.size_of_first(self, count: Int) -> Size {
  require 0 <= count <= lanes
  claim result == @total(count)

  var sizes: Row = [0; lanes]
  for k in 0..lanes { sizes[k] = brick.body_size(@tags[k], @values[k]) }

  var total = u32(0)
  for k in 0..lanes {
    invariant total == @total(min(k, count)) and total <= 65535 * k

    total += if u16(k) < u16(count) { u32(sizes[k]) } else { 0 }
  }

  total
}
