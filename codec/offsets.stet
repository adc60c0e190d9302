// Finds where each brick's body is in the file.
//
// An offset for every brick would take more memory than the entries do. So only the first of each
// group is kept, and the rest are added up from the group's entries, in one vector.

import masks
import ./brick { entry_size }
import ./rows { Row, lanes }

const group_size = lanes * entry_size

pub type Offsets { of_groups: List<Size> }

// Returns none unless each entry is valid, and their bodies run exactly from `start` to `end`.
pub fn Offsets.find(entries: [u8], start: Size, end: Size) -> Offsets? {
  // The last group is never full, so that there's also an offset for the end of the last body.
  var of_groups = List<Size>.filled(entries.size / group_size + 1, 0)
  of_groups.parallel_chunks(
    4096,
    (first, edit sizes) => measure(entries, first, edit sizes),
  ) catch BadEntry {} {
    return none
  }

  var at = start
  for edit offset in of_groups {
    size = offset
    if size > end - at { return none }
    offset = at
    at += size
  }

  if at == end { Offsets { of_groups } } else { none }
}

data BadEntry {}

// Finds the total size of the bodies in each of some groups.
simd fn measure(entries: [u8], first: Size, edit sizes: [Size]) fails BadEntry {
  for n in 0..sizes.size {
    group = Group.read(entries, first + n)
    if masks.bitmask_x32(k => not brick.is_valid(group.tags[k])) != 0 { fail BadEntry {} }
    sizes[n] = group.size_of_first(lanes)
  }
}

// `entries` has to be what the offsets were found from.
pub inline fn Offsets.of_body(self, number: Size, entries: [u8]) -> Size {
  @of_groups[number / lanes] + Group.read(entries, number / lanes).size_of_first(number % lanes)
}

// Asks for the memory that `of_body` will read.
pub inline fn Offsets.prefetch(self, number: Size, entries: [u8]) {
  @of_groups.prefetch(number / lanes)
  for at in [0, group_size / 2, group_size - 1] {
    entries.prefetch(number / lanes * group_size + at)
  }
}

// The first byte of each entry, and the number that follows it.
type Group { tags: Row, values: Row }

// Past the last entry, a group has uniform bricks.
inline fn Group.read(entries: [u8], number: Size) -> Group {
  rest = entries[number * group_size..]
  if rest.size >= group_size { return Group.of(rest[..group_size]) }
  var padded = [u8(0); group_size]
  padded[..rest.size].copy_from(rest)
  Group.of(padded)
}

inline fn Group.of(entries: [u8]) -> Group {
  require entries.size == group_size

  var group = Group { tags: [0; lanes], values: [0; lanes] }
  for k in 0..lanes { group.tags[k] = entries[entry_size * k] }
  for k in 0..lanes { group.values[k] = entries.load_le16(entry_size * k + 1) }
  group
}

// Returns the total size of its first bodies.
inline fn Group.size_of_first(self, count: Int) -> Size {
  require 0 <= count <= lanes

  var sizes: Row = [0; lanes]
  for k in 0..lanes { sizes[k] = brick.body_size(@tags[k], @values[k]) }

  var total = u32(0)
  for k in 0..lanes {
    total += if u16(k) < u16(count) { u32(sizes[k]) } else { 0 }
  }

  total
}
