// Why a strip has the entries of its own bricks, and ranges that hold exactly their bodies.

part of index

// The position of each byte that's in some ranges.
spec fn addresses(ranges: [Range]) -> [Int] {
  last = ranges.last() else return []
  addresses(ranges[..ranges.size - 1]) + range_list(last.at, last.at + last.size)
}

spec fn are_before(ranges: [Range], end: Int) -> Bool {
  every range in ranges { range.at + range.size <= end }
}

// The position of each byte in the bodies of `count` bricks, whose numbers are `step` apart.
spec fn Index.addresses(self, first: Int, step: Int, count: Int) -> [Int] {
  decreases count

  if count <= 0 { return [] }
  last = first + (count - 1) * step
  @addresses(first, step, count - 1) + range_list(@position(last), @position(last + 1))
}

// Whether some entries start with those of the same bricks.
spec fn Index.are_entries(self, entries: [u8], first: Int, step: Int, count: Int) -> Bool {
  every n in 0..count {
    tag_at(entries, n) == tag_at(@entries, first + n * step)
      and value_at(entries, n) == value_at(@entries, first + n * step)
  }
}

spec fn Index.is_strip(self, strip: Strip, first: Int, step: Int, count: Int) -> Bool {
  strip.first == first
    and strip.number_step == step
    and strip.entries.size == count * entry_size
    and @are_entries(strip.entries, first, step, count)
    and addresses(strip.ranges) == @addresses(first, step, count)
    and are_before(strip.ranges, @end())
}

// The number of a brick, given its place in a stack's columns, rows and sheets of bricks.
spec fn number_in(scan: Shape, axis: Axis, column: Int, row: Int, sheet: Int) -> Int {
  (x, y, z) = match axis {
    :x => (sheet, column, row)
    :y => (column, sheet, row)
    :z => (column, row, sheet)
  }

  (z * scan.in_column() + y) * scan.in_row() + x
}

spec fn number_step(scan: Shape, stack: Stack) -> Int {
  if stack.axis == :x { scan.in_row() } else { 1 }
}

// The number of the first brick in a stack's nth strip.
spec fn first_number(scan: Shape, stack: Stack, n: Int) -> Int {
  in_sheet = max(stack.rows.brick_count(), 1)
  (row, sheet) =
    (stack.rows.first_brick() + n % in_sheet, stack.slices.first_brick() + n / in_sheet)
  number_in(scan, stack.axis, stack.columns.first_brick(), row, sheet)
}

spec fn Index.is_nth_strip(self, strip: Strip, stack: Stack, n: Int) -> Bool {
  opaque
  (first, step, count) =
    (first_number(@padded, stack, n), number_step(@padded, stack), stack.columns.brick_count())
  0 <= first
    and first + (count - 1) * step < @padded.bricks()
    and @is_strip(strip, first, step, count)
}

spec fn Index.are_strips(self, strips: [Strip], stack: Stack) -> Bool {
  strips.size == stack.slices.brick_count() * stack.rows.brick_count()
    and every n, strip in strips { @is_nth_strip(strip, stack, n) }
}

proof fn strips_are_few(scan: Shape, stack: Stack) {
  require stack.is_inside(scan)
  claim stack.slices.brick_count() * stack.rows.brick_count() <= scan.bricks()

  (sheets, rows) = match stack.axis {
    :x => (scan.in_row(), scan.layers())
    :y => (scan.in_column(), scan.layers())
    :z => (scan.layers(), scan.in_column())
  }

  prove stack.slices.brick_count() <= sheets and stack.rows.brick_count() <= rows
}

proof fn number_is_inside(scan: Shape, x: Int, y: Int, z: Int) {
  require 0 <= x < scan.in_row(), 0 <= y < scan.in_column(), 0 <= z < scan.layers()
  claim 0 <= (z * scan.in_column() + y) * scan.in_row() + x < scan.bricks()
}

proof fn strip_is_inside(scan: Shape, stack: Stack, n: Int) {
  require stack.is_inside(scan), 0 <= n < stack.slices.brick_count() * stack.rows.brick_count()

  spec first = first_number(scan, stack, n)
  claim 0 <= first
    and first + (stack.columns.brick_count() - 1) * number_step(scan, stack) < scan.bricks()

  in_sheet = stack.rows.brick_count()
  prove 0 <= n / in_sheet < stack.slices.brick_count()
  (row, sheet) =
    (stack.rows.first_brick() + n % in_sheet, stack.slices.first_brick() + n / in_sheet)
  last = stack.columns.first_brick() + stack.columns.brick_count() - 1
  if stack.axis == :x { number_is_inside(scan, sheet, last, row) }
  if stack.axis == :y { number_is_inside(scan, last, sheet, row) }
  if stack.axis == :z { number_is_inside(scan, last, row, sheet) }
}

// The bodies of neighboring bricks are next to each other.
proof fn solid_bodies_touch(index: Index, first: Int, count: Int) {
  require 0 <= first, 0 <= count, first + count <= index.padded.bricks()
  claim index.position(first) <= index.position(first + count) <= index.end()
  claim index.addresses(first, 1, count)
    == range_list(index.position(first), index.position(first + count))
  decreases count

  if count > 0 { solid_bodies_touch(index, first, count - 1) }
}

proof fn one_more_range(ranges: [Range], n: Int) {
  require 0 <= n < ranges.size
  claim addresses(ranges[..n + 1])
    == addresses(ranges[..n]) + range_list(ranges[n].at, ranges[n].at + ranges[n].size)
  claim addresses(ranges[..n + 1]).size <= addresses(ranges).size
  decreases ranges.size - n

  if n + 1 < ranges.size { one_more_range(ranges, n + 1) }
}

// Whether some bytes are those that a file has at these positions.
spec fn is_copied(bytes: [u8], positions: [Int], file: [u8]) -> Bool {
  bytes.size == positions.size and every i, byte in bytes { file.get(positions[i]) == byte }
}

// A strip's bodies are as large as its entries say, and no two of them overlap in the file.
proof fn sizes_agree(index: Index, entries: [u8], first: Int, step: Int, count: Int) {
  require index.are_entries(entries, first, step, count), first >= 0, step >= 1, count >= 0
  claim index.addresses(first, step, count).size == offset_at(entries, count)
  claim count == 0
    or offset_at(entries, count) <= offset_at(index.entries, first + (count - 1) * step + 1)
  decreases count

  if count > 0 { sizes_agree(index, entries, first, step, count - 1) }
  if count > 1 {
    offsets_rise(index.entries, first + (count - 2) * step + 1, first + (count - 1) * step)
  }
}

proof fn strips_are_sound(index: Index, strips: [Strip], stack: Stack) {
  require index.are_strips(strips, stack)
  claim every n, strip in strips {
    strip.is_sound(index.end()) and strip.entries.size == stack.columns.brick_count() * entry_size
  } by {
    (first, step, count) = (strip.first, strip.number_step, stack.columns.brick_count())
    prove index.is_nth_strip(strip, stack, n)
    sizes_agree(index, strip.entries, first, step, count)
    offsets_rise(index.entries, first + (count - 1) * step + 1, index.padded.bricks())
    prove every i in 0..count { brick.is_valid(tag_at(strip.entries, i)) }
  }
}
