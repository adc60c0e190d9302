// Why the strips of a sheet fill its slice exactly.

part of stacks

// The first of a slice's rows that's in a strip, and where that starts.
spec fn Stack.first_row(self, strip: Int) -> Int {
  min(max(strip * brick_side - @rows.from % brick_side, 0), @rows.size())
}

spec fn Stack.start(self, strip: Int) -> Int {
  opaque
  @first_row(strip) * @columns.size()
}

spec fn Stack.crop_of(self, strip: Int) -> Crop {
  Crop {
    left: @columns.from % brick_side,
    top: if strip == 0 { @rows.from % brick_side } else { 0 },
    width: min(@columns.size(), (1 << 32) - 1),
  }
}

spec fn Stack.is_sheet(self, sheet: [Bricks]) -> Bool {
  @is_valid() and @has_strips(sheet, @rows.brick_count())
}

spec fn is_part(first: Int, end: Int) -> Bool {
  end == first + 1 or (end == first + 4 and first % 4 == 0)
}

spec fn Section.above(self, z: Int) -> Section { Section { ..self, position: @position + z } }

// Whether it and the three slices above it give these for one voxel.
spec fn Section.gives_each(self, at: Int, a: u16, b: u16, c: u16, d: u16) -> Bool {
  @gives(at, a) and @above(1).gives(at, b) and @above(2).gives(at, c) and @above(3).gives(at, d)
}

spec fn Section.gives_four(self, start: Int, a: [u16], b: [u16], c: [u16], d: [u16]) -> Bool {
  b.size == a.size
    and c.size == a.size
    and d.size == a.size
    and every i in 0..a.size { @gives_each(start + i, a[i], b[i], c[i], d[i]) }
}

proof fn strips_fill_slice(stack: Stack) {
  spec (area, count) = (stack.columns.size() * stack.rows.size(), stack.rows.brick_count())
  claim stack.start(0) == 0 and stack.start(count) == area
  claim every n in 0..count { 0 <= stack.start(n) <= stack.start(n + 1) <= area }
}

proof fn strip_fits(stack: Stack, sheet: [Bricks], n: Int) {
  require stack.is_sheet(sheet), 0 <= n < sheet.size
  claim stack.crop_of(n).fits(sheet[n], stack.start(n + 1) - stack.start(n))

  lines = stack.first_row(n + 1) - stack.first_row(n)
  prove stack.start(n + 1) - stack.start(n) == lines * stack.columns.size()
  prove 0 <= lines <= brick_side - stack.crop_of(n).top
}

// After a first strip that's cut short, each has eight rows, or else all that are left.
proof fn chunk_is_strip(stack: Stack, first: Int, n: Int) {
  require first == Int(stack.rows.from % brick_side > 0), 0 <= n < stack.rows.brick_count() - first

  spec (size, area) = (brick_side * stack.columns.size(), stack.columns.size() * stack.rows.size())
  claim stack.start(first + n) == stack.start(first) + n * size and stack.start(first + n) < area
  claim stack.start(first + n + 1) == min(stack.start(first + n) + size, area)
}

proof fn strip_is_given(section: Section, n: Int, lines: [u16]) {
  spec (stack, width) = (section.stack, section.stack.columns.size())

  require stack.is_sheet(section.sheet),
    0 <= n < section.sheet.size,
    lines.size == stack.start(n + 1) - stack.start(n)

  spec (slice, crop) = (section.in_strip(section.sheet[n]), stack.crop_of(n))

  require slice.is_shown(lines, crop, crop.left + crop.width)

  claim section.gives_all(stack.start(n), lines)

  prove every i, decoded in lines { section.gives(stack.start(n) + i, decoded) } by {
    (at, count) = (stack.start(n) + i, stack.first_row(n + 1) - stack.first_row(n))
    prove i / width < count
    prove at / width == stack.first_row(n) + i / width and at % width == i % width
  }
}

proof fn sheet_is_inside(stack: Stack, slice: Int) {
  require stack.slices.from <= slice < stack.slices.to

  spec (sheet, in_sheet) =
    (slice / brick_side - stack.slices.first_brick(), stack.rows.brick_count())
  claim 0 <= sheet * in_sheet and (sheet + 1) * in_sheet <= stack.slices.brick_count() * in_sheet
}

proof fn slice_is_given(
  stack: Stack,
  strips: [Bricks],
  sheet: [Bricks],
  slice: Int,
  voxels: [u16],
  quantizer: Quantizer,
) {
  spec (area, in_sheet) = (stack.columns.size() * stack.rows.size(), stack.rows.brick_count())
  spec (first, start) = (
    (slice / brick_side - stack.slices.first_brick()) * in_sheet,
    (slice - stack.slices.from) * area,
  )

  require slice >= stack.slices.from,
    0 <= first <= first + in_sheet <= strips.size,
    sheet == strips[first..first + in_sheet]
  require voxels.size == area,
    Section { stack, sheet, position: slice % brick_side, quantizer }.gives_all(0, voxels)

  claim every i, decoded in voxels { stack.gives(start + i, decoded, strips, quantizer) } by {
    prove (start + i) / area == slice - stack.slices.from and (start + i) % area == i
  }
}
