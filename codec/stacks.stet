// Decodes a box of voxels on all cores, once its bricks are in memory.
//
// A box is taken as a stack of slices. The bricks that one slice touches are a sheet, and each row
// of a sheet is a strip.

part proofs/stacks

import parallel
import ./brick { brick_side }
import ./grid { Quantizer, block_side }
import ./space { Axis, Shape, Side }
import ./tiles { Bricks, Crop, StripSlice, InBrick }

// Positions on one axis, from `from` up to `to`, which is left out.
pub data Extent { from: Size, to: Size } where from < to

// Returns none unless all the positions are in the scan.
pub fn Extent.inside(side: Side, from: Int, size: Side) -> Extent? {
  if 0 <= from <= side - size { Extent { from, to: from + size } } else { none }
}

pub inline fn Extent.size(self) -> Size { @to - @from }

pub inline fn Extent.moved(self, steps: Size) -> Extent {
  Extent { from: @from + steps, to: @to + steps }
}

// These give the bricks that it touches.
pub inline fn Extent.first_brick(self) -> Size { @from / brick_side }
pub inline fn Extent.brick_count(self) -> Size { (@to - 1) / brick_side + 1 - @first_brick() }

// Returns its part that's in the nth of those bricks.
pub inline fn Extent.in_brick(self, n: Size) -> Extent {
  proved require n < @brick_count()

  start = (@first_brick() + n) * brick_side
  Extent { from: max(@from, start), to: min(@to, start + brick_side) }
}

// Splits it at the edges of bricks, into pieces that touch at most the given number of them.
pub fn Extent.split(self, bricks: Size) -> List<Extent> {
  proved require 1 <= bricks <= 1 << 32 and @to < 1 << 32
  claim never panics
  claim result.size >= 1 and result[0].from == @from and result[result.size - 1].to == @to
  claim every piece in result { @from <= piece.from and piece.to <= @to }
  claim every n in 1..result.size { result[n - 1].to == result[n].from }

  List.filled_by(@brick_count().ceil_div(bricks), n => {
    start = (@first_brick() + n * bricks) * brick_side
    Extent { from: max(@from, start), to: min(@to, start + bricks * brick_side) }
  })
}

// The slices are across `axis`. Unless that's z, there's only one.
pub data Stack { axis: Axis, columns: Extent, rows: Extent, slices: Extent }

pub fn Stack.of(x: Extent, y: Extent, z: Extent) -> Stack {
  if x.size() == 1 and y.size() > 1 { return Stack { axis: :x, columns: y, rows: z, slices: x } }
  if y.size() == 1 and z.size() > 1 { return Stack { axis: :y, columns: x, rows: z, slices: y } }
  Stack { axis: :z, columns: x, rows: y, slices: z }
}

// Returns the same box as slices across z. Its sheets are then layers of bricks, and its strips are
// in the file's order.
pub fn Stack.across_z(self) -> Stack {
  claim result.volume() == @volume()

  match @axis {
    :x => Stack { axis: :z, columns: @slices, rows: @columns, slices: @rows }
    :y => Stack { axis: :z, columns: @columns, rows: @slices, slices: @rows }
    :z => self
  }
}

// Returns its part that's in its nth sheet.
pub inline fn Stack.sheet(self, n: Size) -> Stack {
  proved require n < @slices.brick_count()
  claim result.volume() <= @volume()

  Stack { ..self, slices: @slices.in_brick(n) }
}

// The same for the nth strip of each sheet.
pub inline fn Stack.strip(self, n: Size) -> Stack {
  proved require n < @rows.brick_count()
  claim result.volume() <= @volume()

  Stack { ..self, rows: @rows.in_brick(n) }
}

pub inline fn Stack.area(self) -> Size { @columns.size() * @rows.size() }

// Whether it could be part of a scan.
pub spec fn Stack.is_valid(self) -> Bool {
  @columns.to < 1 << 32
    and @rows.to < 1 << 32
    and @slices.to < 1 << 32
    and @volume() <= 1 << 56
    and (@axis == :z or @slices.size() == 1)
}

pub spec fn Stack.is_inside(self, scan: Shape) -> Bool {
  (columns, rows, slices) = match @axis {
    :x => (scan.y, scan.z, scan.x)
    :y => (scan.x, scan.z, scan.y)
    :z => (scan.x, scan.y, scan.z)
  }

  @is_valid() and @columns.to <= columns and @rows.to <= rows and @slices.to <= slices
}

pub spec fn Stack.volume(self) -> Int { @columns.size() * @rows.size() * @slices.size() }

// Whether there are `count` valid strips, each with a brick for every column of them.
pub spec fn Stack.has_strips(self, strips: [Bricks], count: Int) -> Bool {
  strips.size == count and every strip in strips {
    strip.entries.size == @columns.brick_count() * brick.entry_size
      and brick.are_valid(strip.entries, strip.bodies)
  }
}

// One of a stack's slices, which is at `position` in the bricks of its sheet.
pub spec data Section { stack: Stack, sheet: [Bricks], position: Int, quantizer: Quantizer }

// Its part that's in one strip.
pub spec fn Section.in_strip(self, bricks: Bricks) -> StripSlice {
  StripSlice { bricks, stride: stride_of(@stack.axis), position: @position, quantizer: @quantizer }
}

// Whether `decoded` is what the sheet gives for the voxel that's at `at` in the slice.
pub spec fn Section.gives(self, at: Int, decoded: u16) -> Bool {
  opaque
  width = @stack.columns.size()
  (column, line) =
    (@stack.columns.from % brick_side + at % width, @stack.rows.from % brick_side + at / width)
  @sheet.get(line / brick_side) is some(bricks)
    and @in_strip(bricks).gives(column, line % brick_side, decoded)
}

// The same for some voxels in a row, starting at `start`.
pub spec fn Section.gives_all(self, start: Int, voxels: [u16]) -> Bool {
  every i, decoded in voxels { @gives(start + i, decoded) }
}

// The same for a whole stack, given the strips of each of its sheets in turn.
pub spec fn Stack.gives(
  self,
  at: Int,
  decoded: u16,
  strips: [Bricks],
  quantizer: Quantizer,
) -> Bool {
  opaque
  (area, in_sheet) = (@columns.size() * @rows.size(), @rows.brick_count())
  if area <= 0 { return false }
  slice = @slices.from + at / area
  first = (slice / brick_side - @slices.first_brick()) * in_sheet
  0 <= first <= first + in_sheet <= strips.size
    and Section {
      stack: self,
      sheet: strips[first..first + in_sheet],
      position: slice % brick_side,
      quantizer,
    }.gives(at % area, decoded)
}

pub spec fn stride_of(axis: Axis) -> Int {
  match axis {
    :x => 1
    :y => 4
    :z => 16
  }
}

fn Stack.crop(self, strip: Size) -> Crop {
  proved require @is_valid()
  claim never panics
  claim result == @crop_of(strip)

  top = if strip == 0 { @rows.from % brick_side } else { 0 }
  Crop { left: @columns.from % brick_side, top, width: @columns.size() }
}

// Returns where a strip's voxels start in a slice.
fn Stack.start_of(self, strip: Size) -> Size {
  proved require @is_valid()
  claim never panics
  claim result == @start(strip)

  (strip * brick_side - @rows.from % brick_side).clamp(0, @rows.size()) * @columns.size()
}

// The number of voxels in one of the system's huge pages.
const page_size = 1 << 20

// Returns a list of zeros that's the size of a stack.
pub fn blank_voxels(stack: Stack) -> List<u16> {
  proved require stack.is_valid()
  claim never panics
  claim result.size == stack.volume()

  var voxels = List.filled(stack.area() * stack.slices.size(), u16(0))

  // The system clears each page of a large list when it's first written. If that were left to the
  // decoding, several cores would often clear the same one.
  if voxels.size > 8 * page_size {
    voxels.parallel_chunks(page_size, (_, edit page) => { page[0] = 0 })
  }

  voxels
}

// `strips` has those of each sheet in turn.
pub fn decode(stack: Stack, strips: [Bricks], quantizer: Quantizer, edit output: [u16]) {
  proved require stack.is_valid() and output.size == stack.volume()
  proved require stack.has_strips(strips, stack.slices.brick_count() * stack.rows.brick_count())
  claim never panics
  claim every at, decoded in output { stack.gives(at, decoded, strips, quantizer) }

  starts = part_starts(stack.slices)
  prove every start in starts {
    0 <= (start - stack.slices.from) * (stack.columns.size() * stack.rows.size()) <= stack.volume()
  }

  bounds = starts.map(slice => (slice - stack.slices.from) * stack.area())

  // allow(slow-guard): the check takes one step for each part.
  parallel.parts(edit output, bounds, (n, edit part) => {
    decode_part(stack, strips, starts[n], starts[n + 1], quantizer, edit part)
  })
}

// Returns the first slice of each part, and then the end of the last. A part is four slices that
// share their blocks, or else just one.
fn part_starts(slices: Extent) -> List<Size> {
  claim never panics
  claim result.size >= 1 and result[0] == slices.from and result[result.size - 1] == slices.to
  claim every start in result { slices.from <= start <= slices.to }
  claim every n in 1..result.size { is_part(result[n - 1], result[n]) }

  var starts: List<Size> = [slices.from], slice = slices.from
  while slice < slices.to {
    is_half = slice % block_side == 0 and slice + block_side <= slices.to
    slice += if is_half { block_side } else { 1 }
    starts.push(slice)
  }

  starts
}

fn decode_part(
  stack: Stack,
  strips: [Bricks],
  first: Size,
  end: Size,
  quantizer: Quantizer,
  edit part: [u16],
) {
  spec size = stack.columns.size() * stack.rows.size()
  proved require stack.is_valid()
    and stack.slices.from <= first
    and end <= stack.slices.to
    and is_part(first, end)
  proved require stack.has_strips(strips, stack.slices.brick_count() * stack.rows.brick_count())
  proved require part.size == (end - first) * size
  claim never panics
  claim every i, decoded in part {
    stack.gives((first - stack.slices.from) * size + i, decoded, strips, quantizer)
  }

  proof sheet_is_inside(stack, first)
  area = stack.area()
  sheet = strips.chunk(first / brick_side - stack.slices.first_brick(), stack.rows.brick_count())
  if end == first + 1 {
    decode_slice(stack, sheet, first % brick_side, quantizer, edit part)
    return
  }

  decode_half(
    stack,
    sheet,
    first % brick_side / block_side,
    quantizer,
    edit part[..area],
    edit part[area..2 * area],
    edit part[2 * area..3 * area],
    edit part[3 * area..],
  )
  proof {
    slice_is_given(stack, strips, sheet, first + 1, part[area..2 * area], quantizer)
    slice_is_given(stack, strips, sheet, first + 2, part[2 * area..3 * area], quantizer)
    slice_is_given(stack, strips, sheet, first + 3, part[3 * area..], quantizer)
  }
}

fn decode_slice(
  stack: Stack,
  sheet: [Bricks],
  position: InBrick,
  quantizer: Quantizer,
  edit output: [u16],
) {
  proved require stack.is_sheet(sheet) and output.size == stack.columns.size() * stack.rows.size()
  spec section = Section { stack, sheet, position, quantizer }
  claim never panics
  claim section.gives_all(0, output)

  bounds = List.filled_by(sheet.size + 1, n => Int(stack.start_of(n)))
  proof strips_fill_slice(stack)

  // allow(slow-guard): the check takes one step for each strip.
  parallel.parts(edit output, bounds, (n, edit lines) => {
    decode_strip(stack, sheet, n, position, quantizer, edit lines)
  })
}

inline fn decode_strip(
  stack: Stack,
  sheet: [Bricks],
  n: Size,
  position: InBrick,
  quantizer: Quantizer,
  edit lines: [u16],
) {
  proved require stack.is_sheet(sheet)
    and n < sheet.size
    and lines.size == stack.start(n + 1) - stack.start(n)
  spec section = Section { stack, sheet, position, quantizer }
  claim never panics
  claim section.gives_all(stack.start(n), lines)

  proof strip_fits(stack, sheet, n)
  match stack.axis {
    :x => tiles.decode_slice<1>(sheet[n], position, stack.crop(n), quantizer, edit lines)
    :y => tiles.decode_slice<4>(sheet[n], position, stack.crop(n), quantizer, edit lines)
    :z => tiles.decode_slice<16>(sheet[n], position, stack.crop(n), quantizer, edit lines)
  }

  proof strip_is_given(section, n, lines)
}

// Decodes the four slices that are in one half of a sheet's bricks.
fn decode_half(
  stack: Stack,
  sheet: [Bricks],
  half: Int,
  quantizer: Quantizer,
  edit a: [u16],
  edit b: [u16],
  edit c: [u16],
  edit d: [u16],
) {
  proved require stack.is_sheet(sheet) and stack.axis == :z and 0 <= half < 2
  proved require a.size == stack.columns.size() * stack.rows.size()
    and b.size == a.size
    and c.size == a.size
    and d.size == a.size
  spec section = Section { stack, sheet, position: 4 * half, quantizer }
  claim never panics
  claim section.gives_four(0, a, b, c, d)

  // A parallel loop can share out several lists only in equal chunks, so a first strip that's cut
  // short is done by itself.
  first = Int(stack.rows.from % brick_side > 0)
  start = stack.start_of(first)
  if first > 0 {
    decode_half_strip(
      stack,
      sheet,
      0,
      half,
      quantizer,
      edit a[..start],
      edit b[..start],
      edit c[..start],
      edit d[..start],
    )
  }

  decode_whole_strips(
    stack,
    sheet,
    first,
    half,
    quantizer,
    edit a[start..],
    edit b[start..],
    edit c[start..],
    edit d[start..],
  )
}

// The same from the strip `first` on, where only the last may be cut short.
inline fn decode_whole_strips(
  stack: Stack,
  sheet: [Bricks],
  first: Size,
  half: Int,
  quantizer: Quantizer,
  edit a: [u16],
  edit b: [u16],
  edit c: [u16],
  edit d: [u16],
) {
  spec start = stack.start(first)
  proved require stack.is_sheet(sheet)
    and stack.axis == :z
    and 0 <= half < 2
    and first == Int(stack.rows.from % brick_side > 0)
  proved require a.size == stack.columns.size() * stack.rows.size() - start
    and b.size == a.size
    and c.size == a.size
    and d.size == a.size
  spec section = Section { stack, sheet, position: 4 * half, quantizer }
  claim never panics
  claim section.gives_four(start, a, b, c, d)

  size = brick_side * stack.columns.size()
  prove (sheet.size - first) * size >= a.size
  parallel.each_index(sheet.size - first, n => {
    invariant every i in 0..min(n * size, a.size) {
      section.gives_each(start + i, a[i], b[i], c[i], d[i])
    }

    proof chunk_is_strip(stack, first, n)
    decode_half_strip(
      stack,
      sheet,
      first + n,
      half,
      quantizer,
      edit a.chunk_up_to(n, size),
      edit b.chunk_up_to(n, size),
      edit c.chunk_up_to(n, size),
      edit d.chunk_up_to(n, size),
    )
  })
}

inline fn decode_half_strip(
  stack: Stack,
  sheet: [Bricks],
  n: Size,
  half: Int,
  quantizer: Quantizer,
  edit a: [u16],
  edit b: [u16],
  edit c: [u16],
  edit d: [u16],
) {
  proved require stack.is_sheet(sheet) and stack.axis == :z and 0 <= half < 2 and n < sheet.size
  proved require a.size == stack.start(n + 1) - stack.start(n)
    and b.size == a.size
    and c.size == a.size
    and d.size == a.size
  spec section = Section { stack, sheet, position: 4 * half, quantizer }
  claim never panics
  claim section.gives_four(stack.start(n), a, b, c, d)

  proof strip_fits(stack, sheet, n)
  tiles.decode_half(sheet[n], half, stack.crop(n), quantizer, edit a, edit b, edit c, edit d)
  prove every z, lines in [a, b, c, d] { section.above(z).gives_all(stack.start(n), lines) } by {
    strip_is_given(section.above(z), n, lines)
  }
}
