// Decodes a box of voxels on all cores, once its bricks are in memory.
//
// A box is taken as a stack of slices. The bricks that one slice touches are a sheet, and each row
// of a sheet is a strip.

import parallel
import ./brick { brick_side }
import ./grid { Quantizer, block_side }
import ./space { Axis, Side }
import ./tiles { Bricks, Crop, InBrick }

// Positions on one axis, from `from` up to `to`, which is left out.
pub data Extent { from: Size, to: Size } where from < to

// Returns none unless all the positions are in the scan.
pub fn Extent.inside(side: Int, from: Int, size: Side) -> Extent? {
  if 0 <= from <= side - size { Extent { from, to: from + size } } else { none }
}

pub inline fn Extent.size(self) -> Size { @to - @from }

// These give the bricks that it touches.
pub inline fn Extent.first_brick(self) -> Size { @from / brick_side }
pub inline fn Extent.brick_count(self) -> Size { (@to - 1) / brick_side + 1 - @first_brick() }

// Cuts it at the edges of bricks, into pieces that touch at most the given number of them.
pub fn Extent.split(self, bricks: Size) -> List<Extent> {
  List.filled_by(@brick_count().ceil_div(bricks), n => {
    start = (@first_brick() + n * bricks) * brick_side
    Extent { from: max(@from, start), to: min(@to, start + bricks * brick_side) }
  })
}

// The slices are across `axis`. Unless that's z, there's only one.
pub data Stack { axis: Axis, columns: Extent, rows: Extent, slices: Extent }

pub fn Stack.of(x: Extent, y: Extent, z: Extent) -> Stack {
  if x.size() == 1 and y.size() > 1 { return Stack { axis: :x, columns: y, rows: z, slices: x } }
  if y.size() == 1 and z.size() > 1 { return Stack { axis: :y, columns: x, rows: z, slices: y } }
  Stack { axis: :z, columns: x, rows: y, slices: z }
}

pub inline fn Stack.area(self) -> Size { @columns.size() * @rows.size() }

fn Stack.crop(self, strip: Size) -> Crop {
  top = if strip == 0 { @rows.from % brick_side } else { 0 }
  Crop { left: @columns.from % brick_side, top, width: @columns.size() }
}

// Returns where a strip's voxels start in a slice.
fn Stack.start_of(self, strip: Size) -> Size {
  (strip * brick_side - @rows.from % brick_side).clamp(0, @rows.size()) * @columns.size()
}

// The number of voxels in one of the system's huge pages.
const page_size = 1 << 20

// Returns a list of zeros that's the size of a stack.
pub fn blank_voxels(stack: Stack) -> List<u16> {
  var voxels = List.filled(stack.area() * stack.slices.size(), u16(0))

  // The system clears each page of a large list when it's first written. If that were left to the
  // decoding, several cores would often clear the same one.
  if voxels.size > 8 * page_size {
    voxels.parallel_chunks(page_size, (_, edit page) => { page[0] = 0 })
  }

  voxels
}

// `strips` has those of each sheet in turn.
pub fn decode(stack: Stack, strips: [Bricks], quantizer: Quantizer, edit output: [u16]) {
  // A part is four slices that share their blocks, or else just one.
  area = stack.area()
  var bounds: List<Int> = [0], slice = stack.slices.from
  while slice < stack.slices.to {
    is_half = slice % block_side == 0 and slice + block_side <= stack.slices.to
    slice += if is_half { block_side } else { 1 }
    bounds.push((slice - stack.slices.from) * area)
  }

  // allow(slow-guard): the check takes one step for each part.
  parallel.parts(edit output, bounds, (n, edit part) => {
    first = stack.slices.from + bounds[n] / area
    sheet = strips.chunk(first / brick_side - stack.slices.first_brick(), stack.rows.brick_count())
    if part.size == area {
      decode_slice(stack, sheet, first % brick_side, quantizer, edit part)
    } else {
      decode_half(
        stack,
        sheet,
        first % brick_side / block_side,
        quantizer,
        edit part[..area],
        edit part[area..2 * area],
        edit part[2 * area..3 * area],
        edit part[3 * area..],
      )
    }
  })
}

fn decode_slice(
  stack: Stack,
  sheet: [Bricks],
  position: InBrick,
  quantizer: Quantizer,
  edit output: [u16],
) {
  bounds = List.filled_by(sheet.size + 1, n => Int(stack.start_of(n)))

  // allow(slow-guard): the check takes one step for each strip.
  parallel.parts(edit output, bounds, (n, edit lines) => {
    match stack.axis {
      :x => tiles.decode_slice<1>(sheet[n], position, stack.crop(n), quantizer, edit lines)
      :y => tiles.decode_slice<4>(sheet[n], position, stack.crop(n), quantizer, edit lines)
      :z => tiles.decode_slice<16>(sheet[n], position, stack.crop(n), quantizer, edit lines)
    }
  })
}

// Decodes the four slices that are in one half of a sheet's bricks.
fn decode_half(
  stack: Stack,
  sheet: [Bricks],
  half: Int,
  quantizer: Quantizer,
  edit a: [u16],
  edit b: [u16],
  edit c: [u16],
  edit d: [u16],
) {
  // A parallel loop can share out several lists only in equal chunks, so a first strip that's cut
  // short is done by itself.
  first = Int(stack.rows.from % brick_side > 0)
  start = stack.start_of(first)
  if first > 0 {
    tiles.decode_half(
      sheet[0],
      half,
      stack.crop(0),
      quantizer,
      edit a[..start],
      edit b[..start],
      edit c[..start],
      edit d[..start],
    )
  }

  edit rest_a = a[start..]
  edit rest_b = b[start..]
  edit rest_c = c[start..]
  edit rest_d = d[start..]
  size = brick_side * stack.columns.size()
  parallel.each_index(sheet.size - first, n => {
    tiles.decode_half(
      sheet[first + n],
      half,
      stack.crop(first + n),
      quantizer,
      edit rest_a.chunk_up_to(n, size),
      edit rest_b.chunk_up_to(n, size),
      edit rest_c.chunk_up_to(n, size),
      edit rest_d.chunk_up_to(n, size),
    )
  })
}
