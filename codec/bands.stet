// Takes in a scan a slice at a time. A band is some whole rows of bricks, which one core works on.
//
// A slice is read only once. It's stored in the order that packing needs, and meanwhile the band
// notes the extremes of each block, and of its reach, which is the block grown by the margin on
// every side. A block has a voxel near a boundary exactly when the extremes of its reach are in
// different materials. They come from the slices themselves, so it makes no difference where bricks
// end.

import ./brick { brick_side }
import ./extremes { Extremes, ExtremesList }
import ./grid { block_side }
import ./rows { Row, four, lanes, put_row, row_at }
import ./space { Shape, Side }

// Sixteen bricks of a layer. Bricks 0 to 15 have lanes 0 and 1, 2 and 3 and so on, one for each
// half in x. So it takes four rows, its quarters, to hold their blocks. Quarter y + 2z is in half y
// and z.
pub const group_size = 16
pub data Group { blocks: [Extremes; 4], reaches: [Extremes; 4] }

// Whether its nth brick has any voxels.
pub spec fn Group.has_brick(self, n: Int) -> Bool {
  0 <= n < group_size and @blocks[0].lows[2 * n] <= @blocks[0].highs[2 * n]
}

pub type Band {
  pub readonly shape: Shape,
  pub readonly from_y: Size,
  pub readonly to_y: Size,
  margin: Size,

  // Each of these is a ring of levels in z. A level has the blocks that are in the lower half of
  // their bricks in y, and then those in the upper half. Level n of `blocks` starts at slice 4n.
  blocks: ExtremesList = ExtremesList(0),

  // A level of this is a run of slices that no reach begins or ends in, so that a slice is only
  // ever added to one. Level n starts at slice n * reach_depth - margin.
  reaches: ExtremesList = ExtremesList(0),
}

pub fn Band.new(shape: Shape, from_y: Size, to_y: Size, margin: u16) -> Band {
  var band = Band { shape, from_y, to_y, margin }
  band.blocks = ExtremesList(band.block_levels() * 2 * band.half_size())
  band.reaches = ExtremesList(band.reach_levels() * 2 * band.half_size())
  band
}

pub inline fn Band.bricks_in_row(self) -> Size { @shape.x.ceil_div(brick_side) }

pub inline fn Band.brick_count(self) -> Size {
  @bricks_in_row() * (@to_y - @from_y).ceil_div(brick_side)
}

// Each half of a level has room for a whole row of lanes after its last block.
inline fn Band.half_size(self) -> Size { (2 * @brick_count()).round_up(lanes) + lanes }

// A margin that's wider than the scan reaches no further than one that's as wide.
inline fn Band.margin_z(self) -> Size { min(@margin, @shape.z) }

inline fn Band.block_levels(self) -> Size { (brick_side + @margin_z()).ceil_div(block_side) }

inline fn Band.reach_depth(self) -> Size {
  if @margin_z() % 2 == 0 { 4 } else { 2 }
}

inline fn Band.reach_levels(self) -> Size { (brick_side + 2 * @margin_z()) / @reach_depth() }

// Returns where a row of blocks starts in a level.
inline fn Band.place_of(self, block_row: Size) -> Size {
  block_row % 2 * @half_size() + block_row / 2 * 2 * @bricks_in_row()
}

// A band's part of a stored slice has a row of lanes for each 8×4 voxels, which is a slice of two
// blocks. Those go from left to right, and then down.
pub inline fn stored_place(column: Size, block_row: Size, bricks_in_row: Size) -> Size {
  (block_row * bricks_in_row + column) * lanes
}

// They're written four at a time, so there's room for three more after the last.
pub inline fn stored_size(brick_count: Size) -> Size { (2 * brick_count + 3) * lanes }

// A band's part of each stored slice in the layer that starts at slice `z`. Past the end of the
// scan, the last slice repeats.
pub data Layer { z: Size, slices: [[u16]; brick_side] }

pub inline fn Layer.of(z: Size, slice: fn(Int) -> [u16]) -> Layer {
  Layer {
    z,
    slices: [slice(0), slice(1), slice(2), slice(3), slice(4), slice(5), slice(6), slice(7)],
  }
}

// Where a brick's voxels are in a layer, and how much of the brick is in the scan.
pub spec data Site { slices: [[u16]], top: Int, bottom: Int, x: Int, y: Int, z: Int }

// A band's bricks in a layer are numbered from left to right, and then down.
pub spec fn Band.site(self, layer: Layer, number: Int) -> Site {
  in_row = @bricks_in_row()
  (column, row) = (number % max(in_row, 1), number / max(in_row, 1))
  Site {
    slices: layer.slices,
    top: (2 * row * in_row + column) * lanes,
    bottom: ((2 * row + 1) * in_row + column) * lanes,
    x: min(@shape.x - column * brick_side, brick_side),
    y: min(@shape.y - @from_y - row * brick_side, brick_side),
    z: min(@shape.z - layer.z, brick_side),
  }
}

// Whether the kth voxel of a block is in the scan.
pub spec fn Site.has(self, block: Int, k: Int) -> Bool {
  block % 2 * 4 + k % 4 < @x and block / 2 % 2 * 4 + k / 4 % 4 < @y and block / 4 * 4 + k / 16 < @z
}

pub spec fn Site.voxel(self, block: Int, k: Int) -> u16 {
  slice = @slices.get(block / 4 * 4 + k / 16) else return 0
  start = if block / 2 % 2 == 0 { @top } else { @bottom }
  slice.get(start + block % 2 * 16 + k % 16) else 0
}

// How many of its voxels are in the scan, and in a material.
pub spec fn Site.count(self, material: Int, thresholds: [u16]) -> Int {
  from = if material <= 0 { 0 } else { Int(thresholds.get(material - 1) else 0) }
  @count_from(from) - if thresholds.get(material) is some(next) { @count_from(next) } else { 0 }
}

// How many of its voxels are in the scan, and at or above a density.
pub spec fn Site.count_from(self, density: Int) -> Int { @count_in_rows(16, density) }

// The same for its first rows. Row 4q + z is slice z of quarter q.
pub spec fn Site.count_in_rows(self, rows: Int, density: Int) -> Int {
  decreases rows

  if rows <= 0 {
    0
  } else {
    @count_in_rows(rows - 1, density) + @count_in_row(rows - 1, density)
  }
}

pub spec fn Site.count_in_row(self, row: Int, density: Int) -> Int {
  opaque
  range_list(0, lanes).count(lane => {
    (block, k) = (row / 4 * 2 + lane / 16, row % 4 * 16 + lane % 16)
    @has(block, k) and @voxel(block, k) >= density
  })
}

// The extremes of each column of voxels in a row of blocks, and in its reach in y. The second has
// an empty margin on both sides.
type Columns { blocks: ExtremesList, reaches: ExtremesList, margin: Size }

// Takes in the band's rows of the next slice, which is slice `z`.
pub simd fn Band.add_slice(edit self, slice: [u16], z: Size, edit stored: [u16]) {
  block_level = z / block_side % @block_levels() * 2 * @half_size()
  reach_level = (z + @margin_z()) / @reach_depth() % @reach_levels() * 2 * @half_size()

  (size, margin) = (@shape.x.round_up(block_side * lanes) + lanes, min(@margin, @shape.x))
  var columns = Columns {
    blocks: ExtremesList(size),
    reaches: ExtremesList(size + 2 * margin),
    margin,
  }

  count = @shape.x.ceil_div(block_side)
  for row in 0..(@to_y - @from_y).ceil_div(block_side) {
    edit target = stored[stored_place(0, row, @bricks_in_row())..]
    @read_block_row(slice, @from_y + row * block_side, edit columns, edit target)

    (place, next_place) = (@place_of(row), @place_of(row + 1))
    for first in 0..count by lanes {
      @blocks.prefetch(block_level + next_place + first)
      @reaches.prefetch(reach_level + next_place + first)
      @blocks.include(block_level + place + first, by_blocks(columns.blocks, first, count, 0))
      @reaches.include(
        reach_level + place + first,
        by_blocks(columns.reaches, first, count, margin),
      )
    }
  }
}

// Stores the four lines of a slice that start at `y`, and finds the extremes of their columns.
inline fn Band.read_block_row(
  self,
  slice: [u16],
  y: Size,
  edit columns: Columns,
  edit target: [u16],
) {
  // Past the bottom of the scan, the last line repeats, which changes no extremes.
  (width, height) = (@shape.x, @shape.y)
  starts = four(n => min(y + n, height - 1) * width)
  (top, bottom) = (max(y - @margin, 0) * width, min(y + block_side + @margin, height) * width)
  for x in 0..width by lanes {
    // The next row of blocks will read four more lines.
    for n in 0..block_side {
      slice.prefetch(bottom + block_side * x + n * lanes)
      target.prefetch(block_side * x + (n + 32) * lanes)
    }

    lines = four(n => padded_row_at(slice, starts[n] + x))
    for n, row in to_blocks(lines) { put_row(row, block_side * x + n * lanes, edit target) }

    var found = Extremes.of(lines[0])
    for n in 1..block_side { found.include(Extremes.of(lines[n])) }
    columns.blocks.put(x, found)

    include_lines(slice, top + x, starts[0], width, edit found)
    include_lines(slice, starts[3] + width + x, bottom, width, edit found)
    columns.reaches.put(columns.margin + x, found)
  }

  // The last row of lanes ran on past the edge of the scan.
  columns.blocks.put(width, Extremes.empty())
  columns.reaches.put(columns.margin + width, Extremes.empty())
}

// Includes the row of lanes at `start`, and those below it that are before `end`.
inline fn include_lines(slice: [u16], start: Size, end: Size, width: Side, edit found: Extremes) {
  var at = start
  while at < end {
    found.include(Extremes.of(padded_row_at(slice, at)))
    at += width
  }
}

// Lanes that are past the end of the slice are 0.
inline fn padded_row_at(slice: [u16], at: Size) -> Row {
  if at + lanes <= slice.size { return row_at(slice, at) }
  var row: Row = [0; lanes]
  for k in 0..slice.size - at { row[k] = slice[at + k] }
  row
}

// Turns 32 voxels from each of four lines into four rows, each with a slice of two blocks.
inline fn to_blocks(lines: [Row; 4]) -> [Row; 4] {
  // Each of these has two lines of four blocks.
  var halves: [Row; 4] = [[0; lanes]; 4], blocks: [Row; 4] = [[0; lanes]; 4]
  for n in 0..4 {
    for k in 0..lanes {
      halves[n][k] = lines[n / 2 * 2 + k / 4 % 2][n % 2 * 16 + k / 8 * 4 + k % 4]
    }
  }

  for n in 0..4 {
    for k in 0..lanes {
      blocks[n][k] = halves[k / 8 % 2 * 2 + n / 2][n % 2 * 16 + k / 16 * 8 + k % 8]
    }
  }

  blocks
}

// Returns the extremes of the blocks from `first` on, out of `count`, given those of each column.
// Each block has four columns, and a margin on both sides.
inline fn by_blocks(line: ExtremesList, first: Size, count: Size, margin: Size) -> Extremes {
  start = first * block_side
  var parts = four(n => line.at(start + n * lanes + 2 * margin))
  for shift in 0..2 * margin by block_side {
    for n in 0..4 { parts[n].include(line.at(start + n * lanes + shift)) }
  }

  var blocks = parts[0].by_pairs(parts[1]).by_pairs(parts[2].by_pairs(parts[3]))
  blocks.keep_first(count - first)
  blocks
}

// Returns the extremes of the nth group in the layer that starts at slice `z`, and forgets what the
// next layer doesn't need. Every slice that's within the margin of the layer has to be in.
pub inline fn Band.take_group(edit self, n: Size, z: Size) -> Group {
  var group = Group { blocks: [Extremes.empty(); 4], reaches: [Extremes.empty(); 4] }
  half_size = @half_size()
  for quarter in 0..4 {
    half = 2 * ((z / block_side + quarter / 2) % @block_levels()) + quarter % 2
    at = half * half_size + n * lanes
    group.blocks[quarter] = @blocks.at(at)
    @blocks.put(at, Extremes.empty())
  }

  // `start` is how far a level starts after the reach of the layer's lower half does.
  (depth, levels) = (@reach_depth(), @reach_levels())
  has_upper_half = z + block_side < @shape.z
  var level = z / depth % levels
  for count in 0..levels {
    start = count * depth
    for half_y in 0..2 {
      at = (2 * level + half_y) * half_size + n * lanes
      found = @reaches.at(at)
      if start < block_side + 2 * @margin_z() { group.reaches[half_y].include(found) }
      if start >= block_side and has_upper_half { group.reaches[half_y + 2].include(found) }
      if start < brick_side { @reaches.put(at, Extremes.empty()) }
    }

    level = if level + 1 < levels { level + 1 } else { 0 }
  }

  group
}
