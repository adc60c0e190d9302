// Takes in a scan a slice at a time. A band is some whole rows of bricks, which one core works on.
//
// A slice is read only once. It's stored in the order that packing needs, and meanwhile the band
// notes the extremes of each block, and of its reach, which is the block grown by the margin on
// every side. A block has a voxel near a boundary exactly when the extremes of its reach are in
// different materials. They come from the slices themselves, so it makes no difference where bricks
// end.

part proofs/layers, proofs/slices

import ./brick { brick_side }
import ./extremes { Bounds, Extremes, ExtremesList }
import ./grid { block_side }
import ./rows { Row, four, lanes, put_row, row_at }
import ./space { Picture, Shape, Side, Volume }

// Sixteen bricks of a layer. Bricks 0 to 15 have lanes 0 and 1, 2 and 3 and so on, one for each
// half in x. So it takes four rows, its quarters, to hold their blocks. Quarter y + 2z is in half y
// and z.
pub const group_size = 16
pub data Group { blocks: [Extremes; 4], reaches: [Extremes; 4] }

// Whether its nth brick has any voxels.
pub spec fn Group.has_brick(self, n: Int) -> Bool {
  0 <= n < group_size and @blocks[0].lows[2 * n] <= @blocks[0].highs[2 * n]
}

pub type Band {
  pub readonly shape: Shape,
  pub readonly from_y: Size,
  pub readonly to_y: Size,
  pub readonly margin: Size,

  // Each of these is a ring of slots in z. A slot has the blocks that are in the lower half of
  // their bricks in y, and then those in the upper half. Level n of `blocks` starts at slice 4n.
  blocks: ExtremesList = ExtremesList(0),

  // A slot of this is a run of slices that no reach begins or ends in, so that a slice is only
  // ever added to one. Level n starts at slice n * reach_depth - margin.
  reaches: ExtremesList = ExtremesList(0),
}
  claim @from_y < @to_y <= @shape.y and @from_y % brick_side == 0
  claim @to_y == @shape.y or @to_y % brick_side == 0

pub fn Band.new(shape: Shape, from_y: Size, to_y: Size, margin: u16) -> Band {
  proved require from_y < to_y <= shape.y and from_y % brick_side == 0
  proved require to_y == shape.y or to_y % brick_side == 0
  claim result.shape == shape
    and result.from_y == from_y
    and result.to_y == to_y
    and result.margin == margin

  var band = Band { shape, from_y, to_y, margin }
  band.blocks = ExtremesList(band.block_slots() * 2 * band.half_size())
  band.reaches = ExtremesList(band.reach_slots() * 2 * band.half_size())
  band
}

pub inline fn Band.bricks_in_row(self) -> Size { @shape.x.ceil_div(brick_side) }

pub inline fn Band.brick_count(self) -> Size {
  @bricks_in_row() * (@to_y - @from_y).ceil_div(brick_side)
}

// Each half of a slot has room for a whole row of lanes after its last block.
inline fn Band.half_size(self) -> Size { (2 * @brick_count()).round_up(lanes) + lanes }

// A margin that's wider than the scan reaches no further than one that's as wide.
inline fn Band.margin_z(self) -> Size { min(@margin, @shape.z) }

inline fn Band.block_slots(self) -> Size { (brick_side + @margin_z()).ceil_div(block_side) }

inline fn Band.reach_depth(self) -> Size {
  if @margin_z() % 2 == 0 { 4 } else { 2 }
}

inline fn Band.reach_slots(self) -> Size { (brick_side + 2 * @margin_z()) / @reach_depth() }

// Returns where a row of blocks starts in a slot.
inline fn Band.place_of(self, block_row: Size) -> Size {
  block_row % 2 * @half_size() + block_row / 2 * 2 * @bricks_in_row()
}

// A band's part of a stored slice has a row of lanes for each 8×4 voxels, which is a slice of two
// blocks. Those go from left to right, and then down.
pub inline fn stored_place(column: Size, block_row: Size, bricks_in_row: Size) -> Size {
  (block_row * bricks_in_row + column) * lanes
}

// They're written four at a time, so there's room for three more after the last.
pub inline fn stored_size(brick_count: Size) -> Size { (2 * brick_count + 3) * lanes }

// A band's part of each stored slice in the layer that starts at slice `z`. Past the end of the
// scan, the last slice repeats.
pub data Layer { z: Size, slices: [[u16]; brick_side] }

pub inline fn Layer.of(z: Size, slice: fn(Int) -> [u16]) -> Layer {
  Layer {
    z,
    slices: [slice(0), slice(1), slice(2), slice(3), slice(4), slice(5), slice(6), slice(7)],
  }
}

// Where a brick's voxels are in a layer, and how much of the brick is in the scan.
pub spec data Site { slices: [[u16]], top: Int, bottom: Int, x: Int, y: Int, z: Int }

// A band's bricks in a layer are numbered from left to right, and then down.
pub spec fn Band.site(self, layer: Layer, number: Int) -> Site {
  in_row = @bricks_in_row()
  (column, row) = (number % max(in_row, 1), number / max(in_row, 1))
  Site {
    slices: layer.slices,
    top: (2 * row * in_row + column) * lanes,
    bottom: ((2 * row + 1) * in_row + column) * lanes,
    x: min(@shape.x - column * brick_side, brick_side),
    y: min(@shape.y - @from_y - row * brick_side, brick_side),
    z: min(@shape.z - layer.z, brick_side),
  }
}

// Whether the kth voxel of a block is in the scan.
pub spec fn Site.has(self, block: Int, k: Int) -> Bool {
  block % 2 * 4 + k % 4 < @x and block / 2 % 2 * 4 + k / 4 % 4 < @y and block / 4 * 4 + k / 16 < @z
}

pub spec fn Site.voxel(self, block: Int, k: Int) -> u16 {
  slice = @slices.get(block / 4 * 4 + k / 16) else return 0
  start = if block / 2 % 2 == 0 { @top } else { @bottom }
  slice.get(start + block % 2 * 16 + k % 16) else 0
}

// How many of its voxels are in the scan, and in a material.
pub spec fn Site.count(self, material: Int, thresholds: [u16]) -> Int {
  from = if material <= 0 { 0 } else { Int(thresholds.get(material - 1) else 0) }
  @count_from(from) - if thresholds.get(material) is some(next) { @count_from(next) } else { 0 }
}

// How many of its voxels are in the scan, and at or above a density.
pub spec fn Site.count_from(self, density: Int) -> Int { @count_in_rows(16, density) }

// The same for its first rows. Row 4q + z is slice z of quarter q.
pub spec fn Site.count_in_rows(self, rows: Int, density: Int) -> Int {
  decreases rows

  if rows <= 0 {
    0
  } else {
    @count_in_rows(rows - 1, density) + @count_in_row(rows - 1, density)
  }
}

pub spec fn Site.count_in_row(self, row: Int, density: Int) -> Int {
  opaque
  range_list(0, lanes).count(lane => {
    (block, k) = (row / 4 * 2 + lane / 16, row % 4 * 16 + lane % 16)
    @has(block, k) and @voxel(block, k) >= density
  })
}

// The extremes of each column of voxels in a row of blocks, and in its reach in y. The second has
// an empty margin on both sides.
type Columns { blocks: ExtremesList, reaches: ExtremesList, margin: Size }

// Whether a band's part of a stored slice has the voxels of its rows.
pub spec fn is_stored(stored: [u16], picture: Picture, from_y: Int, to_y: Int) -> Bool {
  opaque
  every y in from_y..to_y {
    every x in 0..picture.shape.x {
      row = (y - from_y) / 4
      stored.get(row * picture.shape.in_row() * lanes + place_in_row(x, (y - from_y) % 4))
        == picture.at(x, y)
    }
  }
}

// Whether the extremes of the blocks, and of their reaches, include those of slice `z`.
pub spec fn Band.has_blocks(self, picture: Picture, z: Int) -> Bool {
  @has_rows(@blocks, @block_slot(z), picture, 0, @block_rows())
}

pub spec fn Band.has_reaches(self, picture: Picture, z: Int) -> Bool {
  @has_rows(@reaches, @reach_slot(z), picture, @margin, @block_rows())
}

// Whether it's the same band as another, and has seen all that it has.
pub spec fn Band.covers(self, other: Band) -> Bool {
  @is_like(other) and @blocks.covers(other.blocks) and @reaches.covers(other.reaches)
}

pub spec fn Band.is_like(self, other: Band) -> Bool {
  @shape == other.shape
    and @from_y == other.from_y
    and @to_y == other.to_y
    and @margin == other.margin
}

// Takes in the band's rows of the next slice, which is slice `z`.
pub simd fn Band.add_slice(edit self, slice: [u16], z: Size, edit stored: [u16]) {
  spec picture = Picture { shape: old @shape, voxels: slice }
  require slice.size == @shape.x * @shape.y
  claim @covers(old self) and @has_blocks(picture, z) and @has_reaches(picture, z)
  claim is_stored(stored, picture, @from_y, @to_y)

  block_slot = z / block_side % @block_slots() * 2 * @half_size()
  reach_slot = (z + @margin_z()) / @reach_depth() % @reach_slots() * 2 * @half_size()
  spec was = self
  prove block_slot == was.block_slot(z) * 2 * was.half()
    and reach_slot == was.reach_slot(z) * 2 * was.half()

  (size, margin) = (@shape.x.round_up(block_side * lanes) + lanes, min(@margin, @shape.x))
  var columns = Columns {
    blocks: ExtremesList(size),
    reaches: ExtremesList(size + 2 * margin),
    margin,
  }

  for row in 0..(@to_y - @from_y).ceil_div(block_side) {
    invariant @covers(was) and columns.margin == margin
    invariant was.has_rows(@blocks, was.block_slot(z), picture, 0, row)
    invariant was.has_rows(@reaches, was.reach_slot(z), picture, was.margin, row)

    spec before = stored
    spec earlier = self
    (y, start) = (@from_y + row * block_side, stored_place(0, row, @bricks_in_row()))
    @read_block_row(slice, y, edit columns, edit stored[start..])
    proof one_more_stored_row(stored, before, picture, was.from_y, was.to_y, row)

    @add_block_row(columns, block_slot, reach_slot, row)
    proof {
      one_more_row(was, @blocks, earlier.blocks, was.block_slot(z), columns.blocks, picture, 0, row)
      one_more_row(
        was,
        @reaches,
        earlier.reaches,
        was.reach_slot(z),
        columns.reaches,
        picture,
        was.margin,
        row,
      )
    }
  }
}

// Adds the extremes of a row of blocks to the slots that start at the given places.
inline fn Band.add_block_row(
  edit self,
  columns: Columns,
  block_slot: Int,
  reach_slot: Int,
  row: Size,
) {
  spec was = old self
  spec blocks = (was.shape.x + 3) / 4
  claim @covers(was)
  claim has_columns(@blocks, block_slot + was.row_start(row), columns.blocks, 0, blocks)
  claim has_columns(
    @reaches,
    reach_slot + was.row_start(row),
    columns.reaches,
    columns.margin,
    blocks,
  )

  (count, margin) = (@shape.x.ceil_div(block_side), columns.margin)
  (place, next_place) = (@place_of(row), @place_of(row + 1))
  prove place == was.row_start(row)
  for first in 0..count by lanes {
    invariant @covers(was)

    @blocks.prefetch(block_slot + next_place + first)
    @reaches.prefetch(reach_slot + next_place + first)
    include_blocks(columns.blocks, first, count, 0, block_slot + place, edit @blocks)
    include_blocks(columns.reaches, first, count, margin, reach_slot + place, edit @reaches)
  }
}

// Includes a row of lanes' worth of blocks, from `first` on, in the row of blocks at `start`.
inline fn include_blocks(
  columns: ExtremesList,
  first: Size,
  count: Size,
  margin: Size,
  start: Int,
  edit slot: ExtremesList,
) {
  proved require first < count and has_columns(slot, start, columns, margin, first)
  claim slot.covers(old slot)
    and has_columns(slot, start, columns, margin, min(first + lanes, count))

  slot.include(start + first, by_blocks(columns, first, count, margin))
}

// Stores the four lines of a slice that start at `y`, and finds the extremes of their columns.
inline fn Band.read_block_row(
  self,
  slice: [u16],
  y: Size,
  edit columns: Columns,
  edit target: [u16],
) {
  spec picture = Picture { shape: @shape, voxels: slice }
  proved require slice.size == @shape.x * @shape.y and y < @shape.y
  claim columns.margin == old columns.margin
  claim are_columns(columns.blocks, 0, picture, y, 0, @shape.x)
  claim are_columns(columns.reaches, columns.margin, picture, y, @margin, @shape.x)
  claim is_stored_row(target, picture, y, @shape.x)

  // Past the bottom of the scan, the last line repeats, which changes no extremes.
  (width, height) = (@shape.x, @shape.y)
  starts = four(n => min(y + n, height - 1) * width)
  (top, bottom) = (max(y - @margin, 0), min(y + block_side + @margin, height))
  (top_start, bottom_start) = (top * width, bottom * width)
  for x in 0..width by lanes {
    // The next row of blocks will read four more lines.
    for n in 0..block_side {
      slice.prefetch(bottom_start + block_side * x + n * lanes)
      target.prefetch(block_side * x + (n + 32) * lanes)
    }

    lines = four(n => padded_row_at(slice, starts[n] + x))

    store_lines(lines, x, edit target, proof_only(picture), proof_only(y))

    var found = Extremes.of(lines[0])
    for n in 1..block_side { found.include(Extremes.of(lines[n])) }
    prove has_lines(found, picture, x, y, min(y + 4, height)) by {
      four_lines_are_included(found, lines, picture, x, y)
    }

    columns.blocks.put(x, found)

    include_lines(
      slice,
      top_start + x,
      y - top,
      width,
      edit found,
      proof_only(Spot { picture, x, y: top }),
    )
    include_lines(
      slice,
      starts[3] + width + x,
      bottom - y - block_side,
      width,
      edit found,
      proof_only(Spot { picture, x, y: min(y + 4, height) }),
    )
    prove has_lines(found, picture, x, top, bottom)
    columns.reaches.put(columns.margin + x, found)
  }

  // The last row of lanes ran on past the edge of the scan.
  columns.blocks.put(width, Extremes.empty())
  columns.reaches.put(columns.margin + width, Extremes.empty())
}

// Stores 32 voxels from each of four lines, which start at `x`.
inline fn store_lines(
  lines: [Row; 4],
  x: Size,
  edit target: [u16],
  picture: ProofOnly<Picture>,
  y: ProofOnly<Int>,
) {
  proved require x % lanes == 0 and x < picture.shape.x and is_stored_row(target, picture, y, x)
  proved require every n in 0..4 {
    is_line(lines[n], picture, x, min(y + n, picture.shape.y - 1))
  }

  claim is_stored_row(target, picture, y, min(x + lanes, picture.shape.x))

  rows = to_blocks(lines)
  for n, row in rows { put_row(row, block_side * x + n * lanes, edit target) }
  prove 4 * x + 128 <= target.size and target[..4 * x] == (old target)[..4 * x]
  prove every n in 0..4 {
    every k in 0..lanes { target[place_in_row(x + k, n)] == lines[n][k] }
  }
}

// Includes the row of lanes at `start`, and those below it, up to `count` of them.
inline fn include_lines(
  slice: [u16],
  start: Size,
  count: Int,
  width: Side,
  edit found: Extremes,
  spot: ProofOnly<Spot>,
) {
  spec picture = spot.picture
  proved require picture.voxels == slice
    and picture.shape.x == width
    and slice.size == width * picture.shape.y
  proved require 0 <= spot.x
    and 0 <= spot.y
    and start == spot.y * width + spot.x
    and spot.y + count <= picture.shape.y
  claim found.covers(old found) and has_lines(found, picture, spot.x, spot.y, spot.y + count)

  var at = start
  for n in 0..count {
    invariant at == (spot.y + n) * width + spot.x

    line = padded_row_at(slice, at)
    found.include(Extremes.of(line))
    at += width
  }
}

// Lanes that are past the end of the slice are 0.
inline fn padded_row_at(slice: [u16], at: Size) -> Row {
  claim every k in 0..lanes {
    if at + k < slice.size { result[k] == slice[at + k] }
  }

  if at + lanes <= slice.size { return row_at(slice, at) }
  var row: Row = [0; lanes]
  for k in 0..slice.size - at { row[k] = slice[at + k] }
  row
}

// Turns 32 voxels from each of four lines into four rows, each with a slice of two blocks.
inline fn to_blocks(lines: [Row; 4]) -> [Row; 4] {
  claim every n in 0..4 {
    every k in 0..lanes { result[k / 8][k % 8 / 4 * 16 + 4 * n + k % 4] == lines[n][k] }
  }

  // Each of these has two lines of four blocks.
  var halves: [Row; 4] = [[0; lanes]; 4], blocks: [Row; 4] = [[0; lanes]; 4]
  for n in 0..4 {
    for k in 0..lanes {
      halves[n][k] = lines[n / 2 * 2 + k / 4 % 2][n % 2 * 16 + k / 8 * 4 + k % 4]
    }
  }

  for n in 0..4 {
    for k in 0..lanes {
      blocks[n][k] = halves[k / 8 % 2 * 2 + n / 2][n % 2 * 16 + k / 16 * 8 + k % 8]
    }
  }

  blocks
}

// Returns the extremes of the blocks from `first` on, out of `count`, given those of each column.
// Each block has four columns, and a margin on both sides.
inline fn by_blocks(line: ExtremesList, first: Size, count: Size, margin: Size) -> Extremes {
  claim every k in 0..min(count - first, lanes) {
    every i in 0..block_side + 2 * margin {
      result.at(k).covers(line.bounds(block_side * (first + k) + i))
    }
  }

  start = first * block_side
  var parts = four(n => line.at(start + n * lanes + 2 * margin))
  for shift in 0..2 * margin by block_side {
    invariant every n in 0..4 { has_shifts(parts[n], line, start + n * lanes, shift, margin) }

    for n in 0..4 {
      parts[n] = with_shift(parts[n], line, start + n * lanes, shift, proof_only(margin))
    }
  }

  var blocks = by_fours(parts)
  proof shifts_cover_reach(blocks, parts, line, first, margin)
  blocks.keep_first(count - first)
  blocks
}

inline fn with_shift(
  part: Extremes,
  line: ExtremesList,
  start: Int,
  shift: Int,
  margin: ProofOnly<Int>,
) -> Extremes {
  proved require shift % 4 == 0 and has_shifts(part, line, start, shift, margin)
  claim has_shifts(result, line, start, shift + 4, margin)

  var joined = part
  joined.include(line.at(start + shift))

  joined
}

// Joins each four lanes into one.
inline fn by_fours(parts: [Extremes; 4]) -> Extremes {
  claim every n in 0..4 {
    every k in 0..lanes { result.at(8 * n + k / 4).covers(parts[n].at(k)) }
  }

  parts[0].by_pairs(parts[1]).by_pairs(parts[2].by_pairs(parts[3]))
}

// Whether it has all that the layers from slice `z` on need of the slices that have arrived.
pub spec fn Band.remembers(self, volume: Volume, z: Int) -> Bool {
  opaque
  volume.shape == @shape and every slice in max(z - @margin, 0)..volume.slices.size {
    @has_reaches(volume.picture(slice), slice)
      and (slice < z or @has_blocks(volume.picture(slice), slice))
  }
}

// Whether just the slices that the layer at `z` needs have arrived, and it remembers them.
pub spec fn Band.is_ready(self, volume: Volume, z: Int) -> Bool {
  0 <= z < @shape.z
    and z % brick_side == 0
    and @remembers(volume, z)
    and volume.slices.size == min(z + brick_side + @margin, @shape.z)
}

// The lowest corner of a block, in one of its bricks in the layer at `z`.
pub spec fn Band.corner(self, number: Int, block: Int, z: Int) -> (Int, Int, Int) {
  in_row = @shape.in_row()
  (
    number % in_row * 8 + block % 2 * 4,
    @from_y + number / in_row * 8 + block / 2 % 2 * 4,
    z + block / 4 * 4,
  )
}

// The same for the block's kth voxel.
pub spec fn Band.voxel(self, number: Int, block: Int, k: Int, z: Int) -> (Int, Int, Int) {
  (left, top, front) = @corner(number, block, z)
  (left + k % 4, top + k / 4 % 4, front + k / 16)
}

// Whether a layer has the band's voxels.
pub spec fn Band.is_layer(self, layer: Layer, volume: Volume) -> Bool {
  every n, slice in layer.slices {
    layer.z + n >= @shape.z or is_stored(slice, volume.picture(layer.z + n), @from_y, @to_y)
  }
}

// Whether a group has the extremes of each block in one of its bricks, and of that block's reach.
pub spec fn Band.is_in_group(self, number: Int, group: Group, volume: Volume, z: Int) -> Bool {
  opaque
  every block in 0..8 {
    ((left, top, front), lane) = (@corner(number, block, z), number % group_size * 2 + block % 2)
    if left < @shape.x and top < @shape.y and front < @shape.z {
      has_block(group.blocks[block / 2].at(lane), volume, left, top, front, 0)
        and has_block(group.reaches[block / 2].at(lane), volume, left, top, front, @margin)
    }
  }
}

// Whether some extremes have all that's within a margin of the block whose corner is given.
pub spec fn has_block(
  bounds: Bounds,
  volume: Volume,
  left: Int,
  top: Int,
  front: Int,
  margin: Int,
) -> Bool {
  opaque
  every z in max(front - margin, 0)..min(front + 4 + margin, volume.shape.z) {
    has_around(bounds, volume.picture(z), left, top, margin)
  }
}

// Returns the extremes of the nth group in the layer that starts at slice `z`. Every slice that's
// within the margin of the layer has to be in.
pub inline fn Band.group(self, n: Size, z: Size) -> Group {
  claim @has_slots(result, n, z)

  blocks = four(
    quarter => @slot_at(@blocks, (z / block_side + quarter / 2) % @block_slots(), quarter % 2, n)
  )

  // `start` is how far a slot starts after the reach of the layer's lower half does.
  (depth, slots) = (@reach_depth(), @reach_slots())
  has_upper_half = z + block_side < @shape.z
  var reaches = [Extremes.empty(); 4], slot = z / depth % slots
  prove depth == @depth() and slots == @slots()
  for count in 0..slots {
    invariant slot == (z / depth + count) % slots

    start = count * depth
    found = [@slot_at(@reaches, slot, 0, n), @slot_at(@reaches, slot, 1, n)]
    spec was = reaches
    for half_y in 0..2 {
      if start < block_side + 2 * @margin_z() { reaches[half_y].include(found[half_y]) }
      if start >= block_side and has_upper_half { reaches[half_y + 2].include(found[half_y]) }
    }

    prove @has_slot(reaches, n, z, count)
    prove every done in 0..count { @has_slot(reaches, n, z, done) } by {
      slot_stays(self, reaches, was, n, z, done)
    }

    slot = if slot + 1 < slots { slot + 1 } else { 0 }
  }

  Group { blocks, reaches }
}

// Returns the lanes of the nth group in one half of a slot.
inline fn Band.slot_at(self, ring: ExtremesList, slot: Size, half_y: Int, n: Size) -> Extremes {
  claim @is_slot(result, ring, slot, half_y, n)

  ring.at((2 * slot + half_y) * @half_size() + n * lanes)
}

// Forgets what the layers after the one at `z` don't need, to make room for more slices.
pub fn Band.forget_layer(edit self, z: Size, volume: ProofOnly<Volume>) {
  spec was = old self
  claim @is_like(was)
  claim if was.is_ready(volume, z) and z + brick_side < was.shape.z {
    @remembers(volume, z + brick_side)
  }

  size = 2 * @half_size()
  forget_slots(z / block_side, 2, @block_slots(), size, edit @blocks)
  forget_slots(z / @reach_depth(), brick_side / @reach_depth(), @reach_slots(), size, edit @reaches)
  proof {
    if was.is_ready(volume, z) and z + brick_side < was.shape.z {
      later_slices_stay(self, was, volume, z)
    }
  }
}

// Empties `count` slots of a ring, from `first` on.
inline fn forget_slots(first: Size, count: Size, slots: Size, size: Size, edit ring: ExtremesList) {
  proved require slots > 0
  claim are_kept(ring, old ring, first, count, slots, size)

  for n in 0..count {
    invariant are_kept(ring, old ring, first, n, slots, size)

    start = (first + n) % slots * size
    ring.empty_out(start, start + size)
  }
}
