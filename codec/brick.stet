// Stores one brick, which is a cube of eight blocks, as an entry in the index and a body.
//
// Either the whole brick shares one grid, or it's split and each block has its own, whichever is
// smaller. A uniform brick is one whose shared grid has no width, and it has no body at all.
//
//   A grid    1 byte: the width, plus 32 if it's fine. 2 bytes: the base
//   An entry  the shared grid, or else the byte 128 and the body's size in 2 bytes
//   A body    the eight grids if it's split, each block's planes, and a 4-byte checksum

import crc
import ./grid { Block, Grid, Quantizer, Width, block_side, block_volume, max_width }
import ./planes { plane_size }
import ./space { Point, Shape }

pub const brick_side = 8
pub const blocks_in_brick = 8

// Block number x + 2y + 4z is in half x, y and z of the brick.
pub type Brick = [Block; blocks_in_brick]

// Has bit n set if it includes block n.
pub type BlockSet = u8

// Returns the block that holds a voxel of a brick, and the voxel's place in that block.
pub inline fn locate(x: Size, y: Size, z: Size) -> (Size, Size) {
  block = x / block_side + 2 * (y / block_side) + 4 * (z / block_side)
  (block, x % block_side + block_side * (y % block_side + block_side * (z % block_side)))
}

pub fn count_in(shape: Shape) -> Int {
  shape.x.ceil_div(brick_side) * shape.y.ceil_div(brick_side) * shape.z.ceil_div(brick_side)
}

// Returns the number of the brick that holds a voxel of a scan.
pub inline fn number_at(voxel: Point, shape: Shape) -> Size {
  row = voxel.z / brick_side * shape.y.ceil_div(brick_side) + voxel.y / brick_side
  row * shape.x.ceil_div(brick_side) + voxel.x / brick_side
}

// Returns the lowest corner of a scan's brick.
pub fn corner_of(number: Size, shape: Shape) -> Point {
  (in_row, rows) = (shape.x.ceil_div(brick_side), shape.y.ceil_div(brick_side))
  row = number / in_row
  Point { x: number % in_row * brick_side, y: row % rows * brick_side, z: row / rows * brick_side }
}

pub type Entry = whole(Grid) | split(u16)

pub const entry_size = 3
pub const grid_size = 3
pub const grids_size = blocks_in_brick * grid_size
const checksum_size = 4
pub const width_bits: u8 = 31
pub const fine_flag: u8 = 32
pub const split_tag: u8 = 128

inline fn put_grid(grid: Grid, edit output: List<u8>) {
  output.push(u8(grid.width) | if grid.is_fine { fine_flag } else { 0 })
  output.put_le16(grid.base)
}

pub inline fn Entry.put(self, edit index: List<u8>) {
  match self {
    :whole(grid) => put_grid(grid, edit index)
    :split(size) => {
      index.push(split_tag)
      index.put_le16(size)
    }
  }
}

pub inline fn Entry.body_size(self) -> Size {
  match self {
    :whole(grid) if grid.width == 0 => 0
    :whole(grid) => blocks_in_brick * grid.width * plane_size + checksum_size
    :split(size) => size
  }
}

// The same, from a valid entry's first byte, which is its tag, and the number that follows that.
pub inline fn body_size(tag: u16, value: u16) -> u16 {
  width = tag & width_bits
  shared = if width == 0 { 0 } else { blocks_in_brick * plane_size * width + checksum_size }
  if tag == split_tag { value } else { shared }
}

pub inline fn is_valid(tag: u16) -> Bool {
  (tag == split_tag) | (tag & ~u16(fine_flag) <= max_width)
}

pub inline fn is_uniform(tag: u8) -> Bool { tag & ~fine_flag == 0 }

// The checksum starts from the brick's number, so a body that's read from the wrong place fails it.
inline fn checksum(contents: [u8], number: Size) -> u32 { crc.crc32c(u32.wrap(number), contents) }

inline fn extremes(block: Block) -> (u16, u16) {
  var low = u16(65535), high = u16(0)
  for k in 0..block_volume { (low, high) = (min(low, block[k]), max(high, block[k])) }
  (low, high)
}

// Appends the brick's body to `bodies`, and returns its entry.
pub simd fn encode(
  brick: Brick,
  fine: BlockSet,
  number: Size,
  quantizer: Quantizer,
  edit bodies: List<u8>,
) -> Entry {
  var lows = [u16(0); blocks_in_brick], highs = [u16(0); blocks_in_brick]
  var low = u16(65535), high = u16(0)
  for n in 0..blocks_in_brick {
    (lows[n], highs[n]) = extremes(brick[n])
    (low, high) = (min(low, lows[n]), max(high, highs[n]))
  }

  whole = quantizer.fit(low, high, fine != 0)
  if whole.width == 0 { return :whole(whole) }

  var grids = [whole; blocks_in_brick], split_size = grids_size + checksum_size
  for n in 0..blocks_in_brick {
    grids[n] = quantizer.fit(lows[n], highs[n], (fine >> n) & 1 != 0)
    split_size += grids[n].width * plane_size
  }

  start = bodies.size
  is_split = split_size < Entry.whole(whole).body_size()
  if is_split {
    for grid in grids { put_grid(grid, edit bodies) }
  }

  for n in 0..blocks_in_brick {
    grid = if is_split { grids[n] } else { whole }
    planes.pack(quantizer.codes(grid, brick[n]), grid.width, edit bodies)
  }

  bodies.put_le32(checksum(bodies[start..], number))
  if is_split { :split(u16(split_size)) } else { :whole(whole) }
}

// Whether a body has the right checksum, and its grids are valid and account for its size.
// `tag` is the first byte of its entry.
pub inline fn is_intact(tag: u8, body: [u8], number: Size) -> Bool {
  if is_uniform(tag) { return true }
  end = body.size - checksum_size
  if end < 0 { return false }
  if tag == split_tag {
    if end < grids_size { return false }
    var widest = u8(0), plane_count = 0
    for n in 0..blocks_in_brick {
      width = body[n * grid_size] & ~fine_flag
      widest = max(widest, width)
      plane_count += width
    }

    if widest > max_width or end != grids_size + plane_count * plane_size { return false }
  }

  checksum(body[..end], number) == body.load_le32(end)
}
