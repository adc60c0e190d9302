// A brick is a cube of eight blocks, where block x + 2y + 4z is in half x, y and z. It's stored as
// an entry in the file's trailer, and a body.
//
// Either the whole brick shares one grid, or it's split and each block has its own, whichever is
// smaller. A uniform brick is one whose shared grid has no width, and it has no body at all.
//
//   A grid    1 byte: the width, plus 32 if it's fine. 2 bytes: the base
//   An entry  the shared grid, or else the byte 128 and the body's size in 2 bytes
//   A body    the eight grids if it's split, each block's planes, and a 4-byte checksum, which
//             stamps.stet describes

import crc
import ./cells { Grid }
import ./grid { Quantizer, max_width }
import ./planes { plane_size }
import ./rows { eight }
import ./space { Point, Shape, Volume }

pub const brick_side = 8
pub const blocks_in_brick = 8

pub fn count_in(shape: Shape) -> Int {
  shape.x.ceil_div(brick_side) * shape.y.ceil_div(brick_side) * shape.z.ceil_div(brick_side)
}

// Returns the number of the brick that holds a voxel of a scan.
pub inline fn number_at(voxel: Point, shape: Shape) -> Size {
  row = voxel.z / brick_side * shape.y.ceil_div(brick_side) + voxel.y / brick_side
  row * shape.x.ceil_div(brick_side) + voxel.x / brick_side
}

// Returns the lowest corner of a scan's brick.
pub fn corner_of(number: Size, shape: Shape) -> Point {
  (in_row, rows) = (shape.x.ceil_div(brick_side), shape.y.ceil_div(brick_side))
  row = number / in_row
  Point { x: number % in_row * brick_side, y: row % rows * brick_side, z: row / rows * brick_side }
}

pub const entry_size = 3
pub const grid_size = 3
pub const grids_size = blocks_in_brick * grid_size
pub const checksum_size = 4
pub const width_bits: u8 = 31
pub const fine_flag: u8 = 32
pub const split_tag: u8 = 128

// Whether it can be a grid's first byte.
pub spec fn is_grid_tag(tag: Int) -> Bool { 0 <= tag <= max_width or 32 <= tag <= 32 + max_width }

// The grid that a tag and a base describe.
pub spec fn grid_of(tag: u16, base: u16, quantizer: Quantizer) -> Grid {
  Grid { cells: quantizer.cells(base, tag / 32), width: tag % 32 }
}

// The grids of a brick's eight blocks.
pub spec data Layout { is_split: Bool, tags: [u16; 8], bases: [u16; 8] }

// What a brick's entry says, along with the start of its body if it's split.
pub spec fn Layout.of(tag: u16, value: u16, contents: [u8]) -> Layout {
  if tag != split_tag {
    return Layout { is_split: false, tags: [tag; 8], bases: [value; 8] }
  }

  Layout {
    is_split: true,
    tags: eight(block => contents.get(grid_size * block) else 0),
    bases: eight(block => contents.le16(grid_size * block + 1) else 0),
  }
}

pub spec fn Layout.width(self, block: Int) -> Int {
  if 0 <= block < 8 { @tags[block] % 32 } else { 0 }
}

// Where a block's planes start in the body. They end where the next block's start.
pub spec fn Layout.start(self, block: Int) -> Int {
  decreases block
  claim result >= if @is_split { grids_size } else { 0 }

  if block <= 0 {
    return if @is_split { grids_size } else { 0 }
  }

  @start(block - 1) + plane_size * @width(block - 1)
}

pub proof fn starts_rise(layout: Layout, a: Int, b: Int) {
  require a <= b
  claim layout.start(a) <= layout.start(b)
}

// A brick as it's stored. `contents` is its body without the checksum.
pub spec data Stored { layout: Layout, contents: [u8] }

pub spec fn Stored.of(tag: u16, value: u16, body: [u8]) -> Stored {
  contents = body[..max(body.size - checksum_size, 0)]
  Stored { layout: Layout.of(tag, value, contents), contents }
}

// Whether its grids are valid, and account for its size.
pub spec fn Stored.is_valid(self) -> Bool {
  @contents.size == @layout.start(8) and every tag in @layout.tags { is_grid_tag(tag) }
}

pub spec fn Stored.grid(self, block: Int, quantizer: Quantizer) -> Grid {
  require 0 <= block < 8

  grid_of(@layout.tags[block], @layout.bases[block], quantizer)
}

// Whether the kth voxel of a block has this code.
pub spec fn Stored.has_code(self, block: Int, k: Int, code: Int) -> Bool {
  (start, end) = (@layout.start(block), @layout.start(block + 1))
  start <= end <= @contents.size and planes.has_code(@contents[start..end], k, code)
}

// Whether a density fits its block's grid, and that voxel has its code.
pub spec fn Stored.has(self, block: Int, k: Int, density: Int, quantizer: Quantizer) -> Bool {
  require 0 <= block < 8

  grid = @grid(block, quantizer)
  grid.holds(density) and @has_code(block, k, grid.code(density))
}

// Whether `decoded` is the rounding of any density that a voxel has. A voxel is given by its place
// in the brick.
pub spec fn Stored.gives(self, x: Int, y: Int, z: Int, decoded: Int, quantizer: Quantizer) -> Bool {
  opaque
  if x < 0 or y < 0 or z < 0 { return false }
  (block, k) = (block_at(x, y, z), place_in_block(x, y, z))
  every density in 0..65536 {
    if @has(block, k, density, quantizer) { decoded == @grid(block, quantizer).rounded(density) }
  }
}

// Whether it has one of a scan's voxels, on a fine grid if that's near a boundary.
pub spec fn Stored.keeps(
  self,
  x: Int,
  y: Int,
  z: Int,
  volume: Volume,
  margin: Int,
  quantizer: Quantizer,
) -> Bool {
  opaque
  if x < 0 or y < 0 or z < 0 { return false }
  block = block_at(x, y, z)
  @has(block, place_in_block(x, y, z), volume.at(x, y, z), quantizer)
    and (@layout.tags[block] >= fine_flag
      or volume.is_far_from_boundary(x, y, z, margin, quantizer.thresholds))
}

// To decode a voxel, it's enough to find its code and decode that.
pub proof fn code_gives_density(
  stored: Stored,
  x: Int,
  y: Int,
  z: Int,
  code: Int,
  decoded: Int,
  quantizer: Quantizer,
) {
  require x >= 0, y >= 0, z >= 0

  spec (block, k) = (block_at(x, y, z), place_in_block(x, y, z))
  spec grid = stored.grid(block, quantizer)

  require stored.has_code(block, k, code), grid.decodes(code, decoded)

  claim stored.gives(x, y, z, decoded, quantizer)

  packed = stored.contents[stored.layout.start(block)..stored.layout.start(block + 1)]
  prove every density in 0..65536 {
    if stored.has(block, k, density, quantizer) { grid.code(density) == code }
  } by {
    planes.code_is_unique(packed, k, code, grid.code(density))
  }
}

// These find a voxel in its brick, from its place in the brick or in the scan.
pub spec fn block_at(x: Int, y: Int, z: Int) -> Int { x % 8 / 4 + y % 8 / 4 * 2 + z % 8 / 4 * 4 }

pub spec fn place_in_block(x: Int, y: Int, z: Int) -> Int { x % 4 + y % 4 * 4 + z % 4 * 16 }

// Returns the size of a body, from a valid entry's first byte, which is its tag, and the number
// that follows that.
pub inline fn body_size(tag: u16, value: u16) -> u16 {
  width = tag & width_bits
  shared = if width == 0 { 0 } else { blocks_in_brick * plane_size * width + checksum_size }
  if tag == split_tag { value } else { shared }
}

// The same, from the entry's bytes.
pub inline fn size_in(entry: [u8]) -> Size { body_size(entry[0], entry.load_le16(1)) }

// Returns the total size of the bodies of some entries.
pub fn bodies_size(entries: [u8]) -> Size {
  claim result == offset_at(entries, entries.size / entry_size)

  var total = 0
  for n in 0..entries.size / entry_size { total += size_in(entries.chunk(n, entry_size)) }
  total
}

// These read the nth of some entries.
pub spec fn tag_at(entries: [u8], n: Int) -> u16 { entries.get(entry_size * n) else 0 }
pub spec fn value_at(entries: [u8], n: Int) -> u16 { entries.le16(entry_size * n + 1) else 0 }

pub spec fn size_at(entries: [u8], n: Int) -> Int {
  body_size(tag_at(entries, n), value_at(entries, n))
}

// The total size of the bodies of the first n, which is where the next one starts.
pub spec fn offset_at(entries: [u8], n: Int) -> Int {
  decreases n
  claim result >= 0

  if n <= 0 { 0 } else { offset_at(entries, n - 1) + size_at(entries, n - 1) }
}

pub proof fn offsets_rise(entries: [u8], a: Int, b: Int) {
  require a <= b
  claim offset_at(entries, a) <= offset_at(entries, b)
}

pub proof fn later_entries_are_ignored(entries: [u8], longer: [u8], count: Int) {
  require entries.is_prefix_of(longer), count * entry_size <= entries.size
  claim offset_at(longer, count) == offset_at(entries, count)
  claim every n in 0..count {
    tag_at(longer, n) == tag_at(entries, n) and value_at(longer, n) == value_at(entries, n)
  }

  decreases count

  if count > 0 { later_entries_are_ignored(entries, longer, count - 1) }
}

// The nth of some bodies. It's empty if they end too soon.
pub spec fn body_at(entries: [u8], bodies: [u8], n: Int) -> [u8] {
  (start, end) = (offset_at(entries, n), offset_at(entries, n + 1))
  if start <= end <= bodies.size { bodies[start..end] } else { [] }
}

// Writing the nth body leaves the earlier ones alone.
pub proof fn earlier_bodies_stay(entries: [u8], before: [u8], after: [u8], n: Int) {
  spec at = offset_at(entries, n)

  require before.size == after.size, at <= after.size, after[..at] == before[..at]

  claim every earlier in 0..n {
    body_at(entries, after, earlier) == body_at(entries, before, earlier)
  }
}

pub spec fn Stored.at(entries: [u8], bodies: [u8], n: Int) -> Stored {
  Stored.of(tag_at(entries, n), value_at(entries, n), body_at(entries, bodies, n))
}

// Whether there's just a body for each entry, with nothing left over.
pub spec fn are_whole(entries: [u8], bodies: [u8]) -> Bool {
  entries.size % entry_size == 0 and bodies.size == offset_at(entries, entries.size / entry_size)
}

proof fn offsets_follow_on(entries: [u8], more: [u8], n: Int) {
  spec (count, all) = (entries.size / entry_size, entries + more)

  require entries.size % entry_size == 0, n >= 0

  claim tag_at(all, count + n) == tag_at(more, n) and value_at(all, count + n) == value_at(more, n)
  claim offset_at(all, count + n) == offset_at(entries, count) + offset_at(more, n)

  decreases n

  if n > 0 { offsets_follow_on(entries, more, n - 1) }
}

// Whatever follows some bricks, they stay the same.
pub proof fn brick_stays(entries: [u8], bodies: [u8], all_entries: [u8], all_bodies: [u8], n: Int) {
  spec count = entries.size / entry_size

  require entries.is_prefix_of(all_entries),
    bodies.is_prefix_of(all_bodies),
    bodies.size == offset_at(entries, count),
    0 <= n < count

  claim Stored.at(all_entries, all_bodies, n) == Stored.at(entries, bodies, n)

  later_entries_are_ignored(entries, all_entries, n)
}

// Joining two runs of bricks changes none of them.
pub proof fn bricks_follow_on(entries: [u8], bodies: [u8], more_entries: [u8], more_bodies: [u8]) {
  spec (count, more) = (entries.size / entry_size, more_entries.size / entry_size)
  spec (all_entries, all_bodies) = (entries + more_entries, bodies + more_bodies)

  require are_whole(entries, bodies), are_whole(more_entries, more_bodies)

  claim are_whole(all_entries, all_bodies) by { offsets_follow_on(entries, more_entries, more) }
  claim every n in 0..count + more {
    Stored.at(all_entries, all_bodies, n)
      == if n < count {
        Stored.at(entries, bodies, n)
      } else {
        Stored.at(more_entries, more_bodies, n - count)
      }
  } by {
    if n < count {
      brick_stays(entries, bodies, all_entries, all_bodies, n)
    } else {
      offsets_follow_on(entries, more_entries, n - count)
    }
  }
}

pub spec fn are_valid_entries(entries: [u8]) -> Bool {
  every n in 0..entries.size / entry_size { is_valid(tag_at(entries, n)) }
}

// Whether `bodies` starts with a valid body for each entry.
pub spec fn are_valid(entries: [u8], bodies: [u8]) -> Bool {
  opaque
  count = entries.size / entry_size
  offset_at(entries, count) <= bodies.size
    and every n in 0..count { Stored.at(entries, bodies, n).is_valid() }
}

// A whole scan as it's stored.
pub spec data StoredScan { shape: Shape, entries: [u8], bodies: [u8], quantizer: Quantizer }

// The brick that holds a voxel.
pub spec fn StoredScan.brick(self, x: Int, y: Int, z: Int) -> Stored {
  Stored.at(@entries, @bodies, (z / 8 * @shape.in_column() + y / 8) * @shape.in_row() + x / 8)
}

// Whether `decoded` is the rounding of any density that a voxel has.
pub spec fn StoredScan.gives(self, x: Int, y: Int, z: Int, decoded: u16) -> Bool {
  opaque
  @brick(x, y, z).gives(x % 8, y % 8, z % 8, decoded, @quantizer)
}

// Whether it keeps every voxel of a scan.
pub spec fn StoredScan.keeps(self, volume: Volume, margin: Int) -> Bool {
  opaque
  every z in 0..@shape.z {
    every y in 0..@shape.y {
      every x in 0..@shape.x { @brick(x, y, z).keeps(x, y, z, volume, margin, @quantizer) }
    }
  }
}

// Whether it gives each voxel of a box.
pub spec fn StoredScan.gives_box(self, corner: Point, box: Shape, voxels: [u16]) -> Bool {
  voxels.size == box.volume() and every z in 0..box.z {
    every y in 0..box.y {
      every x in 0..box.x {
        voxels.get(box.place(x, y, z)) is some(decoded)
          and @gives(corner.x + x, corner.y + y, corner.z + z, decoded)
      }
    }
  }
}

pub inline fn is_valid(tag: u16) -> Bool {
  (tag == split_tag) | (tag & ~u16(fine_flag) <= max_width)
}

pub inline fn is_uniform(tag: u8) -> Bool { tag & ~fine_flag == 0 }

// The checksum starts from the brick's number, so a body that's read from the wrong place fails it.
pub inline fn checksum(contents: [u8], number: Size) -> u32 {
  crc.crc32c(u32.wrap(number), contents)
}

pub inline fn put_checksum(stored: u32, edit body: [u8]) {
  claim body.size >= checksum_size
    and body[..body.size - checksum_size] == (old body)[..body.size - checksum_size]

  body.store_le32(body.size - checksum_size, stored)
}

// Whether a body has the right size and checksum, and its grids are valid and account for that
// size. `stamp` is its layer's.
pub inline fn is_intact(entry: [u8], body: [u8], number: Size, stamp: u32) -> Bool {
  proved require entry.size == entry_size
  spec stored = Stored.of(tag_at(entry, 0), value_at(entry, 0), body)
  claim never panics
  claim if result and is_valid(tag_at(entry, 0)) { stored.is_valid() }

  if body.size != size_in(entry) { return false }
  tag = entry[0]
  prove if is_valid(tag) { tag == split_tag or is_grid_tag(tag) }
  if is_uniform(tag) { return true }
  end = body.size - checksum_size
  if end < 0 { return false }
  if tag == split_tag {
    if end < grids_size { return false }
    var widest = u8(0), plane_count = 0
    for n in 0..blocks_in_brick {
      invariant widest > max_width
        or (stored.layout.start(n) == grids_size + plane_count * plane_size
          and every done in 0..n { is_grid_tag(stored.layout.tags[done]) })

      prove stored.layout.tags[n] == body[n * grid_size]
      width = body[n * grid_size] & ~fine_flag
      widest = max(widest, width)
      plane_count += width
    }

    if widest > max_width or end != grids_size + plane_count * plane_size { return false }
  }

  prove if is_valid(tag) { stored.is_valid() }
  (checksum(body[..end], number) ^ stamp) == body.load_le32(end)
}
