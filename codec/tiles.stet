// Decodes slices through a row of bricks. A tile is the 8×8 part of a slice that's in one brick.
//
// A tile passes through four blocks, its quadrants, which are decoded side by side. It takes two
// rows of lanes, and a lane is in the same quadrant in both.
//
// A slice's direction is given as a `stride`, which is how far apart the voxels of a block are on
// the axis that it's across: 1 for x, 4 for y and 16 for z.

part proofs/lines, proofs/unpacking

import ./brick {
  Layout, Stored, brick_side, entry_size, fine_flag, grid_size, grids_size, offset_at, split_tag,
  width_bits,
}
import ./cache
import ./grid { Grids, Quantizer, block_side, block_volume, max_width }
import ./planes { CodeBytes, plane_size }
import ./rows { Row, four, lanes, put_row, row_at }
import ./space { Side }

// The entries of a row of bricks, and bytes that start with their bodies. Those have to be intact.
pub data Bricks { entries: [u8], bodies: [u8] }

// Which voxels of the tiles are wanted. The size of the output gives the number of lines.
pub data Crop { left: InBrick, top: InBrick, width: Side }

// Whether it's for a row of that many bricks, and an output of that size is whole lines of them.
pub spec fn Crop.fits(self, bricks: Bricks, size: Int) -> Bool {
  bricks.entries.size == (@left + @width).ceil_div(brick_side) * entry_size
    and size % @width == 0
    and size <= (brick_side - @top) * @width
}

// A slice through a strip, which is a row of bricks.
pub spec data StripSlice { bricks: Bricks, stride: Int, position: Int, quantizer: Quantizer }

// Whether `decoded` is what the bricks give for one of its voxels.
pub spec fn StripSlice.gives(self, column: Int, line: Int, decoded: u16) -> Bool {
  opaque
  stored = Stored.at(@bricks.entries, @bricks.bodies, column / brick_side)
  is_in_slice(decoded, @stride, column % brick_side, line, @position, stored, @quantizer)
}

// Whether some lines are right, up to a column of the row of bricks.
pub spec fn StripSlice.is_shown(self, lines: [u16], crop: Crop, end: Int) -> Bool {
  opaque
  every at, decoded in lines {
    (column, line) = (crop.left + at % crop.width, crop.top + at / crop.width)
    if column < end { @gives(column, line, decoded) }
  }
}

pub spec fn StripSlice.above(self, z: Int) -> StripSlice {
  StripSlice { ..self, position: @position + z }
}

// The same for it and the slices above it.
pub spec fn StripSlice.are_shown(self, slices: [[u16]], crop: Crop, end: Int) -> Bool {
  every z, lines in slices { @above(z).is_shown(lines, crop, end) }
}

pub type InBrick = Int where 0 <= it < brick_side

type Tile = [Row; 2]

// Returns the line of a tile that a lane is in.
inline fn line_of(row: Int, lane: Int) -> Int { lane / 8 % 2 + 2 * row + lane / 16 * 4 }

inline fn quadrant_of(lane: Int) -> Int { lane / 4 % 2 + lane / 16 * 2 }

// Whether `decoded` is what a brick gives for a column and a line of its slice at `position`.
pub spec fn is_in_slice(
  decoded: u16,
  stride: Int,
  column: Int,
  line: Int,
  position: Int,
  stored: Stored,
  quantizer: Quantizer,
) -> Bool {
  match stride {
    1 => stored.gives(position, column, line, decoded, quantizer)
    4 => stored.gives(column, position, line, decoded, quantizer)
    else => stored.gives(column, line, position, decoded, quantizer)
  }
}

// Returns the number of the block that's a quadrant of the tiles in one half of a brick.
inline fn block_of<stride>(half: Int, quadrant: Int) -> Int {
  match stride {
    1 => half + 2 * quadrant
    4 => 2 * half + quadrant % 2 + quadrant / 2 * 4
    else => 4 * half + quadrant
  }
}

// Planes are read eight at a time, even past the end of a body, which saves a branch on each width.
// So a body is handled as the start of a window that's large enough for any such read.
const window_size = grids_size + 255 * plane_size + max_width * plane_size

// The four blocks in one half of a brick.
type Quadrants {
  grids: Grids,
  lowest_base: u16,

  // Where each one's planes are in the body.
  starts: [Int; 4],

  // Whether all of the brick's widths are at most 2, as in plain rock, and whether any is over 8.
  is_narrow: Bool,
  is_wide: Bool,
}
  claim every base in @grids.bases { @lowest_base <= base }
  claim every width in @grids.widths { (width <= 2 or not @is_narrow) and (width <= 8 or @is_wide) }
  claim every start in @starts { 0 <= start <= grids_size + 255 * plane_size }

const each_byte: u64 = 0x0101_0101_0101_0101

// `entry` has the three bytes of the brick's entry, as a little-endian number.
inline fn Quadrants.read<stride>(entry: u32, window: [u8], half: Int) -> Quadrants {
  require window.size == window_size, 0 <= half < 2
  spec layout = Layout.of(u16(entry & 0xff), u16.wrap(entry >> 8), window)
  proved require every tag in layout.tags { brick.is_grid_tag(tag) }
  claim result.are_of<stride>(layout, half)

  var tags = u64(entry & 0xff) * each_byte, grids = [entry; 4], first_plane = 0
  if entry & 0xff == split_tag {
    tags = split_tags(window)
    grids = four(n => window.load_le32(grid_size * block_of<stride>(half, n)))
    first_plane = grids_size
  }

  // Byte n of `tags` is the first byte of block n's grid.
  prove every n in 0..8 { byte_of(tags, n) == layout.tags[n] }
  (own_tags, bases) = (four(n => u8.wrap(grids[n])), four(n => u16.wrap(grids[n] >> 8)))
  prove every n in 0..4 { own_tags[n] == layout.tags[block_of<stride>(half, n)] }

  prove every n in 0..4 { bases[n] == layout.bases[block_of<stride>(half, n)] }

  widths = tags & (u64(width_bits) * each_byte)
  proof widths_add_up(tags, layout)
  prove every n in 0..4 {
    own_tags[n] % 32 == byte_of(widths, block_of<stride>(half, n))
  }

  Quadrants {
    grids: lane_grids(own_tags, bases),
    lowest_base: min(min(bases[0], bases[1]), min(bases[2], bases[3])),
    starts: plane_starts<stride>(first_plane, widths, half),
    is_narrow: not has_byte_above(widths, 2),
    is_wide: has_byte_above(widths, 8),
  }
}

inline fn split_tags(window: [u8]) -> u64 {
  require window.size == window_size
  claim every n in 0..8 { byte_of(result, n) == window[grid_size * n] } by { cases n }

  var tags = u64(0)
  for n in 0..8 { tags |= u64(window[grid_size * n]) << (8 * n) }
  tags
}

// Returns where each quadrant's planes start, given a byte with the width of each block.
inline fn plane_starts<stride>(first_plane: Size, widths: u64, half: Int) -> [Int; 4] {
  require 0 <= half < 2
  claim every n in 0..4 {
    result[n]
      == first_plane + plane_size * byte_of(widths *% (each_byte - 1), block_of<stride>(half, n))
  }

  // This product adds up, in each byte, the widths of the blocks before that one.
  planes_before = (widths *% (each_byte - 1)) >> (8 * block_of<stride>(half, 0))
  four(n => first_plane + plane_size * Int((planes_before >> (8 * block_of<stride>(0, n))) & 0xff))
}

// Gives each lane the grid of its quadrant.
inline fn lane_grids(tags: [u8; 4], bases: [u16; 4]) -> Grids {
  proved require every tag in tags { brick.is_grid_tag(tag) }
  claim every k in 0..lanes {
    (tag, base) = (tags[quadrant_of(k)], bases[quadrant_of(k)])
    result.bases[k] == base
      and result.widths[k] == tag % 32
      and (result.fine[k] != 0) == (tag >= 32)
  }

  lane_tags = to_lanes(four(n => u16(tags[n])))
  var widths: Row = [0; lanes], fine: Row = [0; lanes]
  for k in 0..lanes {
    widths[k] = lane_tags[k] & width_bits
    fine[k] = lane_tags[k] & fine_flag
  }

  Grids(to_lanes(bases), widths, fine)
}

// Gives each lane the value of its quadrant.
inline fn to_lanes(values: [u16; 4]) -> Row {
  claim every k in 0..lanes { result[k] == values[quadrant_of(k)] }

  var row: Row = [0; lanes]
  for k in 0..lanes { row[k] = values[quadrant_of(k)] }
  row
}

inline fn has_byte_above(bytes: u64, limit: u64) -> Bool {
  proved require bytes & (128 * each_byte) == 0 and limit < 128
  claim result or every n in 0..8 { byte_of(bytes, n) <= limit }

  (bytes + (127 - limit) * each_byte) & (128 * each_byte) != 0
}

// Arranges the codes of a block in which each slice is one of a tile's quadrants.
inline fn to_tile<stride>(bytes: CodeBytes) -> Tile {
  claim every row in 0..2 {
    every k in 0..lanes {
      result[row][k] == bytes[place_of<stride>(quadrant_of(k), row, k)]
    }
  }

  column_stride = if stride == 1 { 4 } else { 1 }
  line_stride = if stride == 16 { 4 } else { 16 }
  var tile: Tile = [[0; lanes]; 2]
  for row in 0..2 {
    for k in 0..lanes {
      at = k % 4 * column_stride + line_of(row, k) % 4 * line_stride + quadrant_of(k) * stride
      tile[row][k] = bytes[at]
    }
  }

  tile
}

// Returns eight bits of each code of a tile, from the planes that start with `first_bit`.
inline fn Quadrants.one_tile<stride>(self, window: [u8], first_bit: Int, place: Int) -> Tile {
  require window.size == window_size, 0 <= place < block_side
  proved require first_bit == 0 or first_bit == 8
  claim every row in 0..2 {
    @has_bits<stride>(result[row], window, first_bit, place, row)
  }

  // The quadrants' planes are merged first, so that only one block has to be unpacked.
  var merged = [u64(0); 8]
  for n in 0..4 {
    invariant every bit in 0..8 {
      @is_merged<stride>(merged[bit], n, window, first_bit + bit, place)
    }

    packed = window[@starts[n] + first_bit * plane_size..][..8 * plane_size]
    prove every bit in 0..8 {
      packed.load_le64(bit * plane_size) == @plane(window, n, first_bit + bit)
    }

    for bit in 0..8 {
      merged[bit] |= moved_slice<stride>(packed.load_le64(bit * plane_size), place, n)
    }
  }

  bytes = if @is_narrow {
    planes.unpack<2>(bit => merged[bit])
  } else {
    planes.unpack<8>(bit => merged[bit])
  }

  tile = to_tile<stride>(bytes)
  prove every row in 0..2 { @has_bits<stride>(tile[row], window, first_bit, place, row) } by {
    merged_planes_have_bits<stride>(self, merged, bytes, tile[row], window, first_bit, place, row)
  }

  tile
}

// Returns the bits of one slice of a plane, moved to another slice.
inline fn moved_slice<stride>(plane: u64, from: Int, to: Int) -> u64 {
  require 0 <= from < block_side, 0 <= to < block_side
  claim every k in 0..block_volume {
    has_bit(result, k) == (k / stride % 4 == to and has_bit(plane, k + stride * (from - to)))
  }

  in_slice: u64 = match stride {
    1 => 0x1111_1111_1111_1111
    4 => 0x000f_000f_000f_000f
    else => 0xffff
  }

  ((plane >> (stride * from)) & in_slice) << (stride * to)
}

// The same for all four tiles across z, from `count` planes.
inline fn Quadrants.four_tiles<count>(self, window: [u8], first_bit: Int) -> [Row; 8] {
  require window.size == window_size
  proved require (first_bit == 0 or first_bit == 8) and (count == 8 or @is_narrow)
  claim every row in 0..8 {
    @has_bits<16>(result[row], window, first_bit, row / 2, row % 2)
  }

  var blocks: [CodeBytes; 4] = [[0; block_volume]; 4]
  for n in 0..4 {
    invariant every done in 0..n {
      every k, byte in blocks[done] {
        every bit in 0..count {
          has_bit(byte, bit) == has_bit(@plane(window, done, first_bit + bit), k)
        }
      }
    }

    packed = window[@starts[n] + first_bit * plane_size..][..8 * plane_size]
    prove every bit in 0..8 {
      packed.load_le64(bit * plane_size) == @plane(window, n, first_bit + bit)
    }

    blocks[n] = planes.unpack<count>(bit => packed.load_le64(bit * plane_size))
  }

  to_tiles(blocks)
}

// Arranges the codes of four blocks as the four tiles across z.
inline fn to_tiles(blocks: [CodeBytes; 4]) -> [Row; 8] {
  claim every row in 0..8 {
    every k in 0..lanes {
      result[row][k] == blocks[quadrant_of(k)][place_of<16>(row / 2, row % 2, k)]
    }
  }

  // Each of these has two slices of two blocks.
  var pairs: [CodeBytes; 4] = [[0; block_volume]; 4]
  for n in 0..4 {
    for k in 0..block_volume {
      pairs[n][k] = blocks[n / 2 * 2 + k / 32][n % 2 * 32 + k % 32]
    }
  }

  var rows: [Row; 8] = [[0; lanes]; 8]
  for z in 0..4 {
    var bytes: CodeBytes = [0; block_volume]
    for k in 0..block_volume {
      bytes[k] = pairs[k / 32 * 2 + z / 2][k / 16 % 2 * 32 + z % 2 * 16 + k % 16]
    }

    tile = to_tile<16>(bytes)
    (rows[2 * z], rows[2 * z + 1]) = (tile[0], tile[1])
  }

  rows
}

inline fn Quadrants.all_tiles(self, window: [u8], first_bit: Int) -> [Row; 8] {
  require window.size == window_size
  proved require first_bit == 0 or first_bit == 8
  claim every row in 0..8 {
    @has_bits<16>(result[row], window, first_bit, row / 2, row % 2)
  }

  if @is_narrow { @four_tiles<2>(window, first_bit) } else { @four_tiles<8>(window, first_bit) }
}

const low_bits: [u16; 16] = [0, 1, 3, 7, 15, 31, 63, 127, 255, 0, 0, 0, 0, 0, 0, 0]

// Returns the codes of some rows, which `unpack` gives eight bits at a time. The bits past a code's
// width came from other blocks' planes, and are dropped.
inline fn Quadrants.codes<n>(self, unpack: fn(Int) -> [Row; n]) -> [Row; n] {
  var codes = @low_codes<n>(unpack(0))
  if @is_wide { codes = @whole_codes<n>(codes, unpack(8)) }
  codes
}

inline fn Quadrants.low_codes<n>(self, bytes: [Row; n]) -> [Row; n] {
  claim every row in 0..n {
    every k in 0..lanes { result[row][k] == low_part(bytes[row][k], @grids.widths[k]) }
  }

  var codes = bytes
  for k in 0..lanes {
    mask = low_bits[Int(min(@grids.widths[k], 8))]
    for row in 0..n { codes[row][k] &= mask }
  }

  codes
}

inline fn Quadrants.whole_codes<n>(self, low: [Row; n], upper: [Row; n]) -> [Row; n] {
  claim every row in 0..n {
    every k in 0..lanes {
      result[row][k] == low[row][k] | high_part(upper[row][k], @grids.widths[k])
    }
  }

  var codes = low
  for k in 0..lanes {
    mask = low_bits[Int(min(@grids.widths[k].saturating_sub(8), 8))]
    for row in 0..n { codes[row][k] |= (upper[row][k] & mask) << 8 }
  }

  codes
}

// Decodes the tile that's at a position in a brick, given its entry and its window.
inline fn decode_tile<stride>(
  entry: u32,
  window: [u8],
  position: InBrick,
  quantizer: Quantizer,
) -> Tile {
  require window.size == window_size
  proved require is_valid_window(entry, window)
  claim every row in 0..2 {
    is_tile_row<stride>(result[row], row, position, stored_in(entry, window), quantizer)
  }

  proof window_has_layout(entry, window)
  (half, place) = (position / block_side, position % block_side)
  quadrants = Quadrants.read<stride>(entry, window, half)
  codes = quadrants.codes<2>(bit => quadrants.one_tile<stride>(window, bit, place))
  spec low = quadrants.one_tile<stride>(window, 0, place)
  spec upper = quadrants.one_tile<stride>(window, 8, place)
  tile = quantizer.densities(quadrants.grids, quadrants.lowest_base, codes)
  prove every row in 0..2 {
    is_tile_row<stride>(tile[row], row, position, stored_in(entry, window), quantizer)
  } by {
    unpacked = Unpacked {
      low: low[row],
      upper: upper[row],
      codes: codes[row],
      densities: tile[row],
    }

    row_is_decoded<stride>(unpacked, quadrants, entry, window, position, row, quantizer)
  }

  tile
}

// The same for the four tiles across z that are in one half of a brick.
inline fn decode_tiles(entry: u32, window: [u8], half: Int, quantizer: Quantizer) -> [Row; 8] {
  require window.size == window_size, 0 <= half < 2
  proved require is_valid_window(entry, window)
  claim every row in 0..8 {
    is_tile_row<16>(result[row], row % 2, 4 * half + row / 2, stored_in(entry, window), quantizer)
  }

  quadrants = Quadrants.read<16>(entry, window, half)
  codes = quadrants.codes<8>(bit => quadrants.all_tiles(window, bit))
  spec low = quadrants.all_tiles(window, 0)
  spec upper = quadrants.all_tiles(window, 8)
  rows = quantizer.densities(quadrants.grids, quadrants.lowest_base, codes)
  prove every row in 0..8 {
    is_tile_row<16>(rows[row], row % 2, 4 * half + row / 2, stored_in(entry, window), quantizer)
  } by {
    unpacked = Unpacked {
      low: low[row],
      upper: upper[row],
      codes: codes[row],
      densities: rows[row],
    }

    row_is_decoded<16>(unpacked, quadrants, entry, window, 4 * half + row / 2, row % 2, quantizer)
  }

  rows
}

// Returns `n` rows for the brick with the given entry, and moves past its body. Unless the brick is
// uniform, `decode` makes them from its entry and its window. `spare` is for the last few bodies.
inline fn next_brick<n>(
  entry: [u8],
  bodies: [u8],
  edit at: Size,
  edit spare: [u8; window_size],
  decode: fn(u32, [u8]) -> [Row; n],
) -> [Row; n] {
  require entry.size == entry_size

  value = entry.load_le16(1)
  if brick.is_uniform(entry[0]) { return [[value; lanes]; n] }

  rest = bodies[at..]
  size = brick.body_size(entry[0], value)
  at += size
  cache.prefetch_later_bodies(rest)
  if rest.size < window_size { spare[..size].copy_from(rest[..size]) }
  window = if rest.size < window_size { spare[..] } else { rest[..window_size] }
  decode(u32(entry[0]) | (u32(value) << 8), window)
}

// Decodes a tile of the next brick, whose body is at `at`.
inline fn next_tile<stride>(
  bricks: Bricks,
  n: Size,
  position: InBrick,
  quantizer: Quantizer,
  edit at: Size,
  edit spare: [u8; window_size],
) -> Tile {
  proved require is_next(bricks, n, at)
  spec stored = Stored.at(bricks.entries, bricks.bodies, n)
  claim never panics
  claim at == offset_at(bricks.entries, n + 1)
  claim every row in 0..2 {
    is_tile_row<stride>(result[row], row, position, stored, quantizer)
  }

  proof body_is_next(bricks, n)
  proof uniform_brick_gives_base<stride>(bricks, n, quantizer)
  next_brick<2>(
    bricks.entries.chunk(n, entry_size),
    bricks.bodies,
    edit at,
    edit spare,
    (word, window) => {
      prove stored_in(word, window) == stored
      decode_tile<stride>(word, window, position, quantizer)
    },
  )
}

// The same for the four tiles across z that are in one half of it.
inline fn next_tiles(
  bricks: Bricks,
  n: Size,
  half: Int,
  quantizer: Quantizer,
  edit at: Size,
  edit spare: [u8; window_size],
) -> [Row; 8] {
  require 0 <= half < 2
  proved require is_next(bricks, n, at)
  spec stored = Stored.at(bricks.entries, bricks.bodies, n)
  claim never panics
  claim at == offset_at(bricks.entries, n + 1)
  claim every row in 0..8 {
    is_tile_row<16>(result[row], row % 2, 4 * half + row / 2, stored, quantizer)
  }

  proof body_is_next(bricks, n)
  proof uniform_brick_gives_base<16>(bricks, n, quantizer)
  next_brick<8>(
    bricks.entries.chunk(n, entry_size),
    bricks.bodies,
    edit at,
    edit spare,
    (word, window) => {
      prove stored_in(word, window) == stored
      decode_tiles(word, window, half, quantizer)
    },
  )
}

// Tiles are collected this many at a time, and their lines are then copied to the output.
const batch_size = 32
const line_size = batch_size * brick_side

type Lines = [[u16; line_size]; brick_side]

inline fn put_tile(tile: Tile, column: Int, edit lines: Lines) {
  require 0 <= column < batch_size
  claim every line in 0..brick_side {
    every x in 0..line_size {
      lines[line][x]
        == if x / 8 == column {
          tile[line / 2 % 2][line / 4 * 16 + line % 2 * 8 + x % 8]
        } else {
          (old lines)[line][x]
        }
    }
  }

  for row in 0..2 {
    for part in 0..4 {
      for k in 0..8 {
        lines[line_of(row, 8 * part)][8 * column + k] = tile[row][8 * part + k]
      }
    }
  }
}

// Adds a brick's tile to its batch.
inline fn collect<stride>(tile: Tile, n: Size, edit lines: Lines, slice: ProofOnly<StripSlice>) {
  spec first = n - n % batch_size
  proved require slice.stride == stride and slice.is_collected(lines, first, n)
  proved require every row in 0..2 {
    is_tile_row<stride>(
      tile[row],
      row,
      slice.position,
      Stored.at(slice.bricks.entries, slice.bricks.bodies, n),
      slice.quantizer,
    )
  }

  claim slice.is_collected(lines, first, n + 1)

  put_tile(tile, n % batch_size, edit lines)
  prove every line in 0..brick_side {
    every x in 0..8 {
      slice.gives(8 * n + x, line, tile[line / 2 % 2][line / 4 * 16 + line % 2 * 8 + x])
    }
  } by {
    (row, k) = (line / 2 % 2, line / 4 * 16 + line % 2 * 8 + x)
    prove k % 8 == x and k / 8 % 2 + 2 * row + k / 16 * 4 == line
    prove is_in_slice(
      tile[row][k],
      stride,
      x,
      line,
      slice.position,
      Stored.at(slice.bricks.entries, slice.bricks.bodies, n),
      slice.quantizer,
    )
  }
}

// The same for its four tiles across z.
inline fn collect_four(
  rows: [Row; 8],
  n: Size,
  edit lines: [Lines; 4],
  slice: ProofOnly<StripSlice>,
) {
  spec first = n - n % batch_size
  spec stored = Stored.at(slice.bricks.entries, slice.bricks.bodies, n)
  proved require slice.stride == 16
    and every z in 0..4 { slice.above(z).is_collected(lines[z], first, n) }
  proved require every row in 0..8 {
    is_tile_row<16>(rows[row], row % 2, slice.position + row / 2, stored, slice.quantizer)
  }

  claim every z in 0..4 { slice.above(z).is_collected(lines[z], first, n + 1) }

  collect<16>([rows[0], rows[1]], n, edit lines[0], proof_only(slice.above(0)))
  collect<16>([rows[2], rows[3]], n, edit lines[1], proof_only(slice.above(1)))
  collect<16>([rows[4], rows[5]], n, edit lines[2], proof_only(slice.above(2)))
  collect<16>([rows[6], rows[7]], n, edit lines[3], proof_only(slice.above(3)))
}

// Copies what's wanted of the batch that starts with the tile `first`.
inline fn Crop.deliver(self, lines: Lines, first: Size, edit output: [u16]) {
  proved require first * brick_side < @left + @width
    and output.size % @width == 0
    and output.size <= (brick_side - @top) * @width
  claim never panics
  claim @is_delivered(output, old output, lines, first, output.size)

  start = first * brick_side
  (from, to) = (max(start, @left), min(start + line_size, @left + @width))
  var at = from - @left, line = Int(@top)
  while at < output.size {
    invariant at == from - @left + (line - @top) * @width
      and @top <= line <= @top + output.size / @width

    copy_line(lines[line][from - start..to - start], edit output[at..at + to - from])
    (at, line) = (at + @width, line + 1)
  }
}

// This is `copy_from` without the call, which would empty the vector registers.
inline fn copy_line(source: [u16], edit target: [u16]) {
  require target.size == source.size
  claim never panics
  claim target == source

  if source.size < lanes {
    for k in 0..source.size { target[k] = source[k] }
    return
  }

  for at in 0..source.size - lanes by lanes { put_row(row_at(source, at), at, edit target) }
  put_row(row_at(source, source.size - lanes), source.size - lanes, edit target)
}

// Each tile asks for its own size of the output, so that all of its batch's part is in the cache by
// the time that it's delivered.
inline fn Crop.prefetch(self, column: Size, output: [u16]) {
  // Eight tiles side by side are as wide as one has voxels, so each takes one of their lines.
  tile_area = brick_side * brick_side
  at = column % brick_side * @width + column / brick_side * tile_area
  output.prefetch(at)
  output.prefetch(at + lanes)
}

// Decodes the slice that's at the given position in each brick.
pub simd fn decode_slice<stride>(
  bricks: Bricks,
  position: InBrick,
  crop: Crop,
  quantizer: Quantizer,
  edit output: [u16],
) {
  proved require brick.are_valid(bricks.entries, bricks.bodies) and crop.fits(bricks, output.size)
  spec slice = StripSlice { bricks, stride, position, quantizer }
  claim never panics
  claim slice.is_shown(output, crop, crop.left + crop.width)

  var lines: Lines = [[0; line_size]; brick_side], spare = [u8(0); window_size], at: Size = 0
  count = bricks.entries.size / entry_size
  for first in 0..count by batch_size {
    invariant at == offset_at(bricks.entries, min(first, count))
      and slice.is_shown(output, crop, first * brick_side)

    for column in first..min(first + batch_size, count) {
      invariant at == offset_at(bricks.entries, column) and slice.is_collected(lines, first, column)

      crop.prefetch(column, output)
      tile = next_tile<stride>(bricks, column, position, quantizer, edit at, edit spare)
      collect<stride>(tile, column, edit lines, proof_only(slice))
    }

    crop.deliver(lines, first, edit output)
  }
}

// Decodes the four slices across z that are in one half of each brick.
pub simd fn decode_half(
  bricks: Bricks,
  half: Int,
  crop: Crop,
  quantizer: Quantizer,
  edit a: [u16],
  edit b: [u16],
  edit c: [u16],
  edit d: [u16],
) {
  require 0 <= half < 2
  proved require brick.are_valid(bricks.entries, bricks.bodies) and crop.fits(bricks, a.size)
  proved require b.size == a.size and c.size == a.size and d.size == a.size
  spec slice = StripSlice { bricks, stride: 16, position: 4 * half, quantizer }
  claim never panics
  claim slice.are_shown([a, b, c, d], crop, crop.left + crop.width)

  var lines: [Lines; 4] = [[[0; line_size]; brick_side]; 4]
  var spare = [u8(0); window_size], at: Size = 0
  count = bricks.entries.size / entry_size
  for first in 0..count by batch_size {
    invariant at == offset_at(bricks.entries, min(first, count))

    end = min(first + batch_size, count)
    for column in first..end {
      invariant at == offset_at(bricks.entries, column)

      crop.prefetch(column, a)
      crop.prefetch(column, b)
      crop.prefetch(column, c)
      crop.prefetch(column, d)
      rows = next_tiles(bricks, column, half, quantizer, edit at, edit spare)
      prove column - column % batch_size == first
      collect_four(rows, column, edit lines, proof_only(slice))
    }

    spec before = [a[..], b[..], c[..], d[..]]
    crop.deliver(lines[0], first, edit a)
    crop.deliver(lines[1], first, edit b)
    crop.deliver(lines[2], first, edit c)
    crop.deliver(lines[3], first, edit d)
    proof {
      batch_is_shown(slice.above(0), crop, a, before[0], lines[0], first, end)
      batch_is_shown(slice.above(1), crop, b, before[1], lines[1], first, end)
      batch_is_shown(slice.above(2), crop, c, before[2], lines[2], first, end)
      batch_is_shown(slice.above(3), crop, d, before[3], lines[3], first, end)
    }
  }
}
