// The file format, written and read a voxel at a time. It calls none of the package's code, which
// has to give exactly the same bytes and densities.

import crc
import xxh
import ../codec/materials { Settings }
import ../codec/space { Point, Shape }
import ./model { Volume }

data Grid { base: Int, width: Int, is_fine: Bool }

fn material(density: Int, settings: Settings) -> Int {
  settings.thresholds.count(threshold => threshold <= density)
}

fn tolerance(is_fine: Bool, settings: Settings) -> Int {
  min(if is_fine { settings.fine_tolerance } else { settings.coarse_tolerance }, 32767)
}

// Cells start at the base, and start again at each threshold above it.
fn code_of(density: Int, base: Int, is_fine: Bool, settings: Settings) -> Int {
  step = 2 * tolerance(is_fine, settings) + 1
  var low = base, code = 0
  for threshold in settings.thresholds {
    if low < threshold <= density {
      code += (threshold - low).ceil_div(step)
      low = threshold
    }
  }

  code + (density - low) / step
}

fn density_of(code: Int, grid: Grid, settings: Settings) -> u16 {
  if grid.width == 0 { return u16(grid.base) }
  half = tolerance(grid.is_fine, settings)
  step = 2 * half + 1
  var low = grid.base, high = 65535, rest = code
  for threshold in settings.thresholds {
    if threshold <= low { continue }
    cells = (threshold - low).ceil_div(step)
    if rest < cells {
      high = threshold - 1
      break
    }

    (low, rest) = (threshold, rest - cells)
  }

  // Only a forged code can go past the highest density.
  u16(min((low + rest * step) % 65536 + half, high))
}

fn fit(densities: [Int], is_fine: Bool, settings: Settings) -> Grid {
  (low, high) = (densities.min() else never, densities.max() else never)
  width = code_of(high, low, is_fine, settings).bit_width()
  Grid { base: if width == 0 { (low + high) / 2 } else { low }, width, is_fine }
}

fn put_grid(grid: Grid, edit bytes: List<u8>) {
  bytes.push(u8(grid.width + 32 * Int(grid.is_fine)))
  bytes.put_le16(u16(grid.base))
}

fn grid_at(bytes: [u8], at: Int) -> Grid {
  Grid { base: bytes.load_le16(at + 1), width: bytes[at] % 32, is_fine: bytes[at] >= 32 }
}

// Returns the lowest corners of the cubes of the given side that cover a box.
fn cubes(corner: Point, shape: Shape, side: Int) -> List<Point> {
  count = Shape { x: shape.x.ceil_div(side), y: shape.y.ceil_div(side), z: shape.z.ceil_div(side) }
  model.points(Point { x: 0, y: 0, z: 0 }, count).map(p => {
    Point { x: corner.x + side * p.x, y: corner.y + side * p.y, z: corner.z + side * p.z }
  })
}

fn bricks_of(shape: Shape) -> List<Point> { cubes(Point { x: 0, y: 0, z: 0 }, shape, 8) }
fn blocks_of(brick: Point) -> List<Point> { cubes(brick, Shape { x: 8, y: 8, z: 8 }, 4) }
fn voxels_of(block: Point) -> List<Point> { model.points(block, Shape { x: 4, y: 4, z: 4 }) }

fn is_inside(p: Point, shape: Shape) -> Bool { p.x < shape.x and p.y < shape.y and p.z < shape.z }

// Whether there's more than one material within the margin of a block.
fn is_fine(volume: Volume, block: Point, settings: Settings) -> Bool {
  if not is_inside(block, volume.shape) { return false }
  margin = Int(settings.margin)
  own = material(volume.at(block), settings)
  for z in max(block.z - margin, 0)..min(block.z + 4 + margin, volume.shape.z) {
    for y in max(block.y - margin, 0)..min(block.y + 4 + margin, volume.shape.y) {
      for x in max(block.x - margin, 0)..min(block.x + 4 + margin, volume.shape.x) {
        if material(volume.at(Point { x, y, z }), settings) != own { return true }
      }
    }
  }

  false
}

// `contents` is the brick's body without the checksum.
data Brick { corner: Point, entry: List<u8>, contents: List<u8> }

fn stored_brick(volume: Volume, corner: Point, settings: Settings) -> Brick {
  var entry = List<u8>()
  contents = compress_brick(volume, corner, settings, edit entry)
  Brick { corner, entry, contents }
}

pub fn compress(volume: Volume, settings: Settings, version: u16 = 4) -> List<u8> {
  bricks = bricks_of(volume.shape).map(corner => stored_brick(volume, corner, settings))
  header = header_of(volume.shape, settings, version)
  header + after_header(header, bricks, volume.counts(settings), version)
}

// Returns the cut-out of a box. It's made from the original voxels, and not from their file.
pub fn cut(
  volume: Volume,
  settings: Settings,
  origin: Point,
  shape: Shape,
  version: u16 = 5,
) -> List<u8> {
  touched = Set.of(model.points(origin, shape).map(p => (p.x / 8, p.y / 8, p.z / 8)))
  bricks = bricks_of(volume.shape)
    .filter(corner => touched.has((corner.x / 8, corner.y / 8, corner.z / 8)))
    .map(corner => stored_brick(volume, corner, settings))
  counts = volume.part(origin, shape).counts(settings)
  var header = header_of(shape, settings, version)
  for position in [origin.x, origin.y, origin.z] { header.put_le32(u32(position)) }
  header.put_le64(u64(after_header([], bricks, counts, version).size))
  header + after_header(header, bricks, counts, version)
}

fn header_of(shape: Shape, settings: Settings, version: u16) -> List<u8> {
  var header = copy "FOSSIL".bytes
  header.put_le16(version)
  for side in [shape.x, shape.y, shape.z] { header.put_le32(u32(side)) }
  for n in [settings.fine_tolerance, settings.coarse_tolerance, settings.margin] {
    header.put_le16(n)
  }

  header.put_le32(u32(settings.thresholds.size))
  for threshold in settings.thresholds { header.put_le16(threshold) }
  header
}

fn after_header(header: [u8], bricks: [Brick], counts: [Int], version: u16) -> List<u8> {
  var bodies = List<u8>(), trailer = List<u8>(), number = 0
  for layer in bricks.chunks_by(brick => brick.corner.z) {
    var unstamped = List<(List<u8>, u32)>(), checksums = List<u8>(), digests = List<u8>()
    for brick in layer {
      if not brick.contents.is_empty() {
        checksum = crc.crc32c(u32(number), brick.contents)
        checksums.put_le32(checksum)
        digests += brick.entry
        digests.put_le64(xxh.xxh64(brick.contents, u64(number)))
        unstamped.push((brick.contents, checksum))
      }

      number += 1
    }

    stamp = match version {
      1 => u32(0)
      2 | 3 => crc.crc32c(0, checksums)
      else => u32.wrap(xxh.xxh64(digests))
    }

    if version > 1 { trailer.put_le32(stamp) }
    for (contents, checksum) in unstamped {
      bodies += contents
      bodies.put_le32(checksum ^ stamp)
    }
  }

  for brick in bricks { trailer += brick.entry }
  for count in counts { trailer.put_le64(u64(count)) }
  trailer.put_le32(crc.crc32c(0, header + trailer))
  bodies + trailer
}

// Adds the brick's entry to the index, and returns its body without the checksum.
fn compress_brick(
  volume: Volume,
  brick: Point,
  settings: Settings,
  edit index: List<u8>,
) -> List<u8> {
  // What's outside the scan repeats the block's first voxel, or else the brick's.
  blocks = blocks_of(brick).map(block => {
    filler = if is_inside(block, volume.shape) { block } else { brick }
    voxels_of(block).map(p => Int(volume.at(if is_inside(p, volume.shape) { p } else { filler })))
  })

  fine = blocks_of(brick).map(block => is_fine(volume, block, settings))
  whole = fit(blocks.flatten(), fine.has(true), settings)
  grids = List.filled_by(8, n => fit(blocks[n], fine[n], settings))
  is_split = 24 + 8 * grids.sum(grid => grid.width) < 64 * whole.width

  var body = List<u8>()
  if is_split {
    for grid in grids { put_grid(grid, edit body) }
  }

  for n, block in blocks {
    grid = if is_split { grids[n] } else { whole }
    codes = block.map(density => code_of(density, grid.base, grid.is_fine, settings))
    for bit in 0..grid.width {
      var plane = u64(0)
      for k, code in codes { plane |= u64((code >> bit) & 1) << k }
      body.put_le64(plane)
    }
  }

  if is_split {
    index.push(128)
    index.put_le16(u16(body.size + 4))
  } else {
    put_grid(whole, edit index)
  }

  body
}

// Returns the voxels of an undamaged file, given what its header says.
pub fn decode(file: [u8], shape: Shape, settings: Settings) -> Volume {
  bricks = bricks_of(shape)
  index = file[file.size - 4 - 8 * (settings.thresholds.size + 1) - 3 * bricks.size..]
  var voxels = List.filled(shape.x * shape.y * shape.z, u16(0))
  var at = 30 + 2 * settings.thresholds.size
  for number, brick in bricks {
    start = at
    is_split = index[3 * number] == 128
    if is_split { at += 24 }
    for n, block in blocks_of(brick) {
      grid = if is_split { grid_at(file, start + 3 * n) } else { grid_at(index, 3 * number) }
      for k, p in voxels_of(block) {
        if not is_inside(p, shape) { continue }
        var code = 0
        for bit in 0..grid.width {
          code += ((Int(file[at + 8 * bit + k / 8]) >> (k % 8)) & 1) << bit
        }

        voxels[(p.z * shape.y + p.y) * shape.x + p.x] = density_of(code, grid, settings)
      }

      at += 8 * grid.width
    }

    if at > start { at += 4 }
  }

  Volume { shape, voxels }
}

// A brick's lowest corner, and the bytes of the file that are its body.
pub data Body { corner: Point, start: Int, end: Int }

// Returns the bodies of an undamaged file, in order. A uniform brick has none.
pub fn bodies(file: [u8], shape: Shape, settings: Settings) -> List<Body> {
  bricks = bricks_of(shape)
  index = file[file.size - 4 - 8 * (settings.thresholds.size + 1) - 3 * bricks.size..]
  var found = List<Body>(), start = 30 + 2 * settings.thresholds.size
  for number, corner in bricks {
    grid = grid_at(index, 3 * number)
    is_split = index[3 * number] == 128
    if not is_split and grid.width == 0 { continue }
    end = start + if is_split { grid.base } else { 64 * grid.width + 4 }
    found.push(Body { corner, start, end })
    start = end
  }

  found
}

// The same for a cut-out. A corner is in its own positions, so it may be negative.
pub fn cut_bodies(file: [u8], origin: Point, shape: Shape, settings: Settings) -> List<Body> {
  (x, y, z) = (origin.x % 8, origin.y % 8, origin.z % 8)
  bodies(file, Shape { x: x + shape.x, y: y + shape.y, z: z + shape.z }, settings).map(body => {
    corner = Point { x: body.corner.x - x, y: body.corner.y - y, z: body.corner.z - z }
    Body { corner, start: body.start + 20, end: body.end + 20 }
  })
}

pub fn Body.lowest_voxel(self) -> Point {
  Point { x: max(@corner.x, 0), y: max(@corner.y, 0), z: max(@corner.z, 0) }
}
