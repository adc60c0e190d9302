// Compresses a scan one layer of bricks at a time, on all cores.

import parallel
import ./brick { Brick, blocks_in_brick, brick_side }
import ./format
import ./grid { Block, Quantizer, block_side, block_volume }
import ./materials { BadSettings, Settings }
import ./nearness { Band }
import ./space { Point, Shape, Window }

pub data WrongCount { expected: Size, given: Int }
pub type BadSize = too_large | wrong_count(WrongCount)

BadSize is Shown {
  fn text(self) -> Text {
    match self {
      :too_large => "a scan can't have more than 2^56 voxels"
      :wrong_count(count) => "the scan has {count.expected} voxels, but {count.given} were given"
    }
  }
}

pub fn compress(shape: Shape, voxels: [u16], settings: Settings) -> List<u8> {
  var writer = Writer(shape, settings)
  if voxels.size != writer.voxel_count { fail writer.wrong_count(voxels.size) }
  var output = format.header(shape, settings)
  window = Window { shape, depth: shape.z, voxels }
  for z in 0..shape.z by brick_side { writer.add_layer(window, z, edit output) }
  output.append(writer.into_trailer())
  output
}

// Keeps what the trailer needs while the layers are written.
pub type Writer {
  pub readonly shape: Shape,
  pub readonly voxel_count: Size,
  pub readonly settings: Settings,
  quantizer: Quantizer,
  index: List<u8>,
  counts: List<Int>,
}

pub fn Writer.new(shape: Shape, settings: Settings) -> Writer fails BadSettings | BadSize {
  settings.check()
  voxel_count = shape.voxel_count() else fail BadSize.too_large
  counts = List.filled(settings.thresholds.size + 1, 0)
  Writer { shape, voxel_count, settings, quantizer: Quantizer(settings), index: [], counts }
}

pub fn Writer.wrong_count(self, given: Int) -> BadSize {
  :wrong_count(WrongCount { expected: @voxel_count, given })
}

// Appends the bodies of the layer that starts at slice `z`. Layers have to be added in order, and
// the window has to hold every slice that's within the margin of this one.
pub fn Writer.add_layer(edit self, window: Window, z: Size, edit output: List<u8>) {
  // Each band also reads the margin on both its sides, so a wide margin calls for a tall band.
  height = max(32, 4 * Int(@settings.margin)).round_up(brick_side)
  parts = parallel.filled_by(@shape.y.ceil_div(height), number => {
    band = Band { from_y: number * height, to_y: min((number + 1) * height, @shape.y), z }
    @encode_band(window, band)
  })

  for part in parts {
    output.extend(part.bodies)
    @index.extend(part.index)
    for material, count in part.counts { @counts[material] += count }
  }
}

pub fn Writer.into_trailer(take self) -> List<u8> {
  format.trailer(format.header(@shape, @settings), take @index, @counts)
}

type EncodedBand { bodies: List<u8> = [], index: List<u8> = [], counts: List<Int> }

fn Writer.encode_band(self, window: Window, band: Band) -> EncodedBand {
  var encoded = EncodedBand { counts: List.filled(@counts.size, 0) }
  for z in band.z..min(band.z + brick_side, @shape.z) {
    rows = window.rows(band.from_y, band.to_y, z)
    materials.tally(rows, @settings.thresholds, edit encoded.counts)
  }

  fine = nearness.fine_blocks(window, band, @settings)
  first_number = brick.number_at(Point { x: 0, y: band.from_y, z: band.z }, @shape)
  var voxels: Brick = [[0; block_volume]; blocks_in_brick], done = 0
  for y in band.from_y..band.to_y by brick_side {
    for x in 0..@shape.x by brick_side {
      gather(window, Point { x, y, z: band.z }, edit voxels)
      entry = brick.encode(voxels, fine[done], first_number + done, @quantizer, edit encoded.bodies)
      entry.put(edit encoded.index)
      done += 1
    }
  }

  encoded
}

// Copies the brick whose lowest corner is given out of the scan.
fn gather(window: Window, corner: Point, edit voxels: Brick) {
  shape = window.shape
  is_cut_off = corner.x + brick_side > shape.x
    or corner.y + brick_side > shape.y
    or corner.z + brick_side > shape.z
  if is_cut_off { return gather_at_edge(window, corner, edit voxels) }

  for z in 0..brick_side {
    rows = window.rows(corner.y, corner.y + brick_side, corner.z + z)
    for y in 0..brick_side {
      row = rows[y * shape.x + corner.x..][..brick_side]
      (block, at) = brick.locate(0, y, z)
      voxels[block][at..at + block_side].copy_from(row[..block_side])
      voxels[block + 1][at..at + block_side].copy_from(row[block_side..])
    }
  }
}

// What's outside the scan repeats the block's first voxel, or else the brick's, so that it widens
// no grid.
fn gather_at_edge(window: Window, corner: Point, edit voxels: Brick) {
  shape = window.shape
  first = window.rows(corner.y, corner.y + 1, corner.z)[corner.x]
  for edit block in voxels { block.fill(first) }
  for z in 0..min(brick_side, shape.z - corner.z) {
    for y in 0..min(brick_side, shape.y - corner.y) {
      row = window.rows(corner.y + y, corner.y + y + 1, corner.z + z)[corner.x..]
      for x, density in row.first_items(brick_side) {
        (block, at) = brick.locate(x, y, z)
        if at == 0 { voxels[block].fill(density) } else { voxels[block][at] = density }
      }
    }
  }
}
