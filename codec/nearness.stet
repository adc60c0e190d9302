// Finds the blocks that have a voxel near a boundary.
//
// A block has one exactly when the block, grown by the margin on every side, holds more than one
// material. That's so when its lowest and highest densities are in different materials. Those are
// found one axis at a time, from the scan itself, so it makes no difference where bricks end.

import ./brick { BlockSet, brick_side }
import ./grid { block_side }
import ./materials { Settings, material_of }
import ./space { Side, Window }

// Some whole rows of bricks in one layer: those that cover the voxels from `from_y` up to `to_y`,
// in the slices that start at `z`.
pub data Band { from_y: Size, to_y: Size, z: Size }

// Returns the fine blocks of each brick in the band. The window has to hold every slice that's
// within the margin of the band.
pub simd fn fine_blocks(window: Window, band: Band, settings: Settings) -> List<BlockSet> {
  shape = window.shape
  margin = Int(settings.margin)
  bricks_in_row = shape.x.ceil_div(brick_side)
  var fine = List.filled(bricks_in_row * (band.to_y - band.from_y).ceil_div(brick_side), u8(0))

  top = max(band.from_y - margin, 0)
  bottom = min(band.to_y + margin, shape.y)
  var plane = Extremes((bottom - top) * shape.x), line = Extremes(shape.x)
  for z in band.z..min(band.z + brick_side, shape.z) by block_side {
    (from_z, to_z) = reach(z, margin, shape.z)
    for near_z in from_z..to_z {
      rows = window.rows(top, bottom, near_z)
      plane.include(rows, rows, is_first: near_z == from_z)
    }

    for y in band.from_y..band.to_y by block_side {
      (from_y, to_y) = reach(y, margin, shape.y)
      for near_y in from_y..to_y {
        lows = plane.lows.chunk(near_y - top, shape.x)
        line.include(lows, plane.highs.chunk(near_y - top, shape.x), is_first: near_y == from_y)
      }

      edit row = fine.chunk((y - band.from_y) / brick_side, bricks_in_row)
      for x in 0..shape.x by block_side {
        (from_x, to_x) = reach(x, margin, shape.x)
        is_fine = line.is_mixed(from_x, to_x, settings.thresholds)
        row[x / brick_side] |= u8(is_fine) << (half(x) + 2 * half(y) + 4 * half(z))
      }
    }
  }

  fine
}

// Returns the positions on one axis that are within the margin of the block at `start`.
inline fn reach(start: Int, margin: Int, side: Side) -> (Int, Int) {
  (max(start - margin, 0), min(start + block_side + margin, side))
}

// Which half of its brick a position is in.
inline fn half(position: Int) -> Int { (position / block_side) & 1 }

// The lowest and highest density that has been seen at each position.
type Extremes { lows: List<u16>, highs: List<u16> }

fn Extremes.new(size: Size) -> Extremes {
  Extremes { lows: List.filled(size, u16(0)), highs: List.filled(size, u16(0)) }
}

inline fn Extremes.include(edit self, lows: [u16], highs: [u16], is_first: Bool) {
  require lows.size == @lows.size, highs.size == lows.size, @highs.size == lows.size

  if is_first {
    @lows.copy_from(lows)
    @highs.copy_from(highs)
    return
  }

  for i in 0..lows.size {
    @lows[i] = min(@lows[i], lows[i])
    @highs[i] = max(@highs[i], highs[i])
  }
}

inline fn Extremes.is_mixed(self, from: Int, to: Int, thresholds: [u16]) -> Bool {
  var low = u16(65535), high = u16(0)
  for density in @lows[from..to] { low = min(low, density) }
  for density in @highs[from..to] { high = max(high, density) }
  material_of(low, thresholds) != material_of(high, thresholds)
}
