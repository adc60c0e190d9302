// Writes the bodies of one band of a layer, as they were planned, and counts each material's
// voxels.
//
// A brick is packed a quarter at a time. That's two blocks side by side, in four rows of lanes,
// which are its slices.

import masks
import ./bands { Band, Layer, group_size }
import ./brick {
  blocks_in_brick, brick_side, entry_size, fine_flag, grid_size, grids_size, split_tag, width_bits,
}
import ./grid { Quantizer, block_side, block_volume, max_width }
import ./planes { CodeBytes, plane_size }
import ./plans { GroupPlan, Plan }
import ./rows { Row, four, lanes, row_at }
import ./space { Point }

// Planes are written eight at a time, even past the end of a body, where the next one overwrites
// them. So a body is handled as the start of a window that's large enough for any such write.
const window_size = grids_size + blocks_in_brick * 32 * plane_size

// Returns how many voxels each material has.
pub simd fn pack(
  band: Band,
  layer: Layer,
  plan: Plan,
  quantizer: Quantizer,
  edit output: [u8],
) -> List<Int> {
  (shape, in_row) = (band.shape, band.bricks_in_row())
  var counts = List.filled(quantizer.thresholds.size + 1, 0), spare = [u8(0); window_size]
  var at: Size = 0
  for row in 0..band.brick_count() / in_row {
    for column in 0..in_row {
      number = row * in_row + column
      (group, n) = (plan.groups[number / group_size], number % group_size)
      inside = Inside {
        x: min(shape.x - column * brick_side, brick_side),
        y: min(shape.y - band.from_y - row * brick_side, brick_side),
        z: min(shape.z - layer.z, brick_side),
      }

      lowest = group.first_material + group.lowest[2 * n]
      counts[lowest] += inside.volume()
      size = Int(group.sizes[2 * n])
      if size == 0 { continue }

      places = [
        bands.stored_place(column, 2 * row, in_row),
        bands.stored_place(column, 2 * row + 1, in_row),
      ]
      for slice in layer.slices {
        for place in places { slice.prefetch(place + 4 * lanes) }
      }

      for line in 0..4 { output.prefetch(at + 2048 + 64 * line) }

      highest = group.first_material + group.highest[2 * n]
      source = Source { places, inside, thresholds: quantizer.thresholds[lowest..highest] }
      has_room = output.size - at >= window_size
      edit window = if has_room { output[at..at + window_size] } else { spare[..] }
      pack_brick(layer, source, group, n, quantizer, edit counts[lowest..], edit window)
      if not has_room { output[at..at + size].copy_from(spare[..size]) }
      at += size
    }
  }

  // Reading a body just after it was written would stall, so the checksums come last.
  seal_all(
    plan.entries,
    brick.number_at(Point { x: 0, y: band.from_y, z: layer.z }, shape),
    edit output,
  )
  counts
}

inline fn seal_all(entries: [u8], first_number: Size, edit bodies: [u8]) {
  var at: Size = 0
  for n in 0..entries.size / entry_size {
    size = brick.size_in(entries.chunk(n, entry_size))
    if size > 0 { brick.seal(edit bodies[at..at + size], first_number + n) }
    at += size
  }
}

type InsideSide = Int where 1 <= it <= brick_side

// How much of a brick is inside the scan.
data Inside { x: InsideSide, y: InsideSide, z: InsideSide }

inline fn Inside.volume(self) -> Int { @x * @y * @z }

// Returns a bit for each lane of one slice of a quarter, which is set if its voxel is in the scan.
inline fn Inside.lanes(self, quarter: Int, slice: Int) -> u32 {
  if quarter / 2 * block_side + slice >= @z { return 0 }
  lines = (u32(1) << (4 * (@y - quarter % 2 * block_side).clamp(0, block_side))) - 1
  columns = (u32(1) << @x) - 1
  (left, right) = ((columns & 15) * 0x1111, (columns >> 4) * 0x1111)
  (left & lines) | ((right & lines) << 16)
}

// A brick's voxels: where each half in y is in a stored slice, and which thresholds they cross.
data Source { places: [Size; 2], inside: Inside, thresholds: [u16] }

// Writes all but the checksum of the group's nth brick. Its voxels have been added to the first of
// `counts`, and those that belong to higher materials are moved there.
inline fn pack_brick(
  layer: Layer,
  source: Source,
  group: GroupPlan,
  n: Int,
  quantizer: Quantizer,
  edit counts: [Int],
  edit window: [u8],
) {
  require window.size == window_size, 0 <= n < group_size

  var at: Size = 0
  if group.entry_tags[2 * n] == split_tag {
    for block in 0..blocks_in_brick {
      window[grid_size * block] = u8.wrap(group.tags[block / 2][2 * n + block % 2])
      window.store_le16(grid_size * block + 1, group.bases[block / 2][2 * n + block % 2])
    }

    at = grids_size
  }

  is_cut_off = source.inside.volume() < brick_side * brick_side * brick_side
  widest = group.widest[2 * n]
  for quarter in 0..4 {
    var voxels = four(z => row_at(layer.slices[quarter / 2 * 4 + z], source.places[quarter % 2]))
    var inside = [u32.max_value(); 4]
    if is_cut_off {
      inside = four(z => source.inside.lanes(quarter, z))
      voxels = padded(voxels, inside, layer.slices[0][source.places[0]])
    }

    for material, threshold in source.thresholds {
      var above = 0
      for z in 0..4 {
        above += (masks.bitmask_x32(k => voxels[z][k] >= threshold) & inside[z]).count_ones()
      }

      counts[material] -= above
      counts[material + 1] += above
    }

    (tags, bases) = (group.tags[quarter][2 * n..][..2], group.bases[quarter][2 * n..][..2])
    var lane_bases: Row = [0; lanes], fine: Row = [0; lanes]
    for k in 0..lanes { lane_bases[k] = bases[k / 16] }
    for k in 0..lanes { fine[k] = tags[k / 16] & fine_flag }
    codes = quantizer.codes(lane_bases, fine, source.thresholds, voxels)

    low_bytes = to_blocks<0>(codes)
    for half_x in 0..2 {
      edit target = window[at..at + max_width * plane_size]
      if widest <= 2 {
        planes.pack<2>(low_bytes[half_x], edit target)
      } else {
        planes.pack<8>(low_bytes[half_x], edit target)
        if widest > 8 {
          planes.pack<8>(to_blocks<8>(codes)[half_x], edit target[8 * plane_size..])
        }
      }

      at += Int(tags[half_x] & width_bits) * plane_size
    }
  }
}

// What's outside the scan repeats the block's first voxel, or else the brick's.
inline fn padded(voxels: [Row; 4], inside: [u32; 4], brick_first: u16) -> [Row; 4] {
  left = if inside[0] & 1 != 0 { voxels[0][0] } else { brick_first }
  right = if inside[0] & (1 << 16) != 0 { voxels[0][16] } else { brick_first }
  var fillers: Row = [0; lanes], whole = voxels
  for k in 0..lanes {
    fillers[k] = if k < 16 { left } else { right }
  }

  for z in 0..4 {
    for k in 0..lanes {
      whole[z][k] = if (inside[z] >> k) & 1 != 0 { voxels[z][k] } else { fillers[k] }
    }
  }

  whole
}

// Returns eight bits of each code, from `shift` up, for each of the two blocks that are in four
// rows.
inline fn to_blocks<shift>(codes: [Row; 4]) -> [CodeBytes; 2] {
  // Each of these has two slices of both blocks.
  var pairs: [CodeBytes; 2] = [[0; block_volume]; 2]
  var blocks: [CodeBytes; 2] = [[0; block_volume]; 2]
  for n in 0..2 {
    for k in 0..block_volume {
      pairs[n][k] = u8.wrap(codes[2 * n + k / 32][k % 32] >> shift)
    }
  }

  for n in 0..2 {
    for k in 0..block_volume {
      blocks[n][k] = pairs[k / 32][k / 16 % 2 * 32 + n * 16 + k % 16]
    }
  }

  blocks
}
