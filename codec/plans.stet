// Chooses how each brick in one band of a layer is stored, sixteen bricks at a time. That takes
// only the blocks' extremes, so the size of every body is known before a voxel is packed.

import masks
import ./bands { Band, Group, Layer, group_size }
import ./brick { checksum_size, entry_size, fine_flag, grids_size, split_tag, width_bits }
import ./extremes { Extremes }
import ./grid { Grids, Quantizer }
import ./materials { material_of }
import ./planes { plane_size }
import ./rows { Row, lanes }

// `size` is the total size of the bodies.
pub data Plan { groups: List<GroupPlan> = [], entries: List<u8> = [], size: Size = 0 }

// Its lanes are laid out as a Group's are. What belongs to a whole brick is in both of its lanes.
pub data GroupPlan {
  // The grid that each block is rounded on. A tag is a grid's first byte.
  tags: [Row; 4],
  bases: [Row; 4],

  // The size of the brick's body, and the largest of its widths.
  sizes: Row,
  widest: Row,

  // The brick's entry.
  entry_tags: Row,
  entry_values: Row,

  // The materials of the brick's lowest and highest densities, counting from `first_material`.
  first_material: Size,
  lowest: Row,
  highest: Row,
}

pub simd fn plan(edit band: Band, layer: Layer, quantizer: Quantizer) -> Plan {
  group_count = band.brick_count().ceil_div(group_size)
  var plan = Plan {}
  plan.groups.reserve_exact(group_count)
  plan.entries.reserve_exact(group_count * group_size * entry_size)
  for n in 0..group_count {
    var group = band.take_group(n, layer.z)
    fill_missing_blocks(edit group, () => first_voxels(band, layer, n))
    plan.add(group, quantizer)
  }

  plan.entries.truncate(band.brick_count() * entry_size)
  plan
}

pub inline fn Plan.add(edit self, group: Group, quantizer: Quantizer) {
  planned = plan_group(group, quantizer)
  @groups.push(planned)

  var entries = [u8(0); group_size * entry_size]
  for k in 0..group_size {
    entries[entry_size * k] = u8.wrap(planned.entry_tags[2 * k])
    entries.store_le16(entry_size * k + 1, planned.entry_values[2 * k])
  }

  @entries.extend(entries)

  var twice = u32(0)
  for k in 0..lanes { twice += planned.sizes[k] }
  @size += twice / 2
}

// A block that's outside the scan repeats its brick's first voxel, so that it widens no grid.
inline fn fill_missing_blocks(edit group: Group, get_firsts: fn() -> Row) {
  // If a brick is missing any block, it's missing its last.
  last = group.blocks[3]
  if masks.bitmask_x32(k => last.lows[k] > last.highs[k]) == 0 { return }

  firsts = get_firsts()
  for quarter in 0..4 {
    blocks = group.blocks[quarter]
    for k in 0..lanes {
      is_missing = blocks.lows[k] > blocks.highs[k]
      group.blocks[quarter].lows[k] = if is_missing { firsts[k] } else { blocks.lows[k] }
      group.blocks[quarter].highs[k] = if is_missing { firsts[k] } else { blocks.highs[k] }
    }
  }
}

// Returns the first voxel of each brick in a group. Past the band's last brick, that one's repeats.
fn first_voxels(band: Band, layer: Layer, group: Size) -> Row {
  var firsts: Row = [0; lanes]
  (in_row, last) = (band.bricks_in_row(), band.brick_count() - 1)
  for n in 0..group_size {
    number = min(group * group_size + n, last)
    voxel = layer.slices[0][bands.stored_place(number % in_row, number / in_row * 2, in_row)]
    (firsts[2 * n], firsts[2 * n + 1]) = (voxel, voxel)
  }

  firsts
}

inline fn plan_group(group: Group, quantizer: Quantizer) -> GroupPlan {
  var bricks = group.blocks[0], reach = group.reaches[0]
  for quarter in 1..4 {
    bricks.include(group.blocks[quarter])
    reach.include(group.reaches[quarter])
  }

  bricks.include(Extremes { lows: swapped(bricks.lows), highs: swapped(bricks.highs) })

  // No other thresholds can matter to the group, and often there are none.
  (low, high) = reach.overall()
  first_material = material_of(low, quantizer.thresholds)
  thresholds = quantizer.thresholds[first_material..material_of(high, quantizer.thresholds)]

  var tags: [Row; 4] = [[0; lanes]; 4], bases: [Row; 4] = [[0; lanes]; 4]
  var any_fine: Row = [0; lanes], plane_counts: Row = [0; lanes]
  for quarter in 0..4 {
    fine = fine_flags(group.reaches[quarter], thresholds)
    grids = quantizer.fit(group.blocks[quarter], fine, thresholds)
    (tags[quarter], bases[quarter]) = (tags_of(grids), grids.bases)
    for k in 0..lanes {
      any_fine[k] |= fine[k]
      plane_counts[k] += grids.widths[k]
    }
  }

  plane_counts = by_bricks(plane_counts, (a, b) => a + b)
  whole = quantizer.fit(bricks, by_bricks(any_fine, (a, b) => a | b), thresholds)
  whole_tags = tags_of(whole)

  // A brick is split only if that makes it smaller.
  var entry_tags = whole_tags, entry_values = whole.bases, sizes: Row = [0; lanes]
  for k in 0..lanes {
    split_size = grids_size + checksum_size + plane_counts[k] * plane_size
    whole_size = brick.body_size(whole_tags[k], 0)
    entry_tags[k] = if split_size < whole_size { split_tag } else { whole_tags[k] }
    entry_values[k] = if split_size < whole_size { split_size } else { whole.bases[k] }
    sizes[k] = min(split_size, whole_size)
  }

  var widest: Row = [0; lanes]
  for quarter in 0..4 {
    for k in 0..lanes {
      is_split = entry_tags[k] == split_tag
      tags[quarter][k] = if is_split { tags[quarter][k] } else { whole_tags[k] }
      bases[quarter][k] = if is_split { bases[quarter][k] } else { whole.bases[k] }
      widest[k] = max(widest[k], tags[quarter][k] & width_bits)
    }
  }

  GroupPlan {
    tags,
    bases,
    sizes,
    widest: by_bricks(widest, (a, b) => max(a, b)),
    entry_tags,
    entry_values,
    first_material,
    lowest: count_passed(bricks.lows, thresholds),
    highest: count_passed(bricks.highs, thresholds),
  }
}

// A block is fine if its reach has densities on both sides of a threshold.
pub inline fn fine_flags(reaches: Extremes, thresholds: [u16]) -> Row {
  var fine: Row = [0; lanes]
  for threshold in thresholds {
    for k in 0..lanes {
      is_crossed = (reaches.lows[k] < threshold) & (threshold <= reaches.highs[k])
      fine[k] = if is_crossed { fine_flag } else { fine[k] }
    }
  }

  fine
}

inline fn tags_of(grids: Grids) -> Row {
  var tags = grids.widths
  for k in 0..lanes { tags[k] |= grids.fine[k] }
  tags
}

// Returns how many of the thresholds each density is at or above.
inline fn count_passed(densities: Row, thresholds: [u16]) -> Row {
  var counts: Row = [0; lanes]
  for threshold in thresholds {
    for k in 0..lanes {
      counts[k] += if threshold <= densities[k] { 1 } else { 0 }
    }
  }

  counts
}

// Gives each lane the value in the other lane of its brick.
inline fn swapped(row: Row) -> Row {
  var other = row
  for k in 0..lanes { other[k] = row[k ^ 1] }
  other
}

// Combines the two lanes of each brick.
inline fn by_bricks(row: Row, combine: fn(u16, u16) -> u16) -> Row {
  var both = swapped(row)
  for k in 0..lanes { both[k] = combine(both[k], row[k]) }
  both
}
