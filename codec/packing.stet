// Writes the bodies of one band of a layer, as they were planned, and counts each material's
// voxels.
//
// A brick is packed a quarter at a time. That's two blocks side by side, in four rows of lanes,
// which are its slices.

part proofs/counting, proofs/packing

import masks
import ./bands { Band, Layer, Site, group_size }
import ./brick {
  Layout, Stored, blocks_in_brick, brick_side, entry_size, fine_flag, grid_size, grids_size,
  offset_at, split_tag, starts_rise, width_bits,
}
import ./cache
import ./cells { Grid, has_each_between, is_rising }
import ./grid { Quantizer, block_side, block_volume, max_width }
import ./planes { CodeBytes, plane_size }
import ./plans { GroupPlan, Plan }
import ./rows { Row, four, lanes, row_at }
import ./space { Point }
import ./stamps

// Planes are written eight at a time, even past the end of a body, where the next one overwrites
// them. So a body is handled as the start of a window that's large enough for any such write.
const window_size = grids_size + blocks_in_brick * 32 * plane_size

// A brick's voxels are in sixteen places that are far apart, which the processor may not follow by
// itself. So they're asked for while the brick that's this many to their left is packed.
const bricks_ahead = 4

// Whether these are the counts of each material's voxels in the first bricks of a band.
pub spec fn are_counts(
  counts: [Int],
  bricks: Int,
  band: Band,
  layer: Layer,
  thresholds: [u16],
) -> Bool {
  counts.size == thresholds.size + 1 and every material, count in counts {
    count == range_list(0, bricks).sum(n => band.site(layer, n).count(material, thresholds))
  }
}

// Whether a stored brick is valid, and has the code of each of a site's voxels.
pub spec fn is_stored(stored: Stored, site: Site, quantizer: Quantizer) -> Bool {
  opaque
  stored.is_valid() and every block in 0..8 {
    every k in 0..block_volume {
      if site.has(block, k) { stored.has(block, k, site.voxel(block, k), quantizer) }
    }
  }
}

// Whether the first bricks of a band are stored in `bodies`, as they were planned.
pub spec fn are_stored(
  bodies: [u8],
  bricks: Int,
  band: Band,
  layer: Layer,
  plan: Plan,
  quantizer: Quantizer,
) -> Bool {
  offset_at(plan.entries, bricks) <= bodies.size and every n in 0..bricks {
    stored = Stored.at(plan.entries, bodies, n)
    stored.layout == plan.layout(n) and is_stored(stored, band.site(layer, n), quantizer)
  }
}

// How many voxels each material has, and the digests of the bodies, which still need their stamp.
pub data Packed { counts: List<Int>, digests: List<u8> }

pub simd fn pack(
  band: Band,
  layer: Layer,
  plan: Plan,
  quantizer: Quantizer,
  edit output: [u8],
) -> Packed {
  spec count = band.brick_count()
  spec is_planned = plan.entries.size == count * entry_size
    and every n in 0..count { plan.allows(n, band.site(layer, n), quantizer) }
  claim if is_planned {
    are_counts(result.counts, count, band, layer, quantizer.thresholds)
  }

  claim if is_planned { are_stored(output, count, band, layer, plan, quantizer) }

  in_row = band.bricks_in_row()
  var counts = List.filled(quantizer.thresholds.size + 1, 0), spare = [u8(0); window_size]
  var at: Size = 0
  spec work = Work { band, layer, plan, quantizer }
  for row in 0..band.brick_count() / in_row {
    invariant if is_planned { work.is_done(row * in_row, at, output, counts) }

    for column in 0..in_row {
      invariant if is_planned { work.is_done(row * in_row + column, at, output, counts) }

      spec number = row * in_row + column
      spec before = output
      spec counted = counts
      prove number < count
      size = add_brick(
        band,
        layer,
        plan,
        quantizer,
        row,
        column,
        edit counts,
        edit spare,
        edit output[at..],
      )
      proof {
        if is_planned {
          one_more_brick(work, number, before, output, counted, counts)
        }
      }

      at += size
    }
  }

  // Reading a body just after it was written would stall, so the checksums come last.
  prove band.brick_count() / in_row * in_row == count
  first_number = brick.number_at(Point { x: 0, y: band.from_y, z: layer.z }, band.shape)
  stamps.seal(plan.entries, first_number, edit output)
  Packed { counts, digests: stamps.digests_of(plan.entries, first_number, output) }
}

// Counts one brick's voxels, and writes all but the checksum of its body. Returns the size of that.
inline fn add_brick(
  band: Band,
  layer: Layer,
  plan: Plan,
  quantizer: Quantizer,
  row: Size,
  column: Size,
  edit counts: [Int],
  edit spare: [u8; window_size],
  edit output: [u8],
) -> Size {
  proved require column < band.bricks_in_row() and counts.size == quantizer.thresholds.size + 1
  spec own = row * band.bricks_in_row() + column
  spec site = band.site(layer, own)
  spec is_planned = plan.allows(own, site, quantizer)
  claim if is_planned {
    every material, count in counts {
      count == (old counts)[material] + site.count(material, quantizer.thresholds)
    }
  }

  claim if is_planned {
    result == brick.size_at(plan.entries, own)
      and result <= output.size
      and is_as_planned(output[..result], plan, own, site, quantizer)
  }

  (shape, in_row) = (band.shape, band.bricks_in_row())
  number = row * in_row + column
  (group, n) = (plan.groups[number / group_size], number % group_size)
  inside = Inside {
    x: min(shape.x - column * brick_side, brick_side),
    y: min(shape.y - band.from_y - row * brick_side, brick_side),
    z: min(shape.z - layer.z, brick_side),
  }

  prove number / in_row == row and number % in_row == column
  prove site.x == inside.x and site.y == inside.y and site.z == inside.z
  proof {
    if is_planned {
      others_pass_all_or_none(plan, number, site, inside, quantizer)
    }
  }

  lowest = group.first_material + group.lowest[2 * n]
  counts[lowest] += inside.volume()
  size = Int(group.sizes[2 * n])
  if size == 0 {
    proof {
      if is_planned { uniform_brick_is_stored(plan, number, site, quantizer) }
    }

    return 0
  }

  places = [
    bands.stored_place(column, 2 * row, in_row),
    bands.stored_place(column, 2 * row + 1, in_row),
  ]
  for slice in layer.slices {
    for place in places { slice.prefetch(place + bricks_ahead * lanes) }
  }

  cache.prefetch_later_bodies(output)

  highest = group.first_material + group.highest[2 * n]
  source = Source { places, inside, thresholds: quantizer.thresholds[lowest..highest] }
  has_room = output.size >= window_size
  edit window = if has_room { output[..window_size] } else { spare[..] }
  pack_brick(layer, source, group, n, quantizer, edit counts[lowest..], edit window)
  proof {
    if is_planned {
      packed_brick_is_stored(plan, number, site, source.thresholds, window, quantizer)
    }
  }

  if not has_room { output[..size].copy_from(spare[..size]) }
  size
}

type InsideSide = Int where 1 <= it <= brick_side

// How much of a brick is inside the scan.
data Inside { x: InsideSide, y: InsideSide, z: InsideSide }

inline fn Inside.volume(self) -> Int { @x * @y * @z }

spec fn Inside.has(self, block: Int, k: Int) -> Bool {
  Site { slices: [], top: 0, bottom: 0, x: @x, y: @y, z: @z }.has(block, k)
}

// Returns a bit for each lane of one slice of a quarter, which is set if its voxel is in the scan.
inline fn Inside.lanes(self, quarter: Int, slice: Int) -> u32 {
  require 0 <= quarter < 4, 0 <= slice < 4
  claim every k in 0..lanes {
    has_bit(result, k) == @has(2 * quarter + k / 16, 16 * slice + k % 16)
  }

  if quarter / 2 * block_side + slice >= @z { return 0 }
  lines = (u32(1) << (4 * (@y - quarter % 2 * block_side).clamp(0, block_side))) - 1
  columns = (u32(1) << @x) - 1
  (left, right) = ((columns & 15) * 0x1111, (columns >> 4) * 0x1111)
  (left & lines) | ((right & lines) << 16)
}

// A brick's voxels: where each half in y is in a stored slice, and which thresholds they cross.
data Source { places: [Size; 2], inside: Inside, thresholds: [u16] }

spec fn Source.site(self, layer: Layer) -> Site {
  Site {
    slices: layer.slices,
    top: @places[0],
    bottom: @places[1],
    x: @inside.x,
    y: @inside.y,
    z: @inside.z,
  }
}

// Writes all but the checksum of the group's nth brick. Its voxels have been added to the first of
// `counts`, and those that belong to higher materials are moved there.
inline fn pack_brick(
  layer: Layer,
  source: Source,
  group: GroupPlan,
  n: Int,
  quantizer: Quantizer,
  edit counts: [Int],
  edit window: [u8],
) {
  require window.size == window_size, 0 <= n < group_size
  proved require is_rising(source.thresholds)
  spec layout = group.layout(n)
  spec job = Job { site: source.site(layer), layout, thresholds: source.thresholds, quantizer }
  claim if group.is_consistent(n) { job.has_blocks(window, 8) }
  claim every material, count in counts {
    count == (old counts)[material] + job.moved(material, 16)
  }

  var at = put_grids(group, n, edit window)
  widest = group.widest[2 * n]
  for quarter in 0..4 {
    invariant at == layout.start(2 * quarter)
    invariant every material, count in counts {
      count == (old counts)[material] + job.moved(material, 4 * quarter)
    }

    invariant if group.is_consistent(n) { job.has_blocks(window, 2 * quarter) }

    (voxels, inside) = source.read_quarter(layer, quarter)
    move_counts(voxels, inside, source.thresholds, edit counts)
    prove every threshold in source.thresholds {
      job.site.count_in_rows(4 * quarter + 4, threshold)
        == job.site.count_in_rows(4 * quarter, threshold) + count_above(voxels, inside, threshold)
    } by {
      quarter_is_counted(job.site, quarter, voxels, inside, threshold)
    }

    (tags, bases) = (group.tags[quarter][2 * n..][..2], group.bases[quarter][2 * n..][..2])
    codes = quarter_codes(voxels, tags, bases, source.thresholds, quantizer)
    low_bytes = to_blocks<0>(codes)
    for half_x in 0..2 {
      spec block = 2 * quarter + half_x

      invariant at == layout.start(block)
      invariant if group.is_consistent(n) { job.has_blocks(window, block) }

      spec before = window[..]
      edit target = window[at..at + max_width * plane_size]
      put_block(codes, low_bytes[half_x], half_x, widest, edit target)
      proof {
        if group.is_consistent(n) {
          block_is_packed(job, quarter, half_x, voxels, codes, window[at..at + 128], widest)
          one_more_block(job, block, before, window)
        }
      }

      at += Int(tags[half_x] & width_bits) * plane_size
    }
  }
}

// Writes a brick's grids if it's split, and returns where its planes start.
inline fn put_grids(group: GroupPlan, n: Int, edit window: [u8]) -> Size {
  require window.size == window_size, 0 <= n < group_size
  claim result == group.layout(n).start(0)
  claim if group.is_consistent(n) { has_grids(window, group.layout(n)) }

  if group.entry_tags[2 * n] != split_tag { return 0 }
  for block in 0..blocks_in_brick {
    window[grid_size * block] = u8.wrap(group.tags[block / 2][2 * n + block % 2])
    window.store_le16(grid_size * block + 1, group.bases[block / 2][2 * n + block % 2])
  }

  grids_size
}

// Returns a quarter's slices, and for each a bit for every lane that's in the scan.
inline fn Source.read_quarter(self, layer: Layer, quarter: Int) -> ([Row; 4], [u32; 4]) {
  require 0 <= quarter < 4
  claim is_quarter(result.0, @site(layer), quarter)
  claim are_inside(result.1, @site(layer), quarter)

  voxels = four(z => row_at(layer.slices[quarter / 2 * 4 + z], @places[quarter % 2]))
  if @inside.x == brick_side and @inside.y == brick_side and @inside.z == brick_side {
    return (voxels, [u32.max_value(); 4])
  }

  inside = four(z => @inside.lanes(quarter, z))
  (padded(voxels, inside, layer.slices[0][@places[0]]), inside)
}

// Moves each voxel that's at or above a threshold into the count of the next material.
inline fn move_counts(voxels: [Row; 4], inside: [u32; 4], thresholds: [u16], edit counts: [Int]) {
  spec was = old counts
  claim every material, count in counts {
    count
      == was[material]
        + passing(material - 1, thresholds, voxels, inside)
        - passing(material, thresholds, voxels, inside)
  }

  for material, threshold in thresholds {
    invariant every m, count in counts {
      count
        == was[m]
          + (if m <= material { passing(m - 1, thresholds, voxels, inside) } else { 0 })
          - (if m < material { passing(m, thresholds, voxels, inside) } else { 0 })
    }

    var above = 0
    for z in 0..4 {
      mask = masks.bitmask_x32(k => voxels[z][k] >= threshold) & inside[z]
      proof mask_is_counted(mask, voxels[z], inside[z], threshold)
      above += mask.count_ones()
    }

    prove above == count_above(voxels, inside, threshold)
    counts[material] -= above
    counts[material + 1] += above
  }
}

// Returns the codes of a quarter's voxels, given the grids of its two blocks.
inline fn quarter_codes(
  voxels: [Row; 4],
  tags: [u16],
  bases: [u16],
  thresholds: [u16],
  quantizer: Quantizer,
) -> [Row; 4] {
  require tags.size == 2, bases.size == 2
  proved require is_rising(thresholds)
  claim every half in 0..2 {
    are_block_codes(result, voxels, half, tags[half], bases[half], thresholds, quantizer)
  }

  var lane_bases: Row = [0; lanes], fine: Row = [0; lanes]
  for k in 0..lanes { lane_bases[k] = bases[k / 16] }
  for k in 0..lanes { fine[k] = tags[k / 16] & fine_flag }
  quantizer.codes(lane_bases, fine, thresholds, voxels)
}

// Writes at least `widest` planes for one of a quarter's blocks, whose lowest eight are in
// `low_bytes`.
inline fn put_block(
  codes: [Row; 4],
  low_bytes: CodeBytes,
  half_x: Int,
  widest: u16,
  edit target: [u8],
) {
  require target.size == max_width * plane_size, 0 <= half_x < 2
  proved require every k, byte in low_bytes { byte == u8.wrap(codes[k / 16][16 * half_x + k % 16]) }
  claim has_planes(target, codes, half_x, widest)

  if widest <= 2 {
    planes.pack<2>(low_bytes, edit target)
  } else {
    planes.pack<8>(low_bytes, edit target)
    if widest > 8 {
      planes.pack<8>(to_blocks<8>(codes)[half_x], edit target[8 * plane_size..])
    }
  }
}

// What's outside the scan repeats the block's first voxel, or else the brick's.
inline fn padded(voxels: [Row; 4], inside: [u32; 4], brick_first: u16) -> [Row; 4] {
  claim every z in 0..4 {
    every k in 0..lanes {
      if has_bit(inside[z], k) { result[z][k] == voxels[z][k] }
    }
  }

  left = if inside[0] & 1 != 0 { voxels[0][0] } else { brick_first }
  right = if inside[0] & (1 << 16) != 0 { voxels[0][16] } else { brick_first }
  var fillers: Row = [0; lanes], whole = voxels
  for k in 0..lanes {
    fillers[k] = if k < 16 { left } else { right }
  }

  for z in 0..4 {
    for k in 0..lanes {
      whole[z][k] = if (inside[z] >> k) & 1 != 0 { voxels[z][k] } else { fillers[k] }
    }
  }

  whole
}

// Returns eight bits of each code, from `shift` up, for each of the two blocks that are in four
// rows.
inline fn to_blocks<shift>(codes: [Row; 4]) -> [CodeBytes; 2] {
  claim every n in 0..2 {
    every k in 0..block_volume {
      result[n][k] == u8.wrap(codes[k / 16][16 * n + k % 16] >> shift)
    }
  }

  // Each of these has two slices of both blocks.
  var pairs: [CodeBytes; 2] = [[0; block_volume]; 2]
  var blocks: [CodeBytes; 2] = [[0; block_volume]; 2]
  for n in 0..2 {
    for k in 0..block_volume {
      pairs[n][k] = u8.wrap(codes[2 * n + k / 32][k % 32] >> shift)
    }
  }

  for n in 0..2 {
    for k in 0..block_volume {
      blocks[n][k] = pairs[k / 32][k / 16 % 2 * 32 + n * 16 + k % 16]
    }
  }

  blocks
}
