// Chooses how each brick in one band of a layer is stored, sixteen bricks at a time. That takes
// only the blocks' extremes, so the size of every body is known before a voxel is packed.

part proofs/groups, proofs/plans

import masks
import ./bands { Band, Group, Layer, Site, group_size }
import ./brick { Layout, checksum_size, entry_size, fine_flag, grids_size, is_grid_tag, split_tag }
import ./cells { has_each_between, is_rising }
import ./extremes { Extremes }
import ./grid { Quantizer }
import ./materials { is_material, material_of }
import ./planes { plane_size }
import ./rows { Row, eight, four, lanes }
import ./space { Volume }

// `size` is the total size of the bodies.
pub data Plan { groups: List<GroupPlan> = [], entries: List<u8> = [], size: Size = 0 }

// Its lanes are laid out as a Group's are. What belongs to a whole brick is in both of its lanes.
pub data GroupPlan {
  // The grid that each block is rounded on. A tag is a grid's first byte.
  tags: [Row; 4],
  bases: [Row; 4],

  // The size of the brick's body, and the largest of its widths.
  sizes: Row,
  widest: Row,

  // The brick's entry.
  entry_tags: Row,
  entry_values: Row,

  // The materials of the brick's lowest and highest densities, counting from `first_material`.
  first_material: Size,
  lowest: Row,
  highest: Row,
}

// Whether a brick's entry, size and widest width agree with the grids of its blocks.
pub spec fn GroupPlan.is_consistent(self, n: Int) -> Bool {
  opaque

  require 0 <= n < group_size

  (tag, value) = (@entry_tags[2 * n], @entry_values[2 * n])
  @sizes[2 * n] == brick.body_size(tag, value)
    and @sizes[2 * n + 1] == @sizes[2 * n]
    and if tag == split_tag {
      value
        == grids_size
          + checksum_size
          + plane_size * (plane_count(@tags, 2 * n) + plane_count(@tags, 2 * n + 1))
    } else {
      is_grid_tag(tag)
    }
    and every quarter in 0..4 {
      every k in 2 * n..2 * n + 2 {
        is_grid_tag(@tags[quarter][k])
          and @tags[quarter][k] % 32 <= @widest[2 * n]
          and (tag == split_tag or (@tags[quarter][k] == tag and @bases[quarter][k] == value))
      }
    }
}

pub spec fn GroupPlan.layout(self, n: Int) -> Layout {
  require 0 <= n < group_size

  Layout {
    is_split: @entry_tags[2 * n] == split_tag,
    tags: eight(block => @tags[block / 2 % 4][2 * n + block % 2]),
    bases: eight(block => @bases[block / 2 % 4][2 * n + block % 2]),
  }
}

// The total width of a lane's four blocks.
pub spec fn plane_count(tags: [Row; 4], lane: Int) -> Int {
  require 0 <= lane < lanes

  tags[0][lane] % 32 + tags[1][lane] % 32 + tags[2][lane] % 32 + tags[3][lane] % 32
}

// Whether a block can have the given density. Its grid has to hold that, and the thresholds that
// its brick is worked against have to be all that could matter to the density's code and material.
pub spec fn GroupPlan.allows(
  self,
  quarter: Int,
  lane: Int,
  density: Int,
  quantizer: Quantizer,
) -> Bool {
  opaque

  require 0 <= quarter < 4, 0 <= lane < lanes

  grid = brick.grid_of(@tags[quarter][lane], @bases[quarter][lane], quantizer)
  lowest = @first_material + @lowest[lane / 2 * 2]
  highest = if @sizes[lane / 2 * 2] == 0 {
    lowest
  } else {
    @first_material + @highest[lane / 2 * 2]
  }

  grid.holds(density)
    and lowest <= highest <= quantizer.thresholds.size
    and every i, threshold in quantizer.thresholds {
      (i >= lowest or (threshold <= density and (grid.width == 0 or threshold <= grid.cells.base)))
        and (i < highest or threshold > density)
    }
}

// Whether the plan for one of a band's bricks allows each of its voxels.
pub spec fn Plan.allows(self, number: Int, site: Site, quantizer: Quantizer) -> Bool {
  opaque
  if number < 0 { return false }
  group = @groups.get(number / group_size) else return false
  n = number % group_size
  group.is_consistent(n)
    and brick.tag_at(@entries, number) == group.entry_tags[2 * n]
    and brick.value_at(@entries, number) == group.entry_values[2 * n]
    and every block in 0..8 {
      every k in 0..64 {
        if site.has(block, k) {
          group.allows(block / 2, 2 * n + block % 2, site.voxel(block, k), quantizer)
        }
      }
    }
}

pub spec fn Plan.layout(self, number: Int) -> Layout? {
  if number < 0 { return none }
  (try @groups.get(number / group_size)).layout(number % group_size)
}

// Whether a lane has seen densities on both sides of a threshold.
pub spec fn is_crossed(extremes: Extremes, lane: Int, thresholds: [u16]) -> Bool {
  require 0 <= lane < lanes

  any threshold in thresholds { extremes.lows[lane] < threshold <= extremes.highs[lane] }
}

// Whether each block of a brick is fine, if one of its voxels is near a boundary.
pub spec fn is_fine_where_near(
  layout: Layout,
  number: Int,
  band: Band,
  layer: Layer,
  volume: Volume,
  quantizer: Quantizer,
) -> Bool {
  opaque
  every block in 0..8 {
    every k in 0..64 {
      (x, y, z) = band.voxel(number, block, k, layer.z)
      if band.site(layer, number).has(block, k) and layout.tags[block] < fine_flag {
        volume.is_far_from_boundary(x, y, z, band.margin, quantizer.thresholds)
      }
    }
  }
}

// Whether it's right for the first bricks of a band, and has just their entries.
pub spec fn Plan.is_right(
  self,
  bricks: Int,
  band: Band,
  layer: Layer,
  volume: Volume,
  quantizer: Quantizer,
) -> Bool {
  @entries.size == bricks * entry_size
    and @size == brick.offset_at(@entries, bricks)
    and every n in 0..bricks {
      @allows(n, band.site(layer, n), quantizer)
        and @layout(n) is some(layout)
        and is_fine_where_near(layout, n, band, layer, volume, quantizer)
    }
}

pub simd fn plan(
  band: Band,
  layer: Layer,
  quantizer: Quantizer,
  volume: ProofOnly<Volume>,
) -> Plan {
  spec is_ready = band.is_ready(volume, layer.z) and band.is_layer(layer, volume)
  claim if is_ready {
    result.is_right(band.bricks(), band, layer, volume, quantizer)
  }

  count = band.brick_count()
  group_count = count.ceil_div(group_size)
  var plan = Plan {}
  plan.groups.reserve_exact(group_count)
  plan.entries.reserve_exact(group_count * group_size * entry_size)
  for n in 0..group_count {
    invariant if is_ready {
      plan.is_right(min(n * group_size, count), band, layer, volume, quantizer)
    }

    var group = band.group(n, layer.z)
    spec found = group
    spec was = plan
    fill_missing_blocks(edit group, () => first_voxels(band, layer, n))
    plan.add(group, min(count - n * group_size, group_size), quantizer)
    proof {
      if is_ready {
        one_more_group(plan, was, Input { band, layer, volume, quantizer }, found, group)
      }
    }
  }

  plan
}

// Plans the first `count` bricks of a group.
pub inline fn Plan.add(edit self, group: Group, count: Int, quantizer: Quantizer) {
  require 0 <= count <= group_size
  claim @follows(old self, group, count, quantizer)

  planned = plan_group(group, quantizer)
  @groups.push(planned)
  @entries.extend(planned.entries()[..count * entry_size])
  @size += planned.size_of_first(count)
}

inline fn GroupPlan.entries(self) -> [u8; group_size * entry_size] {
  claim every n in 0..group_size {
    brick.tag_at(result, n) == @entry_tags[2 * n] % 256
      and brick.value_at(result, n) == @entry_values[2 * n]
  }

  var entries = [u8(0); group_size * entry_size]
  for n in 0..group_size {
    entries[entry_size * n] = u8.wrap(@entry_tags[2 * n])
    entries.store_le16(entry_size * n + 1, @entry_values[2 * n])
  }

  entries
}

// Returns the total size of the first bricks' bodies.
inline fn GroupPlan.size_of_first(self, count: Int) -> Size {
  require 0 <= count <= group_size
  claim result == @total(count)

  var total = u32(0)
  for k in 0..lanes {
    invariant total == @total(min((k + 1) / 2, count)) and total <= 65535 * k

    total += if k % 2 == 0 and u16(k) < u16(2 * count) { u32(@sizes[k]) } else { 0 }
  }

  total
}

// A block that's outside the scan repeats its brick's first voxel, so that it widens no grid.
inline fn fill_missing_blocks(edit group: Group, get_firsts: fn() -> Row) {
  claim is_filled(group, old group)

  // If a brick is missing any block, it's missing its last.
  last = group.blocks[3]
  if masks.bitmask_x32(k => last.lows[k] > last.highs[k]) == 0 { return }

  firsts = get_firsts()
  group.blocks = four(quarter => filled(group.blocks[quarter], firsts))
}

inline fn filled(blocks: Extremes, firsts: Row) -> Extremes {
  claim every k in 0..lanes {
    blocks.lows[k] > blocks.highs[k] or result.at(k) == blocks.at(k)
  }

  var whole = blocks
  for k in 0..lanes {
    is_missing = blocks.lows[k] > blocks.highs[k]
    whole.lows[k] = if is_missing { firsts[k] } else { blocks.lows[k] }
    whole.highs[k] = if is_missing { firsts[k] } else { blocks.highs[k] }
  }

  whole
}

// Returns the first voxel of each brick in a group. Past the band's last brick, that one's repeats.
fn first_voxels(band: Band, layer: Layer, group: Size) -> Row {
  var firsts: Row = [0; lanes]
  (in_row, last) = (band.bricks_in_row(), band.brick_count() - 1)
  for n in 0..group_size {
    number = min(group * group_size + n, last)
    voxel = layer.slices[0][bands.stored_place(number % in_row, number / in_row * 2, in_row)]
    (firsts[2 * n], firsts[2 * n + 1]) = (voxel, voxel)
  }

  firsts
}

// Whether a plan is right for the nth brick of a group. Each block allows all the densities between
// its extremes, and is fine if its reach crosses any of the scan's thresholds.
pub spec fn GroupPlan.suits(self, group: Group, n: Int, quantizer: Quantizer) -> Bool {
  opaque

  require 0 <= n < group_size

  @is_consistent(n) and every quarter, blocks in group.blocks {
    every k in 2 * n..2 * n + 2 {
      (@tags[quarter][k] >= fine_flag
          or not is_crossed(group.reaches[quarter], k, quantizer.thresholds))
        and every density in blocks.lows[k]..blocks.highs[k] + 1 {
          @allows(quarter, k, density, quantizer)
        }
    }
  }
}

inline fn plan_group(group: Group, quantizer: Quantizer) -> GroupPlan {
  claim every n in 0..group_size {
    if group.has_brick(n) { result.suits(group, n, quantizer) }
  }

  // No other thresholds can matter to the group, and often there are none.
  bricks = brick_extremes(group.blocks)
  (low, high) = overall_extremes(bricks, group.reaches)
  first_material = material_of(low, quantizer.thresholds)
  thresholds = quantizer.thresholds[first_material..material_of(high, quantizer.thresholds)]
  proof others_are_outside(quantizer.thresholds, first_material, thresholds, low, high)

  var tags: [Row; 4] = [[0; lanes]; 4], bases: [Row; 4] = [[0; lanes]; 4]
  for quarter in 0..4 {
    invariant every done in 0..quarter {
      are_fitted(tags[done], bases[done], group.blocks[done], quantizer)
        and are_fine_if_crossed(tags[done], group.reaches[done], quantizer.thresholds)
    }

    fine = fine_flags(group.reaches[quarter], thresholds)
    (tags[quarter], bases[quarter]) = fit(group.blocks[quarter], fine, thresholds, quantizer)
  }

  (whole_tags, whole_bases) = fit(bricks, any_fine(tags), thresholds, quantizer)
  plan = GroupPlan {
    ..smaller_layout(tags, bases, whole_tags, whole_bases),
    first_material,
    lowest: count_passed(bricks.lows, thresholds),
    highest: count_passed(bricks.highs, thresholds),
  }

  spec choices = Choices { tags, bases, whole_tags, whole_bases, bricks }
  prove every n in 0..group_size {
    if group.has_brick(n) { plan.suits(group, n, quantizer) }
  } by {
    either_choice_suits(plan, choices, group, n, quantizer)
  }

  plan
}

// Gives both lanes of each brick the extremes of its eight blocks.
inline fn brick_extremes(blocks: [Extremes; 4]) -> Extremes {
  claim are_paired(result.lows) and are_paired(result.highs)
  claim every quarter in blocks { result.covers(quarter) }

  var halves = blocks[0]
  for quarter in 1..4 { halves.include(blocks[quarter]) }
  Extremes {
    lows: by_bricks(halves.lows, (a, b) => min(a, b)),
    highs: by_bricks(halves.highs, (a, b) => max(a, b)),
  }
}

// A block is inside its own reach, but including the bricks saves relying on that.
inline fn overall_extremes(bricks: Extremes, reaches: [Extremes; 4]) -> (u16, u16) {
  claim bricks.are_within(result.0, result.1)
  claim every reach in reaches { reach.are_within(result.0, result.1) }

  var all = bricks
  for reach in reaches { all.include(reach) }
  all.overall()
}

// Returns the tags and bases of the narrowest grids that hold some densities.
inline fn fit(
  extremes: Extremes,
  fine: Row,
  thresholds: [u16],
  quantizer: Quantizer,
) -> (Row, Row) {
  proved require every k in 0..lanes {
    has_each_between(thresholds, quantizer.thresholds, extremes.lows[k], extremes.highs[k])
  }

  proved require every flag in fine { flag == 0 or flag == fine_flag }
  claim are_fitted(result.0, result.1, extremes, quantizer)
  claim every k in 0..lanes { (result.0[k] >= fine_flag) == (fine[k] != 0) }
  claim every n in 0..group_size {
    if are_paired(extremes.lows)
        and are_paired(extremes.highs)
        and are_paired(fine)
        and extremes.lows[2 * n] <= extremes.highs[2 * n] {
      result.0[2 * n + 1] == result.0[2 * n] and result.1[2 * n + 1] == result.1[2 * n]
    }
  }

  grids = quantizer.fit(extremes, fine, thresholds)
  var tags = grids.widths
  for k in 0..lanes { tags[k] |= fine[k] }
  prove every k in 0..lanes { tags[k] == grids.widths[k] + fine[k] }

  (tags, grids.bases)
}

// A brick's shared grid has to be fine if any of its blocks is.
inline fn any_fine(tags: [Row; 4]) -> Row {
  claim are_paired(result) and every flag in result { flag == 0 or flag == fine_flag }
  claim every row in tags {
    every k in 0..lanes {
      if 32 <= row[k] < 64 { result[k] != 0 }
    }
  }

  var flags: Row = [0; lanes]
  for k in 0..lanes {
    flags[k] = (tags[0][k] | tags[1][k] | tags[2][k] | tags[3][k]) & fine_flag
  }

  by_bricks(flags, (a, b) => max(a, b))
}

// Splits a brick, giving each block its own grid, only if that makes it smaller.
inline fn smaller_layout(
  tags: [Row; 4],
  bases: [Row; 4],
  whole_tags: Row,
  whole_bases: Row,
) -> GroupPlan {
  proved require (every row in tags {
    every tag in row { is_grid_tag(tag) }
  }) and every tag in whole_tags { is_grid_tag(tag) }

  claim every n in 0..group_size {
    if whole_tags[2 * n + 1] == whole_tags[2 * n] and whole_bases[2 * n + 1] == whole_bases[2 * n] {
      result.is_consistent(n)
    }
  }

  claim every quarter in 0..4 {
    every k in 0..lanes {
      is_split = result.entry_tags[k] == split_tag
      result.tags[quarter][k] == (if is_split { tags[quarter][k] } else { whole_tags[k] })
        and result.bases[quarter][k] == (if is_split { bases[quarter][k] } else { whole_bases[k] })
    }
  }

  plane_counts = total_widths(tags)
  var entry_tags = whole_tags, entry_values = whole_bases, sizes: Row = [0; lanes]
  for k in 0..lanes {
    (entry_tags[k], entry_values[k], sizes[k]) =
      smaller_entry(whole_tags[k], whole_bases[k], plane_counts[k])
  }

  chosen_tags = four(quarter => if_split(entry_tags, tags[quarter], whole_tags))
  GroupPlan {
    tags: chosen_tags,
    bases: four(quarter => if_split(entry_tags, bases[quarter], whole_bases)),
    sizes,
    widest: largest_widths(chosen_tags),
    entry_tags,
    entry_values,
    first_material: 0,
    lowest: [0; lanes],
    highest: [0; lanes],
  }
}

// Returns a brick's entry and the size of its body, given its shared grid and its blocks' planes.
inline fn smaller_entry(whole_tag: u16, whole_base: u16, plane_count: u16) -> (u16, u16, u16) {
  proved require is_grid_tag(whole_tag) and plane_count <= 8 * 31
  spec tag = result.0
  spec value = result.1
  claim result.2 == brick.body_size(tag, value)
  claim (tag == whole_tag and value == whole_base)
    or (tag == split_tag and value == grids_size + checksum_size + plane_count * plane_size)

  split_size = grids_size + checksum_size + plane_count * plane_size
  whole_size = brick.body_size(whole_tag, 0)
  is_split = split_size < whole_size
  (
    if is_split { split_tag } else { whole_tag },
    if is_split { split_size } else { whole_base },
    min(split_size, whole_size),
  )
}

inline fn if_split(entry_tags: Row, own: Row, whole: Row) -> Row {
  claim every k in 0..lanes {
    result[k] == if entry_tags[k] == split_tag { own[k] } else { whole[k] }
  }

  var chosen = own
  for k in 0..lanes {
    chosen[k] = if entry_tags[k] == split_tag { own[k] } else { whole[k] }
  }

  chosen
}

inline fn total_widths(tags: [Row; 4]) -> Row {
  claim are_paired(result) and every total in result { total <= 8 * 31 }
  claim every n in 0..group_size {
    result[2 * n] == plane_count(tags, 2 * n) + plane_count(tags, 2 * n + 1)
  }

  var totals: Row = [0; lanes]
  for k in 0..lanes {
    totals[k] = tags[0][k] % 32 + tags[1][k] % 32 + tags[2][k] % 32 + tags[3][k] % 32
  }

  by_bricks(totals, (a, b) => a + b)
}

inline fn largest_widths(tags: [Row; 4]) -> Row {
  claim are_paired(result)
  claim every row in tags {
    every k in 0..lanes { row[k] % 32 <= result[k] }
  }

  var widest: Row = [0; lanes]
  for k in 0..lanes {
    widest[k] = max(max(tags[0][k] % 32, tags[1][k] % 32), max(tags[2][k] % 32, tags[3][k] % 32))
  }

  by_bricks(widest, (a, b) => max(a, b))
}

// A block is fine if its reach has densities on both sides of a threshold.
pub inline fn fine_flags(reaches: Extremes, thresholds: [u16]) -> Row {
  claim every k in 0..lanes {
    result[k] == if is_crossed(reaches, k, thresholds) { fine_flag } else { 0 }
  }

  var fine: Row = [0; lanes]
  for threshold in thresholds {
    for k in 0..lanes {
      is_between = (reaches.lows[k] < threshold) & (threshold <= reaches.highs[k])
      fine[k] = if is_between { fine_flag } else { fine[k] }
    }
  }

  fine
}

// Returns how many of the thresholds each density is at or above.
inline fn count_passed(densities: Row, thresholds: [u16]) -> Row {
  proved require is_rising(thresholds)
  claim every k in 0..lanes { is_material(result[k], densities[k], thresholds) }

  var counts: Row = [0; lanes]
  for threshold in thresholds {
    for k in 0..lanes {
      counts[k] += if threshold <= densities[k] { 1 } else { 0 }
    }
  }

  counts
}

// Gives each lane the value in the other lane of its brick.
inline fn swapped(row: Row) -> Row {
  claim every n in 0..group_size {
    result[2 * n] == row[2 * n + 1] and result[2 * n + 1] == row[2 * n]
  }

  var other = row
  for k in 0..lanes { other[k] = row[k ^ 1] }
  other
}

// Combines the two lanes of each brick.
inline fn by_bricks(row: Row, combine: fn(u16, u16) -> u16) -> Row {
  claim every n in 0..group_size {
    result[2 * n] == combine(row[2 * n + 1], row[2 * n])
      and result[2 * n + 1] == combine(row[2 * n], row[2 * n + 1])
  }

  var both = swapped(row)
  for k in 0..lanes { both[k] = combine(both[k], row[k]) }
  both
}
