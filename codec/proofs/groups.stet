// Why plans that suit the groups' extremes are right for the scan's own voxels.

part of plans

// What a band's plan is made from.
spec data Input { band: Band, layer: Layer, volume: Volume, quantizer: Quantizer }

spec fn Input.is_ready(self) -> Bool {
  @band.is_ready(@volume, @layer.z) and @band.is_layer(@layer, @volume)
}

// Whether only the blocks with no voxels have changed.
spec fn is_filled(group: Group, found: Group) -> Bool {
  group.reaches == found.reaches and every quarter, blocks in found.blocks {
    every k in 0..lanes {
      blocks.lows[k] > blocks.highs[k] or group.blocks[quarter].at(k) == blocks.at(k)
    }
  }
}

spec fn GroupPlan.total(self, count: Int) -> Int {
  decreases count

  if 0 < count <= group_size { @total(count - 1) + @sizes[2 * count - 2] } else { 0 }
}

// Whether it's an earlier plan with the first `count` bricks of a group added.
pub spec fn Plan.follows(self, was: Plan, group: Group, count: Int, quantizer: Quantizer) -> Bool {
  planned = @groups.last() else return false
  0 <= count <= group_size
    and @groups == was.groups + [planned]
    and @size == was.size + planned.total(count)
    and @entries.size == was.entries.size + count * entry_size
    and was.entries.is_prefix_of(@entries)
    and every n in 0..count {
      added = @entries[was.entries.size..]
      (not group.has_brick(n) or planned.suits(group, n, quantizer))
        and brick.tag_at(added, n) == planned.entry_tags[2 * n] % 256
        and brick.value_at(added, n) == planned.entry_values[2 * n]
    }
}

// If a block's reach crosses no threshold, none of its voxels is near a boundary.
proof fn voxel_is_planned(
  planned: GroupPlan,
  input: Input,
  found: Group,
  group: Group,
  number: Int,
  block: Int,
  k: Int,
) {
  spec (band, layer, volume, quantizer) = (input.band, input.layer, input.volume, input.quantizer)
  spec (site, point, n) =
    (band.site(layer, number), band.voxel(number, block, k, layer.z), number % group_size)

  require input.is_ready(),
    0 <= number < band.bricks(),
    0 <= block < 8,
    0 <= k < 64,
    site.has(block, k)
  require band.is_in_group(number, found, volume, layer.z),
    is_filled(group, found),
    planned.suits(group, n, quantizer)

  spec (quarter, lane) = (block / 2, 2 * n + block % 2)
  claim planned.allows(quarter, lane, site.voxel(block, k), quantizer)
  claim planned.tags[quarter][lane] >= fine_flag
    or volume.is_far_from_boundary(point.0, point.1, point.2, band.margin, quantizer.thresholds)

  bands.site_has_voxel(band, layer, volume, number, block, k)
  ((x, y, z), (left, top, front), margin) =
    (point, band.corner(number, block, layer.z), band.margin)
  (own, reach) = (found.blocks[quarter].at(lane), found.reaches[quarter].at(lane))
  bands.block_has_voxel(own, volume, left, top, front, 0, x, y, z)
  bands.block_has_voxel(reach, volume, left, top, front, margin, x, y, z)
  prove group.blocks[quarter].lows[lane]
    <= site.voxel(block, k)
    <= group.blocks[quarter].highs[lane]
  prove every c in max(z - margin, 0)..min(z + margin + 1, volume.shape.z) {
    every b in max(y - margin, 0)..min(y + margin + 1, volume.shape.y) {
      every a in max(x - margin, 0)..min(x + margin + 1, volume.shape.x) {
        reach.has(volume.at(a, b, c))
      }
    }
  }

  // A coarse block's reach crosses no threshold, so all that's near the voxel is in one material.
  if planned.tags[quarter][lane] < fine_flag {
    prove not is_crossed(group.reaches[quarter], lane, quantizer.thresholds)
    prove every threshold in quantizer.thresholds {
      threshold <= reach.low or threshold > reach.high
    }
  }
}

// A brick's first voxel is always in the scan.
proof fn brick_is_there(input: Input, found: Group, group: Group, number: Int) {
  spec (band, layer, volume) = (input.band, input.layer, input.volume)

  require input.is_ready(),
    0 <= number < band.bricks(),
    band.has_slots(found, number / group_size, layer.z),
    is_filled(group, found)

  claim band.is_in_group(number, found, volume, layer.z) and group.has_brick(number % group_size)

  bands.group_has_brick(band, found, number, volume, layer.z)
  (left, top, front) = band.corner(number, 0, layer.z)
  bands.block_has_voxel(
    found.blocks[0].at(number % group_size * 2),
    volume,
    left,
    top,
    front,
    0,
    left,
    top,
    front,
  )
}

proof fn brick_is_planned(
  plan: Plan,
  was: Plan,
  input: Input,
  found: Group,
  group: Group,
  count: Int,
  number: Int,
) {
  spec (band, layer, volume, quantizer) = (input.band, input.layer, input.volume, input.quantizer)
  spec (first, site) = (was.groups.size * group_size, band.site(layer, number))

  require input.is_ready(),
    first <= number < first + count <= band.bricks(),
    was.entries.size == first * entry_size
  require band.has_slots(found, was.groups.size, layer.z),
    is_filled(group, found),
    plan.follows(was, group, count, quantizer)

  claim plan.allows(number, site, quantizer)
    and plan.layout(number) is some(layout)
    and is_fine_where_near(layout, number, band, layer, volume, quantizer)
  claim brick.size_at(plan.entries, number)
    == plan.groups[was.groups.size].sizes[2 * (number - first)]

  (planned, n) = (plan.groups[was.groups.size], number % group_size)
  prove number / group_size == was.groups.size and n == number - first
  brick_is_there(input, found, group, number)
  prove every block in 0..8 {
    every k in 0..64 {
      (x, y, z) = band.voxel(number, block, k, layer.z)
      if site.has(block, k) {
        planned.allows(block / 2, 2 * n + block % 2, site.voxel(block, k), quantizer)
          and (planned.layout(n).tags[block] >= fine_flag
            or volume.is_far_from_boundary(x, y, z, band.margin, quantizer.thresholds))
      }
    }
  } by {
    if site.has(block, k) {
      voxel_is_planned(planned, input, found, group, number, block, k)
    }
  }
}

proof fn one_more_group(plan: Plan, was: Plan, input: Input, found: Group, group: Group) {
  spec (band, layer, volume, quantizer) = (input.band, input.layer, input.volume, input.quantizer)
  spec first = was.groups.size * group_size
  spec count = min(band.bricks() - first, group_size)

  require input.is_ready(), was.is_right(first, band, layer, volume, quantizer), count > 0
  require band.has_slots(found, was.groups.size, layer.z),
    is_filled(group, found),
    plan.follows(was, group, count, quantizer)

  claim plan.is_right(first + count, band, layer, volume, quantizer)

  brick.later_entries_are_ignored(was.entries, plan.entries, first)

  planned = plan.groups[was.groups.size]
  prove every n in first..first + count {
    plan.allows(n, band.site(layer, n), quantizer)
      and plan.layout(n) is some(layout)
      and is_fine_where_near(layout, n, band, layer, volume, quantizer)
      and brick.size_at(plan.entries, n) == planned.sizes[2 * (n - first)]
  } by {
    brick_is_planned(plan, was, input, found, group, count, n)
  }

  sizes_add_up(plan.entries, planned, first, count)
}

proof fn sizes_add_up(entries: [u8], planned: GroupPlan, first: Int, count: Int) {
  require first >= 0,
    0 <= count <= group_size,
    every n in first..first + count { brick.size_at(entries, n) == planned.sizes[2 * (n - first)] }
  claim brick.offset_at(entries, first + count)
    == brick.offset_at(entries, first) + planned.total(count)
  decreases count

  if count > 0 { sizes_add_up(entries, planned, first, count - 1) }
}
