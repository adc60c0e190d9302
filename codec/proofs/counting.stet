// Why moving voxels up through the thresholds that a brick crosses leaves every count exact.

part of packing

// Whether each mask has a bit for just the lanes of its slice that are in the scan.
spec fn are_inside(inside: [u32; 4], site: Site, quarter: Int) -> Bool {
  opaque
  every z in 0..4 {
    every k in 0..lanes {
      has_bit(inside[z], k) == site.has(2 * quarter + k / 16, 16 * z + k % 16)
    }
  }
}

spec fn count_in_row(voxels: Row, inside: u32, threshold: u16) -> Int {
  opaque
  range_list(0, lanes).count(k => has_bit(inside, k) and voxels[k] >= threshold)
}

spec fn count_above(voxels: [Row; 4], inside: [u32; 4], threshold: u16) -> Int {
  count_in_row(voxels[0], inside[0], threshold)
    + count_in_row(voxels[1], inside[1], threshold)
    + count_in_row(voxels[2], inside[2], threshold)
    + count_in_row(voxels[3], inside[3], threshold)
}

// How many of a quarter's voxels go on from a material to the next.
spec fn passing(material: Int, thresholds: [u16], voxels: [Row; 4], inside: [u32; 4]) -> Int {
  if thresholds.get(material) is some(threshold) {
    count_above(voxels, inside, threshold)
  } else {
    0
  }
}

// The same for a brick's first rows.
spec fn Job.passing(self, material: Int, rows: Int) -> Int {
  if @thresholds.get(material) is some(threshold) {
    @site.count_in_rows(rows, threshold)
  } else {
    0
  }
}

// What a material gains from those.
spec fn Job.moved(self, material: Int, rows: Int) -> Int {
  @passing(material - 1, rows) - @passing(material, rows)
}

proof fn ones_are_counted(mask: u32, count: Int) {
  require 0 <= count <= lanes
  claim (u64(mask) & ((u64(1) << count) - 1)).count_ones()
    == range_list(0, count).count(k => has_bit(mask, k))
  decreases count

  if count > 0 {
    ones_are_counted(mask, count - 1)
    prove (u64(mask) & ((u64(1) << count) - 1)).count_ones()
      == (u64(mask) & ((u64(1) << (count - 1)) - 1)).count_ones()
        + Int(has_bit(mask, count - 1)) by bits
  }
}

proof fn mask_is_counted(mask: u32, voxels: Row, inside: u32, threshold: u16) {
  require every k in 0..lanes {
    has_bit(mask, k) == (has_bit(inside, k) and voxels[k] >= threshold)
  }

  claim mask.count_ones() == count_in_row(voxels, inside, threshold)

  ones_are_counted(mask, lanes)
}

proof fn quarter_is_counted(
  site: Site,
  quarter: Int,
  voxels: [Row; 4],
  inside: [u32; 4],
  threshold: u16,
) {
  require 0 <= quarter < 4, is_quarter(voxels, site, quarter), are_inside(inside, site, quarter)
  claim site.count_in_rows(4 * quarter + 4, threshold)
    == site.count_in_rows(4 * quarter, threshold) + count_above(voxels, inside, threshold)

  prove every z in 0..4 {
    site.count_in_row(4 * quarter + z, threshold) == count_in_row(voxels[z], inside[z], threshold)
  }
}

proof fn row_has_its_lanes(inside: Inside, quarter: Int, z: Int) {
  require 0 <= quarter < 4, 0 <= z < 4

  spec lines = (inside.y - quarter % 2 * 4).clamp(0, 4)
  claim inside.lanes(quarter, z).count_ones()
    == if quarter / 2 * 4 + z < inside.z { inside.x * lines } else { 0 }
}

// If a density is below all of a brick's voxels, or above them, it needn't be compared with each.
proof fn all_or_none(site: Site, inside: Inside, density: Int, are_all: Bool) {
  require site.x == inside.x, site.y == inside.y, site.z == inside.z
  require every block in 0..8 {
    every k in 0..64 {
      if site.has(block, k) { (site.voxel(block, k) >= density) == are_all }
    }
  }

  claim site.count_from(density) == if are_all { inside.x * inside.y * inside.z } else { 0 }

  prove every row in 0..16 {
    lines = (inside.y - row / 4 % 2 * 4).clamp(0, 4)
    site.count_in_row(row, density)
      == if are_all and row / 8 * 4 + row % 4 < inside.z { inside.x * lines } else { 0 }
  } by {
    mask = inside.lanes(row / 4, row % 4)
    ones_are_counted(mask, lanes)
    row_has_its_lanes(inside, row / 4, row % 4)
    unfold site.count_in_row(row, density)
    prove site.count_in_row(row, density)
      == if are_all { range_list(0, lanes).count(k => has_bit(mask, k)) } else { 0 }
  }

  unfold site.count_in_rows(16, density) 17
  cases inside.y, inside.z
}

// All of a brick's voxels pass the thresholds below those that it's worked against, and none passes
// those above.
proof fn others_pass_all_or_none(
  plan: Plan,
  number: Int,
  site: Site,
  inside: Inside,
  quantizer: Quantizer,
) {
  require site.x == inside.x, site.y == inside.y, site.z == inside.z
  require 0 <= number, number / group_size < plan.groups.size, plan.allows(number, site, quantizer)

  spec (group, n) = (plan.groups[number / group_size], number % group_size)
  spec lowest = group.first_material + group.lowest[2 * n]
  spec highest = if group.sizes[2 * n] == 0 {
    lowest
  } else {
    group.first_material + group.highest[2 * n]
  }

  claim site.count_from(0) == inside.volume() and lowest <= highest <= quantizer.thresholds.size
  claim every i, threshold in quantizer.thresholds {
    if i < lowest or i >= highest {
      site.count_from(threshold) == if i < lowest { inside.volume() } else { 0 }
    }
  } by {
    prove every block in 0..8 {
      every k in 0..64 {
        if site.has(block, k) { (site.voxel(block, k) >= threshold) == (i < lowest) }
      }
    } by {
      prove group.allows(block / 2, 2 * n + block % 2, site.voxel(block, k), quantizer)
    }

    all_or_none(site, inside, threshold, i < lowest)
  }

  prove site.has(0, 0) and group.allows(0, 2 * n, site.voxel(0, 0), quantizer)
  all_or_none(site, inside, 0, true)
}
