// What the researcher asks for, and the materials that their thresholds define.

import ./cells

pub data Settings {
  // In rising order. Material 0 is all that's below the first, and each threshold is the lowest
  // density of the next material.
  thresholds: List<u16>,

  // The most that a voxel near a boundary may change.
  fine_tolerance: u16,

  // The most that any other voxel may change.
  coarse_tolerance: u16,

  // A voxel is near a boundary if another material is at most this many steps away along every
  // axis.
  margin: u16 = 2,
}

pub type BadSettings = thresholds_not_rising | fine_above_coarse | no_margin

BadSettings is Shown {
  fn text(self) -> Text {
    match self {
      :thresholds_not_rising => "each threshold has to be higher than the one before"
      :fine_above_coarse => "the fine tolerance can't be larger than the coarse one"
      :no_margin => "the margin has to be at least 1"
    }
  }
}

pub spec fn Settings.are_valid(self) -> Bool {
  (every i in 1..@thresholds.size { @thresholds[i - 1] < @thresholds[i] })
    and @fine_tolerance <= @coarse_tolerance
    and @margin >= 1
}

pub fn Settings.check(self) fails BadSettings {
  claim succeeds == @are_valid()
  claim if succeeds { cells.is_rising(@thresholds) }

  // Sorting them here would renumber the caller's materials.
  for i in 1..@thresholds.size {
    if @thresholds[i - 1] >= @thresholds[i] { fail BadSettings.thresholds_not_rising }
  }

  if @fine_tolerance > @coarse_tolerance { fail BadSettings.fine_above_coarse }

  // No voxel would be near a boundary, and the fine tolerance would silently do nothing.
  if @margin == 0 { fail BadSettings.no_margin }
}

// Whether a density is at or above just the first `material` thresholds.
pub spec fn is_material(material: Int, density: Int, thresholds: [u16]) -> Bool {
  0 <= material <= thresholds.size
    and every i, threshold in thresholds { (threshold <= density) == (i < material) }
}

// Returns the number of the material that a density belongs to.
pub inline fn material_of(density: u16, thresholds: [u16]) -> Size {
  claim if cells.is_rising(thresholds) { is_material(result, density, thresholds) }

  thresholds.partition_point(threshold => threshold <= density)
}

// Adds each voxel to the count of its material.
pub simd fn tally(voxels: [u16], thresholds: [u16], edit counts: [Int]) {
  require counts.size == thresholds.size + 1

  // A piece stays in the cache for all the thresholds, and its counts fit in 16-bit lanes.
  for piece in voxels.chunks(8192) {
    var remaining = piece.size
    for material, threshold in thresholds {
      var above = u16(0)
      for density in piece {
        above +%= if density >= threshold { 1 } else { 0 }
      }

      counts[material] += remaining - above
      remaining = above
    }

    counts[thresholds.size] += remaining
  }
}
