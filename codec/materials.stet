// What the researcher asks for, and the materials that their thresholds define.

import ./cells

pub data Settings {
  // In rising order. Material 0 is all that's below the first, and each threshold is the lowest
  // density of the next material.
  thresholds: List<u16>,

  // The most that a voxel near a boundary may change.
  fine_tolerance: u16,

  // The most that any other voxel may change.
  coarse_tolerance: u16,

  // A voxel is near a boundary if another material is at most this many steps away along every
  // axis.
  margin: u16 = 2,
}

pub type BadSettings = thresholds_not_rising | fine_above_coarse | no_margin

BadSettings is Shown {
  fn text(self) -> Text {
    match self {
      :thresholds_not_rising => "each threshold has to be higher than the one before"
      :fine_above_coarse => "the fine tolerance can't be larger than the coarse one"
      :no_margin => "the margin has to be at least 1"
    }
  }
}

pub spec fn Settings.are_valid(self) -> Bool {
  (every i in 1..@thresholds.size { @thresholds[i - 1] < @thresholds[i] })
    and @fine_tolerance <= @coarse_tolerance
    and @margin >= 1
}

pub fn Settings.check(self) fails BadSettings {
  claim succeeds == @are_valid()
  claim if succeeds { cells.is_rising(@thresholds) }

  // Sorting them here would renumber the caller's materials.
  for i in 1..@thresholds.size {
    if @thresholds[i - 1] >= @thresholds[i] { fail BadSettings.thresholds_not_rising }
  }

  if @fine_tolerance > @coarse_tolerance { fail BadSettings.fine_above_coarse }

  // No voxel would be near a boundary, and the fine tolerance would silently do nothing.
  if @margin == 0 { fail BadSettings.no_margin }
}

// Whether a density is at or above just the first `material` thresholds.
pub spec fn is_material(material: Int, density: Int, thresholds: [u16]) -> Bool {
  0 <= material <= thresholds.size
    and every i, threshold in thresholds { (threshold <= density) == (i < material) }
}

// Returns the number of the material that a density belongs to.
pub inline fn material_of(density: u16, thresholds: [u16]) -> Size {
  claim if cells.is_rising(thresholds) { is_material(result, density, thresholds) }

  thresholds.partition_point(threshold => threshold <= density)
}

// How many voxels are at or above a material's own threshold, less those that reach the next.
pub spec fn count_of(material: Int, voxels: [u16], thresholds: [u16]) -> Int {
  count_from(material, voxels, thresholds) - count_from(material + 1, voxels, thresholds)
}

spec fn count_from(material: Int, voxels: [u16], thresholds: [u16]) -> Int {
  if material <= 0 { return voxels.size }
  threshold = thresholds.get(material - 1) else return 0
  voxels.count(density => density >= threshold)
}

// Adds each voxel to the count of its material.
pub simd fn tally(voxels: [u16], thresholds: [u16], edit counts: [Int]) {
  require counts.size == thresholds.size + 1
  claim every material, count in counts {
    count == (old counts)[material] + count_of(material, voxels, thresholds)
  }

  for start in 0..voxels.size by piece_size {
    invariant every material, count in counts {
      count
        == (old counts)[material]
          + count_of(material, voxels[..min(start, voxels.size)], thresholds)
    }

    end = min(start + piece_size, voxels.size)
    tally_piece(voxels[start..end], thresholds, edit counts)
  }
}

// A piece stays in the cache for all the thresholds, and its counts fit in 16-bit lanes.
const piece_size = 8192

inline fn tally_piece(piece: [u16], thresholds: [u16], edit counts: [Int]) {
  proved require piece.size <= piece_size and counts.size == thresholds.size + 1
  claim every material, count in counts {
    count == (old counts)[material] + count_of(material, piece, thresholds)
  }

  var remaining = piece.size
  for material, threshold in thresholds {
    // The lower materials are counted, and `remaining` voxels are in this one or above.
    invariant remaining == count_from(material, piece, thresholds)
    invariant every m, count in counts {
      count == (old counts)[m] + if m < material { count_of(m, piece, thresholds) } else { 0 }
    }

    var above = u16(0)
    for at, density in piece {
      invariant above == piece[..at].count(each => each >= threshold)

      above +%= if density >= threshold { 1 } else { 0 }
    }

    counts[material] += remaining - above
    remaining = above
  }

  counts[thresholds.size] += remaining
}
