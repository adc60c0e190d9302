// Compresses scanned density volumes in small bricks, and keeps every voxel on its original side of
// each threshold.

pub module

import ./codec/materials

pub type Settings = materials.Settings
pub type BadSettings = materials.BadSettings

// Returns how many of the voxels are in each material.
pub fn count_materials(voxels: [u16], settings: Settings) -> List<Int> fails BadSettings {
  settings.check()
  var counts = List.filled(settings.thresholds.size + 1, 0)
  materials.tally(voxels, settings.thresholds, edit counts)
  counts
}
