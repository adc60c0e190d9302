// Compresses voxels that were decoded.

import fossil { Scan, Settings, Shape }
import random
import ./samples { ct_settings }

const shape = Shape { x: 64, y: 64, z: 16 }

fn round_trip(voxels: [u16], chosen: Settings) -> List<u16> {
  Scan.open(fossil.compress(shape, voxels, chosen)).voxels()
}

fn decoded_rock() -> List<u16> {
  var rng = random.new(1)
  round_trip(List.filled_by(64 * 64 * 16, _ => u16(18_000 + rng.below(4000))), ct_settings)
}

fn mean(voxels: [u16]) -> Int { voxels.sum(density => Int(density)) / voxels.size }

test "rock that's compressed again drifts up as README.md warns, but never becomes bone" {
  var voxels = decoded_rock()
  first = mean(voxels)
  for round in 1..=30 {
    voxels = round_trip(voxels, ct_settings)
    expect voxels.all(density => 12_000 <= density < 30_000)
    if round <= 2 { expect mean(voxels) == first + 600 * round }
  }

  expect mean(voxels) > 29_000
}

test "compressing again with tolerances of 0 changes no density" {
  exact = Settings { ..ct_settings, fine_tolerance: 0, coarse_tolerance: 0 }
  var voxels = decoded_rock()
  for _ in 0..3 {
    again = round_trip(voxels, exact)
    expect again == voxels
    voxels = again
  }
}
