// Compresses and decodes whole scans, and checks each voxel against the original.

import fossil { Point, Scan, Settings, Shape }
import random
import ./model { SmallMargin, SmallSide, Volume }
import ./samples

// Checks each voxel against rules 1 to 3 of NOTES.md.
fn expect_rules_hold(original: Volume, settings: Settings) {
  file = fossil.compress(original.shape, original.voxels, settings)
  scan = Scan.open(file)
  decoded = Volume { shape: scan.index.shape, voxels: scan.voxels() }
  expect decoded.shape == original.shape and decoded.voxels.size == original.voxels.size

  var counts = List.filled(settings.thresholds.size + 1, 0)
  for p in original.points() {
    (before, after) = (original.at(p), decoded.at(p))
    expect settings.thresholds.all(threshold => (before < threshold) == (after < threshold))
    counts[settings.thresholds.count(threshold => before >= threshold)] += 1

    change = (Int(after) - Int(before)).abs()
    expect change <= settings.coarse_tolerance
    expect change <= settings.fine_tolerance or not original.is_near_boundary(p, settings)
  }

  expect scan.index.counts == counts
  expect fossil.count_materials(decoded.voxels, settings) == counts
}

test "rock with a few specks keeps the rules" (
  x: SmallSide,
  y: SmallSide,
  z: SmallSide,
  margin: SmallMargin,
  seed: u64,
) {
  expect_rules_hold(model.speckled_rock(Shape { x, y, z }, 700, seed), Settings {
    ..samples.settings,
    margin,
  })
}

test "any densities keep the rules, under any settings" (
  x: SmallSide,
  y: SmallSide,
  z: SmallSide,
  palette: [u16; 6],
  threshold_set: Set<u16>,
  tolerances: (u16, u16),
  seed: u64,
) {
  var rng = random.new(seed)
  volume = model.volume_of(Shape { x, y, z }, p => palette[(p.x / 6 + rng.below(2) * p.z) % 6])
  settings = Settings {
    thresholds: threshold_set.keys().sorted(),
    fine_tolerance: min(tolerances.0, tolerances.1),
    coarse_tolerance: max(tolerances.0, tolerances.1),
  }

  expect_rules_hold(volume, settings)
}

test "a boundary in any of the 26 neighboring bricks makes the voxels beside it fine" {
  (x, y, z) = (each(7, 12, 16), each(7, 12, 16), each(7, 12, 16))
  speck = Point { x, y, z }

  // Without the speck, each brick would become a single value, and miss the fine tolerance.
  rock = model.volume_of(Shape { x: 17, y: 17, z: 17 }, p => {
    if p == speck { 2000 } else { 1000 + (p.x + p.y + p.z) % 2 * 200 }
  })

  expect_rules_hold(rock, Settings { ..samples.settings, margin: 1 })
}

test "a boundary in another band of rows makes the voxels beside it fine" {
  // In a scan this narrow, the second band starts at row 128.
  (margin, y) = each((u16(2), 126), (u16(2), 129), (u16(9), 119), (u16(9), 136))
  rock = model.volume_of(Shape { x: 9, y: 147, z: 2 }, p => {
    if p.y == y and p.x == 8 { 0 } else { 1000 + (p.x + p.y) % 2 * 200 }
  })

  expect_rules_hold(rock, Settings { ..samples.settings, margin })
}

test "tolerances of 0 lose nothing" {
  var rng = random.new(1)
  noise = model.volume_of(Shape { x: 9, y: 9, z: 9 }, _ => rng.below(65536))
  expect_rules_hold(noise, Settings { ..samples.settings, fine_tolerance: 0, coarse_tolerance: 0 })
}

test "every density can be a threshold" {
  volume = Volume { shape: Shape { x: 3, y: 1, z: 1 }, voxels: [0, 40_000, 65535] }
  expect_rules_hold(volume, Settings {
    ..samples.settings,
    thresholds: List.filled_by(65536, i => u16(i)),
  })
}
