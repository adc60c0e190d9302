import fossil { Point, Scan, Settings, Shape }
import random
import ./fakes { fetch_from }
import ./model { SmallMargin, SmallSide, Volume }
import ./samples

// Checks each voxel against the first three rules in NOTES.md.
fn expect_rules_hold(original: Volume, settings: Settings) {
  file = fossil.compress(original.shape, original.voxels, settings)
  scan = Scan.open(file)
  decoded = Volume { shape: scan.index.shape, voxels: scan.voxels() }
  expect decoded.shape == original.shape and decoded.voxels.size == original.voxels.size

  var counts = List.filled(settings.thresholds.size + 1, 0)
  for p in original.points() {
    (before, after) = (original.at(p), decoded.at(p))
    expect settings.thresholds.all(threshold => (before < threshold) == (after < threshold))
    counts[settings.thresholds.count(threshold => before >= threshold)] += 1

    change = (Int(after) - Int(before)).abs()
    expect change <= settings.coarse_tolerance
    expect change <= settings.fine_tolerance or not original.is_near_boundary(p, settings)
  }

  expect scan.index.counts == counts
  expect fossil.count_materials(decoded.voxels, settings) == counts
}

test "rock with a few specks keeps the rules" (
  x: SmallSide,
  y: SmallSide,
  z: SmallSide,
  margin: SmallMargin,
  seed: u64,
) {
  expect_rules_hold(model.speckled_rock(Shape { x, y, z }, 700, seed), Settings {
    ..samples.settings,
    margin,
  })
}

test "any densities keep the rules, under any settings" (
  x: SmallSide,
  y: SmallSide,
  z: SmallSide,
  palette: [u16; 6],
  levels: Set<u16>,
  tolerances: (u16, u16),
  seed: u64,
) {
  var rng = random.new(seed)
  volume = model.volume_of(Shape { x, y, z }, p => palette[(p.x / 6 + rng.below(2) * p.z) % 6])
  settings = Settings {
    thresholds: levels.keys().sorted(),
    fine_tolerance: min(tolerances.0, tolerances.1),
    coarse_tolerance: max(tolerances.0, tolerances.1),
  }

  expect_rules_hold(volume, settings)
}

test "a boundary in any of the 26 neighboring bricks makes the voxels beside it fine" {
  (x, y, z) = (each(7, 12, 16), each(7, 12, 16), each(7, 12, 16))
  speck = Point { x, y, z }

  // Without the speck, each brick would become a single value, and miss the fine tolerance.
  rock = model.volume_of(Shape { x: 17, y: 17, z: 17 }, p => {
    if p == speck { 2000 } else { 1000 + (p.x + p.y + p.z) % 2 * 200 }
  })

  expect_rules_hold(rock, Settings { ..samples.settings, margin: 1 })
}

test "so does one in another band of rows" {
  // In a scan this narrow, the second band starts at row 128.
  (margin, y) = each((u16(2), 126), (u16(2), 129), (u16(9), 119), (u16(9), 136))
  rock = model.volume_of(Shape { x: 9, y: 147, z: 2 }, p => {
    if p.y == y and p.x == 8 { 0 } else { 1000 + (p.x + p.y) % 2 * 200 }
  })

  expect_rules_hold(rock, Settings { ..samples.settings, margin })
}

test "tolerances of 0 lose nothing" {
  var rng = random.new(1)
  noise = model.volume_of(Shape { x: 9, y: 9, z: 9 }, _ => rng.below(65536))
  expect_rules_hold(noise, Settings { ..samples.settings, fine_tolerance: 0, coarse_tolerance: 0 })
}

test "every density can be a threshold" {
  volume = Volume { shape: Shape { x: 3, y: 1, z: 1 }, voxels: [0, 40_000, 65535] }
  expect_rules_hold(volume, Settings {
    ..samples.settings,
    thresholds: List.filled_by(65536, i => u16(i)),
  })
}

test "a region is the same as that part of the whole scan" (seed: u64) {
  rock = model.speckled_rock(Shape { x: 27, y: 18, z: 19 }, 700, seed)
  file = fossil.compress(rock.shape, rock.voxels, samples.settings)
  scan = Scan.open(file)
  whole = Volume { shape: rock.shape, voxels: scan.voxels() }

  var rng = random.new(seed)
  for _ in 0..10 {
    corner = Point { x: rng.below(27), y: rng.below(18), z: rng.below(19) }
    shape = Shape {
      x: 1 + rng.below(27 - corner.x),
      y: 1 + rng.below(18 - corner.y),
      z: 1 + rng.below(19 - corner.z),
    }

    expect scan.region(corner, shape) == model.points(corner, shape).map(p => whole.at(p))
  }
}

test "so is one that's fetched, however thin it is" (seed: u64) {
  rock = model.speckled_rock(Shape { x: 27, y: 18, z: 19 }, 700, seed)
  file = fossil.compress(rock.shape, rock.voxels, samples.settings)
  scan = Scan.open(file)
  whole = Volume { shape: rock.shape, voxels: scan.voxels() }

  var rng = random.new(seed)
  for _ in 0..20 {
    corner = Point { x: rng.below(14), y: rng.below(5), z: rng.below(6) }
    sides = List.filled_by(3, _ => [1, 2, 13][rng.below(3)])
    shape = Shape { x: sides[0], y: sides[1], z: sides[2] }
    region = scan.index.region(corner, shape, (at, size) => fetch_from(file, at, size))
    expect region == model.points(corner, shape).map(p => whole.at(p))
  }
}

test "a region that takes several batches is put together in order" {
  // It has 33,000 bricks, and only every hundredth has a body.
  shape = Shape { x: 2, y: 2, z: 264_000 }
  voxels = List.filled_by(4 * shape.z, i => u16(i / 32 + Int(i % 3200 == 7)))
  exact = Settings { thresholds: [], fine_tolerance: 0, coarse_tolerance: 0 }
  file = fossil.compress(shape, voxels, exact)
  (corner, rest) = (Point { x: 0, y: 0, z: 3 }, Shape { ..shape, z: shape.z - 3 })
  region = Scan.open(file).index.region(corner, rest, (at, size) => fetch_from(file, at, size))
  expect region == voxels[12..]
}

test "so is one that's away from the scan's edges" {
  // It touches four bricks in each of 8,200 layers, and only every hundredth layer has bodies.
  shape = Shape { x: 17, y: 17, z: 65_600 }
  var voxels = List.filled(17 * 17 * shape.z, u16(0))
  for z in 0..shape.z by 800 { voxels[(z * 17 + 16) * 17 + 15] = u16(z / 800 + 1) }
  voxels[voxels.size - 1] = 500

  exact = Settings { thresholds: [], fine_tolerance: 0, coarse_tolerance: 0 }
  file = fossil.compress(shape, voxels, exact)
  (corner, box) = (Point { x: 15, y: 15, z: 0 }, Shape { ..shape, x: 2, y: 2 })
  whole = Volume { shape, voxels }
  region = Scan.open(file).index.region(corner, box, (at, size) => fetch_from(file, at, size))
  expect region == model.points(corner, box).map(p => whole.at(p))
}

test "a region that reaches outside the scan is refused" {
  file = fossil.compress(Shape { x: 2, y: 2, z: 2 }, [1000; 8], samples.settings)
  scan = Scan.open(file)
  n = each(-1, 1, Int.max_value(), Int.min_value())
  corner = each(Point { x: n, y: 0, z: 0 }, Point { x: 0, y: n, z: 0 }, Point { x: 0, y: 0, z: n })
  expect scan.region(corner, scan.index.shape) fails fossil.OutsideScan { .. }
}

test "the refusal gives the scan's shape, and not the region's" {
  shape = Shape { x: 2, y: 2, z: 2 }
  file = fossil.compress(shape, [1000; 8], samples.settings)
  scan = Scan.open(file)
  expect scan.region(Point { x: 0, y: 0, z: 0 }, Shape { ..shape, y: 3 }) fails fossil.OutsideScan {
    shape,
  }
}
