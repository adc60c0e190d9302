// Decodes boxes of a scan.

import fossil { Point, Scan, Settings, Shape }
import random
import ./fakes { fetch_from }
import ./model { Volume }
import ./samples

test "a region is the same as that part of the whole scan" (seed: u64) {
  rock = model.speckled_rock(Shape { x: 27, y: 18, z: 19 }, 700, seed)
  file = fossil.compress(rock.shape, rock.voxels, samples.settings)
  scan = Scan.open(file)
  whole = Volume { shape: rock.shape, voxels: scan.voxels() }

  var rng = random.new(seed)
  for _ in 0..10 {
    corner = Point { x: rng.below(27), y: rng.below(18), z: rng.below(19) }
    shape = Shape {
      x: 1 + rng.below(27 - corner.x),
      y: 1 + rng.below(18 - corner.y),
      z: 1 + rng.below(19 - corner.z),
    }

    expect scan.region(corner, shape) == model.points(corner, shape).map(p => whole.at(p))
  }
}

test "a fetched region is the same as that part of the whole scan, however thin it is" (seed: u64) {
  rock = model.speckled_rock(Shape { x: 27, y: 18, z: 19 }, 700, seed)
  file = fossil.compress(rock.shape, rock.voxels, samples.settings)
  scan = Scan.open(file)
  whole = Volume { shape: rock.shape, voxels: scan.voxels() }

  var rng = random.new(seed)
  for _ in 0..20 {
    corner = Point { x: rng.below(14), y: rng.below(5), z: rng.below(6) }
    sides = List.filled_by(3, _ => [1, 2, 13][rng.below(3)])
    shape = Shape { x: sides[0], y: sides[1], z: sides[2] }
    region = scan.index.region(corner, shape, (at, size) => fetch_from(file, at, size))
    expect region == model.points(corner, shape).map(p => whole.at(p))
  }
}

test "a region that takes several batches is put together in order" {
  // It has 33,000 bricks, and only every hundredth has a body.
  shape = Shape { x: 2, y: 2, z: 264_000 }
  voxels = List.filled_by(4 * shape.z, i => u16(i / 32 + Int(i % 3200 == 7)))
  exact = Settings { thresholds: [], fine_tolerance: 0, coarse_tolerance: 0 }
  file = fossil.compress(shape, voxels, exact)
  (corner, rest) = (Point { x: 0, y: 0, z: 3 }, Shape { ..shape, z: shape.z - 3 })
  region = Scan.open(file).index.region(corner, rest, (at, size) => fetch_from(file, at, size))
  expect region == voxels[12..]
}

test "a region of several batches that's away from the scan's edges is put together in order" {
  // It touches four bricks in each of 8,200 layers, and only every hundredth layer has bodies.
  shape = Shape { x: 17, y: 17, z: 65_600 }
  var voxels = List.filled(17 * 17 * shape.z, u16(0))
  for z in 0..shape.z by 800 { voxels[(z * 17 + 16) * 17 + 15] = u16(z / 800 + 1) }
  voxels[voxels.size - 1] = 500

  exact = Settings { thresholds: [], fine_tolerance: 0, coarse_tolerance: 0 }
  file = fossil.compress(shape, voxels, exact)
  (corner, box) = (Point { x: 15, y: 15, z: 0 }, Shape { ..shape, x: 2, y: 2 })
  whole = Volume { shape, voxels }
  region = Scan.open(file).index.region(corner, box, (at, size) => fetch_from(file, at, size))
  expect region == model.points(corner, box).map(p => whole.at(p))
}

test "a region that reaches outside the scan is refused" {
  file = fossil.compress(Shape { x: 2, y: 2, z: 2 }, [1000; 8], samples.settings)
  scan = Scan.open(file)
  n = each(-1, 1, Int.max_value(), Int.min_value())
  corner = each(Point { x: n, y: 0, z: 0 }, Point { x: 0, y: n, z: 0 }, Point { x: 0, y: 0, z: n })
  expect scan.region(corner, scan.index.shape) fails fossil.OutsideScan { .. }
}

test "a region outside the scan is refused with the scan's shape, and not its own" {
  shape = Shape { x: 2, y: 2, z: 2 }
  file = fossil.compress(shape, [1000; 8], samples.settings)
  scan = Scan.open(file)
  expect scan.region(Point { x: 0, y: 0, z: 0 }, Shape { ..shape, y: 3 }) fails fossil.OutsideScan {
    shape,
  }
}
