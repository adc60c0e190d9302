// Counts the materials in a box.

import fossil { OutsideScan, Point, Scan, Settings, Shape }
import random
import ./fakes { Offline, Storage }
import ./faults { Damage }
import ./model { SmallSide }
import ./plain
import ./samples { Share, Side, any_box, patchwork, settings }

test "a box has the original's counts, from the bodies that it touches, fetched once each" (
  x: Side,
  y: Side,
  z: Side,
  share: Share,
  seed: u64,
) {
  original = samples.patchwork_volume(Shape { x, y, z }, share, seed)
  file = fossil.compress(original.shape, original.voxels, settings)
  scan = Scan.open(file)
  bodies = plain.bodies(file, original.shape, settings)
  var rng = random.new(seed)
  for _ in 0..4 {
    box = any_box(original.shape, edit rng)
    var storage = Storage { file }
    counts =
      scan.index.count_materials(box.corner, box.shape, (at, size) => storage.fetch(at, size))
    expect counts == original.part(box.corner, box.shape).counts(settings)
    storage.expect_fetched_once_each(box.touched(bodies))
    expect scan.count_materials(box.corner, box.shape) == counts
  }
}

test "densities on and beside any thresholds are counted exactly, under any tolerances" (
  x: SmallSide,
  y: SmallSide,
  z: SmallSide,
  threshold_set: Set<u16>,
  tolerances: (u16, u16),
  seed: u64,
) {
  chosen = Settings {
    thresholds: threshold_set.keys().sorted(),
    fine_tolerance: min(tolerances.0, tolerances.1),
    coarse_tolerance: max(tolerances.0, tolerances.1),
  }

  var rng = random.new(seed), palette: List<u16> = [0, 65535]
  for threshold in chosen.thresholds { palette += [threshold.saturating_sub(1), threshold] }
  original = model.volume_of(Shape { x, y, z }, _ => palette[rng.below(palette.size)])
  file = fossil.compress(original.shape, original.voxels, chosen)
  box = any_box(original.shape, edit rng)
  expect Scan.open(file).count_materials(box.corner, box.shape)
    == original.part(box.corner, box.shape).counts(chosen)
}

test "counting names the first damaged brick that the box touches, or else isn't affected" (
  x: Side,
  y: Side,
  z: Side,
  share: Share,
  kinds: List<Damage>,
  seed: u64,
) {
  shape = Shape { x, y, z }
  damaged = faults.damaged_patchwork(shape, share, kinds, seed)
  (intact, scan) = (Scan.open(damaged.intact), Scan.open(damaged.bytes))
  var rng = random.new(seed)
  for _ in 0..4 {
    box = any_box(shape, edit rng)
    if damaged.first_bad_brick(box) is some(named) {
      expect scan.count_materials(box.corner, box.shape) fails :bad_brick(named)
    } else {
      expect scan.count_materials(box.corner, box.shape)
        == intact.count_materials(box.corner, box.shape)
    }
  }
}

const cube = Shape { x: 18, y: 18, z: 18 }

test "a box that reaches outside the scan isn't counted, and nothing is fetched" {
  file = patchwork(cube, 3, 1)
  index = Scan.open(file).index
  far = each(-1, 1, Int.min_value(), Int.max_value())
  (x, y, z) = each((far, 0, 0), (0, far, 0), (0, 0, far))
  expect index.count_materials(Point { x, y, z }, cube, (_, _) => fail Offline {
    call: 1,
  }) fails OutsideScan { shape: cube }
}

test "whichever fetch fails while counting, the caller gets that failure" {
  file = patchwork(cube, 3, 1)
  var reliable = Storage { file }
  expect count_a_box(edit reliable) succeeds
  reliable.expect_each_failure_is_passed_on(count_a_box)
}

fn count_a_box(edit storage: Storage) -> List<Int> {
  (corner, shape) = (Point { x: 1, y: 2, z: 3 }, Shape { x: 9, y: 15, z: 15 })
  Scan.open(storage.file).index
    .count_materials(corner, shape, (at, size) => storage.fetch(at, size))
}
