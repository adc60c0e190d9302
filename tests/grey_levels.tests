// Reads boxes as grey levels, and compares them with the model, the original and decoding.

import fossil { OutsideScan, Point, Scan, Settings, Shape, TooManyThresholds, Window }
import random
import tasks
import ./fakes { Offline, Storage, fetch_from }
import ./faults { Damage }
import ./model { SmallSide }
import ./samples { Share, Side, any_box, patchwork, settings, zero }

// It's as likely to be a few densities wide as tens of thousands.
fn any_window(edit rng: random.Rng) -> Window {
  width = 1 + rng.below((2 << rng.below(16)) - 1)
  low = rng.below(65_536 - width)
  Window { low: u16(low), high: u16(low + width) }
}

// It's in or near the window, on or beside an end of it, or anywhere.
fn any_density(window: Window, edit rng: random.Rng) -> Int {
  (low, high) = (Int(window.low), Int(window.high))
  near = [low + rng.below(high - low), low, high, 0, 65_535, rng.below(65_536)][rng.below(6)]
  (near + rng.below(5) - 2).clamp(0, 65_535)
}

test "a box has the model's levels and the original's sides, however it's read" (
  x: SmallSide,
  y: SmallSide,
  z: SmallSide,
  seed: u64,
) {
  var rng = random.new(seed)
  window = any_window(edit rng)
  drawn = List.filled_by(rng.below(7), _ => u16(any_density(window, edit rng)))
  thresholds = Set.of(drawn).keys().sorted()
  original = model.volume_of(Shape { x, y, z }, _ => any_density(window, edit rng))
  file = fossil.compress(original.shape, original.voxels, Settings { ..settings, thresholds })
  (scan, box) = (Scan.open(file), any_box(original.shape, edit rng))

  grey = scan.grey_levels(box.corner, box.shape, window)
  expect grey == model.grey_levels(scan.region(box.corner, box.shape), thresholds, window)
  expect scan.index.grey_levels(
    box.corner,
    box.shape,
    window,
    (at, size) => fetch_from(file, at, size),
  ) == grey
  for at, density in box.voxels_in(original) {
    expect grey.thresholds.count(level => grey.voxels[at] >= level)
      == thresholds.count(threshold => density >= threshold)
  }

  cut_out = scan.cut(box.corner, box.shape)
  part = Scan.open(cut_out)
  expect part.grey_levels(zero, box.shape, window) == grey
  expect part.index.grey_levels(
    zero,
    box.shape,
    window,
    (at, size) => fetch_from(cut_out, at, size),
  ) == grey
}

test "over every density, levels never fall, and leave the formula only just below a threshold" {
  shape = Shape { x: 256, y: 256, z: 1 }
  densities = List.filled_by(65_536, density => u16(density))
  exact = Settings { thresholds: [12_000, 30_000], fine_tolerance: 0, coarse_tolerance: 0 }
  file = fossil.compress(shape, densities, exact)
  window = Window { low: 5000, high: 56_000 }
  levels = Scan.open(file).grey_levels(zero, shape, window).voxels
  expect levels.is_sorted()
  expect densities.filter(density => levels[density] != model.formula_level(density, window))
    == densities[11_900..12_000] + densities[29_900..30_000]
}

const usual = Window { low: 950, high: 2400 }

test "reading levels fetches just what decoding does, and names the same damaged brick" (
  x: Side,
  y: Side,
  z: Side,
  share: Share,
  kinds: List<Damage>,
  seed: u64,
) {
  shape = Shape { x, y, z }
  damaged = faults.damaged_patchwork(shape, share, kinds, seed)
  var rng = random.new(seed)
  (scan, box) = (Scan.open(damaged.bytes), any_box(shape, edit rng))
  if damaged.first_bad_brick(box) is some(named) {
    fetch = fetch_from(damaged.bytes, _, _)
    expect scan.grey_levels(box.corner, box.shape, usual) fails :bad_brick(named)
    expect scan.index.grey_levels(box.corner, box.shape, usual, fetch) fails :bad_brick(named)
    return
  }

  var for_densities = Storage { file: damaged.bytes }, for_levels = Storage { file: damaged.bytes }
  densities = scan.index.region(box.corner, box.shape, (at, size) => for_densities.fetch(at, size))
  grey =
    scan.index.grey_levels(box.corner, box.shape, usual, (at, size) => for_levels.fetch(at, size))
  expect grey == model.grey_levels(densities, settings.thresholds, usual)
  expect for_levels.fetches == for_densities.fetches
}

const cube = Shape { x: 18, y: 18, z: 18 }

test "whichever fetch fails while reading levels, the caller gets that failure" {
  file = patchwork(cube, 3, 1)
  var reliable = Storage { file }
  expect read_a_box(edit reliable) succeeds
  expect reliable.fetches.size > 1
  reliable.expect_each_failure_is_passed_on(read_a_box)
  expect Scan.open(file).index.grey_levels(zero, cube, usual, (_, _) => none) fails :truncated
}

fn read_a_box(edit storage: Storage) -> fossil.GreyLevels {
  (corner, shape) = (Point { x: 1, y: 2, z: 3 }, Shape { x: 9, y: 15, z: 15 })
  index = Scan.open(storage.file).index
  index.grey_levels(corner, shape, usual, (at, size) => storage.fetch(at, size))
}

test "too many thresholds are refused after the window and the box, and nothing is fetched" {
  crowded = Settings { ..settings, thresholds: List.filled_by(256, n => u16(1000 + n)) }
  file = fossil.compress(cube, samples.patchwork_volume(cube, 4, 1).voxels, crowded)
  (scan, called) = (Scan.open(file), Offline { call: 1 })
  expect scan.grey_levels(zero, cube, Window { low: 1, high: 1 }) fails fossil.BadWindow { .. }
  expect scan.grey_levels(Point { ..zero, z: 1 }, cube, usual) fails OutsideScan { shape: cube }
  expect scan.grey_levels(zero, cube, usual) fails TooManyThresholds { count: 256 }
  expect scan.index.grey_levels(zero, cube, usual, (_, _) => fail called) fails TooManyThresholds {
    count: 256,
  }
}

test "tasks can read one index with different windows, while each other's fetches wait" {
  file = patchwork(cube, 3, 1)
  scan = Scan.open(file)
  (corner, shape) = (Point { x: 6, y: 6, z: 6 }, Shape { x: 4, y: 4, z: 4 })
  windows = [usual, Window { low: 0, high: 65_535 }, Window { low: 1000, high: 1001 }]
  expected = windows.map(window => scan.grey_levels(corner, shape, window))
  simulate(only: [], () => {
    read = tasks.map(
      windows,
      window => scan.index.grey_levels(corner, shape, window, (at, size) => {
        _ = tasks.sleep(1ms)
        fetch_from(file, at, size)
      }),
    )

    expect read == expected
  })
}
