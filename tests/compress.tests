// What compressing refuses, and the size of what it writes.

import fossil { Scan, Settings, Shape }
import ./model
import ./samples

const settings = Settings { thresholds: [100], fine_tolerance: 1, coarse_tolerance: 9, margin: 2 }

test "a uniform scan takes three bytes for each brick, and four for each layer" {
  air = model.volume_of(Shape { x: 16, y: 41, z: 9 }, p => 20 + p.x)
  expect fossil.compress(air.shape, air.voxels, settings).size == 32 + 2 * 4 + 2 * 6 * 2 * 3 + 20
}

test "the voxels have to fill the shape exactly" {
  voxels = List.filled(each(0, 7, 9), u16(0))
  expect fossil.compress(Shape { x: 2, y: 2, z: 2 }, voxels, settings) fails :wrong_count(_)
}

test "a shape that's too large to count is refused" {
  side = each(1 << 20, (1 << 32) - 1)
  expect fossil.compress(Shape { x: side, y: side, z: side }, [], settings) fails :too_large
}

test "bad settings are refused" {
  bad = Settings { ..settings, thresholds: [2, 1] }
  expect fossil.compress(Shape { x: 1, y: 1, z: 1 }, [5], bad) fails :thresholds_not_rising
  expect fossil.count_materials([5], bad) fails :thresholds_not_rising
}

test "the margin is 2 unless one is given" {
  file = samples.uniform_rock(samples.ct_settings)
  expect file.size == 155 and Scan.open(file).index.settings.margin == 2
  expect samples.uniform_rock(Settings { ..samples.ct_settings, margin: 2 }) == file
}

test "the thresholds are checked first, then the tolerances, the margin and the number of voxels" {
  (shape, voxels) = (Shape { x: 2, y: 2, z: 2 }, List.filled(7, u16(20_000)))
  var chosen = Settings {
    thresholds: [30_000, 12_000],
    fine_tolerance: 601,
    coarse_tolerance: 600,
    margin: 0,
  }

  expect fossil.compress(shape, voxels, chosen) fails :thresholds_not_rising
  chosen.thresholds = [12_000, 30_000]
  expect fossil.compress(shape, voxels, chosen) fails :fine_above_coarse
  chosen.fine_tolerance = 16
  expect fossil.compress(shape, voxels, chosen) fails :no_margin
  chosen.margin = 2
  var message = ""
  _ = fossil.compress(shape, voxels, chosen) catch e { message = "{e}" }
  expect message == "the scan has 8 voxels, but 7 were given"
}
