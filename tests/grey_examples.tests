// Worked examples of grey levels. Scan C has eight voxels, and D has two materials side by side.

import fossil { BadWindow, GreyLevels, OutsideScan, Point, Scan, Settings, Shape, Window }
import ./fakes { Offline, Storage, fetch_from }
import ./model
import ./plain
import ./samples { zero }

const c_shape = Shape { x: 4, y: 2, z: 1 }
const c_window = Window { low: 5000, high: 56_000 }

fn file_c() -> List<u8> {
  settings = Settings { thresholds: [12_000, 30_000], fine_tolerance: 0, coarse_tolerance: 0 }
  fossil.compress(c_shape, [0, 5000, 5099, 5100, 13_000, 20_000, 56_000, 65_535], settings)
}

const d_shape = Shape { x: 20, y: 20, z: 20 }
const d_settings = Settings { thresholds: [30_000], fine_tolerance: 10, coarse_tolerance: 400 }
const d_window = Window { low: 10_000, high: 50_000 }
const box_corner = Point { x: 3, y: 5, z: 6 }
const box_shape = Shape { x: 10, y: 9, z: 11 }

fn file_d() -> List<u8> {
  d = model.volume_of(d_shape, p => {
    100 * p.x + 10 * p.y + p.z + if p.x < 10 { 20_000 } else { 40_000 }
  })

  fossil.compress(d_shape, d.voxels, d_settings)
}

fn read(file: [u8], corner: Point, shape: Shape, window: Window) -> GreyLevels {
  Scan.open(file).grey_levels(corner, shape, window)
}

test "voxels and thresholds are scaled to the window" {
  expect read(file_c(), zero, c_shape, c_window)
    == GreyLevels { voxels: [0, 0, 0, 1, 40, 75, 255, 255], thresholds: [35, 125] }
}

test "the window can be every density" {
  expect read(file_c(), zero, c_shape, Window { low: 0, high: 65_535 })
    == GreyLevels { voxels: [0, 19, 20, 20, 51, 78, 218, 255], thresholds: [47, 117] }
}

test "a box has the same levels in memory and through a fetch" {
  file = file_d()
  grey = read(file, box_corner, box_shape, d_window)
  expect grey.voxels.size == 990 and grey.voxels.sum(level => Int(level)) == 105_993
  expect grey.voxels[0] == 66 and grey.voxels[989] == 201 and grey.thresholds == [128]

  var storage = Storage { file }
  index = Scan.open(file).index
  expect grey
    == index.grey_levels(box_corner, box_shape, d_window, (at, size) => storage.fetch(at, size))
  expect storage.fetched_size() == 1768
}

test "a cut-out has its box's levels" {
  file = file_d()
  cut_out = Scan.open(file).cut(box_corner, box_shape)
  expect read(cut_out, zero, box_shape, d_window) == read(file, box_corner, box_shape, d_window)
}

test "the window can be one density wide, and a scan needn't have thresholds" {
  shape = Shape { x: 4, y: 1, z: 1 }
  settings = Settings { thresholds: [], fine_tolerance: 0, coarse_tolerance: 0 }
  file = fossil.compress(shape, [99, 100, 101, 102], settings)
  expect read(file, zero, shape, Window { low: 100, high: 101 })
    == GreyLevels { voxels: [0, 0, 255, 255], thresholds: [] }
}

test "a bad window is refused before a box that reaches outside, and nothing is fetched" {
  file = file_c()
  (c, outside, called) = (Scan.open(file), Point { x: 1, y: 0, z: 0 }, Offline { call: 1 })
  (window, corner) = (Window { low: each(500, 600), high: 500 }, each(zero, outside))
  expect c.grey_levels(corner, c_shape, window) fails BadWindow { window }
  expect c.index.grey_levels(corner, c_shape, window, (_, _) => fail called) fails BadWindow {
    window,
  }

  expect c.grey_levels(outside, c_shape, c_window) fails OutsideScan { shape: c_shape }
  expect c.index.grey_levels(outside, c_shape, c_window, (_, _) => fail called) fails OutsideScan {
    shape: c_shape,
  }
}

test "a damaged brick fails just the reads of grey levels that touch it" {
  var file = file_d()
  middle = Point { x: 8, y: 8, z: 8 }
  bodies = plain.bodies(file, d_shape, d_settings)
  body = bodies.first_where(each_body => each_body.corner == middle) else panic("it isn't uniform")
  file[(body.start + body.end) / 2] ^= 1

  d = Scan.open(file)
  fetch = fetch_from(file, _, _)
  expect d.grey_levels(box_corner, box_shape, d_window) fails :bad_brick(middle)
  expect d.index.grey_levels(box_corner, box_shape, d_window, fetch) fails :bad_brick(middle)
  expect d.grey_levels(zero, Shape { x: 8, y: 8, z: 8 }, d_window).voxels
    == List.filled(512, u8(66))
}
