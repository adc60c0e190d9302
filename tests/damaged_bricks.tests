// Reads scans and cut-outs that have damaged bricks.

import fossil { Axis, Point, Scan, Shape, Viewer }
import random
import ./fakes { fetch_from }
import ./faults { Damage, DamagedFile }
import ./model { SmallSide, Volume }
import ./plain
import ./samples { Box, Share, Side, any_box, decode_all, settings, slice_box }

// Reads slices that are `step` apart, and a few boxes, in every way. A read has to name the first
// damaged brick that it touches, or else agree with `whole`.
fn expect_every_read_is_right(damaged: DamagedFile, whole: Volume, seed: u64, step: Int = 1) {
  (scan, shape) = (Scan.open(damaged.bytes), whole.shape)
  fetch = fetch_from(damaged.bytes, _, _)
  var viewer = Viewer(scan.index), rng = random.new(seed)
  for (axis, side) in [(Axis.x, shape.x), (Axis.y, shape.y), (Axis.z, shape.z)] {
    for position in 0..side by step {
      box = slice_box(shape, axis, position)
      if damaged.first_bad_brick(box) is some(named) {
        expect scan.slice(axis, position) fails :bad_brick(named)
        expect scan.index.slice(axis, position, fetch) fails :bad_brick(named)
        expect viewer.slice(axis, position, fetch) fails :bad_brick(named)
      } else {
        image = scan.slice(axis, position)
        expect image.voxels == box.voxels_in(whole)
        expect scan.index.slice(axis, position, fetch) == image
        expect viewer.slice(axis, position, fetch) == image
      }
    }

    box = any_box(shape, edit rng)
    if damaged.first_bad_brick(box) is some(named) {
      expect scan.region(box.corner, box.shape) fails :bad_brick(named)
      expect scan.index.region(box.corner, box.shape, fetch) fails :bad_brick(named)
      expect scan.count_materials(box.corner, box.shape) fails :bad_brick(named)
    } else {
      part = whole.part(box.corner, box.shape)
      expect scan.region(box.corner, box.shape) == part.voxels
      expect scan.index.region(box.corner, box.shape, fetch) == part.voxels
      expect scan.count_materials(box.corner, box.shape) == part.counts(settings)
    }
  }
}

test "every kind of read names the first damaged brick that it touches, or else isn't affected" (
  x: Side,
  y: Side,
  z: Side,
  share: Share,
  kinds: List<Damage>,
  seed: u64,
) {
  shape = Shape { x, y, z }
  damaged = faults.damaged_patchwork(shape, share, kinds, seed)
  whole = Volume { shape, voxels: decode_all(damaged.intact) }

  // The Viewer is asked for each sheet at least twice, if the scan is large enough.
  expect_every_read_is_right(damaged, whole, seed, step: 3)
}

// Returns a box of a scan, its cut-out, and the voxels that the scan gives in it.
fn any_cut_out(shape: Shape, share: Share, seed: u64) -> (Box, List<u8>, Volume) {
  original = samples.patchwork_volume(shape, share, seed)
  source = fossil.compress(shape, original.voxels, settings)
  var rng = random.new(seed)
  box = any_box(shape, edit rng)
  voxels = Scan.open(source).region(box.corner, box.shape)
  (box, plain.cut(original, settings, box.corner, box.shape), Volume { shape: box.shape, voxels })
}

test "every read of a cut-out gives its source's densities, or names the first damaged brick" (
  x: SmallSide,
  y: SmallSide,
  z: SmallSide,
  share: Share,
  kind: Damage?,
  seed: u64,
) {
  (cut, file, whole) = any_cut_out(Shape { x, y, z }, share, seed)
  bodies = plain.cut_bodies(file, cut.corner, cut.shape, settings)
  kinds: List<Damage> = if kind is some(chosen) { [chosen] } else { [] }
  damaged = faults.damage(file, bodies, kinds, seed)
  index = Scan.open(damaged.bytes).index
  expect index.origin == cut.corner and index.shape == cut.shape
  expect_every_read_is_right(damaged, whole, ~seed)
}

test "a damaged brick is named, and spoils only the slices that touch it" {
  var file = samples.three_bricks()
  expected = Scan.open(file).slice(:x, 16)
  file[34] ^= 1
  scan = Scan.open(file)
  expect scan.slice(:x, 15) fails :bad_brick(Point { x: 8, y: 0, z: 0 })
  expect scan.slice(:y, 3) fails :bad_brick(Point { x: 8, y: 0, z: 0 })
  expect scan.slice(:x, 16) == expected
}

test "any bit that's flipped is noticed" {
  file = samples.three_bricks()
  expect decode_all(file) succeeds
  faults.expect_every_flip_is_noticed(file)
}
