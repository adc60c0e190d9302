// Worked examples of cutting and counting. Scan A is a ramp, and B is a box of it.

import fossil { Axis, Index, OutsideScan, Point, Scan, Shape, Viewer }
import ./fakes { Offline, Output, Storage, fetch_from }
import ./faults
import ./plain
import ./samples { ramp, ramp_settings, zero }

const a_shape = Shape { x: 20, y: 20, z: 20 }
const b_corner = Point { x: 3, y: 5, z: 6 }
const b_shape = Shape { x: 10, y: 9, z: 11 }

fn file_a() -> List<u8> { fossil.compress(a_shape, ramp().voxels, ramp_settings) }
fn file_b() -> List<u8> { cut(file_a(), b_corner, b_shape) }
fn cut(file: [u8], corner: Point, shape: Shape) -> List<u8> { Scan.open(file).cut(corner, shape) }

test "a cut-out has the box's shape, origin, counts and voxels, and the source's settings" {
  (source, file) = (file_a(), file_b())
  (a, b) = (Scan.open(source), Scan.open(file))
  expect source.size == 7911 and a.index.counts == [1800, 2800, 3400]
  expect b.index.shape == b_shape
    and b.index.settings == ramp_settings
    and b.index.origin == b_corner
  expect b.index.counts == [154, 693, 143]
  expect a.count_materials(b_corner, b_shape) == [154, 693, 143]
  expect b.voxels() == a.region(b_corner, b_shape)
  expect b.voxels()[0] == 3501 and ramp().at(b_corner) == 3506
}

test "each slice of a cut-out is the matching region of the source, in every way of reading" {
  (source, file) = (file_a(), file_b())
  fetch = fetch_from(file, _, _)
  index = Index.read(file.size, fetch)
  var viewer = Viewer(index)
  for (axis, side) in [(Axis.x, 10), (Axis.y, 9), (Axis.z, 11)] {
    for position in 0..side {
      box = samples.slice_box(b_shape, axis, position)
      corner = Point { x: 3 + box.corner.x, y: 5 + box.corner.y, z: 6 + box.corner.z }
      image = Scan.open(file).slice(axis, position)
      expect image.voxels == Scan.open(source).region(corner, box.shape)
      expect index.slice(axis, position, fetch) == image
      expect viewer.slice(axis, position, fetch) == image
    }
  }
}

test "cutting through a fetch takes the bodies of 12 bricks, and gives the same file" {
  source = file_a()
  var storage = Storage { file: source }, output = Output {}
  storage.cut(b_corner, b_shape, edit output)
  expect storage.fetched_size() == 5456
  expect output.bytes == file_b() and output.bytes.size <= 5672
}

test "a cut-out can be cut again" {
  (origin, shape) = (Point { x: 5, y: 6, z: 9 }, Shape { x: 7, y: 8, z: 3 })
  file = cut(file_b(), Point { x: 2, y: 1, z: 3 }, shape)
  scan = Scan.open(file)
  expect scan.index.origin == origin and scan.index.counts == [0, 156, 12]
  expect scan.voxels()[0] == 5619
  expect file == cut(file_a(), origin, shape)
}

test "what's outside a cut-out is refused, with nothing fetched or handed over" {
  file = file_b()
  (b, corner) = (Scan.open(file), Point { x: 1, y: 0, z: 0 })
  expect b.slice(:x, each(-1, 10)) fails OutsideScan { shape: b_shape }
  expect b.cut(corner, b_shape) fails OutsideScan { shape: b_shape }
  expect b.count_materials(corner, b_shape) fails OutsideScan { shape: b_shape }

  called = Offline { call: 1 }
  expect b.index.cut(corner, b_shape, (_, _) => fail called, _ => fail called) fails OutsideScan {
    shape: b_shape,
  }

  expect b.index.count_materials(corner, b_shape, (_, _) => fail called) fails OutsideScan {
    shape: b_shape,
  }
}

test "one voxel can be cut out" {
  file = cut(file_a(), Point { x: 19, y: 19, z: 19 }, Shape { x: 1, y: 1, z: 1 })
  scan = Scan.open(file)
  expect scan.voxels() == [21_220] and scan.index.counts == [0, 0, 1] and file.size <= 180
}

test "a damaged brick fails just the cuts and counts that touch it" {
  var source = file_a()
  middle = Point { x: 8, y: 8, z: 8 }
  bodies = plain.bodies(source, a_shape, ramp_settings)
  body = bodies.first_where(each_body => each_body.corner == middle) else panic("it isn't uniform")
  source[body.start + 40] ^= 1
  a = Scan.open(source)
  expect a.cut(b_corner, b_shape) fails :bad_brick(middle)
  expect a.count_materials(b_corner, b_shape) fails :bad_brick(middle)
  var storage = Storage { file: source }, output = Output {}
  expect storage.cut(b_corner, b_shape, edit output) fails :bad_brick(middle)
  expect Scan.open(output.bytes) fails :truncated

  file = a.cut(zero, Shape { x: 8, y: 8, z: 8 })
  expect Scan.open(file).index.counts == [320, 192, 0]
}

test "a cut-out with any bit flipped, or that ends early, is refused as damaged" {
  file = file_b()
  for size in 0..file.size { expect Scan.open(file[..size]) fails _ }
  faults.expect_every_flip_is_noticed(file)
}

test "a box of uniform bricks is cut with no fetch" {
  source = samples.uniform_rock()
  var storage = Storage { file: source }, output = Output {}
  storage.cut(b_corner, b_shape, edit output)
  expect storage.fetches.is_empty() and output.bytes.size == 130

  scan = Scan.open(output.bytes)
  expect scan.index.counts == [0, 990, 0] and scan.voxels() == List.filled(990, u16(20_000))
}
