// Reads cut-outs that the plain version wrote.

import fossil { Axis, Index, OutsideScan, Point, Scan, Settings, Shape, Viewer }
import ./fakes { fetch_from }
import ./faults { forged }
import ./plain
import ./samples { settings, slice_box, zero }

const sides = Shape { x: 7, y: 2, z: 3 }

// It has two bricks, which reach past it on every side. Its header has 54 bytes, of which the
// origin starts at 34, and its trailer has 38.
fn sample() -> List<u8> {
  original = samples.patchwork_volume(Shape { x: 24, y: 8, z: 8 }, 4, 1)
  plain.cut(original, settings, Point { x: 13, y: 1, z: 2 }, sides)
}

test "what's beyond the box is refused, even where the bricks have it" {
  file = sample()
  scan = Scan.open(file)
  (axis, side) = each((Axis.x, 7), (Axis.y, 2), (Axis.z, 3))
  position = each(-1, side)
  box = slice_box(sides, axis, position)
  var viewer = Viewer(scan.index)
  expect scan.slice(axis, position) fails OutsideScan { shape: sides }
  expect scan.index.slice(axis, position, (_, _) => none) fails OutsideScan { shape: sides }
  expect viewer.slice(axis, position, (_, _) => none) fails OutsideScan { shape: sides }
  expect scan.region(box.corner, box.shape) fails OutsideScan { shape: sides }
  expect scan.count_materials(box.corner, box.shape) fails OutsideScan { shape: sides }
}

test "a viewer fetches again just where the source's bricks end" {
  file = sample()
  index = Scan.open(file).index
  var viewer = Viewer(index), fetched_at = List<Int>()
  for position in 0..7 {
    _ = viewer.slice(:x, position, (at, size) => {
      fetched_at.push(position)
      fetch_from(file, at, size)
    })
  }

  expect fetched_at == [0, 3]
}

test "an impossible origin or size is refused, even with the right checksum" {
  file = sample()
  expect Scan.open(forged(file, 34, [0xf5, 0xff, 0xff, 0xff])).index.origin.x == 0xffff_fff5
  expect Scan.open(forged(file, 34, [0xfd, 0xff, 0xff, 0xff])) fails :bad_header
  expect Scan.open(forged(file, 46, [0xff; 8])) fails :truncated
  expect Scan.open(forged(file, 46, [0; 8])) fails :bad_trailer
  expect Scan.open(file + [0]) fails :bad_trailer

  // This shape has 2^56 voxels, and too many with its padding.
  expect Scan.open(forged(file, 8, [0, 0, 0, 16, 0, 0, 0, 16, 1, 0, 0, 0])) fails :bad_header
}

test "no forged byte in the header or the trailer makes reading, counting or cutting panic" {
  original = sample()
  for at in -38..54 {
    for byte in [u8(0), 1, 7, 16, 32, 128, 255] {
      file = forged(original, at, [byte])
      scan = Scan.open(file) catch _ { continue }
      again = scan.cut(zero, scan.index.shape) catch _ { continue }
      expect Scan.open(again).voxels() == scan.voxels()
      expect Scan.open(again).index.counts == scan.count_materials(zero, scan.index.shape)
    }
  }
}

test "a cut-out that's replaced by a scan while it's being opened is refused" {
  // Their headers are the same size.
  file = sample()
  twelve = Settings { ..settings, thresholds: List.filled_by(12, n => u16(n)) }
  other = fossil.compress(sides, List.filled(42, u16(1000)), twelve)
  var calls = 0
  expect Index.read(other.size, (at, size) => {
    calls += 1
    fetch_from(if calls == 1 { file } else { other }, at, size)
  }) fails :bad_header
}
