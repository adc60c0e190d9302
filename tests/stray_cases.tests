// Two scans that differ in one pit, and one whose two bricks differ in one pit.

import crc
import fossil { Index, Point, Scan, Shape, Viewer, Window }
import ./fakes { fetch_from }
import ./model { Volume }
import ./plain
import ./samples { ct_settings, cut_all, zero }

const shape = Shape { x: 16, y: 8, z: 8 }
const one_voxel = Shape { x: 1, y: 1, z: 1 }
const pit_a = Point { x: 0, y: 1, z: 2 }
const pit_b = Point { x: 8, y: 1, z: 0 }

fn with_pit(pit: Point) -> Volume {
  model.volume_of(shape, p => if p.y < 2 and p != pit { 40_000 } else { 20_000 })
}

fn compress(volume: Volume) -> List<u8> {
  fossil.compress(volume.shape, volume.voxels, ct_settings)
}

// The cut-outs are of all of a scan.
type Kind = compressed | cut_out | cut_out_of_earlier_file

fn file_of(volume: Volume, kind: Kind) -> List<u8> {
  match kind {
    :compressed => compress(volume)
    :cut_out => cut_all(compress(volume))
    :cut_out_of_earlier_file => cut_all(plain.compress(volume, ct_settings, 2))
  }
}

test "no read accepts a brick of the similar scan that was saved over its own" {
  kind = each(Kind.all)
  (a, b) = (file_of(with_pit(pit_a), kind), file_of(with_pit(pit_b), kind))
  index = Index.read(a.size, (at, size) => fetch_from(a, at, size))
  fetch = fetch_from(b, _, _)
  window = Window { low: 0, high: 65_535 }
  var viewer = Viewer(index)
  expect index.region(pit_a, one_voxel, fetch) fails :bad_brick(zero)
  expect index.count_materials(pit_a, one_voxel, fetch) fails :bad_brick(zero)
  expect index.cut(pit_a, one_voxel, fetch, _ => {}) fails :bad_brick(zero)
  expect index.grey_levels(pit_a, one_voxel, window, fetch) fails :bad_brick(zero)
  expect index.slice(:z, 2, fetch) fails :bad_brick(zero)
  expect viewer.slice(:z, 2, fetch) fails :bad_brick(zero)
}

test "the start of one with the rest of the other is refused, wherever they're joined" {
  kind = each(Kind.all)
  (a, b) = (file_of(with_pit(pit_a), kind), file_of(with_pit(pit_b), kind))
  for n in 0..=a.size {
    joined = a[..n] + b[n..]
    if joined == a or joined == b { continue }
    scan = Scan.open(joined) catch _ { continue }
    expect scan.voxels() fails :bad_brick(_)
    expect scan.cut(zero, shape) fails :bad_brick(_)
  }
}

test "a replaced file is refused wherever the two pits are" {
  pits = model.points(Point { ..zero, y: 1 }, Shape { ..shape, y: 1 })
  files = pits.map(pit => compress(with_pit(pit)))
  for i, first in files {
    index = Index.read(first.size, (at, size) => fetch_from(first, at, size))
    for j, second in files {
      fetch = fetch_from(second, _, _)
      if i != j { expect index.region(zero, shape, fetch) fails :bad_brick(_) }
    }
  }
}

test "two bricks of one file can't change places" {
  e = model.volume_of(Shape { x: 8, y: 8, z: 16 }, p => {
    is_pit = p == zero or p == Point { ..zero, z: 10 }
    if p.y % 4 < 2 and not is_pit { 30_000 } else { 29_990 }
  })

  kind = each(Kind.all)
  file = file_of(e, kind)
  at = if kind == :compressed { 34 } else { 54 }
  exchanged = file[..at] + file[at + 68..at + 136] + file[at..at + 68] + file[at + 136..]
  scan = Scan.open(exchanged)
  expect scan.voxels() fails :bad_brick(zero)
  expect scan.count_materials(zero, e.shape) fails :bad_brick(zero)
  expect scan.cut(zero, e.shape) fails :bad_brick(zero)
}

test "an earlier file and an earlier cut-out still open, with the same densities" {
  a = with_pit(pit_a)
  files = [plain.compress(a, ct_settings, 2), plain.cut(a, ct_settings, zero, shape, 3)]

  // These are the checksums of what the package itself wrote then.
  expect files.map(file => crc.crc64(0, file).hex(16)) == ["493cc53ac485d580", "61d00a507ab98caa"]
  for file in files {
    scan = Scan.open(file)
    expect scan.region(pit_a, one_voxel) == [20_016]
    expect scan.index.counts == [0, 769, 255] and scan.count_materials(zero, shape) == [0, 769, 255]
    expect scan.voxels() == Scan.open(compress(a)).voxels()
  }
}
