// Decodes slices in each direction.

import fossil { Axis, Image, Point, Scan, Settings, Shape }
import ./fakes { fetch_from }
import ./model { SmallSide, Volume }
import ./samples { settings }

fn along(axis: Axis, p: Point) -> Int {
  match axis {
    :x => p.x
    :y => p.y
    :z => p.z
  }
}

test "slices in the three directions are as worked by hand" {
  exact = Settings { thresholds: [], fine_tolerance: 0, coarse_tolerance: 0 }
  file = fossil.compress(Shape { x: 2, y: 3, z: 4 }, List.filled_by(24, i => u16(i)), exact)
  scan = Scan.open(file)
  expect scan.slice(:z, 1) == Image { width: 2, height: 3, voxels: [6, 7, 8, 9, 10, 11] }
  expect scan.slice(:y, 2) == Image { width: 2, height: 4, voxels: [4, 5, 10, 11, 16, 17, 22, 23] }
  odd = List.filled_by(12, i => u16(2 * i + 1))
  expect scan.slice(:x, 1) == Image { width: 3, height: 4, voxels: odd }

  (axis, position) = each((Axis.x, 2), (Axis.y, 3), (Axis.z, 4), (Axis.z, -1))
  expect scan.slice(axis, position) fails fossil.OutsideScan { .. }
}

test "every slice is the same as that part of the whole scan" (
  x: SmallSide,
  y: SmallSide,
  z: SmallSide,
  seed: u64,
) {
  rock = model.speckled_rock(Shape { x, y, z }, 700, seed)
  file = fossil.compress(rock.shape, rock.voxels, settings)
  scan = Scan.open(file)
  whole = Volume { shape: rock.shape, voxels: scan.voxels() }
  points = whole.points()
  for (axis, side) in [(Axis.x, x), (Axis.y, y), (Axis.z, z)] {
    for position in 0..side {
      expected = points.filter(p => along(axis, p) == position).map(p => whole.at(p))
      expect scan.slice(axis, position).voxels == expected
    }
  }
}

test "a slice fetches the bodies of the bricks that it touches, once each, and nothing else" {
  // Of the 27 bricks, the odd ones are uniform. Each of the others has a body of 68 bytes, and
  // those follow a header of 34.
  rock = model.volume_of(Shape { x: 24, y: 24, z: 24 }, p => {
    if (p.x / 8 + p.y / 8 + p.z / 8) % 2 == 1 { 1000 } else { 1000 + p.x % 2 * 400 }
  })

  file = fossil.compress(rock.shape, rock.voxels, settings)
  index = Scan.open(file).index
  bricks = model.points(Point { x: 0, y: 0, z: 0 }, Shape { x: 3, y: 3, z: 3 })
  for axis in Axis.all {
    for position in 0..24 {
      var expected = List<Int>(), fetched = List<Int>()
      for number, brick in bricks {
        if number % 2 == 0 and along(axis, brick) == position / 8 {
          expected += List.filled_by(68, i => 34 + number / 2 * 68 + i)
        }
      }

      _ = index.slice(axis, position, (at, size) => {
        fetched += List.filled_by(size, i => at + i)
        fetch_from(file, at, size)
      })

      expect fetched == expected
    }
  }
}
