import fossil { Axis, Image, Point, Scan, Settings, Shape }
import tasks
import ./fakes { fetch_from }
import ./faults
import ./model { SmallSide, Volume }
import ./samples { decode_all, settings }

fn along(axis: Axis, p: Point) -> Int {
  match axis {
    :x => p.x
    :y => p.y
    :z => p.z
  }
}

test "the three directions, worked by hand" {
  exact = Settings { thresholds: [], fine_tolerance: 0, coarse_tolerance: 0 }
  file = fossil.compress(Shape { x: 2, y: 3, z: 4 }, List.filled_by(24, i => u16(i)), exact)
  scan = Scan.open(file)
  expect scan.slice(:z, 1) == Image { width: 2, height: 3, voxels: [6, 7, 8, 9, 10, 11] }
  expect scan.slice(:y, 2) == Image { width: 2, height: 4, voxels: [4, 5, 10, 11, 16, 17, 22, 23] }
  odd = List.filled_by(12, i => u16(2 * i + 1))
  expect scan.slice(:x, 1) == Image { width: 3, height: 4, voxels: odd }

  (axis, position) = each((Axis.x, 2), (Axis.y, 3), (Axis.z, 4), (Axis.z, -1))
  expect scan.slice(axis, position) fails fossil.OutsideScan { .. }
}

test "every slice is the same as that part of the whole scan" (
  x: SmallSide,
  y: SmallSide,
  z: SmallSide,
  seed: u64,
) {
  rock = model.speckled_rock(Shape { x, y, z }, 700, seed)
  file = fossil.compress(rock.shape, rock.voxels, settings)
  scan = Scan.open(file)
  whole = Volume { shape: rock.shape, voxels: scan.voxels() }
  points = whole.points()
  for (axis, side) in [(Axis.x, x), (Axis.y, y), (Axis.z, z)] {
    for position in 0..side {
      expected = points.filter(p => along(axis, p) == position).map(p => whole.at(p))
      expect scan.slice(axis, position).voxels == expected
    }
  }
}

test "a slice fetches the bodies of the bricks that it touches, once each, and nothing else" {
  // Of the 27 bricks, the odd ones are uniform. Each of the others has a body of 68 bytes, and
  // those follow a header of 34.
  rock = model.volume_of(Shape { x: 24, y: 24, z: 24 }, p => {
    if (p.x / 8 + p.y / 8 + p.z / 8) % 2 == 1 { 1000 } else { 1000 + p.x % 2 * 400 }
  })

  file = fossil.compress(rock.shape, rock.voxels, settings)
  index = Scan.open(file).index
  bricks = model.points(Point { x: 0, y: 0, z: 0 }, Shape { x: 3, y: 3, z: 3 })
  for axis in Axis.all {
    for position in 0..24 {
      var expected = List<Int>(), fetched = List<Int>()
      for number, brick in bricks {
        if number % 2 == 0 and along(axis, brick) == position / 8 {
          expected += List.filled_by(68, i => 34 + number / 2 * 68 + i)
        }
      }

      _ = index.slice(axis, position, (at, size) => {
        fetched += List.filled_by(size, i => at + i)
        fetch_from(file, at, size)
      })

      expect fetched == expected
    }
  }
}

// It has a uniform brick, one with a shared grid, and a split one.
fn three_bricks() -> List<u8> {
  volume = model.volume_of(Shape { x: 24, y: 8, z: 8 }, p => {
    if p.x < 8 { 1000 } else if p.x < 23 { 1000 + p.x % 2 * 400 } else { 2000 }
  })

  fossil.compress(volume.shape, volume.voxels, settings)
}

test "a damaged brick is named, and spoils only the slices that touch it" {
  var file = three_bricks()
  expected = Scan.open(file).slice(:x, 16)
  file[34] ^= 1
  scan = Scan.open(file)
  expect scan.slice(:x, 15) fails :bad_brick(Point { x: 8, y: 0, z: 0 })
  expect scan.slice(:y, 3) fails :bad_brick(Point { x: 8, y: 0, z: 0 })
  expect scan.slice(:x, 16) == expected
}

test "any bit that's flipped is noticed" {
  file = three_bricks()
  expect decode_all(file) succeeds
  faults.expect_every_flip_is_noticed(file)
}

test "a fetch may wait" {
  file = three_bricks()
  scan = Scan.open(file)
  image = scan.index.slice(:z, 0, (at, size) => {
    _ = tasks.sleep(1ms)
    fetch_from(file, at, size)
  })

  expect image == scan.slice(:z, 0)
}

test "a file that shrinks after it was opened is refused" {
  file = three_bricks()
  expect Scan.open(file).index.slice(:z, 0, (_, _) => none) fails :truncated
}
