// Steps through slices with a Viewer.

import fossil { Axis, Point, Scan, Shape, Viewer }
import ./fakes { Offline, Storage, fetch_from }
import ./model { SmallSide }
import ./samples { settings }

fn sample() -> List<u8> {
  rock = model.speckled_rock(Shape { x: 17, y: 10, z: 12 }, 700, 1)
  fossil.compress(rock.shape, rock.voxels, settings)
}

type Position = Int where -1 <= it <= 20

test "a viewer shows the same slices as a Scan, in any order, and refuses the same ones" (
  x: SmallSide,
  y: SmallSide,
  z: SmallSide,
  steps: List<(Axis, Position)>,
  seed: u64,
) {
  rock = model.speckled_rock(Shape { x, y, z }, 700, seed)
  file = fossil.compress(rock.shape, rock.voxels, settings)
  scan = Scan.open(file)
  var viewer = Viewer(scan.index)
  for (axis, start) in steps {
    for position in start..start + 3 {
      if 0 <= position < [x, y, z][Int(axis)] {
        image = viewer.slice(axis, position, (at, size) => fetch_from(file, at, size))
        expect image == scan.slice(axis, position)
      } else {
        expect viewer.slice(axis, position, (_, _) => none) fails fossil.OutsideScan { .. }
      }
    }
  }
}

test "a viewer fetches what a slice would, unless the last slice touched the same bricks" {
  file = sample()
  index = Scan.open(file).index
  var viewer = Viewer(index)
  for (axis, position, is_held) in [
    (Axis.x, 3, false),
    (Axis.x, 7, true),
    (Axis.x, 0, true),
    (Axis.x, 8, false),
    (Axis.y, 8, false),
    (Axis.y, 9, true),
    (Axis.z, 9, false),
    (Axis.x, 8, false),
  ] {
    var for_slice = Storage { file }, for_viewer = Storage { file }
    _ = index.slice(axis, position, (at, size) => for_slice.fetch(at, size))
    _ = viewer.slice(axis, position, (at, size) => for_viewer.fetch(at, size))
    expect not for_slice.fetches.is_empty()
    expect for_viewer.fetches == if is_held { [] } else { for_slice.fetches }
  }
}

test "bricks that were damaged or didn't arrive are never kept" {
  file = sample()
  var damaged = copy file
  damaged[34] ^= 1
  scan = Scan.open(file)
  var viewer = Viewer(scan.index)
  expect viewer.slice(:z, 8, (at, size) => fetch_from(file, at, size)) succeeds
  for position in 0..2 {
    expect viewer.slice(:z, position, (at, size) => fetch_from(damaged, at, size)) fails :bad_brick(
      Point { x: 0, y: 0, z: 0 }
    )
  }

  expect viewer.slice(:z, 2, (_, _) => fail Offline { call: 1 }) fails Offline { call: 1 }
  expect viewer.slice(:z, 3, (at, size) => fetch_from(file, at, size)) == scan.slice(:z, 3)
}

test "after a failed fetch, a viewer doesn't hold the bricks from before" {
  file = sample()
  scan = Scan.open(file)
  var viewer = Viewer(scan.index)
  expect viewer.slice(:z, 8, (at, size) => fetch_from(file, at, size)) succeeds
  expect viewer.slice(:z, 9, (_, _) => fail Offline { call: 1 }) succeeds
  expect viewer.slice(:z, 0, (_, _) => fail Offline { call: 1 }) fails Offline { call: 1 }
  expect viewer.slice(:z, 9, (_, _) => fail Offline { call: 1 }) fails Offline { call: 1 }
}

test "a slice that's refused as outside the scan leaves a viewer's bricks held" {
  volume = model.volume_of(Shape { x: 16, y: 8, z: 8 }, p => if p.y < 2 { 40_000 } else { 20_000 })
  file = fossil.compress(volume.shape, volume.voxels, samples.ct_settings)
  scan = Scan.open(file)
  var viewer = Viewer(scan.index), storage = Storage { file }
  expect viewer.slice(:z, 2, (at, size) => storage.fetch(at, size)) succeeds
  expect storage.fetches.size == 1
  expect viewer.slice(:z, 8, (at, size) => storage.fetch(at, size)) fails fossil.OutsideScan { .. }
  expect viewer.slice(:z, 3, (at, size) => storage.fetch(at, size)) == scan.slice(:z, 3)
  expect storage.fetches.size == 1
}
