// Reads scans through a `fetch`, where the claims only say that nothing panics.

import fossil { Axis, Index, Scan, Shape, Viewer }
import random
import tasks
import ./fakes { Storage, fetch_from }
import ./model { Volume }
import ./plain
import ./samples { Share, Side, any_box, patchwork, settings, slice_box }

test "a box is decoded from the bodies that it touches, fetched once each, and nothing else" (
  x: Side,
  y: Side,
  z: Side,
  share: Share,
  seed: u64,
) {
  shape = Shape { x, y, z }
  file = patchwork(shape, share, seed)
  scan = Scan.open(file)
  whole = Volume { shape, voxels: scan.voxels() }
  bodies = plain.bodies(file, shape, settings)
  var rng = random.new(seed)
  for _ in 0..8 {
    box = any_box(shape, edit rng)
    var storage = Storage { file }
    voxels = scan.index.region(box.corner, box.shape, (at, size) => storage.fetch(at, size))
    expect voxels == box.voxels_in(whole)
    storage.expect_fetched_once_each(box.touched(bodies))
  }
}

type Read = slice | viewer | region

fn open_and_read(edit storage: Storage, read: Read, axis: Axis) -> List<u16> {
  index = Index.read(storage.file.size, (at, size) => storage.fetch(at, size))
  var viewer = Viewer(index)
  box = slice_box(index.shape, axis, 9)
  match read {
    :slice => index.slice(axis, 9, (at, size) => storage.fetch(at, size)).voxels
    :viewer => viewer.slice(axis, 9, (at, size) => storage.fetch(at, size)).voxels
    :region => index.region(box.corner, box.shape, (at, size) => storage.fetch(at, size))
  }
}

test "whichever fetch fails, the caller gets that failure, and nothing more is fetched" {
  (read, axis) = (each(Read.all), each(Axis.all))
  file = patchwork(Shape { x: 18, y: 18, z: 18 }, 3, 1)
  var reliable = Storage { file }
  expect open_and_read(edit reliable, read, axis) == Scan.open(file).slice(axis, 9).voxels
  reliable.expect_each_failure_is_passed_on(
    (edit storage) => open_and_read(edit storage, read, axis)
  )
}

test "three panes can view one index at once, while each other's fetches wait" {
  file = patchwork(Shape { x: 18, y: 18, z: 18 }, 3, 1)
  scan = Scan.open(file)
  expected = Axis.all.map(axis => List.filled_by(3, n => scan.slice(axis, 6 + n)))
  simulate(only: [], () => {
    shown = tasks.map(Axis.all, axis => {
      var viewer = Viewer(scan.index)
      List.filled_by(3, n => viewer.slice(axis, 6 + n, (at, size) => {
        _ = tasks.sleep(1ms)
        fetch_from(file, at, size)
      }))
    })

    expect shown == expected
  })
}

test "a fetch may wait" {
  file = samples.three_bricks()
  scan = Scan.open(file)
  image = scan.index.slice(:z, 0, (at, size) => {
    _ = tasks.sleep(1ms)
    fetch_from(file, at, size)
  })

  expect image == scan.slice(:z, 0)
}

test "a file that shrinks after it was opened is refused" {
  file = samples.three_bricks()
  expect Scan.open(file).index.slice(:z, 0, (_, _) => none) fails :truncated
}
