// Reads scans through a `fetch`, where the claims only say that nothing panics.

import fossil { Axis, Index, Point, Scan, Settings, Shape, Viewer }
import random
import tasks
import ./model { Volume }
import ./plain { Body }

const settings = Settings { thresholds: [900, 2000], fine_tolerance: 1, coarse_tolerance: 150 }

// This is large enough for four bricks.
type Side = Int where 1 <= it <= 30

// Out of four, how many bricks aren't uniform.
type Share = Int where 0 <= it <= 4

// Some bricks are uniform, so the bodies of a strip may or may not touch those of the next.
fn patchwork(shape: Shape, share: Share, seed: u64) -> List<u8> {
  var rng = random.new(seed)
  spreads = List.filled_by(64, _ => if rng.below(4) < share { 400 << rng.below(3) } else { 1 })
  volume = model.volume_of(shape, p => {
    1000 + rng.below(spreads[p.x / 8 + 4 * (p.y / 8) + 16 * (p.z / 8)])
  })

  fossil.compress(shape, volume.voxels, settings)
}

fn fetch_from(file: [u8], at: Size, size: Size) -> List<u8>? { copy file[at..at + size] }

data Box { corner: Point, shape: Shape }

// Along each axis, it's as likely to be thin or whole as in between.
fn any_box(scan: Shape, edit rng: random.Rng) -> Box {
  sides = [scan.x, scan.y, scan.z].map(side => [1, side, 1 + rng.below(side)][rng.below(3)])
  shape = Shape { x: sides[0], y: sides[1], z: sides[2] }
  corner = Point {
    x: rng.below(scan.x - shape.x + 1),
    y: rng.below(scan.y - shape.y + 1),
    z: rng.below(scan.z - shape.z + 1),
  }

  Box { corner, shape }
}

fn slice_box(scan: Shape, axis: Axis, position: Int) -> Box {
  origin = Point { x: 0, y: 0, z: 0 }
  match axis {
    :x => Box { corner: Point { ..origin, x: position }, shape: Shape { ..scan, x: 1 } }
    :y => Box { corner: Point { ..origin, y: position }, shape: Shape { ..scan, y: 1 } }
    :z => Box { corner: Point { ..origin, z: position }, shape: Shape { ..scan, z: 1 } }
  }
}

fn Box.touches(self, body: Body) -> Bool {
  @corner.x - 8 < body.corner.x < @corner.x + @shape.x
    and @corner.y - 8 < body.corner.y < @corner.y + @shape.y
    and @corner.z - 8 < body.corner.z < @corner.z + @shape.z
}

fn Box.cut_from(self, whole: Volume) -> List<u16> {
  model.points(@corner, @shape).map(p => whole.at(p))
}

test "a box is decoded from the bodies that it touches, fetched once each, and nothing else" (
  x: Side,
  y: Side,
  z: Side,
  share: Share,
  seed: u64,
) {
  shape = Shape { x, y, z }
  file = patchwork(shape, share, seed)
  scan = Scan.open(file)
  whole = Volume { shape, voxels: scan.voxels() }
  bodies = plain.bodies(file, shape, settings)
  var rng = random.new(seed)
  for _ in 0..8 {
    box = any_box(shape, edit rng)
    var expected = List.filled(file.size, u8(0)), fetched = List.filled(file.size, u8(0))
    for body in bodies.filter(body => box.touches(body)) { expected[body.start..body.end].fill(1) }

    voxels = scan.index.region(box.corner, box.shape, (at, size) => {
      for n in at..at + size { fetched[n] += 1 }
      fetch_from(file, at, size)
    })

    expect voxels == box.cut_from(whole) and fetched == expected
  }
}

// `moved` is a body that's intact, but belongs to another brick.
type Damage = flipped_bit | zeroed | moved

fn damage(file: [u8], bodies: [Body], kinds: [Damage], seed: u64) -> List<u8> {
  var damaged = copy file, rng = random.new(seed)
  for kind in if bodies.is_empty() { [] } else { kinds.first_items(3) } {
    body = bodies[rng.below(bodies.size)]
    size = body.end - body.start
    match kind {
      :flipped_bit => damaged[body.start + rng.below(size)] ^= u8(1) << rng.below(8)
      :zeroed => damaged[body.start..body.end].fill(0)
      :moved => {
        other =
          bodies.first_where(other => other != body and other.end - other.start == size) else body
        damaged[body.start..body.end].copy_from(file[other.start..other.end])
      }
    }
  }

  damaged
}

test "every kind of read names the first damaged brick that it touches, or else isn't affected" (
  x: Side,
  y: Side,
  z: Side,
  share: Share,
  kinds: List<Damage>,
  seed: u64,
) {
  shape = Shape { x, y, z }
  file = patchwork(shape, share, seed)
  whole = Volume { shape, voxels: Scan.open(file).voxels() }
  bodies = plain.bodies(file, shape, settings)
  damaged = damage(file, bodies, kinds, seed)
  bad = bodies.filter(body => damaged[body.start..body.end] != file[body.start..body.end])

  scan = Scan.open(damaged)
  fetch = fetch_from(damaged, _, _)
  var viewer = Viewer(scan.index), rng = random.new(seed)
  for (axis, side) in [(Axis.x, x), (Axis.y, y), (Axis.z, z)] {
    // The Viewer is asked for each sheet at least twice, if the scan is large enough.
    for position in 0..side by 3 {
      box = slice_box(shape, axis, position)
      if bad.first_where(body => box.touches(body)) is some(first) {
        expect scan.slice(axis, position) fails :bad_brick(first.corner)
        expect scan.index.slice(axis, position, fetch) fails :bad_brick(first.corner)
        expect viewer.slice(axis, position, fetch) fails :bad_brick(first.corner)
      } else {
        image = scan.slice(axis, position)
        expect image.voxels == box.cut_from(whole)
        expect scan.index.slice(axis, position, fetch) == image
        expect viewer.slice(axis, position, fetch) == image
      }
    }

    box = any_box(shape, edit rng)
    if bad.first_where(body => box.touches(body)) is some(first) {
      expect scan.region(box.corner, box.shape) fails :bad_brick(first.corner)
      expect scan.index.region(box.corner, box.shape, fetch) fails :bad_brick(first.corner)
    } else {
      expect scan.region(box.corner, box.shape) == box.cut_from(whole)
      expect scan.index.region(box.corner, box.shape, fetch) == box.cut_from(whole)
    }
  }
}

data Offline { call: Int }

// It fails in the call with the given number, counting from 1.
fn unreliable(file: [u8], at: Size, size: Size, bad_call: Int, edit calls: Int) -> List<u8>? {
  calls += 1
  if calls == bad_call { fail Offline { call: calls } }
  fetch_from(file, at, size)
}

type Read = slice | viewer | region

fn open_and_read(file: [u8], read: Read, axis: Axis, bad_call: Int, edit calls: Int) -> List<u16> {
  index = Index.read(file.size, (at, size) => unreliable(file, at, size, bad_call, edit calls))
  var viewer = Viewer(index)
  box = slice_box(index.shape, axis, 9)
  match read {
    :slice =>
      index.slice(axis, 9, (at, size) => unreliable(file, at, size, bad_call, edit calls)).voxels
    :viewer =>
      viewer.slice(axis, 9, (at, size) => unreliable(file, at, size, bad_call, edit calls)).voxels
    :region => index.region(
      box.corner,
      box.shape,
      (at, size) => unreliable(file, at, size, bad_call, edit calls),
    )
  }
}

test "whichever fetch fails, the caller gets that failure, and nothing more is fetched" {
  (read, axis) = (each(Read.all), each(Axis.all))
  file = patchwork(Shape { x: 18, y: 18, z: 18 }, 3, 1)
  var total = 0
  expect open_and_read(file, read, axis, 0, edit total) == Scan.open(file).slice(axis, 9).voxels
  for call in 1..=total {
    var calls = 0
    expect open_and_read(file, read, axis, call, edit calls) fails Offline { call }
    expect calls == call
  }
}

test "three panes can view one index at once, while each other's fetches wait" {
  file = patchwork(Shape { x: 18, y: 18, z: 18 }, 3, 1)
  scan = Scan.open(file)
  expected = Axis.all.map(axis => List.filled_by(3, n => scan.slice(axis, 6 + n)))
  simulate(only: [], () => {
    shown = tasks.map(Axis.all, axis => {
      var viewer = Viewer(scan.index)
      List.filled_by(3, n => viewer.slice(axis, 6 + n, (at, size) => {
        _ = tasks.sleep(1ms)
        fetch_from(file, at, size)
      }))
    })

    expect shown == expected
  })
}
