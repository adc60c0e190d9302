// Cuts from damaged scans, and through callers that fail or wait.

import crc
import fossil { Point, Scan, Shape }
import random
import tasks
import ./fakes { DiskFull, Offline, Output, Storage, fetch_from }
import ./faults { Damage }
import ./model
import ./plain
import ./samples { Share, Side, any_box, patchwork, settings }

test "cutting names the first damaged brick that the box touches, or else isn't affected" (
  x: Side,
  y: Side,
  z: Side,
  share: Share,
  is_cut_out: Bool,
  kinds: List<Damage>,
  seed: u64,
) {
  (origin, shape) = (Point { x: 2, y: 1, z: 2 }, Shape { x, y, z })
  damaged = if is_cut_out {
    full = patchwork(Shape { x: x + 2, y: y + 2, z: z + 2 }, share, seed)
    file = Scan.open(full).cut(origin, shape)
    faults.damage(file, plain.cut_bodies(file, origin, shape, settings), kinds, seed)
  } else {
    faults.damaged_patchwork(shape, share, kinds, seed)
  }

  (intact, scan) = (Scan.open(damaged.intact), Scan.open(damaged.bytes))
  var rng = random.new(seed)
  for _ in 0..4 {
    box = any_box(shape, edit rng)
    if damaged.first_bad_brick(box) is some(named) {
      expect scan.cut(box.corner, box.shape) fails :bad_brick(named)

      var storage = Storage { file: damaged.bytes }, output = Output {}
      expect storage.cut(box.corner, box.shape, edit output) fails :bad_brick(named)
      expect Scan.open(output.bytes) fails :truncated
    } else {
      expect scan.cut(box.corner, box.shape) == intact.cut(box.corner, box.shape)
    }
  }
}

test "a forged brick that passes its checksum is cut and counted just as it's read" (
  x: Side,
  y: Side,
  z: Side,
  edits: List<(u8, u8)>,
  seed: u64,
) {
  // The spike in each brick makes it split, and version 1 has no stamps to forge.
  shape = Shape { x, y, z }
  var rng = random.new(seed)
  original = model.volume_of(shape, p => {
    if p.x % 8 + p.y % 8 + p.z % 8 == 0 { 9000 } else { 1000 + rng.below(400) }
  })

  var source = plain.compress(original, settings, 1)
  bodies = plain.bodies(source, shape, settings)
  for (at, byte) in if bodies.is_empty() { [] } else { edits.first_items(4) } {
    body = bodies[rng.below(bodies.size)]
    (p, end) = (body.corner, body.end - 4)
    number = (p.z / 8 * y.ceil_div(8) + p.y / 8) * x.ceil_div(8) + p.x / 8
    source[body.start + at % (end - body.start)] = byte
    source.store_le32(end, crc.crc32c(u32(number), source[body.start..end]))
  }

  (scan, box) = (Scan.open(source), any_box(shape, edit rng))
  voxels = scan.region(box.corner, box.shape) catch :bad_brick(named) {
    expect scan.cut(box.corner, box.shape) fails :bad_brick(named)
    expect scan.count_materials(box.corner, box.shape) fails :bad_brick(named)
    return
  }

  file = scan.cut(box.corner, box.shape)
  expect Scan.open(file).voxels() == voxels
  expect scan.count_materials(box.corner, box.shape) == fossil.count_materials(voxels, settings)
}

const corner = Point { x: 1, y: 2, z: 3 }
const sides = Shape { x: 9, y: 15, z: 15 }

fn sample() -> List<u8> { patchwork(Shape { x: 18, y: 18, z: 18 }, 3, 1) }

test "whichever fetch or write fails, that's passed on, and what was written doesn't open" {
  source = sample()
  var reliable = Storage { file: source }, complete = Output {}
  reliable.cut(corner, sides, edit complete)
  expect complete.bytes == Scan.open(source).cut(corner, sides)

  for call in 1..=reliable.fetches.size {
    var storage = Storage { file: source, bad_fetch: call }, output = Output {}
    expect storage.cut(corner, sides, edit output) fails Offline { call }
    expect storage.fetches.size == call
    expect Scan.open(output.bytes) fails :truncated
  }

  for call in 1..=complete.piece_sizes.size {
    var storage = Storage { file: source }, output = Output { bad_write: call }
    expect storage.cut(corner, sides, edit output) fails DiskFull { call }
    expect output.piece_sizes.size == call
    expect Scan.open(output.bytes) fails :truncated
  }
}

test "a source that shrinks or is replaced after it was opened isn't cut" {
  source = sample()
  index = Scan.open(source).index
  expect index.cut(corner, sides, (_, _) => none, _ => {}) fails :truncated
  expect index.cut(
    corner,
    sides,
    (at, size) => fetch_from(source, at, size - 1),
    _ => {},
  ) fails :truncated

  other = patchwork(Shape { x: 24, y: 24, z: 24 }, 4, 2)
  expect index.cut(
    corner,
    sides,
    (at, size) => fetch_from(other, at, size),
    _ => {},
  ) fails :bad_brick(_)
}

test "three tasks can cut from one index at once, while each other's fetches and writes wait" {
  source = sample()
  scan = Scan.open(source)
  corners = List.filled_by(3, n => Point { ..corner, x: 4 * n })
  expected = corners.map(from => scan.cut(from, sides))
  simulate(only: [], () => {
    files = tasks.map(corners, from => {
      var file = List<u8>()
      scan.index.cut(
        from,
        sides,
        (at, size) => {
          _ = tasks.sleep(1ms)
          fetch_from(source, at, size)
        },
        piece => {
          _ = tasks.sleep(1ms)
          file.extend(piece)
        },
      )
      file
    })

    expect files == expected
  })
}
