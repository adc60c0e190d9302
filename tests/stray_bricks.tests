// Reads bricks that are intact, but come from another scan, or from another place in their own.

import crc
import fossil { Index, Point, Scan, Settings, Shape, Viewer, Window }
import random
import ./fakes { fetch_from }
import ./model { SmallSide, Volume }
import ./plain { Body }
import ./samples { bone_with_pit, ct_settings, cut_all, zero }

const one_threshold = Settings { thresholds: [2000], fine_tolerance: 1, coarse_tolerance: 150 }
const cube = Shape { x: 8, y: 8, z: 8 }

// One brick of rock, with bone from the given slice on.
fn with_bone_from(z: Int) -> List<u8> {
  volume = model.volume_of(cube, p => {
    if p.z >= z and p.x % 2 == 0 { 2000 } else { 1999 - p.x % 2 }
  })

  fossil.compress(cube, volume.voxels, one_threshold)
}

test "a download that was resumed after the scan was replaced is refused" {
  (earlier, later) = (with_bone_from(1), with_bone_from(2))
  expect earlier.size == later.size

  // The header and the one body have arrived.
  end = plain.bodies(earlier, cube, one_threshold)[0].end
  mixed = earlier[..end] + later[end..]
  expect Scan.open(mixed).voxels() fails :bad_brick(zero)
}

test "a file that was overwritten after its index was read is refused" {
  (earlier, later) = (with_bone_from(1), with_bone_from(2))
  index = Scan.open(earlier).index
  expect index.slice(:z, 1, (at, size) => fetch_from(later, at, size)) fails :bad_brick(_)
}

// How one revision of a scan may differ from the last.
type Revision = one_voxel | all_densities | noise | threshold | tolerance

// Returns the files of two revisions of a scan. Most of their bodies are the same size.
fn two_revisions(sides: Shape, revision: Revision, seed: u64) -> (List<u8>, List<u8>) {
  var rng = random.new(seed)
  rock = model.speckled_rock(sides, 700, seed)
  var voxels = copy rock.voxels, revised = copy one_threshold
  match revision {
    :one_voxel => voxels[rng.below(voxels.size)] = u16(1000 + rng.below(700))
    :all_densities => voxels = voxels.map(density => density.saturating_add(40))
    :noise => voxels = voxels.map(density => density ^ u16(rng.below(64)))
    :threshold => revised.thresholds[0] += 500
    :tolerance => revised.coarse_tolerance -= 20
  }

  (fossil.compress(sides, rock.voxels, one_threshold), fossil.compress(sides, voxels, revised))
}

test "a brick is read exactly when it has the bytes that were written with the index" (
  x: SmallSide,
  y: SmallSide,
  z: SmallSide,
  revision: Revision,
  seed: u64,
) {
  sides = Shape { x, y, z }
  (file, other) = two_revisions(sides, revision, seed)
  whole = Volume { shape: sides, voxels: Scan.open(file).voxels() }
  bodies = plain.bodies(file, sides, one_threshold)

  // The bodies from some byte on are overwritten by what the other file has there.
  var mixed = copy file, rng = random.new(seed)
  (first, end) = (bodies.first()?.start else 0, min(bodies.last()?.end else 0, other.size))
  start = first + rng.below((end - first) / 2 + 1)
  mixed[start..end].copy_from(other[start..end])

  scan = Scan.open(mixed)
  fetch = fetch_from(mixed, _, _)
  for body in bodies {
    corner = body.corner
    box = Shape { x: min(x - corner.x, 8), y: min(y - corner.y, 8), z: min(z - corner.z, 8) }
    if mixed[body.start..body.end] == file[body.start..body.end] {
      expected = model.points(corner, box).map(p => whole.at(p))
      expect scan.region(corner, box) == expected
      expect scan.index.region(corner, box, fetch) == expected
    } else {
      expect scan.region(corner, box) fails :bad_brick(corner)
      expect scan.index.region(corner, box, fetch) fails :bad_brick(corner)
      var viewer = Viewer(scan.index)
      expect viewer.slice(:x, corner.x, fetch) fails :bad_brick(_)
    }
  }
}

test "a cut-out that has parts of another file can be neither decoded nor cut" (
  x: SmallSide,
  y: SmallSide,
  z: SmallSide,
  revision: Revision,
  seed: u64,
) {
  (box, corner) = (Shape { x, y, z }, Point { x: 3, y: 0, z: 0 })
  (source, revised) = two_revisions(Shape { x: x + 11, y, z }, revision, seed)
  scan = Scan.open(source)
  file = scan.cut(corner, box)
  others = [
    Scan.open(revised).cut(corner, box),
    scan.cut(Point { ..corner, x: 4 }, box),
    scan.cut(Point { ..corner, x: 11 }, box),
    copy source,
  ]

  bodies = plain.cut_bodies(file, corner, box, one_threshold)
  var rng = random.new(seed)
  for other in others {
    for mixed in mixtures(file, other, bodies, edit rng) {
      if mixed == file or mixed == other { continue }
      opened = Scan.open(mixed) catch _ { continue }
      expect opened.voxels() fails :bad_brick(_)
      expect opened.cut(zero, opened.index.shape) fails :bad_brick(_)
    }
  }
}

// Returns a file with one body overwritten by what the other has there, for each of its bodies, and
// then the start of each file with the rest of the other.
fn mixtures(file: [u8], other: [u8], bodies: [plain.Body], edit rng: random.Rng) -> List<List<u8>> {
  overwritten = bodies
    .filter(body => body.end <= other.size)
    .map(body => file[..body.start] + other[body.start..body.end] + file[body.end..])
  at = rng.below(min(file.size, other.size))
  overwritten + [file[..at] + other[at..], other[..at] + file[at..]]
}

test "cut-outs of version 1 files refuse each other's bricks" {
  files = [1, 2].map(z => {
    volume = Volume { shape: cube, voxels: Scan.open(with_bone_from(z)).voxels() }
    Scan.open(plain.compress(volume, one_threshold, 1)).cut(zero, cube)
  })

  expect files[0].size == files[1].size
  end = plain.cut_bodies(files[0], zero, cube, one_threshold)[0].end
  expect Scan.open(files[0][..end] + files[1][end..]).voxels() fails :bad_brick(zero)
}

// The next tests use two scans that differ only in where their pit is.
const two_bricks = Shape { x: 16, y: 8, z: 8 }
const one_voxel = Shape { x: 1, y: 1, z: 1 }
const pit_a = Point { x: 0, y: 1, z: 2 }
const pit_b = Point { x: 8, y: 1, z: 0 }

fn compress(volume: Volume) -> List<u8> {
  fossil.compress(volume.shape, volume.voxels, ct_settings)
}

// The cut-outs are of all of a scan.
type Kind = compressed | cut_out | cut_out_of_earlier_file

fn file_of(volume: Volume, kind: Kind) -> List<u8> {
  match kind {
    :compressed => compress(volume)
    :cut_out => cut_all(compress(volume))
    :cut_out_of_earlier_file => cut_all(plain.compress(volume, ct_settings, 2))
  }
}

test "no read accepts a brick of the similar scan that was saved over its own" {
  kind = each(Kind.all)
  (a, b) = (file_of(bone_with_pit(pit_a), kind), file_of(bone_with_pit(pit_b), kind))
  index = Index.read(a.size, (at, size) => fetch_from(a, at, size))
  fetch = fetch_from(b, _, _)
  window = Window { low: 0, high: 65_535 }
  var viewer = Viewer(index)
  expect index.region(pit_a, one_voxel, fetch) fails :bad_brick(zero)
  expect index.count_materials(pit_a, one_voxel, fetch) fails :bad_brick(zero)
  expect index.cut(pit_a, one_voxel, fetch, _ => {}) fails :bad_brick(zero)
  expect index.grey_levels(pit_a, one_voxel, window, fetch) fails :bad_brick(zero)
  expect index.slice(:z, 2, fetch) fails :bad_brick(zero)
  expect viewer.slice(:z, 2, fetch) fails :bad_brick(zero)
}

test "the start of one scan with the rest of a similar one is refused, wherever they're joined" {
  kind = each(Kind.all)
  (a, b) = (file_of(bone_with_pit(pit_a), kind), file_of(bone_with_pit(pit_b), kind))
  for n in 0..=a.size {
    joined = a[..n] + b[n..]
    if joined == a or joined == b { continue }
    scan = Scan.open(joined) catch _ { continue }
    expect scan.voxels() fails :bad_brick(_)
    expect scan.cut(zero, two_bricks) fails :bad_brick(_)
  }
}

test "a file that's replaced by one with its pit elsewhere is refused, wherever the pits are" {
  pits = model.points(Point { ..zero, y: 1 }, Shape { ..two_bricks, y: 1 })
  files = pits.map(pit => compress(bone_with_pit(pit)))
  for i, first in files {
    index = Index.read(first.size, (at, size) => fetch_from(first, at, size))
    for j, second in files {
      fetch = fetch_from(second, _, _)
      if i != j {
        expect index.region(zero, two_bricks, fetch) fails :bad_brick(_)
      }
    }
  }
}

test "two bricks of one file can't change places" {
  striped = model.volume_of(Shape { x: 8, y: 8, z: 16 }, p => {
    is_pit = p == zero or p == Point { ..zero, z: 10 }
    if p.y % 4 < 2 and not is_pit { 30_000 } else { 29_990 }
  })

  kind = each(Kind.all)
  file = file_of(striped, kind)
  at = if kind == :compressed { 34 } else { 54 }
  exchanged = file[..at] + file[at + 68..at + 136] + file[at..at + 68] + file[at + 136..]
  scan = Scan.open(exchanged)
  expect scan.voxels() fails :bad_brick(zero)
  expect scan.count_materials(zero, striped.shape) fails :bad_brick(zero)
  expect scan.cut(zero, striped.shape) fails :bad_brick(zero)
}

const looser = Settings { ..one_threshold, fine_tolerance: 4 }

type Bricks = Int where 1 <= it <= 2

// Every brick has the same mixture of rock and bone. Each scan then has a few voxels of its own
// that are the other material.
fn similar_scans(shape: Shape, count: Int, seed: u64) -> List<Volume> {
  var rng = random.new(seed)
  brick = model.volume_of(cube, _ => 1999 + rng.below(2))
  common = model.volume_of(shape, p => brick.at(Point { x: p.x % 8, y: p.y % 8, z: p.z % 8 }))
  most_changes = 1 + rng.below(2)
  List.filled_by(count, _ => {
    var voxels = copy common.voxels
    for _ in 0..=rng.below(most_changes) {
      edit voxel = voxels[rng.below(voxels.size)]
      voxel = 1999 + 2000 - voxel
    }

    Volume { shape, voxels }
  })
}

// Reads one of a file's bricks through a fetch that gives `found` for its body.
fn read_with(index: Index, body: Body, found: [u8]) -> List<u16> {
  index.region(body.corner, cube, (_, _) => copy found)
}

// A check that's weak for similar scans may still catch all but one stray in thousands, so each
// case tries thousands. A sound one misses one in four billion.
test "a brick's place accepts no other body, from any place in any similar scan" (
  x: Bricks,
  y: Bricks,
  z: Bricks,
  is_cut_out: Bool,
  seed: u64,
) {
  shape = Shape { x: 8 * x, y: 8 * y, z: 8 * z }
  files = similar_scans(shape, 64 / (x * y * z), seed).map(volume => {
    file = fossil.compress(shape, volume.voxels, looser)
    if is_cut_out { Scan.open(file).cut(zero, shape) } else { file }
  })

  // Every body has one bit for each voxel, so they're in the same places in all the files.
  places = if is_cut_out {
    plain.cut_bodies(files[0], zero, shape, looser)
  } else {
    plain.bodies(files[0], shape, looser)
  }

  expect places.size == x * y * z
  bodies = files.flat_map(file => places.map(place => copy file[place.start..place.end]))
  for file in files {
    index = Scan.open(file).index
    for place in places {
      for body in bodies {
        if body == file[place.start..place.end] {
          expect read_with(index, place, body) succeeds
        } else {
          expect read_with(index, place, body) fails :bad_brick(place.corner)
        }
      }
    }
  }
}

// Compresses two scans of one brick, and returns the first's index and body, and the second's file.
fn replaced(first: Volume, second: Volume) -> (Index, Body, List<u8>) {
  file = fossil.compress(cube, first.voxels, looser)
  other = fossil.compress(cube, second.voxels, looser)
  expect file.size == other.size
  (Scan.open(file).index, plain.bodies(file, cube, looser)[0], other)
}

test "another scan's brick is refused even if its voxels' codes have the same CRC" (seed: u64) {
  // The first 33 codes differ by CRC-32C's polynomial.
  first = similar_scans(cube, 1, seed)[0]
  second = model.volume_of(cube, p => {
    k = p.x + 4 * p.y + 16 * p.z
    differs = p.x < 4 and p.y < 4 and k < 33 and (0x1_05ec_76f1 >> k) & 1 == 1
    if differs { 1999 + 2000 - first.at(p) } else { first.at(p) }
  })

  (index, body, other) = replaced(first, second)
  own = fossil.compress(cube, first.voxels, looser)
  codes = [own, other].map(file => copy file[body.start..body.end - 4])
  expect codes[0] != codes[1] and crc.crc32c(0, codes[0]) == crc.crc32c(0, codes[1])
  expect read_with(index, body, other[body.start..body.end]) fails :bad_brick(zero)
}

test "another scan's brick is refused even if it has the same codes, for other densities" {
  scans = [1000, 1040].map(low => model.volume_of(cube, p => low + p.x % 2 * 400))
  (index, body, other) = replaced(scans[0], scans[1])
  expect read_with(index, body, other[body.start..body.end]) fails :bad_brick(zero)
}
