// Reads files whose parts come from two different scans, each of which was intact.

import fossil { Point, Scan, Settings, Shape, Viewer }
import random
import ./fakes { fetch_from }
import ./model { SmallSide, Volume }
import ./plain

const settings = Settings { thresholds: [2000], fine_tolerance: 1, coarse_tolerance: 150 }
const shape = Shape { x: 8, y: 8, z: 8 }

// One brick of rock, with bone from the given slice on.
fn with_bone_from(z: Int) -> List<u8> {
  volume = model.volume_of(shape, p => {
    if p.z >= z and p.x % 2 == 0 { 2000 } else { 1999 - p.x % 2 }
  })

  fossil.compress(shape, volume.voxels, settings)
}

test "a download that was resumed after the scan was replaced is refused" {
  (earlier, later) = (with_bone_from(1), with_bone_from(2))
  expect earlier.size == later.size

  // The header and the one body have arrived.
  end = plain.bodies(earlier, shape, settings)[0].end
  mixed = earlier[..end] + later[end..]
  expect Scan.open(mixed).voxels() fails :bad_brick(Point { x: 0, y: 0, z: 0 })
}

test "so is a file that was overwritten after its index was read" {
  (earlier, later) = (with_bone_from(1), with_bone_from(2))
  index = Scan.open(earlier).index
  expect index.slice(:z, 1, (at, size) => fetch_from(later, at, size)) fails :bad_brick(_)
}

// How one version of a scan may differ from the last.
type Revision = one_voxel | all_densities | noise | threshold | tolerance

// Returns the files of two versions of a scan. Most of their bodies are the same size.
fn two_versions(sides: Shape, revision: Revision, seed: u64) -> (List<u8>, List<u8>) {
  var rng = random.new(seed)
  rock = model.speckled_rock(sides, 700, seed)
  var voxels = copy rock.voxels, revised = copy settings
  match revision {
    :one_voxel => voxels[rng.below(voxels.size)] = u16(1000 + rng.below(700))
    :all_densities => voxels = voxels.map(density => density.saturating_add(40))
    :noise => voxels = voxels.map(density => density ^ u16(rng.below(64)))
    :threshold => revised.thresholds[0] += 500
    :tolerance => revised.coarse_tolerance -= 20
  }

  (fossil.compress(sides, rock.voxels, settings), fossil.compress(sides, voxels, revised))
}

test "a brick is read exactly when it has the bytes that were written with the index" (
  x: SmallSide,
  y: SmallSide,
  z: SmallSide,
  revision: Revision,
  seed: u64,
) {
  sides = Shape { x, y, z }
  (file, other) = two_versions(sides, revision, seed)
  whole = Volume { shape: sides, voxels: Scan.open(file).voxels() }
  bodies = plain.bodies(file, sides, settings)

  // The bodies from some byte on are overwritten by what the other file has there.
  var mixed = copy file, rng = random.new(seed)
  (first, end) = (bodies.first()?.start else 0, min(bodies.last()?.end else 0, other.size))
  start = first + rng.below((end - first) / 2 + 1)
  mixed[start..end].copy_from(other[start..end])

  scan = Scan.open(mixed)
  fetch = fetch_from(mixed, _, _)
  for body in bodies {
    corner = body.corner
    box = Shape { x: min(x - corner.x, 8), y: min(y - corner.y, 8), z: min(z - corner.z, 8) }
    if mixed[body.start..body.end] == file[body.start..body.end] {
      expected = model.points(corner, box).map(p => whole.at(p))
      expect scan.region(corner, box) == expected
      expect scan.index.region(corner, box, fetch) == expected
    } else {
      expect scan.region(corner, box) fails :bad_brick(corner)
      expect scan.index.region(corner, box, fetch) fails :bad_brick(corner)
      var viewer = Viewer(scan.index)
      expect viewer.slice(:x, corner.x, fetch) fails :bad_brick(_)
    }
  }
}

test "a cut-out that has parts of another file can be neither decoded nor cut" (
  x: SmallSide,
  y: SmallSide,
  z: SmallSide,
  revision: Revision,
  seed: u64,
) {
  (box, corner) = (Shape { x, y, z }, Point { x: 3, y: 0, z: 0 })
  (source, revised) = two_versions(Shape { x: x + 11, y, z }, revision, seed)
  scan = Scan.open(source)
  file = scan.cut(corner, box)
  others = [
    Scan.open(revised).cut(corner, box),
    scan.cut(Point { ..corner, x: 4 }, box),
    scan.cut(Point { ..corner, x: 11 }, box),
    copy source,
  ]

  var rng = random.new(seed)
  for other in others {
    for mixed in mixtures(file, other, plain.cut_bodies(file, corner, box, settings), edit rng) {
      if mixed == file or mixed == other { continue }
      opened = Scan.open(mixed) catch _ { continue }
      expect opened.voxels() fails :bad_brick(_)
      expect opened.cut(Point { x: 0, y: 0, z: 0 }, opened.index.shape) fails :bad_brick(_)
    }
  }
}

// Returns a file with one body overwritten by what the other has there, for each of its bodies, and
// then the start of each file with the rest of the other.
fn mixtures(file: [u8], other: [u8], bodies: [plain.Body], edit rng: random.Rng) -> List<List<u8>> {
  overwritten = bodies
    .filter(body => body.end <= other.size)
    .map(body => file[..body.start] + other[body.start..body.end] + file[body.end..])
  at = rng.below(min(file.size, other.size))
  overwritten + [file[..at] + other[at..], other[..at] + file[at..]]
}

test "cut-outs of version 1 files refuse each other's bricks" {
  corner = Point { x: 0, y: 0, z: 0 }
  files = [1, 2].map(z => {
    volume = Volume { shape, voxels: Scan.open(with_bone_from(z)).voxels() }
    Scan.open(plain.compress(volume, settings, 1)).cut(corner, shape)
  })

  expect files[0].size == files[1].size
  end = plain.cut_bodies(files[0], corner, shape, settings)[0].end
  expect Scan.open(files[0][..end] + files[1][end..]).voxels() fails :bad_brick(corner)
}
