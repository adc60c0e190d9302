// Reads files whose parts come from two different scans, each of which was intact.

import fossil { Point, Scan, Settings, Shape, Viewer }
import random
import ./model { SmallSide, Volume }
import ./plain

const settings = Settings { thresholds: [2000], fine_tolerance: 1, coarse_tolerance: 150 }
const shape = Shape { x: 8, y: 8, z: 8 }

// One brick of rock, with bone from the given slice on.
fn with_bone_from(z: Int) -> List<u8> {
  volume = model.volume_of(shape, p => {
    if p.z >= z and p.x % 2 == 0 { 2000 } else { 1999 - p.x % 2 }
  })

  fossil.compress(shape, volume.voxels, settings)
}

test "a download that was resumed after the scan was replaced is refused" {
  (earlier, later) = (with_bone_from(1), with_bone_from(2))
  expect earlier.size == later.size

  // The header and the one body have arrived.
  end = plain.bodies(earlier, shape, settings)[0].end
  mixed = earlier[..end] + later[end..]
  expect Scan.open(mixed).voxels() fails :bad_brick(Point { x: 0, y: 0, z: 0 })
}

test "so is a file that was overwritten after its index was read" {
  (earlier, later) = (with_bone_from(1), with_bone_from(2))
  index = Scan.open(earlier).index
  expect index.slice(:z, 1, (at, size) => copy later[at..at + size]) fails :bad_brick(_)
}

// How one version of a scan may differ from the last.
type Revision = one_voxel | all_densities | noise | threshold | tolerance

// Returns the files of two versions of a scan. Most of their bodies are the same size.
fn two_versions(sides: Shape, revision: Revision, seed: u64) -> (List<u8>, List<u8>) {
  var rng = random.new(seed)
  rock = model.speckled_rock(sides, 700, seed)
  var voxels = copy rock.voxels, revised = copy settings
  match revision {
    :one_voxel => voxels[rng.below(voxels.size)] = u16(1000 + rng.below(700))
    :all_densities => voxels = voxels.map(density => density.saturating_add(40))
    :noise => voxels = voxels.map(density => density ^ u16(rng.below(64)))
    :threshold => revised.thresholds[0] += 500
    :tolerance => revised.coarse_tolerance -= 20
  }

  (fossil.compress(sides, rock.voxels, settings), fossil.compress(sides, voxels, revised))
}

test "a brick is read exactly when it has the bytes that were written with the index" (
  x: SmallSide,
  y: SmallSide,
  z: SmallSide,
  revision: Revision,
  seed: u64,
) {
  sides = Shape { x, y, z }
  (file, other) = two_versions(sides, revision, seed)
  whole = Volume { shape: sides, voxels: Scan.open(file).voxels() }
  bodies = plain.bodies(file, sides, settings)

  // The bodies from some byte on are overwritten by what the other file has there.
  var mixed = copy file, rng = random.new(seed)
  (first, end) = (bodies.first()?.start else 0, min(bodies.last()?.end else 0, other.size))
  start = first + rng.below((end - first) / 2 + 1)
  mixed[start..end].copy_from(other[start..end])

  scan = Scan.open(mixed)
  fetch = fetch_from(mixed, _, _)
  for body in bodies {
    corner = body.corner
    box = Shape { x: min(x - corner.x, 8), y: min(y - corner.y, 8), z: min(z - corner.z, 8) }
    if mixed[body.start..body.end] == file[body.start..body.end] {
      expected = model.points(corner, box).map(p => whole.at(p))
      expect scan.region(corner, box) == expected
      expect scan.index.region(corner, box, fetch) == expected
    } else {
      expect scan.region(corner, box) fails :bad_brick(corner)
      expect scan.index.region(corner, box, fetch) fails :bad_brick(corner)
      var viewer = Viewer(scan.index)
      expect viewer.slice(:x, corner.x, fetch) fails :bad_brick(_)
    }
  }
}

fn fetch_from(file: [u8], at: Size, size: Size) -> List<u8>? { copy file[at..at + size] }
