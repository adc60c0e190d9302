// Puts bricks where they don't belong, among many scans that are nearly the same.
//
// A check that's weak for such scans may still catch all but one stray in thousands, so each case
// tries thousands. A sound one misses one in four billion.

import crc
import fossil { Index, Point, Scan, Settings, Shape }
import random
import ./model { Volume }
import ./plain { Body }
import ./samples { zero }

const settings = Settings { thresholds: [2000], fine_tolerance: 4, coarse_tolerance: 150 }
const cube = Shape { x: 8, y: 8, z: 8 }

type Bricks = Int where 1 <= it <= 2

// Every brick has the same mixture of rock and bone. Each scan then has a few voxels of its own
// that are the other material.
fn similar_scans(shape: Shape, count: Int, seed: u64) -> List<Volume> {
  var rng = random.new(seed)
  brick = model.volume_of(cube, _ => 1999 + rng.below(2))
  common = model.volume_of(shape, p => brick.at(Point { x: p.x % 8, y: p.y % 8, z: p.z % 8 }))
  most_changes = 1 + rng.below(2)
  List.filled_by(count, _ => {
    var voxels = copy common.voxels
    for _ in 0..=rng.below(most_changes) {
      edit voxel = voxels[rng.below(voxels.size)]
      voxel = 1999 + 2000 - voxel
    }

    Volume { shape, voxels }
  })
}

// Reads one of a file's bricks through a fetch that gives `found` for its body.
fn read_with(index: Index, body: Body, found: [u8]) -> List<u16> {
  index.region(body.corner, cube, (_, _) => copy found)
}

test "a brick's place accepts no other body, from any place in any similar scan" (
  x: Bricks,
  y: Bricks,
  z: Bricks,
  is_cut_out: Bool,
  seed: u64,
) {
  shape = Shape { x: 8 * x, y: 8 * y, z: 8 * z }
  files = similar_scans(shape, 64 / (x * y * z), seed).map(volume => {
    file = fossil.compress(shape, volume.voxels, settings)
    if is_cut_out { Scan.open(file).cut(zero, shape) } else { file }
  })

  // Every body has one bit for each voxel, so they're in the same places in all the files.
  places = if is_cut_out {
    plain.cut_bodies(files[0], zero, shape, settings)
  } else {
    plain.bodies(files[0], shape, settings)
  }

  expect places.size == x * y * z
  bodies = files.flat_map(file => places.map(place => copy file[place.start..place.end]))
  for file in files {
    index = Scan.open(file).index
    for place in places {
      for body in bodies {
        if body == file[place.start..place.end] {
          expect read_with(index, place, body) succeeds
        } else {
          expect read_with(index, place, body) fails :bad_brick(place.corner)
        }
      }
    }
  }
}

// Compresses two scans of one brick, and returns the first's index and body, and the second's file.
fn replaced(first: Volume, second: Volume) -> (Index, Body, List<u8>) {
  file = fossil.compress(cube, first.voxels, settings)
  other = fossil.compress(cube, second.voxels, settings)
  expect file.size == other.size
  (Scan.open(file).index, plain.bodies(file, cube, settings)[0], other)
}

test "another scan's brick is refused even if its voxels' codes have the same CRC" (seed: u64) {
  // The first 33 codes differ by CRC-32C's polynomial.
  first = similar_scans(cube, 1, seed)[0]
  second = model.volume_of(cube, p => {
    k = p.x + 4 * p.y + 16 * p.z
    differs = p.x < 4 and p.y < 4 and k < 33 and (0x1_05ec_76f1 >> k) & 1 == 1
    if differs { 1999 + 2000 - first.at(p) } else { first.at(p) }
  })

  (index, body, other) = replaced(first, second)
  own = fossil.compress(cube, first.voxels, settings)
  codes = [own, other].map(file => copy file[body.start..body.end - 4])
  expect codes[0] != codes[1] and crc.crc32c(0, codes[0]) == crc.crc32c(0, codes[1])
  expect read_with(index, body, other[body.start..body.end]) fails :bad_brick(zero)
}

test "so is one that has the same codes, for other densities" {
  scans = [1000, 1040].map(low => model.volume_of(cube, p => low + p.x % 2 * 400))
  (index, body, other) = replaced(scans[0], scans[1])
  expect read_with(index, body, other[body.start..body.end]) fails :bad_brick(zero)
}
