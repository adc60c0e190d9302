// Reads files whose parts come from two different scans, each of which was intact.

import fossil { Point, Scan, Settings, Shape }
import ./model
import ./plain

const settings = Settings { thresholds: [2000], fine_tolerance: 1, coarse_tolerance: 150 }
const shape = Shape { x: 8, y: 8, z: 8 }

// One brick of rock, with bone from the given slice on.
fn with_bone_from(z: Int) -> List<u8> {
  volume = model.volume_of(shape, p => {
    if p.z >= z and p.x % 2 == 0 { 2000 } else { 1999 - p.x % 2 }
  })

  fossil.compress(shape, volume.voxels, settings)
}

test "a download that was resumed after the scan was replaced is refused" {
  (earlier, later) = (with_bone_from(1), with_bone_from(2))
  expect earlier.size == later.size

  // The header and the one body have arrived.
  end = plain.bodies(earlier, shape, settings)[0].end
  mixed = earlier[..end] + later[end..]
  expect Scan.open(mixed).voxels() fails :bad_brick(Point { x: 0, y: 0, z: 0 })
}

test "so is a file that was overwritten after its index was read" {
  (earlier, later) = (with_bone_from(1), with_bone_from(2))
  index = Scan.open(earlier).index
  expect index.slice(:z, 1, (at, size) => copy later[at..at + size]) fails :bad_brick(_)
}
