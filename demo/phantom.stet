// A made-up scan of a skull inside a lump of rock, so that the demo needs no data.

import fossil { Point, Settings }

const air = 2_000.0
const rock = 22_000.0
const bone = 38_000.0

pub const material_names = ["air", "rock", "bone"]

pub const settings = Settings {
  thresholds: [12_000, 30_000],
  fine_tolerance: 16,
  coarse_tolerance: 600,
  margin: 2,
}

// Returns one slice of the scan, which is a cube with the given side.
pub fn slice(side: Size, z: Int) -> List<u16> {
  var voxels = List.filled(side * side, u16(0))
  voxels.parallel_chunks(side, (start, edit row) => fill_row(side, start / side, z, edit row))
  voxels
}

simd fn fill_row(side: Size, y: Int, z: Int, edit row: [u16]) {
  for x in 0..row.size { row[x] = density(side, Point { x, y, z }) }
}

pub inline fn density(side: Size, voxel: Point) -> u16 {
  // Positions run from -1 to 1.
  scale = 2.0 / F64(side)
  (x, y, z) = (F64(voxel.x) * scale - 1.0, F64(voxel.y) * scale - 1.0, F64(voxel.z) * scale - 1.0)

  // Each of these is roughly the distance to a surface, and is negative inside it.
  lump = length(x, y, z) - 0.9 + 0.25 * x * y * z + 0.08 * (x * x - y * z)
  vault = (length(1.15 * x, 0.9 * y, 1.1 * z + 0.1) - 0.55).abs() - 0.04
  eye = length(x.abs() - 0.19, y + 0.52, z) - 0.14
  jaw = length(length(1.3 * x, y + 0.25, 0.0) - 0.3, 0.0, 0.7 * (z - 0.5)) - 0.05
  skull = min(max(vault, -eye), jaw)

  in_lump = share_inside(lump / scale)
  clean = air + in_lump * (rock - air) + share_inside(skull / scale) * (bone - rock)
  u16((clean + noise(voxel) * (150.0 + 850.0 * in_lump)).to_int_clamped(0, 65535))
}

inline fn length(x: F64, y: F64, z: F64) -> F64 { (x * x + y * y + z * z).sqrt() }

// A scanner blurs each surface over about three voxels.
inline fn share_inside(voxels_outside: F64) -> F64 { (0.5 - voxels_outside / 3.0).clamp(0.0, 1.0) }

// Returns a number from -1 to 1, on a bell curve, that depends only on the position.
inline fn noise(voxel: Point) -> F64 {
  var hash = u32.wrap(voxel.x) *% 0x9e37_79b1 +% u32.wrap(voxel.y) *% 0x85eb_ca77
  hash +%= u32.wrap(voxel.z) *% 0xc2b2_ae3d
  hash = (hash ^ (hash >> 15)) *% 0x2c1b_3c6d
  hash = (hash ^ (hash >> 13)) *% 0x297a_2d39
  hash ^= hash >> 16
  F64((hash & 255) + ((hash >> 8) & 255) + ((hash >> 16) & 255) + (hash >> 24)) / 510.0 - 1.0
}
