// A made-up noisy CT scan: air around a lump of grainy rock, which holds a shell of bone that's
// filled with spongy bone.

import fossil { Settings, Shape }

const air = F32(3_000)
const rock = F32(21_000)
const bone = F32(38_000)

// The standard deviations of the noise.
const air_noise = F32(260)
const rock_noise = F32(400)

pub const settings = Settings {
  thresholds: [12_000, 30_000, 35_000],
  fine_tolerance: 40,
  coarse_tolerance: 800,
  margin: 2,
}

// What depends on one coordinate alone is worked out once.
pub type Specimen { pub readonly shape: Shape, x: Profile, y: Profile, z: Profile }

// For each position on an axis: the square of its distance from the middle, where 1 is the edge,
// the two waves that make the spongy bone, and the rock's grain.
type Profile { squares: List<F32>, sines: List<F32>, cosines: List<F32>, grain: List<F32> }

fn Profile.new(side: Int) -> Profile {
  Profile {
    squares: List.filled_by(side, i => F32((2.0 * F64(i) / F64(side) - 1.0).powi(2))),
    sines: List.filled_by(side, i => F32((F64(i) * 0.21).sin())),
    cosines: List.filled_by(side, i => F32((F64(i) * 0.21).cos())),
    grain: List.filled_by(side, i => F32((F64(i) * 0.57).sin() * (F64(i) * 0.083).cos())),
  }
}

pub fn Specimen.new(shape: Shape) -> Specimen {
  Specimen { shape, x: Profile(shape.x), y: Profile(shape.y), z: Profile(shape.z) }
}

// Fills `voxels` with whole slices, starting from slice `z`.
pub fn Specimen.fill(self, z: Int, edit voxels: [u16]) {
  voxels.parallel_chunks(@shape.x, (start, edit row) => {
    number = start / @shape.x
    @fill_row(number % @shape.y, z + number / @shape.y, edit row)
  })
}

simd fn Specimen.fill_row(self, y: Int, z: Int, edit row: [u16]) {
  (squares, sines) = (@x.squares[..row.size], @x.sines[..row.size])
  (cosines, grain) = (@x.cosines[..row.size], @x.grain[..row.size])
  (y_square, z_square) = (@y.squares[y], @z.squares[z])
  (y_sine, y_cosine, z_sine, z_cosine) = (@y.sines[y], @y.cosines[y], @z.sines[z], @z.cosines[z])
  row_grain = 900.0 * (@y.grain[y] + @z.grain[z])
  half_side = F32(@shape.x) / 2.0
  seed = u32.wrap(y) *% 0x85eb_ca77 +% u32.wrap(z) *% 0xc2b2_ae3d
  for x in 0..row.size {
    // Each of these is roughly the distance to a surface in voxels, and is negative inside it.
    radius = squares[x] + y_square + z_square
    lump = (squares[x] * squares[x] + y_square * y_square + z_square * z_square - 0.8) * half_side
    shell = ((radius - 0.62).abs() - 0.04) * 0.6 * half_side
    wave = sines[x] * y_cosine + y_sine * z_cosine + z_sine * cosines[x]
    sponge = greater(4.0 * (wave + 0.3), (radius - 0.58) * half_side)

    in_lump = share_inside(0.3 * lump)
    in_bone = greater(share_inside(shell), share_inside(sponge))
    matrix = air + in_lump * (rock - air + row_grain * grain[x])
    spread = air_noise + in_lump * (rock_noise - air_noise)
    density =
      matrix + in_bone * (bone - matrix) + spread * noise(seed +% u32.wrap(x) *% 0x9e37_79b1)
    row[x] = u16(density.to_int_clamped(0, 65535))
  }
}

inline fn greater(a: F32, b: F32) -> F32 {
  if a > b { a } else { b }
}

// A scanner blurs each surface over about three voxels.
inline fn share_inside(voxels_outside: F32) -> F32 { (0.5 - voxels_outside * 0.33).clamp(0.0, 1.0) }

// Returns a number on a bell curve whose standard deviation is 1.
inline fn noise(seed: u32) -> F32 {
  var hash = (seed ^ (seed >> 15)) *% 0x2c1b_3c6d
  hash = (hash ^ (hash >> 13)) *% 0x297a_2d39
  hash ^= hash >> 16
  sum = (hash & 255) + ((hash >> 8) & 255) + ((hash >> 16) & 255) + (hash >> 24)
  (F32(i32(sum)) - 510.0) * 0.006766
}
