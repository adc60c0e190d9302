// Sizes and positions in a scan. In every list of voxels, x varies fastest and z slowest.

import ./cells

// The most that the file's header can hold.
pub type Side = Int where 1 <= it < 1 << 32

// The number of voxels along each axis.
pub data Shape { x: Side, y: Side, z: Side }

// Returns none if there are too many to count.
pub fn Shape.voxel_count(self) -> Size? {
  claim if @volume() <= 1 << 56 { result == @volume() } else { result is none }

  Size.of(try (try @x.checked_mul(@y)).checked_mul(@z))
}

pub spec fn Shape.volume(self) -> Int { @x * @y * @z }

// Where a voxel is in a list of them.
pub spec fn Shape.place(self, x: Int, y: Int, z: Int) -> Int { (z * @y + y) * @x + x }

// The number of bricks along each axis, and in all.
pub spec fn Shape.in_row(self) -> Int { (@x + 7) / 8 }
pub spec fn Shape.in_column(self) -> Int { (@y + 7) / 8 }
pub spec fn Shape.layers(self) -> Int { (@z + 7) / 8 }
pub spec fn Shape.bricks(self) -> Int { @in_row() * @in_column() * @layers() }

pub proof fn bricks_are_few(shape: Shape) {
  claim shape.in_row() * shape.in_column() <= shape.bricks() <= shape.volume()

  prove shape.in_row() * shape.in_column() <= shape.x * shape.y
}

pub proof fn volumes_rise(small: Shape, large: Shape) {
  require small.x <= large.x, small.y <= large.y, small.z <= large.z
  claim small.volume() <= large.volume()
}

pub type Axis = x | y | z

pub data Point { x: Int, y: Int, z: Int }

pub inline fn along(axis: Axis, point: Point) -> Int {
  match axis {
    :x => point.x
    :y => point.y
    :z => point.z
  }
}

// Whether a box of this shape could lie at that origin in some scan.
internal inline fn Shape.fits_at(self, origin: Point) -> Bool {
  0 <= origin.x < (1 << 32) - @x
    and 0 <= origin.y < (1 << 32) - @y
    and 0 <= origin.z < (1 << 32) - @z
}

// One slice across z of a scan, for claims.
pub spec data Picture { shape: Shape, voxels: [u16] }

pub spec fn Picture.at(self, x: Int, y: Int) -> u16 {
  opaque
  @voxels.get(y * @shape.x + x) else 0
}

// The slices of a scan that have arrived.
pub spec data Volume { shape: Shape, slices: [[u16]] }

// A whole scan, from a list of its voxels.
pub spec fn Volume.of(shape: Shape, voxels: [u16]) -> Volume {
  Volume { shape, slices: range_list(0, shape.z).map(z => part_of(voxels, z, shape.x * shape.y)) }
}

// The nth part of a list whose parts are all the same size.
pub spec fn part_of(items: [u16], n: Int, size: Int) -> [u16] {
  start = n * size
  if 0 <= start <= start + size <= items.size { items[start..start + size] } else { [] }
}

pub spec fn Volume.picture(self, z: Int) -> Picture {
  Picture { shape: @shape, voxels: @slices.get(z) else [] }
}

pub spec fn Volume.at(self, x: Int, y: Int, z: Int) -> u16 { @picture(z).at(x, y) }

// Whether no other material is within the margin of a voxel.
pub spec fn Volume.is_far_from_boundary(
  self,
  x: Int,
  y: Int,
  z: Int,
  margin: Int,
  thresholds: [u16],
) -> Bool {
  opaque
  every k in max(z - margin, 0)..min(z + margin + 1, @shape.z) {
    every j in max(y - margin, 0)..min(y + margin + 1, @shape.y) {
      every i in max(x - margin, 0)..min(x + margin + 1, @shape.x) {
        cells.are_on_same_side(@at(i, j, k), @at(x, y, z), thresholds)
      }
    }
  }
}
