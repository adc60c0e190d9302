// Sizes and positions in a scan. In every list of voxels, x varies fastest and z slowest.

// The most that the file's header can hold.
pub type Side = Int where 1 <= it < 1 << 32

// The number of voxels along each axis.
pub data Shape { x: Side, y: Side, z: Side }

// Returns none if there are too many to count.
pub fn Shape.voxel_count(self) -> Size? { Size.of(try (try @x.checked_mul(@y)).checked_mul(@z)) }

pub type Axis = x | y | z

pub data Point { x: Int, y: Int, z: Int }

// The slices of a scan that are in memory. They form a ring, where slice z is in place `z % depth`.
pub data Window { shape: Shape, depth: Side, voxels: [u16] }

// Returns the rows of one slice from `from_y` up to `to_y`, which is left out.
pub inline fn Window.rows(self, from_y: Int, to_y: Int, z: Int) -> [u16] {
  slice_start = z % @depth * @shape.y
  @voxels[(slice_start + from_y) * @shape.x..(slice_start + to_y) * @shape.x]
}
