// Sizes and positions in a scan. In every list of voxels, x varies fastest and z slowest.

// The most that the file's header can hold.
pub type Side = Int where 1 <= it < 1 << 32

// The number of voxels along each axis.
pub data Shape { x: Side, y: Side, z: Side }

// Returns none if there are too many to count.
pub fn Shape.voxel_count(self) -> Size? { Size.of(try (try @x.checked_mul(@y)).checked_mul(@z)) }

pub type Axis = x | y | z

pub data Point { x: Int, y: Int, z: Int }
