// A slice is a region that's one voxel thick.

part of index

pub type Axis = x | y | z

// A slice's voxels, row by row. Of the two axes that are left, the earlier one runs along a row.
pub data Image { width: space.Side, height: space.Side, voxels: List<u16> }

// Decodes the slice whose voxels all have the given position on the axis. `fetch` is as for
// `Index.read`, and is asked only for the bricks that the slice touches.
pub fn Index.slice<E>(
  self,
  axis: Axis,
  position: Int,
  fetch: fn(Size, Size) -> List<u8>? fails E,
) -> Image fails Damaged | OutsideScan | E {
  origin = Point { x: 0, y: 0, z: 0 }
  (corner, shape, width, height) = match axis {
    :x => (Point { ..origin, x: position }, Shape { ..@shape, x: 1 }, @shape.y, @shape.z)
    :y => (Point { ..origin, y: position }, Shape { ..@shape, y: 1 }, @shape.x, @shape.z)
    :z => (Point { ..origin, z: position }, Shape { ..@shape, z: 1 }, @shape.x, @shape.y)
  }

  Image { width, height, voxels: @region(corner, shape, fetch) }
}
