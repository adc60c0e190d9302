// A slice is a region that's one voxel thick.

part of index

// A slice's voxels, row by row. Of the two axes that are left, the earlier one runs along a row.
pub data Image { width: space.Side, height: space.Side, voxels: List<u16> }

// Whether it has the width, the height and the number of voxels of a scan's slices across an axis.
pub spec fn Image.is_across(self, axis: Axis, scan: Shape) -> Bool {
  @width == (if axis == :x { scan.y } else { scan.x })
    and @height == (if axis == :z { scan.y } else { scan.z })
    and @voxels.size == @width * @height
}

// Decodes the slice whose voxels all have the given position on the axis. `fetch` is as for
// `Index.read`, and is asked only for the bricks that the slice touches.
pub fn Index.slice<E>(
  self,
  axis: Axis,
  position: Int,
  fetch: fn(Size, Size) -> List<u8>? fails E,
) -> Image fails Damaged | OutsideScan | E {
  claim if succeeds { result.is_across(axis, @shape) }

  slice_by(@shape, axis, position, (corner, shape) => @region(corner, shape, fetch))
}

// The lowest corner and the shape of a slice, as a region.
pub spec fn slice_box(scan: Shape, axis: Axis, position: Int) -> (Point, Shape) {
  match axis {
    :x => (Point { x: position, y: 0, z: 0 }, Shape { ..scan, x: 1 })
    :y => (Point { x: 0, y: position, z: 0 }, Shape { ..scan, y: 1 })
    :z => (Point { x: 0, y: 0, z: position }, Shape { ..scan, z: 1 })
  }
}

// Returns a slice of a scan of the given shape, which `decode` gives as a region.
pub inline fn slice_by<E>(
  scan: Shape,
  axis: Axis,
  position: Int,
  decode: fn(Point, Shape) -> List<u16> fails E,
) -> Image fails E {
  origin = Point { x: 0, y: 0, z: 0 }
  (corner, shape, width, height) = match axis {
    :x => (Point { ..origin, x: position }, Shape { ..scan, x: 1 }, scan.y, scan.z)
    :y => (Point { ..origin, y: position }, Shape { ..scan, y: 1 }, scan.x, scan.z)
    :z => (Point { ..origin, z: position }, Shape { ..scan, z: 1 }, scan.x, scan.y)
  }

  Image { width, height, voxels: decode(corner, shape) }
}

// Decodes slices as `Index.slice` does, but keeps the bricks of the last one. Eight neighboring
// slices touch the same bricks, so stepping through them fetches and checks those only once.
pub type Viewer { index: read Index, held: Sheet? = none }
  claim if @held is some(sheet) { sheet.fetched.is_for(@index.slice_stack(sheet.axis)) }

// The stack of a scan's first slice across an axis. Any other has as many bricks.
spec fn Index.slice_stack(self, axis: Axis) -> Stack {
  (corner, shape) = slice_box(@shape, axis, 0)
  stack_of(@with_padding(corner), shape)
}

// The bricks that a slice across an axis touches. `number` is their place along that axis.
type Sheet { axis: Axis, number: Size, fetched: Fetched }

pub fn Viewer.new(index: Index) -> Viewer { Viewer { index } }

// `fetch` has to read the same file in every call.
pub fn Viewer.slice<E>(
  edit self,
  axis: Axis,
  position: Int,
  fetch: fn(Size, Size) -> List<u8>? fails E,
) -> Image fails Damaged | OutsideScan | E {
  claim if succeeds { result.is_across(axis, @index.shape) }

  slice_by(@index.shape, axis, position, (corner, shape) => {
    stack = @index.stack(corner, shape)
    number = (space.along(axis, @index.padding) + position) / brick_side
    if not (@held is some(last) and last.axis == axis and last.number == number) {
      // The old sheet goes first, so that its memory can be used again.
      @held = none
      @held = Sheet { axis, number, fetched: @index.fetch_strips(stack, fetch) }
    }

    sheet = @held else panic("a sheet was just fetched")
    var voxels = stacks.blank_voxels(stack)
    stacks.decode(stack, sheet.fetched.bricks(), @index.quantizer, edit voxels)
    voxels
  })
}
