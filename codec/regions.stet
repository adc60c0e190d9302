// Decodes any box of voxels from just the bricks that it touches.

part of index

pub data OutsideScan { shape: Shape }

OutsideScan is Shown {
  fn text(self) -> Text {
    "that's outside the scan, which is {@shape.x} by {@shape.y} by {@shape.z} voxels"
  }
}

// Decodes a box of voxels, given its lowest corner. `fetch` is as for `Index.read`, and is asked
// only for the bricks that the box touches.
pub fn Index.region<E>(
  self,
  corner: Point,
  shape: Shape,
  fetch: fn(Size, Size) -> List<u8>? fails E,
) -> List<u16> fails Damaged | OutsideScan | E {
  in_batches(@stack(corner, shape), (batch, edit output) => {
    stacks.decode(batch, @fetch_strips(batch, fetch).bricks(), @quantizer, edit output)
  })
}

// The same, for a file that's all in memory, whose bodies needn't be copied.
pub fn region_in_memory(index: Index, corner: Point, shape: Shape, file: [u8]) -> List<u16>
    fails Damaged | OutsideScan {
  in_batches(index.stack(corner, shape), (batch, edit output) => {
    strips = index.strips(batch)
    gathered = parallel.map(strips, strip => strip.gather(file))
    bricks = List.filled_by(strips.size, n => {
      bodies = if strips[n].ranges is [range] { file[range.at..] } else { gathered[n][..] }
      Bricks { entries: strips[n].entries, bodies }
    })

    index.check(strips, bricks)
    stacks.decode(batch, bricks, index.quantizer, edit output)
  })
}

fn Index.stack(self, corner: Point, shape: Shape) -> Stack fails OutsideScan {
  outside = OutsideScan { shape: @shape }
  x = Extent.inside(@shape.x, corner.x, shape.x) else fail outside
  y = Extent.inside(@shape.y, corner.y, shape.y) else fail outside
  z = Extent.inside(@shape.z, corner.z, shape.z) else fail outside
  Stack.of(x, y, z)
}

// A large box is fetched about this many bricks at a time, so that its bodies take little memory.
const bricks_per_batch = 1 << 15

// Returns a stack's voxels, which `decode` fills in a few sheets at a time.
inline fn in_batches<E>(stack: Stack, decode: fn(Stack, edit [u16]) fails E) -> List<u16> fails E {
  var voxels = stacks.blank_voxels(stack), done = 0
  in_sheet = stack.columns.brick_count() * stack.rows.brick_count()
  for slices in stack.slices.split(bricks_per_batch.ceil_div(in_sheet)) {
    size = stack.area() * slices.size()
    decode(Stack { ..stack, slices }, edit voxels[done..done + size])
    done += size
  }

  voxels
}
