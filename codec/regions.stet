// Decodes any box of voxels from just the bricks that it touches.

part of index

pub data OutsideScan { shape: Shape }

OutsideScan is Shown {
  fn text(self) -> Text {
    "that's outside the scan, which is {@shape.x} by {@shape.y} by {@shape.z} voxels"
  }
}

// Decodes a box of voxels, given its lowest corner. `fetch` is as for `Index.read`, and is asked
// only for the bricks that the box touches.
pub fn Index.region<E>(
  self,
  corner: Point,
  shape: Shape,
  fetch: fn(Size, Size) -> List<u8>? fails E,
) -> List<u16> fails Damaged | OutsideScan | E {
  claim if succeeds { result.size == shape.volume() }

  stack = @stack(corner, shape)
  var voxels = stacks.blank_voxels(stack)
  for batch in batches(stack, proof_only(@padded)) {
    fetched = @fetch_strips(batch.stack, fetch)
    stacks.decode(batch.stack, fetched.bricks(), @quantizer, edit voxels[batch.start..batch.end])
  }

  voxels
}

// The same, for a file that's all in memory, whose bodies needn't be copied.
pub fn region_in_memory(index: Index, corner: Point, shape: Shape, file: [u8]) -> List<u16>
    fails Damaged | OutsideScan {
  proved require is_within(index, file.size)
  claim never panics
  claim (fails OutsideScan) == not is_inside(corner, shape, index.shape)
  claim if succeeds { gives_box(index, file, corner, shape, result) }

  spec scan = scan_in(index, file)
  stack = index.stack(corner, shape)
  var voxels = stacks.blank_voxels(stack)
  all_batches = batches(stack, proof_only(index.padded))
  for n, batch in all_batches {
    spec done = if n == 0 { 0 } else { all_batches[n - 1].end }

    invariant voxels.size == stack.volume()
      and every at in 0..done { is_voxel(voxels[at], at, stack, scan) }

    index.decode_in_memory(batch.stack, file, edit voxels[batch.start..batch.end])
    proof batch_is_in_place(batch, stack, voxels[batch.start..batch.end], scan)
  }

  proof stack_is_box(stack, index.with_padding(corner), shape, voxels, scan)

  voxels
}

fn Index.decode_in_memory(self, stack: Stack, file: [u8], edit output: [u16]) fails Damaged {
  proved require @end() <= file.size and stack.is_inside(@padded) and output.size == stack.volume()
  claim never panics
  claim if succeeds {
    every at, decoded in output { is_voxel(decoded, at, stack, scan_in(self, file)) }
  }

  gathered = @gather_strips(stack, file)
  bricks = @checked_bricks(gathered, file, proof_only(stack))
  stacks.decode(stack, bricks, @quantizer, edit output)
  prove every at, decoded in output { is_voxel(decoded, at, stack, scan_in(self, file)) } by {
    strips_give_voxel(self, gathered.strips, bricks, stack, at, decoded, file)
  }
}

pub spec fn is_inside(corner: Point, shape: Shape, scan: Shape) -> Bool {
  0 <= corner.x <= scan.x - shape.x
    and 0 <= corner.y <= scan.y - shape.y
    and 0 <= corner.z <= scan.z - shape.z
}

spec fn stack_of(corner: Point, shape: Shape) -> Stack {
  require 0 <= corner.x < 1 << 32, 0 <= corner.y < 1 << 32, 0 <= corner.z < 1 << 32

  Stack.of(
    Extent { from: corner.x, to: corner.x + shape.x },
    Extent { from: corner.y, to: corner.y + shape.y },
    Extent { from: corner.z, to: corner.z + shape.z },
  )
}

// Returns where a box is in the padded shape.
fn Index.stack(self, corner: Point, shape: Shape) -> Stack fails OutsideScan {
  claim never panics
  claim succeeds == is_inside(corner, shape, @shape)
  claim if succeeds {
    result.is_inside(@padded)
      and result.volume() == shape.volume()
      and result == stack_of(@with_padding(corner), shape)
  }

  outside = OutsideScan { shape: @shape }
  x = Extent.inside(@shape.x, corner.x, shape.x) else fail outside
  y = Extent.inside(@shape.y, corner.y, shape.y) else fail outside
  z = Extent.inside(@shape.z, corner.z, shape.z) else fail outside
  proof space.volumes_rise(shape, @padded)
  Stack.of(x.moved(@padding.x), y.moved(@padding.y), z.moved(@padding.z))
}

// A large box is fetched about this many bricks at a time, so that its bodies take little memory.
const bricks_per_batch = 1 << 15

// A few of a stack's sheets, and where their voxels are among the stack's.
data Batch { stack: Stack, start: Size, end: Size }

spec fn Batch.is_in(self, whole: Stack, scan: Shape) -> Bool {
  area = whole.columns.size() * whole.rows.size()
  @stack == Stack { ..whole, slices: @stack.slices }
    and @stack.is_inside(scan)
    and @start == (@stack.slices.from - whole.slices.from) * area
    and @end == (@stack.slices.to - whole.slices.from) * area
    and @end - @start == @stack.volume()
    and @start <= @end <= whole.volume()
}

fn batches(stack: Stack, scan: ProofOnly<Shape>) -> List<Batch> {
  proved require stack.is_inside(scan)
  claim never panics
  claim every batch in result { batch.is_in(stack, scan) }
  claim result.size >= 1 and result[0].start == 0 and result[result.size - 1].end == stack.volume()
  claim every n in 1..result.size { result[n - 1].end == result[n].start }

  in_sheet = stack.columns.brick_count() * stack.rows.brick_count()
  stack.slices.split(bricks_per_batch.ceil_div(in_sheet))
    .map(slices => Batch.of(stack, slices, scan))
}

inline fn Batch.of(whole: Stack, slices: Extent, scan: ProofOnly<Shape>) -> Batch {
  proved require whole.is_inside(scan)
    and whole.slices.from <= slices.from
    and slices.to <= whole.slices.to
  claim never panics
  claim result.is_in(whole, scan) and result.stack.slices == slices

  spec size = whole.columns.size() * whole.rows.size()
  prove 0
    <= (slices.from - whole.slices.from) * size
    <= (slices.to - whole.slices.from) * size
    <= whole.volume()
  (first, area) = (whole.slices.from, whole.area())
  Batch {
    stack: Stack { ..whole, slices },
    start: (slices.from - first) * area,
    end: (slices.to - first) * area,
  }
}
