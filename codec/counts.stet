// Counts each material's voxels in a box. Rounding never moves a voxel across a threshold, so the
// decoded voxels have the original's counts.

part of index

// Returns how many voxels of a box are in each material, given the box's lowest corner. `fetch` is
// as for `Index.read`, and is asked only for the bricks that the box touches.
pub fn Index.count_materials<E>(
  self,
  corner: Point,
  shape: Shape,
  fetch: fn(Size, Size) -> List<u8>? fails E,
) -> List<Int> fails Damaged | OutsideScan | E {
  @count_layers(@stack(corner, shape).across_z(), fetch, _ => {})
}

// Counts a box while holding just one of its layers of bricks. `visit` is given the strips of each
// layer, once all of them have been checked.
fn Index.count_layers<E>(
  self,
  box: Stack,
  fetch: fn(Size, Size) -> List<u8>? fails E,
  visit: fn([Bricks]) fails E,
) -> List<Int> fails Damaged | E {
  proved require box.is_inside(@padded)

  var counts = List.filled(@quantizer.thresholds.size + 1, 0)
  for n in 0..box.slices.brick_count() {
    layer = box.sheet(n)
    fetched = @fetch_strips(layer, fetch)
    strips = fetched.bricks()
    add_counts(edit counts, count_layer(layer, strips, @quantizer))
    visit(strips)
  }

  counts
}

// A layer's strips are shared out in this many parts, each of which has its own counts.
const counting_parts = 16

// Decoding a strip at a time takes little memory, and its voxels are counted while they're cached.
fn count_layer(layer: Stack, strips: [Bricks], quantizer: Quantizer) -> List<Int> {
  proved require layer.is_valid() and layer.slices.brick_count() == 1
  proved require layer.has_strips(strips, layer.rows.brick_count())

  zeros = List.filled(quantizer.thresholds.size + 1, 0)
  parallel.fold(
    strips.size,
    counting_parts,
    zeros,
    (edit counts, n) => {
      strip = Stack { ..layer, rows: layer.rows.in_brick(n) }
      var voxels = stacks.blank_voxels(strip)
      stacks.decode(strip, strips[n..n + 1], quantizer, edit voxels)
      materials.tally(voxels, quantizer.thresholds, edit counts)
    },
    (edit counts, later) => add_counts(edit counts, later),
  )
}

fn add_counts(edit counts: [Int], more: [Int]) {
  proved require counts.size == more.size

  for material, count in more { counts[material] += count }
}
