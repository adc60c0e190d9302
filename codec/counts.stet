// Counts each material's voxels in a box. Rounding never moves a voxel across a threshold, so the
// decoded voxels have the original's counts.

part of index

// Returns how many voxels of a box are in each material, given the box's lowest corner. `fetch` is
// as for `Index.read`, and is asked only for the bricks that the box touches.
pub fn Index.count_materials<E>(
  self,
  corner: Point,
  shape: Shape,
  fetch: fn(Size, Size) -> List<u8>? fails E,
) -> List<Int> fails Damaged | OutsideScan | E {
  box = @stack(corner, shape).across_z()
  var counts = List.filled(@settings.thresholds.size + 1, 0)
  for n in 0..box.slices.brick_count() {
    layer = box.sheet(n)
    fetched = @fetch_strips(layer, fetch)
    count_layer(layer, fetched.bricks(), @quantizer, edit counts)
  }

  counts
}

// A layer's strips are shared out in at most this many parts. Counts for every strip could take far
// more memory than the layer, if there are many thresholds.
const most_parts = 16

// Adds each of a layer's voxels to the count of its material.
fn count_layer(layer: Stack, strips: [Bricks], quantizer: Quantizer, edit counts: [Int]) {
  proved require is_layer(layer, strips) and counts.size == quantizer.thresholds.size + 1

  in_part = strips.size.ceil_div(most_parts)
  parts = parallel.filled_by(strips.size.ceil_div(in_part), n => {
    count_strips(layer, strips, n * in_part, min((n + 1) * in_part, strips.size), quantizer)
  })

  for part in parts {
    for material, count in part { counts[material] += count }
  }
}

// Whether a stack is in just one sheet, and these can be its strips.
spec fn is_layer(layer: Stack, strips: [Bricks]) -> Bool {
  layer.is_valid()
    and layer.slices.brick_count() == 1
    and layer.has_strips(strips, layer.rows.brick_count())
}

// Decoding a strip at a time takes little memory, and its voxels are counted while they're cached.
fn count_strips(
  layer: Stack,
  strips: [Bricks],
  from: Size,
  to: Size,
  quantizer: Quantizer,
) -> List<Int> {
  proved require is_layer(layer, strips) and from <= to <= strips.size

  var counts = List.filled(quantizer.thresholds.size + 1, 0)
  for n in from..to {
    strip = layer.strip(n)
    var voxels = stacks.blank_voxels(strip)
    stacks.decode(strip, strips[n..n + 1], quantizer, edit voxels)
    materials.tally(voxels, quantizer.thresholds, edit counts)
  }

  counts
}
