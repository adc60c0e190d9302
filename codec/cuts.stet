// Cuts a box out as a scan of its own. The bricks that it touches are copied whole, and only their
// checksums change, so nothing is rounded again.

part of index

// Cuts out a box, given its lowest corner, and passes the new file's bytes to `write`, in order.
// `fetch` is as for `Index.read`, and is asked only for the bricks that the box touches.
pub fn Index.cut<E>(
  self,
  corner: Point,
  shape: Shape,
  fetch: fn(Size, Size) -> List<u8>? fails E,
  write: fn([u8]) fails E,
) fails Damaged | OutsideScan | E {
  box = @stack(corner, shape).across_z()
  var cutter = Cutter(self, corner, shape, box)
  write(cutter.header)
  for n in 0..box.slices.brick_count() {
    layer = box.sheet(n)
    fetched = @fetch_strips(layer, fetch)
    bodies = cutter.add_layer(layer, fetched.bricks(), @quantizer)
    if not bodies.is_empty() { write(bodies) }
  }

  write(cutter.trailer())
}

// The same, for a file that's all in memory.
pub fn cut_in_memory(index: Index, corner: Point, shape: Shape, file: [u8]) -> List<u8>
    fails Damaged | OutsideScan {
  proved require is_within(index, file.size)
  claim (fails OutsideScan) == not is_inside(corner, shape, index.shape)
  claim if succeeds { is_cut_from(result, index, file, corner, shape) }

  box = index.stack(corner, shape).across_z()
  spec touched = Touched { scan: scan_in(index, file), box }
  var cutter = Cutter(index, corner, shape, box), output = copy cutter.header
  spec header = cutter.header
  spec var written: [u8] = []
  for n in 0..box.slices.brick_count() {
    invariant output == header + written and touched.has_layers(cutter.entries, written, n)

    spec earlier = cutter.entries
    bodies = cutter.add_in_memory(index, box, n, file)
    proof layer_follows_on(touched, earlier, written, cutter.entries[earlier.size..], bodies, n)
    spec written = written + bodies
    output.extend(bodies)
  }

  trailer = cutter.trailer()
  proof file_is_cut(index, file, corner, shape, cutter, written, trailer)
  output.extend(trailer)
  output
}

// A cut-out's header, and what its trailer has to say about the layers so far.
type Cutter {
  header: List<u8>,
  counts: List<Int>,
  entries: List<u8> = [],
  layer_stamps: List<u32> = [],
}

// `box` is the stack of that corner and shape.
fn Cutter.new(source: Index, corner: Point, shape: Shape, box: Stack) -> Cutter {
  proved require is_inside(corner, shape, source.shape) and box.is_inside(source.padded)
  claim format.is_cut_out_header(result.header, shape, source.settings, source.in_full_scan(corner))
  claim result.entries.is_empty() and result.counts.size == source.settings.thresholds.size + 1

  counts = List.filled(source.settings.thresholds.size + 1, 0)
  var entries_size: Size = 0, bodies_size = 0
  for n in 0..box.slices.brick_count() {
    for strip in source.strips(box.sheet(n)) {
      entries_size += strip.entries.size
      bodies_size += brick.bodies_size(strip.entries)
    }
  }

  rest_size = bodies_size + format.trailer_size(box.slices.brick_count(), entries_size, counts.size)
  origin = source.in_full_scan(corner)
  Cutter { header: format.cut_out_header(shape, source.settings, origin, rest_size), counts }
}

// Where one of its voxels is in the scan that was first compressed.
inline fn Index.in_full_scan(self, voxel: Point) -> Point {
  require 0 <= voxel.x < @shape.x, 0 <= voxel.y < @shape.y, 0 <= voxel.z < @shape.z

  Point { x: @origin.x + voxel.x, y: @origin.y + voxel.y, z: @origin.z + voxel.z }
}

// Takes the box's next layer, whose strips have to be intact, and returns its bodies.
fn Cutter.add_layer(edit self, layer: Stack, strips: [Bricks], quantizer: Quantizer) -> List<u8> {
  proved require is_layer(layer, strips) and @counts.size == quantizer.thresholds.size + 1
  claim @follows(old self)
  claim is_joined(@entries[(old @entries).size..], result, strips, layer.columns.brick_count())

  count_layer(layer, strips, quantizer, edit @counts)

  (first, width) = (@entries.size / entry_size, layer.columns.brick_count())
  (entries, joined) = join(strips, proof_only(width))
  var bodies = joined
  stamps.seal(entries, first, edit bodies)

  // The source's strips differ from their copies only in checksums, so they give the same digests.
  digests = parallel.filled_by(strips.size, row => {
    stamps.digests_of(strips[row].entries, first + row * width, strips[row].bodies)
  })

  stamp = stamps.of_layer(digests.map(strip => strip[..]))
  stamps.apply(stamp, entries, edit bodies)

  @layer_stamps.push(stamp)
  @entries.extend(entries)
  bodies
}

// Whether it's an earlier Cutter with more layers.
spec fn Cutter.follows(self, earlier: Cutter) -> Bool {
  @header == earlier.header
    and @counts.size == earlier.counts.size
    and earlier.entries.is_prefix_of(@entries)
}

// Adds a box's nth layer from a file that's all in memory.
fn Cutter.add_in_memory(edit self, source: Index, box: Stack, n: Size, file: [u8]) -> List<u8>
    fails Damaged {
  proved require source.end() <= file.size and @counts.size == source.settings.thresholds.size + 1
  proved require box.is_inside(source.padded) and box.axis == :z and n < box.slices.brick_count()
  spec touched = Touched { scan: scan_in(source, file), box }
  claim @follows(old self)
  claim if succeeds { touched.is_layer(@entries[(old @entries).size..], result, n) }

  layer = box.sheet(n)
  gathered = source.gather_strips(layer, file)
  bricks = source.checked_bricks(gathered, file, proof_only(layer))
  bodies = @add_layer(layer, bricks, source.quantizer)
  spec added = @entries[(old @entries).size..]
  proof layer_is_copied(source, touched, n, gathered.strips, bricks, added, bodies)
  bodies
}

inline fn Cutter.trailer(self) -> List<u8> {
  format.trailer(@header, @layer_stamps, @entries, @counts)
}

// Returns the entries and the bodies of some strips, which have `width` bricks each.
fn join(strips: [Bricks], width: ProofOnly<Int>) -> (List<u8>, List<u8>) {
  proved require width >= 1 and every strip in strips { strip.entries.size == width * entry_size }
  claim is_joined(result.0, result.1, strips, width)

  sizes = strips.map(strip => brick.bodies_size(strip.entries))
  var entries = List<u8>(), bodies = List<u8>()
  bodies.reserve_exact(sizes.sum())
  for n, strip in strips {
    // The earlier strips are copied, with nothing between their bodies.
    invariant is_joined(entries, bodies, strips[..n], width)

    own = strip.bodies[..sizes[n]]
    proof strip_follows_on(entries, bodies, strips, width, n, own)
    entries.extend(strip.entries)
    bodies.extend(own)
  }

  (entries, bodies)
}
