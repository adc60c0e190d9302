// Cuts a box out as a scan of its own. The bricks that it touches are copied whole, and only their
// checksums change, so nothing is rounded again.

part of index

// Cuts out a box, given its lowest corner, and passes the new file's bytes to `write`, in order.
// `fetch` is as for `Index.read`, and is asked only for the bricks that the box touches.
pub fn Index.cut<E>(
  self,
  corner: Point,
  shape: Shape,
  fetch: fn(Size, Size) -> List<u8>? fails E,
  write: fn([u8]) fails E,
) fails Damaged | OutsideScan | E {
  box = @stack(corner, shape).across_z()
  origin = Point { x: @origin.x + corner.x, y: @origin.y + corner.y, z: @origin.z + corner.z }
  (entries, bodies_size) = @touched_by(box)
  stamps_size = box.slices.brick_count() * format.stamp_size
  rest_size = bodies_size + stamps_size + format.trailer_size(entries.size, @counts.size)
  header = format.cut_out_header(shape, @settings, origin, rest_size)
  write(header)

  var layer_stamps = List<u32>()
  counts = @count_layers(box, fetch, strips => {
    (bodies, stamp) = copy_layer(strips, layer_stamps.size)
    layer_stamps.push(stamp)
    if not bodies.is_empty() { write(bodies) }
  })

  write(format.trailer(header, layer_stamps, entries, counts))
}

// Returns the entries of the bricks that a box touches, and the total size of their bodies.
fn Index.touched_by(self, box: Stack) -> (List<u8>, Size) {
  proved require box.is_inside(@padded)

  var entries = List<u8>()
  for n in 0..box.slices.brick_count() {
    for strip in @strips(box.sheet(n)) { entries.extend(strip.entries) }
  }

  size = brick.bodies_size(entries)
  (entries, size)
}

// Returns the bodies of some intact strips as the nth layer of a new file, and that layer's stamp.
fn copy_layer(strips: [Bricks], n: Size) -> (List<u8>, u32) {
  var entries = List<u8>(), bodies = List<u8>()
  for strip in strips { entries.extend(strip.entries) }
  bodies.reserve_exact(brick.bodies_size(entries))
  for strip in strips {
    bodies.extend(strip.bodies[..brick.bodies_size(strip.entries)])
  }

  checksums = stamps.seal(entries, n * (entries.size / entry_size), edit bodies)
  stamp = stamps.of_layer([checksums[..]])
  stamps.apply(stamp, entries, edit bodies)
  (bodies, stamp)
}
