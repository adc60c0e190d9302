// Why the bands and layers that a Writer has written make up the start of the scan's bricks.

part of writer

// A scan that's being compressed.
spec data Source { volume: Volume, margin: Int, quantizer: Quantizer }

// The lowest corner of one of a scan's bricks.
spec fn corner_of(number: Int, shape: Shape) -> (Int, Int, Int) {
  row = number / shape.in_row()
  (number % shape.in_row() * 8, row % shape.in_column() * 8, row / shape.in_column() * 8)
}

// Whether a stored brick keeps each voxel of the scan's brick with that number. All the slices that
// are within the margin of it have to be in.
spec fn Source.is_kept(self, stored: Stored, number: Int) -> Bool {
  opaque
  (shape, (left, top, front)) = (@volume.shape, corner_of(number, @volume.shape))
  min(front + 8 + @margin, shape.z) <= @volume.slices.size
    and every z in front..min(front + 8, shape.z) {
      every y in top..min(top + 8, shape.y) {
        every x in left..min(left + 8, shape.x) {
          stored.keeps(x, y, z, @volume, @margin, @quantizer)
        }
      }
    }
}

// Whether some entries and bodies are just those of the scan's bricks from `first` on.
spec fn Source.has_bricks(self, entries: [u8], bodies: [u8], first: Int) -> Bool {
  opaque
  count = entries.size / entry_size
  entries.size % entry_size == 0
    and bodies.size == offset_at(entries, count)
    and every n in 0..count { @is_kept(Stored.at(entries, bodies, n), first + n) }
}

spec fn height_of_bands(shape: Shape) -> Int {
  claim result >= 8 and result % 8 == 0

  (min(max(32, 16_384 / max(shape.x, 128)), shape.y) + 7) / 8 * 8
}

spec fn size_of_parts(shape: Shape) -> Int {
  (2 * (height_of_bands(shape) / 8 * shape.in_row()) + 3) * 32
}

// Whether some bands cover a scan's rows in order.
spec fn are_bands(all_bands: [Band], shape: Shape, margin: Int) -> Bool {
  height = height_of_bands(shape)
  all_bands.size > 0 and all_bands.size * height >= shape.y and every n, band in all_bands {
    band.shape == shape
      and band.margin == margin
      and band.from_y == n * height
      and band.to_y == min((n + 1) * height, shape.y)
  }
}

spec fn has_part(stored: [u16], n: Int, size: Int, picture: Picture, band: Band) -> Bool {
  bands.is_stored(part_of(stored, n, size), picture, band.from_y, band.to_y)
}

spec fn has_moved_on(band: Band, was: Band, volume: Volume, z: Int) -> Bool {
  band.is_like(was)
    and if was.is_ready(volume, z) and z + 8 < was.shape.z { band.remembers(volume, z + 8) }
}

spec fn Writer.volume(self) -> Volume { Volume { shape: @shape, slices: @seen } }

spec fn Writer.source(self) -> Source {
  Source { volume: @volume(), margin: @settings.margin, quantizer: @quantizer }
}

pub spec fn Writer.is_like(self, other: Writer) -> Bool {
  @shape == other.shape
    and @settings == other.settings
    and @voxel_count == other.voxel_count
    and @counts.size == other.counts.size
}

// Whether the ring has each band's part of a slice.
spec fn Writer.holds(self, z: Int) -> Bool {
  opaque
  @stored.get(z % (8 + @settings.margin)) is some(stored) and every n, band in @bands {
    has_part(stored, n, size_of_parts(@shape), @volume().picture(z), band)
  }
}

// Whether the layers before `next_z` are written.
spec fn Writer.has_written(self) -> Bool {
  @next_z % 8 == 0
    and @next_z < @shape.z + 8
    and @added == @seen.size
    and @added <= @shape.z
    and (@next_z < @shape.z or @added == @shape.z)
    and @quantizer.is_for(@settings)
    and @entries.size == @next_z / 8 * @shape.in_column() * @shape.in_row() * entry_size
    and @source().has_bricks(@entries, @written, 0)
    and @stored.size == min(@added, 8 + @settings.margin)
}

// Whether it also has all that the later ones need of the slices so far.
spec fn Writer.is_up_to_date(self) -> Bool {
  @has_written()
    and are_bands(@bands, @shape, @settings.margin)
    and @added <= @next_z + 8 + @settings.margin
    and (every z in @next_z..@added { @holds(z) })
    and every band in @bands { @next_z >= @shape.z or band.remembers(@volume(), @next_z) }
}

// What's true between calls: no layer that could be written is still waiting.
spec fn Writer.is_sound(self) -> Bool {
  opaque
  (if @added == 0 { @has_written() and @next_z == 0 } else { @is_up_to_date() })
    and (@added < min(@next_z + 8 + @settings.margin, @shape.z)
      or (@next_z >= @shape.z and @added == @shape.z))
}

// A later slice can't bring a boundary any nearer to a brick that's written.
proof fn brick_stays_kept(source: Source, grown: Source, stored: Stored, number: Int) {
  spec (volume, margin, thresholds) = (source.volume, source.margin, source.quantizer.thresholds)

  require grown == Source { ..source, volume: grown.volume },
    grown.volume.shape == volume.shape,
    volume.slices.is_prefix_of(grown.volume.slices)
  require margin >= 0, source.is_kept(stored, number)

  claim grown.is_kept(stored, number)

  (shape, (left, top, front)) = (volume.shape, corner_of(number, volume.shape))
  prove every z in 0..volume.slices.size { grown.volume.picture(z) == volume.picture(z) }
  prove every z in front..min(front + 8, shape.z) {
    every y in top..min(top + 8, shape.y) {
      every x in left..min(left + 8, shape.x) {
        stored.keeps(x, y, z, grown.volume, margin, source.quantizer)
      }
    }
  } by {
    prove stored.keeps(x, y, z, volume, margin, source.quantizer) and 0 <= z < volume.slices.size
    prove if volume.is_far_from_boundary(x, y, z, margin, thresholds) {
      grown.volume.is_far_from_boundary(x, y, z, margin, thresholds)
    }
  }
}

proof fn slice_is_taken_in(writer: Writer, was: Writer, slice: [u16]) {
  spec (depth, z) = (8 + was.settings.margin, was.added)
  spec picture = Picture { shape: was.shape, voxels: slice }

  require was.is_up_to_date(),
    z < min(was.next_z + depth, was.shape.z),
    writer.is_like(was),
    writer.quantizer == was.quantizer
  require writer.added == z + 1,
    writer.seen == was.seen + [slice],
    writer.next_z == was.next_z,
    writer.entries == was.entries,
    writer.written == was.written
  require writer.stored.size == min(z + 1, depth),
    every i, stored in was.stored { i == z % depth or writer.stored[i] == stored }
  require writer.bands.size == was.bands.size,
    every n, band in writer.bands {
      band.is_like(was.bands[n])
        and (was.next_z >= was.shape.z or band.remembers(writer.volume(), was.next_z))
        and has_part(writer.stored[z % depth], n, size_of_parts(was.shape), picture, was.bands[n])
    }

  claim writer.is_up_to_date()

  prove every n in 0..was.entries.size / entry_size {
    writer.source().is_kept(Stored.at(was.entries, was.written, n), n)
  } by {
    brick_stays_kept(was.source(), writer.source(), Stored.at(was.entries, was.written, n), n)
  }

  prove writer.volume().picture(z) == picture and writer.holds(z)
  prove every earlier in was.next_z..z { writer.holds(earlier) } by {
    bands.places_in_ring_differ(earlier, z, depth)
  }
}

proof fn layer_is_stored(writer: Writer, n: Int, layer: Layer) {
  spec (z, depth) = (writer.next_z, 8 + writer.settings.margin)

  require writer.is_up_to_date(),
    writer.added == min(z + depth, writer.shape.z),
    0 <= n < writer.bands.size,
    layer.z == z
  require every i, slice in layer.slices {
    z + i >= writer.shape.z
      or slice
        == part_of(writer.stored.get((z + i) % depth) else [], n, size_of_parts(writer.shape))
  }

  claim writer.bands[n].is_layer(layer, writer.volume())

  prove every i in 0..8 { z + i >= writer.shape.z or writer.holds(z + i) }
}

// One layer, with each band's part of it and its plan.
spec data Work {
  bands: [Band],
  layers: [Layer],
  planned: [Plan],
  volume: Volume,
  margin: Int,
  quantizer: Quantizer,
  z: Int,
}

spec fn Work.source(self) -> Source {
  Source { volume: @volume, margin: @margin, quantizer: @quantizer }
}

spec fn Work.is_planned(self) -> Bool {
  are_bands(@bands, @volume.shape, @margin)
    and @layers.size == @bands.size
    and @planned.size == @bands.size
    and every n, band in @bands {
      @layers[n].z == @z
        and band.is_ready(@volume, @z)
        and band.is_layer(@layers[n], @volume)
        and @planned[n].is_right(band.bricks(), band, @layers[n], @volume, @quantizer)
    }
}

// The number of a band's first brick, and where its bodies start among the layer's.
spec fn Work.first_brick(self, n: Int) -> Int {
  shape = @volume.shape
  (@z / 8 * shape.in_column() + min(n * height_of_bands(shape) / 8, shape.in_column()))
    * shape.in_row()
}

spec fn Work.offset(self, n: Int) -> Int {
  decreases n
  claim result >= 0

  if 0 < n <= @planned.size { @offset(n - 1) + @planned[n - 1].size } else { 0 }
}

spec fn entries_of(planned: [Plan], count: Int) -> [u8] {
  decreases count

  if 0 < count <= planned.size {
    entries_of(planned, count - 1) + planned[count - 1].entries
  } else {
    []
  }
}

spec fn Work.has_band(self, n: Int, bodies: [u8]) -> Bool {
  opaque
  @planned.get(n) is some(plan) and @source().has_bricks(plan.entries, bodies, @first_brick(n))
}

spec fn Work.is_packed(self, n: Int, bodies: [u8]) -> Bool {
  (start, end) = (@offset(n), @offset(n + 1))
  start <= end <= bodies.size and @has_band(n, bodies[start..end])
}

proof fn parts_are_in_order(work: Work) {
  claim every end in 0..work.planned.size + 1 {
    every n in 0..end { work.offset(n) <= work.offset(n + 1) <= work.offset(end) }
  }
}

proof fn brick_has_corner(work: Work, n: Int, number: Int) {
  spec (shape, band) = (work.volume.shape, work.bands[n])

  require 0 <= n < work.bands.size, work.is_planned(), 0 <= number < band.bricks()

  claim corner_of(work.first_brick(n) + number, shape) == band.corner(number, 0, work.z)

  (in_row, in_column, row) =
    (shape.in_row(), shape.in_column(), band.from_y / 8 + number / shape.in_row())
  prove 0 <= number / in_row < (band.to_y - band.from_y + 7) / 8
  all = work.first_brick(n) + number
  prove all / in_row == work.z / 8 * in_column + row and all % in_row == number % in_row
  prove all / in_row / in_column == work.z / 8 and all / in_row % in_column == row
}

proof fn packed_brick_is_kept(work: Work, n: Int, number: Int, stored: Stored) {
  spec (band, layer, volume, quantizer) =
    (work.bands[n], work.layers[n], work.volume, work.quantizer)

  require 0 <= n < work.bands.size, work.is_planned(), 0 <= number < band.bricks()
  require packing.is_stored(stored, band.site(layer, number), quantizer),
    plans.is_fine_where_near(stored.layout, number, band, layer, volume, quantizer)

  claim work.source().is_kept(stored, work.first_brick(n) + number)

  brick_has_corner(work, n, number)
  (shape, (left, top, front)) = (volume.shape, band.corner(number, 0, work.z))
  prove band.shape == shape
    and band.margin == work.margin
    and layer.z == work.z
    and band.is_ready(volume, work.z)
    and band.is_layer(layer, volume)
  prove left % 8 == 0 and top % 8 == 0 and front % 8 == 0 and left >= 0 and top >= 0
  prove every z in front..min(front + 8, shape.z) {
    every y in top..min(top + 8, shape.y) {
      every x in left..min(left + 8, shape.x) {
        stored.keeps(x, y, z, volume, work.margin, quantizer)
      }
    }
  } by {
    (block, k) = (brick.block_at(x, y, z), brick.place_in_block(x, y, z))
    prove 0 <= block < 8 and 0 <= k < 64
    prove block % 2 * 4 + k % 4 == x % 8
      and block / 2 % 2 * 4 + k / 4 % 4 == y % 8
      and block / 4 * 4 + k / 16 == z % 8
    prove band.voxel(number, block, k, work.z) == (x, y, z)
    bands.site_has_voxel(band, layer, volume, number, block, k)
  }
}

proof fn packed_band_is_kept(work: Work, n: Int, bodies: [u8]) {
  spec (band, layer, plan) = (work.bands[n], work.layers[n], work.planned[n])

  require 0 <= n < work.bands.size, work.is_planned(), bodies.size == plan.size
  require packing.are_stored(bodies, band.bricks(), band, layer, plan, work.quantizer)

  claim work.has_band(n, bodies)

  prove every number in 0..band.bricks() {
    work.source().is_kept(Stored.at(plan.entries, bodies, number), work.first_brick(n) + number)
  } by {
    packed_brick_is_kept(work, n, number, Stored.at(plan.entries, bodies, number))
  }
}

proof fn bricks_join(
  source: Source,
  entries: [u8],
  bodies: [u8],
  more_entries: [u8],
  more_bodies: [u8],
) {
  spec (count, more) = (entries.size / entry_size, more_entries.size / entry_size)
  spec (all_entries, all_bodies) = (entries + more_entries, bodies + more_bodies)

  require source.has_bricks(entries, bodies, 0), source.has_bricks(more_entries, more_bodies, count)

  claim source.has_bricks(all_entries, all_bodies, 0)

  brick.bricks_follow_on(entries, bodies, more_entries, more_bodies)
  prove every n in 0..count + more { source.is_kept(Stored.at(all_entries, all_bodies, n), n) }
}

proof fn bands_follow_on(work: Work, n: Int) {
  require work.is_planned(), 0 <= n < work.bands.size
  claim work.first_brick(n + 1) == work.first_brick(n) + work.bands[n].bricks()
  claim work.planned[n].entries.size == work.bands[n].bricks() * entry_size

  (band, shape, height) = (work.bands[n], work.volume.shape, height_of_bands(work.volume.shape))
  prove min((n + 1) * height / 8, shape.in_column())
    == min(n * height / 8, shape.in_column()) + (band.to_y - band.from_y + 7) / 8
}

proof fn layer_is_written(work: Work, entries: [u8], written: [u8], bodies: [u8], count: Int) {
  require work.is_planned(),
    0 <= count <= work.bands.size,
    every n in 0..work.bands.size { work.is_packed(n, bodies) }
  require entries.size == work.first_brick(0) * entry_size,
    work.source().has_bricks(entries, written, 0)

  spec all = entries + entries_of(work.planned, count)
  claim work.offset(count) <= bodies.size and all.size == work.first_brick(count) * entry_size
  claim work.source().has_bricks(all, written + bodies[..work.offset(count)], 0)

  decreases count

  if count > 0 {
    layer_is_written(work, entries, written, bodies, count - 1)
    bands_follow_on(work, count - 1)
    (start, end) = (work.offset(count - 1), work.offset(count))
    (earlier, own) =
      (entries + entries_of(work.planned, count - 1), work.planned[count - 1].entries)
    bricks_join(work.source(), earlier, written + bodies[..start], own, bodies[start..end])
  }
}

proof fn next_layer_is_due(writer: Writer, was: Writer) {
  spec (shape, z) = (was.shape, was.next_z)

  require was.is_up_to_date(), z < was.added, was.added == min(z + 8 + was.settings.margin, shape.z)
  require writer.is_like(was),
    writer.quantizer == was.quantizer,
    writer.next_z == z + 8,
    writer.added == was.added,
    writer.seen == was.seen,
    writer.stored == was.stored
  require writer.entries.size == (z / 8 + 1) * shape.in_column() * shape.in_row() * entry_size,
    writer.source().has_bricks(writer.entries, writer.written, 0)
  require writer.bands.size == was.bands.size,
    every n, band in writer.bands { has_moved_on(band, was.bands[n], was.volume(), z) }

  claim writer.is_up_to_date()

  prove every slice in z + 8..was.added { writer.holds(slice) } by { prove was.holds(slice) }
}
