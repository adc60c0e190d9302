// Why the header, the bodies and the trailer make a file that keeps every voxel.

part of writer

// Whether it's sound, and its slices are the voxels that it has taken.
pub spec fn Writer.is_in_step(self) -> Bool {
  opaque
  area = @shape.x * @shape.y
  @is_sound()
    and @counts.size == @settings.thresholds.size + 1
    and @settings.fine_tolerance <= @settings.coarse_tolerance
    and @taken.size == @seen.size * area
    and every z, slice in @seen { slice == part_of(@taken, z, area) }
}

pub spec fn Writer.has_trailer(self, trailer: [u8]) -> Bool {
  start = format.stamp_size * @layer_stamps.size
  trailer.size == start + @entries.size + 8 * @counts.size + 4
    and trailer[start..start + @entries.size] == @entries
}

// So what's left of the scan is whole slices too.
pub proof fn whole_slices_are_taken(writer: Writer) {
  spec left = writer.shape.volume() - writer.taken.size

  require writer.is_in_step()

  claim left <= 0 or left >= writer.shape.x * writer.shape.y
}

proof fn stays_in_step(writer: Writer, was: Writer, slice: [u16]) {
  spec area = was.shape.x * was.shape.y

  require was.is_in_step(), writer.is_sound(), writer.is_like(was), slice.size == area
  require writer.seen == was.seen + [slice], writer.taken == was.taken + slice

  claim writer.is_in_step()
}

proof fn voxel_is_in_its_brick(shape: Shape, x: Int, y: Int, z: Int) {
  require 0 <= x < shape.x, 0 <= y < shape.y, 0 <= z < shape.z

  spec row = z / 8 * shape.in_column() + y / 8
  spec number = row * shape.in_row() + x / 8
  claim 0 <= number < shape.bricks()
    and corner_of(number, shape) == (x / 8 * 8, y / 8 * 8, z / 8 * 8)
}

proof fn scan_is_kept(writer: Writer, scan: StoredScan) {
  spec (shape, source) = (writer.shape, writer.source())

  require source.has_bricks(writer.entries, writer.written, 0),
    writer.entries.size == shape.bricks() * entry_size
  require writer.quantizer.is_for(writer.settings), scan.quantizer.is_for(writer.settings)
  require scan.shape == shape,
    scan.entries == writer.entries,
    writer.written.is_prefix_of(scan.bodies)

  claim scan.keeps(source.volume, source.margin)

  prove every z in 0..shape.z {
    every y in 0..shape.y {
      every x in 0..shape.x {
        scan.brick(x, y, z).keeps(x, y, z, source.volume, source.margin, scan.quantizer)
      }
    }
  } by {
    number = (z / 8 * shape.in_column() + y / 8) * shape.in_row() + x / 8
    voxel_is_in_its_brick(shape, x, y, z)
    brick.brick_stays(writer.entries, writer.written, scan.entries, scan.bodies, number)
    stored = Stored.at(writer.entries, writer.written, number)
    prove source.is_kept(stored, number)
    prove stored.keeps(x, y, z, source.volume, source.margin, source.quantizer)
  }
}

proof fn all_is_written(writer: Writer) {
  spec shape = writer.shape

  require writer.is_in_step(), writer.taken.size == shape.volume()

  claim writer.source().has_bricks(writer.entries, writer.written, 0)
    and writer.entries.size == shape.bricks() * entry_size
  claim writer.volume() == Volume.of(shape, writer.taken)
    and writer.quantizer.is_for(writer.settings)

  prove writer.is_sound() and writer.seen.size == shape.z
}

pub proof fn file_is_compressed(writer: Writer, header: [u8], trailer: [u8]) {
  spec (shape, settings, file) = (writer.shape, writer.settings, header + writer.written + trailer)

  require writer.is_in_step(),
    writer.taken.size == shape.volume(),
    format.is_uncut_header(header, shape, settings),
    writer.has_trailer(trailer)

  claim is_compressed(file, shape, writer.taken, settings)

  all_is_written(writer)
  format.uncut_header_stays(header, file, shape, settings)
  prove every quantizer: Quantizer {
    if quantizer.is_for(settings) {
      format.scan_in(file, shape, quantizer).keeps(writer.volume(), settings.margin)
    }
  } by {
    scan = format.scan_in(file, shape, quantizer)
    scan_is_kept(writer, scan)
  }
}
