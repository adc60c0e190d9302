// Why each voxel of a cut-out is in a copy of its own brick, at the same place.

part of index

// Whether some entries and bodies are those of some strips of `width` bricks, one after another.
spec fn is_joined(entries: [u8], bodies: [u8], strips: [Bricks], width: Int) -> Bool {
  opaque
  width >= 1
    and brick.are_whole(entries, bodies)
    and entries.size == strips.size * width * entry_size
    and every k in 0..strips.size * width {
      strips.get(k / width) is some(strip)
        and Stored.at(entries, bodies, k) == Stored.at(strip.entries, strip.bodies, k % width)
    }
}

proof fn strip_follows_on(
  entries: [u8],
  bodies: [u8],
  strips: [Bricks],
  width: Int,
  n: Int,
  own: [u8],
) {
  require 0 <= n < strips.size, is_joined(entries, bodies, strips[..n], width)

  spec strip = strips[n]

  require strip.entries.size == width * entry_size,
    own.is_prefix_of(strip.bodies),
    brick.are_whole(strip.entries, own)

  claim is_joined(entries + strip.entries, bodies + own, strips[..n + 1], width)

  brick.bricks_follow_on(entries, bodies, strip.entries, own)
  prove every k in 0..(n + 1) * width {
    strips[..n + 1].get(k / width) is some(found)
      and Stored.at(entries + strip.entries, bodies + own, k)
        == Stored.at(found.entries, found.bodies, k % width)
  } by {
    if k >= n * width {
      brick.brick_stays(strip.entries, own, strip.entries, strip.bodies, k % width)
    }
  }
}

// The bricks of a scan that a box touches. The box is across z.
spec data Touched { scan: StoredScan, box: Stack }

spec fn Touched.in_layer(self) -> Int { @box.rows.brick_count() * @box.columns.brick_count() }

// The brick that has the given number in the cut-out.
spec fn Touched.brick(self, number: Int) -> Stored {
  opaque
  (width, height) = (max(@box.columns.brick_count(), 1), max(@box.rows.brick_count(), 1))
  @at(number % width, number / width % height, number / width / height)
}

// The same, given its place in the cut-out's bricks.
spec fn Touched.at(self, column: Int, row: Int, layer: Int) -> Stored {
  (x, y, z) = (@box.columns.first_brick(), @box.rows.first_brick(), @box.slices.first_brick())
  Stored.at(@scan.entries, @scan.bodies, number_in(@scan.shape, :z, x + column, y + row, z + layer))
}

proof fn number_gives_place(touched: Touched, column: Int, row: Int, layer: Int) {
  spec (width, height) = (touched.box.columns.brick_count(), touched.box.rows.brick_count())

  require 0 <= column < width, 0 <= row < height, 0 <= layer

  spec number = (layer * height + row) * width + column
  claim touched.brick(number) == touched.at(column, row, layer)

  prove (layer * height + row) % height == row and (layer * height + row) / height == layer
}

// Whether some entries and bodies are exactly `count` of them, from `first` on.
spec fn Touched.are_copied(self, entries: [u8], bodies: [u8], first: Int, count: Int) -> Bool {
  brick.are_whole(entries, bodies)
    and entries.size == count * entry_size
    and every k in 0..count { Stored.at(entries, bodies, k) == @brick(first + k) }
}

spec fn Touched.is_layer(self, entries: [u8], bodies: [u8], n: Int) -> Bool {
  opaque
  @are_copied(entries, bodies, n * @in_layer(), @in_layer())
}

spec fn Touched.has_layers(self, entries: [u8], bodies: [u8], count: Int) -> Bool {
  opaque
  @are_copied(entries, bodies, 0, count * @in_layer())
}

proof fn strip_has_brick(
  index: Index,
  touched: Touched,
  strip: Strip,
  bricks: Bricks,
  column: Int,
  row: Int,
  n: Size,
) {
  spec box = touched.box

  require box.axis == :z, touched.scan.shape == index.padded
  require 0 <= column < box.columns.brick_count(),
    0 <= row < box.rows.brick_count(),
    n < box.slices.brick_count()
  require index.is_nth_strip(strip, box.sheet(n), row), has_bricks(bricks, strip, touched.scan)

  claim Stored.at(bricks.entries, bricks.bodies, column) == touched.at(column, row, n)

  (x, y, z) = (box.columns.first_brick(), box.rows.first_brick(), box.slices.first_brick())
  (layer, height) = (box.sheet(n), box.rows.brick_count())
  prove row % height == row and row / height == 0
  prove layer.slices.first_brick() == z + n
  prove first_number(index.padded, layer, row) == number_in(index.padded, :z, x, y + row, z + n)
}

proof fn layer_is_copied(
  index: Index,
  touched: Touched,
  n: Size,
  strips: [Strip],
  bricks: [Bricks],
  entries: [u8],
  bodies: [u8],
) {
  spec (box, width) = (touched.box, touched.box.columns.brick_count())

  require box.axis == :z, n < box.slices.brick_count(), touched.scan.shape == index.padded
  require index.are_strips(strips, box.sheet(n)), bricks.size == strips.size
  require every row, strip in strips { has_bricks(bricks[row], strip, touched.scan) }
  require is_joined(entries, bodies, bricks, width)

  claim touched.is_layer(entries, bodies, n)

  (layer, height) = (box.sheet(n), box.rows.brick_count())
  prove layer.slices.brick_count() == 1
    and layer.slices.first_brick() == box.slices.first_brick() + n
  prove strips.size == height
  prove every k in 0..touched.in_layer() {
    Stored.at(entries, bodies, k) == touched.brick(n * touched.in_layer() + k)
  } by {
    (row, column) = (k / width, k % width)
    prove Stored.at(entries, bodies, k)
      == Stored.at(bricks[row].entries, bricks[row].bodies, column)
    strip_has_brick(index, touched, strips[row], bricks[row], column, row, n)
    number_gives_place(touched, column, row, n)
  }
}

proof fn layer_follows_on(
  touched: Touched,
  entries: [u8],
  bodies: [u8],
  more_entries: [u8],
  more_bodies: [u8],
  n: Int,
) {
  require touched.has_layers(entries, bodies, n), touched.is_layer(more_entries, more_bodies, n)
  claim touched.has_layers(entries + more_entries, bodies + more_bodies, n + 1)

  brick.bricks_follow_on(entries, bodies, more_entries, more_bodies)
}

// Whether any Index that's read from a cut-out is of this box of the source.
pub spec fn is_cut_from(
  cut_out: [u8],
  source: Index,
  file: [u8],
  corner: Point,
  shape: Shape,
) -> Bool {
  opaque
  is_inside(corner, shape, source.shape) and every index: Index {
    if is_index_of(index, cut_out) {
      index.shape == shape
        and index.settings == source.settings
        and index.origin == source.in_full_scan(corner)
        and index.shares_bricks(cut_out, scan_in(source, file), source.with_padding(corner))
    }
  }
}

// Whether each of its voxels has the same brick as the matching voxel of a box in another scan.
spec fn Index.shares_bricks(self, file: [u8], other: StoredScan, corner: Point) -> Bool {
  opaque
  every z in 0..@shape.z {
    every y in 0..@shape.y {
      every x in 0..@shape.x {
        @brick(file, x, y, z) == other.brick(corner.x + x, corner.y + y, corner.z + z)
      }
    }
  }
}

// The brick that holds one of its voxels.
spec fn Index.brick(self, file: [u8], x: Int, y: Int, z: Int) -> Stored {
  opaque
  scan_in(self, file).brick(@padding.x + x, @padding.y + y, @padding.z + z)
}

spec fn Index.touched(self, file: [u8], corner: Point, shape: Shape) -> Touched {
  require is_inside(corner, shape, @shape)

  Touched { scan: scan_in(self, file), box: stack_of(@with_padding(corner), shape).across_z() }
}

// Whether its box has that corner and that shape.
spec fn Touched.is_at(self, corner: Point, shape: Shape) -> Bool {
  @box.columns.from == corner.x
    and @box.columns.to == corner.x + shape.x
    and @box.rows.from == corner.y
    and @box.rows.to == corner.y + shape.y
    and @box.slices.from == corner.z
    and @box.slices.to == corner.z + shape.z
}

// A cut-out's padded shape has as many bricks as its box touches, along each axis.
proof fn padding_fills_bricks(index: Index, touched: Touched, corner: Point) {
  spec (box, padded, padding) = (touched.box, index.padded, index.padding)

  require touched.is_at(corner, index.shape)
  require padding.x == corner.x % 8, padding.y == corner.y % 8, padding.z == corner.z % 8

  claim padded.in_row() == box.columns.brick_count()
    and padded.in_column() == box.rows.brick_count()
    and padded.layers() == box.slices.brick_count()
  claim padded.bricks() == box.slices.brick_count() * touched.in_layer()
}

proof fn copies_are_shared(
  index: Index,
  cut_out: [u8],
  touched: Touched,
  corner: Point,
  bodies: [u8],
) {
  require touched.is_at(corner, index.shape), bodies.is_prefix_of(scan_in(index, cut_out).bodies)
  require index.padding.x == corner.x % 8,
    index.padding.y == corner.y % 8,
    index.padding.z == corner.z % 8
  require touched.has_layers(index.entries, bodies, touched.box.slices.brick_count())

  claim index.shares_bricks(cut_out, touched.scan, corner)

  (box, padded, scan) = (touched.box, index.padded, scan_in(index, cut_out))
  prove touched.are_copied(index.entries, bodies, 0, padded.bricks())
  prove every z in 0..index.shape.z {
    every y in 0..index.shape.y {
      every x in 0..index.shape.x {
        index.brick(cut_out, x, y, z)
          == touched.scan.brick(corner.x + x, corner.y + y, corner.z + z)
      }
    }
  } by {
    (column, row, layer) =
      ((index.padding.x + x) / 8, (index.padding.y + y) / 8, (index.padding.z + z) / 8)
    number = number_in(padded, :z, column, row, layer)
    number_is_inside(padded, column, row, layer)
    number_gives_place(touched, column, row, layer)
    brick.brick_stays(index.entries, bodies, scan.entries, scan.bodies, number)
    prove index.brick(cut_out, x, y, z) == touched.brick(number)
    prove (corner.x + x) / 8 == box.columns.first_brick() + column
      and (corner.y + y) / 8 == box.rows.first_brick() + row
      and (corner.z + z) / 8 == box.slices.first_brick() + layer
  }
}

proof fn file_is_cut(
  source: Index,
  file: [u8],
  corner: Point,
  shape: Shape,
  cutter: Cutter,
  bodies: [u8],
  trailer: [u8],
) {
  require is_inside(corner, shape, source.shape)

  spec (touched, origin) = (source.touched(file, corner, shape), source.in_full_scan(corner))
  spec (entries, start) = (cutter.entries, format.stamp_size * cutter.layer_stamps.size)

  require format.is_cut_out_header(cutter.header, shape, source.settings, origin)
  require touched.has_layers(entries, bodies, touched.box.slices.brick_count())
  require trailer.size == start + entries.size + 8 * (source.settings.thresholds.size + 1) + 4,
    trailer[start..start + entries.size] == entries

  spec cut_out = cutter.header + bodies + trailer
  claim is_cut_from(cut_out, source, file, corner, shape)

  prove touched.is_at(source.with_padding(corner), shape)
  format.description_stays(cutter.header, cut_out, shape, source.settings)
  prove format.is_cut_out(cut_out) and format.has_origin(cut_out, source.settings, origin)
  prove every index: Index {
    if is_index_of(index, cut_out) {
      index.shape == shape
        and index.settings == source.settings
        and index.origin == origin
        and index.shares_bricks(cut_out, touched.scan, source.with_padding(corner))
    }
  } by {
    format.description_is_unique(cut_out, shape, source.settings, index.shape, index.settings)
    prove index.origin == origin
    padding_fills_bricks(index, touched, source.with_padding(corner))
    copies_are_shared(index, cut_out, touched, source.with_padding(corner), bodies)
  }
}

// Whether it's a full scan, or has that scan's bricks at its origin.
pub spec fn is_view_of(index: Index, file: [u8], full: StoredScan) -> Bool {
  is_inside(index.origin, index.shape, full.shape)
    and full.quantizer.is_for(index.settings)
    and index.shares_bricks(file, full, index.origin)
}

// The same for any Index that's read from a file.
pub spec fn opens_as_view_of(file: [u8], full: StoredScan) -> Bool {
  opaque
  every index: Index {
    if is_index_of(index, file) { is_view_of(index, file, full) }
  }
}

pub proof fn uncut_scan_is_view(first: Index, file: [u8]) {
  require is_index_of(first, file), not format.is_cut_out(file)
  claim opens_as_view_of(file, scan_in(first, file))

  prove every index: Index {
    if is_index_of(index, file) { is_view_of(index, file, scan_in(first, file)) }
  } by {
    format.description_is_unique(file, first.shape, first.settings, index.shape, index.settings)
    prove index.padded == first.padded
      and index.entries == first.entries
      and scan_in(index, file).bodies == scan_in(first, file).bodies
  }
}

pub proof fn cut_out_is_view(
  cut_out: [u8],
  source: Index,
  file: [u8],
  corner: Point,
  shape: Shape,
  full: StoredScan,
) {
  require is_view_of(source, file, full), is_cut_from(cut_out, source, file, corner, shape)
  claim opens_as_view_of(cut_out, full)

  prove is_inside(corner, shape, source.shape)
  prove every index: Index {
    if is_index_of(index, cut_out) { is_view_of(index, cut_out, full) }
  } by {
    origin = index.origin
    prove index.shares_bricks(cut_out, scan_in(source, file), source.with_padding(corner))
    prove every z in 0..shape.z {
      every y in 0..shape.y {
        every x in 0..shape.x {
          index.brick(cut_out, x, y, z) == full.brick(origin.x + x, origin.y + y, origin.z + z)
        }
      }
    } by {
      prove index.brick(cut_out, x, y, z)
        == source.brick(file, corner.x + x, corner.y + y, corner.z + z)
    }
  }
}

// So what's decoded from a view is what the full scan gives there.
pub proof fn view_gives_box(
  index: Index,
  file: [u8],
  full: StoredScan,
  corner: Point,
  shape: Shape,
  voxels: [u16],
) {
  spec (origin, padding) = (index.origin, index.padding)

  require is_view_of(index, file, full), gives_box(index, file, corner, shape, voxels)

  spec start = Point { x: origin.x + corner.x, y: origin.y + corner.y, z: origin.z + corner.z }
  claim full.gives_box(start, shape, voxels)

  prove every z in 0..shape.z {
    every y in 0..shape.y {
      every x in 0..shape.x {
        voxels.get(shape.place(x, y, z)) is some(decoded)
          and full.gives(start.x + x, start.y + y, start.z + z, decoded)
      }
    }
  } by {
    (a, b, c) = (corner.x + x, corner.y + y, corner.z + z)
    (decoded, stored) = (voxels[shape.place(x, y, z)], index.brick(file, a, b, c))
    (i, j, k) = ((origin.x + a) % 8, (origin.y + b) % 8, (origin.z + c) % 8)
    prove scan_in(index, file).gives(padding.x + a, padding.y + b, padding.z + c, decoded)
    prove stored.gives(i, j, k, decoded, index.quantizer)
    prove stored.gives(i, j, k, decoded, full.quantizer)
  }
}
