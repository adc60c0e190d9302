// Why each voxel of a region comes from its own brick in the file.

part of index

// Whether `decoded` is what a scan gives for the voxel that's at `at` in a stack.
spec fn is_voxel(decoded: u16, at: Int, stack: Stack, scan: StoredScan) -> Bool {
  opaque
  (width, area) = (stack.columns.size(), stack.columns.size() * stack.rows.size())
  if area <= 0 { return false }
  (column, row, slice) = (
    stack.columns.from + at % area % width,
    stack.rows.from + at % area / width,
    stack.slices.from + at / area,
  )
  is_voxel_in(decoded, stack.axis, column, row, slice, scan)
}

spec fn is_voxel_in(
  decoded: u16,
  axis: Axis,
  column: Int,
  row: Int,
  slice: Int,
  scan: StoredScan,
) -> Bool {
  match axis {
    :x => scan.gives(slice, column, row, decoded)
    :y => scan.gives(column, slice, row, decoded)
    :z => scan.gives(column, row, slice, decoded)
  }
}

// Whether some bricks are those of a strip in a scan.
spec fn has_bricks(bricks: Bricks, strip: Strip, scan: StoredScan) -> Bool {
  opaque
  every n in 0..strip.entries.size / entry_size {
    Stored.at(bricks.entries, bricks.bodies, n)
      == Stored.at(scan.entries, scan.bodies, strip.first + n * strip.number_step)
  }
}

proof fn body_keeps_its_addresses(
  index: Index,
  entries: [u8],
  first: Int,
  step: Int,
  count: Int,
  n: Int,
) {
  require index.are_entries(entries, first, step, count), first >= 0, step >= 1, 0 <= n < count

  spec (all, number) = (index.addresses(first, step, count), first + n * step)
  claim offset_at(entries, n + 1) <= all.size
  claim every i in 0..size_at(entries, n) {
    all[offset_at(entries, n) + i] == index.position(number) + i
  }

  decreases count

  sizes_agree(index, entries, first, step, count - 1)
  if n < count - 1 {
    body_keeps_its_addresses(index, entries, first, step, count - 1, n)
  }
}

proof fn copied_bodies_agree(
  index: Index,
  strip: Strip,
  stack: Stack,
  place: Int,
  bricks: Bricks,
  file: [u8],
) {
  require index.is_nth_strip(strip, stack, place),
    index.end() <= file.size,
    bricks.entries == strip.entries
  require strip.size() <= bricks.bodies.size,
    is_copied(bricks.bodies[..strip.size()], addresses(strip.ranges), file)

  spec scan = scan_in(index, file)
  claim has_bricks(bricks, strip, scan)

  (first, step, count) = (strip.first, strip.number_step, stack.columns.brick_count())
  prove every n in 0..count {
    Stored.at(bricks.entries, bricks.bodies, n)
      == Stored.at(scan.entries, scan.bodies, first + n * step)
  } by {
    number = first + n * step
    prove 0 <= n * step <= (count - 1) * step
    body_keeps_its_addresses(index, strip.entries, first, step, count, n)
    offsets_rise(index.entries, number + 1, index.padded.bricks())
    prove size_at(strip.entries, n) == size_at(index.entries, number)
    (own, stored) = (
      brick.body_at(bricks.entries, bricks.bodies, n),
      brick.body_at(scan.entries, scan.bodies, number),
    )
    prove own.size == size_at(strip.entries, n) and stored.size == own.size
    prove every i in 0..own.size { own[i] == stored[i] }
  }
}

proof fn strips_give_voxel(
  index: Index,
  strips: [Strip],
  bricks: [Bricks],
  stack: Stack,
  at: Int,
  decoded: u16,
  file: [u8],
) {
  spec scan = scan_in(index, file)

  require index.are_strips(strips, stack), bricks.size == strips.size, 0 <= at < stack.volume()
  require every n, strip in strips { has_bricks(bricks[n], strip, scan) }
  require stack.gives(at, decoded, bricks, index.quantizer)

  claim is_voxel(decoded, at, stack, scan)

  (width, area, in_sheet) =
    (stack.columns.size(), stack.columns.size() * stack.rows.size(), stack.rows.brick_count())
  prove area > 0 and at % area / width < stack.rows.size()
  (column, row, slice) = (
    stack.columns.from + at % area % width,
    stack.rows.from + at % area / width,
    stack.slices.from + at / area,
  )
  (across, down, sheet) = (
    column / 8 - stack.columns.first_brick(),
    row / 8 - stack.rows.first_brick(),
    slice / 8 - stack.slices.first_brick(),
  )
  n = sheet * in_sheet + down
  prove 0 <= down < in_sheet and 0 <= across < stack.columns.brick_count() and 0 <= sheet
  prove n / in_sheet == sheet and n % in_sheet == down
  stored = Stored.at(bricks[n].entries, bricks[n].bodies, across)
  prove tiles.is_in_slice(
    decoded,
    stacks.stride_of(stack.axis),
    column % 8,
    row % 8,
    slice % 8,
    stored,
    index.quantizer,
  )
  prove index.is_nth_strip(strips[n], stack, n) and has_bricks(bricks[n], strips[n], scan)
  number = number_in(index.padded, stack.axis, column / 8, row / 8, slice / 8)
  prove strips[n].first + across * strips[n].number_step == number
  prove is_voxel_in(decoded, stack.axis, column, row, slice, scan)
}

proof fn batch_is_in_place(batch: Batch, whole: Stack, voxels: [u16], scan: StoredScan) {
  require batch.is_in(whole, scan.shape),
    every at, decoded in voxels { is_voxel(decoded, at, batch.stack, scan) }
  claim every i, decoded in voxels { is_voxel(decoded, batch.start + i, whole, scan) } by {
    (area, skipped) =
      (whole.columns.size() * whole.rows.size(), batch.stack.slices.from - whole.slices.from)
    prove (batch.start + i) / area == skipped + i / area and (batch.start + i) % area == i % area
  }
}

proof fn place_is_found(stack: Stack, column: Int, row: Int, slice: Int) {
  spec (width, area) = (stack.columns.size(), stack.columns.size() * stack.rows.size())

  require 0 <= column < width, 0 <= row < stack.rows.size(), 0 <= slice < stack.slices.size()

  spec at = slice * area + row * width + column
  claim area > 0
    and 0 <= at < stack.volume()
    and at / area == slice
    and at % area / width == row
    and at % area % width == column

  prove at / area == slice and at % area == row * width + column
}

proof fn stack_is_box(stack: Stack, corner: Point, box: Shape, voxels: [u16], scan: StoredScan) {
  require is_inside(corner, box, scan.shape),
    stack == stack_of(corner, box),
    voxels.size == box.volume(),
    voxels.size == stack.volume()
  require every at, decoded in voxels { is_voxel(decoded, at, stack, scan) }
  claim scan.gives_box(corner, box, voxels)

  prove every z in 0..box.z {
    every y in 0..box.y {
      every x in 0..box.x {
        voxels.get(box.place(x, y, z)) is some(decoded)
          and scan.gives(corner.x + x, corner.y + y, corner.z + z, decoded)
      }
    }
  } by {
    (column, row, slice) = match stack.axis {
      :x => (y, z, x)
      :y => (x, z, y)
      :z => (x, y, z)
    }

    place_is_found(stack, column, row, slice)
    at = slice * (stack.columns.size() * stack.rows.size()) + row * stack.columns.size() + column
    prove at == box.place(x, y, z)
  }
}
