// Why taking in a slice stores each voxel in its place, and adds it to the extremes of its block
// and of every block that's within the margin.

part of bands

// These are a band's sizes, in exact arithmetic.
spec fn Band.block_rows(self) -> Int { (@to_y - @from_y + 3) / 4 }
pub spec fn Band.bricks(self) -> Int { @shape.in_row() * ((@to_y - @from_y + 7) / 8) }
spec fn Band.half(self) -> Int { (2 * @bricks() + 31) / 32 * 32 + 32 }
spec fn Band.row_start(self, row: Int) -> Int { row % 2 * @half() + row / 2 * 2 * @shape.in_row() }

// The place of a slice in each ring.
spec fn Band.block_slot(self, z: Int) -> Int { z / 4 % ((11 + min(@margin, @shape.z)) / 4) }

spec fn Band.reach_slot(self, z: Int) -> Int {
  margin = min(@margin, @shape.z)
  if margin % 2 == 0 {
    (z + margin) / 4 % (2 + margin / 2)
  } else {
    (z + margin) / 2 % (4 + margin)
  }
}

// Where a voxel of a row of blocks is stored.
pub spec fn place_in_row(x: Int, line: Int) -> Int { x / 4 * 16 + 4 * line + x % 4 }

spec data Spot { picture: Picture, x: Int, y: Int }

// Whether a row of lanes has a line's voxels from `x` on.
spec fn is_line(row: Row, picture: Picture, x: Int, y: Int) -> Bool {
  every k in 0..lanes {
    if x + k < picture.shape.x { row[k] == picture.at(x + k, y) }
  }
}

// Whether the lanes have seen those of some lines.
spec fn has_lines(found: Extremes, picture: Picture, x: Int, top: Int, bottom: Int) -> Bool {
  every y in top..bottom {
    every k in 0..lanes {
      if x + k < picture.shape.x { found.at(k).has(picture.at(x + k, y)) }
    }
  }
}

// Whether a list, from `start` on, has the first columns of the four lines at `y`, and of a margin
// above and below them.
spec fn are_columns(
  list: ExtremesList,
  start: Int,
  picture: Picture,
  y: Int,
  margin: Int,
  count: Int,
) -> Bool {
  opaque
  every x in 0..count {
    every line in max(y - margin, 0)..min(y + 4 + margin, picture.shape.y) {
      list.bounds(start + x).has(picture.at(x, line))
    }
  }
}

spec fn is_stored_row(target: [u16], picture: Picture, y: Int, count: Int) -> Bool {
  opaque
  every x in 0..count {
    every n in 0..min(picture.shape.y - y, 4) {
      target.get(place_in_row(x, n)) == picture.at(x, y + n)
    }
  }
}

// Whether some lanes have seen the columns at every fourth shift below `end`, and at the last.
spec fn has_shifts(part: Extremes, line: ExtremesList, start: Int, end: Int, margin: Int) -> Bool {
  opaque
  has_shift(part, line, start, 2 * margin)
    and every shift in 0..end { shift % 4 != 0 or has_shift(part, line, start, shift) }
}

spec fn has_shift(part: Extremes, line: ExtremesList, start: Int, shift: Int) -> Bool {
  opaque
  every k in 0..lanes { part.at(k).covers(line.bounds(start + shift + k)) }
}

// Whether the first blocks of a row have seen their columns, and a margin on both sides.
spec fn has_columns(
  slot: ExtremesList,
  start: Int,
  columns: ExtremesList,
  margin: Int,
  count: Int,
) -> Bool {
  opaque
  every block in 0..count {
    0 <= start + block < 1 << 64 and every i in 0..4 + 2 * margin {
      slot.bounds(start + block).covers(columns.bounds(4 * block + i))
    }
  }
}

// Whether some extremes have all that's within a margin of the block whose corner is given.
pub spec fn has_around(bounds: Bounds, picture: Picture, left: Int, top: Int, margin: Int) -> Bool {
  opaque
  every y in max(top - margin, 0)..min(top + 4 + margin, picture.shape.y) {
    every x in max(left - margin, 0)..min(left + 4 + margin, picture.shape.x) {
      bounds.has(picture.at(x, y))
    }
  }
}

// The same for each block in the first rows of a slot.
spec fn Band.has_rows(
  self,
  ring: ExtremesList,
  slot: Int,
  picture: Picture,
  margin: Int,
  rows: Int,
) -> Bool {
  opaque
  every row in 0..rows {
    every block in 0..(picture.shape.x + 3) / 4 {
      place = slot * 2 * @half() + @row_start(row) + block
      0 <= place < 1 << 64
        and has_around(ring.bounds(place), picture, 4 * block, @from_y + 4 * row, margin)
    }
  }
}

proof fn four_lines_are_included(
  found: Extremes,
  lines: [Row; 4],
  picture: Picture,
  x: Int,
  y: Int,
) {
  require every n in 0..4 {
    is_line(lines[n], picture, x, min(y + n, picture.shape.y - 1))
  }

  require every n in 0..4 {
    every k in 0..lanes { found.at(k).has(lines[n][k]) }
  }

  claim every line in y..min(y + 4, picture.shape.y) {
    every k in 0..lanes {
      if x + k < picture.shape.x { found.at(k).has(picture.at(x + k, line)) }
    }
  }
}

// Four neighboring lanes, at every fourth shift and at the last, have seen all of a block's reach.
proof fn shifts_cover_reach(
  blocks: Extremes,
  parts: [Extremes; 4],
  line: ExtremesList,
  first: Int,
  margin: Int,
) {
  require margin >= 0,
    every n in 0..4 {
      has_shifts(parts[n], line, 4 * first + n * lanes, 2 * margin, margin)
    }

  require every n in 0..4 {
    every k in 0..lanes { blocks.at(8 * n + k / 4).covers(parts[n].at(k)) }
  }

  claim every k in 0..lanes {
    every i in 0..4 + 2 * margin { blocks.at(k).covers(line.bounds(4 * (first + k) + i)) }
  } by {
    column_is_covered(blocks.at(k), parts[k / 8], line, 4 * first + k / 8 * lanes, k % 8, i, margin)
  }
}

proof fn column_is_covered(
  block: Bounds,
  part: Extremes,
  line: ExtremesList,
  start: Int,
  n: Int,
  i: Int,
  margin: Int,
) {
  require margin >= 0,
    0 <= n < 8,
    0 <= i < 4 + 2 * margin,
    has_shifts(part, line, start, 2 * margin, margin)
  require every k in 4 * n..4 * n + 4 { block.covers(part.at(k)) }
  claim block.covers(line.bounds(start + 4 * n + i))

  shift = if i >= 2 * margin { 2 * margin } else { i - i % 4 }
  prove has_shift(part, line, start, shift)
}

proof fn one_more_stored_row(
  stored: [u16],
  before: [u16],
  picture: Picture,
  from_y: Int,
  to_y: Int,
  row: Int,
) {
  spec (in_row, top) = (picture.shape.in_row(), from_y + 4 * row)
  spec start = row * in_row * lanes

  require row >= 0,
    top < to_y <= picture.shape.y,
    0 <= start <= stored.size,
    before.size == stored.size,
    stored[..start] == before[..start]
  require is_stored(before, picture, from_y, top),
    is_stored_row(stored[start..], picture, top, picture.shape.x)

  claim is_stored(stored, picture, from_y, min(top + 4, to_y))
}

// Seeing more never loses what was seen.
proof fn rows_stay(
  band: Band,
  ring: ExtremesList,
  was: ExtremesList,
  slot: Int,
  picture: Picture,
  margin: Int,
  rows: Int,
) {
  require ring.covers(was), band.has_rows(was, slot, picture, margin, rows)
  claim band.has_rows(ring, slot, picture, margin, rows)

  prove every row in 0..rows {
    every block in 0..(picture.shape.x + 3) / 4 {
      place = slot * 2 * band.half() + band.row_start(row) + block
      0 <= place < 1 << 64
        and has_around(ring.bounds(place), picture, 4 * block, band.from_y + 4 * row, margin)
    }
  } by {
    place = slot * 2 * band.half() + band.row_start(row) + block
    prove 0 <= place < 1 << 64
      and has_around(was.bounds(place), picture, 4 * block, band.from_y + 4 * row, margin)
  }
}

proof fn one_more_row(
  band: Band,
  ring: ExtremesList,
  was: ExtremesList,
  slot: Int,
  columns: ExtremesList,
  picture: Picture,
  margin: Int,
  row: Int,
) {
  spec (start, top) = (slot * 2 * band.half() + band.row_start(row), band.from_y + 4 * row)
  spec (side, count) = (min(margin, picture.shape.x), (picture.shape.x + 3) / 4)

  require margin >= 0, ring.covers(was), band.has_rows(was, slot, picture, margin, row)
  require are_columns(columns, side, picture, top, margin, picture.shape.x),
    has_columns(ring, start, columns, side, count)

  claim band.has_rows(ring, slot, picture, margin, row + 1)

  rows_stay(band, ring, was, slot, picture, margin, row)
  prove every block in 0..count {
    0 <= start + block < 1 << 64
      and has_around(ring.bounds(start + block), picture, 4 * block, top, margin)
  }
}
