// Why each brick's window holds its body, and each tile lands in its own place in the output.

part of tiles

// Whether the body of the nth of some valid bricks is at `at`.
spec fn is_next(bricks: Bricks, n: Int, at: Int) -> Bool {
  brick.are_valid(bricks.entries, bricks.bodies)
    and 0 <= n < bricks.entries.size / entry_size
    and at == offset_at(bricks.entries, n)
}

proof fn body_is_next(bricks: Bricks, n: Int) {
  spec (entries, at) = (bricks.entries, offset_at(bricks.entries, n))

  require is_next(bricks, n, at)

  spec (size, stored) = (brick.size_at(entries, n), Stored.at(entries, bricks.bodies, n))
  claim at + size <= bricks.bodies.size
    and size <= window_size
    and offset_at(entries, n + 1) == at + size
  claim stored.is_valid()
    and stored == Stored.of(
      brick.tag_at(entries, n),
      brick.value_at(entries, n),
      bricks.bodies[at..at + size],
    )
}

proof fn uniform_brick_gives_base<stride>(bricks: Bricks, n: Int, quantizer: Quantizer) {
  spec (tag, value) = (brick.tag_at(bricks.entries, n), brick.value_at(bricks.entries, n))
  spec stored = Stored.at(bricks.entries, bricks.bodies, n)
  claim every position in 0..brick_side {
    every row in 0..2 {
      if tag == 0 or tag == 32 {
        is_tile_row<stride>([value; lanes], row, position, stored, quantizer)
      }
    }
  }
}

// Whether a batch's lines have the tiles of the bricks from `first` up to `end`.
spec fn StripSlice.is_collected(self, lines: Lines, first: Int, end: Int) -> Bool {
  opaque
  first <= end <= first + batch_size and every line in 0..brick_side {
    every x in 0..8 * (end - first) { @gives(8 * first + x, line, lines[line][x]) }
  }
}

// Whether the batch's part of the output is copied up to `end`, and the rest is as it was.
spec fn Crop.is_delivered(
  self,
  output: [u16],
  was: [u16],
  lines: Lines,
  first: Int,
  end: Int,
) -> Bool {
  opaque
  output.size == was.size and every at, decoded in output {
    (x, line) = (@left + at % @width - 8 * first, @top + at / @width)
    if at < end and 0 <= x < line_size {
      line < brick_side and decoded == lines[line][x]
    } else {
      decoded == was[at]
    }
  }
}

proof fn batch_is_shown(
  slice: StripSlice,
  crop: Crop,
  output: [u16],
  before: [u16],
  lines: Lines,
  first: Int,
  end: Int,
) {
  require slice.is_shown(before, crop, first * brick_side), slice.is_collected(lines, first, end)
  require end == first + batch_size or 8 * end >= crop.left + crop.width
  require crop.is_delivered(output, before, lines, first, output.size)
  claim slice.is_shown(output, crop, (first + batch_size) * brick_side)
  claim if 8 * (first + batch_size) >= crop.left + crop.width {
    slice.is_shown(output, crop, crop.left + crop.width)
  }
}
