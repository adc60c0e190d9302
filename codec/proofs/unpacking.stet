// Why a tile's lanes have the codes that were packed, whatever follows the body in its window.

part of tiles

spec fn byte_of(word: u64, n: Int) -> Int {
  if 0 <= n < 8 { (word >> (8 * n)) & 0xff } else { 0 }
}

proof fn widths_add_up(tags: u64, layout: Layout) {
  require every n in 0..8 { byte_of(tags, n) == layout.tags[n] }

  spec widths = tags & (u64(width_bits) * each_byte)
  spec totals = widths *% (each_byte - 1)
  claim every n in 0..8 { byte_of(widths, n) == layout.width(n) }
  claim every n in 0..8 {
    layout.start(n) == layout.start(0) + plane_size * byte_of(totals, n)
  }

  prove every n in 0..8 { byte_of(widths, n) == byte_of(tags, n) % 32 } by bits
  prove every n in 0..7 {
    byte_of(totals, n + 1) == byte_of(totals, n) + byte_of(widths, n)
  } by bits
}

// Which of its block's voxels a lane has, in the tile that's at `place` in the block.
spec fn place_of<stride>(place: Int, row: Int, lane: Int) -> Int {
  (column, line) = (lane % 4, lane / 8 % 2 + 2 * row)
  match stride {
    1 => place + 4 * column + 16 * line
    4 => column + 4 * place + 16 * line
    else => column + 4 * line + 16 * place
  }
}

// One of a quadrant's planes, which may be past its last.
spec fn Quadrants.plane(self, window: [u8], quadrant: Int, bit: Int) -> u64 {
  window.le64((@starts.get(quadrant) else 0) + bit * plane_size) else 0
}

// Whether a merged plane has the slices of the first `count` quadrants.
spec fn Quadrants.is_merged<stride>(
  self,
  merged: u64,
  count: Int,
  window: [u8],
  bit: Int,
  place: Int,
) -> Bool {
  every k in 0..block_volume {
    quadrant = k / stride % 4
    has_bit(merged, k)
      == (quadrant < count
        and has_bit(@plane(window, quadrant, bit), k + stride * (place - quadrant)))
  }
}

// Whether each lane of a tile's row has eight bits of its code, as far as its width goes.
spec fn Quadrants.has_bits<stride>(
  self,
  bytes: Row,
  window: [u8],
  first_bit: Int,
  place: Int,
  row: Int,
) -> Bool {
  opaque
  every k in 0..lanes {
    every bit in 0..8 {
      plane = @plane(window, quadrant_of(k), first_bit + bit)
      bit >= @grids.widths[k]
        or has_bit(bytes[k], bit) == has_bit(plane, place_of<stride>(place, row, k))
    }
  }
}

// Whether they're the four blocks in one half of a brick.
spec fn Quadrants.are_of<stride>(self, layout: Layout, half: Int) -> Bool {
  opaque

  require 0 <= half < 2

  every k in 0..lanes {
    block = block_of<stride>(half, quadrant_of(k))
    @starts[quadrant_of(k)] == layout.start(block)
      and @grids.bases[k] == layout.bases[block]
      and @grids.widths[k] == layout.tags[block] % 32
      and (@grids.fine[k] != 0) == (layout.tags[block] >= 32)
  }
}

proof fn merged_planes_have_bits<stride>(
  quadrants: Quadrants,
  merged: [u64; 8],
  bytes: CodeBytes,
  tile_row: Row,
  window: [u8],
  first_bit: Int,
  place: Int,
  row: Int,
) {
  require 0 <= place < block_side, 0 <= row < 2, stride == 1 or stride == 4 or stride == 16
  require every bit in 0..8 {
    quadrants.is_merged<stride>(merged[bit], 4, window, first_bit + bit, place)
  }

  require every k in 0..block_volume {
    every bit in 0..8 {
      (quadrants.is_narrow and bit >= 2) or has_bit(bytes[k], bit) == has_bit(merged[bit], k)
    }
  }

  require every k in 0..lanes {
    tile_row[k] == bytes[place_of<stride>(quadrant_of(k), row, k)]
  }

  claim quadrants.has_bits<stride>(tile_row, window, first_bit, place, row)

  prove every k in 0..lanes {
    every bit in 0..8 {
      plane = quadrants.plane(window, quadrant_of(k), first_bit + bit)
      bit >= quadrants.grids.widths[k]
        or has_bit(tile_row[k], bit) == has_bit(plane, place_of<stride>(place, row, k))
    }
  } by {
    at = place_of<stride>(quadrant_of(k), row, k)
    prove 0 <= at < 64
      and at / stride % 4 == quadrant_of(k)
      and at + stride * (place - quadrant_of(k)) == place_of<stride>(place, row, k)
  }
}

// The brick whose body starts a window.
spec fn stored_in(entry: u32, window: [u8]) -> Stored {
  (tag, value) = (u16(entry & 0xff), u16.wrap(entry >> 8))
  Stored.of(tag, value, window[..min(brick.body_size(tag, value), window.size)])
}

spec fn is_valid_window(entry: u32, window: [u8]) -> Bool { stored_in(entry, window).is_valid() }

proof fn window_has_layout(entry: u32, window: [u8]) {
  require is_valid_window(entry, window)
  claim stored_in(entry, window).layout
    == Layout.of(u16(entry & 0xff), u16.wrap(entry >> 8), window)
}

spec fn is_tile_row<stride>(
  decoded: Row,
  row: Int,
  position: Int,
  stored: Stored,
  quantizer: Quantizer,
) -> Bool {
  opaque
  every k in 0..lanes {
    is_in_slice(
      decoded[k],
      stride,
      k % 8,
      k / 8 % 2 + 2 * row + k / 16 * 4,
      position,
      stored,
      quantizer,
    )
  }
}

spec fn low_part(byte: u16, width: u16) -> u16 { byte & low_bits[Int(min(width, 8))] }

spec fn high_part(byte: u16, width: u16) -> u16 {
  u16((byte & low_bits[Int(min(width.saturating_sub(8), 8))]) << 8)
}

// Masking leaves just the bits that are within a code's width.
proof fn masks_keep_width(low: u16, upper: u16, width: u16) {
  require width <= max_width

  spec code = low_part(low, width) | high_part(upper, width)
  claim every bit in 0..16 {
    has_bit(code, bit)
      == (bit < width and if bit < 8 { has_bit(low, bit) } else { has_bit(upper, bit - 8) })
  }

  claim width > 8 or high_part(upper, width) == 0
}

// The stages that one row of a tile goes through.
spec data Unpacked { low: Row, upper: Row, codes: Row, densities: Row }

spec fn Unpacked.is_joined(self, quadrants: Quadrants) -> Bool {
  every k in 0..lanes {
    width = quadrants.grids.widths[k]
    @codes[k]
      == if quadrants.is_wide {
        low_part(@low[k], width) | high_part(@upper[k], width)
      } else {
        low_part(@low[k], width)
      }
  }
}

proof fn row_is_decoded<stride>(
  unpacked: Unpacked,
  quadrants: Quadrants,
  entry: u32,
  window: [u8],
  position: Int,
  row: Int,
  quantizer: Quantizer,
) {
  spec (stored, half, place) = (stored_in(entry, window), position / 4, position % 4)

  require 0 <= position < 8, 0 <= row < 2, stride == 1 or stride == 4 or stride == 16
  require stored.is_valid(),
    quadrants.are_of<stride>(stored.layout, half),
    unpacked.is_joined(quadrants)
  require quadrants.has_bits<stride>(unpacked.low, window, 0, place, row)
  require quadrants.has_bits<stride>(unpacked.upper, window, 8, place, row)
  require quantizer.are_densities(unpacked.densities, unpacked.codes, quadrants.grids)

  claim is_tile_row<stride>(unpacked.densities, row, position, stored, quantizer)

  prove every k in 0..lanes {
    is_in_slice(
      unpacked.densities[k],
      stride,
      k % 8,
      k / 8 % 2 + 2 * row + k / 16 * 4,
      position,
      stored,
      quantizer,
    )
  } by {
    (column, line, code) = (k % 8, k / 8 % 2 + 2 * row + k / 16 * 4, unpacked.codes[k])
    (x, y, z) = match stride {
      1 => (position, column, line)
      4 => (column, position, line)
      else => (column, line, position)
    }

    (block, at) = (block_of<stride>(half, quadrant_of(k)), place_of<stride>(place, row, k))
    prove brick.block_at(x, y, z) == block and brick.place_in_block(x, y, z) == at
    prove quadrants.starts[quadrant_of(k)] == stored.layout.start(block)
      and quadrants.grids.widths[k] == stored.layout.width(block)
    masks_keep_width(unpacked.low[k], unpacked.upper[k], quadrants.grids.widths[k])
    prove every bit in 0..16 {
      has_bit(code, bit)
        == (bit < stored.layout.width(block)
          and has_bit(quadrants.plane(window, quadrant_of(k), bit), at))
    }

    window_has_code(stored, window, block, at, code)
    prove quantizer.grid(quadrants.grids, k) == stored.grid(block, quantizer)
    brick.code_gives_density(stored, x, y, z, code, unpacked.densities[k], quantizer)
  }
}

proof fn window_has_code(stored: Stored, window: [u8], block: Int, k: Int, code: u16) {
  require stored.is_valid(), stored.contents.is_prefix_of(window), 0 <= block < 8

  spec (start, end) = (stored.layout.start(block), stored.layout.start(block + 1))

  require every bit in 0..16 {
    has_bit(code, bit)
      == (bit < stored.layout.width(block)
        and has_bit(window.le64(start + bit * plane_size) else 0, k))
  }

  claim stored.has_code(block, k, code)

  prove every bit in 0..stored.layout.width(block) {
    stored.contents[start..end].load_le64(bit * plane_size) == window.le64(start + bit * plane_size)
  }
}
