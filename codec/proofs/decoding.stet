// Why decoding a material at a time gives each code the density that it stands for.

part of grid

// Whether each lane has reached the span that holds `from`, or its first span if that's higher.
spec fn Spans.are_from(self, from: Int, cells: LaneCells) -> Bool {
  opaque
  every k in 0..lanes {
    @at(k).is_in(cells.at(k)) and @lows[k] == max(from, cells.bases[k])
  }
}

// Whether `decoded` is right, if its code is that of a density below `end`.
spec fn is_decoded_below(end: Int, decoded: u16, code: u16, offset: u16, cells: Cells) -> Bool {
  opaque
  every density in cells.base..end {
    if cells.code(density) == code {
      decoded == step_up(cells.start(density), offset, cells.thresholds)
    }
  }
}

// What stays the same while some rows of codes are decoded.
spec data Decoding { cells: LaneCells, offsets: Row, codes: [Row] }

spec fn Decoding.is_row_done_below(self, end: Int, codes: Row, decoded: Row) -> Bool {
  opaque
  every k in 0..lanes {
    is_decoded_below(end, decoded[k], codes[k], @offsets[k], @cells.at(k))
  }
}

spec fn Decoding.is_done_below(self, end: Int, decoded: [Row]) -> Bool {
  decoded.size == @codes.size
    and every row, codes in @codes { @is_row_done_below(end, codes, decoded[row]) }
}

// Whether a material ends at `high`, and no other starts between `from` and there.
spec fn ends_material(from: Int, high: u16, thresholds: [u16]) -> Bool {
  (high == 65535 or thresholds.has(high + 1))
    and every threshold in thresholds { threshold <= from or threshold > high }
}

// A span decodes the code of each density in it.
proof fn span_gives_density(span: Span, spacing: Spacing, offset: u16, cells: Cells, density: u16) {
  require span.is_in(cells), cells.base >= 0, cells.tolerance == spacing.tolerance
  require span.low <= density <= span.high, ends_material(span.low, span.high, cells.thresholds)

  spec (code, start) = (cells.code(density), cells.start(density))
  claim span.first_code <= code
  claim span.density(u16(code), spacing, offset) == step_up(start, offset, cells.thresholds)

  code_in_span(cells, span.low, density)
}

// A pass decodes the codes of its own span, and leaves those of lower densities alone.
proof fn lane_is_decoded(
  span: Span,
  from: Int,
  earlier: u16,
  code: u16,
  spacing: Spacing,
  offset: u16,
  cells: Cells,
) {
  require span.is_in(cells), cells.base >= 0, cells.tolerance == spacing.tolerance
  require span.low == max(from, cells.base), ends_material(from, span.high, cells.thresholds)
  require is_decoded_below(from, earlier, code, offset, cells)

  spec decoded = if code >= span.first_code { span.density(code, spacing, offset) } else { earlier }
  claim is_decoded_below(span.high + 1, decoded, code, offset, cells)

  prove every density in cells.base..span.low { cells.code(density) < span.first_code }

  prove every density in span.low..span.high + 1 {
    cells.code(density) != code
      or decoded == step_up(cells.start(density), offset, cells.thresholds)
  } by {
    span_gives_density(span, spacing, offset, cells, u16(density))
  }
}

proof fn span_is_decoded(decoding: Decoding, spans: Spans, from: Int, high: u16, earlier: [Row]) {
  spec (cells, offsets) = (decoding.cells, decoding.offsets)

  require spans.are_from(from, cells), ends_material(from, high, cells.thresholds)
  require decoding.is_done_below(from, earlier)

  claim every row, codes in decoding.codes {
    decoded = spans.densities(high, codes, cells.spacings, offsets, earlier[row])
    decoding.is_row_done_below(high + 1, codes, decoded)
  } by {
    decoded = spans.densities(high, codes, cells.spacings, offsets, earlier[row])
    prove every k in 0..lanes {
      is_decoded_below(high + 1, decoded[k], codes[k], offsets[k], cells.at(k))
    } by {
      (span, spacing) = (Span { ..spans.at(k), high }, cells.spacings.at(k))
      lane_is_decoded(span, from, earlier[row][k], codes[k], spacing, offsets[k], cells.at(k))
    }
  }
}

proof fn lanes_cross(spans: Spans, from: Int, next: u16, cells: LaneCells) {
  require spans.are_from(from, cells), cells.thresholds.has(next)
  require next > from or every base in cells.bases { base >= from }
  require every threshold in cells.thresholds { threshold <= from or threshold >= next }
  claim every k in 0..lanes {
    crossed = spans.at(k).crossed(next, cells.spacings.at(k))
    crossed.is_in(cells.at(k)) and crossed.low == max(next, cells.bases[k])
  } by {
    if spans.lows[k] < next {
      span_gives_code(spans.at(k), cells.spacings.at(k), cells.at(k), u16(next - 1))
    }
  }
}

// If no code reaches the spans, the higher materials would change nothing.
proof fn no_code_is_left(decoding: Decoding, spans: Spans, from: Int, decoded: [Row]) {
  spec (cells, offsets) = (decoding.cells, decoding.offsets)

  require spans.are_from(from, cells), decoding.is_done_below(from, decoded)
  require every codes in decoding.codes {
    every k in 0..lanes { codes[k] < spans.first_codes[k] }
  }

  claim every row, codes in decoding.codes {
    decoding.is_row_done_below(65536, codes, decoded[row])
  } by {
    prove every k in 0..lanes {
      is_decoded_below(65536, decoded[row][k], codes[k], offsets[k], cells.at(k))
    } by {
      prove every density in spans.lows[k]..65536 { cells.at(k).code(density) > codes[k] } by {
        codes_rise(cells.at(k), spans.lows[k], density)
      }
    }
  }
}

// With no width, a grid's only code is that of its base, and an offset of 0 gives that back.
proof fn all_is_decoded(decoding: Decoding, quantizer: Quantizer, grids: Grids, decoded: [Row]) {
  require decoding.is_done_below(65536, decoded)
  require every k in 0..lanes {
    cells = quantizer.cells(grids.bases[k], grids.fine[k])
    decoding.cells.at(k) == cells
      and decoding.offsets[k] == if grids.widths[k] == 0 { 0 } else { cells.tolerance }
  }

  claim every row, codes in decoding.codes {
    quantizer.are_densities(decoded[row], codes, grids)
  } by {
    prove every k in 0..lanes { quantizer.grid(grids, k).decodes(codes[k], decoded[row][k]) } by {
      prove decoding.cells.at(k).code(grids.bases[k]) == 0
    }
  }
}
