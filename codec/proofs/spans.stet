// Why working a span at a time, in 16-bit lanes, gives the codes that cells.stet defines.

part of grid

proof fn estimate_is_close(n: Int, step: Int, reciprocal: Int, estimate: Int) {
  require 0 <= n < 65536, 0 < step < 65536
  require reciprocal == 65535 / step, estimate == n * reciprocal / 65536
  claim 0 <= n - estimate * step < 2 * step
  claim n / step == estimate + if n - estimate * step >= step { 1 } else { 0 }

  prove n * (65536 - step) <= n * reciprocal * step <= n * 65535
}

// Whether a span starts where its grid's cells do, at the base or a threshold, with the right code.
spec fn Span.is_in(self, cells: Cells) -> Bool {
  @first_code == cells.code(@low)
    and (@low == cells.base or (@low > cells.base and cells.thresholds.has(@low)))
}

// A span gives the right code for each density before the next threshold.
proof fn span_gives_code(span: Span, spacing: Spacing, cells: Cells, density: u16) {
  require span.is_in(cells), cells.base >= 0, cells.tolerance == spacing.tolerance
  require span.low <= density
  require every threshold in cells.thresholds { threshold <= span.low or threshold > density }
  claim span.code(density, spacing) == cells.code(density)

  code_in_span(cells, span.low, density)
}

// Whether a lane has reached the span of its grid that the first `count` thresholds lead to.
spec fn Span.is_after(self, count: Int, cells: Cells) -> Bool {
  0 <= count <= cells.thresholds.size
    and @first_code == cells.code(@low)
    and @low == if count == 0 { cells.base } else { max(cells.base, cells.thresholds[count - 1]) }
}

proof fn crossing_reaches_next_span(span: Span, spacing: Spacing, cells: Cells, count: Int) {
  require is_rising(cells.thresholds), cells.base >= 0, cells.tolerance == spacing.tolerance
  require span.is_after(count, cells), count < cells.thresholds.size
  claim span.crossed(cells.thresholds[count], spacing).is_after(count + 1, cells)

  threshold = cells.thresholds[count]
  if span.low < threshold { span_gives_code(span, spacing, cells, u16(threshold - 1)) }
}

// The cells of each lane's grid.
spec data LaneCells { bases: Row, spacings: Spacings, thresholds: [u16] }

spec fn LaneCells.at(self, lane: Int) -> Cells {
  require 0 <= lane < lanes

  Cells { base: @bases[lane], tolerance: @spacings.tolerances[lane], thresholds: @thresholds }
}

spec fn Spans.are_after(self, count: Int, cells: LaneCells) -> Bool {
  opaque
  every k in 0..lanes { @at(k).is_after(count, cells.at(k)) }
}

proof fn lanes_reach_next_spans(spans: Spans, cells: LaneCells, count: Int) {
  spec spacings = cells.spacings

  require is_rising(cells.thresholds)
  require spans.are_after(count, cells), count < cells.thresholds.size

  claim every k in 0..lanes {
    spans.at(k).crossed(cells.thresholds[count], spacings.at(k)).is_after(count + 1, cells.at(k))
  } by {
    crossing_reaches_next_span(spans.at(k), spacings.at(k), cells.at(k), count)
  }
}

// Whether it's a density's own span, as far as the first `count` thresholds show.
spec fn Span.is_last_below(self, density: u16, count: Int, cells: Cells) -> Bool {
  @is_in(cells)
    and 0 <= count <= cells.thresholds.size
    and @low <= max(density, cells.base)
    and every i in 0..count { cells.thresholds[i] <= @low or cells.thresholds[i] > density }
}

spec fn Spans.are_last_below(self, densities: Row, count: Int, cells: LaneCells) -> Bool {
  opaque
  every k in 0..lanes { @at(k).is_last_below(densities[k], count, cells.at(k)) }
}

proof fn lanes_catch_up(
  spans: Spans,
  reached: Spans,
  densities: Row,
  cells: LaneCells,
  count: Int,
) {
  require is_rising(cells.thresholds), 0 <= count < cells.thresholds.size
  require spans.are_last_below(densities, count, cells), reached.are_after(count + 1, cells)
  claim spans.catch_up(reached, densities, cells.thresholds[count])
    .are_last_below(densities, count + 1, cells)
}

proof fn lanes_give_codes(
  quantizer: Quantizer,
  spans: Spans,
  densities: Row,
  fine: Row,
  cells: LaneCells,
) {
  require spans.are_last_below(densities, cells.thresholds.size, cells)

  spec spacings = cells.spacings

  require every k in 0..lanes { spacings.tolerances[k] == quantizer.tolerance(fine[k]) }

  spec codes = spans.codes(densities, spacings)
  claim quantizer.are_codes(codes, densities, cells.bases, fine, cells.thresholds)

  prove every k in 0..lanes {
    if cells.bases[k] <= densities[k] { codes[k] == cells.at(k).code(densities[k]) }
  } by {
    span_gives_code(spans.at(k), spacings.at(k), cells.at(k), densities[k])
  }

  prove every k in 0..lanes {
    if has_each_between(cells.thresholds, quantizer.thresholds, cells.bases[k], densities[k]) {
      cells.at(k).code(densities[k]) == quantizer.cells(cells.bases[k], fine[k]).code(densities[k])
    }
  } by {
    other_thresholds_are_ignored(
      quantizer.cells(cells.bases[k], fine[k]),
      cells.thresholds,
      densities[k],
    )
  }
}
