// Rounds densities to small codes, and back, without crossing a threshold.
//
// A grid cuts the densities from its base upward into cells of 2 * tolerance + 1, and starts a new
// cell at each threshold. A density's code is the number of its cell. A code stands for the middle
// of its cell, which is nudged down if a threshold has cut the cell short.

part proofs/decoding, proofs/spans

import masks
import ./cells {
  Cells, Grid, code_in_span, codes_rise, fitted_grid_holds_all, has_each_between, is_rising,
  other_thresholds_are_ignored, step_up,
}
import ./extremes { Extremes }
import ./materials
import ./rows { Row, lanes }

// A block is a cube of voxels that are rounded together. x varies fastest, and z slowest.
pub const block_side = 4
pub const block_volume = 64

pub const max_width = 16

// A grid for each lane of a row. Its width is the number of bits in a code. If that's 0, every
// voxel has the density of its base. A lane of `fine` is 0 if its grid is coarse.
pub type Grids { pub readonly bases: Row, pub readonly widths: Row, pub readonly fine: Row }
  claim every width in @widths { width <= max_width }

pub inline fn Grids.new(bases: Row, widths: Row, fine: Row) -> Grids {
  proved require every width in widths { width <= max_width }

  Grids { bases, widths, fine }
}

// The size of a grid's cells.
type Spacing { tolerance: u16, step: u16, reciprocal: u16 }
  claim is_spacing(@tolerance, @step, @reciprocal)

spec fn is_spacing(tolerance: Int, step: Int, reciprocal: Int) -> Bool {
  tolerance >= 0 and step == 2 * tolerance + 1 and reciprocal == 65535 / step
}

fn Spacing.new(tolerance: u16) -> Spacing {
  claim result.tolerance == min(tolerance, 32767)

  // The step has to fit a 16-bit lane. Rounding by less than was allowed does no harm.
  used = min(tolerance, 32767)
  step = 2 * used + 1
  Spacing { tolerance: used, step, reciprocal: 65535 / step }
}

// Divides by the step. Vectors can't divide, so this multiplies, which falls short by at most 1.
inline fn Spacing.divide(self, n: u16) -> u16 {
  claim result == n / @step

  estimate = u16.wrap((u32(n) * u32(@reciprocal)) >> 16)
  proof estimate_is_close(n, @step, @reciprocal, estimate)
  estimate +% if n -% estimate *% @step >= @step { 1 } else { 0 }
}

// The part of a grid that's in one material. Both ends are included.
type Span { low: u16, high: u16, first_code: u16 }

// This and `density` wrap because they also run on lanes outside the span, whose results are
// unused.
inline fn Span.code(self, density: u16, spacing: Spacing) -> u16 {
  @first_code +% spacing.divide(density -% @low)
}

// Returns the density that's `offset` above the start of a code's cell, or else the span's last.
inline fn Span.density(self, code: u16, spacing: Spacing, offset: u16) -> u16 {
  // Written this way, one product is the same for every span, and the other for every code.
  cell_start = @low -% @first_code *% spacing.step +% code *% spacing.step
  min(cell_start.saturating_add(offset), @high)
}

// Returns the span that starts at a threshold, unless this one starts at or above it. Then, as
// always if the threshold is 0, `next_code` may wrap and is unused.
inline fn Span.crossed(self, threshold: u16, spacing: Spacing) -> Span {
  next_code = @code(threshold -% 1, spacing) +% 1
  first_code = if @low < threshold { next_code } else { 0 }
  Span { low: max(@low, threshold), high: 65535, first_code }
}

// What all the grids of a scan have in common.
pub type Quantizer {
  pub readonly thresholds: List<u16>,
  fine: Spacing,
  coarse: Spacing,

  // The highest density of each material, leaving out the empty one below a threshold of 0.
  highs: List<u16>,

  // For each high byte, the place in `highs` of the first material that has such a density.
  first_highs: List<u16>,
}
  claim is_rising(@thresholds)
  claim are_highs(@highs, @thresholds)
  claim @first_highs.size == 256 and every byte, first in @first_highs {
    first < @highs.size and (first == 0 or @highs[first - 1] < 256 * byte)
  }

spec fn are_highs(highs: [u16], thresholds: [u16]) -> Bool {
  highs.size > 0
    and highs.size <= 65536
    and highs[highs.size - 1] == 65535
    and is_rising(highs)
    and (every high in highs { high == 65535 or thresholds.has(high + 1) })
    and every threshold in thresholds { threshold == 0 or highs.has(threshold - 1) }
}

pub fn Quantizer.new(settings: materials.Settings) -> Quantizer {
  proved require is_rising(settings.thresholds)
  claim result.is_for(settings)

  highs = highs_of(settings.thresholds)
  Quantizer {
    thresholds: settings.thresholds,
    first_highs: List.filled_by(256, byte => u16(highs.partition_point(high => high < 256 * byte))),
    highs,
    fine: Spacing(settings.fine_tolerance),
    coarse: Spacing(settings.coarse_tolerance),
  }
}

fn highs_of(thresholds: [u16]) -> List<u16> {
  proved require is_rising(thresholds)
  claim are_highs(result, thresholds)

  rest = if thresholds.first() == 0 { thresholds[1..] } else { thresholds }
  highs = rest.map(threshold => threshold - 1) + [65535]
  prove every i in 0..rest.size { highs[i] == rest[i] - 1 and highs[i] >= i }
  highs
}

// Whether it has a scan's thresholds, and tolerances that are no looser.
pub spec fn Quantizer.is_for(self, settings: materials.Settings) -> Bool {
  @thresholds == settings.thresholds
    and @fine.tolerance == min(settings.fine_tolerance, 32767)
    and @coarse.tolerance == min(settings.coarse_tolerance, 32767)
}

// How far a grid may move a density, given its lane of `fine`.
pub spec fn Quantizer.tolerance(self, is_fine: u16) -> u16 {
  if is_fine != 0 { @fine.tolerance } else { @coarse.tolerance }
}

// The cells of a grid, given all of the scan's thresholds.
pub spec fn Quantizer.cells(self, base: u16, is_fine: u16) -> Cells {
  Cells { base, tolerance: @tolerance(is_fine), thresholds: @thresholds }
}

// The grid of one lane.
pub spec fn Quantizer.grid(self, grids: Grids, lane: Int) -> Grid {
  require 0 <= lane < lanes

  Grid { cells: @cells(grids.bases[lane], grids.fine[lane]), width: grids.widths[lane] }
}

// A spacing for each lane.
type Spacings { tolerances: Row, steps: Row, reciprocals: Row }
  claim every k in 0..lanes { is_spacing(@tolerances[k], @steps[k], @reciprocals[k]) }

inline fn Spacings.at(self, lane: Int) -> Spacing {
  Spacing { tolerance: @tolerances[lane], step: @steps[lane], reciprocal: @reciprocals[lane] }
}

// Returns the coarse spacing in the lanes where `is_fine` is 0, and the fine one in the others.
inline fn Quantizer.spacings(self, is_fine: Row) -> Spacings {
  claim every k in 0..lanes { result.tolerances[k] == @tolerance(is_fine[k]) }

  (fine, coarse) = (@fine, @coarse)
  var tolerances: Row = [0; lanes], steps: Row = [0; lanes], reciprocals: Row = [0; lanes]
  for k in 0..lanes {
    tolerances[k] = if is_fine[k] != 0 { fine.tolerance } else { coarse.tolerance }
    steps[k] = if is_fine[k] != 0 { fine.step } else { coarse.step }
    reciprocals[k] = if is_fine[k] != 0 { fine.reciprocal } else { coarse.reciprocal }
  }

  Spacings { tolerances, steps, reciprocals }
}

// The span that each lane's grid has reached, on its way up through the thresholds.
type Spans { lows: Row, first_codes: Row }

inline fn Spans.at(self, lane: Int) -> Span {
  Span { low: @lows[lane], high: 65535, first_code: @first_codes[lane] }
}

inline fn Spans.cross(edit self, threshold: u16, spacings: Spacings) {
  claim every k in 0..lanes {
    @at(k) == (old self).at(k).crossed(threshold, spacings.at(k))
  }

  for k in 0..lanes {
    next = @at(k).crossed(threshold, spacings.at(k))
    (@lows[k], @first_codes[k]) = (next.low, next.first_code)
  }
}

// Returns the spans that were just reached, in the lanes whose densities are at or above their
// threshold, and these in the others.
inline fn Spans.catch_up(self, reached: Spans, densities: Row, threshold: u16) -> Spans {
  claim every k in 0..lanes {
    result.at(k) == if densities[k] >= threshold { reached.at(k) } else { @at(k) }
  }

  var spans = self
  for k in 0..lanes {
    is_above = densities[k] >= threshold
    spans.lows[k] = if is_above { reached.lows[k] } else { @lows[k] }
    spans.first_codes[k] = if is_above { reached.first_codes[k] } else { @first_codes[k] }
  }

  spans
}

inline fn Spans.codes(self, densities: Row, spacings: Spacings) -> Row {
  claim every k in 0..lanes { result[k] == @at(k).code(densities[k], spacings.at(k)) }

  var codes = densities
  for k in 0..lanes { codes[k] = @at(k).code(densities[k], spacings.at(k)) }
  codes
}

// Whether each lane has the code that all of the scan's thresholds give its density, if the lane's
// base isn't above that density and `given` has the thresholds between them.
pub spec fn Quantizer.are_codes(
  self,
  codes: Row,
  densities: Row,
  bases: Row,
  fine: Row,
  given: [u16],
) -> Bool {
  opaque
  every k in 0..lanes {
    if bases[k] <= densities[k] and has_each_between(given, @thresholds, bases[k], densities[k]) {
      codes[k] == @cells(bases[k], fine[k]).code(densities[k])
    }
  }
}

// Returns the codes of some rows of densities, where each lane has its own grid. `thresholds` has
// to include each one that's above a lane's base and not above one of its densities.
pub inline fn Quantizer.codes<n>(
  self,
  bases: Row,
  fine: Row,
  thresholds: [u16],
  densities: [Row; n],
) -> [Row; n] {
  proved require is_rising(thresholds)
  claim every row in 0..n {
    @are_codes(result[row], densities[row], bases, fine, thresholds)
  }

  spacings = @spacings(fine)
  spec all_cells = LaneCells { bases, spacings, thresholds }
  var reached = Spans { lows: bases, first_codes: [0; lanes] }, spans = [reached; n]
  for count, threshold in thresholds {
    invariant every row in 0..n { spans[row].are_last_below(densities[row], count, all_cells) }

    proof lanes_reach_next_spans(reached, all_cells, count)
    reached.cross(threshold, spacings)
    for row in 0..n {
      proof lanes_catch_up(spans[row], reached, densities[row], all_cells, count)
      spans[row] = spans[row].catch_up(reached, densities[row], threshold)
    }
  }

  var codes = densities
  for row in 0..n {
    proof lanes_give_codes(self, spans[row], densities[row], fine, all_cells)
    codes[row] = spans[row].codes(densities[row], spacings)
  }

  codes
}

// Returns the narrowest grids that hold the given densities. `thresholds` is as for `codes`.
pub inline fn Quantizer.fit(self, extremes: Extremes, fine: Row, thresholds: [u16]) -> Grids {
  proved require is_rising(thresholds)
  claim result.fine == fine and every width in result.widths { width <= max_width }
  claim every k in 0..lanes {
    (low, high) = (extremes.lows[k], extremes.highs[k])
    if low <= high and has_each_between(thresholds, @thresholds, low, high) {
      @grid(result, k).holds_all(low, high)
        and result.widths[k] == u16(@cells(low, fine[k]).code(high)).bit_width()
        and result.bases[k] == if result.widths[k] == 0 { low + (high - low) / 2 } else { low }
    }
  }

  (lows, highs) = (extremes.lows, extremes.highs)
  last_codes = @codes(lows, fine, thresholds, [highs])[0]
  var grids = Grids { bases: lows, widths: [0; lanes], fine }
  for k in 0..lanes {
    grids.bases[k] = if last_codes[k] == 0 { lows[k] + (highs[k] - lows[k]) / 2 } else { lows[k] }
    grids.widths[k] = u16(last_codes[k].bit_width())
  }

  prove every k in 0..lanes {
    if lows[k] <= highs[k] and has_each_between(thresholds, @thresholds, lows[k], highs[k]) {
      @grid(grids, k).holds_all(lows[k], highs[k])
    }
  } by {
    fitted_grid_holds_all(@cells(lows[k], fine[k]), highs[k], @grid(grids, k))
  }

  grids
}

// Returns the densities of the codes that reach these spans, which end at `high`. The other lanes
// keep their earlier densities.
inline fn Spans.densities(
  self,
  high: u16,
  codes: Row,
  spacings: Spacings,
  offsets: Row,
  earlier: Row,
) -> Row {
  claim every k in 0..lanes {
    density = Span { ..@at(k), high }.density(codes[k], spacings.at(k), offsets[k])
    result[k] == if codes[k] >= @first_codes[k] { density } else { earlier[k] }
  }

  var densities = earlier
  for k in 0..lanes {
    density = Span { ..@at(k), high }.density(codes[k], spacings.at(k), offsets[k])
    densities[k] = if codes[k] >= @first_codes[k] { density } else { earlier[k] }
  }

  densities
}

// Whether each lane has the density that its code stands for.
pub spec fn Quantizer.are_densities(self, densities: Row, codes: Row, grids: Grids) -> Bool {
  every k in 0..lanes { @grid(grids, k).decodes(codes[k], densities[k]) }
}

// Returns the densities of some rows of codes, where each lane has its own grid. `lowest` is the
// lowest of their bases.
pub inline fn Quantizer.densities<n>(self, grids: Grids, lowest: u16, codes: [Row; n]) -> [Row; n] {
  proved require every base in grids.bases { lowest <= base }
  claim every row in 0..n { @are_densities(result[row], codes[row], grids) }

  spacings = @spacings(grids.fine)

  // A grid with no width stands for its base, and not for the middle of a cell.
  var offsets: Row = [0; lanes]
  for k in 0..lanes {
    offsets[k] = if grids.widths[k] == 0 { 0 } else { spacings.tolerances[k] }
  }

  // Each pass overwrites the densities whose codes reach its material. A lane whose grid starts
  // above that material keeps a first code of 0, so the next pass overwrites all of it.
  var densities = codes, reached = Spans { lows: grids.bases, first_codes: [0; lanes] }
  (highest, highs) = (highest_of(codes), @highs[@first_highs[lowest >> 8]..])
  spec all_cells = LaneCells { bases: grids.bases, spacings, thresholds: @thresholds }
  spec decoding = Decoding { cells: all_cells, offsets, codes }
  for count, high in highs {
    spec from = if count == 0 { Int(lowest) } else { highs[count - 1] + 1 }

    // Every code that stands for a density below this material has been decoded.
    invariant decoding.is_done_below(from, densities)

    proof span_is_decoded(decoding, reached, from, high, densities)
    for row in 0..n {
      densities[row] = reached.densities(high, codes[row], spacings, offsets, densities[row])
    }

    prove decoding.is_done_below(high + 1, densities)
    if high == 65535 { break }
    proof lanes_cross(reached, from, high + 1, all_cells)
    reached.cross(high + 1, spacings)
    if masks.bitmask_x32(k => highest[k] >= reached.first_codes[k]) == 0 {
      prove every k in 0..lanes { highest[k] < reached.first_codes[k] }
      proof no_code_is_left(decoding, reached, high + 1, densities)
      break
    }
  }

  proof all_is_decoded(decoding, self, grids, densities)
  densities
}

inline fn highest_of<n>(rows: [Row; n]) -> Row {
  claim every row in 0..n {
    every k in 0..lanes { rows[row][k] <= result[k] }
  }

  var highest = rows[0]
  for row in 1..n {
    for k in 0..lanes { highest[k] = max(highest[k], rows[row][k]) }
  }

  highest
}
