// Rounds densities to small codes, and back, without crossing a threshold.
//
// A grid cuts the densities from its base upward into cells of 2 * tolerance + 1, and starts a new
// cell at each threshold. A density's code is the number of its cell. A code stands for the middle
// of its cell, which is nudged down if a threshold has cut the cell short.

import masks
import ./materials { material_of }
import ./rows { Row, lanes }

// A block is a cube of voxels that are rounded together. x varies fastest, and z slowest.
pub const block_side = 4
pub const block_volume = 64
pub type Block = [u16; block_volume]

pub const max_width = 16
pub type Width = Int where 0 <= it <= max_width

// The width is the number of bits in a code. If it's 0, every voxel has the density `base`.
pub data Grid { base: u16, width: Width, is_fine: Bool }

// A grid for each lane of a row. A lane of `fine` is 0 if its grid is coarse.
pub data Grids { bases: Row, widths: Row, fine: Row }

// The size of a grid's cells.
type Spacing { tolerance: u16, step: u16, reciprocal: u16 }

// This isn't a claim on the type, since vector code takes spacings apart and puts them together.
spec fn Spacing.is_valid(self) -> Bool {
  @step == 2 * @tolerance + 1 and @reciprocal == 65535 / @step
}

fn Spacing.new(tolerance: u16) -> Spacing {
  claim result.tolerance == min(tolerance, 32767) and result.is_valid()

  // The step has to fit a 16-bit lane. Rounding by less than was allowed does no harm.
  used = min(tolerance, 32767)
  step = 2 * used + 1
  Spacing { tolerance: used, step, reciprocal: 65535 / step }
}

// Divides by the step. Vectors can't divide, so this multiplies, which falls short by at most 1.
inline fn Spacing.divide(self, n: u16) -> u16 {
  claim if @is_valid() { result == n / @step }

  estimate = u16.wrap((u32(n) * u32(@reciprocal)) >> 16)
  proof {
    if @is_valid() { estimate_is_close(n, @step, @reciprocal, estimate) }
  }

  estimate +% if n -% estimate *% @step >= @step { 1 } else { 0 }
}

proof fn estimate_is_close(n: Int, step: Int, reciprocal: Int, estimate: Int) {
  require 0 <= n < 65536, 0 < step < 65536
  require reciprocal == 65535 / step, estimate == n * reciprocal / 65536
  claim 0 <= n - estimate * step < 2 * step
  claim n / step == estimate + if n - estimate * step >= step { 1 } else { 0 }

  prove n * (65536 - step) <= n * reciprocal * step <= n * 65535
}

// The part of a grid that's in one material. Both ends are included.
type Span { material: Size, low: u16, high: u16, first_code: u16 }

// This and `density` wrap because they also run on lanes outside the span, whose results are
// unused.
inline fn Span.code(self, density: u16, spacing: Spacing) -> u16 {
  @first_code +% spacing.divide(density -% @low)
}

inline fn Span.density(self, code: u16, spacing: Spacing) -> u16 {
  // Written this way, one product is the same for every span, and the other for every code.
  cell_start = @low -% @first_code *% spacing.step +% code *% spacing.step
  min(cell_start.saturating_add(spacing.tolerance), @high)
}

// A density in a span has one of the span's codes, and that stands for a density which is still in
// the span and within the tolerance. No code is larger than its density, so a span's first code is
// never above its low end.
pub proof fn rounding_is_safe(span: Span, spacing: Spacing, density: u16) {
  require spacing.is_valid(), span.first_code <= span.low <= density <= span.high

  spec code = span.code(density, spacing)
  spec rounded = span.density(code, spacing)
  claim span.first_code <= code <= span.code(span.high, spacing) and code <= density
  claim span.low <= rounded <= span.high
  claim density - spacing.tolerance <= rounded <= density + spacing.tolerance
}

// What all the grids of a scan have in common.
pub type Quantizer {
  thresholds: List<u16>,
  fine: Spacing,
  coarse: Spacing,

  // The highest density of each material, leaving out the empty one below a threshold of 0.
  highs: List<u16>,

  // For each high byte, the place in `highs` of the first material that has such a density.
  first_highs: List<u16>,
}

pub fn Quantizer.new(settings: materials.Settings) -> Quantizer {
  highs = settings.thresholds.filter_map(threshold => threshold.checked_sub(1)) + [65535]
  Quantizer {
    thresholds: settings.thresholds,
    first_highs: List.filled_by(256, byte => u16(highs.partition_point(high => high < 256 * byte))),
    highs,
    fine: Spacing(settings.fine_tolerance),
    coarse: Spacing(settings.coarse_tolerance),
  }
}

inline fn Quantizer.spacing(self, is_fine: Bool) -> Spacing {
  if is_fine { @fine } else { @coarse }
}

inline fn Quantizer.span(self, material: Size, low: u16, first_code: u16) -> Span {
  high = if @thresholds.get(material) is some(next) { next - 1 } else { 65535 }
  Span { material, low, high, first_code }
}

// Calls `visit` with each span of the grid that starts at `base`, for as long as it returns true.
inline fn Quantizer.each_span(self, base: u16, spacing: Spacing, visit: fn(Span) -> Bool) {
  var span = @span(material_of(base, @thresholds), base, 0)
  while visit(span) and span.material < @thresholds.size {
    decreases @thresholds.size - span.material

    span = @span(span.material + 1, span.high + 1, span.code(span.high, spacing) + 1)
  }
}

// Returns the narrowest grid that holds the densities from `low` to `high`.
pub inline fn Quantizer.fit(self, low: u16, high: u16, is_fine: Bool) -> Grid {
  require low <= high

  spacing = @spacing(is_fine)
  var last_code = u16(0)
  @each_span(low, spacing, span => {
    last_code = span.code(high, spacing)
    span.high < high
  })

  base = if last_code == 0 { low + (high - low) / 2 } else { low }
  Grid { base, width: last_code.bit_width(), is_fine }
}

// Returns the codes of densities that the grid was fitted to.
pub inline fn Quantizer.codes(self, grid: Grid, densities: Block) -> Block {
  var codes: Block = [0; block_volume]
  if grid.width == 0 { return codes }
  spacing = @spacing(grid.is_fine)
  @each_span(grid.base, spacing, span => {
    for k in 0..block_volume {
      codes[k] = if densities[k] >= span.low { span.code(densities[k], spacing) } else { codes[k] }
    }

    grid.goes_past(span, spacing)
  })

  codes
}

// A spacing for each lane.
type Spacings { tolerances: Row, steps: Row, reciprocals: Row }

inline fn Spacings.at(self, lane: Int) -> Spacing {
  Spacing { tolerance: @tolerances[lane], step: @steps[lane], reciprocal: @reciprocals[lane] }
}

// Returns the coarse spacing in the lanes where `is_fine` is 0, and the fine one in the others.
inline fn Quantizer.spacings(self, is_fine: Row) -> Spacings {
  (fine, coarse) = (@fine, @coarse)
  var spacings = Spacings { tolerances: [0; lanes], steps: [0; lanes], reciprocals: [0; lanes] }
  for k in 0..lanes {
    spacings.tolerances[k] = if is_fine[k] != 0 { fine.tolerance } else { coarse.tolerance }
    spacings.steps[k] = if is_fine[k] != 0 { fine.step } else { coarse.step }
    spacings.reciprocals[k] = if is_fine[k] != 0 { fine.reciprocal } else { coarse.reciprocal }
  }

  spacings
}

// Returns the densities of some rows of codes, where each lane has its own grid. `lowest` is the
// lowest of their bases.
pub inline fn Quantizer.densities<n>(self, grids: Grids, lowest: u16, codes: [Row; n]) -> [Row; n] {
  var spacings = @spacings(grids.fine)

  // A grid with no width stands for its base, and not for the middle of a cell.
  for k in 0..lanes {
    spacings.tolerances[k] = if grids.widths[k] == 0 { 0 } else { spacings.tolerances[k] }
  }

  var highest = codes[0]
  for row in 1..n {
    for k in 0..lanes { highest[k] = max(highest[k], codes[row][k]) }
  }

  // Each pass overwrites the densities whose codes reach its material. A lane whose grid starts
  // above that material keeps a first code of 0, so the next pass overwrites all of it.
  var densities = codes, lows = grids.bases, first_codes: Row = [0; lanes]
  for high in @highs[@first_highs[lowest >> 8]..] {
    for row in 0..n {
      for k in 0..lanes {
        span = Span { material: 0, low: lows[k], high, first_code: first_codes[k] }
        density = span.density(codes[row][k], spacings.at(k))
        densities[row][k] = if codes[row][k] >= span.first_code {
          density
        } else {
          densities[row][k]
        }
      }
    }

    if high == 65535 { break }
    for k in 0..lanes {
      span = Span { material: 0, low: lows[k], high, first_code: first_codes[k] }
      first_codes[k] = if span.low <= high { span.code(high, spacings.at(k)) +% 1 } else { 0 }
      lows[k] = max(span.low, high + 1)
    }

    if masks.bitmask_x32(k => highest[k] >= first_codes[k]) == 0 { break }
  }

  densities
}

// Whether the grid has codes for densities above the span.
inline fn Grid.goes_past(self, span: Span, spacing: Spacing) -> Bool {
  Int(span.code(span.high, spacing)) + 1 < 1 << @width
}
