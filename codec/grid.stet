// Rounds densities to small codes, and back, without crossing a threshold.
//
// A grid cuts the densities from its base upward into cells of 2 * tolerance + 1, and starts a new
// cell at each threshold. A density's code is the number of its cell. A code stands for the middle
// of its cell, which is nudged down if a threshold has cut the cell short.

import ./materials { material_of }

// A block is a cube of voxels that are rounded together. x varies fastest, and z slowest.
pub const block_side = 4
pub const block_volume = 64
pub type Block = [u16; block_volume]

pub const max_width = 16
pub type Width = Int where 0 <= it <= max_width

// The width is the number of bits in a code. If it's 0, every voxel has the density `base`.
pub data Grid { base: u16, width: Width, is_fine: Bool }

// The size of a grid's cells.
type Spacing { tolerance: u16, step: u16, reciprocal: u16 }
  claim @step == 2 * @tolerance + 1 and @reciprocal == 65535 / @step

fn Spacing.new(tolerance: u16) -> Spacing {
  claim result.tolerance == min(tolerance, 32767)

  // The step has to fit a 16-bit lane. Rounding by less than was allowed does no harm.
  used = min(tolerance, 32767)
  step = 2 * used + 1
  Spacing { tolerance: used, step, reciprocal: 65535 / step }
}

// Divides by the step. Vectors can't divide, so this multiplies, which falls short by at most 1.
inline fn Spacing.divide(self, n: u16) -> u16 {
  claim result == n / @step

  estimate = u16.wrap((u32(n) * u32(@reciprocal)) >> 16)
  proof estimate_is_close(n, @step, @reciprocal, estimate)
  estimate +% if n -% estimate *% @step >= @step { 1 } else { 0 }
}

proof fn estimate_is_close(n: Int, step: Int, reciprocal: Int, estimate: Int) {
  require 0 <= n < 65536, 0 < step < 65536
  require reciprocal == 65535 / step, estimate == n * reciprocal / 65536
  claim 0 <= n - estimate * step < 2 * step
  claim n / step == estimate + if n - estimate * step >= step { 1 } else { 0 }

  prove n * (65536 - step) <= n * reciprocal * step <= n * 65535
}

// The part of a grid that's in one material. Both ends are included.
type Span { material: Size, low: u16, high: u16, first_code: u16 }

// This and `density` wrap because they also run on lanes outside the span, whose results are
// unused.
inline fn Span.code(self, density: u16, spacing: Spacing) -> u16 {
  @first_code +% spacing.divide(density -% @low)
}

inline fn Span.density(self, code: u16, spacing: Spacing) -> u16 {
  cell_start = @low +% (code -% @first_code) *% spacing.step
  min(cell_start.saturating_add(spacing.tolerance), @high)
}

// A density in a span has one of the span's codes, and that stands for a density which is still in
// the span and within the tolerance. No code is larger than its density, so a span's first code is
// never above its low end.
pub proof fn rounding_is_safe(span: Span, spacing: Spacing, density: u16) {
  require span.first_code <= span.low <= density <= span.high

  spec code = span.code(density, spacing)
  spec rounded = span.density(code, spacing)
  claim span.first_code <= code <= span.code(span.high, spacing) and code <= density
  claim span.low <= rounded <= span.high
  claim density - spacing.tolerance <= rounded <= density + spacing.tolerance
}

// What all the grids of a scan have in common.
pub type Quantizer { thresholds: List<u16>, fine: Spacing, coarse: Spacing }

pub fn Quantizer.new(settings: materials.Settings) -> Quantizer {
  Quantizer {
    thresholds: settings.thresholds,
    fine: Spacing(settings.fine_tolerance),
    coarse: Spacing(settings.coarse_tolerance),
  }
}

inline fn Quantizer.spacing(self, is_fine: Bool) -> Spacing {
  if is_fine { @fine } else { @coarse }
}

inline fn Quantizer.span(self, material: Size, low: u16, first_code: u16) -> Span {
  high = if @thresholds.get(material) is some(next) { next - 1 } else { 65535 }
  Span { material, low, high, first_code }
}

// Calls `visit` with each span of the grid that starts at `base`, for as long as it returns true.
inline fn Quantizer.each_span(self, base: u16, spacing: Spacing, visit: fn(Span) -> Bool) {
  var span = @span(material_of(base, @thresholds), base, 0)
  while visit(span) and span.material < @thresholds.size {
    decreases @thresholds.size - span.material

    span = @span(span.material + 1, span.high + 1, span.code(span.high, spacing) + 1)
  }
}

// Returns the narrowest grid that holds the densities from `low` to `high`.
pub inline fn Quantizer.fit(self, low: u16, high: u16, is_fine: Bool) -> Grid {
  require low <= high

  spacing = @spacing(is_fine)
  var last_code = u16(0)
  @each_span(low, spacing, span => {
    last_code = span.code(high, spacing)
    span.high < high
  })

  base = if last_code == 0 { low + (high - low) / 2 } else { low }
  Grid { base, width: last_code.bit_width(), is_fine }
}

// Returns the codes of densities that the grid was fitted to.
pub inline fn Quantizer.codes(self, grid: Grid, densities: Block) -> Block {
  var codes: Block = [0; block_volume]
  if grid.width == 0 { return codes }
  spacing = @spacing(grid.is_fine)
  @each_span(grid.base, spacing, span => {
    for k in 0..block_volume {
      codes[k] = if densities[k] >= span.low { span.code(densities[k], spacing) } else { codes[k] }
    }

    grid.goes_past(span, spacing)
  })

  codes
}

pub inline fn Quantizer.densities(self, grid: Grid, codes: Block) -> Block {
  var densities: Block = [grid.base; block_volume]
  if grid.width == 0 { return densities }
  spacing = @spacing(grid.is_fine)
  @each_span(grid.base, spacing, span => {
    for k in 0..block_volume {
      rounded = span.density(codes[k], spacing)
      densities[k] = if codes[k] >= span.first_code { rounded } else { densities[k] }
    }

    grid.goes_past(span, spacing)
  })

  densities
}

// Whether the grid has codes for densities above the span.
inline fn Grid.goes_past(self, span: Span, spacing: Spacing) -> Bool {
  Int(span.code(span.high, spacing)) + 1 < 1 << @width
}
