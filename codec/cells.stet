// What rounding has to do, in the words that claims use. Nothing here is built.

// Whether there's no threshold with one of the densities below it, and the other not.
pub spec fn are_on_same_side(a: Int, b: Int, thresholds: [u16]) -> Bool {
  every threshold in thresholds { (a < threshold) == (b < threshold) }
}

// The package's promise about one voxel.
pub spec fn is_faithful(rounded: Int, density: Int, tolerance: Int, thresholds: [u16]) -> Bool {
  are_on_same_side(rounded, density, thresholds)
    and density - tolerance <= rounded <= density + tolerance
}

pub spec fn is_rising(thresholds: [u16]) -> Bool {
  every j in 0..thresholds.size {
    every i in 0..j { thresholds[i] < thresholds[j] }
  }
}

// The cells of one grid, a density at a time.
pub spec data Cells { base: Int, tolerance: Int, thresholds: [u16] }

// The first density in a density's cell. A cell ends when it's full, or at a threshold.
pub spec fn Cells.start(self, density: Int) -> Int {
  decreases density - @base

  if density <= @base { return @base }
  previous = @start(density - 1)
  if @thresholds.has(density) or density - previous > 2 * @tolerance { density } else { previous }
}

// The number of a density's cell.
pub spec fn Cells.code(self, density: Int) -> Int {
  decreases density - @base
  claim 0 <= result <= max(density - @base, 0)

  if density <= @base { return 0 }
  @code(density - 1) + Int(@start(density) == density)
}

// Goes up from a density by some steps, but stops at the last density of its material.
pub spec fn step_up(density: Int, steps: Int, thresholds: [u16]) -> Int {
  decreases steps
  claim density <= result <= density + max(steps, 0)
  claim are_on_same_side(result, density, thresholds)
  claim result >= density + steps or result >= 65535 or thresholds.has(result + 1)
  claim result <= max(density, 65535)

  if steps <= 0 or density >= 65535 or thresholds.has(density + 1) { return density }
  step_up(density + 1, steps - 1, thresholds)
}

// A grid's width is the number of bits in a code. If that's 0, every voxel decodes to its base.
pub spec data Grid { cells: Cells, width: Int }

// What's stored for a density.
pub spec fn Grid.code(self, density: Int) -> Int {
  if @width <= 0 { 0 } else { @cells.code(density) }
}

// What a density decodes to: the middle of its cell, nudged down if a threshold cuts that short.
pub spec fn Grid.rounded(self, density: Int) -> Int {
  if @width <= 0 { return @cells.base }
  step_up(@cells.start(density), @cells.tolerance, @cells.thresholds)
}

// Whether a density can be stored on it.
pub spec fn Grid.holds(self, density: Int) -> Bool {
  if @width <= 0 {
    is_faithful(@cells.base, density, @cells.tolerance, @cells.thresholds)
  } else {
    @cells.base <= density and @cells.code(density) < 1 << min(@width, 16)
  }
}

pub spec fn Grid.holds_all(self, low: Int, high: Int) -> Bool {
  opaque
  every density in low..high + 1 { @holds(density) }
}

// Whether `decoded` is the rounding of every density that's stored as this code.
pub spec fn Grid.decodes(self, code: Int, decoded: Int) -> Bool {
  opaque
  every density in 0..65536 {
    if @holds(density) and @code(density) == code { decoded == @rounded(density) }
  }
}

// Rounding keeps a density on its side of every threshold, and within the tolerance.
pub proof fn rounding_is_faithful(grid: Grid, density: u16) {
  require grid.cells.tolerance >= 0, grid.holds(density)
  claim is_faithful(grid.rounded(density), density, grid.cells.tolerance, grid.cells.thresholds)

  // A density is rounded to one in its own cell.
  if grid.width > 0 { cell_is_small(grid.cells, density) }
}

// A cell is at most two tolerances wide, and has no threshold inside it.
proof fn cell_is_small(cells: Cells, density: Int) {
  require cells.tolerance >= 0, cells.base <= density
  claim 0 <= density - cells.start(density) <= 2 * cells.tolerance
  claim are_on_same_side(cells.start(density), density, cells.thresholds)
  decreases density - cells.base

  if density > cells.base { cell_is_small(cells, density - 1) }
}

pub proof fn codes_rise(cells: Cells, low: Int, high: Int) {
  require low <= high
  claim cells.code(low) <= cells.code(high)
}

// Between thresholds, a code can be found by dividing.
pub proof fn code_in_span(cells: Cells, low: Int, density: Int) {
  require cells.tolerance >= 0, cells.base <= low <= density
  require low == cells.base or cells.thresholds.has(low)
  require every threshold in cells.thresholds { threshold <= low or threshold > density }

  spec step = 2 * cells.tolerance + 1
  claim cells.code(density) == cells.code(low) + (density - low) / step
  claim cells.start(density) == density - (density - low) % step

  decreases density - low

  if low < density { code_in_span(cells, low, density - 1) }
}

// Whether `given` is drawn from `all` in order, and has each that's above `low` and not above
// `high`.
pub spec fn has_each_between(given: [u16], all: [u16], low: Int, high: Int) -> Bool {
  is_rising(given)
    and (every threshold in given { all.has(threshold) })
    and every threshold in all {
      if low < threshold <= high { given.has(threshold) }
    }
}

// A density's code depends only on the thresholds between the base and it.
pub proof fn other_thresholds_are_ignored(cells: Cells, given: [u16], density: Int) {
  require has_each_between(given, cells.thresholds, cells.base, density)

  spec fewer = Cells { ..cells, thresholds: given }
  claim fewer.code(density) == cells.code(density) and fewer.start(density) == cells.start(density)

  decreases density - cells.base

  if density > cells.base { other_thresholds_are_ignored(cells, given, density - 1) }
}

// Densities that share the first cell are in one material, and at most two tolerances apart.
proof fn first_cell_is_small(cells: Cells, density: Int) {
  require cells.tolerance >= 0, cells.base <= density, cells.code(density) == 0
  claim cells.start(density) == cells.base and density - cells.base <= 2 * cells.tolerance
  claim are_on_same_side(cells.base, density, cells.thresholds)
  decreases density - cells.base

  if density > cells.base { first_cell_is_small(cells, density - 1) }
}

// A grid holds all the densities up to `high` if it's wide enough for the code of that. If the code
// is 0, so does the grid with no width whose base is in the middle.
pub proof fn fitted_grid_holds_all(cells: Cells, high: Int, grid: Grid) {
  spec base = if grid.width == 0 { cells.base + (high - cells.base) / 2 } else { cells.base }

  require cells.tolerance >= 0, cells.base <= high, grid.cells == Cells { ..cells, base }
  require 0 <= grid.width <= 16, cells.code(high) < 1 << grid.width

  claim grid.holds_all(cells.base, high)

  if grid.width == 0 { first_cell_is_small(cells, high) }

  // Codes rise with densities, so a width that fits the highest one's code fits them all.
  prove every density in cells.base..high + 1 { cells.code(density) <= cells.code(high) } by {
    codes_rise(cells, density, high)
  }
}
