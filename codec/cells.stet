// What rounding has to do, in the words that claims use. Nothing here is built.

// Whether there's no threshold with one of the densities below it, and the other not.
pub spec fn are_on_same_side(a: Int, b: Int, thresholds: [u16]) -> Bool {
  every threshold in thresholds { (a < threshold) == (b < threshold) }
}

// The package's promise about one voxel.
pub spec fn is_faithful(rounded: Int, density: Int, tolerance: Int, thresholds: [u16]) -> Bool {
  are_on_same_side(rounded, density, thresholds)
    and density - tolerance <= rounded <= density + tolerance
}

pub spec fn is_rising(thresholds: [u16]) -> Bool {
  every j in 0..thresholds.size {
    every i in 0..j { thresholds[i] < thresholds[j] }
  }
}

// The cells of one grid, a density at a time.
pub spec data Cells { base: Int, tolerance: Int, thresholds: [u16] }

// The first density in a density's cell. A cell ends when it's full, or at a threshold.
pub spec fn Cells.start(self, density: Int) -> Int {
  decreases density - @base

  if density <= @base { return @base }
  previous = @start(density - 1)
  if @thresholds.has(density) or density - previous > 2 * @tolerance { density } else { previous }
}

// The number of a density's cell.
pub spec fn Cells.code(self, density: Int) -> Int {
  decreases density - @base
  claim 0 <= result <= max(density - @base, 0)

  if density <= @base { return 0 }
  @code(density - 1) + Int(@start(density) == density)
}

pub proof fn codes_rise(cells: Cells, low: Int, high: Int) {
  require low <= high
  claim cells.code(low) <= cells.code(high)
}

// Between thresholds, a code can be found by dividing.
pub proof fn code_in_span(cells: Cells, low: Int, density: Int) {
  require cells.tolerance >= 0, cells.base <= low <= density
  require low == cells.base or cells.thresholds.has(low)
  require every threshold in cells.thresholds { threshold <= low or threshold > density }

  spec step = 2 * cells.tolerance + 1
  claim cells.code(density) == cells.code(low) + (density - low) / step
  claim cells.start(density) == density - (density - low) % step

  decreases density - low

  if low < density { code_in_span(cells, low, density - 1) }
}

// Whether `given` is drawn from `all` in order, and has each that's above `low` and not above
// `high`.
pub spec fn has_each_between(given: [u16], all: [u16], low: Int, high: Int) -> Bool {
  is_rising(given)
    and (every threshold in given { all.has(threshold) })
    and every threshold in all {
      if low < threshold <= high { given.has(threshold) }
    }
}

// A density's code depends only on the thresholds between the base and it.
pub proof fn other_thresholds_are_ignored(cells: Cells, given: [u16], density: Int) {
  require has_each_between(given, cells.thresholds, cells.base, density)

  spec fewer = Cells { ..cells, thresholds: given }
  claim fewer.code(density) == cells.code(density) and fewer.start(density) == cells.start(density)

  decreases density - cells.base

  if density > cells.base { other_thresholds_are_ignored(cells, given, density - 1) }
}
