// Says which level each density and threshold has, and proves that those keep their order.

part of grey

// Whether there's a level for each material that a density can belong to.
pub spec fn fit_in_a_byte(thresholds: [u16]) -> Bool {
  thresholds.size <= 255 or (thresholds.size == 256 and thresholds[0] == 0)
}

pub spec fn can_scale(window: Window, thresholds: [u16]) -> Bool {
  window.low < window.high and cells.is_rising(thresholds) and fit_in_a_byte(thresholds)
}

// (density - low) × 255 / (high - low), plus a half, rounded down and kept within a byte.
pub spec fn formula(density: Int, window: Window) -> Int {
  claim 0 <= result <= 255

  width = max(window.high - window.low, 1)
  (2 * (density - window.low) * 255 + width).floor_div(2 * width).clamp(0, 255)
}

// The nth threshold's level. Before the first, it's the highest level that the first can't have.
pub spec fn threshold_level(n: Int, window: Window, thresholds: [u16]) -> Int {
  threshold = thresholds.get(n) else return if thresholds.first() == 0 { -1 } else { 0 }
  raised = max(formula(threshold, window), threshold_level(n - 1, window, thresholds) + 1)
  min(raised, 255 - (thresholds.size - 1 - n))
}

// The formula's level, kept within those of the density's own material.
pub spec fn level_of(density: Int, window: Window, thresholds: [u16]) -> Int {
  below = thresholds.find_where(threshold => threshold > density) else thresholds.size
  lowest = if below == 0 { 0 } else { threshold_level(below - 1, window, thresholds) }
  next = if below == thresholds.size { 256 } else { threshold_level(below, window, thresholds) }
  min(max(formula(density, window), lowest), next - 1)
}

// Whether these are the levels of some densities and thresholds, in their order.
pub spec fn GreyLevels.are_of(self, densities: [u16], window: Window, thresholds: [u16]) -> Bool {
  @voxels.size == densities.size
    and @thresholds.size == thresholds.size
    and (every at, level in @voxels { level == level_of(densities[at], window, thresholds) })
    and every n, level in @thresholds { level == threshold_level(n, window, thresholds) }
}

// Rule 1 of NOTES.md. It holds because each threshold's level is above the one before.
pub proof fn level_keeps_side(density: u16, n: Int, window: Window, thresholds: [u16]) {
  require can_scale(window, thresholds), 0 <= n < thresholds.size
  claim (level_of(density, window, thresholds) < threshold_level(n, window, thresholds))
    == (density < thresholds[n])
}

// Rule 8 of NOTES.md.
pub proof fn levels_rise(lighter: u16, denser: u16, window: Window, thresholds: [u16]) {
  require can_scale(window, thresholds), lighter <= denser
  claim level_of(lighter, window, thresholds) <= level_of(denser, window, thresholds)

  // Either both are in one material, or the next threshold's level lies between theirs.
  next = thresholds.find_where(threshold => threshold > lighter) else thresholds.size
  if next < thresholds.size { level_keeps_side(denser, next, window, thresholds) }
}

// A density has the formula's level unless that's on the wrong side of a threshold's.
pub proof fn level_moves_only_if_needed(density: u16, window: Window, thresholds: [u16]) {
  require can_scale(window, thresholds)
  require every n, threshold in thresholds {
    (formula(density, window) < threshold_level(n, window, thresholds)) == (density < threshold)
  }

  claim level_of(density, window, thresholds) == formula(density, window)
}

// Thresholds have the formula's levels whenever those leave a level for every material.
pub proof fn thresholds_move_only_if_needed(n: Int, window: Window, thresholds: [u16]) {
  require can_scale(window, thresholds), 0 <= n < thresholds.size
  require thresholds[0] == 0 or formula(thresholds[0], window) > 0
  require every k in 1..thresholds.size {
    formula(thresholds[k - 1], window) < formula(thresholds[k], window)
  }

  claim threshold_level(n, window, thresholds) == formula(thresholds[n], window)

  formula_leaves_room(n, window, thresholds)
  if n > 0 { thresholds_move_only_if_needed(n - 1, window, thresholds) }
}

proof fn formula_leaves_room(n: Int, window: Window, thresholds: [u16]) {
  require 0 <= n < thresholds.size
  require every k in 1..thresholds.size {
    formula(thresholds[k - 1], window) < formula(thresholds[k], window)
  }

  claim formula(thresholds[n], window) <= 256 - thresholds.size + n
  decreases thresholds.size - n

  if n + 1 < thresholds.size { formula_leaves_room(n + 1, window, thresholds) }
}
