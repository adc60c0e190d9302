// Maps densities to 8-bit grey levels. Plain rounding would give a density just below a threshold
// the threshold's own level, which counts as above it. So each material has levels of its own.

part proofs/grey

import ./cells
import ./materials

// The densities that become levels 0 and 255.
pub data Window { low: u16, high: u16 }

pub data BadWindow { window: Window }

BadWindow is Shown {
  fn text(self) -> Text {
    "the window is {@window.low} to {@window.high}, but its low has to be below its high"
  }
}

// The scan has more materials than a byte has levels.
pub data TooManyThresholds { count: Int }

TooManyThresholds is Shown {
  fn text(self) -> Text {
    "the scan has {@count} thresholds, but grey levels can keep at most 255 above 0"
  }
}

internal fn Window.check(self) fails BadWindow {
  claim succeeds == (@low < @high)

  if @low >= @high { fail BadWindow { window: self } }
}

// A density's level if there were no thresholds. Halves go up.
fn Window.plain_level(self, density: u16) -> u8 {
  proved require @low < @high
  claim result == formula(density, self)

  if density <= @low { return 0 }
  if density >= @high { return 255 }
  width = Int(@high - @low)
  u8((Int(density - @low) * 255 + width / 2) / width)
}

// The levels for one window and one scan's thresholds. They don't depend on the scan's voxels, so
// they're the same for every box and every cut-out.
pub type Scale {
  window: Window,
  thresholds: List<u16>,

  // The level of each threshold, which is the lowest of the material above it.
  threshold_levels: List<u8>,
}
  claim can_scale(@window, @thresholds) and @threshold_levels.size == @thresholds.size
  claim every n, level in @threshold_levels { level == threshold_level(n, @window, @thresholds) }

pub spec fn Scale.is_for(self, window: Window, thresholds: [u16]) -> Bool {
  @window == window and @thresholds == thresholds
}

pub fn Scale.new(window: Window, thresholds: [u16]) -> Scale fails TooManyThresholds {
  proved require window.low < window.high and cells.is_rising(thresholds)
  claim never panics
  claim succeeds == fit_in_a_byte(thresholds)
  claim if succeeds { result.is_for(window, thresholds) }

  // Level 0 is kept for what's below the first threshold, if anything can be.
  var lowest_free = if thresholds.first() == 0 { 0 } else { 1 }
  if lowest_free + thresholds.size > 256 { fail TooManyThresholds { count: thresholds.size } }

  var threshold_levels = List<u8>()
  for n, threshold in thresholds {
    invariant threshold_levels.size == n
      and lowest_free == threshold_level(n - 1, window, thresholds) + 1

    // It's above the one before, and leaves a level for each one after.
    level = Int(window.plain_level(threshold)).clamp(lowest_free, 256 - thresholds.size + n)
    threshold_levels.push(u8(level))
    lowest_free = level + 1
  }

  Scale { window, thresholds: copy thresholds, threshold_levels }
}

// Returns the level of a density's own material that's nearest to its plain one.
fn Scale.level(self, density: u16) -> u8 {
  claim never panics
  claim result == level_of(density, @window, @thresholds)

  material = materials.material_of(density, @thresholds)
  lowest = if material == 0 { 0 } else { @threshold_levels[material - 1] }
  highest = if material == @thresholds.size { 255 } else { @threshold_levels[material] - 1 }
  @window.plain_level(density).clamp(lowest, highest)
}

// A box's voxels as levels, in the order that they're decoded, and the scan's thresholds on the
// same scale.
pub data GreyLevels { voxels: List<u8>, thresholds: List<u8> }

const density_count = 1 << 16

// Each core converts this many voxels at a time.
const piece_size = 1 << 16

pub fn Scale.convert(self, densities: [u16]) -> GreyLevels {
  claim never panics
  claim result.are_of(densities, @window, @thresholds)

  // A table of every density's level wouldn't pay for itself.
  if densities.size < density_count {
    voxels = densities.map(density => @level(density))
    return GreyLevels { voxels, thresholds: @threshold_levels }
  }

  levels = List.filled_by(density_count, density => @level(u16(density)))
  var voxels = List.filled(densities.size, u8(0))
  voxels.parallel_chunks(piece_size, (start, edit piece) => {
    for at, density in densities[start..start + piece.size] { piece[at] = levels[density] }
  })

  GreyLevels { voxels, thresholds: @threshold_levels }
}
