fn quantizer_for(take thresholds: List<u16>, tolerance: u16) -> Quantizer {
  Quantizer(materials.Settings { thresholds, fine_tolerance: tolerance, coarse_tolerance: 65535 })
}

// Returns the grid that fits the samples, with their codes and what those stand for.
fn round(quantizer: Quantizer, samples: [u16]) -> (Grid, List<u16>, List<u16>) {
  var block: Block = [samples[0]; block_volume]
  block[..samples.size].copy_from(samples)
  grid = quantizer.fit(block.min() else never, block.max() else never, true)
  codes = quantizer.codes(grid, block)
  grids = Grids { bases: [grid.base; lanes], widths: [u16(grid.width); lanes], fine: [1; lanes] }
  both = quantizer.densities(grids, grid.base, [rows.row_at(codes, 0), rows.row_at(codes, lanes)])
  densities = both[0][..] + both[1][..]
  (grid, copy codes[..samples.size], copy densities[..samples.size])
}

fn expect_rules_hold(thresholds: [u16], tolerance: u16, samples: [u16]) {
  (grid, codes, rounded) = round(quantizer_for(thresholds, tolerance), samples)
  for k, sample in samples {
    expect Int(codes[k]) < 1 << grid.width
    expect (Int(rounded[k]) - Int(sample)).abs() <= tolerance
    expect thresholds.all(threshold => (rounded[k] < threshold) == (sample < threshold))
  }
}

test "a cell that a threshold cuts short is nudged, worked by hand" {
  // The cells are 90 to 96, 97 to 99, 100 to 106 and 107 to 113.
  (grid, codes, rounded) = round(quantizer_for([100], 3), [90, 96, 97, 99, 100, 107])
  expect grid == Grid { base: 90, width: 2, is_fine: true }
  expect codes == [0, 0, 1, 1, 2, 3]
  expect rounded == [93, 93, 99, 99, 103, 110]
}

test "densities that fit in one cell become their middle, and take no bits" {
  quantizer = quantizer_for([100], 3)
  expect quantizer.fit(10, 16, true) == Grid { base: 13, width: 0, is_fine: true }
  expect quantizer.fit(0, 0, true) == Grid { base: 0, width: 0, is_fine: true }
  expect quantizer.fit(10, 17, true).width == 1
  expect quantizer.fit(99, 100, true).width == 1
}

test "any densities keep their side and their tolerance" (
  block: Block,
  levels: Set<u16>,
  tolerance: u16,
) {
  expect_rules_hold(levels.keys().sorted(), tolerance, block)
}

test "so do those among crowded thresholds at each end of the range" {
  start = each(0, 65536 - 12)
  tolerance = each(u16(0), 1, 2, 32767, 32768, 65535)
  samples = List.filled_by(12, i => u16(start + i))
  for chosen in 0..1 << 8 {
    thresholds = samples.filter(density => (chosen >> (density % 8)) & 1 == 1)
    expect_rules_hold(thresholds, tolerance, samples)
    expect_rules_hold(thresholds, tolerance, samples + [0, 65535])
  }
}
