fn quantizer_for(take thresholds: List<u16>, tolerance: u16) -> Quantizer {
  require every i in 1..thresholds.size { thresholds[i - 1] < thresholds[i] }

  Quantizer(materials.Settings { thresholds, fine_tolerance: tolerance, coarse_tolerance: 65535 })
}

data Lane { base: u16, width: Int, is_fine: Bool }

const all_fine: Row = [1; lanes]

fn Quantizer.fit_all(self, low: u16, high: u16) -> Grids {
  @fit(Extremes { lows: [low; lanes], highs: [high; lanes] }, all_fine, @thresholds)
}

fn Grids.first(self) -> Lane {
  Lane { base: @bases[0], width: @widths[0], is_fine: @fine[0] != 0 }
}

// Returns the grid that fits the samples, with their codes and what those stand for.
fn round(quantizer: Quantizer, samples: [u16]) -> (Lane, List<u16>, List<u16>) {
  var block = [[samples[0]; lanes]; 2]
  for k, sample in samples { block[k / lanes][k % lanes] = sample }
  grids = quantizer.fit_all(samples.min() else never, samples.max() else never)

  // A grid with no width has no codes.
  found = quantizer.codes(grids.bases, all_fine, quantizer.thresholds, block)
  codes = if grids.widths[0] == 0 { [[u16(0); lanes]; 2] } else { found }
  densities = quantizer.densities(grids, grids.bases[0], codes)
  (
    grids.first(),
    List.filled_by(samples.size, k => codes[k / lanes][k % lanes]),
    List.filled_by(samples.size, k => densities[k / lanes][k % lanes]),
  )
}

fn expect_rules_hold(thresholds: [u16], tolerance: u16, samples: [u16]) {
  (grid, codes, rounded) = round(quantizer_for(thresholds, tolerance), samples)
  for k, sample in samples {
    expect Int(codes[k]) < 1 << grid.width
    expect (Int(rounded[k]) - Int(sample)).abs() <= tolerance
    expect thresholds.all(threshold => (rounded[k] < threshold) == (sample < threshold))
  }
}

test "a cell that a threshold cuts short is nudged, worked by hand" {
  // The cells are 90 to 96, 97 to 99, 100 to 106 and 107 to 113.
  (grid, codes, rounded) = round(quantizer_for([100], 3), [90, 96, 97, 99, 100, 107])
  expect grid == Lane { base: 90, width: 2, is_fine: true }
  expect codes == [0, 0, 1, 1, 2, 3]
  expect rounded == [93, 93, 99, 99, 103, 110]
}

test "densities that fit in one cell become their middle, and take no bits" {
  quantizer = quantizer_for([100], 3)
  expect quantizer.fit_all(10, 16).first() == Lane { base: 13, width: 0, is_fine: true }
  expect quantizer.fit_all(0, 0).first() == Lane { base: 0, width: 0, is_fine: true }
  expect quantizer.fit_all(10, 17).first().width == 1
  expect quantizer.fit_all(99, 100).first().width == 1
}

test "any densities keep their side and their tolerance" (
  block: [u16; block_volume],
  threshold_set: Set<u16>,
  tolerance: u16,
) {
  expect_rules_hold(threshold_set.keys().sorted(), tolerance, block)
}

test "densities among crowded thresholds at each end of the range keep their side and tolerance" {
  start = each(0, 65536 - 12)
  tolerance = each(u16(0), 1, 2, 32767, 32768, 65535)
  samples = List.filled_by(12, i => u16(start + i))
  for chosen in 0..1 << 8 {
    thresholds = samples.filter(density => (chosen >> (density % 8)) & 1 == 1)
    expect_rules_hold(thresholds, tolerance, samples)
    expect_rules_hold(thresholds, tolerance, samples + [0, 65535])
  }
}
