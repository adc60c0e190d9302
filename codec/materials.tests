const usual = Settings { thresholds: [100, 200], fine_tolerance: 1, coarse_tolerance: 9 }

test "a density that equals a threshold is in the upper material" {
  materials = [u16(0), 99, 100, 199, 200, 65535].map(density => material_of(density, [100, 200]))
  expect materials == [0, 0, 1, 1, 2, 2]
}

test "settings that make sense are accepted" {
  expect usual.check() succeeds
  expect Settings { ..usual, thresholds: [] }.check() succeeds
  expect Settings { ..usual, thresholds: [0, 1, 65535] }.check() succeeds
  expect Settings { ..usual, fine_tolerance: 9, margin: 1 }.check() succeeds
}

test "thresholds that don't rise, tolerances out of order and a margin of 0 are refused" {
  expect Settings { ..usual, thresholds: [200, 100] }.check() fails :thresholds_not_rising
  expect Settings { ..usual, thresholds: [1, 7, 7] }.check() fails :thresholds_not_rising
  expect Settings { ..usual, fine_tolerance: 10 }.check() fails :fine_above_coarse
  expect Settings { ..usual, margin: 0 }.check() fails :no_margin
}

test "a tally agrees with counting one voxel at a time" (
  voxels: List<u16>,
  threshold_set: Set<u16>,
) {
  thresholds = threshold_set.keys().sorted()
  var counts = List.filled(thresholds.size + 1, 0), expected = List.filled(thresholds.size + 1, 0)
  tally(voxels, thresholds, edit counts)
  for density in voxels { expected[material_of(density, thresholds)] += 1 }
  expect counts == expected
}

test "a tally goes past 16 bits, and adds to what was counted before" {
  var counts = [5, 1]
  tally(List.filled(70_000, u16(9)), [9], edit counts)
  expect counts == [5, 70_001]
}
