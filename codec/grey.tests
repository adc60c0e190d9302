const wide = Window { low: 5000, high: 56_000 }

fn convert(window: Window, thresholds: [u16], densities: [u16]) -> (List<u8>, List<u8>) {
  grey = Scale(window, thresholds).convert(densities)
  (grey.voxels, grey.thresholds)
}

test "a level is rounded to the nearest, with halves going up" {
  expect convert(wide, [], [4999, 5099, 5100, 55_899, 55_900, 56_001]).0 == [0, 0, 1, 254, 255, 255]
  expect convert(Window { low: 7, high: 14 }, [], [8, 9, 10, 11]).0 == [36, 73, 109, 146]
}

test "a density just below a threshold doesn't get the threshold's level" {
  densities: List<u16> = [11_899, 11_900, 11_999, 12_000, 12_099, 12_100]
  expect convert(wide, [], densities).0 == [34, 35, 35, 35, 35, 36]
  expect convert(wide, [12_000], densities) == ([34, 34, 34, 35, 35, 36], [35])
}

test "thresholds that would share a level each get their own" {
  expect convert(wide, [12_000, 12_001], [11_999, 12_000, 12_001, 12_299, 12_300])
    == ([34, 35, 36, 36, 37], [35, 36])
}

test "materials outside the window stay apart" {
  window = Window { low: 20_000, high: 25_000 }
  densities: List<u16> = [11_999, 12_000, 20_000, 22_500, 25_000, 29_999, 30_000]
  expect convert(window, [12_000, 30_000], densities) == ([0, 1, 1, 128, 254, 254, 255], [1, 255])
  expect convert(window, [30_000, 40_000], [29_999, 30_000, 40_000])
    == ([253, 254, 255], [254, 255])
}

test "a threshold of 0 needs no level below it" {
  expect convert(wide, [0, 9], [0, 8, 9]) == ([0, 0, 1], [0, 1])
}

test "256 materials fit, and no more" {
  first = each(0, 1)
  thresholds = List.filled_by(256 - first, n => u16(first + n))
  expect convert(wide, thresholds, thresholds).0 == thresholds.map(threshold => u8(threshold))
  expect Scale(wide, thresholds + [256]) fails TooManyThresholds { count: 257 - first }
}

test "many voxels get the same levels as a few at a time" {
  scale = Scale(wide, [12_000, 12_001, 60_000])
  densities = List.filled_by(each(65_535, 65_536, 140_001), n => u16.wrap(n * 7 + n / 65_536))
  grey = scale.convert(densities)
  expect grey.voxels == densities.chunks(1000).list().flat_map(few => scale.convert(few).voxels)
  expect grey.thresholds == [35, 36, 255]
}
