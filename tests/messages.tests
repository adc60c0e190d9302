// The words that each failure is shown in.

import fossil {
  BadSettings, BadSize, BadWindow, Damaged, OutsideScan, Point, Shape, TooManyThresholds, Window,
  WrongCount,
}

test "a failure says what's wrong, and where" {
  expect "{BadSettings.no_margin}" == "the margin has to be at least 1"

  short = BadSize.wrong_count(WrongCount { expected: 8, given: 7 })
  expect "{short}" == "the scan has 8 voxels, but 7 were given"

  damaged = Damaged.bad_brick(Point { x: 8, y: 0, z: 16 })
  expect "{damaged}" == "the brick at (8, 0, 16) is damaged"

  outside = OutsideScan { shape: Shape { x: 2, y: 3, z: 4 } }
  expect "{outside}" == "that's outside the scan, which is 2 by 3 by 4 voxels"

  backward = BadWindow { window: Window { low: 600, high: 500 } }
  expect "{backward}" == "the window is 600 to 500, but its low has to be below its high"

  crowded = TooManyThresholds { count: 300 }
  expect "{crowded}" == "the scan has 300 thresholds, but grey levels can keep at most 255 above 0"
}

test "each way that settings or a file can be refused has its own words" {
  expect "{BadSettings.thresholds_not_rising}"
    == "each threshold has to be higher than the one before"
  expect "{BadSettings.fine_above_coarse}"
    == "the fine tolerance can't be larger than the coarse one"
  expect "{BadSize.too_large}" == "a scan can't have more than 2^56 voxels"

  expect "{Damaged.not_a_scan}" == "this isn't a compressed scan"
  expect "{Damaged.unknown_version(2)}" == "the scan's format is version 2, which isn't supported"
  expect "{Damaged.truncated}" == "the scan is incomplete"
  expect "{Damaged.bad_header}" == "the scan's header is damaged"
  expect "{Damaged.bad_trailer}" == "the scan is incomplete, or its header or index is damaged"
}
