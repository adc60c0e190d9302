import fossil { BadSettings, BadSize, Damaged, OutsideScan, Point, Shape, WrongCount }

test "a failure says what's wrong, and where" {
  expect "{BadSettings.no_margin}" == "the margin has to be at least 1"

  short = BadSize.wrong_count(WrongCount { expected: 8, given: 7 })
  expect "{short}" == "the scan has 8 voxels, but 7 were given"

  damaged = Damaged.bad_brick(Point { x: 8, y: 0, z: 16 })
  expect "{damaged}" == "the brick at (8, 0, 16) is damaged"

  outside = OutsideScan { shape: Shape { x: 2, y: 3, z: 4 } }
  expect "{outside}" == "that's outside the scan, which is 2 by 3 by 4 voxels"
}
