import ../tests/model { SmallMargin, SmallSide, Volume }
import ./space { Shape }

// Checks each row of bricks as a band of its own, and each layer as one band.
fn expect_matches_model(volume: Volume, margin: u16) {
  settings = Settings { thresholds: [900, 2000], fine_tolerance: 0, coarse_tolerance: 0, margin }
  shape = volume.shape
  (columns, rows) = (shape.x.ceil_div(8), shape.y.ceil_div(8))
  var expected = List.filled(columns * rows * shape.z.ceil_div(8), u8(0))
  for p in volume.points() {
    if volume.is_near_boundary(p, settings) {
      block = p.x % 8 / 4 + p.y % 8 / 4 * 2 + p.z % 8 / 4 * 4
      expected[(p.z / 8 * rows + p.y / 8) * columns + p.x / 8] |= u8(1) << block
    }
  }

  window = Window { shape, depth: shape.z, voxels: volume.voxels }
  for height in [8, 24] {
    var found = List<u8>()
    for z in 0..shape.z by 8 {
      for y in 0..shape.y by height {
        found += fine_blocks(
          window,
          Band { from_y: y, to_y: min(y + height, shape.y), z },
          settings,
        )
      }
    }

    expect found == expected
  }
}

test "a block is fine exactly when one of its voxels is near a boundary" (
  x: SmallSide,
  y: SmallSide,
  z: SmallSide,
  margin: SmallMargin,
  seed: u64,
) {
  expect_matches_model(model.speckled_rock(Shape { x, y, z }, 500, seed), margin)
}

test "one speck is found from each place along each axis" {
  shape =
    each(Shape { x: 21, y: 1, z: 1 }, Shape { x: 1, y: 21, z: 1 }, Shape { x: 1, y: 1, z: 21 })
  for margin in [u16(1), 2, 3, 4, 5, 9, 65535] {
    for place in 0..21 {
      speck = model.volume_of(shape, p => if p.x + p.y + p.z == place { 2000 } else { 1999 })
      expect_matches_model(speck, margin)
    }
  }
}
