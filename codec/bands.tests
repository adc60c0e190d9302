import ../tests/model { SmallMargin, SmallSide }
import ./materials { Settings }
import ./plans

// Returns which blocks are fine in each brick of a band, in each layer.
fn fine_blocks(
  volume: model.Volume,
  from_y: Size,
  to_y: Size,
  settings: Settings,
) -> List<List<u8>> {
  shape = volume.shape
  var band = Band(shape, from_y, to_y, settings.margin), layers = List<List<u8>>(), added = 0
  var stored = List.filled(stored_size(band.brick_count()), u16(0))
  for z in 0..shape.z by 8 {
    while added < min(z + 8 + settings.margin, shape.z) {
      band.add_slice(volume.voxels.chunk(added, shape.x * shape.y), added, edit stored)
      added += 1
    }

    var fine = List.filled(band.brick_count().round_up(group_size), u8(0))
    for n in 0..fine.size / group_size {
      for quarter, reaches in band.group(n, z).reaches {
        for lane, flag in plans.fine_flags(reaches, settings.thresholds) {
          fine[n * group_size + lane / 2] |= u8(flag != 0) << (2 * quarter + lane % 2)
        }
      }
    }

    band.forget_layer(z, proof_only(Volume { shape, slices: [] }))
    layers.push(fine[..band.brick_count()])
  }

  layers
}

// Checks each row of bricks as a band of its own, and each layer as one band.
fn expect_matches_model(volume: model.Volume, margin: u16) {
  settings = Settings { thresholds: [900, 2000], fine_tolerance: 0, coarse_tolerance: 0, margin }
  shape = volume.shape
  (columns, rows) = (shape.x.ceil_div(8), shape.y.ceil_div(8))
  var expected = List.filled(columns * rows * shape.z.ceil_div(8), u8(0))
  for p in volume.points() {
    if volume.is_near_boundary(p, settings) {
      block = p.x % 8 / 4 + p.y % 8 / 4 * 2 + p.z % 8 / 4 * 4
      expected[(p.z / 8 * rows + p.y / 8) * columns + p.x / 8] |= u8(1) << block
    }
  }

  for height in [8, 24] {
    by_band = List.filled_by(shape.y.ceil_div(height), n => {
      fine_blocks(volume, n * height, min((n + 1) * height, shape.y), settings)
    })

    var found = List<u8>()
    for layer in 0..shape.z.ceil_div(8) {
      for band in by_band { found += band[layer] }
    }

    expect found == expected
  }
}

test "a block is fine exactly when one of its voxels is near a boundary" (
  x: SmallSide,
  y: SmallSide,
  z: SmallSide,
  margin: SmallMargin,
  seed: u64,
) {
  expect_matches_model(model.speckled_rock(Shape { x, y, z }, 500, seed), margin)
}

test "one speck is found from each place along each axis" {
  shape =
    each(Shape { x: 21, y: 1, z: 1 }, Shape { x: 1, y: 21, z: 1 }, Shape { x: 1, y: 1, z: 21 })
  for margin in [u16(1), 2, 3, 4, 5, 9, 65535] {
    for place in 0..21 {
      speck = model.volume_of(shape, p => if p.x + p.y + p.z == place { 2000 } else { 1999 })
      expect_matches_model(speck, margin)
    }
  }
}
