// Compares the package's files and densities with those of the plain version.

import crc
import fossil { Axis, Point, Scan, Settings, Shape }
import random
import ../bench/specimen { Specimen }
import ./model { SmallMargin, SmallSide, Volume }
import ./plain
import ./samples

// Checks the file, the whole scan, and some slices in each direction.
fn expect_same_as_plain(volume: Volume, settings: Settings) {
  shape = volume.shape
  file = plain.compress(volume, settings)
  expect fossil.compress(shape, volume.voxels, settings) == file

  scan = Scan.open(file)
  expected = plain.decode(file, shape, settings)
  expect scan.voxels() == expected.voxels

  origin = Point { x: 0, y: 0, z: 0 }
  for part in 0..3 {
    (x, y, z) = (part * (shape.x - 1) / 2, part * (shape.y - 1) / 2, part * (shape.z - 1) / 2)
    for (axis, position, points) in [
      (Axis.x, x, model.points(Point { ..origin, x }, Shape { ..shape, x: 1 })),
      (Axis.y, y, model.points(Point { ..origin, y }, Shape { ..shape, y: 1 })),
      (Axis.z, z, model.points(Point { ..origin, z }, Shape { ..shape, z: 1 })),
    ] {
      expect scan.slice(axis, position).voxels == points.map(p => expected.at(p))
    }
  }
}

fn specimen_of(shape: Shape) -> Volume {
  var voxels = List.filled(shape.x * shape.y * shape.z, u16(0))
  Specimen(shape).fill(0, edit voxels)
  Volume { shape, voxels }
}

test "a noisy specimen is the same as in the plain version" {
  expect_same_as_plain(specimen_of(Shape { x: 45, y: 43, z: 37 }), specimen.settings)
}

test "a specimen that's long in any direction is the same as in the plain version" {
  shape = each(
    Shape { x: 1101, y: 9, z: 5 },
    Shape { x: 5, y: 1101, z: 9 },
    Shape { x: 9, y: 5, z: 1101 },
  )
  expect_same_as_plain(specimen_of(shape), specimen.settings)
}

test "a specimen with several bands is the same as in the plain version, at any margin" {
  margin = each(u16(1), 2, 3, 7)
  expect_same_as_plain(specimen_of(Shape { x: 131, y: 263, z: 3 }), Settings {
    ..specimen.settings,
    margin,
  })
}

test "a margin wider than the scan, or hundreds of thresholds, give the plain version's answers" {
  many = List.filled_by(300, n => u16(n * 137))
  settings = each(
    Settings { ..specimen.settings, margin: 65535 },
    Settings { ..specimen.settings, thresholds: many },
  )
  expect_same_as_plain(specimen_of(Shape { x: 19, y: 13, z: 21 }), settings)
}

test "rock with a few specks is the same as in the plain version" (
  x: SmallSide,
  y: SmallSide,
  z: SmallSide,
  margin: SmallMargin,
  seed: u64,
) {
  settings = Settings { ..samples.settings, margin }
  expect_same_as_plain(model.speckled_rock(Shape { x, y, z }, 700, seed), settings)
}

test "blocks of any width are the same as in the plain version, under any settings" (
  x: SmallSide,
  y: SmallSide,
  z: SmallSide,
  threshold_set: Set<u16>,
  seed: u64,
) {
  // Each block's densities are spread over a different range.
  var rng = random.new(seed)
  spreads = List.filled_by(125, _ => 1 << rng.below(17))
  bases = spreads.map(spread => rng.below(65537 - spread))
  volume = model.volume_of(Shape { x, y, z }, p => {
    block = p.x / 4 + 5 * (p.y / 4) + 25 * (p.z / 4)
    bases[block] + rng.below(spreads[block])
  })

  coarse = rng.below(1 << rng.below(17))
  settings = Settings {
    thresholds: threshold_set.keys().sorted(),
    fine_tolerance: u16(coarse >> rng.below(17)),
    coarse_tolerance: u16(coarse),
    margin: u16(1 + rng.below(3)),
  }

  expect_same_as_plain(volume, settings)
}

type Width = Int where 0 <= it <= 16

test "a forged brick decodes as in the plain version, even with codes past the highest density" (
  grids: [(Width, Bool, u16); 8],
  threshold_set: Set<u16>,
  seed: u64,
) {
  var rng = random.new(seed), body = List<u8>()
  for (width, is_fine, base) in grids {
    body.push(u8(width + 32 * Int(is_fine)))
    body.put_le16(base)
  }

  body += List.filled_by(8 * grids.sum(grid => grid.0), _ => u8(rng.below(256)))

  // It takes the place of the one brick in a uniform scan, whose trailer starts with its stamp.
  shape = Shape { x: 8, y: 8, z: 8 }
  settings = Settings { ..specimen.settings, thresholds: threshold_set.keys().sorted() }
  uniform = fossil.compress(shape, [0; 512], settings)
  header = uniform[..30 + 2 * threshold_set.size]
  var trailer = copy uniform[header.size..uniform.size - 4]
  body.put_le32(crc.crc32c(0, body) ^ trailer.load_le32(0))
  trailer[4] = 128
  trailer.store_le16(5, u16(body.size))
  trailer.put_le32(crc.crc32c(0, header + trailer))

  file = header + body + trailer
  expect Scan.open(file).voxels() == plain.decode(file, shape, settings).voxels
}
