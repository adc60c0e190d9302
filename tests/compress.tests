import codec
import fossil { Axis, Index, Scan, Settings, Shape }
import ./fakes { fetch_from }
import ./faults
import ./model { SmallSide }
import ./plain
import ./samples { decode_all }

const settings = Settings { thresholds: [100], fine_tolerance: 1, coarse_tolerance: 9, margin: 2 }

// Files that were written before have to stay readable, so this must never change.
test "the format, worked by hand" {
  voxels: List<u16> = [10, 12, 10, 12, 10, 12, 10, 12, 11, 11, 11, 11, 99, 100]
  parts = [
    "464f5353494c 0400 0e000000 01000000 01000000 0100 0900 0200 01000000 6400",

    // The second brick is split. Its first block is fine but uniform, and its second has a
    // boundary. The other six are outside the scan.
    "200b00 216300 000b00 000b00 000b00 000b00 000b00 000b00 0200000000000000 13fa04ec",

    // The stamp of the only layer.
    "4a4aa5f2",

    // The first brick is the single value 11, and the second has a body of 36 bytes.
    "000b00 802400 0d00000000000000 0100000000000000 a34484c2",
  ]

  compressed = fossil.compress(Shape { x: 14, y: 1, z: 1 }, voxels, settings)
  expect codec.hex(compressed) == parts.join("").replace(" ", "")
}

test "the same scan in version 1 or 2 is still read" {
  parts = each(
    [
      "464f5353494c 0100 0e000000 01000000 01000000 0100 0900 0200 01000000 6400",
      "200b00 216300 000b00 000b00 000b00 000b00 000b00 000b00 0200000000000000 59b0a11e",
      "000b00 802400 0d00000000000000 0100000000000000 bd796453",
    ],
    [
      "464f5353494c 0200 0e000000 01000000 01000000 0100 0900 0200 01000000 6400",
      "200b00 216300 000b00 000b00 000b00 000b00 000b00 000b00 0200000000000000 03d4080e",
      "5a64a910 000b00 802400 0d00000000000000 0100000000000000 2ab0caf9",
    ],
  )

  file = codec.from_hex(parts.join("").replace(" ", "")) else panic("it's hex")
  expect decode_all(file) == List.filled(12, u16(11)) + [99, 101]
  faults.expect_every_flip_is_noticed(file)
}

test "so is any other" (x: SmallSide, y: SmallSide, z: SmallSide, is_version_1: Bool, seed: u64) {
  rock = model.speckled_rock(Shape { x, y, z }, 700, seed)
  earlier = plain.compress(rock, settings, if is_version_1 { 1 } else { 2 })
  file = fossil.compress(rock.shape, rock.voxels, settings)
  scan = Scan.open(file)
  expect Scan.open(earlier).voxels() == scan.voxels()

  index = Index.read(earlier.size, (at, size) => {
    expect size > 0
    fetch_from(earlier, at, size)
  })

  expect index.counts == scan.index.counts
  for axis in Axis.all {
    expect index.slice(axis, 0, (at, size) => fetch_from(earlier, at, size)) == scan.slice(axis, 0)
  }
}

test "a uniform scan takes three bytes for each brick, and four for each layer" {
  air = model.volume_of(Shape { x: 16, y: 41, z: 9 }, p => 20 + p.x)
  expect fossil.compress(air.shape, air.voxels, settings).size == 32 + 2 * 4 + 2 * 6 * 2 * 3 + 20
}

test "the voxels have to fill the shape exactly" {
  voxels = List.filled(each(0, 7, 9), u16(0))
  expect fossil.compress(Shape { x: 2, y: 2, z: 2 }, voxels, settings) fails :wrong_count(_)
}

test "a shape that's too large to count is refused" {
  side = each(1 << 20, (1 << 32) - 1)
  expect fossil.compress(Shape { x: side, y: side, z: side }, [], settings) fails :too_large
}

test "bad settings are refused" {
  bad = Settings { ..settings, thresholds: [2, 1] }
  expect fossil.compress(Shape { x: 1, y: 1, z: 1 }, [5], bad) fails :thresholds_not_rising
  expect fossil.count_materials([5], bad) fails :thresholds_not_rising
}

test "the margin is 2 unless one is given" {
  file = samples.uniform_rock(samples.ct_settings)
  expect file.size == 155 and Scan.open(file).index.settings.margin == 2
  expect samples.uniform_rock(Settings { ..samples.ct_settings, margin: 2 }) == file
}

test "the thresholds are checked first, then the tolerances, the margin and the number of voxels" {
  (shape, voxels) = (Shape { x: 2, y: 2, z: 2 }, List.filled(7, u16(20_000)))
  var chosen = Settings {
    thresholds: [30_000, 12_000],
    fine_tolerance: 601,
    coarse_tolerance: 600,
    margin: 0,
  }

  expect fossil.compress(shape, voxels, chosen) fails :thresholds_not_rising
  chosen.thresholds = [12_000, 30_000]
  expect fossil.compress(shape, voxels, chosen) fails :fine_above_coarse
  chosen.fine_tolerance = 16
  expect fossil.compress(shape, voxels, chosen) fails :no_margin
  chosen.margin = 2
  var message = ""
  _ = fossil.compress(shape, voxels, chosen) catch e { message = "{e}" }
  expect message == "the scan has 8 voxels, but 7 were given"
}
