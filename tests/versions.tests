// Writes the format's current versions, and reads the earlier ones.
//
// Files that were written before have to stay readable, so the bytes that are spelled out here must
// never change.

import codec
import crc
import fossil { Axis, Index, Point, Scan, Settings, Shape }
import random
import ./fakes { cut_both_ways, fetch_from }
import ./faults
import ./model { SmallSide }
import ./plain
import ./samples {
  Share, any_box, bone_with_pit, ct_settings, cut_all, decode_all, patchwork_volume, zero,
}

// The spelled-out files are all of this scan. The cut-outs have its last three voxels.
const shape = Shape { x: 14, y: 1, z: 1 }
const voxels: List<u16> = [10, 12, 10, 12, 10, 12, 10, 12, 11, 11, 11, 11, 99, 100]
const settings = Settings { thresholds: [100], fine_tolerance: 1, coarse_tolerance: 9, margin: 2 }

const version_1 = from_hex([
  "464f5353494c 0100 0e000000 01000000 01000000 0100 0900 0200 01000000 6400",
  "200b00 216300 000b00 000b00 000b00 000b00 000b00 000b00 0200000000000000 59b0a11e",
  "000b00 802400 0d00000000000000 0100000000000000 bd796453",
])

const version_2 = from_hex([
  "464f5353494c 0200 0e000000 01000000 01000000 0100 0900 0200 01000000 6400",
  "200b00 216300 000b00 000b00 000b00 000b00 000b00 000b00 0200000000000000 03d4080e",
  "5a64a910 000b00 802400 0d00000000000000 0100000000000000 2ab0caf9",
])

const version_3 = from_hex([
  "464f5353494c 0300 03000000 01000000 01000000 0100 0900 0200 01000000 6400",
  "0b000000 00000000 00000000 3f00000000000000",
  "200b00 216300 000b00 000b00 000b00 000b00 000b00 000b00 0200000000000000 74bf6200",
  "e6df6523 802400 0200000000000000 0100000000000000 9bd99697",
])

const version_4 = from_hex([
  "464f5353494c 0400 0e000000 01000000 01000000 0100 0900 0200 01000000 6400",

  // The second brick is split. Its first block is fine but uniform, and its second has a
  // boundary. The other six are outside the scan.
  "200b00 216300 000b00 000b00 000b00 000b00 000b00 000b00 0200000000000000 13fa04ec",

  // The stamp of the only layer.
  "4a4aa5f2",

  // The first brick is the single value 11, and the second has a body of 36 bytes.
  "000b00 802400 0d00000000000000 0100000000000000 a34484c2",
])

const version_5 = from_hex([
  "464f5353494c 0500 03000000 01000000 01000000 0100 0900 0200 01000000 6400",

  // The origin, and then the size of the 63 bytes that are left.
  "0b000000 00000000 00000000 3f00000000000000",

  // The second brick's body, with a new checksum.
  "200b00 216300 000b00 000b00 000b00 000b00 000b00 000b00 0200000000000000 bb7756c8",

  // The stamp, the one entry, the counts and the trailer's checksum.
  "291751eb 802400 0200000000000000 0100000000000000 c035ac5a",
])

fn from_hex(parts: [Str]) -> List<u8> {
  codec.from_hex(parts.join("").replace(" ", "")) else panic("it's hex")
}

test "compressing writes version 4, as worked by hand" {
  expect fossil.compress(shape, voxels, settings) == version_4
}

test "cutting writes version 5, as worked by hand" {
  source = fossil.compress(shape, voxels, settings)
  expect Scan.open(source).cut(Point { x: 11, y: 0, z: 0 }, Shape { x: 3, y: 1, z: 1 }) == version_5
}

test "cutting all of a scan turns version 4 into 5, and cutting all of that changes nothing" {
  source = samples.uniform_rock()
  file = cut_all(source)
  expect file.size == 175 and source[6] == 4 and file[6] == 5
  expect cut_all(file) == file
}

test "a file whose version was changed is refused as unknown, or else as damaged" {
  file = samples.uniform_rock()
  expect Scan.open(file[..6] + [0] + file[7..]) fails :unknown_version(0)
  expect Scan.open(file[..7] + [1] + file[8..]) fails :unknown_version(260)
  expect Scan.open(file[..6] + [2] + file[7..]) fails :bad_trailer
}

test "the spelled-out scan in version 1 or 2 is still read, unless a bit of it is flipped" {
  file = each(version_1, version_2)
  expect decode_all(file) == List.filled(12, u16(11)) + [99, 101]
  faults.expect_every_flip_is_noticed(file)
}

test "any scan in version 1 or 2 is read just as it is in version 4" (
  x: SmallSide,
  y: SmallSide,
  z: SmallSide,
  is_version_1: Bool,
  seed: u64,
) {
  rock = model.speckled_rock(Shape { x, y, z }, 700, seed)
  earlier = plain.compress(rock, settings, if is_version_1 { 1 } else { 2 })
  file = fossil.compress(rock.shape, rock.voxels, settings)
  scan = Scan.open(file)
  expect Scan.open(earlier).voxels() == scan.voxels()

  index = Index.read(earlier.size, (at, size) => {
    expect size > 0
    fetch_from(earlier, at, size)
  })

  expect index.counts == scan.index.counts
  for axis in Axis.all {
    expect index.slice(axis, 0, (at, size) => fetch_from(earlier, at, size)) == scan.slice(axis, 0)
  }
}

test "an uncut scan's origin is (0, 0, 0), in every version" {
  original = samples.patchwork_volume(Shape { x: 7, y: 2, z: 3 }, 4, 1)
  file = plain.compress(original, samples.settings, each(u16(1), 2, 4))
  expect Scan.open(file).index.origin == zero
}

test "the spelled-out cut-out in version 3 is still read" {
  scan = Scan.open(version_3)
  expect scan.index.origin == Point { x: 11, y: 0, z: 0 } and scan.voxels() == [11, 99, 101]
}

test "cutting all of the version 3 cut-out gives the version 5 one" {
  expect cut_all(version_3) == version_5
}

test "all of a version 1 file gives the same cut-out as all of a new file" {
  ramp = samples.ramp()
  source = fossil.compress(ramp.shape, ramp.voxels, samples.ramp_settings)
  file = cut_all(plain.compress(ramp, samples.ramp_settings, 1))
  (full, scan) = (Scan.open(source), Scan.open(file))
  expect scan.index.origin == zero and scan.index.counts == full.index.counts
  expect scan.voxels() == full.voxels()
  expect file == cut_all(source)
}

test "a pitted scan in version 2, and its cut-out in version 3, still have the same densities" {
  pit = Point { x: 0, y: 1, z: 2 }
  original = bone_with_pit(pit)
  files = [
    plain.compress(original, ct_settings, 2),
    plain.cut(original, ct_settings, zero, original.shape, 3),
  ]

  // These are the checksums of what the package itself wrote then.
  expect files.map(file => crc.crc64(0, file).hex(16)) == ["493cc53ac485d580", "61d00a507ab98caa"]
  for file in files {
    scan = Scan.open(file)
    expect scan.region(pit, Shape { x: 1, y: 1, z: 1 }) == [20_016]
    expect scan.index.counts == [0, 769, 255]
    expect scan.count_materials(zero, original.shape) == [0, 769, 255]
    expect scan.voxels()
      == decode_all(fossil.compress(original.shape, original.voxels, ct_settings))
  }
}

type Version = u16 where 1 <= it <= 5

test "a cut-out is the plain version's, from any version of its source" (
  x: SmallSide,
  y: SmallSide,
  z: SmallSide,
  share: Share,
  version: Version,
  seed: u64,
) {
  original = patchwork_volume(Shape { x, y, z }, share, seed)
  source = if version == 3 or version == 5 {
    plain.cut(original, samples.settings, zero, original.shape, version)
  } else {
    plain.compress(original, samples.settings, version)
  }

  var rng = random.new(seed)
  box = any_box(original.shape, edit rng)
  expect cut_both_ways(source, box.corner, box.shape)
    == plain.cut(original, samples.settings, box.corner, box.shape)
}
