// Cuts boxes out of generated scans.

import codec
import fossil { Point, Scan, Settings, Shape }
import random
import ./fakes { Output, Storage }
import ./model { SmallSide }
import ./plain
import ./samples { Share, Side, any_box, patchwork_volume, settings }

// Files that were written before have to stay readable, so this must never change.
const version_5 = from_hex([
  "464f5353494c 0500 03000000 01000000 01000000 0100 0900 0200 01000000 6400",

  // The origin, and then the size of the 63 bytes that are left.
  "0b000000 00000000 00000000 3f00000000000000",

  // The second brick's body, with a new checksum.
  "200b00 216300 000b00 000b00 000b00 000b00 000b00 000b00 0200000000000000 bb7756c8",

  // The stamp, the one entry, the counts and the trailer's checksum.
  "291751eb 802400 0200000000000000 0100000000000000 c035ac5a",
])

const version_3 = from_hex([
  "464f5353494c 0300 03000000 01000000 01000000 0100 0900 0200 01000000 6400",
  "0b000000 00000000 00000000 3f00000000000000",
  "200b00 216300 000b00 000b00 000b00 000b00 000b00 000b00 0200000000000000 74bf6200",
  "e6df6523 802400 0200000000000000 0100000000000000 9bd99697",
])

fn from_hex(parts: [Str]) -> List<u8> {
  codec.from_hex(parts.join("").replace(" ", "")) else panic("it's hex")
}

test "the format of a cut-out" {
  // This is the scan of compress.tests, and the box is its last three voxels.
  voxels: List<u16> = [10, 12, 10, 12, 10, 12, 10, 12, 11, 11, 11, 11, 99, 100]
  chosen = Settings { thresholds: [100], fine_tolerance: 1, coarse_tolerance: 9, margin: 2 }
  source = fossil.compress(Shape { x: 14, y: 1, z: 1 }, voxels, chosen)
  file = Scan.open(source).cut(Point { x: 11, y: 0, z: 0 }, Shape { x: 3, y: 1, z: 1 })
  expect file == version_5
}

test "the same cut-out in version 3 is still read" {
  scan = Scan.open(version_3)
  expect scan.index.origin == Point { x: 11, y: 0, z: 0 } and scan.voxels() == [11, 99, 101]
}

test "cutting all of the version 3 cut-out gives the version 5 one" {
  scan = Scan.open(version_3)
  expect scan.cut(Point { x: 0, y: 0, z: 0 }, scan.index.shape) == version_5
}

// Cuts in memory and through a fetch, which have to give the same bytes.
fn cut_both_ways(source: [u8], corner: Point, shape: Shape) -> List<u8> {
  var storage = Storage { file: source }, output = Output {}
  storage.cut(corner, shape, edit output)
  expect output.bytes == Scan.open(source).cut(corner, shape)
  output.bytes
}

type Version = u16 where 1 <= it <= 5

test "a cut-out is the plain version's, from any version of its source" (
  x: SmallSide,
  y: SmallSide,
  z: SmallSide,
  share: Share,
  version: Version,
  seed: u64,
) {
  original = patchwork_volume(Shape { x, y, z }, share, seed)
  source = if version == 3 or version == 5 {
    plain.cut(original, settings, Point { x: 0, y: 0, z: 0 }, original.shape, version)
  } else {
    plain.compress(original, settings, version)
  }

  var rng = random.new(seed)
  box = any_box(original.shape, edit rng)
  expect cut_both_ways(source, box.corner, box.shape)
    == plain.cut(original, settings, box.corner, box.shape)
}

test "cutting fetches the bodies that it touches, once each, and adds little to them" (
  x: Side,
  y: Side,
  z: Side,
  share: Share,
  seed: u64,
) {
  shape = Shape { x, y, z }
  source = samples.patchwork(shape, share, seed)
  scan = Scan.open(source)
  var rng = random.new(seed)
  box = any_box(shape, edit rng)
  touched = box.touched(plain.bodies(source, shape, settings))
  var storage = Storage { file: source }, output = Output {}
  storage.cut(box.corner, box.shape, edit output)
  storage.expect_fetched_once_each(touched)
  expect output.bytes == scan.cut(box.corner, box.shape)

  bricks = Set.of(model.points(box.corner, box.shape).map(p => (p.x / 8, p.y / 8, p.z / 8)))
  bodies_size = touched.sum(body => body.end - body.start)
  expect output.bytes.size <= bodies_size + 8 * bricks.size + 10 * settings.thresholds.size + 100
}

test "cutting again and again changes no density, and gives the bytes of one straight cut" (
  x: Side,
  y: Side,
  z: Side,
  share: Share,
  levels: Set<u8>,
  seed: u64,
) {
  chosen = Settings { ..settings, thresholds: levels.keys().sorted().map(n => 10 * u16(n)) }
  original = patchwork_volume(Shape { x, y, z }, share, seed)
  source = fossil.compress(original.shape, original.voxels, chosen)
  full = Scan.open(source)
  var file = copy source, origin = Point { x: 0, y: 0, z: 0 }, rng = random.new(seed)
  for _ in 0..4 {
    box = any_box(Scan.open(file).index.shape, edit rng)
    (corner, shape) = (box.corner, box.shape)
    origin = Point { x: origin.x + corner.x, y: origin.y + corner.y, z: origin.z + corner.z }
    file = cut_both_ways(file, corner, shape)
    expect file == full.cut(origin, shape)

    cut_out = Scan.open(file)
    expect cut_out.index.origin == origin and cut_out.index.shape == shape
    expect cut_out.index.settings == chosen
    expect cut_out.index.counts == original.part(origin, shape).counts(chosen)
    expect cut_out.voxels() == full.region(origin, shape)
  }
}

test "each layer is handed over before the next is fetched, and no piece is empty" {
  // Every other layer is uniform. Each of the rest has two bodies of 68 bytes.
  shape = Shape { x: 16, y: 8, z: 80 }
  rock = model.volume_of(shape, p => 1000 + p.z / 8 % 2 * (p.x % 2) * 400)
  source = fossil.compress(shape, rock.voxels, settings)
  for bad_fetch in 1..=5 {
    var storage = Storage { file: source, bad_fetch }, output = Output {}
    expect storage.cut(samples.zero, shape, edit output) fails _
    expect output.piece_sizes == [54] + List.filled(bad_fetch - 1, 136)
  }
}
