// Cuts boxes out of generated scans.

import fossil { Point, Scan, Settings, Shape }
import random
import ./fakes { Output, Storage, cut_both_ways }
import ./model
import ./plain
import ./samples { Share, Side, any_box, patchwork_volume, settings }

test "cutting fetches the bodies that it touches, once each, and adds little to them" (
  x: Side,
  y: Side,
  z: Side,
  share: Share,
  seed: u64,
) {
  shape = Shape { x, y, z }
  source = samples.patchwork(shape, share, seed)
  scan = Scan.open(source)
  var rng = random.new(seed)
  box = any_box(shape, edit rng)
  touched = box.touched(plain.bodies(source, shape, settings))
  var storage = Storage { file: source }, output = Output {}
  storage.cut(box.corner, box.shape, edit output)
  storage.expect_fetched_once_each(touched)
  expect output.bytes == scan.cut(box.corner, box.shape)

  bricks = Set.of(model.points(box.corner, box.shape).map(p => (p.x / 8, p.y / 8, p.z / 8)))
  bodies_size = touched.sum(body => body.end - body.start)
  expect output.bytes.size <= bodies_size + 8 * bricks.size + 10 * settings.thresholds.size + 100
}

test "cutting again and again changes no density, and gives the bytes of one straight cut" (
  x: Side,
  y: Side,
  z: Side,
  share: Share,
  threshold_set: Set<u8>,
  seed: u64,
) {
  chosen = Settings { ..settings, thresholds: threshold_set.keys().sorted().map(n => 10 * u16(n)) }
  original = patchwork_volume(Shape { x, y, z }, share, seed)
  source = fossil.compress(original.shape, original.voxels, chosen)
  full = Scan.open(source)
  var file = copy source, origin = Point { x: 0, y: 0, z: 0 }, rng = random.new(seed)
  for _ in 0..4 {
    box = any_box(Scan.open(file).index.shape, edit rng)
    (corner, shape) = (box.corner, box.shape)
    origin = Point { x: origin.x + corner.x, y: origin.y + corner.y, z: origin.z + corner.z }
    file = cut_both_ways(file, corner, shape)
    expect file == full.cut(origin, shape)

    cut_out = Scan.open(file)
    expect cut_out.index.origin == origin and cut_out.index.shape == shape
    expect cut_out.index.settings == chosen
    expect cut_out.index.counts == original.part(origin, shape).counts(chosen)
    expect cut_out.voxels() == full.region(origin, shape)
  }
}

test "each layer is handed over before the next is fetched, and no piece is empty" {
  // Every other layer is uniform. Each of the rest has two bodies of 68 bytes.
  shape = Shape { x: 16, y: 8, z: 80 }
  rock = model.volume_of(shape, p => 1000 + p.z / 8 % 2 * (p.x % 2) * 400)
  source = fossil.compress(shape, rock.voxels, settings)
  for bad_fetch in 1..=5 {
    var storage = Storage { file: source, bad_fetch }, output = Output {}
    expect storage.cut(samples.zero, shape, edit output) fails _
    expect output.piece_sizes == [54] + List.filled(bad_fetch - 1, 136)
  }
}
