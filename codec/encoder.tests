import random
import ../tests/model { SmallMargin, SmallSide }
import ../tests/samples

type Depth = Int where 1 <= it <= 50

test "however a scan is cut into pieces, the file is the same" (
  x: SmallSide,
  y: SmallSide,
  z: Depth,
  margin: SmallMargin,
  seed: u64,
) {
  rock = model.speckled_rock(Shape { x, y, z }, 700, seed)
  settings = Settings { ..samples.settings, margin }
  var encoder = Encoder(rock.shape, settings), rng = random.new(seed)
  var file = List<u8>(), rest = rock.voxels[..]
  while not rest.is_empty() {
    piece = rest.first_items(rng.below(2 << rng.below(14)))
    file += encoder.push(piece)
    rest = rest[piece.size..]
  }

  file += encoder.push([])
  file += encoder.finish()
  expect file == writer.compress(rock.shape, rock.voxels, settings)
}

test "a boundary in any slice is seen, and only a layer and one margin are held" {
  margin = each(u16(1), 2, 8, 9, 65535)
  settings = Settings { ..samples.settings, margin }
  for speck in 0..35 {
    rock = model.volume_of(Shape { x: 2, y: 1, z: 35 }, p => {
      if p.z == speck { 2000 } else { 1000 + p.x * 200 }
    })

    var encoder = Encoder(rock.shape, settings), file = List<u8>()
    for slice in rock.voxels.chunks(2) {
      file += encoder.push(slice)
      expect encoder.writer.stored.size <= 8 + Int(margin) and encoder.partial.is_empty()
    }

    expect file + encoder.finish() == writer.compress(rock.shape, rock.voxels, settings)
  }
}

test "too many voxels are refused, and change nothing" {
  shape = Shape { x: 2, y: 2, z: 1 }
  var encoder = Encoder(shape, samples.settings)
  var file = encoder.push([1, 2, 3])
  expect encoder.push([9, 9]) fails :wrong_count(writer.WrongCount { expected: 4, given: 5 })
  file += encoder.push([4])
  expect encoder.push([9]) fails :wrong_count(_)
  expect file + encoder.finish() == writer.compress(shape, [1, 2, 3, 4], samples.settings)
}

test "a scan can't be finished early" {
  var encoder = Encoder(Shape { x: 2, y: 2, z: 1 }, samples.settings)
  _ = encoder.push([1, 2, 3])
  expect encoder.finish() fails :wrong_count(writer.WrongCount { expected: 4, given: 3 })
}
