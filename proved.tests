// The claims allow any call to fail, so these show that the calls succeed.

import ./tests/model { SmallMargin, SmallSide }
import ./tests/samples

const window = Window { low: 500, high: 2500 }

test "a valid scan makes the round trip, whole or in pieces" (
  x: SmallSide,
  y: SmallSide,
  z: SmallSide,
  margin: SmallMargin,
  seed: u64,
) {
  rock = model.speckled_rock(Shape { x, y, z }, 700, seed)
  settings = Settings { ..samples.settings, margin }
  whole = round_trip(rock.shape, rock.voxels, settings)
  pieces = rock.voxels.chunks(1 + Int(seed % 1000)).map(piece => copy piece)
  expect streamed_round_trip(rock.shape, pieces, settings) == whole

  last = Point { x: x - 1, y: y - 1, z: z - 1 }
  (voxel, _) = region_and_whole(rock.shape, rock.voxels, settings, last, Shape { x: 1, y: 1, z: 1 })
  expect voxel == whole[whole.size - 1..]

  (image, _) = slice_and_whole(rock.shape, rock.voxels, settings, :z, 0)
  expect image.voxels == whole[..x * y]

  top = Box { corner: Point { ..origin, z: z - 1 }, shape: Shape { x, y, z: 1 } }
  one = Box { corner: Point { ..last, z: 0 }, shape: Shape { x: 1, y: 1, z: 1 } }
  expect cut_out_and_whole(rock.shape, rock.voxels, settings, [top, one])
    == (Box { ..one, corner: last }, voxel, whole)

  expect grey_levels_and_whole(rock.shape, rock.voxels, settings, [top], one, window)
    == (last, model.grey_levels(voxel, settings.thresholds, window), whole)
}

type InMemory { bytes: List<u8> }

InMemory is AnyFile {
  fn fetch(self, at: Size, size: Size) -> List<u8>? { copy try @bytes.slice(at, at + size) }
}

type Discarded {}

Discarded is AnyOutput {
  fn write(self, _bytes: [u8]) {}
}

test "an undamaged file is read" with AnyOutput = Discarded {} {
  rock = model.speckled_rock(Shape { x: 17, y: 10, z: 12 }, 700, 1)
  file = fossil.compress(rock.shape, rock.voxels, samples.settings)
  index = Scan.open(file).index
  expect source_and_cut_out(file, origin, rock.shape) succeeds
  var viewer = Viewer(index)
  with AnyFile = InMemory { bytes: copy file } {
    expect read_index(file.size) succeeds
    expect read_region(index, origin, rock.shape) succeeds
    expect read_grey_levels(index, origin, rock.shape, window) succeeds
    expect count_box(index, origin, rock.shape) succeeds
    expect cut_box(index, origin, rock.shape) succeeds
    for axis in Axis.all {
      expect read_slice(index, axis, 9) succeeds
      expect view_slice(edit viewer, axis, 9) succeeds
    }
  }
}
