// Times what a researcher does with a large scan: streaming it into a file, browsing it, cropping
// it, decoding it all, reading it as grey levels, counting it and cutting it. Then it compresses
// and reads a smaller one in memory.
//
// The times go to standard error, and leave out making the voxels. Standard output has a checksum
// of each step's answers, so that two builds can be compared.
//
//     load [X Y Z]

import crc
import fossil { Axis, Encoder, Index, Point, Scan, Shape, Viewer, Window }
import io
import parallel
import random
import ./specimen { Specimen, settings }

const slab_depth = 32

// The time that a step has spent in the package, and a checksum of its answers.
type Step { name: Text, spent: Duration = 0s, sum: u64 = 0 }

fn Step.time<T, E>(edit self, work: fn() -> T fails E) -> T fails E {
  start = Clock.monotonic()
  answer = work()
  @spent += Clock.monotonic() - start
  answer
}

fn Step.add_bytes(edit self, bytes: [u8]) { @sum = crc.crc64(@sum, bytes) }

fn Step.add_voxels(edit self, voxels: [u16]) {
  for sum in parallel.map(voxels.chunks(1 << 16).list(), weighted_sum) {
    @add_bytes(sum.le_bytes())
  }
}

simd fn weighted_sum(voxels: [u16]) -> u32 {
  var sum = u32(0)
  for i, density in voxels { sum +%= u32(density) *% ((u32.wrap(i) *% 0x9e37_79b1) | 1) }
  sum
}

fn Step.report(self) {
  Console.print("{@name}: {@sum.hex(16)}")
  io.print_error("{@name.pad_end(24)}{@spent.float_seconds().to_fixed(3)} s")
}

fn main() {
  sides = Env.args().filter_map(arg => arg.to_int())
  shape = match sides {
    [x, y, z] => Shape { x, y, z }
    else => Shape { x: 2000, y: 2000, z: 1500 }
  }

  io.with_temp_folder(folder => {
    path: Path = "{folder}/scan.fossil"
    write(path, Specimen(shape))
    read(io.open(path))
  })

  in_memory(Specimen(Shape { x: min(shape.x, 512), y: min(shape.y, 512), z: min(shape.z, 512) }))
}

fn write(path: Path, specimen: Specimen) {
  shape = specimen.shape
  var compressing = Step { name: "compressing" }, writing = Step { name: "writing" }
  io.save_with(path, durable: false, add => {
    var encoder = Encoder(shape, settings), slice = List.filled(shape.x * shape.y, u16(0))
    for z in 0..shape.z {
      specimen.fill(z, edit slice)
      bytes = compressing.time(() => encoder.push(slice))
      compressing.add_bytes(bytes)
      writing.time(() => add(bytes))
    }

    bytes = encoder.finish()
    compressing.add_bytes(bytes)
    add(bytes)
  })

  compressing.report()
  writing.report()
}

fn read(file: io.File) {
  var opening = Step { name: "opening" }
  index = opening.time(() => Index.read(file.size(), (at, size) => file.read_exact(at, size)))
  opening.report()
  Console.print("{file.size().with_commas()} bytes, with the counts {index.counts}")

  for axis in Axis.all {
    var step = Step { name: "slices across {axis.name}" }
    for position in tour(index.shape, axis) {
      image = step.time(() => index.slice(axis, position, (at, size) => file.read_exact(at, size)))
      step.add_voxels(image.voxels)
    }

    step.report()
  }

  // These are the same slices again, to compare the two ways of browsing.
  for axis in Axis.all {
    var step = Step { name: "viewer across {axis.name}" }, viewer = Viewer(index)
    for position in tour(index.shape, axis) {
      image = step.time(() => viewer.slice(axis, position, (at, size) => file.read_exact(at, size)))
      step.add_voxels(image.voxels)
    }

    step.report()
  }

  var cropping = Step { name: "cropping" }, rng = random.new(2)
  for _ in 0..36 {
    (corner, shape) = any_box(index.shape, edit rng)
    voxels =
      cropping.time(() => index.region(corner, shape, (at, size) => file.read_exact(at, size)))
    cropping.add_voxels(voxels)
  }

  cropping.report()

  var decoding = Step { name: "decoding in slabs" }
  for z in 0..index.shape.z by slab_depth {
    corner = Point { x: 0, y: 0, z }
    shape = Shape { ..index.shape, z: min(slab_depth, index.shape.z - z) }
    voxels =
      decoding.time(() => index.region(corner, shape, (at, size) => file.read_exact(at, size)))
    decoding.add_voxels(voxels)
  }

  decoding.report()
  read_grey_levels(file, index)
  count_and_cut(file, index)
}

fn read_grey_levels(file: io.File, index: Index) {
  var step = Step { name: "grey levels in slabs" }
  window = Window { low: 5000, high: 56_000 }
  for z in 0..index.shape.z by slab_depth {
    corner = Point { x: 0, y: 0, z }
    shape = Shape { ..index.shape, z: min(slab_depth, index.shape.z - z) }
    grey = step.time(() => {
      index.grey_levels(corner, shape, window, (at, size) => file.read_exact(at, size))
    })

    step.add_bytes(grey.voxels)
  }

  step.report()
}

fn count_and_cut(file: io.File, index: Index) {
  var rng = random.new(3)
  boxes = List.filled_by(36, _ => any_box(index.shape, edit rng))
  everything: List<(Point, Shape)> = [(Point { x: 0, y: 0, z: 0 }, index.shape)]
  for (name, chosen) in [("boxes", boxes), ("everything", everything)] {
    var counting = Step { name: "counting {name}" }, cutting = Step { name: "cutting {name}" }
    for (corner, shape) in chosen {
      counts = counting.time(() => {
        index.count_materials(corner, shape, (at, size) => file.read_exact(at, size))
      })

      counting.add_bytes("{counts}")

      // Each piece is summed as it arrives, so that's part of the time.
      var sum = u64(0)
      cutting.time(
        () => index.cut(
          corner,
          shape,
          (at, size) => file.read_exact(at, size),
          piece => { sum = crc.crc64(sum, piece) },
        )
      )
      cutting.add_bytes(sum.le_bytes())
    }

    counting.report()
    cutting.report()
  }
}

fn in_memory(specimen: Specimen) {
  shape = specimen.shape
  var compressing = Step { name: "in memory, compressing" }
  bytes = {
    var voxels = List.filled(shape.x * shape.y * shape.z, u16(0))
    specimen.fill(0, edit voxels)
    compressing.time(() => fossil.compress(shape, voxels, settings))
  }

  compressing.add_bytes(bytes)
  compressing.report()

  scan = Scan.open(bytes)
  var slicing = Step { name: "in memory, slices" }
  for axis in Axis.all {
    for position in tour(shape, axis) {
      slicing.add_voxels(slicing.time(() => scan.slice(axis, position)).voxels)
    }
  }

  slicing.report()

  var decoding = Step { name: "in memory, decoding" }
  decoding.add_voxels(decoding.time(() => scan.voxels()))
  decoding.report()
}

// Returns 300 positions on an axis: ten times, a run of 24 neighbors and then six jumps.
fn tour(shape: Shape, axis: Axis) -> List<Int> {
  side = match axis {
    :x => shape.x
    :y => shape.y
    :z => shape.z
  }

  var rng = random.new(1), positions = List<Int>()
  for _ in 0..10 {
    start = rng.below(side)
    positions += List.filled_by(24, i => (start + i) % side)
    positions += List.filled_by(6, _ => rng.below(side))
  }

  positions
}

fn any_box(scan: Shape, edit rng: random.Rng) -> (Point, Shape) {
  (x, y, z) = (crop(scan.x, edit rng), crop(scan.y, edit rng), crop(scan.z, edit rng))
  (Point { x: x.0, y: y.0, z: z.0 }, Shape { x: x.1, y: y.1, z: z.1 })
}

// Returns the start and the size of a box of about 300 voxels, on one axis.
fn crop(side: Int, edit rng: random.Rng) -> (Int, Int) {
  size = min(281 + rng.below(40), side)
  (rng.below(side - size + 1), size)
}
