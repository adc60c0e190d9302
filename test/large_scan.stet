// Streams a large scan through a file, checks what comes back, and prints how long each step took.
// The scan is a cube of 512 voxels a side, unless the argument gives another size.

import fossil { Axis, Encoder, Index, Point, Shape, Window }
import io
import parallel
import ../demo/phantom { settings }

data Broken { rule: Text }

Broken is Shown {
  fn text(self) -> Text { "broken: {@rule}" }
}

fn main() {
  side = (Env.args().first()?.to_int() else 512)
  io.with_temp_folder(folder => {
    path: Path = "{folder}/scan.fossil"
    write(path, side)
    file = io.open(path)
    Console.print("{(2 * side.pow(3)).with_commas()} bytes became {file.size().with_commas()}")

    start = Clock.monotonic()
    index = Index.read(file.size(), (at, size) => file.read_exact(at, size))
    Console.print("opening: {Clock.monotonic() - start}")
    for axis in Axis.all { check_slices(file, index, axis) }
    check_every_voxel(file, index)
    check_grey_levels(file, index)
    check_cut_out(file, index, "{folder}/cut.fossil")
  })
}

fn write(path: Path, side: Int) {
  var spent = 0s
  io.save_with(path, durable: false, add => {
    var encoder = Encoder(Shape { x: side, y: side, z: side }, settings)
    for z in 0..side {
      slice = phantom.slice(side, z)
      start = Clock.monotonic()
      bytes = encoder.push(slice)
      spent += Clock.monotonic() - start
      add(bytes)
    }

    add(encoder.finish())
  })

  Console.print("compressing: {spent}")
}

fn material(density: u16) -> Int { settings.thresholds.count(threshold => density >= threshold) }

fn change(before: u16, after: u16) -> Int { (Int(after) - Int(before)).abs() }

fn is_near_boundary(side: Int, voxel: Point) -> Bool {
  margin = Int(settings.margin)
  own = material(phantom.density(side, voxel))
  for z in max(voxel.z - margin, 0)..min(voxel.z + margin + 1, side) {
    for y in max(voxel.y - margin, 0)..min(voxel.y + margin + 1, side) {
      for x in max(voxel.x - margin, 0)..min(voxel.x + margin + 1, side) {
        if material(phantom.density(side, Point { x, y, z })) != own { return true }
      }
    }
  }

  false
}

// Searching around a voxel is slow, so the fine tolerance is only checked on these slices.
fn check_slices(file: io.File, index: Index, axis: Axis) {
  side = index.shape.x
  positions = [side / 4, side / 2 - 1, side / 2, side * 2 / 3]
  var spent = 0s
  for position in positions {
    start = Clock.monotonic()
    image = index.slice(axis, position, (at, size) => file.read_exact(at, size))
    spent += Clock.monotonic() - start

    parallel.each_index(side, row => {
      for column, after in image.voxels.chunk(row, side) {
        voxel = match axis {
          :x => Point { x: position, y: column, z: row }
          :y => Point { x: column, y: position, z: row }
          :z => Point { x: column, y: row, z: position }
        }

        is_coarse = change(phantom.density(side, voxel), after) > settings.fine_tolerance
        if is_coarse and is_near_boundary(side, voxel) { fail Broken { rule: "fine at {voxel}" } }
      }
    })
  }

  Console.print("a slice across {axis.name}: {spent / positions.size}")
}

fn check_every_voxel(file: io.File, index: Index) {
  side = index.shape.x
  var spent = 0s, counts = List.filled(index.counts.size, 0)
  for z in 0..side by 32 {
    start = Clock.monotonic()
    slab = Shape { x: side, y: side, z: min(32, side - z) }
    voxels = index.region(Point { x: 0, y: 0, z }, slab, (at, size) => file.read_exact(at, size))
    spent += Clock.monotonic() - start

    for n, count in fossil.count_materials(voxels, settings) { counts[n] += count }
    parallel.each_index(slab.z, n => check_slice(side, z + n, voxels.chunk(n, side * side)))
  }

  if counts != index.counts { fail Broken { rule: "the counts" } }
  Console.print("decoding everything: {spent}")
}

fn check_slice(side: Int, z: Int, decoded: [u16]) {
  for at, before in phantom.slice(side, z) {
    if material(decoded[at]) != material(before) { fail Broken { rule: "sides in slice {z}" } }
    if change(before, decoded[at]) > settings.coarse_tolerance {
      fail Broken { rule: "coarse in slice {z}" }
    }
  }
}

// Reads all of the scan in one call. Its window leaves some densities out at each end.
fn check_grey_levels(file: io.File, index: Index) {
  (side, window) = (index.shape.x, Window { low: 5000, high: 40_700 })
  start = Clock.monotonic()
  grey = index.grey_levels(Point { x: 0, y: 0, z: 0 }, index.shape, window, (at, size) => {
    file.read_exact(at, size)
  })

  Console.print("grey levels of everything: {Clock.monotonic() - start}")

  parallel.each_index(side, z => {
    levels = grey.voxels.chunk(z, side * side)
    for at, before in phantom.slice(side, z) {
      if grey.thresholds.count(threshold => levels[at] >= threshold) != material(before) {
        fail Broken { rule: "the sides of the levels in slice {z}" }
      }

      // A level stands for 140 densities, and keeping its side moves it by at most one.
      shown = window.low + 140 * u16(levels[at])
      if change(before.clamp(window.low, window.high), shown) > settings.coarse_tolerance + 140 {
        fail Broken { rule: "the levels in slice {z}" }
      }
    }
  })
}

// Cuts out nearly all of the scan, in a box that lines up with no brick.
fn check_cut_out(source: io.File, index: Index, path: Path) {
  side = index.shape.x
  (corner, shape) = (Point { x: 11, y: 5, z: 9 }, Shape { x: side - 13, y: side - 6, z: side - 12 })
  start = Clock.monotonic()
  io.save_with(path, durable: false, add => {
    index.cut(corner, shape, (at, size) => source.read_exact(at, size), add)
  })

  Console.print("cutting: {Clock.monotonic() - start}")

  file = io.open(path)
  cut_out = Index.read(file.size(), (at, size) => file.read_exact(at, size))
  if cut_out.origin != corner or cut_out.shape != shape {
    fail Broken { rule: "the cut-out's box" }
  }

  var counts = List.filled(index.counts.size, 0)
  for z in 0..shape.z by 32 {
    (from, slab) = (Point { ..corner, z: corner.z + z }, Shape { ..shape, z: min(32, shape.z - z) })
    voxels = cut_out.region(Point { x: 0, y: 0, z }, slab, (at, size) => file.read_exact(at, size))
    if voxels != index.region(from, slab, (at, size) => source.read_exact(at, size)) {
      fail Broken { rule: "the cut-out's densities from slice {z}" }
    }

    for n, count in fossil.count_materials(voxels, settings) { counts[n] += count }
  }

  in_box = index.count_materials(corner, shape, (at, size) => source.read_exact(at, size))
  if cut_out.counts != counts or in_box != counts { fail Broken { rule: "the box's counts" } }
}
