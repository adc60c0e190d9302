// Claims that take several of the package's calls, or a caller's function, to state.

part proofs/promises

import ./codec/brick { StoredScan }
import ./codec/cells
import ./codec/encoder
import ./codec/format
import ./codec/grey
import ./codec/index as indexes
import ./codec/space { Volume }
import ./codec/writer { is_compressed }
import ./fossil {
  Axis, BadWindow, Damaged, Encoder, GreyLevels, Image, Index, OutsideScan, Point, Scan, Settings,
  Shape, TooManyThresholds, Viewer, Window,
}

// A scan as the researcher has it.
spec data Original { shape: Shape, voxels: [u16], settings: Settings }

spec fn Original.at(self, x: Int, y: Int, z: Int) -> Int {
  @voxels.get((z * @shape.y + y) * @shape.x + x) else 0
}

spec fn Original.material(self, density: Int) -> Int {
  @settings.thresholds.count(threshold => density >= threshold)
}

// Whether another material is at most the margin away along every axis.
spec fn Original.is_near_boundary(self, x: Int, y: Int, z: Int) -> Bool {
  margin = @settings.margin
  any k in max(z - margin, 0)..min(z + margin + 1, @shape.z) {
    any j in max(y - margin, 0)..min(y + margin + 1, @shape.y) {
      any i in max(x - margin, 0)..min(x + margin + 1, @shape.x) {
        @material(@at(i, j, k)) != @material(@at(x, y, z))
      }
    }
  }
}

// Rules 1 to 3 of NOTES.md, for one voxel.
spec fn Original.allows(self, x: Int, y: Int, z: Int, decoded: Int) -> Bool {
  opaque
  density = @at(x, y, z)
  change = max(decoded - density, density - decoded)
  (every threshold in @settings.thresholds { (decoded < threshold) == (density < threshold) })
    and change <= @settings.coarse_tolerance
    and (change <= @settings.fine_tolerance or not @is_near_boundary(x, y, z))
}

// The same for each voxel of a box.
spec fn Original.allows_box(self, corner: Point, box: Shape, voxels: [u16]) -> Bool {
  voxels.size == box.x * box.y * box.z and every z in 0..box.z {
    every y in 0..box.y {
      every x in 0..box.x {
        voxels.get((z * box.y + y) * box.x + x) is some(decoded)
          and @allows(corner.x + x, corner.y + y, corner.z + z, decoded)
      }
    }
  }
}

const origin = Point { x: 0, y: 0, z: 0 }

// Every voxel of a compressed scan comes back on its side of every threshold. It's within the
// coarse tolerance, and within the fine one if it's near a boundary.
// - That an undamaged file is never refused is only tested.
pub fn round_trip(shape: Shape, voxels: [u16], settings: Settings) -> List<u16> {
  claim if succeeds {
    Original { shape, voxels, settings }.allows_box(origin, shape, result)
  }

  decode_all(
    fossil.compress(shape, voxels, settings),
    proof_only(Original { shape, voxels, settings }),
  )
}

// The same holds for a scan that's given to an Encoder in pieces of any size.
pub fn streamed_round_trip(shape: Shape, pieces: [List<u16>], settings: Settings) -> List<u16> {
  spec original = Original { shape, voxels: pieces.flat_map(piece => piece), settings }
  claim if succeeds { original.allows_box(origin, shape, result) }

  var stream = Encoder(shape, settings), file = List<u8>()
  for n, piece in pieces {
    invariant encoder.has_streamed(
      stream,
      shape,
      settings,
      pieces[..n].flat_map(piece => piece),
      file,
    )

    file += stream.push(piece)
  }

  file += stream.finish()
  decode_all(file, proof_only(original))
}

// A slice in any direction has exactly the densities that the whole scan has there.
pub fn slice_and_whole(
  shape: Shape,
  voxels: [u16],
  settings: Settings,
  axis: Axis,
  position: Int,
) -> (Image, List<u16>) {
  spec box = indexes.slice_box(shape, axis, position)
  claim if succeeds { is_part_of(result.0.voxels, box.0, box.1, result.1, shape) }

  file = fossil.compress(shape, voxels, settings)
  scan = open(file, proof_only(Original { shape, voxels, settings }))
  (image, whole) = (scan.slice(axis, position), scan.voxels())
  proof boxes_agree(
    Original { shape, voxels, settings },
    indexes.scan_in(scan.index, file),
    box.0,
    box.1,
    image.voxels,
    whole,
  )
  (image, whole)
}

// So does any region.
pub fn region_and_whole(
  shape: Shape,
  voxels: [u16],
  settings: Settings,
  corner: Point,
  box: Shape,
) -> (List<u16>, List<u16>) {
  claim if succeeds { is_part_of(result.0, corner, box, result.1, shape) }

  file = fossil.compress(shape, voxels, settings)
  scan = open(file, proof_only(Original { shape, voxels, settings }))
  (region, whole) = (scan.region(corner, box), scan.voxels())
  proof boxes_agree(
    Original { shape, voxels, settings },
    indexes.scan_in(scan.index, file),
    corner,
    box,
    region,
    whole,
  )
  (region, whole)
}

// A box of a scan, in that scan's own positions.
pub data Box { corner: Point, shape: Shape }

// A cut-out has exactly the densities that the whole scan has at its origin, however many times it
// has been cut. So it keeps rules 1 to 3 too.
pub fn cut_out_and_whole(
  shape: Shape,
  voxels: [u16],
  settings: Settings,
  cuts: [Box],
) -> (Box, List<u16>, List<u16>) {
  spec original = Original { shape, voxels, settings }
  claim if succeeds {
    (box, part, whole) = result
    is_part_of(part, box.corner, box.shape, whole, shape)
      and original.allows_box(box.corner, box.shape, part)
  }

  source = fossil.compress(shape, voxels, settings)
  scan = open(source, proof_only(original))
  spec full = indexes.scan_in(scan.index, source)
  (box, part) = cut_and_decode(source, cuts, proof_only(full))
  whole = scan.voxels()
  proof boxes_agree(original, full, box.corner, box.shape, part, whole)
  proof box_is_allowed(original, full, box.corner, box.shape, part)
  (box, part, whole)
}

// A cut-out has the box's shape and its source's settings, and its origin is the box's place in the
// full scan. This returns the indexes of the source and the cut-out.
pub fn source_and_cut_out(file: [u8], corner: Point, shape: Shape) -> (Index, Index) {
  claim if succeeds {
    (source, cut_out) = result
    cut_out.shape == shape
      and cut_out.settings == source.settings
      and cut_out.origin.x == source.origin.x + corner.x
      and cut_out.origin.y == source.origin.y + corner.y
      and cut_out.origin.z == source.origin.z + corner.z
  }

  scan = Scan.open(file)
  bytes = scan.cut(corner, shape)
  (scan.index, Scan.open(bytes).index)
}

// Reads a box as grey levels after any number of cuts, and returns where it is in the full scan.
// - Each voxel is on the same side of every threshold's level as the original is of the threshold.
// - Its level depends only on the window, the thresholds and the density that the whole scan has
//   there, and so not on the box or the cuts.
pub fn grey_levels_and_whole(
  shape: Shape,
  voxels: [u16],
  settings: Settings,
  cuts: [Box],
  box: Box,
  window: Window,
) -> (Point, GreyLevels, List<u16>) {
  spec original = Original { shape, voxels, settings }
  claim if succeeds {
    (corner, levels, whole) = result
    original.has_sides_of(levels, corner, box.shape) and any part: List<u16> {
      is_part_of(part, corner, box.shape, whole, shape)
        and levels.are_of(part, window, settings.thresholds)
    }
  }

  source = fossil.compress(shape, voxels, settings)
  scan = open(source, proof_only(original))
  spec full = indexes.scan_in(scan.index, source)
  (corner, levels) = cut_and_read_levels(source, cuts, box, window, proof_only(full))
  whole = scan.voxels()
  proof levels_are_of_whole(original, full, corner, box.shape, window, levels, whole)
  (corner, levels, whole)
}

// Rule 1 of NOTES.md, for a box's grey levels.
spec fn Original.has_sides_of(self, levels: GreyLevels, corner: Point, box: Shape) -> Bool {
  levels.voxels.size == box.volume()
    and levels.thresholds.size == @settings.thresholds.size
    and every z in 0..box.z {
      every y in 0..box.y {
        every x in 0..box.x {
          density = @at(corner.x + x, corner.y + y, corner.z + z)
          levels.voxels.get(box.place(x, y, z)) is some(level)
            and every n, threshold in @settings.thresholds {
              (level < levels.thresholds[n]) == (density < threshold)
            }
        }
      }
    }
}

spec fn is_part_of(part: [u16], corner: Point, box: Shape, whole: [u16], shape: Shape) -> Bool {
  part.size == box.x * box.y * box.z and every z in 0..box.z {
    every y in 0..box.y {
      every x in 0..box.x {
        part.get(box.place(x, y, z)) is some(decoded)
          and whole.get(shape.place(corner.x + x, corner.y + y, corner.z + z)) == decoded
      }
    }
  }
}

// Stands for any `fetch`. Each call may return any bytes, of any size, or none.
pub port AnyFile {
  fetch(at: Size, size: Size) -> List<u8>?
}

// Whatever a file holds, and however it changes between reads, reading it doesn't panic.
pub fn read_index(file_size: Size) fails Damaged {
  claim never panics

  _ = Index.read(file_size, (at, size) => AnyFile.fetch(at, size))
}

pub fn read_region(index: Index, corner: Point, shape: Shape) fails Damaged | OutsideScan {
  claim never panics
  claim (fails OutsideScan) == not indexes.is_inside(corner, shape, index.shape)

  _ = index.region(corner, shape, (at, size) => AnyFile.fetch(at, size))
}

pub fn read_slice(index: Index, axis: Axis, position: Int) fails Damaged | OutsideScan {
  spec box = indexes.slice_box(index.shape, axis, position)
  claim never panics
  claim (fails OutsideScan) == not indexes.is_inside(box.0, box.1, index.shape)

  _ = index.slice(axis, position, (at, size) => AnyFile.fetch(at, size))
}

// The window is checked first, then the box, and then the thresholds, all before any fetch.
pub fn read_grey_levels(index: Index, corner: Point, shape: Shape, window: Window)
    fails BadWindow | Damaged | OutsideScan | TooManyThresholds {
  spec is_window = window.low < window.high
  spec is_box = indexes.is_inside(corner, shape, index.shape)
  spec fit = grey.fit_in_a_byte(index.settings.thresholds)
  claim never panics
  claim (fails BadWindow) == not is_window
  claim (fails OutsideScan) == (is_window and not is_box)
  claim (fails TooManyThresholds) == (is_window and is_box and not fit)
  claim if not (is_window and is_box and fit) { AnyFile.fetch never called }

  _ = index.grey_levels(corner, shape, window, (at, size) => AnyFile.fetch(at, size))
}

pub fn view_slice(edit viewer: Viewer, axis: Axis, position: Int) fails Damaged | OutsideScan {
  claim never panics

  _ = viewer.slice(axis, position, (at, size) => AnyFile.fetch(at, size))
}

// Stands for any `write`.
pub port AnyOutput {
  write(bytes: [u8])
}

// Counting and cutting refuse just the boxes that reach outside, and fetch and write nothing first.
pub fn count_box(index: Index, corner: Point, shape: Shape) fails Damaged | OutsideScan {
  spec is_inside = indexes.is_inside(corner, shape, index.shape)
  claim (fails OutsideScan) == not is_inside
  claim if not is_inside { AnyFile.fetch never called }

  _ = index.count_materials(corner, shape, (at, size) => AnyFile.fetch(at, size))
}

pub fn cut_box(index: Index, corner: Point, shape: Shape) fails Damaged | OutsideScan {
  spec is_inside = indexes.is_inside(corner, shape, index.shape)
  claim (fails OutsideScan) == not is_inside
  claim if not is_inside { AnyFile.fetch never called and AnyOutput.write never called }

  index.cut(corner, shape, (at, size) => AnyFile.fetch(at, size), bytes => AnyOutput.write(bytes))
}
