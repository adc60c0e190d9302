// Joins what the writer's claims say a file has to what the reader's say it gives.

part of proved

spec fn Original.is_in(self, file: [u8]) -> Bool { is_compressed(file, @shape, @voxels, @settings) }

spec fn Original.is_kept_by(self, scan: StoredScan) -> Bool {
  scan.shape == @shape
    and scan.quantizer.is_for(@settings)
    and @voxels.size == @shape.volume()
    and @settings.fine_tolerance <= @settings.coarse_tolerance
    and scan.keeps(Volume.of(@shape, @voxels), @settings.margin)
}

fn open(file: [u8], original: ProofOnly<Original>) -> Scan fails Damaged {
  proved require original.is_in(file)
  claim if succeeds {
    result.index.shape == original.shape
      and original.is_kept_by(indexes.scan_in(result.index, file))
      and indexes.opens_as_view_of(file, indexes.scan_in(result.index, file))
  }

  scan = Scan.open(file)
  proof header_is_read_back(file, original, scan.index.shape, scan.index.settings)
  proof indexes.uncut_scan_is_view(scan.index, file)
  scan
}

fn decode_all(file: [u8], original: ProofOnly<Original>) -> List<u16> fails Damaged {
  proved require original.is_in(file)
  claim if succeeds { original.allows_box(origin, original.shape, result) }

  scan = open(file, original)
  decoded = scan.voxels()
  proof box_is_allowed(original, indexes.scan_in(scan.index, file), origin, original.shape, decoded)
  decoded
}

// Cuts each box out of the last.
fn cut_in_turn(source: [u8], cuts: [Box], full: ProofOnly<StoredScan>) -> List<u8> {
  proved require indexes.opens_as_view_of(source, full)
  claim if succeeds { indexes.opens_as_view_of(result, full) }

  var file = copy source
  for cut in cuts {
    // However many cuts there have been, the file has the full scan's own bricks.
    invariant indexes.opens_as_view_of(file, full)

    scan = Scan.open(file)
    cut_out = scan.cut(cut.corner, cut.shape)
    proof indexes.cut_out_is_view(cut_out, scan.index, file, cut.corner, cut.shape, full)
    file = cut_out
  }

  file
}

// Returns the last cut-out's place in the full scan, and its voxels.
fn cut_and_decode(source: [u8], cuts: [Box], full: ProofOnly<StoredScan>) -> (Box, List<u16>) {
  proved require indexes.opens_as_view_of(source, full)
  claim if succeeds {
    (box, part) = result
    indexes.is_inside(box.corner, box.shape, full.shape)
      and full.gives_box(box.corner, box.shape, part)
  }

  file = cut_in_turn(source, cuts, full)
  scan = Scan.open(file)
  decoded = scan.voxels()
  proof indexes.view_gives_box(scan.index, file, full, origin, scan.index.shape, decoded)
  (Box { corner: scan.index.origin, shape: scan.index.shape }, decoded)
}

// Returns the place in the full scan of a box of the last cut-out, and its grey levels.
fn cut_and_read_levels(
  source: [u8],
  cuts: [Box],
  box: Box,
  window: Window,
  full: ProofOnly<StoredScan>,
) -> (Point, GreyLevels) {
  proved require indexes.opens_as_view_of(source, full)
  claim if succeeds { are_levels_in(result.1, full, result.0, box.shape, window) }

  file = cut_in_turn(source, cuts, full)
  scan = Scan.open(file)
  levels = scan.grey_levels(box.corner, box.shape, window)
  start = scan.index.origin
  corner = Point { x: start.x + box.corner.x, y: start.y + box.corner.y, z: start.z + box.corner.z }
  prove every part: List<u16> {
    if indexes.gives_box(scan.index, file, box.corner, box.shape, part) {
      full.gives_box(corner, box.shape, part)
    }
  } by {
    indexes.view_gives_box(scan.index, file, full, box.corner, box.shape, part)
  }

  (corner, levels)
}

// Whether these are the levels of the densities that a scan gives in a box.
spec fn are_levels_in(
  levels: GreyLevels,
  scan: StoredScan,
  corner: Point,
  box: Shape,
  window: Window,
) -> Bool {
  thresholds = scan.quantizer.thresholds
  indexes.is_inside(corner, box, scan.shape)
    and grey.can_scale(window, thresholds)
    and any part: List<u16> {
      scan.gives_box(corner, box, part) and levels.are_of(part, window, thresholds)
    }
}

proof fn header_is_read_back(file: [u8], original: Original, shape: Shape, settings: Settings) {
  require original.is_in(file), format.has_uncut_header(file, shape, settings)
  claim shape == original.shape and settings == original.settings
}

proof fn volume_has_voxel(original: Original, x: Int, y: Int, z: Int) {
  spec (shape, area) = (original.shape, original.shape.x * original.shape.y)

  require original.voxels.size == shape.volume(),
    0 <= x < shape.x,
    0 <= y < shape.y,
    0 <= z < shape.z

  claim Volume.of(shape, original.voxels).at(x, y, z) == original.at(x, y, z)

  prove 0 <= z * area and z * area + area <= original.voxels.size
}

proof fn voxel_is_far(original: Original, x: Int, y: Int, z: Int) {
  spec (shape, margin, volume) =
    (original.shape, original.settings.margin, Volume.of(original.shape, original.voxels))

  require original.voxels.size == shape.volume(),
    0 <= x < shape.x,
    0 <= y < shape.y,
    0 <= z < shape.z
  require volume.is_far_from_boundary(x, y, z, margin, original.settings.thresholds)

  claim not original.is_near_boundary(x, y, z)

  volume_has_voxel(original, x, y, z)
  prove every k in max(z - margin, 0)..min(z + margin + 1, shape.z) {
    every j in max(y - margin, 0)..min(y + margin + 1, shape.y) {
      every i in max(x - margin, 0)..min(x + margin + 1, shape.x) {
        original.material(original.at(i, j, k)) == original.material(original.at(x, y, z))
      }
    }
  } by {
    prove cells.are_on_same_side(
      volume.at(i, j, k),
      volume.at(x, y, z),
      original.settings.thresholds,
    )
  }
}

// A voxel can only decode to the rounding of its own density, and the rules allow that.
proof fn voxel_is_rounded(
  original: Original,
  scan: StoredScan,
  x: Int,
  y: Int,
  z: Int,
  decoded: u16,
) {
  require original.is_kept_by(scan),
    0 <= x < scan.shape.x,
    0 <= y < scan.shape.y,
    0 <= z < scan.shape.z,
    scan.gives(x, y, z, decoded)

  spec (stored, block, k) =
    (scan.brick(x, y, z), brick.block_at(x, y, z), brick.place_in_block(x, y, z))
  spec grid = stored.grid(block, scan.quantizer)
  claim decoded == grid.rounded(original.at(x, y, z)) and original.allows(x, y, z, decoded)

  volume = Volume.of(original.shape, original.voxels)
  volume_has_voxel(original, x, y, z)
  prove stored.keeps(x, y, z, volume, original.settings.margin, scan.quantizer)
  prove stored.has(block, k, volume.at(x, y, z), scan.quantizer)
  prove brick.block_at(x % 8, y % 8, z % 8) == block
    and brick.place_in_block(x % 8, y % 8, z % 8) == k
  prove stored.gives(x % 8, y % 8, z % 8, decoded, scan.quantizer)
  cells.rounding_is_faithful(grid, volume.at(x, y, z))
  if stored.layout.tags[block] < brick.fine_flag { voxel_is_far(original, x, y, z) }
}

proof fn box_is_allowed(
  original: Original,
  scan: StoredScan,
  corner: Point,
  box: Shape,
  voxels: [u16],
) {
  require original.is_kept_by(scan),
    indexes.is_inside(corner, box, original.shape),
    scan.gives_box(corner, box, voxels)

  claim original.allows_box(corner, box, voxels)

  prove every z in 0..box.z {
    every y in 0..box.y {
      every x in 0..box.x {
        voxels.get(box.place(x, y, z)) is some(decoded)
          and original.allows(corner.x + x, corner.y + y, corner.z + z, decoded)
      }
    }
  } by {
    (i, j, k) = (corner.x + x, corner.y + y, corner.z + z)
    voxel_is_rounded(original, scan, i, j, k, voxels[box.place(x, y, z)])
  }
}

proof fn boxes_agree(
  original: Original,
  scan: StoredScan,
  corner: Point,
  box: Shape,
  part: [u16],
  whole: [u16],
) {
  spec shape = original.shape

  require original.is_kept_by(scan),
    indexes.is_inside(corner, box, shape),
    scan.gives_box(corner, box, part),
    scan.gives_box(origin, shape, whole)

  claim is_part_of(part, corner, box, whole, shape)

  prove every z in 0..box.z {
    every y in 0..box.y {
      every x in 0..box.x {
        part.get(box.place(x, y, z)) is some(decoded)
          and whole.get(shape.place(corner.x + x, corner.y + y, corner.z + z)) == decoded
      }
    }
  } by {
    (i, j, k) = (corner.x + x, corner.y + y, corner.z + z)
    voxel_is_rounded(original, scan, i, j, k, part[box.place(x, y, z)])
    voxel_is_rounded(original, scan, i, j, k, whole[shape.place(i, j, k)])
  }
}

proof fn levels_are_of_whole(
  original: Original,
  scan: StoredScan,
  corner: Point,
  box: Shape,
  window: Window,
  levels: GreyLevels,
  whole: [u16],
) {
  spec thresholds = original.settings.thresholds

  require original.is_kept_by(scan),
    are_levels_in(levels, scan, corner, box, window),
    scan.gives_box(origin, original.shape, whole)

  claim original.has_sides_of(levels, corner, box)
  claim any part: List<u16> {
    is_part_of(part, corner, box, whole, original.shape) and levels.are_of(part, window, thresholds)
  }

  prove every part: List<u16> {
    if scan.gives_box(corner, box, part) and levels.are_of(part, window, thresholds) {
      is_part_of(part, corner, box, whole, original.shape)
        and original.has_sides_of(levels, corner, box)
    }
  } by {
    boxes_agree(original, scan, corner, box, part, whole)
    box_is_allowed(original, scan, corner, box, part)
    levels_keep_sides(original, corner, box, window, part, levels)
  }
}

proof fn levels_keep_sides(
  original: Original,
  corner: Point,
  box: Shape,
  window: Window,
  part: [u16],
  levels: GreyLevels,
) {
  spec thresholds = original.settings.thresholds

  require grey.can_scale(window, thresholds),
    original.allows_box(corner, box, part),
    levels.are_of(part, window, thresholds)

  claim original.has_sides_of(levels, corner, box)

  prove every z in 0..box.z {
    every y in 0..box.y {
      every x in 0..box.x {
        density = original.at(corner.x + x, corner.y + y, corner.z + z)
        levels.voxels.get(box.place(x, y, z)) is some(level) and every n, threshold in thresholds {
          (level < levels.thresholds[n]) == (density < threshold)
        }
      }
    }
  } by {
    (i, j, k, decoded) = (corner.x + x, corner.y + y, corner.z + z, part[box.place(x, y, z)])
    prove original.allows(i, j, k, decoded)
    prove every n, threshold in thresholds {
      (levels.voxels[box.place(x, y, z)] < levels.thresholds[n])
        == (original.at(i, j, k) < threshold)
    } by {
      grey.level_keeps_side(decoded, n, window, thresholds)
    }
  }
}
