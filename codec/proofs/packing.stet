// Why a packed brick has the code of each of its voxels.

part of packing

// Whether a body starts with a brick's grids, if it's split.
spec fn has_grids(body: [u8], layout: Layout) -> Bool {
  not layout.is_split
    or (body.size >= grids_size and every block in 0..8 {
      body[grid_size * block] == layout.tags[block]
        and body.load_le16(grid_size * block + 1) == layout.bases[block]
    })
}

// A brick to pack, with the thresholds that it's worked against.
spec data Job { site: Site, layout: Layout, thresholds: [u16], quantizer: Quantizer }

spec fn Job.grid(self, block: Int) -> Grid {
  require 0 <= block < 8

  brick.grid_of(@layout.tags[block], @layout.bases[block], @quantizer)
}

// Whether a voxel is in the scan and fits its grid, and the job has all the thresholds that its
// code needs.
spec fn Job.fits(self, block: Int, k: Int) -> Bool {
  require 0 <= block < 8

  (grid, voxel) = (@grid(block), @site.voxel(block, k))
  @site.has(block, k)
    and grid.holds(voxel)
    and (grid.width == 0
      or has_each_between(@thresholds, @quantizer.thresholds, grid.cells.base, voxel))
}

// Whether these are the planes of a block, for all of its voxels that fit.
spec fn Job.is_block(self, packed: [u8], block: Int) -> Bool {
  opaque

  require 0 <= block < 8

  every k in 0..block_volume {
    if @fits(block, k) {
      planes.has_code(packed, k, @grid(block).code(@site.voxel(block, k)))
    }
  }
}

// Whether a body has the brick's grids, and the planes of its first blocks.
spec fn Job.has_blocks(self, body: [u8], count: Int) -> Bool {
  opaque
  count <= 8 and has_grids(body, @layout) and every block in 0..count {
    (start, end) = (@layout.start(block), @layout.start(block + 1))
    start <= end <= body.size and @is_block(body[start..end], block)
  }
}

// Whether some rows have the voxels of a quarter that are in the scan.
spec fn is_quarter(voxels: [Row; 4], site: Site, quarter: Int) -> Bool {
  opaque
  every z in 0..4 {
    every lane in 0..lanes {
      (block, k) = (2 * quarter + lane / 16, 16 * z + lane % 16)
      if site.has(block, k) { voxels[z][lane] == site.voxel(block, k) }
    }
  }
}

spec fn are_block_codes(
  codes: [Row; 4],
  voxels: [Row; 4],
  half: Int,
  tag: u16,
  base: u16,
  given: [u16],
  quantizer: Quantizer,
) -> Bool {
  opaque

  require 0 <= half < 2

  every z in 0..4 {
    every lane in 16 * half..16 * half + 16 {
      density = voxels[z][lane]
      if tag < 64
          and base <= density
          and has_each_between(given, quantizer.thresholds, base, density) {
        codes[z][lane] == quantizer.cells(base, tag / 32).code(density)
      }
    }
  }
}

// Whether the first `count` planes have the lowest bits of a block's codes.
spec fn has_planes(packed: [u8], codes: [Row; 4], half: Int, count: Int) -> Bool {
  opaque

  require 0 <= half < 2

  packed.size == max_width * plane_size and every bit in 0..min(count, max_width) {
    every k in 0..block_volume {
      has_bit(packed.load_le64(bit * plane_size), k)
        == has_bit(codes[k / 16][16 * half + k % 16], bit)
    }
  }
}

proof fn high_bits_are_clear(code: u16, width: Int) {
  require 0 <= width <= 16, code < 1 << width
  claim every bit in 0..16 { bit < width or not has_bit(code, bit) }
}

// The planes past a block's width are empty, so it doesn't matter that the next block overwrites
// them.
proof fn planes_have_code(
  packed: [u8],
  codes: [Row; 4],
  half: Int,
  count: Int,
  width: Int,
  k: Int,
  code: Int,
) {
  require 0 <= half < 2, has_planes(packed, codes, half, count), 0 <= width <= min(count, max_width)
  require 0 <= k < block_volume,
    0 <= code < 1 << width,
    width == 0 or code == codes[k / 16][16 * half + k % 16]
  claim planes.has_code(packed[..width * plane_size], k, code)

  high_bits_are_clear(u16(code), width)
}

proof fn block_is_packed(
  job: Job,
  quarter: Int,
  half: Int,
  voxels: [Row; 4],
  codes: [Row; 4],
  packed: [u8],
  count: Int,
) {
  require 0 <= quarter < 4, 0 <= half < 2

  spec block = 2 * quarter + half
  spec (tag, base) = (job.layout.tags[block], job.layout.bases[block])

  require is_quarter(voxels, job.site, quarter), brick.is_grid_tag(tag), tag % 32 <= count
  require are_block_codes(codes, voxels, half, tag, base, job.thresholds, job.quantizer)
  require has_planes(packed, codes, half, count)

  spec kept = packed[..tag % 32 * plane_size]
  claim job.is_block(kept, block)

  prove every k in 0..block_volume {
    if job.fits(block, k) {
      planes.has_code(kept, k, job.grid(block).code(job.site.voxel(block, k)))
    }
  } by {
    voxel = job.site.voxel(block, k)
    prove voxels[k / 16][16 * half + k % 16] == voxel
    planes_have_code(packed, codes, half, count, tag % 32, k, job.grid(block).code(voxel))
  }
}

// Writing a block leaves the grids and the earlier blocks alone.
proof fn one_more_block(job: Job, block: Int, before: [u8], after: [u8]) {
  spec (start, end) = (job.layout.start(block), job.layout.start(block + 1))

  require 0 <= block < 8, start <= end <= after.size
  require before.size == after.size, after[..start] == before[..start]
  require job.has_blocks(before, block), job.is_block(after[start..end], block)

  claim job.has_blocks(after, block + 1)
}

// Whether a body, with its entry in the plan, has the planned grids and the codes of a site.
spec fn is_as_planned(
  body: [u8],
  plan: Plan,
  number: Int,
  site: Site,
  quantizer: Quantizer,
) -> Bool {
  stored = Stored.of(brick.tag_at(plan.entries, number), brick.value_at(plan.entries, number), body)
  stored.layout == plan.layout(number) and is_stored(stored, site, quantizer)
}

proof fn layout_is_valid(group: GroupPlan, n: Int) {
  require 0 <= n < group_size, group.is_consistent(n)

  spec (layout, size) = (group.layout(n), group.sizes[2 * n])
  claim every tag in layout.tags { brick.is_grid_tag(tag) }
  claim layout.start(8) == max(size - brick.checksum_size, 0) and size <= window_size
  claim layout.is_split
    or layout == Layout.of(group.entry_tags[2 * n], group.entry_values[2 * n], [])
  claim size > 0 or (not layout.is_split and every tag in layout.tags { tag % 32 == 0 })
}

proof fn uniform_brick_is_stored(plan: Plan, number: Int, site: Site, quantizer: Quantizer) {
  require 0 <= number, number / group_size < plan.groups.size, plan.allows(number, site, quantizer)

  spec (group, n) = (plan.groups[number / group_size], number % group_size)

  require group.sizes[2 * n] == 0

  claim is_as_planned([], plan, number, site, quantizer)
    and brick.size_at(plan.entries, number) == 0

  layout_is_valid(group, n)
  stored = Stored { layout: group.layout(n), contents: [] }
  prove every block in 0..8 {
    every k in 0..block_volume {
      if site.has(block, k) { stored.has(block, k, site.voxel(block, k), quantizer) }
    }
  } by {
    prove group.allows(block / 2, 2 * n + block % 2, site.voxel(block, k), quantizer)
    starts_rise(stored.layout, block + 1, 8)
  }
}

proof fn packed_brick_is_stored(
  plan: Plan,
  number: Int,
  site: Site,
  thresholds: [u16],
  window: [u8],
  quantizer: Quantizer,
) {
  require 0 <= number, number / group_size < plan.groups.size, plan.allows(number, site, quantizer)

  spec (group, n) = (plan.groups[number / group_size], number % group_size)
  spec (lowest, highest) =
    (group.first_material + group.lowest[2 * n], group.first_material + group.highest[2 * n])
  spec (job, size) =
    (Job { site, layout: group.layout(n), thresholds, quantizer }, group.sizes[2 * n])

  require lowest <= highest <= quantizer.thresholds.size,
    thresholds == quantizer.thresholds[lowest..highest]
  require size > 0, window.size == window_size, job.has_blocks(window, 8)

  claim size == brick.size_at(plan.entries, number)
    and size <= window_size
    and is_as_planned(window[..size], plan, number, site, quantizer)

  layout_is_valid(group, n)
  stored = Stored { layout: job.layout, contents: window[..job.layout.start(8)] }
  prove Layout.of(group.entry_tags[2 * n], group.entry_values[2 * n], stored.contents) == job.layout
  prove every block in 0..8 {
    every k in 0..block_volume {
      if site.has(block, k) { stored.has(block, k, site.voxel(block, k), quantizer) }
    }
  } by {
    prove job.fits(block, k)
    starts_rise(job.layout, block + 1, 8)
    (start, end) = (job.layout.start(block), job.layout.start(block + 1))
    prove stored.contents[start..end] == window[start..end]
      and job.is_block(window[start..end], block)
  }
}

// What stays the same while a band is packed.
spec data Work { band: Band, layer: Layer, plan: Plan, quantizer: Quantizer }

spec fn Work.is_done(self, bricks: Int, at: Int, bodies: [u8], counts: [Int]) -> Bool {
  opaque
  at == offset_at(@plan.entries, bricks)
    and are_stored(bodies, bricks, @band, @layer, @plan, @quantizer)
    and are_counts(counts, bricks, @band, @layer, @quantizer.thresholds)
}

proof fn one_more_brick(
  work: Work,
  n: Int,
  before: [u8],
  after: [u8],
  counted: [Int],
  counts: [Int],
) {
  spec (entries, site) = (work.plan.entries, work.band.site(work.layer, n))
  spec (at, end) = (offset_at(entries, n), offset_at(entries, n + 1))

  require n >= 0, work.is_done(n, at, before, counted)
  require before.size == after.size, at <= end <= after.size, after[..at] == before[..at]
  require is_as_planned(after[at..end], work.plan, n, site, work.quantizer)
  require counts.size == counted.size,
    every material, count in counts {
      count == counted[material] + site.count(material, work.quantizer.thresholds)
    }

  claim work.is_done(n + 1, end, after, counts)

  brick.earlier_bodies_stay(entries, before, after, n)
  prove are_counts(counts, n + 1, work.band, work.layer, work.quantizer.thresholds)
}
