// Why the rings still have every slice that a layer needs when its turn comes.

part of bands

spec fn Band.depth(self) -> Int {
  if min(@margin, @shape.z) % 2 == 0 { 4 } else { 2 }
}

spec fn Band.slots(self) -> Int { (8 + 2 * min(@margin, @shape.z)) / @depth() }

// Whether some lanes have seen all that the nth group has in one half of a slot.
spec fn Band.is_slot(
  self,
  found: Extremes,
  ring: ExtremesList,
  slot: Int,
  half_y: Int,
  n: Int,
) -> Bool {
  every k in 0..lanes {
    found.at(k).covers(ring.bounds((2 * slot + half_y) * @half() + n * lanes + k))
  }
}

// Whether each quarter of a group has a slot of the reaches, if it needs it.
spec fn Band.has_slot(self, reaches: [Extremes; 4], n: Int, z: Int, count: Int) -> Bool {
  opaque
  (start, slot) = (count * @depth(), (z / @depth() + count) % @slots())
  every quarter in 0..4 {
    is_needed = if quarter < 2 {
      start < 4 + 2 * min(@margin, @shape.z)
    } else {
      start >= 4 and z + 4 < @shape.z
    }

    if is_needed { @is_slot(reaches[quarter], @reaches, slot, quarter % 2, n) }
  }
}

pub spec fn Band.has_slots(self, group: Group, n: Int, z: Int) -> Bool {
  opaque
  (every count in 0..@slots() { @has_slot(group.reaches, n, z, count) }) and every quarter in 0..4 {
    @is_slot(group.blocks[quarter], @blocks, @block_slot(z + quarter / 2 * 4), quarter % 2, n)
  }
}

proof fn slot_stays(
  band: Band,
  reaches: [Extremes; 4],
  was: [Extremes; 4],
  n: Int,
  z: Int,
  count: Int,
) {
  require band.has_slot(was, n, z, count),
    every quarter in 0..4 { reaches[quarter].covers(was[quarter]) }
  claim band.has_slot(reaches, n, z, count)
}

pub proof fn places_in_ring_differ(a: Int, b: Int, size: Int) {
  require 0 <= a < b < a + size
  claim a % size != b % size
}

// A lane of a slot has what was noted for its block.
proof fn lane_has_slice(
  band: Band,
  found: Extremes,
  ring: ExtremesList,
  slot: Int,
  picture: Picture,
  margin: Int,
  number: Int,
  block: Int,
) {
  spec corner = band.corner(number, block, 0)
  spec (left, top) = (corner.0, corner.1)

  require 0 <= number < band.bricks(),
    0 <= block < 8,
    left < band.shape.x,
    top < band.shape.y,
    picture.shape == band.shape
  require band.has_rows(ring, slot, picture, margin, band.block_rows()),
    band.is_slot(found, ring, slot, block / 2 % 2, number / group_size)

  spec lane = number % group_size * 2 + block % 2
  claim has_around(found.at(lane), picture, left, top, margin)

  in_row = band.shape.in_row()
  (row, column) = (number / in_row * 2 + block / 2 % 2, number % in_row * 2 + block % 2)
  prove 0 <= row < band.block_rows() and 0 <= column < (band.shape.x + 3) / 4
  prove row % 2 == block / 2 % 2 and row / 2 == number / in_row
  place = slot * 2 * band.half() + band.row_start(row) + column
  prove place == (2 * slot + block / 2 % 2) * band.half() + number / group_size * lanes + lane
}

// A group has every voxel within the margin of its blocks, whichever layer that's in.
pub proof fn group_has_brick(band: Band, group: Group, number: Int, volume: Volume, z: Int) {
  require 0 <= number < band.bricks(),
    band.is_ready(volume, z),
    band.has_slots(group, number / group_size, z)
  claim band.is_in_group(number, group, volume, z)

  prove every block in 0..8 {
    ((left, top, front), lane) =
      (band.corner(number, block, z), number % group_size * 2 + block % 2)
    if left < band.shape.x and top < band.shape.y and front < band.shape.z {
      has_block(group.blocks[block / 2].at(lane), volume, left, top, front, 0)
        and has_block(group.reaches[block / 2].at(lane), volume, left, top, front, band.margin)
    }
  } by {
    (left, top, front) = band.corner(number, block, z)
    if left < band.shape.x and top < band.shape.y and front < band.shape.z {
      group_has_block(band, group, number, block, volume, z)
    }
  }
}

proof fn group_has_block(
  band: Band,
  group: Group,
  number: Int,
  block: Int,
  volume: Volume,
  z: Int,
) {
  spec corner = band.corner(number, block, z)
  spec (left, top, front) = (corner.0, corner.1, corner.2)
  spec (n, lane, margin) = (number / group_size, number % group_size * 2 + block % 2, band.margin)

  require 0 <= number < band.bricks(), band.is_ready(volume, z), band.has_slots(group, n, z)
  require 0 <= block < 8, left < band.shape.x, top < band.shape.y, front < band.shape.z

  spec (own, reach) = (group.blocks[block / 2], group.reaches[block / 2])
  claim has_block(own.at(lane), volume, left, top, front, 0)
  claim has_block(reach.at(lane), volume, left, top, front, margin)

  prove every slice in front..min(front + 4, band.shape.z) {
    has_around(own.at(lane), volume.picture(slice), left, top, 0)
  } by {
    lane_has_slice(
      band,
      own,
      band.blocks,
      band.block_slot(slice),
      volume.picture(slice),
      0,
      number,
      block,
    )
  }

  prove every slice in max(front - margin, 0)..min(front + 4 + margin, band.shape.z) {
    has_around(reach.at(lane), volume.picture(slice), left, top, margin)
  } by {
    count = (slice + min(margin, band.shape.z) - z) / band.depth()
    slot_of_slice(band, slice, z)
    prove band.has_slot(group.reaches, n, z, count)
      and band.has_reaches(volume.picture(slice), slice)

    lane_has_slice(
      band,
      reach,
      band.reaches,
      band.reach_slot(slice),
      volume.picture(slice),
      margin,
      number,
      block,
    )
  }
}

proof fn slot_of_slice(band: Band, slice: Int, z: Int) {
  require 0 <= z < band.shape.z,
    z % 8 == 0,
    max(z - band.margin, 0) <= slice < min(z + 8 + band.margin, band.shape.z)

  spec count = (slice + min(band.margin, band.shape.z) - z) / band.depth()
  claim 0 <= count < band.slots()
    and band.reach_slot(slice) == (z / band.depth() + count) % band.slots()
}

// Whether a ring is as it was, apart from `count` slots from `first` on.
spec fn are_kept(
  ring: ExtremesList,
  was: ExtremesList,
  first: Int,
  count: Int,
  slots: Int,
  size: Int,
) -> Bool {
  opaque
  every slot in first + count..first + slots { is_slot_kept(ring, was, slot, slots, size) }
}

spec fn is_slot_kept(
  ring: ExtremesList,
  was: ExtremesList,
  slot: Int,
  slots: Int,
  size: Int,
) -> Bool {
  opaque
  slots > 0 and is_kept(ring, was, slot % slots * size, size)
}

spec fn is_kept(ring: ExtremesList, was: ExtremesList, start: Int, size: Int) -> Bool {
  opaque
  every place in max(start, 0)..min(start + size, 1 << 64) {
    ring.bounds(place) == was.bounds(place)
  }
}

proof fn kept_slot_has_rows(
  band: Band,
  ring: ExtremesList,
  was: ExtremesList,
  slot: Int,
  picture: Picture,
  margin: Int,
) {
  require picture.shape == band.shape, is_kept(ring, was, slot * (2 * band.half()), 2 * band.half())
  require band.has_rows(was, slot, picture, margin, band.block_rows())
  claim band.has_rows(ring, slot, picture, margin, band.block_rows())
}

proof fn like_bands_agree(
  band: Band,
  other: Band,
  ring: ExtremesList,
  slot: Int,
  picture: Picture,
  margin: Int,
) {
  require band.is_like(other), other.has_rows(ring, slot, picture, margin, other.block_rows())
  claim band.has_rows(ring, slot, picture, margin, band.block_rows())
}

proof fn later_slices_stay(band: Band, was: Band, volume: Volume, z: Int) {
  spec (size, block_slots) = (2 * was.half(), (11 + min(was.margin, was.shape.z)) / 4)

  require band.is_like(was), was.is_ready(volume, z), z + 8 < was.shape.z
  require are_kept(band.blocks, was.blocks, z / 4, 2, block_slots, size)
  require are_kept(band.reaches, was.reaches, z / was.depth(), 8 / was.depth(), was.slots(), size)

  claim band.remembers(volume, z + 8)

  prove volume.shape == was.shape
  prove every slice in z + 8..volume.slices.size {
    band.has_blocks(volume.picture(slice), slice)
  } by {
    prove is_slot_kept(band.blocks, was.blocks, slice / 4, block_slots, size)
    kept_slot_has_rows(
      was,
      band.blocks,
      was.blocks,
      was.block_slot(slice),
      volume.picture(slice),
      0,
    )
    like_bands_agree(band, was, band.blocks, was.block_slot(slice), volume.picture(slice), 0)
  }

  prove every slice in max(z + 8 - was.margin, 0)..volume.slices.size {
    band.has_reaches(volume.picture(slice), slice)
  } by {
    count = (slice + min(was.margin, was.shape.z) - z) / was.depth()
    prove is_slot_kept(band.reaches, was.reaches, z / was.depth() + count, was.slots(), size)
    kept_slot_has_rows(
      was,
      band.reaches,
      was.reaches,
      was.reach_slot(slice),
      volume.picture(slice),
      was.margin,
    )
    like_bands_agree(
      band,
      was,
      band.reaches,
      was.reach_slot(slice),
      volume.picture(slice),
      was.margin,
    )
  }
}

// Taking in a slice loses none of the earlier ones.
pub proof fn one_more_slice(band: Band, was: Band, volume: Volume, slice: [u16], z: Int) {
  spec picture = Picture { shape: volume.shape, voxels: slice }
  spec (added, grown) = (volume.slices.size, Volume { ..volume, slices: volume.slices + [slice] })

  require was.remembers(volume, z),
    band.covers(was),
    band.has_blocks(picture, added),
    band.has_reaches(picture, added)

  claim band.remembers(grown, z)

  prove every n in max(z - was.margin, 0)..added {
    band.has_reaches(grown.picture(n), n) and (n < z or band.has_blocks(grown.picture(n), n))
  } by {
    rows_stay(
      was,
      band.reaches,
      was.reaches,
      was.reach_slot(n),
      volume.picture(n),
      was.margin,
      was.block_rows(),
    )
    like_bands_agree(band, was, band.reaches, was.reach_slot(n), volume.picture(n), was.margin)
    if n >= z {
      rows_stay(
        was,
        band.blocks,
        was.blocks,
        was.block_slot(n),
        volume.picture(n),
        0,
        was.block_rows(),
      )
      like_bands_agree(band, was, band.blocks, was.block_slot(n), volume.picture(n), 0)
    }
  }
}

// A site has just the voxels of its brick that are in the scan.
pub proof fn site_has_voxel(
  band: Band,
  layer: Layer,
  volume: Volume,
  number: Int,
  block: Int,
  k: Int,
) {
  spec (site, point) = (band.site(layer, number), band.voxel(number, block, k, layer.z))
  spec (x, y, z) = (point.0, point.1, point.2)

  require 0 <= number < band.bricks(),
    0 <= block < 8,
    0 <= k < 64,
    band.is_layer(layer, volume),
    volume.shape == band.shape

  claim site.has(block, k) == (x < band.shape.x and y < band.shape.y and z < band.shape.z)
  claim x >= 0 and y >= 0 and (not site.has(block, k) or site.voxel(block, k) == volume.at(x, y, z))
}

// A block's extremes have each voxel within the margin of any of its own.
pub proof fn block_has_voxel(
  bounds: Bounds,
  volume: Volume,
  left: Int,
  top: Int,
  front: Int,
  margin: Int,
  x: Int,
  y: Int,
  z: Int,
) {
  require has_block(bounds, volume, left, top, front, margin)
  require max(left - margin, 0) <= x < min(left + 4 + margin, volume.shape.x)
  require max(top - margin, 0) <= y < min(top + 4 + margin, volume.shape.y)
  require max(front - margin, 0) <= z < min(front + 4 + margin, volume.shape.z)
  claim bounds.has(volume.at(x, y, z))
}
