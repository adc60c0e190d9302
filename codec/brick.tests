import ./bands { Band, Layer }
import ./grid { Quantizer, block_side, block_volume }
import ./materials { Settings }
import ./packing
import ./plans { Plan }
import ./tiles { Bricks, Crop }

const quantizer =
  Quantizer(Settings { thresholds: [1000], fine_tolerance: 1, coarse_tolerance: 20 })

type Brick = [[u16; block_volume]; blocks_in_brick]
type Entry = [u8; entry_size]

const blank: Brick = [[0; block_volume]; blocks_in_brick]

// Returns the block that holds the kth voxel of a brick's slice, and its place in that block.
fn locate(k: Int, z: Int) -> (Int, Int) {
  (x, y) = (k % brick_side, k / brick_side)
  block = x / block_side + 2 * (y / block_side) + 4 * (z / block_side)
  (block, x % block_side + block_side * (y % block_side + block_side * (z % block_side)))
}

fn entry_of(tag: Int, value: Int) -> Entry { [u8(tag), u8(value % 256), u8(value / 256)] }

fn brick_of(density: fn(Int, Int) -> Int) -> Brick {
  var brick = blank
  for n in 0..blocks_in_brick {
    for k in 0..block_volume { brick[n][k] = u16(density(n, k)) }
  }

  brick
}

// Encodes a scan of one brick. Bit n of `fine` says whether block n is to be fine.
fn encoded(brick: Brick, fine: u8) -> (Entry, List<u8>) {
  var band = Band(Shape { x: 8, y: 8, z: 8 }, 0, 8, 1)
  var stored = List.filled(brick_side, List.filled(bands.stored_size(1), u16(0)))
  for z in 0..brick_side {
    band.add_slice(
      List.filled_by(64, k => brick[locate(k, z).0][locate(k, z).1]),
      z,
      edit stored[z],
    )
  }

  // Lane 2 belongs to no block, and brings in the threshold even if none is fine.
  var group = band.group(0, 0), plan = Plan {}
  for quarter in 0..4 {
    for lane in 0..3 {
      is_fine = lane == 2 or (fine >> (2 * quarter + lane)) & 1 == 1
      group.reaches[quarter].lows[lane] = 0
      group.reaches[quarter].highs[lane] = if is_fine { 65535 } else { 0 }
    }

    for lane in 2..32 { group.blocks[quarter].lows[lane] = 0 }
  }

  plan.add(group, 1, quantizer)
  layer = Layer.of(0, z => stored[z][..])
  var body = List.filled(plan.size, u8(0))
  _ = packing.pack(band, layer, plan, quantizer, edit body)
  ([plan.entries[0], plan.entries[1], plan.entries[2]], body)
}

fn decoded(entry: Entry, body: [u8], number: Size = 0, stamp: u32 = 0) -> Brick? {
  if not is_intact(entry, body, number, stamp) { return none }
  var brick = blank, tile = [u16(0); 64]
  for z in 0..brick_side {
    crop = Crop { left: 0, top: 0, width: brick_side }
    tiles.decode_slice<16>(Bricks { entries: entry, bodies: body }, z, crop, quantizer, edit tile)
    for k, density in tile { brick[locate(k, z).0][locate(k, z).1] = density }
  }

  brick
}

test "a uniform brick is a single value, with no body" {
  (entry, body) = encoded(brick_of((_, k) => 500 + k % 41), 0)
  expect entry == entry_of(0, 520)
  expect body.is_empty()
  expect decoded(entry, body) == brick_of((_, _) => 520)
}

test "noise that's far from a boundary shares one coarse grid" {
  (entry, body) = encoded(brick_of((_, k) => 500 + k), 0)
  expect entry == entry_of(1, 500)
  expect body.size == 512 / 8 + 4
}

test "one fine block doesn't make the other seven fine" {
  // It needs 22 cells, and so 5 bits. The others need 1.
  (entry, _) = encoded(brick_of((_, k) => 500 + k), 0b100)
  expect entry == entry_of(128, 24 + (5 + 7) * 8 + 4)
}

test "each block meets its own tolerance" (noise: Brick, fine: u8, spreads: [u16; 8]) {
  brick = brick_of((n, k) => Int(noise[n][k]) % (Int(spreads[n]) + 1))
  (entry, body) = encoded(brick, fine)
  expect is_valid(entry[0]) and size_in(entry) == body.size

  rounded = decoded(entry, body) else panic("it was just encoded")
  for n in 0..blocks_in_brick {
    tolerance = if (fine >> n) & 1 == 1 { 1 } else { 20 }
    for k in 0..block_volume {
      expect (Int(rounded[n][k]) - Int(brick[n][k])).abs() <= tolerance
      expect (rounded[n][k] < 1000) == (brick[n][k] < 1000)
    }
  }
}

test "a body that's changed, cut short or misplaced is refused" {
  (entry, body) = encoded(brick_of((_, k) => 500 + k), each(u8(0), 0b100))
  expect decoded(entry, body) is not none
  expect decoded(entry, body, number: 8) is none
  expect decoded(entry, body, stamp: 8) is none
  for at in 0..body.size {
    var changed = copy body
    changed[at] ^= 1
    expect decoded(entry, changed) is none
    expect decoded(entry, body[..at]) is none
  }
}

test "a forged body is refused if its grids don't account for its size" {
  (width, plane_count, is_accepted) =
    each((2, 2, true), (2, 1, false), (2, 3, false), (17, 17, false))
  var body = List.filled(grids_size + plane_count * plane_size, u8(0))
  body[0] = u8(width)
  body.put_le32(checksum(body, 0))
  expect (decoded(entry_of(128, body.size), body) is not none) == is_accepted
}

type Width = Int where 0 <= it <= max_width

test "a forged body whose codes go past the highest density still decodes" (
  grids: [(Width, Bool, u16); 8],
  filler: u8,
) {
  var body = List<u8>()
  for (width, is_fine, base) in grids { body.extend(entry_of(width + 32 * Int(is_fine), base)) }
  for (width, _, _) in grids { body.grow_by(width * plane_size, filler) }
  body.put_le32(checksum(body, 0))
  expect decoded(entry_of(128, body.size), body) is not none
}

test "a forged body that's too short for its grids is refused" {
  var body = List.filled(each(0..grids_size), u8(0))
  body.put_le32(checksum(body, 0))
  expect decoded(entry_of(128, body.size), body) is none
}

test "a forged body that's too short for a checksum is refused" {
  body = List.filled(each(0..checksum_size), u8(0))
  expect decoded(entry_of(128, body.size), body) is none
}
