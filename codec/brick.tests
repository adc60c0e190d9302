import ./materials { Settings }
import ./tiles { Bricks, Crop }

const quantizer =
  Quantizer(Settings { thresholds: [1000], fine_tolerance: 1, coarse_tolerance: 20 })

const blank: Brick = [[0; block_volume]; blocks_in_brick]

fn brick_of(density: fn(Int, Int) -> Int) -> Brick {
  var brick = blank
  for n in 0..blocks_in_brick {
    for k in 0..block_volume { brick[n][k] = u16(density(n, k)) }
  }

  brick
}

fn encoded(brick: Brick, fine: BlockSet) -> (Entry, List<u8>) {
  var body = List<u8>()
  entry = encode(brick, fine, 7, quantizer, edit body)
  (entry, body)
}

fn decoded(entry: Entry, body: [u8], number: Size = 7) -> Brick? {
  var entries = List<u8>()
  entry.put(edit entries)
  if not is_intact(entries[0], body, number) { return none }

  var brick = blank, tile = [u16(0); 64]
  for z in 0..brick_side {
    crop = Crop { left: 0, top: 0, width: brick_side }
    tiles.decode_slice<16>(Bricks { entries, bodies: body }, z, crop, quantizer, edit tile)
    for k, density in tile {
      (block, at) = locate(k % brick_side, k / brick_side, z)
      brick[block][at] = density
    }
  }

  brick
}

test "a uniform brick is a single value, with no body" {
  (entry, body) = encoded(brick_of((_, k) => 500 + k % 41), 0)
  expect entry == :whole(Grid { base: 520, width: 0, is_fine: false })
  expect body.is_empty()
  expect decoded(entry, body) == brick_of((_, _) => 520)
}

test "noise that's far from a boundary shares one coarse grid" {
  (entry, body) = encoded(brick_of((_, k) => 500 + k), 0)
  expect entry == :whole(Grid { base: 500, width: 1, is_fine: false })
  expect body.size == 512 / 8 + 4
}

test "one fine block doesn't make the other seven fine" {
  // It needs 22 cells, and so 5 bits. The others need 1.
  (entry, _) = encoded(brick_of((_, k) => 500 + k), 0b100)
  expect entry == :split(24 + (5 + 7) * 8 + 4)
}

test "each block meets its own tolerance" (noise: Brick, fine: BlockSet, spreads: [u16; 8]) {
  brick = brick_of((n, k) => Int(noise[n][k]) % (Int(spreads[n]) + 1))
  (entry, body) = encoded(brick, fine)
  var index = List<u8>()
  entry.put(edit index)
  expect is_valid(index[0]) and body_size(index[0], index.load_le16(1)) == body.size

  rounded = decoded(entry, body) else panic("it was just encoded")
  for n in 0..blocks_in_brick {
    tolerance = if (fine >> n) & 1 == 1 { 1 } else { 20 }
    for k in 0..block_volume {
      expect (Int(rounded[n][k]) - Int(brick[n][k])).abs() <= tolerance
      expect (rounded[n][k] < 1000) == (brick[n][k] < 1000)
    }
  }
}

test "a body that's changed, cut short or misplaced is refused" {
  (entry, body) = encoded(brick_of((_, k) => 500 + k), each(u8(0), 0b100))
  expect decoded(entry, body) is not none
  expect decoded(entry, body, number: 8) is none
  for at in 0..body.size {
    var changed = copy body
    changed[at] ^= 1
    expect decoded(entry, changed) is none
    expect decoded(entry, body[..at]) is none
  }
}

test "a forged body is refused if its grids don't account for its size" {
  (width, plane_count, is_valid) = each((2, 2, true), (2, 1, false), (2, 3, false), (17, 17, false))
  var body = List.filled(grids_size + plane_count * plane_size, u8(0))
  body[0] = u8(width)
  body.put_le32(checksum(body, 7))
  expect (decoded(:split(u16(body.size)), body) is not none) == is_valid
}

test "a forged body whose codes go past the highest density still decodes" (
  grids: [Grid; 8],
  filler: u8,
) {
  var body = List<u8>()
  for grid in grids { put_grid(grid, edit body) }
  for grid in grids { body.grow_by(grid.width * plane_size, filler) }
  body.put_le32(checksum(body, 7))
  expect decoded(:split(u16(body.size)), body) is not none
}

test "a forged body that's too short for its grids is refused" {
  var body = List.filled(each(0..grids_size), u8(0))
  body.put_le32(checksum(body, 7))
  expect decoded(:split(u16(body.size)), body) is none
}
