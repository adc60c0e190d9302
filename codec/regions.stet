// Decodes any box of voxels from just the bricks that it touches.

part of index

pub data OutsideScan { shape: Shape }

OutsideScan is Shown {
  fn text(self) -> Text {
    "that's outside the scan, which is {@shape.x} by {@shape.y} by {@shape.z} voxels"
  }
}

// Positions on one axis, from `from` up to `to`, which is left out.
data Extent { from: Size, to: Size } where from < to

// Returns none unless all the positions are in the scan.
fn Extent.inside(side: Int, from: Int, size: space.Side) -> Extent? {
  if 0 <= from <= side - size { Extent { from, to: from + size } } else { none }
}

inline fn Extent.size(self) -> Size { @to - @from }

// These give the bricks that it touches.
inline fn Extent.first_brick(self) -> Size { @from / brick_side }
inline fn Extent.brick_count(self) -> Size { (@to - 1) / brick_side + 1 - @first_brick() }

// Returns the part that's in the nth of those bricks.
inline fn Extent.piece(self, n: Size) -> Extent {
  start = (@first_brick() + n) * brick_side
  Extent { from: max(@from, start), to: min(@to, start + brick_side) }
}

// Returns the blocks that a piece touches on its axis, given those in the brick's lower half.
inline fn Extent.blocks(self, lower: BlockSet) -> BlockSet {
  has_lower = @from % brick_side < block_side
  has_upper = (@to - 1) % brick_side >= block_side
  (if has_lower { lower } else { 0 }) | (if has_upper { ~lower } else { 0 })
}

data Region { x: Extent, y: Extent, z: Extent }

inline fn Region.corner(self) -> Point { Point { x: @x.from, y: @y.from, z: @z.from } }

// Decodes a box of voxels, given its lowest corner. `fetch` is as for `Index.read`, and is asked
// only for the bricks that the box touches.
pub fn Index.region<E>(
  self,
  corner: Point,
  shape: Shape,
  fetch: fn(Size, Size) -> List<u8>? fails E,
) -> List<u16> fails Damaged | OutsideScan | E {
  outside = OutsideScan { shape: @shape }
  x = Extent.inside(@shape.x, corner.x, shape.x) else fail outside
  y = Extent.inside(@shape.y, corner.y, shape.y) else fail outside
  z = Extent.inside(@shape.z, corner.z, shape.z) else fail outside

  // Fetching may wait, so it's done first, and then the layers are decoded on all cores.
  layers = List.filled_by(z.brick_count(), n => Region { x, y, z: z.piece(n) })
  bodies = layers.map(layer => @fetch_layer(layer, fetch))

  area = shape.x * shape.y
  bounds = [0] + layers.map(layer => (layer.z.to - z.from) * area)
  var voxels = List.filled(area * shape.z, u16(0))

  // allow(slow-guard): the check takes one step for each layer.
  parallel.parts(edit voxels, bounds, (n, edit output) => {
    @decode_layer(layers[n], bodies[n], edit output)
  })

  voxels
}

// Returns the bodies of a region that's within one layer of bricks, in order.
fn Index.fetch_layer<E>(self, layer: Region, fetch: fn(Size, Size) -> List<u8>? fails E) -> List<u8>
    fails Damaged | E {
  // Rows that are next to each other in the file are fetched together.
  var bodies = List<u8>(), start = 0, end = 0
  for row in 0..layer.y.brick_count() {
    first = brick.number_at(Region { ..layer, y: layer.y.piece(row) }.corner(), @shape)
    size = @size_of_bodies(first, first + layer.x.brick_count())
    if size == 0 { continue }
    offset = @offset_of_body(first)
    if offset != end {
      if end > start { bodies.append(fetch_exactly(start, end - start, fetch)) }
      start = offset
    }

    end = offset + size
  }

  if end > start { bodies.append(fetch_exactly(start, end - start, fetch)) }
  bodies
}

fn Index.decode_layer(self, layer: Region, bodies: [u8], edit output: [u16]) fails Damaged {
  var voxels: Brick = [[0; block_volume]; blocks_in_brick], at = 0
  for row in 0..layer.y.brick_count() {
    y = layer.y.piece(row)
    first = brick.number_at(Region { ..layer, y }.corner(), @shape)
    for column in 0..layer.x.brick_count() {
      piece = Region { x: layer.x.piece(column), y, z: layer.z }
      wanted = piece.x.blocks(0b0101_0101) & y.blocks(0b0011_0011) & piece.z.blocks(0b0000_1111)
      entry = @entry(first + column)
      body = bodies[at..at + entry.body_size()]
      if not brick.decode(entry, body, wanted, first + column, @quantizer, edit voxels) {
        fail Damaged.bad_brick(brick.corner_of(piece.corner()))
      }

      scatter(voxels, piece, layer, edit output)
      at += body.size
    }
  }
}

// Copies the piece of a layer that's in one brick to its place in the layer's output.
inline fn scatter(voxels: Brick, piece: Region, layer: Region, edit output: [u16]) {
  row_size = layer.x.size()
  for z in piece.z.from..piece.z.to {
    first_row = (z - layer.z.from) * layer.y.size() + (piece.y.from - layer.y.from)
    edit rest = output[first_row * row_size + (piece.x.from - layer.x.from)..]
    if piece.x.size() == brick_side {
      for y in piece.y.from..piece.y.to {
        edit row = rest[(y - piece.y.from) * row_size..][..brick_side]
        (block, at) = brick.locate(0, y % brick_side, z % brick_side)
        row[..block_side].copy_from(voxels[block][at..at + block_side])
        row[block_side..].copy_from(voxels[block + 1][at..at + block_side])
      }
    } else if row_size == 1 and piece.y.size() == brick_side {
      // In a slice across x, it's the brick's columns that are contiguous in the output.
      edit column = rest[..brick_side]
      (block, at) = brick.locate(piece.x.from % brick_side, 0, z % brick_side)
      for y in 0..block_side {
        column[y] = voxels[block][at + y * block_side]
        column[y + block_side] = voxels[block + 2][at + y * block_side]
      }
    } else {
      for y in piece.y.from..piece.y.to {
        for x in piece.x.from..piece.x.to {
          (block, at) = brick.locate(x % brick_side, y % brick_side, z % brick_side)
          rest[(y - piece.y.from) * row_size + (x - piece.x.from)] = voxels[block][at]
        }
      }
    }
  }
}
