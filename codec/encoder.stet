// Compresses a scan as it arrives, and holds only the slices that the next layer of bricks needs.

import ./brick { brick_side }
import ./format
import ./materials { BadSettings, Settings }
import ./space { Shape, Side, Window }
import ./writer { BadSize, Writer }

pub unique type Encoder {
  writer: Writer,

  // The bytes that are ready, but haven't been returned yet.
  output: List<u8>,

  // The first slice of the next layer.
  next_z: Size = 0,

  // How many voxels have been pushed, and the latest of them, laid out as a Window's are.
  received: Size = 0,
  ring: List<u16> = [],
}

pub fn Encoder.new(shape: Shape, settings: Settings) -> Encoder fails BadSettings | BadSize {
  Encoder { writer: Writer(shape, settings), output: format.header(shape, settings) }
}

// Takes the scan's next voxels, in pieces of any size, and returns the file's next bytes, if any
// are ready. If that would be too many voxels, it fails and takes none of them.
pub fn Encoder.push(edit self, voxels: [u16]) -> List<u8> fails BadSize {
  total = @received + voxels.size
  if total > @writer.voxel_count { fail @writer.wrong_count(total) }

  shape = @writer.shape
  margin = Int(@writer.settings.margin)
  var rest = voxels
  while @next_z < shape.z {
    decreases shape.z - @next_z

    // A layer has to wait for the slices within its margin, as they may hold a boundary.
    missing = min(@next_z + brick_side + margin, shape.z) * shape.x * shape.y - @received
    piece = rest.first_items(missing)
    @hold(piece)
    rest = rest[piece.size..]
    if piece.size < missing { break }

    @writer.add_layer(Window { shape, depth: @depth(), voxels: @ring }, @next_z, edit @output)
    @next_z += brick_side
  }

  replace(edit @output, [])
}

// Returns the file's last bytes. It fails if some of the scan's voxels haven't been pushed.
pub fn Encoder.finish(take self) -> List<u8> fails BadSize {
  if @received != @writer.voxel_count { fail @writer.wrong_count(@received) }
  (take @writer).into_trailer()
}

// The number of slices in the ring, which is enough for a layer and the margin on both its sides.
fn Encoder.depth(self) -> Side {
  min(brick_side + 2 * Int(@writer.settings.margin), @writer.shape.z)
}

// Puts voxels in the ring, in place of the oldest ones.
fn Encoder.hold(edit self, voxels: [u16]) {
  capacity = @depth() * @writer.shape.x * @writer.shape.y
  at = @received % capacity
  before_wrap = min(voxels.size, capacity - at)
  @ring.grow_to(at + before_wrap, 0)
  copy_on_all_cores(voxels[..before_wrap], edit @ring[at..at + before_wrap])
  copy_on_all_cores(voxels[before_wrap..], edit @ring[..voxels.size - before_wrap])
  @received += voxels.size
}

// On one core, this copy takes about as long as the compression does on four.
fn copy_on_all_cores(source: [u16], edit target: [u16]) {
  target.parallel_chunks(1 << 16, (at, edit chunk) => chunk.copy_from(source[at..at + chunk.size]))
}
