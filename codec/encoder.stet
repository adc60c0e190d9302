// Compresses a scan as it arrives, and holds only the slices that the next layer of bricks needs.

import ./brick { brick_side }
import ./format
import ./materials { BadSettings, Settings }
import ./space { Shape, Window }
import ./writer { BadSize, Writer }

pub unique type Encoder {
  writer: Writer,

  // The bytes that are ready, but haven't been returned yet.
  output: List<u8>,

  // The first slice of the next layer.
  next_z: Size = 0,

  // The voxels that have been received from slice `first_z` on.
  held: List<u16> = [],
  first_z: Size = 0,
}

pub fn Encoder.new(shape: Shape, settings: Settings) -> Encoder fails BadSettings | BadSize {
  Encoder { writer: Writer(shape, settings), output: format.header(shape, settings) }
}

// Takes the scan's next voxels, in pieces of any size, and returns the file's next bytes, if any
// are ready. If that would be too many voxels, it fails and takes none of them.
pub fn Encoder.push(edit self, voxels: [u16]) -> List<u8> fails BadSize {
  total = @received() + voxels.size
  if total > @writer.voxel_count { fail @writer.wrong_count(total) }

  shape = @writer.shape
  margin = Int(@writer.settings.margin)
  var rest = voxels
  while @next_z < shape.z {
    decreases shape.z - @next_z

    // A layer has to wait for the slices within its margin, as they may hold a boundary.
    missing = min(@next_z + brick_side + margin, shape.z) * @slice_size() - @received()
    piece = rest.first_items(missing)
    @held.extend(piece)
    rest = rest[piece.size..]
    if piece.size < missing { break }

    @writer.add_layer(Window { shape, first_z: @first_z, voxels: @held }, @next_z, edit @output)
    @next_z += brick_side
    @forget_slices_before(min(@next_z - margin, shape.z))
  }

  replace(edit @output, [])
}

// Returns the file's last bytes. It fails if some of the scan's voxels haven't been pushed.
pub fn Encoder.finish(take self) -> List<u8> fails BadSize {
  if @received() != @writer.voxel_count { fail @writer.wrong_count(@received()) }
  (take @writer).into_trailer()
}

fn Encoder.slice_size(self) -> Size { @writer.shape.x * @writer.shape.y }

fn Encoder.received(self) -> Size { @first_z * @slice_size() + @held.size }

fn Encoder.forget_slices_before(edit self, z: Int) {
  if z <= @first_z { return }
  @held.remove_range(0, (z - @first_z) * @slice_size())
  @first_z = z
}
