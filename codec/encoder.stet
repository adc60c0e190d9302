// Compresses a scan as it arrives, and holds only the slices that the next layer of bricks needs.

import ./format
import ./materials { BadSettings, Settings }
import ./space { Shape }
import ./writer { BadSize, Writer }

pub unique type Encoder {
  writer: Writer,

  // The bytes that are ready, but haven't been returned yet.
  output: List<u8>,

  // How many voxels have been pushed, and those of them that don't make up a whole slice yet.
  received: Size = 0,
  partial: List<u16> = [],
}

pub fn Encoder.new(shape: Shape, settings: Settings) -> Encoder fails BadSettings | BadSize {
  Encoder { writer: Writer(shape, settings), output: format.header(shape, settings) }
}

// Takes the scan's next voxels, in pieces of any size, and returns the file's next bytes, if any
// are ready. If that would be too many voxels, it fails and takes none of them.
pub fn Encoder.push(edit self, voxels: [u16]) -> List<u8> fails BadSize {
  total = @received + voxels.size
  if total > @writer.voxel_count { fail @writer.wrong_count(total) }

  @received = total
  area = @writer.shape.x * @writer.shape.y
  var rest = voxels
  if not @partial.is_empty() {
    piece = rest.first_items(area - @partial.size)
    @partial.extend(piece)
    rest = rest[piece.size..]
    if @partial.size == area {
      @writer.add_slice(@partial, edit @output)
      @partial.clear()
    }
  }

  whole_size = rest.size.round_down(area)
  for slice in rest[..whole_size].chunks(area) { @writer.add_slice(slice, edit @output) }
  @partial.extend(rest[whole_size..])
  replace(edit @output, [])
}

// Returns the file's last bytes. It fails if some of the scan's voxels haven't been pushed.
pub fn Encoder.finish(take self) -> List<u8> fails BadSize {
  if @received != @writer.voxel_count { fail @writer.wrong_count(@received) }
  (take @writer).into_trailer()
}
