// Compresses a scan as it arrives, and holds only the slices that the next layer of bricks needs.

import ./format
import ./materials { BadSettings, Settings }
import ./space { Shape }
import ./writer { BadSize, Writer, file_is_compressed, is_compressed, whole_slices_are_taken }

pub unique type Encoder {
  writer: Writer,

  // The bytes that are ready, but haven't been returned yet.
  output: List<u8>,

  // How many voxels have been pushed, and those of them that don't make up a whole slice yet.
  received: Size = 0,
  partial: List<u16> = [],

  // The file's header, for proofs.
  header: ProofOnly<List<u8>>,
}
  claim @writer.is_in_step()
    and @writer.voxel_count == @writer.shape.volume()
    and format.is_uncut_header(@header, @writer.shape, @writer.settings)
  claim @output.is_empty() or @received == 0
  claim @received == @writer.taken.size + @partial.size
    and @received <= @writer.voxel_count
    and @partial.size < @writer.shape.x * @writer.shape.y

// Whether an Encoder is for this scan, has been given `pushed`, and has returned `returned`.
pub spec fn has_streamed(
  encoder: Encoder,
  shape: Shape,
  settings: Settings,
  pushed: [u16],
  returned: [u8],
) -> Bool {
  own = encoder.writer
  own.shape == shape
    and own.settings == settings
    and pushed == own.taken + encoder.partial
    and returned + encoder.output == encoder.header + own.written
}

pub fn Encoder.new(shape: Shape, settings: Settings) -> Encoder fails BadSettings | BadSize {
  claim succeeds == (settings.are_valid() and shape.volume() <= 1 << 56)
  claim if succeeds { has_streamed(result, shape, settings, [], []) }

  (writer, header) = (Writer(shape, settings), format.uncut_header(shape, settings))
  Encoder { writer, header: proof_only(header), output: header }
}

// Takes the scan's next voxels, in pieces of any size, and returns the file's next bytes, if any
// are ready. If that would be too many voxels, it fails and takes none of them.
pub fn Encoder.push(edit self, voxels: [u16]) -> List<u8> fails BadSize {
  spec was = old self
  claim fails == (was.received + voxels.size > was.writer.voxel_count)
  claim if fails { identical(self, was) }
  claim if succeeds { has_pushed(self, was, voxels, result) }

  total = @received + voxels.size
  if total > @writer.voxel_count { fail @writer.wrong_count(total) }

  @received = total
  area = @writer.shape.x * @writer.shape.y
  var rest = voxels
  if not @partial.is_empty() {
    piece = rest.first_items(area - @partial.size)
    @partial.extend(piece)
    rest = rest[piece.size..]
    if @partial.size == area {
      @writer.add_slices(@partial, edit @output)
      @partial.clear()
    }
  }

  whole_size = rest.size.round_down(area)
  @writer.add_slices(rest[..whole_size], edit @output)
  @partial.extend(rest[whole_size..])
  replace(edit @output, [])
}

spec fn has_pushed(encoder: Encoder, was: Encoder, voxels: [u16], returned: [u8]) -> Bool {
  (writer, earlier) = (encoder.writer, was.writer)
  writer.is_like(earlier)
    and encoder.header == was.header
    and encoder.output.is_empty()
    and earlier.written.is_prefix_of(writer.written)
    and writer.taken + encoder.partial == earlier.taken + was.partial + voxels
    and returned == was.output + writer.written[earlier.written.size..]
}

// Returns the file's last bytes. It fails if some of the scan's voxels haven't been pushed.
pub fn Encoder.finish(take self) -> List<u8> fails BadSize {
  claim fails == (@received != @writer.voxel_count)
  claim if succeeds {
    is_compressed(
      @header + @writer.written + result,
      @writer.shape,
      @writer.taken + @partial,
      @writer.settings,
    )
  }

  if @received != @writer.voxel_count { fail @writer.wrong_count(@received) }
  spec finished = @writer
  spec header = @header

  // The scan is some whole slices, so no part of one is left over.
  proof whole_slices_are_taken(finished)
  trailer = (take @writer).into_trailer()
  proof file_is_compressed(finished, header, trailer)
  trailer
}
