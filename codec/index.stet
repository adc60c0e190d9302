// What a reader keeps in memory: a scan's description, and where to find each brick.

part counts, cuts, grey_regions, proofs/cuts, proofs/regions, proofs/strips, regions, slices, strips

import parallel
import ./brick {
  Stored, StoredScan, brick_side, entry_size, offset_at, offsets_rise, size_at, tag_at, value_at,
}
import ./cache
import ./format { Damaged, Header, HeaderLayout, Trailer, TrailerLayout }
import ./grey { BadWindow, GreyLevels, Scale, TooManyThresholds, Window }
import ./grid { Quantizer }
import ./materials { Settings }
import ./offsets { Offsets }
import ./space { Axis, Point, Shape }
import ./stacks { Extent, Stack }
import ./stamps
import ./tiles { Bricks }

pub type Index {
  pub readonly shape: Shape,
  pub readonly settings: Settings,

  // How many voxels each material has, both before and after compression.
  pub readonly counts: List<Int>,

  // Where its lowest corner lies in the full scan. That's (0, 0, 0) unless it's a cut-out.
  pub readonly origin: Point,

  // How far its bricks start before that corner, and its shape with that added. The bricks are laid
  // out as those of an uncut scan of the padded shape.
  padding: Point,
  padded: Shape,

  quantizer: Quantizer,
  entries: List<u8>,
  offsets: Offsets,
  layer_stamps: List<u32>,
}
  claim @quantizer.is_for(@settings) and @shape.fits_at(@origin)
  claim @padding.x == @origin.x % 8 and @padded.x == @padding.x + @shape.x
  claim @padding.y == @origin.y % 8 and @padded.y == @padding.y + @shape.y
  claim @padding.z == @origin.z % 8 and @padded.z == @padding.z + @shape.z
  claim @layer_stamps.size == @padded.layers()
  claim @padded.volume() <= 1 << 56 and @entries.size == @padded.bricks() * entry_size
  claim brick.are_valid_entries(@entries)
  claim @offsets.are_for(
    @entries,
    @offsets.start(),
    @offsets.start() + offset_at(@entries, @entries.size / entry_size),
  )

// Where a brick's body is in the file.
spec fn Index.position(self, number: Int) -> Int { @offsets.start() + offset_at(@entries, number) }

// Where the last body ends.
spec fn Index.end(self) -> Int { @position(@padded.bricks()) }

// Whether a file of this size has all of an index's bodies.
pub spec fn is_within(index: Index, file_size: Int) -> Bool { index.end() <= file_size }

// The scan that's in a file, with any padding, given its index.
pub spec fn scan_in(index: Index, file: [u8]) -> StoredScan {
  bodies = file[min(index.position(0), file.size)..]
  StoredScan { shape: index.padded, entries: index.entries, bodies, quantizer: index.quantizer }
}

// Whether a file's bricks give each voxel of a box.
pub spec fn gives_box(index: Index, file: [u8], corner: Point, box: Shape, voxels: [u16]) -> Bool {
  is_inside(corner, box, index.shape)
    and scan_in(index, file).gives_box(index.with_padding(corner), box, voxels)
}

// Where one of its voxels is in the padded shape.
spec fn Index.with_padding(self, voxel: Point) -> Point {
  require 0 <= voxel.x < @shape.x, 0 <= voxel.y < @shape.y, 0 <= voxel.z < @shape.z

  Point { x: @padding.x + voxel.x, y: @padding.y + voxel.y, z: @padding.z + voxel.z }
}

// Whether it has what a file's header and trailer say.
pub spec fn is_index_of(index: Index, file: [u8]) -> Bool {
  format.describes(file, index.shape, index.settings)
    and format.has_origin(file, index.settings, index.origin)
    and index.quantizer.is_for(index.settings)
    and scan_in(index, file) == format.scan_in(file, index.padded, index.quantizer)
}

// Reads the index of a file that's all in memory.
pub fn read_in_memory(file: [u8]) -> Index fails Damaged {
  claim never panics
  claim if succeeds { is_within(result, file.size) and is_index_of(result, file) }

  proof { unfold Index.read }
  index = Index.read(file.size, (at, size) => copy try file.slice(at, at + size))
  spec header_size = format.fixed_header_size + 2 * index.settings.thresholds.size
  proof format.description_stays(file[..header_size], file, index.shape, index.settings)
  index
}

// Reads the index of a compressed scan of `file_size` bytes, without reading any brick.
// `fetch(at, size)` returns those bytes of it, or none if it ends first.
pub fn Index.read<E>(file_size: Size, fetch: fn(Size, Size) -> List<u8>? fails E) -> Index
    fails Damaged | E {
  claim if succeeds { is_within(result, file_size) }

  header = fetch_header(file_size, fetch)
  layout = TrailerLayout.find(header, file_size)
  trailer = fetch_trailer(header, layout, file_size, fetch)
  starts =
    Offsets.find(trailer.entries, header.bytes.size, layout.start) else fail Damaged.bad_trailer
  Index {
    shape: header.shape,
    origin: header.origin,
    padding: header.padding,
    padded: header.padded,
    quantizer: Quantizer(header.settings),
    settings: header.settings,
    counts: trailer.counts,
    entries: trailer.entries,
    layer_stamps: trailer.layer_stamps,
    offsets: starts,
  }
}

inline fn fetch_header<E>(file_size: Size, fetch: fn(Size, Size) -> List<u8>? fails E) -> Header
    fails Damaged | E {
  start = fetch_exactly(0, min(format.fixed_header_size, file_size), fetch)
  layout = HeaderLayout.read(start)
  if layout.size() > file_size { fail Damaged.truncated }
  bytes = fetch_exactly(0, layout.size(), fetch)

  // If the file was just replaced, a cut-out's origin could be taken for thresholds, or the
  // reverse.
  if not bytes.starts_with(start) { fail Damaged.bad_header }
  Header.read(layout, bytes, file_size)
}

inline fn fetch_trailer<E>(
  header: Header,
  layout: TrailerLayout,
  file_size: Size,
  fetch: fn(Size, Size) -> List<u8>? fails E,
) -> Trailer fails Damaged | E {
  // The stamps are fetched apart, so that the entries can stay where they arrive.
  stamps_size = layout.entries_start - layout.start
  stamp_bytes = if stamps_size > 0 { fetch_exactly(layout.start, stamps_size, fetch) } else { [] }
  rest = fetch_exactly(layout.entries_start, file_size - layout.entries_start, fetch)
  Trailer.read(header, layout, stamp_bytes, rest)
}

fn fetch_exactly<E>(at: Size, size: Size, fetch: fn(Size, Size) -> List<u8>? fails E) -> List<u8>
    fails Damaged | E {
  claim if succeeds { result.size == size }

  bytes = fetch(at, size) else fail Damaged.truncated
  if bytes.size != size { fail Damaged.truncated }
  bytes
}
