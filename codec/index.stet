// What a reader keeps in memory: a scan's description, and where to find each brick.

part regions, slices, strips

import parallel
import ./brick { Entry, brick_side, entry_size }
import ./format { Damaged }
import ./grid { Quantizer }
import ./materials { Settings }
import ./space { Axis, Point, Shape }
import ./stacks { Extent, Stack }
import ./tiles { Bricks }

// An offset for every brick would take more memory than the entries do, so only one in this many is
// kept, and the rest are added up from the entries.
const bricks_per_offset = 16

pub type Index {
  pub readonly shape: Shape,
  pub readonly settings: Settings,

  // How many voxels each material has, both before and after compression.
  pub readonly counts: List<Int>,

  quantizer: Quantizer,
  entries: List<u8>,
  offsets: List<Size>,
}

// Reads the index of a compressed scan of `file_size` bytes, without reading any brick.
// `fetch(at, size)` returns those bytes of it, or none if it ends first.
pub fn Index.read<E>(file_size: Size, fetch: fn(Size, Size) -> List<u8>? fails E) -> Index
    fails Damaged | E {
  start = fetch_exactly(0, min(format.fixed_header_size, file_size), fetch)
  header_size = format.header_size(start)
  if header_size > file_size { fail Damaged.truncated }
  header = fetch_exactly(0, header_size, fetch)
  (shape, settings) = format.read_header(header)
  voxel_count = shape.voxel_count() else fail Damaged.bad_header

  index_size = Size.of(brick.count_in(shape) * entry_size) else fail Damaged.truncated
  trailer_start = file_size - format.trailer_size(index_size, settings.thresholds.size + 1)
  if trailer_start < header.size { fail Damaged.truncated }
  trailer = fetch_exactly(trailer_start, file_size - trailer_start, fetch)
  (entries, counts) = format.read_trailer(header, trailer, index_size)
  if counts.sum(count => i128(count)) != voxel_count { fail Damaged.bad_trailer }

  offsets = find_offsets(entries, header.size, trailer_start)
  Index { shape, quantizer: Quantizer(settings), settings, counts, entries, offsets }
}

fn fetch_exactly<E>(at: Size, size: Size, fetch: fn(Size, Size) -> List<u8>? fails E) -> List<u8>
    fails Damaged | E {
  bytes = fetch(at, size) else fail Damaged.truncated
  if bytes.size != size { fail Damaged.truncated }
  bytes
}

// Also checks that each entry is valid, and that their bodies run exactly from `start` to `end`.
fn find_offsets(entries: [u8], start: Size, end: Size) -> List<Size> fails Damaged {
  var offsets = List<Size>(), at = start
  for number in 0..entries.size / entry_size {
    if number % bricks_per_offset == 0 { offsets.push(at) }
    entry = Entry.read(entries.chunk(number, entry_size)) else fail Damaged.bad_trailer
    if entry.body_size() > end - at { fail Damaged.bad_trailer }
    at += entry.body_size()
  }

  if at != end { fail Damaged.bad_trailer }
  offsets.push(end)
  offsets
}

inline fn Index.entry(self, number: Size) -> Entry {
  Entry.read(@entries.chunk(number, entry_size))
    else panic("each entry was checked when it was read")
}

// Returns the total size of the bodies from brick `from` up to brick `to`, which is left out.
fn Index.size_of_bodies(self, from: Size, to: Size) -> Size {
  var size = 0
  for number in from..to { size += @entry(number).body_size() }
  size
}

fn Index.offset_of_body(self, number: Size) -> Size {
  known = number / bricks_per_offset
  @offsets[known] + @size_of_bodies(known * bricks_per_offset, number)
}

inline fn Index.prefetch_offset(self, number: Size) {
  known = number / bricks_per_offset
  @offsets.prefetch(known)
  @entries.prefetch(known * bricks_per_offset * entry_size)
  @entries.prefetch(number * entry_size + 2)
}
