// The layout of a compressed scan. Numbers are little-endian.
//
//   The header   "FOSSIL", and the version in 2 bytes
//                the sides x, y and z, in 4 bytes each
//                the fine tolerance, the coarse tolerance and the margin, in 2 bytes each
//                the number of thresholds in 4 bytes, and then each in 2
//   The bodies   one for each brick that isn't uniform (brick.stet)
//   The trailer  the stamp of each layer of bricks, in 4 bytes (stamps.stet)
//                each brick's entry, in 3 bytes (brick.stet)
//                each material's voxel count, in 8 bytes
//                the CRC-32C of the header and the rest of the trailer, in 4 bytes
//
// Bricks are in the same order as voxels. The entries come last so that a scan can be written as it
// arrives, and the header gives their size so that a reader can find them.
//
// That's version 4. Version 5 is a cut-out. It has whole bricks of another scan, so they start
// before its first voxel by its origin's remainders from 8. After the thresholds its header has
//                the origin's x, y and z, in 4 bytes each
//                the size of the rest of the file, in 8 bytes
// Without that size, an unfinished one would open if its bodies happened to end like a trailer.

import crc
import ./brick { StoredScan, brick_side }
import ./cells
import ./grid { Quantizer }
import ./materials { Settings }
import ./space { Point, Shape, Side }

// All of these are read, but only the last two are written.
table Version         | number: u16 | is_cut_out: Bool | has_stamps: Bool {
  // Its bodies are as if each stamp were 0.
  unstamped_scan      | 1           | false            | false

  // These are read just as the last two are, but their stamps can miss a stray brick.
  crc_stamped_scan    | 2           | false            | true
  crc_stamped_cut_out | 3           | true             | true

  scan                | 4           | false            | true
  cut_out             | 5           | true             | true
}

const magic = "FOSSIL"
pub const stamp_size = 4
const count_size = 8
const checksum_size = 4

// The size of the header without its thresholds.
pub const fixed_header_size = 30

// The size of what a cut-out's header has after its thresholds.
const cut_out_fields_size = 20

pub type Damaged =
  | not_a_scan
  | unknown_version(u16)
  | truncated
  | bad_header
  | bad_trailer
  | bad_brick(Point)  // This is the brick's lowest voxel that's inside the scan.

Damaged is Shown {
  fn text(self) -> Text {
    match self {
      :not_a_scan => "this isn't a compressed scan"
      :unknown_version(number) => "the scan's format is version {number}, which isn't supported"
      :truncated => "the scan is incomplete"
      :bad_header => "the scan's header is damaged"
      :bad_trailer => "the scan is incomplete, or its header or index is damaged"
      :bad_brick(corner) => "the brick at ({corner.x}, {corner.y}, {corner.z}) is damaged"
    }
  }
}

pub spec fn is_cut_out(file: [u8]) -> Bool { file.le16(6) == 3 or file.le16(6) == 5 }

// Whether a file's header is that of an uncut scan, with this shape and these settings.
pub spec fn has_uncut_header(file: [u8], shape: Shape, settings: Settings) -> Bool {
  not is_cut_out(file) and describes(file, shape, settings)
}

// Whether a file's header gives this shape and these settings.
pub spec fn describes(file: [u8], shape: Shape, settings: Settings) -> Bool {
  file.le32(8) == shape.x
    and file.le32(12) == shape.y
    and file.le32(16) == shape.z
    and file.le16(20) == settings.fine_tolerance
    and file.le16(22) == settings.coarse_tolerance
    and file.le16(24) == settings.margin
    and file.le32(26) == settings.thresholds.size
    and every i, threshold in settings.thresholds {
      file.le16(fixed_header_size + 2 * i) == threshold
    }
}

// Whether a file with these settings has this origin.
pub spec fn has_origin(file: [u8], settings: Settings, origin: Point) -> Bool {
  if not is_cut_out(file) { return origin == Point { x: 0, y: 0, z: 0 } }
  at = fixed_header_size + 2 * settings.thresholds.size
  file.le32(at) == origin.x and file.le32(at + 4) == origin.y and file.le32(at + 8) == origin.z
}

// Whether some bytes are just an uncut scan's header.
pub spec fn is_uncut_header(bytes: [u8], shape: Shape, settings: Settings) -> Bool {
  has_uncut_header(bytes, shape, settings)
    and bytes.size == fixed_header_size + 2 * settings.thresholds.size
}

// The same for a cut-out.
pub spec fn is_cut_out_header(
  bytes: [u8],
  shape: Shape,
  settings: Settings,
  origin: Point,
) -> Bool {
  is_cut_out(bytes)
    and describes(bytes, shape, settings)
    and has_origin(bytes, settings, origin)
    and bytes.size == fixed_header_size + 2 * settings.thresholds.size + cut_out_fields_size
}

pub proof fn uncut_header_stays(header: [u8], file: [u8], shape: Shape, settings: Settings) {
  require is_uncut_header(header, shape, settings), header.is_prefix_of(file)
  claim has_uncut_header(file, shape, settings)
}

pub proof fn description_stays(start: [u8], file: [u8], shape: Shape, settings: Settings) {
  require describes(start, shape, settings), start.is_prefix_of(file)
  claim describes(file, shape, settings)
}

pub proof fn description_is_unique(
  file: [u8],
  shape: Shape,
  settings: Settings,
  other_shape: Shape,
  other_settings: Settings,
) {
  require describes(file, shape, settings), describes(file, other_shape, other_settings)
  claim shape == other_shape and settings == other_settings
}

// The scan that's in a file, given its shape with any padding.
pub spec fn scan_in(file: [u8], shape: Shape, quantizer: Quantizer) -> StoredScan {
  (thresholds, entries_size) = (quantizer.thresholds.size, shape.bricks() * brick.entry_size)
  bodies_start = fixed_header_size
    + 2 * thresholds
    + if is_cut_out(file) { cut_out_fields_size } else { 0 }
  entries_start = file.size - entries_size - count_size * (thresholds + 1) - checksum_size
  if bodies_start > entries_start or entries_size < 0 {
    return StoredScan { shape, entries: [], bodies: [], quantizer }
  }

  StoredScan {
    shape,
    entries: file[entries_start..entries_start + entries_size],
    bodies: file[bodies_start..],
    quantizer,
  }
}

pub fn uncut_header(shape: Shape, settings: Settings) -> List<u8> {
  claim is_uncut_header(result, shape, settings)

  common_header(:scan, shape, settings)
}

pub fn cut_out_header(shape: Shape, settings: Settings, origin: Point, rest_size: Int) -> List<u8> {
  claim is_cut_out_header(result, shape, settings, origin)

  var bytes = common_header(:cut_out, shape, settings)
  for position in [origin.x, origin.y, origin.z] { bytes.put_le32(u32(position)) }
  bytes.put_le64(u64(rest_size))
  bytes
}

// Returns the part of a header that every version has, which ends with the thresholds.
fn common_header(version: Version, shape: Shape, settings: Settings) -> List<u8> {
  claim result.le16(6) == version.number and describes(result, shape, settings)
  claim result.size == fixed_header_size + 2 * settings.thresholds.size

  var bytes = copy magic.bytes
  bytes.put_le16(version.number)
  for side in [shape.x, shape.y, shape.z] { bytes.put_le32(u32(side)) }
  bytes.put_le16(settings.fine_tolerance)
  bytes.put_le16(settings.coarse_tolerance)
  bytes.put_le16(settings.margin)
  bytes.put_le32(u32(settings.thresholds.size))
  spec fixed = bytes
  for n, threshold in settings.thresholds {
    invariant bytes.size == fixed_header_size + 2 * n and bytes[..fixed_header_size] == fixed
    invariant every i in 0..n {
      bytes.le16(fixed_header_size + 2 * i) == settings.thresholds[i]
    }

    bytes.put_le16(threshold)
  }

  bytes
}

// What the start of a header says about the rest of it.
pub type HeaderLayout { version: Version, threshold_count: u32 }

inline fn HeaderLayout.thresholds_end(self) -> Size {
  fixed_header_size + 2 * Int(@threshold_count)
}

pub inline fn HeaderLayout.size(self) -> Size {
  @thresholds_end() + if @version.is_cut_out { cut_out_fields_size } else { 0 }
}

pub spec fn HeaderLayout.is_of(self, file: [u8]) -> Bool {
  file.le16(6) == @version.number and file.le32(26) == @threshold_count
}

// `start` is a file's first `fixed_header_size` bytes, or all of a shorter file.
pub fn HeaderLayout.read(start: [u8]) -> HeaderLayout fails Damaged {
  claim never panics
  claim if succeeds { result.is_of(start) }

  if not start.starts_with(magic) { fail Damaged.not_a_scan }
  number = start.le16(6) else fail Damaged.truncated
  version = Version.all.first_where(known => known.number == number)
    else fail Damaged.unknown_version(number)
  threshold_count = start.le32(26) else fail Damaged.truncated

  // They all differ, so there can't be more.
  if threshold_count > 1 << 16 { fail Damaged.bad_header }
  HeaderLayout { version, threshold_count }
}

// What a header says. An Index has the last five fields too, and explains them.
pub type Header {
  version: Version,
  voxel_count: Size,
  pub readonly bytes: List<u8>,
  pub readonly shape: Shape,
  pub readonly settings: Settings,
  pub readonly origin: Point,
  pub readonly padding: Point,
  pub readonly padded: Shape,
}
  claim cells.is_rising(@settings.thresholds) and @shape.fits_at(@origin)
  claim @padding.x == @origin.x % 8 and @padded.x == @padding.x + @shape.x
  claim @padding.y == @origin.y % 8 and @padded.y == @padding.y + @shape.y
  claim @padding.z == @origin.z % 8 and @padded.z == @padding.z + @shape.z
  claim @padded.volume() <= 1 << 56

pub fn Header.read(layout: HeaderLayout, take bytes: List<u8>, file_size: Size) -> Header
    fails Damaged {
  proved require layout.is_of(bytes) and bytes.size == layout.size() and bytes.size <= file_size
  claim never panics
  claim if succeeds {
    result.bytes == bytes
      and describes(bytes, result.shape, result.settings)
      and has_origin(bytes, result.settings, result.origin)
  }

  (common, rest) = (bytes[..layout.thresholds_end()], bytes[layout.thresholds_end()..])
  (shape, settings) = read_common_header(common)
  voxel_count = shape.voxel_count() else fail Damaged.bad_header

  origin = read_origin(rest, shape, file_size - bytes.size)
  padding = Point { x: origin.x % brick_side, y: origin.y % brick_side, z: origin.z % brick_side }
  padded = Shape { x: padding.x + shape.x, y: padding.y + shape.y, z: padding.z + shape.z }
  if padded.voxel_count() is none { fail Damaged.bad_header }
  Header { version: layout.version, voxel_count, bytes, shape, settings, origin, padding, padded }
}

// Reads a header up to the end of its thresholds.
fn read_common_header(bytes: [u8]) -> (Shape, Settings) fails Damaged {
  require bytes.size >= fixed_header_size, bytes.size % 2 == 0
  claim never panics
  claim if succeeds { cells.is_rising(result.1.thresholds) }
  claim if succeeds and bytes.size == fixed_header_size + 2 * bytes.load_le32(26) {
    describes(bytes, result.0, result.1)
  }

  shape = Shape { x: read_side(bytes, 8), y: read_side(bytes, 12), z: read_side(bytes, 16) }
  settings = Settings {
    fine_tolerance: bytes.load_le16(20),
    coarse_tolerance: bytes.load_le16(22),
    margin: bytes.load_le16(24),
    thresholds: bytes[fixed_header_size..].load_le16s(threshold => threshold),
  }

  settings.check() catch _ { fail Damaged.bad_header }
  (shape, settings)
}

inline fn read_side(bytes: [u8], at: Size) -> Side fails Damaged {
  Side.of(bytes.load_le32(at)) else fail Damaged.bad_header
}

// Returns a scan's origin, given what its header has after the thresholds, and the size of the rest
// of its file.
fn read_origin(bytes: [u8], shape: Shape, rest_size: Size) -> Point fails Damaged {
  proved require bytes.size == 0 or bytes.size == cut_out_fields_size
  claim never panics
  claim if succeeds { shape.fits_at(result) }

  if bytes.is_empty() { return Point { x: 0, y: 0, z: 0 } }
  origin = Point { x: bytes.load_le32(0), y: bytes.load_le32(4), z: bytes.load_le32(8) }
  if not shape.fits_at(origin) { fail Damaged.bad_header }
  if u64(rest_size) < bytes.load_le64(12) { fail Damaged.truncated }
  if u64(rest_size) > bytes.load_le64(12) { fail Damaged.bad_trailer }
  origin
}

pub fn trailer_size(stamp_count: Size, entries_size: Size, material_count: Size) -> Int {
  stamp_size * stamp_count + entries_size + count_size * material_count + checksum_size
}

pub fn trailer(header_bytes: [u8], stamps: [u32], entries: [u8], counts: [Int]) -> List<u8> {
  spec start = stamp_size * stamps.size
  claim result.size == start + entries.size + count_size * counts.size + checksum_size
    and result[start..start + entries.size] == entries

  var bytes = List<u8>()
  bytes.reserve_exact(trailer_size(stamps.size, entries.size, counts.size))
  for stamp in stamps { bytes.put_le32(stamp) }
  bytes.extend(entries)
  for count in counts { bytes.put_le64(u64(count)) }
  bytes.put_le32(checksum(header_bytes, bytes))
  bytes
}

// Where a file's trailer is. Its stamps, if it has any, are from `start` up to `entries_start`.
pub data TrailerLayout { start: Size, entries_start: Size, entries_size: Size }

spec fn TrailerLayout.is_for(self, header: Header, file_size: Int) -> Bool {
  stamp_count = if header.version.has_stamps { header.padded.layers() } else { 0 }
  counts_size = count_size * (header.settings.thresholds.size + 1)
  header.bytes.size <= @start
    and @entries_start == @start + stamp_size * stamp_count
    and @entries_size == header.padded.bricks() * brick.entry_size
    and file_size == @entries_start + @entries_size + counts_size + checksum_size
}

pub fn TrailerLayout.find(header: Header, file_size: Size) -> TrailerLayout fails Damaged {
  claim never panics
  claim if succeeds { result.is_for(header, file_size) }

  proof space.bricks_are_few(header.padded)
  entries_size =
    Size.of(brick.count_in(header.padded) * brick.entry_size) else fail Damaged.truncated
  stamp_count = if header.version.has_stamps { header.layer_count() } else { 0 }
  start = file_size - trailer_size(stamp_count, entries_size, header.settings.thresholds.size + 1)
  if start < header.bytes.size { fail Damaged.truncated }
  TrailerLayout { start, entries_start: start + stamp_size * stamp_count, entries_size }
}

inline fn Header.layer_count(self) -> Size { @padded.z.ceil_div(brick_side) }

// What a trailer says. If it has no stamps, each layer's is 0.
pub data Trailer { layer_stamps: List<u32>, entries: List<u8>, counts: List<Int> }

// `rest` has all that follows the stamps. Its memory becomes the entries', so they aren't copied.
pub fn Trailer.read(
  header: Header,
  layout: TrailerLayout,
  stamp_bytes: [u8],
  take rest: List<u8>,
) -> Trailer fails Damaged {
  proved require layout.is_for(header, layout.entries_start + rest.size)
    and stamp_bytes.size == layout.entries_start - layout.start
  claim never panics
  claim if succeeds {
    result.entries == rest[..layout.entries_size]
      and result.layer_stamps.size == header.padded.layers()
  }

  end = rest.size - checksum_size
  found = checksum(header.bytes + stamp_bytes, rest[..end])
  if found != rest.load_le32(end) { fail Damaged.bad_trailer }

  count_bytes = rest[layout.entries_size..end]
  counts = count_bytes.load_le64s(count => Int.of(count) else fail Damaged.bad_trailer)
  if counts.sum(count => i128(count)) != header.voxel_count { fail Damaged.bad_trailer }

  layer_stamps = if header.version.has_stamps {
    stamp_bytes.load_le32s(stamp => stamp)
  } else {
    List.filled(header.layer_count(), u32(0))
  }

  rest.truncate(layout.entries_size)
  Trailer { layer_stamps, entries: rest, counts }
}

fn checksum(header_bytes: [u8], trailer_bytes: [u8]) -> u32 {
  crc.crc32c(crc.crc32c(0, header_bytes), trailer_bytes)
}
