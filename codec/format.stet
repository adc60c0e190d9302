// The layout of a compressed scan. Numbers are little-endian.
//
//   The header   "FOSSIL", and the version in 2 bytes
//                the sides x, y and z, in 4 bytes each
//                the fine tolerance, the coarse tolerance and the margin, in 2 bytes each
//                the number of thresholds in 4 bytes, and then each in 2
//   The bodies   one for each brick that isn't uniform (brick.stet)
//   The trailer  the index, which has an entry of 3 bytes for each brick
//                each material's voxel count, in 8 bytes
//                the CRC-32C of the header and the rest of the trailer, in 4 bytes
//
// Bricks are in the same order as voxels. The index comes last so that a scan can be written as it
// arrives, and the header gives its size so that a reader can find it.

import crc
import ./materials { Settings }
import ./space { Shape }

const magic = "FOSSIL"
const version = 1

pub fn header(shape: Shape, settings: Settings) -> List<u8> {
  var bytes = copy magic.bytes
  bytes.put_le16(version)
  for side in [shape.x, shape.y, shape.z] { bytes.put_le32(u32(side)) }
  bytes.put_le16(settings.fine_tolerance)
  bytes.put_le16(settings.coarse_tolerance)
  bytes.put_le16(settings.margin)
  bytes.put_le32(u32(settings.thresholds.size))
  for threshold in settings.thresholds { bytes.put_le16(threshold) }
  bytes
}

pub fn trailer(header_bytes: [u8], take index: List<u8>, counts: [Int]) -> List<u8> {
  var bytes = index
  for count in counts { bytes.put_le64(u64(count)) }
  bytes.put_le32(checksum(header_bytes, bytes))
  bytes
}

fn checksum(header_bytes: [u8], trailer_bytes: [u8]) -> u32 {
  crc.crc32c(crc.crc32c(0, header_bytes), trailer_bytes)
}
