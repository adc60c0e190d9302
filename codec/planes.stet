// Packs a block's codes as bit planes. Plane b is a little-endian 64-bit word, whose bit k is bit b
// of code k. So a block takes exactly 8 bytes for each bit of its width.

import ./grid { Block, Width, block_volume, max_width }

pub const plane_size = 8

// A vector holds 16 codes, so a plane is handled in quarters.
const lanes = 16

const lane_bits: [u16; lanes] = [
  1, 2, 4, 8, 16, 32, 64, 128, 256, 512, 1024, 2048, 4096, 8192, 16384, 32768,
]

pub inline fn pack(codes: Block, width: Width, edit output: List<u8>) {
  for bit in 0..width {
    var plane = u64(0)
    for k in 0..block_volume {
      plane |= if (codes[k] >> bit) & 1 != 0 { u64(1) << k } else { 0 }
    }

    output.put_le64(plane)
  }
}

pub inline fn unpack(planes: [u8]) -> Block {
  require planes.size <= max_width * plane_size

  var codes: Block = [0; block_volume]
  for bit in reverse 0..planes.size / plane_size {
    for quarter in 0..4 {
      bits = planes.load_le16(bit * plane_size + 2 * quarter)
      for k in 0..lanes {
        at = quarter * lanes + k
        codes[at] = (codes[at] <<% 1) | if bits & lane_bits[k] != 0 { 1 } else { 0 }
      }
    }
  }

  codes
}
