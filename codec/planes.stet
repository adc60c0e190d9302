// Packs a block's codes as bit planes. Plane b is a little-endian 64-bit word, whose bit k is bit b
// of code k. So a block takes exactly 8 bytes for each bit of its width.

import ./grid { Block, Width, block_volume }

pub const plane_size = 8

// Eight bits of each of a block's codes.
pub type CodeBytes = [u8; block_volume]

pub inline fn pack(codes: Block, width: Width, edit output: List<u8>) {
  for bit in 0..width {
    var plane = u64(0)
    for k in 0..block_volume {
      plane |= if (codes[k] >> bit) & 1 != 0 { u64(1) << k } else { 0 }
    }

    output.put_le64(plane)
  }
}

// Returns the bytes whose lowest bits are in the first `count` planes.
pub inline fn unpack<count>(plane_at: fn(Int) -> u64) -> CodeBytes {
  var bytes: CodeBytes = [0; block_volume]
  for bit in 0..count {
    plane = plane_at(bit)
    for k in 0..block_volume {
      bytes[k] |= if (plane >> k) & 1 != 0 { u8(1) << bit } else { 0 }
    }
  }

  bytes
}
