// Packs a block's codes as bit planes. Plane b is a little-endian 64-bit word, whose bit k is bit b
// of code k. So a block takes exactly 8 bytes for each bit of its width.

import masks
import ./grid { block_volume }

pub const plane_size = 8

// Eight bits of each of a block's codes.
pub type CodeBytes = [u8; block_volume]

// Whether the kth of a block's codes is this one, given exactly the block's planes.
pub spec fn has_code(packed: [u8], k: Int, code: Int) -> Bool {
  opaque
  0 <= code < 65536 and every bit in 0..16 {
    has_bit(u64(code), bit)
      == (bit < packed.size / plane_size and has_bit(packed.load_le64(bit * plane_size), k))
  }
}

// Unpacking can only find the code that was packed.
pub proof fn code_is_unique(packed: [u8], k: Int, a: Int, b: Int) {
  require has_code(packed, k, a), has_code(packed, k, b)
  claim a == b
}

// Writes the planes of the bytes' lowest `count` bits at the start of the output.
pub inline fn pack<count>(bytes: CodeBytes, edit output: [u8]) {
  require output.size >= count * plane_size
  claim output[count * plane_size..] == (old output)[count * plane_size..]
  claim every bit in 0..count {
    every k, byte in bytes {
      has_bit(output.load_le64(bit * plane_size), k) == has_bit(byte, bit)
    }
  }

  for bit in 0..count {
    output.store_le64(bit * plane_size, masks.bitmask_x64(k => bytes[k] & (u8(1) << bit) != 0))
  }
}

// Returns the bytes whose lowest bits are in the first `count` planes.
pub inline fn unpack<count>(plane_at: fn(Int) -> u64) -> CodeBytes {
  claim every k, byte in result {
    every bit in 0..8 {
      has_bit(byte, bit) == (bit < count and has_bit(plane_at(bit), k))
    }
  }

  var bytes: CodeBytes = [0; block_volume]
  for bit in 0..count {
    plane = plane_at(bit)
    for k in 0..block_volume {
      bytes[k] |= if (plane >> k) & 1 != 0 { u8(1) << bit } else { 0 }
    }
  }

  bytes
}
