// Helpers that damage files, and check that the damage is noticed.

import crc
import fossil { Point, Shape }
import random
import ./plain { Body }
import ./samples { Box, Share }

// `moved` is a body that's intact, but belongs to another brick.
pub type Damage = flipped_bit | zeroed | moved

// A file before and after it was damaged, and the bodies that changed, which may be none.
pub data DamagedFile { intact: List<u8>, bytes: List<u8>, bad: List<Body> }

pub fn damage(file: [u8], bodies: [Body], kinds: [Damage], seed: u64) -> DamagedFile {
  var damaged = copy file, rng = random.new(seed)
  for kind in if bodies.is_empty() { [] } else { kinds.first_items(3) } {
    body = bodies[rng.below(bodies.size)]
    size = body.end - body.start
    match kind {
      :flipped_bit => damaged[body.start + rng.below(size)] ^= u8(1) << rng.below(8)
      :zeroed => damaged[body.start..body.end].fill(0)
      :moved => {
        other =
          bodies.first_where(other => other != body and other.end - other.start == size) else body
        damaged[body.start..body.end].copy_from(file[other.start..other.end])
      }
    }
  }

  bad = bodies.filter(body => damaged[body.start..body.end] != file[body.start..body.end])
  DamagedFile { intact: file, bytes: damaged, bad }
}

pub fn damaged_patchwork(shape: Shape, share: Share, kinds: [Damage], seed: u64) -> DamagedFile {
  file = samples.patchwork(shape, share, seed)
  damage(file, plain.bodies(file, shape, samples.settings), kinds, seed)
}

// Returns the voxel that a read of the box has to name, or none if it has to succeed.
pub fn DamagedFile.first_bad_brick(self, box: Box) -> Point? {
  (try box.touched(@bad).first()).lowest_voxel()
}

pub fn expect_every_flip_is_noticed(file: [u8]) {
  for bit in 0..8 * file.size {
    var damaged = copy file
    damaged[bit / 8] ^= u8(1) << (bit % 8)
    expect samples.decode_all(damaged) fails _
  }
}

// Sets some bytes of a file's header or trailer, and makes the checksum match. A negative place
// counts from the end. The file has to have two thresholds, and one layer of two bricks.
pub fn forged(take file: List<u8>, at: Int, bytes: [u8]) -> List<u8> {
  is_cut_out = file[6] == 5
  (header_size, trailer_size) = (if is_cut_out { 54 } else { 34 }, 38)
  start = if at < 0 { file.size + at } else { at }
  file[start..start + bytes.size].copy_from(bytes)
  covered = file[..header_size] + file[file.size - trailer_size..file.size - 4]
  file.store_le32(file.size - 4, crc.crc32c(0, covered))
  file
}
