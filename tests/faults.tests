// Helpers that damage files, and check that the damage is noticed.

import crc
import ./samples

pub fn expect_every_flip_is_noticed(file: [u8]) {
  for bit in 0..8 * file.size {
    var damaged = copy file
    damaged[bit / 8] ^= u8(1) << (bit % 8)
    expect samples.decode_all(damaged) fails _
  }
}

// Sets some bytes of a file's header or trailer, and makes the checksum match. A negative place
// counts from the end. The file has to have two thresholds, and one layer of two bricks.
pub fn forged(take file: List<u8>, at: Int, bytes: [u8]) -> List<u8> {
  is_cut_out = file[6] == 5
  (header_size, trailer_size) = (if is_cut_out { 54 } else { 34 }, 38)
  start = if at < 0 { file.size + at } else { at }
  file[start..start + bytes.size].copy_from(bytes)
  covered = file[..header_size] + file[file.size - trailer_size..file.size - 4]
  file.store_le32(file.size - 4, crc.crc32c(0, covered))
  file
}
