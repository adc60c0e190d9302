// Writes the checksums of bodies, and ties them to their own file.
//
// A checksum of just a body would also pass in any other file that had a body of that size there,
// such as an earlier version of the scan. So each layer of bricks has a stamp, which is the CRC-32C
// of its bodies' checksums, in order. The trailer has the stamp, and each body ends with its
// checksum XORed with that. A body can then still be checked without reading any other.

import crc
import ./brick { Stored, checksum_size, entry_size, offset_at }

// Ends each body with its checksum, which has no stamp yet, and returns all of those.
pub simd fn seal(entries: [u8], first_number: Size, edit bodies: [u8]) -> List<u8> {
  claim are_same_bricks(entries, bodies, old bodies)

  var checksums = List<u8>()
  checksums.reserve_exact(entries.size / entry_size * checksum_size)
  set_checksums(entries, edit bodies, (n, body) => {
    checksum = brick.checksum(body[..body.size - checksum_size], first_number + n)
    checksums.put_le32(checksum)
    checksum
  })

  checksums
}

// Returns a layer's stamp, given what `seal` returned for each of its bands.
pub fn of_layer(checksums: [[u8]]) -> u32 {
  var stamp = u32(0)
  for band in checksums { stamp = crc.crc32c(stamp, band) }
  stamp
}

// Adds their layer's stamp to some sealed bodies.
pub fn apply(stamp: u32, entries: [u8], edit bodies: [u8]) {
  claim are_same_bricks(entries, bodies, old bodies)

  set_checksums(
    entries,
    edit bodies,
    (_, body) => body.load_le32(body.size - checksum_size) ^ stamp,
  )
}

// Whether nothing but their checksums can differ.
pub spec fn are_same_bricks(entries: [u8], bodies: [u8], others: [u8]) -> Bool {
  every n in 0..entries.size / entry_size {
    Stored.at(entries, bodies, n) == Stored.at(entries, others, n)
  }
}

// `checksum_of` is given the place of each entry that has a body, and that body.
inline fn set_checksums(entries: [u8], edit bodies: [u8], checksum_of: fn(Int, [u8]) -> u32) {
  claim are_same_bricks(entries, bodies, old bodies)

  var at: Size = 0
  for n in 0..entries.size / entry_size {
    invariant at == offset_at(entries, n)
      and at <= bodies.size
      and bodies[at..] == (old bodies)[at..]
    invariant every done in 0..n {
      Stored.at(entries, bodies, done) == Stored.at(entries, old bodies, done)
    }

    size = brick.size_in(entries.chunk(n, entry_size))
    prove size == brick.size_at(entries, n)
    spec before = bodies
    if size > 0 {
      checksum = checksum_of(n, bodies[at..at + size])
      brick.put_checksum(checksum, edit bodies[at..at + size])
    }

    proof brick.earlier_bodies_stay(entries, before, bodies, n)
    at += size
  }
}
