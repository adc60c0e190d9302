// Writes the checksums of bodies, and ties them to their own file.
//
// A checksum of just a body would also pass in any other file that had a body of that size there,
// such as an earlier version of the scan. So each layer of bricks has a stamp. The trailer has the
// stamp, and each body ends with its checksum XORed with that. A body can then still be checked
// without reading any other, and a reader never works a stamp out.
//
// A stamp is the low 32 bits of the XXH64 of the digests of its layer's bodies, in order. A digest
// is the brick's entry, and then the XXH64 of the body without its checksum, seeded with the
// brick's number. A CRC won't do for either hash. It's linear, so a small change in one brick can
// cancel a like change in another, or the difference between two bricks' numbers.
//
// Compressing and cutting both stamp a layer by `seal`, `digests_of`, `of_layer` and `apply`, in
// that order. `apply` has to come last, and just once, since sealing or applying again would remove
// the stamp. The first two could change places, as a digest leaves out the checksum.
//
// `seal` is apart from `apply` so that it can read each body while that's still cached. Merging
// them made compressing with tolerances of 0 take about 5% more CPU time.

import xxh
import ./brick { Stored, checksum_size, entry_size, offset_at }

const digest_size = entry_size + 8

// Ends each body with its checksum, which has no stamp yet.
pub simd fn seal(entries: [u8], first_number: Size, edit bodies: [u8]) {
  claim are_same_bricks(entries, bodies, old bodies)

  set_checksums(entries, edit bodies, (n, body) => {
    brick.checksum(body[..body.size - checksum_size], first_number + n)
  })
}

// Returns the digests of some bodies, one after another.
pub fn digests_of(entries: [u8], first_number: Size, bodies: [u8]) -> List<u8> {
  var digests = List<u8>(), rest = bodies
  digests.reserve_exact(entries.size / entry_size * digest_size)
  for n in 0..entries.size / entry_size {
    entry = entries.chunk(n, entry_size)
    size = brick.size_in(entry)
    if size == 0 { continue }
    digests.extend(entry)
    digests.put_le64(xxh.xxh64(rest[..size - checksum_size], u64(first_number + n)))
    rest = rest[size..]
  }

  digests
}

// Returns a layer's stamp, given the digests of each of its bands or strips, in the file's order.
pub fn of_layer(digests: [[u8]]) -> u32 {
  var hash = xxh.Xxh64.new()
  for part in digests { hash.add(part) }
  u32.wrap(hash.digest())
}

// Adds their layer's stamp to some sealed bodies.
pub fn apply(stamp: u32, entries: [u8], edit bodies: [u8]) {
  claim are_same_bricks(entries, bodies, old bodies)

  set_checksums(
    entries,
    edit bodies,
    (_, body) => body.load_le32(body.size - checksum_size) ^ stamp,
  )
}

// Whether nothing but their checksums can differ.
pub spec fn are_same_bricks(entries: [u8], bodies: [u8], others: [u8]) -> Bool {
  every n in 0..entries.size / entry_size {
    Stored.at(entries, bodies, n) == Stored.at(entries, others, n)
  }
}

// `checksum_of` is given the place of each entry that has a body, and that body.
inline fn set_checksums(entries: [u8], edit bodies: [u8], checksum_of: fn(Int, [u8]) -> u32) {
  claim are_same_bricks(entries, bodies, old bodies)

  var at: Size = 0
  for n in 0..entries.size / entry_size {
    invariant at == offset_at(entries, n)
      and at <= bodies.size
      and bodies[at..] == (old bodies)[at..]
    invariant every done in 0..n {
      Stored.at(entries, bodies, done) == Stored.at(entries, old bodies, done)
    }

    size = brick.size_in(entries.chunk(n, entry_size))
    prove size == brick.size_at(entries, n)
    spec before = bodies
    if size > 0 {
      checksum = checksum_of(n, bodies[at..at + size])
      brick.put_checksum(checksum, edit bodies[at..at + size])
    }

    proof brick.earlier_bodies_stay(entries, before, bodies, n)
    at += size
  }
}
