// Asks for memory before it's needed. The distances here and in the callers change only the speed,
// so time bench/load.stet before changing one.

// The processor loads this many bytes at a time.
pub const line_size = 64

// A noisy brick's body has a few hundred bytes, so this is several bricks ahead. That gives memory
// time to answer, and is near enough that the lines are still cached when their turn comes.
const bytes_ahead = 2048

// Call this once for each body, with the bytes from that body on. It keeps up so long as `lines`
// covers a typical body. Using the body's real size would cost a branch that's hard to predict.
pub inline fn prefetch_later_bodies(bodies: [u8], lines: Size = 4) {
  for line in 0..lines { bodies.prefetch(bytes_ahead + line_size * line) }
}
