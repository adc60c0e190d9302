// Opens sound, damaged and forged files, which reads just the header and the trailer.

import fossil { Index, Scan, Settings, Shape }
import ./fakes { Offline, fetch_from }
import ./faults { forged }
import ./model

const settings = Settings { thresholds: [1100, 1300], fine_tolerance: 2, coarse_tolerance: 50 }

// It has two bricks, so its header has 34 bytes and its trailer has 38.
fn sample() -> List<u8> {
  ramp = model.volume_of(Shape { x: 10, y: 2, z: 3 }, p => 1000 + 40 * p.x)
  fossil.compress(ramp.shape, ramp.voxels, settings)
}

test "a scan says what it holds" {
  file = sample()
  scan = Scan.open(file)
  expect scan.index.shape == Shape { x: 10, y: 2, z: 3 }
  expect scan.index.settings == settings
  expect scan.index.counts == [18, 30, 12]
}

test "opening a scan reads no brick" {
  file = sample()
  _ = Index.read(file.size, (at, size) => {
    expect at + size <= 34 or at >= file.size - 38
    fetch_from(file, at, size)
  })
}

test "other files are told apart from damaged ones" {
  expect Scan.open("") fails :not_a_scan
  expect Scan.open("II*\0 is how a TIFF file starts, and it goes on") fails :not_a_scan
  expect Scan.open(forged(sample(), 6, [6])) fails :unknown_version(6)
}

test "a scan that's cut short or added to is refused" {
  file = sample()
  for size in 0..file.size { expect Scan.open(file[..size]) fails _ }
  expect Scan.open(file + [0]) fails :bad_trailer
}

test "impossible contents are refused, even with the right checksum" {
  file = sample()
  expect Scan.open(forged(file, 0, "F")) succeeds
  expect Scan.open(forged(file, 8, [0])) fails :bad_header  // A side of 0
  expect Scan.open(forged(file, 8, [0xff; 12])) fails :bad_header  // Too many voxels to count
  expect Scan.open(forged(file, 8, [0xff; 4])) fails :truncated  // An index larger than the file
  expect Scan.open(forged(file, 24, [0])) fails :bad_header  // No margin
  expect Scan.open(forged(file, 26, [0xff; 4])) fails :bad_header  // Too many thresholds
  expect Scan.open(forged(file, 30, [0xff; 2])) fails :bad_header  // Thresholds out of order
  expect Scan.open(forged(file, -34, [17])) fails :bad_trailer  // Codes that are too wide
  expect Scan.open(forged(file, -34, [0])) fails :bad_trailer  // A body that no brick owns
  expect Scan.open(forged(file, -34, [16])) fails :bad_trailer  // A body that overlaps the trailer
  expect Scan.open(forged(file, -28, [19])) fails :bad_trailer  // Counts that don't add up
  expect Scan.open(forged(file, -28, [0xff; 8])) fails :bad_trailer
}

test "a fetch that fails or falls short is reported" {
  file = sample()
  expect Index.read(file.size, (_, _) => fail Offline { call: 1 }) fails Offline { call: 1 }
  expect Index.read(file.size, (_, _) => none) fails :truncated
  expect Index.read(file.size, (at, size) => copy file[at..at + size - 1]) fails :truncated
}

test "a file that's cut short is never asked for more than it has" {
  file = sample()
  for file_size in 0..file.size {
    expect Index.read(file_size, (at, size) => copy file[..file_size][at..at + size]) fails _
  }
}

test "no forged byte in the header or the trailer causes a panic" {
  for at in -38..34 {
    for byte in [u8(0), 1, 7, 16, 32, 128, 255] {
      file = forged(sample(), at, [byte])
      scan = Scan.open(file) catch _ { continue }
      voxels = scan.voxels() catch _ { continue }
      expect voxels.size == scan.index.counts.sum()
    }
  }
}
