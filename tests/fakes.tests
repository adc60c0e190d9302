// Helpers that stand in for a caller's `fetch` and `write`.

import fossil { BadWindow, Damaged, OutsideScan, Point, Scan, Shape, TooManyThresholds }
import ./plain { Body }

pub fn fetch_from(file: [u8], at: Size, size: Size) -> List<u8>? { copy file[at..at + size] }

pub data Offline { call: Int }
pub data Fetch { at: Size, size: Size }

// Records what's fetched from a file. It fails in the call `bad_fetch`, counting from 1.
pub data Storage { file: [u8], bad_fetch: Int? = none, fetches: List<Fetch> = [] }

pub fn Storage.fetch(edit self, at: Size, size: Size) -> List<u8>? {
  @fetches.push(Fetch { at, size })
  if @fetches.size == @bad_fetch { fail Offline { call: @fetches.size } }
  fetch_from(@file, at, size)
}

pub fn Storage.fetched_size(self) -> Int { @fetches.sum(fetch => fetch.size) }

// Checks that each byte of these bodies was fetched once, and that no other byte was.
pub fn Storage.expect_fetched_once_each(self, bodies: [Body]) {
  var expected = List.filled(@file.size, u8(0)), fetched = List.filled(@file.size, u8(0))
  for body in bodies { expected[body.start..body.end].fill(1) }
  for fetch in @fetches {
    for at in fetch.at..fetch.at + fetch.size { fetched[at] += 1 }
  }

  expect fetched == expected
}

// Repeats the read that it has recorded, and fails each fetch in turn. The read has to give that
// failure, and fetch nothing more.
pub fn Storage.expect_each_failure_is_passed_on<T>(
  self,
  read: fn(edit Storage) -> T fails BadWindow | Damaged | Offline | OutsideScan | TooManyThresholds,
) {
  for call in 1..=@fetches.size {
    var storage = Storage { file: @file, bad_fetch: call }
    expect read(edit storage) fails Offline { call }
    expect storage.fetches.size == call
  }
}

pub data DiskFull { call: Int }

// Records what's written. It fails in the call `bad_write`, counting from 1.
pub data Output { bad_write: Int? = none, piece_sizes: List<Int> = [], bytes: List<u8> = [] }

fn Output.write(edit self, piece: [u8]) {
  @piece_sizes.push(piece.size)
  @bytes.extend(piece)
  if @piece_sizes.size == @bad_write {
    // There was room for all but one byte.
    _ = @bytes.pop()
    fail DiskFull { call: @piece_sizes.size }
  }
}

pub fn Storage.cut(edit self, corner: Point, shape: Shape, edit output: Output) {
  index = Scan.open(@file).index
  index.cut(corner, shape, (at, size) => @fetch(at, size), piece => output.write(piece))
}

// Cuts in memory and through a fetch, which have to give the same bytes.
pub fn cut_both_ways(source: [u8], corner: Point, shape: Shape) -> List<u8> {
  var storage = Storage { file: source }, output = Output {}
  storage.cut(corner, shape, edit output)
  expect output.bytes == Scan.open(source).cut(corner, shape)
  output.bytes
}
