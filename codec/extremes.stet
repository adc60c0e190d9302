// The lowest and highest densities that have been seen at each of many places.

import ./rows { Row, lanes, put_row, row_at }

// A lane that has seen nothing has a low that's above its high.
pub data Extremes { lows: Row, highs: Row }

pub inline fn Extremes.empty() -> Extremes { Extremes { lows: [65535; lanes], highs: [0; lanes] } }

pub inline fn Extremes.of(row: Row) -> Extremes { Extremes { lows: row, highs: row } }

// The extremes of one place.
pub spec data Bounds { low: Int, high: Int }

pub spec fn Bounds.has(self, density: Int) -> Bool { @low <= density <= @high }
pub spec fn Bounds.covers(self, other: Bounds) -> Bool { @low <= other.low and other.high <= @high }

pub spec fn Extremes.at(self, lane: Int) -> Bounds {
  Bounds { low: @lows.get(lane) else 65535, high: @highs.get(lane) else 0 }
}

pub spec fn Extremes.covers(self, other: Extremes) -> Bool {
  every k in 0..lanes { @lows[k] <= other.lows[k] and other.highs[k] <= @highs[k] }
}

pub spec fn Extremes.are_within(self, low: Int, high: Int) -> Bool {
  every k in 0..lanes { low <= @lows[k] and @highs[k] <= high }
}

pub inline fn Extremes.include(edit self, other: Extremes) {
  claim every k in 0..lanes {
    @lows[k] == min(old @lows[k], other.lows[k]) and @highs[k] == max(old @highs[k], other.highs[k])
  }

  for k in 0..lanes { @lows[k] = min(@lows[k], other.lows[k]) }
  for k in 0..lanes { @highs[k] = max(@highs[k], other.highs[k]) }
}

// Empties the lanes from `count` on.
pub inline fn Extremes.keep_first(edit self, count: Size) {
  claim every k in 0..min(count, lanes) { @lows[k] == old @lows[k] and @highs[k] == old @highs[k] }

  end = u16(min(count, lanes))
  for k in 0..lanes {
    @lows[k] = if u16(k) < end { @lows[k] } else { 65535 }
  }

  for k in 0..lanes {
    @highs[k] = if u16(k) < end { @highs[k] } else { 0 }
  }
}

// Joins each even lane with the next. The first half of the result is from `self`.
pub inline fn Extremes.by_pairs(self, next: Extremes) -> Extremes {
  claim every k in 0..lanes {
    result.at(k / 2).covers(@at(k)) and result.at(lanes / 2 + k / 2).covers(next.at(k))
  }

  var even = Extremes { lows: pick<0>(@lows, next.lows), highs: pick<0>(@highs, next.highs) }
  even.include(Extremes { lows: pick<1>(@lows, next.lows), highs: pick<1>(@highs, next.highs) })
  even
}

inline fn pick<start>(first: Row, second: Row) -> Row {
  claim every k in 0..lanes / 2 {
    result[k] == first[2 * k + start] and result[lanes / 2 + k] == second[2 * k + start]
  }

  var row: Row = [0; lanes]
  for k in 0..lanes {
    row[k] = if k < lanes / 2 { first[2 * k + start] } else { second[2 * k + start - lanes] }
  }

  row
}

// Returns the extremes of all the lanes together.
pub inline fn Extremes.overall(self) -> (u16, u16) {
  claim @are_within(result.0, result.1)

  var low = u16(65535), high = u16(0)
  for k in 0..lanes { low = min(low, @lows[k]) }
  for k in 0..lanes { high = max(high, @highs[k]) }
  (low, high)
}

pub type ExtremesList { lows: List<u16>, highs: List<u16> }

pub spec fn ExtremesList.bounds(self, place: Int) -> Bounds {
  opaque
  Bounds { low: @lows.get(place) else 65535, high: @highs.get(place) else 0 }
}

// Whether it has seen all that another has.
pub spec fn ExtremesList.covers(self, other: ExtremesList) -> Bool {
  every place in 0..1 << 64 { @bounds(place).covers(other.bounds(place)) }
}

pub fn ExtremesList.new(size: Size) -> ExtremesList {
  ExtremesList { lows: List.filled(size, u16(65535)), highs: List.filled(size, u16(0)) }
}

pub inline fn ExtremesList.at(self, place: Int) -> Extremes {
  claim 0 <= place < 1 << 56 and every k in 0..lanes { result.at(k) == @bounds(place + k) }

  Extremes { lows: row_at(@lows, place), highs: row_at(@highs, place) }
}

pub inline fn ExtremesList.put(edit self, place: Int, extremes: Extremes) {
  claim 0 <= place < 1 << 56
  claim every i in 0..1 << 64 {
    @bounds(i)
      == if place <= i < place + lanes { extremes.at(i - place) } else { (old self).bounds(i) }
  }

  put_row(extremes.lows, place, edit @lows)
  put_row(extremes.highs, place, edit @highs)
}

pub inline fn ExtremesList.include(edit self, place: Int, extremes: Extremes) {
  claim @covers(old self)
  claim 0 <= place < 1 << 56 and every k in 0..lanes { @bounds(place + k).covers(extremes.at(k)) }

  var joined = @at(place)
  joined.include(extremes)
  @put(place, joined)
}

pub inline fn ExtremesList.empty_out(edit self, from: Int, to: Int) {
  claim every i in 0..1 << 64 { from <= i < to or @bounds(i) == (old self).bounds(i) }

  @lows[from..to].fill(65535)
  @highs[from..to].fill(0)
}

pub inline fn ExtremesList.prefetch(self, place: Int) {
  @lows.prefetch(place)
  @highs.prefetch(place)
}
