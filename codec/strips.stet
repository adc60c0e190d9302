// Finds the bodies of a stack's bricks, fetches them and checks them.

part of index

// Some bytes of the file.
data Range { at: Size, size: Size }

// A row of bricks, along x or y.
type Strip {
  // The number of its first brick, and what's added to get the next.
  first: Size,
  number_step: Size,
  entries: List<u8>,

  // Where its bodies are. Those that are next to each other in the file share a range.
  ranges: List<Range>,
}

// Returns the strips of each of a stack's sheets in turn.
fn Index.strips(self, stack: Stack) -> List<Strip> {
  in_row = @shape.x.ceil_div(brick_side)
  in_layer = in_row * @shape.y.ceil_div(brick_side)
  (column_step, row_step, sheet_step) = match stack.axis {
    :x => (in_row, in_layer, 1)
    :y => (1, in_layer, in_row)
    :z => (1, in_row, in_layer)
  }

  (count, in_sheet) = (stack.columns.brick_count(), stack.rows.brick_count())
  parallel.filled_by(stack.slices.brick_count() * in_sheet, n => {
    first = stack.columns.first_brick() * column_step
      + (stack.rows.first_brick() + n % in_sheet) * row_step
      + (stack.slices.first_brick() + n / in_sheet) * sheet_step
    if column_step == 1 {
      @solid_strip(first, count)
    } else {
      @spread_strip(first, column_step, count)
    }
  })
}

simd fn Index.solid_strip(self, first: Size, count: Size) -> Strip {
  at = @offsets.of_body(first, @entries)
  size = @offsets.of_body(first + count, @entries) - at
  entries = @entries[first * entry_size..(first + count) * entry_size]
  Strip { first, number_step: 1, entries, ranges: if size > 0 { [Range { at, size }] } else { [] } }
}

simd fn Index.spread_strip(self, first: Size, number_step: Size, count: Size) -> Strip {
  var entries = List.filled(count * entry_size, u8(0)), ranges = List<Range>()
  ranges.reserve(count)
  for n in 0..count {
    number = first + n * number_step
    @offsets.prefetch(number + 12 * number_step, @entries)
    entry = @entries.chunk(number, entry_size)
    entries.chunk(n, entry_size).copy_from(entry)
    size = brick.size_in(entry)
    if size == 0 { continue }

    at = @offsets.of_body(number, @entries)
    if edit ranges.last() is some(last) and last.at + last.size == at {
      last.size += size
    } else {
      ranges.push(Range { at, size })
    }
  }

  Strip { first, number_step, entries, ranges }
}

fn Strip.room_for_bodies(self) -> List<u8> {
  var bodies = List<u8>()
  bodies.reserve_exact(@ranges.sum(range => range.size))
  bodies
}

// Copies its bodies together, unless they're in just one range.
fn Strip.gather(self, file: [u8]) -> List<u8> {
  if @ranges.size < 2 { return [] }
  var bodies = @room_for_bodies()
  for n, range in @ranges {
    if @ranges.get(n + 8) is some(later) {
      for at in later.at..later.at + later.size + 63 by 64 { file.prefetch(at) }
    }

    bodies.extend(file[range.at..range.at + range.size])
  }

  bodies
}

// Some strips, whose bodies are intact. Each strip's bodies are together, in one of the pieces.
type Fetched { strips: List<Strip>, pieces: List<List<u8>> = [], places: List<Place> = [] }

data Place { piece: Size, at: Size }

fn Fetched.bricks(self) -> List<Bricks> {
  List.filled_by(@strips.size, n => {
    Bricks { entries: @strips[n].entries, bodies: @pieces[@places[n].piece][@places[n].at..] }
  })
}

// `fetch` may wait, so it can't be called on other cores, or while they decode.
fn Index.fetch_strips<E>(self, stack: Stack, fetch: fn(Size, Size) -> List<u8>? fails E) -> Fetched
    fails Damaged | E {
  // Strips that are next to each other in the file form a run, which is fetched as one piece.
  strips = @strips(stack)
  var pieces = List<List<u8>>(), places = List<Place>(), run = Range { at: 0, size: 0 }
  for strip in strips {
    joins_run = strip.ranges.size < 2 and strip.ranges.all(range => range.at == run.at + run.size)
    if run.size > 0 and not joins_run {
      pieces.push(fetch_exactly(run.at, run.size, fetch))
      run.size = 0
    }

    places.push(Place { piece: pieces.size, at: run.size })
    if strip.ranges is [range] {
      run = Range { at: range.at - run.size, size: run.size + range.size }
    } else if strip.ranges.size > 1 {
      var piece = strip.room_for_bodies()
      for range in strip.ranges { piece.extend(fetch_exactly(range.at, range.size, fetch)) }
      pieces.push(piece)
    }
  }

  pieces.push(if run.size > 0 { fetch_exactly(run.at, run.size, fetch) } else { [] })
  fetched = Fetched { strips, pieces, places }
  @check(fetched.strips, fetched.bricks())
  fetched
}

// Fails with the first brick that's damaged.
fn Index.check(self, strips: [Strip], bricks: [Bricks]) fails Damaged {
  parallel.each_index(strips.size, n => {
    if strips[n].find_damage(bricks[n].bodies) is some(number) {
      fail Damaged.bad_brick(brick.corner_of(number, @shape))
    }
  })
}

// Returns the number of its first damaged brick.
simd fn Strip.find_damage(self, bodies: [u8]) -> Size? {
  var rest = bodies
  for n in 0..@entries.size / entry_size {
    entry = @entries.chunk(n, entry_size)
    size = brick.size_in(entry)
    for line in 0..5 { rest.prefetch(2048 + 64 * line) }
    number = @first + n * @number_step
    if not brick.is_intact(entry, rest[..size], number) { return number }
    rest = rest[size..]
  }

  none
}
