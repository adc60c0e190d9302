// Finds the bodies of a stack's bricks, fetches them and checks them.

part of index

// Some bytes of the file.
data Range { at: Size, size: Size }

// A row of bricks, along x or y.
type Strip {
  // The number of its first brick, and what's added to get the next.
  first: Size,
  number_step: Size,
  entries: List<u8>,

  // The stamp of the layer that it's in.
  stamp: u32,

  // Where its bodies are. Those that are next to each other in the file share a range.
  ranges: List<Range>,
}

// Returns the strips of each of a stack's sheets in turn.
fn Index.strips(self, stack: Stack) -> List<Strip> {
  proved require stack.is_inside(@padded)
  claim never panics
  claim @are_strips(result, stack)

  prove stack.slices.brick_count() * stack.rows.brick_count() <= @padded.bricks() by {
    strips_are_few(@padded, stack)
  }

  parallel.filled_by(stack.slices.brick_count() * stack.rows.brick_count(), n => @strip(stack, n))
}

inline fn Index.strip(self, stack: Stack, n: Size) -> Strip {
  proved require stack.is_inside(@padded)
    and n < stack.slices.brick_count() * stack.rows.brick_count()
  claim never panics
  claim @is_nth_strip(result, stack, n)

  proof space.bricks_are_few(@padded)
  proof strip_is_inside(@padded, stack, n)
  in_row = @padded.x.ceil_div(brick_side)
  in_layer = in_row * @padded.y.ceil_div(brick_side)
  (column_step, row_step, sheet_step) = match stack.axis {
    :x => (in_row, in_layer, 1)
    :y => (1, in_layer, in_row)
    :z => (1, in_row, in_layer)
  }

  (count, in_sheet) = (stack.columns.brick_count(), stack.rows.brick_count())
  (column, row) = (stack.columns.first_brick(), stack.rows.first_brick() + n % in_sheet)
  sheet = stack.slices.first_brick() + n / in_sheet
  prove column * column_step + row * row_step + sheet * sheet_step
    == first_number(@padded, stack, n)
  prove column * column_step >= 0 and row * row_step >= 0 and sheet * sheet_step >= 0
  prove column_step == number_step(@padded, stack) and (count - 1) * column_step >= 0
  first = column * column_step + row * row_step + sheet * sheet_step
  stamp = @layer_stamps[if stack.axis == :z { sheet } else { row }]
  if column_step == 1 {
    @solid_strip(first, count, stamp)
  } else {
    @spread_strip(first, column_step, count, stamp)
  }
}

simd fn Index.solid_strip(self, first: Size, count: Size, stamp: u32) -> Strip {
  proved require first + count <= @padded.bricks()
  claim never panics
  claim @is_strip(result, first, 1, count)

  proof solid_bodies_touch(self, first, count)
  at = @offsets.of_body(first, @entries)
  size = @offsets.of_body(first + count, @entries) - at
  entries = @entries[first * entry_size..(first + count) * entry_size]
  ranges: List<Range> = if size > 0 { [Range { at, size }] } else { [] }
  Strip { first, number_step: 1, entries, stamp, ranges }
}

// The entries of a strip along y are far apart, so each would miss the cache. An entry takes little
// work, so it's asked for this many bricks early, to arrive in time.
const entries_ahead = 12

simd fn Index.spread_strip(self, first: Size, number_step: Size, count: Size, stamp: u32) -> Strip {
  proved require count >= 1
    and 1 <= number_step
    and first + (count - 1) * number_step < @padded.bricks()
  claim never panics
  claim @is_strip(result, first, number_step, count)

  var entries = List.filled(count * entry_size, u8(0)), ranges = List<Range>()
  ranges.reserve(count)
  for n in 0..count {
    invariant entries.size == count * entry_size and @are_entries(entries, first, number_step, n)

    prove 0 <= n * number_step <= (count - 1) * number_step
    number = first + n * number_step
    @offsets.prefetch(number + entries_ahead * number_step, @entries)
    entry = @entries.chunk(number, entry_size)
    entries.chunk(n, entry_size).copy_from(entry)
    size = brick.size_in(entry)
    prove size == size_at(@entries, number)
    proof offsets_rise(@entries, number + 1, @padded.bricks())
    if size > 0 {
      add_range(
        edit ranges,
        Range { at: @offsets.of_body(number, @entries), size },
        proof_only(@end()),
      )
    }
  }

  Strip { first, number_step, entries, stamp, ranges }
}

inline fn add_range(edit ranges: List<Range>, range: Range, end: ProofOnly<Int>) {
  proved require are_before(ranges, end) and range.at + range.size <= end and end <= 1 << 56
  claim never panics
  claim addresses(ranges) == addresses(old ranges) + range_list(range.at, range.at + range.size)
  claim are_before(ranges, end)

  if edit ranges.last() is some(last) and last.at + last.size == range.at {
    last.size += range.size
  } else {
    ranges.push(range)
  }
}

// The total size of its bodies.
spec fn Strip.size(self) -> Int { offset_at(@entries, @entries.size / entry_size) }

// Whether its entries are valid, its bricks have numbers, and its ranges are as large as their
// bodies.
spec fn Strip.is_sound(self, end: Int) -> Bool {
  count = @entries.size / entry_size
  @entries.size % entry_size == 0
    and brick.are_valid_entries(@entries)
    and @first + (count - 1) * @number_step < 1 << 56
    and addresses(@ranges).size == @size()
    and @size() <= end
    and are_before(@ranges, end)
    and end <= 1 << 56
}

fn Strip.room_for_bodies(self) -> List<u8> {
  proved require addresses(@ranges).size <= 1 << 56
  claim never panics
  claim result.is_empty()

  var bodies = List<u8>(), size = 0
  for n, range in @ranges {
    invariant size == addresses(@ranges[..n]).size

    size += range.size
  }

  bodies.reserve_exact(size)
  bodies
}

// The processor can't guess where the next range is, and copying one is much quicker than waiting
// for it. So this many are kept on their way.
const ranges_ahead = 8

// Copies its bodies together, unless they're in just one range.
fn Strip.gather(self, file: [u8]) -> List<u8> {
  proved require @is_sound(file.size)
  claim never panics
  claim @ranges.size == 1 or is_copied(result, addresses(@ranges), file)

  if @ranges.size < 2 { return [] }
  var bodies = @room_for_bodies()
  for n, range in @ranges {
    invariant is_copied(bodies, addresses(@ranges[..n]), file)

    if @ranges.get(n + ranges_ahead) is some(later) {
      // A range may start partway through a line, and so end in one more.
      end = later.at + later.size + cache.line_size - 1
      for at in later.at..end by cache.line_size { file.prefetch(at) }
    }

    proof one_more_range(@ranges, n)
    bodies.extend(file[range.at..range.at + range.size])
  }

  bodies
}

// Its bodies are read where they are if they're in one range, and otherwise from their copy.
inline fn Strip.bricks_in(self, file: [u8], gathered: [u8]) -> Bricks {
  proved require @is_sound(file.size)
    and (@ranges.size == 1 or is_copied(gathered, addresses(@ranges), file))
  claim never panics
  claim result.entries == @entries and @size() <= result.bodies.size
  claim is_copied(result.bodies[..@size()], addresses(@ranges), file)

  [range] = @ranges else return Bricks { entries: @entries, bodies: gathered }
  proof one_more_range(@ranges, 0)
  Bricks { entries: @entries, bodies: file[range.at..] }
}

// A stack's strips in a file that's all in memory, and what `Strip.gather` copied for each.
type Gathered { strips: List<Strip>, copies: List<List<u8>> }

spec fn Gathered.is_for(self, index: Index, stack: Stack, file: [u8]) -> Bool {
  index.are_strips(@strips, stack) and @copies.size == @strips.size and every n, strip in @strips {
    strip.is_sound(file.size)
      and (strip.ranges.size == 1 or is_copied(@copies[n], addresses(strip.ranges), file))
  }
}

fn Index.gather_strips(self, stack: Stack, file: [u8]) -> Gathered {
  proved require @end() <= file.size and stack.is_inside(@padded)
  claim never panics
  claim result.is_for(self, stack, file)

  strips = @strips(stack)
  proof strips_are_sound(self, strips, stack)
  prove every strip in strips { strip.is_sound(file.size) }

  // Only a slice across x has bodies that are apart, and so any copying to share among the cores.
  copies = if stack.axis == :x {
    // With `parallel.map` here, the release of a program that imports the package can't be proved.
    parallel.filled_by(strips.size, n => strips[n].gather(file))
  } else {
    List.filled_by(strips.size, n => strips[n].gather(file))
  }

  Gathered { strips, copies }
}

// Returns the bricks of each strip, or fails with the first that's damaged.
fn Index.checked_bricks(
  self,
  gathered: Gathered,
  file: [u8],
  stack: ProofOnly<Stack>,
) -> List<Bricks> fails Damaged {
  proved require @end() <= file.size and gathered.is_for(self, stack, file)
  claim never panics
  claim if succeeds {
    stack.has_strips(result, gathered.strips.size)
      and every n, strip in gathered.strips { has_bricks(result[n], strip, scan_in(self, file)) }
  }

  strips = gathered.strips[..]
  proof strips_are_sound(self, strips, stack)
  bricks = List.filled_by(strips.size, n => strips[n].bricks_in(file, gathered.copies[n]))
  @check(strips, bricks)
  prove every n, strip in strips { has_bricks(bricks[n], strip, scan_in(self, file)) } by {
    copied_bodies_agree(self, strip, stack, n, bricks[n], file)
  }

  bricks
}

// Some strips, whose bodies are intact. Each strip's bodies are together, in one of the pieces.
type Fetched { strips: List<Strip>, pieces: List<List<u8>> = [], places: List<Place> = [] }

data Place { piece: Size, at: Size }

// Whether a strip's bodies fit in its place.
spec fn Fetched.has_room(self, n: Int) -> Bool {
  0 <= n < @strips.size
    and @places.get(n) is some(place)
    and @pieces.get(place.piece) is some(piece)
    and place.at + @strips[n].size() <= piece.size
}

spec fn Fetched.bricks_of(self, n: Int) -> Bricks {
  require @has_room(n)

  Bricks { entries: @strips[n].entries, bodies: @pieces[@places[n].piece][@places[n].at..] }
}

// Whether it has some intact strips, each of which is as long as a stack's.
spec fn Fetched.is_for(self, stack: Stack) -> Bool {
  @strips.size == stack.slices.brick_count() * stack.rows.brick_count()
    and every n, strip in @strips {
      @has_room(n)
        and strip.entries.size == stack.columns.brick_count() * entry_size
        and brick.are_valid(strip.entries, @bricks_of(n).bodies)
    }
}

fn Fetched.bricks(self) -> List<Bricks> {
  proved require every n in 0..@strips.size { @has_room(n) }
  claim never panics
  claim result.size == @strips.size and every n, bricks in result {
    bricks.entries == @strips[n].entries and bricks.bodies == @bricks_of(n).bodies
  }

  List.filled_by(@strips.size, n => {
    Bricks { entries: @strips[n].entries, bodies: @pieces[@places[n].piece][@places[n].at..] }
  })
}

// `fetch` may wait, so it can't be called on other cores, or while they decode.
fn Index.fetch_strips<E>(self, stack: Stack, fetch: fn(Size, Size) -> List<u8>? fails E) -> Fetched
    fails Damaged | E {
  proved require stack.is_inside(@padded)
  claim if succeeds { result.is_for(stack) }

  // Strips that are next to each other in the file form a run, which is fetched as one piece.
  strips = @strips(stack)
  proof strips_are_sound(self, strips, stack)
  var pieces = List<List<u8>>(), places = List<Place>(), run = Range { at: 0, size: 0 }
  for n, strip in strips {
    invariant places.size == n and run.at + run.size <= @end()
    invariant every done, place in places {
      room = if place.piece < pieces.size { pieces[place.piece].size } else { run.size }
      place.piece <= pieces.size and place.at + strips[done].size() <= room
    }

    prove strip.is_sound(@end())
    joins_run = strip.ranges.size < 2 and strip.ranges.all(range => range.at == run.at + run.size)
    if run.size > 0 and not joins_run {
      pieces.push(fetch_exactly(run.at, run.size, fetch))
      run.size = 0
    }

    places.push(Place { piece: pieces.size, at: run.size })
    if strip.ranges is [range] {
      run = Range { at: range.at - run.size, size: run.size + range.size }
    } else if strip.ranges.size > 1 {
      pieces.push(strip.fetch_bodies(fetch))
    }
  }

  pieces.push(if run.size > 0 { fetch_exactly(run.at, run.size, fetch) } else { [] })
  fetched = Fetched { strips, pieces, places }
  @check(fetched.strips, fetched.bricks())
  fetched
}

inline fn Strip.fetch_bodies<E>(self, fetch: fn(Size, Size) -> List<u8>? fails E) -> List<u8>
    fails Damaged | E {
  proved require addresses(@ranges).size <= 1 << 56
  claim if succeeds { result.size == addresses(@ranges).size }

  var bodies = @room_for_bodies()
  for range in @ranges { bodies.extend(fetch_exactly(range.at, range.size, fetch)) }

  bodies
}

// Fails with the first brick that's damaged.
fn Index.check(self, strips: [Strip], bricks: [Bricks]) fails Damaged {
  proved require bricks.size == strips.size and every n, strip in strips {
    strip.is_sound(@end()) and strip.size() <= bricks[n].bodies.size
  }

  claim never panics
  claim if succeeds {
    every n, strip in strips { brick.are_valid(strip.entries, bricks[n].bodies) }
  }

  found = parallel.filled_by(strips.size, n => strips[n].find_damage(bricks[n].bodies))
  for damaged in found {
    if damaged is some(number) { fail Damaged.bad_brick(@lowest_voxel(number)) }
  }
}

// Returns a brick's lowest voxel that's inside the scan.
fn Index.lowest_voxel(self, number: Size) -> Point {
  corner = brick.corner_of(number, @padded)
  Point {
    x: max(corner.x - @padding.x, 0),
    y: max(corner.y - @padding.y, 0),
    z: max(corner.z - @padding.z, 0),
  }
}

// Checking is the first to read a body, and has little other work to do while it waits. So it asks
// for one more cache line than decoding does.
const lines_for_each_check = 5

// Returns the number of its first damaged brick.
simd fn Strip.find_damage(self, bodies: [u8]) -> Size? {
  spec count = @entries.size / entry_size
  proved require @entries.size % entry_size == 0
    and brick.are_valid_entries(@entries)
    and @size() <= bodies.size
  proved require @first + (count - 1) * @number_step < 1 << 56
  claim never panics
  claim if result is none { brick.are_valid(@entries, bodies) }

  var rest = bodies
  for n in 0..@entries.size / entry_size {
    invariant offset_at(@entries, n) <= bodies.size and rest == bodies[offset_at(@entries, n)..]
    invariant every done in 0..n { Stored.at(@entries, bodies, done).is_valid() }

    entry = @entries.chunk(n, entry_size)
    size = brick.size_in(entry)
    prove tag_at(entry, 0) == tag_at(@entries, n)
      and value_at(entry, 0) == value_at(@entries, n)
      and size == size_at(@entries, n)
    cache.prefetch_later_bodies(rest, lines_for_each_check)
    number = @first + n * @number_step
    if not brick.is_intact(entry, rest[..size], number, @stamp) { return number }
    rest = rest[size..]
  }

  none
}
