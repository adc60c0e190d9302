// Compresses a scan a slice at a time, on all cores.

part proofs/finishing, proofs/writing

import parallel
import ./bands { Band, Layer }
import ./brick { Stored, StoredScan, brick_side, entry_size, offset_at }
import ./format
import ./grid { Quantizer }
import ./materials { BadSettings, Settings }
import ./packing { Packed }
import ./plans { Plan }
import ./space { Picture, Shape, Volume, part_of }
import ./stamps

pub data WrongCount { expected: Size, given: Int }
pub type BadSize = too_large | wrong_count(WrongCount)

BadSize is Shown {
  fn text(self) -> Text {
    match self {
      :too_large => "a scan can't have more than 2^56 voxels"
      :wrong_count(count) => "the scan has {count.expected} voxels, but {count.given} were given"
    }
  }
}

// Whether a file has a scan's shape and settings, and keeps each of its voxels.
pub spec fn is_compressed(file: [u8], shape: Shape, voxels: [u16], settings: Settings) -> Bool {
  opaque
  voxels.size == shape.volume()
    and settings.fine_tolerance <= settings.coarse_tolerance
    and format.has_uncut_header(file, shape, settings)
    and every quantizer: Quantizer {
      if quantizer.is_for(settings) {
        format.scan_in(file, shape, quantizer).keeps(Volume.of(shape, voxels), settings.margin)
      }
    }
}

pub fn compress(shape: Shape, voxels: [u16], settings: Settings) -> List<u8> {
  claim succeeds == (settings.are_valid() and voxels.size == shape.volume())
  claim if succeeds { is_compressed(result, shape, voxels, settings) }

  var writer = Writer(shape, settings)
  if voxels.size != writer.voxel_count { fail writer.wrong_count(voxels.size) }
  var output = format.uncut_header(shape, settings)
  spec header = output
  writer.add_slices(voxels, edit output)
  spec finished = writer
  trailer = writer.into_trailer()
  proof file_is_compressed(finished, header, trailer)
  output.append(trailer)
  output
}

pub type Writer {
  pub readonly shape: Shape,
  pub readonly voxel_count: Size,
  pub readonly settings: Settings,
  quantizer: Quantizer,

  // What the trailer needs.
  layer_stamps: List<u32> = [],
  entries: List<u8> = [],
  counts: List<Int>,

  // How many slices have been added, and the first slice of the next layer.
  added: Size = 0,
  next_z: Size = 0,

  // The latest slices, where slice z is in place `z % depth`. Each has a part for each band.
  pub readonly stored: List<List<u16>> = [],
  bands: List<Band> = [],

  // For proofs: the voxels that have been added, the same as slices, and the bodies so far.
  pub readonly taken: ProofOnly<List<u16>> = proof_only([]),
  seen: ProofOnly<List<List<u16>>> = proof_only([]),
  pub readonly written: ProofOnly<List<u8>> = proof_only([]),
}

pub fn Writer.new(shape: Shape, settings: Settings) -> Writer fails BadSettings | BadSize {
  claim succeeds == (settings.are_valid() and shape.volume() <= 1 << 56)
  claim if succeeds {
    result.is_in_step()
      and result.shape == shape
      and result.settings == settings
      and result.voxel_count == shape.volume()
  }

  claim if succeeds { result.taken.is_empty() and result.written.is_empty() }

  settings.check()
  voxel_count = shape.voxel_count() else fail BadSize.too_large
  counts = List.filled(settings.thresholds.size + 1, 0)
  Writer { shape, voxel_count, settings, quantizer: Quantizer(settings), counts }
}

pub fn Writer.wrong_count(self, given: Int) -> BadSize {
  :wrong_count(WrongCount { expected: @voxel_count, given })
}

// A layer has to wait for the slices within its margin, as they may hold a boundary.
fn Writer.depth(self) -> Size { brick_side + Int(@settings.margin) }

// A band is tall enough to be worth handing to a core. A line of under 128 voxels takes as long as
// one of 128.
fn Writer.band_height(self) -> Size {
  claim result == height_of_bands(@shape)

  min(max(32, 16_384 / max(@shape.x, 128)), @shape.y).round_up(brick_side)
}

// The size of a band's part of a stored slice.
fn Writer.part_size(self) -> Size {
  claim result == size_of_parts(@shape)

  bands.stored_size(@band_height() / brick_side * @shape.x.ceil_div(brick_side))
}

// Takes some whole slices, and appends the bodies of any layers that were waiting for them.
pub fn Writer.add_slices(edit self, voxels: [u16], edit output: List<u8>) {
  spec was = old self
  proved require @is_in_step()
    and voxels.size % (@shape.x * @shape.y) == 0
    and @taken.size + voxels.size <= @shape.volume()
  claim @is_in_step() and @is_like(was) and @taken == was.taken + voxels
  claim was.written.is_prefix_of(@written) and output == old output + @written[was.written.size..]

  area = @shape.x * @shape.y
  for n in 0..voxels.size / area {
    invariant @is_in_step()
      and @is_like(was)
      and n * area <= voxels.size
      and @taken == was.taken + voxels[..n * area]

    slice = voxels.chunk(n, area)
    spec before = self
    @add_slice(slice, edit output)
    proof stays_in_step(self, before, slice)
  }
}

fn Writer.add_slice(edit self, slice: [u16], edit output: List<u8>) {
  spec was = old self
  proved require @is_sound() and @seen.size < @shape.z
  claim @is_sound()
    and @is_like(was)
    and @seen == was.seen + [slice]
    and @taken == was.taken + slice
  claim was.written.is_prefix_of(@written) and output == old output + @written[was.written.size..]

  @taken = proof_only(@taken + slice)
  if @added == 0 { @bands = new_bands(@shape, @band_height(), @settings.margin) }
  @take_in(slice)
  while @next_z < @added and @added >= min(@next_z + @depth(), @shape.z) {
    invariant @is_up_to_date() and @is_like(was) and @seen == was.seen + [slice]
    invariant was.written.is_prefix_of(@written)
      and output == old output + @written[was.written.size..]

    @add_layer(edit output)
  }
}

fn new_bands(shape: Shape, height: Size, margin: u16) -> List<Band> {
  proved require height == height_of_bands(shape)
  claim are_bands(result, shape, margin)

  List.filled_by(shape.y.ceil_div(height), n => {
    Band(shape, n * height, min((n + 1) * height, shape.y), margin)
  })
}

// Stores a slice, and has each band note its extremes.
fn Writer.take_in(edit self, slice: [u16]) {
  spec was = old self
  proved require @is_up_to_date() and @added < min(@next_z + 8 + @settings.margin, @shape.z)
  claim @is_up_to_date()
    and @is_like(was)
    and @seen == was.seen + [slice]
    and @written == was.written

  (z, depth, part_size) = (@added, @depth(), @part_size())
  if z < depth { @stored.push(List.filled(@bands.size * part_size, u16(0))) }
  add_to_bands(
    slice,
    z,
    part_size,
    edit @bands,
    edit @stored[z % depth],
    proof_only(@volume()),
    proof_only(@next_z),
  )
  @added += 1
  @seen = proof_only(@seen + [slice])
  proof slice_is_taken_in(self, was, slice)
}

inline fn add_to_bands(
  slice: [u16],
  z: Size,
  part_size: Size,
  edit all_bands: [Band],
  edit stored: [u16],
  volume: ProofOnly<Volume>,
  next_z: ProofOnly<Int>,
) {
  spec was = old all_bands
  spec picture = Picture { shape: volume.shape, voxels: slice }
  spec grown = Volume { ..volume, slices: volume.slices + [slice] }
  proved require z == volume.slices.size and every band in all_bands {
    band.shape == volume.shape and band.remembers(volume, next_z)
  }

  claim every n, band in all_bands {
    band.is_like(was[n])
      and band.remembers(grown, next_z)
      and has_part(stored, n, part_size, picture, was[n])
  }

  parallel.each_index(all_bands.size, n => {
    invariant every done in 0..n {
      all_bands[done].is_like(was[done])
        and all_bands[done].remembers(grown, next_z)
        and has_part(stored, done, part_size, picture, was[done])
    }

    add_to_band(slice, z, edit all_bands[n], edit stored.chunk(n, part_size), volume, next_z)
  })
}

inline fn add_to_band(
  slice: [u16],
  z: Size,
  edit band: Band,
  edit stored: [u16],
  volume: ProofOnly<Volume>,
  next_z: ProofOnly<Int>,
) {
  claim band.is_like(old band)
    and bands.is_stored(
      stored,
      Picture { shape: band.shape, voxels: slice },
      band.from_y,
      band.to_y,
    )
  claim if z == volume.slices.size and (old band).remembers(volume, next_z) {
    band.remembers(Volume { ..volume, slices: volume.slices + [slice] }, next_z)
  }

  band.add_slice(slice, z, edit stored)
  proof {
    if z == volume.slices.size and (old band).remembers(volume, next_z) {
      bands.one_more_slice(band, old band, volume, slice, next_z)
    }
  }
}

// Writes the next layer of bricks.
fn Writer.add_layer(edit self, edit output: List<u8>) {
  spec was = old self
  proved require @is_up_to_date()
    and @next_z < @added
    and @added == min(@next_z + 8 + @settings.margin, @shape.z)
  claim @is_up_to_date() and @is_like(was) and @seen == was.seen
  claim was.written.is_prefix_of(@written) and output == old output + @written[was.written.size..]

  (z, start) = (@next_z, output.size)
  volume: ProofOnly<Volume> = proof_only(@volume())
  layers =
    List.filled_by(@bands.size, n => layer_of(@stored, n, z, @depth(), @part_size(), @shape.z))
  prove every n, band in @bands { band.is_layer(layers[n], volume) } by {
    layer_is_stored(self, n, layers[n])
  }

  all_bands = @bands[..]
  planned =
    parallel.filled_by(layers.size, n => plans.plan(all_bands[n], layers[n], @quantizer, volume))
  spec work = Work {
    bands: @bands,
    layers,
    planned,
    volume,
    margin: @settings.margin,
    quantizer: @quantizer,
    z,
  }

  (packed, stamp) = pack_bands(@bands, layers, planned, @quantizer, edit output, proof_only(work))
  for band in packed {
    for material, count in band.counts { @counts[material] += count }
  }

  @layer_stamps.push(stamp)
  add_entries(planned, edit @entries)
  @written = proof_only(@written + output[start..])
  proof layer_is_written(work, was.entries, was.written, output[start..], @bands.size)
  forget_layer(z, edit @bands, volume)
  @next_z += brick_side
  proof next_layer_is_due(self, was)
}

// Returns a band's part of each slice in the layer at `z`. Past the end of the scan, the last
// repeats.
inline fn layer_of(
  stored: [List<u16>],
  band: Size,
  z: Size,
  depth: Size,
  part_size: Size,
  end_z: Size,
) -> Layer {
  claim result.z == z and depth > 0 and every n, slice in result.slices {
    z + n >= end_z or slice == part_of(stored.get((z + n) % depth) else [], band, part_size)
  }

  Layer.of(z, n => stored[min(z + n, end_z - 1) % depth].chunk(band, part_size))
}

// Appends the bodies of each band in turn, and returns each band's counts and the layer's stamp.
inline fn pack_bands(
  all_bands: [Band],
  layers: [Layer],
  planned: [Plan],
  quantizer: Quantizer,
  edit output: List<u8>,
  work: ProofOnly<Work>,
) -> (List<Packed>, u32) {
  spec start = old output.size
  proved require work.is_planned()
    and work.bands == all_bands
    and work.layers == layers
    and work.planned == planned
    and work.quantizer == quantizer
  claim output.size == start + work.offset(planned.size) and output[..start] == old output
  claim every n in 0..planned.size { work.is_packed(n, output[start..]) }

  var bounds: List<Int> = [output.size], end = output.size
  for n, plan in planned {
    invariant end == start + work.offset(n)
      and bounds.size == n + 1
      and every i, bound in bounds { bound == start + work.offset(i) }

    end += plan.size
    bounds.push(end)
  }

  output.grow_to(end, 0)
  proof parts_are_in_order(work)

  // allow(slow-guard): the check takes one step for each band.
  packed = parallel.map_parts(edit output, bounds, (n, edit bodies) => {
    invariant output.size == end and output[..start] == old output
    invariant every done in 0..n { work.has_band(done, output[bounds[done]..bounds[done + 1]]) }

    pack_band(all_bands[n], layers[n], planned[n], quantizer, edit bodies, work, n)
  })

  stamp = stamps.of_layer(packed.map(band => band.digests[..]))
  spec sealed = output

  // allow(slow-guard): the check takes one step for each band.
  parallel.parts(edit output, bounds, (n, edit bodies) => {
    invariant output.size == end and output[..start] == old output

    // The later bands are still as they were packed, and the stamped ones have kept their bricks.
    invariant output[bounds[n]..] == sealed[bounds[n]..]
    invariant every done in 0..n { work.has_band(done, output[bounds[done]..bounds[done + 1]]) }

    stamp_band(stamp, planned[n], edit bodies, work, n)
  })

  (packed, stamp)
}

inline fn pack_band(
  band: Band,
  layer: Layer,
  plan: Plan,
  quantizer: Quantizer,
  edit bodies: [u8],
  work: ProofOnly<Work>,
  n: Size,
) -> Packed {
  proved require work.is_planned()
    and n < work.bands.size
    and bodies.size == plan.size
    and work.quantizer == quantizer
  proved require work.bands[n] == band and work.layers[n] == layer and work.planned[n] == plan
  claim work.has_band(n, bodies)
  claim packing.are_counts(result.counts, band.bricks(), band, layer, quantizer.thresholds)

  packed = packing.pack(band, layer, plan, quantizer, edit bodies)
  proof packed_band_is_kept(work, n, bodies)
  packed
}

inline fn stamp_band(stamp: u32, plan: Plan, edit bodies: [u8], work: ProofOnly<Work>, n: Size) {
  proved require work.planned.get(n) == plan and work.has_band(n, bodies)
  claim work.has_band(n, bodies)

  stamps.apply(stamp, plan.entries, edit bodies)
}

inline fn add_entries(planned: [Plan], edit entries: List<u8>) {
  claim entries == old entries + entries_of(planned, planned.size)

  for plan in planned { entries.extend(plan.entries) }
}

inline fn forget_layer(z: Size, edit all_bands: [Band], volume: ProofOnly<Volume>) {
  spec was = old all_bands
  claim every n, band in all_bands { has_moved_on(band, was[n], volume, z) }

  parallel.each_index(all_bands.size, n => all_bands[n].forget_layer(z, volume))
}

pub fn Writer.into_trailer(take self) -> List<u8> {
  claim @has_trailer(result)

  format.trailer(format.uncut_header(@shape, @settings), @layer_stamps, @entries, @counts)
}
