// Compresses a scan a slice at a time, on all cores.

import parallel
import ./bands { Band, Layer }
import ./brick { brick_side }
import ./format
import ./grid { Quantizer }
import ./materials { BadSettings, Settings }
import ./packing
import ./plans { Plan }
import ./space { Shape, Volume }

pub data WrongCount { expected: Size, given: Int }
pub type BadSize = too_large | wrong_count(WrongCount)

BadSize is Shown {
  fn text(self) -> Text {
    match self {
      :too_large => "a scan can't have more than 2^56 voxels"
      :wrong_count(count) => "the scan has {count.expected} voxels, but {count.given} were given"
    }
  }
}

pub fn compress(shape: Shape, voxels: [u16], settings: Settings) -> List<u8> {
  var writer = Writer(shape, settings)
  if voxels.size != writer.voxel_count { fail writer.wrong_count(voxels.size) }
  var output = format.header(shape, settings)
  for slice in voxels.chunks(shape.x * shape.y) { writer.add_slice(slice, edit output) }
  output.append(writer.into_trailer())
  output
}

pub type Writer {
  pub readonly shape: Shape,
  pub readonly voxel_count: Size,
  pub readonly settings: Settings,
  quantizer: Quantizer,

  // What the trailer needs.
  index: List<u8> = [],
  counts: List<Int>,

  // How many slices have been added, and the first slice of the next layer.
  added: Size = 0,
  next_z: Size = 0,

  // The latest slices, where slice z is in place `z % depth`. Each has a part for each band.
  pub readonly stored: List<List<u16>> = [],
  bands: List<Band> = [],

  // Every slice so far, for proofs.
  seen: ProofOnly<List<List<u16>>> = proof_only([]),
}

pub fn Writer.new(shape: Shape, settings: Settings) -> Writer fails BadSettings | BadSize {
  settings.check()
  voxel_count = shape.voxel_count() else fail BadSize.too_large
  counts = List.filled(settings.thresholds.size + 1, 0)
  Writer { shape, voxel_count, settings, quantizer: Quantizer(settings), counts }
}

pub fn Writer.wrong_count(self, given: Int) -> BadSize {
  :wrong_count(WrongCount { expected: @voxel_count, given })
}

// A layer has to wait for the slices within its margin, as they may hold a boundary.
fn Writer.depth(self) -> Size { brick_side + Int(@settings.margin) }

// A band is tall enough to be worth handing to a core. A line of under 128 voxels takes as long as
// one of 128.
fn Writer.band_height(self) -> Size {
  min(max(32, 16_384 / max(@shape.x, 128)), @shape.y).round_up(brick_side)
}

// The size of a band's part of a stored slice.
fn Writer.part_size(self) -> Size {
  bands.stored_size(@band_height() / brick_side * @shape.x.ceil_div(brick_side))
}

// Takes the next slice, and appends the bodies of any layers that were waiting for it.
pub fn Writer.add_slice(edit self, slice: [u16], edit output: List<u8>) {
  (z, height, part_size) = (@added, @band_height(), @part_size())
  if z == 0 {
    @bands = List.filled_by(@shape.y.ceil_div(height), n => {
      Band(@shape, n * height, min((n + 1) * height, @shape.y), @settings.margin)
    })
  }

  if z < @depth() { @stored.push(List.filled(@bands.size * part_size, u16(0))) }
  place = z % @depth()
  edit stored = @stored[place][..]
  edit all_bands = @bands[..]
  parallel.each_index(all_bands.size, n => {
    all_bands[n].add_slice(slice, z, edit stored.chunk(n, part_size))
  })

  @added += 1
  @seen = proof_only(@seen + [slice])
  while @next_z < @added and @added >= min(@next_z + @depth(), @shape.z) {
    @add_layer(edit output)
    @next_z += brick_side
  }
}

fn Writer.add_layer(edit self, edit output: List<u8>) {
  (z, depth, part_size, last_z) = (@next_z, @depth(), @part_size(), @shape.z - 1)
  layers = List.filled_by(@bands.size, band => {
    Layer.of(z, n => @stored[min(z + n, last_z) % depth].chunk(band, part_size))
  })

  volume: ProofOnly<Volume> = proof_only(Volume { shape: @shape, slices: @seen })
  var planned = List.filled_by(@bands.size, _ => Plan {})
  edit all_bands = @bands[..]
  parallel.each_index(planned.size, n => {
    planned[n] = plans.plan(all_bands[n], layers[n], @quantizer, volume)
    all_bands[n].forget_layer(z, volume)
  })

  var bounds: List<Int> = [output.size], end = output.size
  for plan in planned {
    @index.extend(plan.entries)
    end += plan.size
    bounds.push(end)
  }

  output.grow_to(end, 0)

  // allow(slow-guard): the check takes one step for each band.
  tallies = parallel.map_parts(edit output, bounds, (n, edit bodies) => {
    packing.pack(@bands[n], layers[n], planned[n], @quantizer, edit bodies)
  })

  for tally in tallies {
    for material, count in tally { @counts[material] += count }
  }
}

pub fn Writer.into_trailer(take self) -> List<u8> {
  format.trailer(format.header(@shape, @settings), take @index, @counts)
}
