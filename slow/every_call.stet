// Makes each of the package's calls, for releases.sh to release as another project's program.

import codec
import fossil { Encoder, Index, Point, Scan, Settings, Shape, Viewer, Window }

const settings = Settings { thresholds: [100], fine_tolerance: 1, coarse_tolerance: 9, margin: 2 }
const shape = Shape { x: 14, y: 1, z: 1 }
const voxels: List<u16> = [10, 12, 10, 12, 10, 12, 10, 12, 11, 11, 11, 11, 99, 100]
const corner = Point { x: 11, y: 0, z: 0 }
const box = Shape { x: 3, y: 1, z: 1 }
const window = Window { low: 0, high: 255 }

// That scan's file is written out, so that a program can read it without compressing.
const parts: List<Text> = [
  "464f5353494c02000e000000010000000100000001000900020001000000",
  "6400200b00216300000b00000b00000b00000b00000b00000b00020000000000000003d4080e",
  "5a64a910000b008024000d0000000000000001000000000000002ab0caf9",
]

const file: List<u8> = codec.from_hex(parts.join("")) else panic("it's hex")

fn main() {
  Console.print("compressed: {fossil.compress(shape, voxels, settings).size}")
  Console.print("streamed: {stream().size}")
  Console.print("counted: {fossil.count_materials(voxels, settings)}")

  Console.print("opened: {Scan.open(file).index.counts}")
  Console.print("slice: {Scan.open(file).slice(:x, 13).voxels}")
  Console.print("region: {Scan.open(file).region(corner, box)}")
  Console.print("voxels: {Scan.open(file).voxels()}")
  Console.print("counts: {Scan.open(file).count_materials(corner, box)}")
  Console.print("cut: {Scan.open(file).cut(corner, box).size}")
  Console.print("levels: {Scan.open(file).grey_levels(corner, box, window).voxels.size}")

  Console.print("fetched index: {index().counts}")
  Console.print("fetched slice: {index().slice(:x, 13, fetch).voxels}")
  Console.print("fetched region: {index().region(corner, box, fetch)}")
  Console.print("fetched counts: {index().count_materials(corner, box, fetch)}")
  Console.print("fetched cut: {cut().size}")
  Console.print("fetched levels: {index().grey_levels(corner, box, window, fetch).voxels.size}")
  Console.print("viewed: {step_through_slices()}")
}

fn stream() -> List<u8> {
  var encoder = Encoder(shape, settings)
  encoder.push(voxels) + encoder.finish()
}

fn fetch(at: Size, size: Size) -> List<u8>? { copy try file.slice(at, at + size) }

fn index() -> Index { Index.read(file.size, fetch) }

fn cut() -> List<u8> {
  var bytes = List<u8>()
  index().cut(corner, box, fetch, piece => bytes.extend(piece))
  bytes
}

fn step_through_slices() -> List<u16> {
  opened = index()
  var viewer = Viewer(opened), seen = List<u16>()
  for x in 11..14 { seen += viewer.slice(:x, x, fetch).voxels }
  seen
}
