// Compresses a made-up scan to a file, one slice at a time, and then reads a slice in each
// direction from that file and saves it as a picture. It writes to the folder fossil-demo.

import fossil { Axis, Encoder, Image, Index, Shape }
import io
import ./phantom

const side = 256
const scan_path: Path = "fossil-demo/skull.fossil"

fn write_scan() {
  io.save_with(scan_path, add => {
    var encoder = Encoder(Shape { x: side, y: side, z: side }, phantom.settings)
    for z in 0..side { add(encoder.push(phantom.slice(side, z))) }
    add(encoder.finish())
  })
}

fn read_scan() {
  file = io.open(scan_path)
  index = Index.read(file.size(), (at, size) => file.read_exact(at, size))
  raw_size = 2 * index.shape.x * index.shape.y * index.shape.z
  Console.print("{raw_size.with_commas()} bytes became {file.size().with_commas()}")
  for material, count in index.counts {
    Console.print("{phantom.material_names[material]}: {count.with_commas()} voxels")
  }

  for axis in Axis.all {
    var bytes_read = 0
    image = index.slice(axis, side / 2, (at, size) => {
      bytes_read += size
      file.read_exact(at, size)
    })

    picture: Path = "fossil-demo/{axis.name}.pgm"
    io.save(picture, to_pgm(image))
    Console.print("{picture} was decoded from {bytes_read.with_commas()} bytes")
  }
}

fn to_pgm(image: Image) -> List<u8> {
  var bytes = copy "P5 {image.width} {image.height} 65535\n".bytes
  for density in image.voxels { bytes.put_be16(density) }
  bytes
}

fn main() {
  io.make_folders("fossil-demo")
  write_scan()
  read_scan()
}
