# fossil
Compresses 16-bit density scans, such as CT scans of fossils in rock, without moving any surface.

- Every voxel stays on its side of every threshold, so each material's voxel count is exact.
- A voxel near a boundary changes by at most the fine tolerance, and any other by at most the coarse one. A voxel is near if another material is at most `margin` steps away along every axis.
- A slice in any direction is decoded from only the bricks that it touches.

The scan is cut into bricks of 8×8×8 voxels. A uniform brick is stored as one value. In the others, each 4×4×4 block is rounded finely if it has a voxel near a boundary, and otherwise may be rounded coarsely. codec/format.stet describes the file.

## Using it
Add the package with `stet add DIR institute/fossil`, where DIR is this folder.

```stet
import institute/fossil { Scan, Settings, Shape }

fn main() {
  // Air is below 12,000, rock is from there up to 29,999, and bone is the rest.
  settings = Settings {
    thresholds: [12_000, 30_000],
    fine_tolerance: 16,
    coarse_tolerance: 600,
    margin: 2,
  }

  // x varies fastest, and z slowest.
  voxels = List.filled_by(64 * 64 * 64, i => u16(i % 64 * 700))
  bytes = fossil.compress(Shape { x: 64, y: 64, z: 64 }, voxels, settings)

  scan = Scan.open(bytes)
  image = scan.slice(:y, 40)
  Console.print("{image.width} by {image.height}, and {scan.index.counts[2]} voxels of bone")
}
```

| Job | In memory | Too large for memory |
|-|-|-|
| Compress | `compress(shape, voxels, settings)` | `Encoder(shape, settings)`, then `push(voxels)` and `finish()`, which return the bytes to write |
| Open | `Scan.open(bytes)` | `Index.read(file_size, fetch)` |
| Get the shape, settings and counts | `scan.index.counts` and so on | `index.counts` and so on |
| Decode a slice | `scan.slice(axis, position)` | `index.slice(axis, position, fetch)` |
| Decode a box | `scan.region(corner, shape)` | `index.region(corner, shape, fetch)` |
| Decode everything | `scan.voxels()` | A region at a time |

`fetch` is your function that returns a range of the file's bytes, such as `(at, size) => file.read_exact(at, size)`. The package opens no files itself. `count_materials(voxels, settings)` counts any voxels by material.

An Encoder holds 8 + 2 × margin slices, and the index. An index takes about 3.5 bytes for each brick, which is a 290th of the raw scan.

Keep the original if you may want other thresholds later, since only the declared ones are protected.

## The demo
demo/main.stet streams a made-up scan of a skull into a file, and saves a picture of one slice in each direction, all in the folder fossil-demo.

    stet build demo/main.stet -o tmp/demo && tmp/demo

## Speed
test/large_scan.stet checks and times the demo's scan at any size. These are for 2,048 voxels a side, on four cores, with the file in the system's cache. The run's peak memory was 352 MB.

| Step | Result |
|-|-|
| Size | 17.2 GB became 631 MB |
| Compressing | 6.6 s |
| Opening | 110 ms |
| A slice across x, y or z | 69 ms, 12 ms or 13 ms |
| Decoding everything | 4.3 s |

A slice across x is the slowest, because it needs a fetch for each brick. The size depends on how noisy the scan is, next to the tolerances, and no real scan has been tried. A margin or a number of thresholds in the hundreds makes compressing about ten times slower.

## What's proved, and what's tested
**Proved**
- The arithmetic that rounds one voxel, given the range of its material, returns a density that's in that range and within the tolerance it was given. That holds for every density and tolerance.
- Settings are accepted exactly when the thresholds rise, the fine tolerance is at most the coarse one, and the margin is at least 1.

**Only tested**
- The three promises at the top, for a whole scan. Finding each voxel's material, choosing its tolerance, numbering the codes of a block and packing them aren't proved. The tests check each voxel of generated scans against a plain version of the rules, and put a boundary in each of a brick's 26 neighbors.
- Slices and regions match the whole scan, a slice fetches only its own bricks, and streaming gives the same file as `compress`.
- Damaged and forged files don't cause a panic.

**Checked at run time**
- The header and index have a checksum, and so does each brick that isn't uniform. A damaged brick fails only the reads that touch it. The checksums catch accidents, and not tampering.
