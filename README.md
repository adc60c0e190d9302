# fossil
Compresses 16-bit density scans, such as CT scans of fossils in rock, without moving any surface.

- Every voxel stays on its side of every threshold, so each material's voxel count is exact.
- A voxel near a boundary changes by at most the fine tolerance, and any other by at most the coarse one. A voxel is near if another material is at most `margin` steps away along every axis.
- A slice in any direction is decoded from only the bricks that it touches.

The scan is cut into bricks of 8×8×8 voxels. A uniform brick is stored as one value. In the others, each 4×4×4 block is rounded finely if it has a voxel near a boundary, and otherwise may be rounded coarsely. codec/format.stet describes the file.

## Using it
Add the package with `stet add DIR institute/fossil`, where DIR is this folder.

```stet
import institute/fossil { Scan, Settings, Shape }

fn main() {
  // Air is below 12,000, rock is from there up to 29,999, and bone is the rest.
  settings = Settings {
    thresholds: [12_000, 30_000],
    fine_tolerance: 16,
    coarse_tolerance: 600,
    margin: 2,
  }

  // x varies fastest, and z slowest.
  voxels = List.filled_by(64 * 64 * 64, i => u16(i % 64 * 700))
  bytes = fossil.compress(Shape { x: 64, y: 64, z: 64 }, voxels, settings)

  scan = Scan.open(bytes)
  image = scan.slice(:y, 40)
  Console.print("{image.width} by {image.height}, and {scan.index.counts[2]} voxels of bone")
}
```

| Job | In memory | Too large for memory |
|-|-|-|
| Compress | `compress(shape, voxels, settings)` | `Encoder(shape, settings)`, then `push(voxels)` and `finish()`, which return the bytes to write |
| Open | `Scan.open(bytes)` | `Index.read(file_size, fetch)` |
| Get the shape, settings and counts | `scan.index.counts` and so on | `index.counts` and so on |
| Decode a slice | `scan.slice(axis, position)` | `index.slice(axis, position, fetch)` |
| Step through slices | The same | `var viewer = Viewer(index)`, then `viewer.slice(axis, position, fetch)` |
| Decode a box | `scan.region(corner, shape)` | `index.region(corner, shape, fetch)` |
| Decode everything | `scan.voxels()` | A region at a time |

`fetch` is your function that returns a range of the file's bytes, such as `(at, size) => file.read_exact(at, size)`. The package opens no files itself. `count_materials(voxels, settings)` counts any voxels by material.

A Viewer keeps the bricks of its last slice. Eight neighboring slices touch the same bricks, so it fetches them once for all eight. It borrows its index, so give each pane of a display its own.

Compressing holds 8 + margin slices, about one more slice's worth of notes at a margin of 2, and the index. An Encoder that's given parts of slices holds one more. An index takes about 3.25 bytes for each brick, which is a 315th of the raw scan.

Keep the original if you may want other thresholds later, since only the declared ones are protected.

## The demo
demo/main.stet streams a made-up scan of a skull into a file, and saves a picture of one slice in each direction, all in the folder fossil-demo.

    stet build demo/main.stet -o tmp/demo && tmp/demo

## Speed
bench/load.stet times a made-up noisy scan of 2,000 by 2,000 by 1,500 voxels, 17% of which are near a boundary.

    stet build bench/load.stet -o tmp/load && tmp/load

These are for four cores with AVX-512, with the file in the system's cache. They vary by about a fifth from run to run. The peak memory was 322 MB, most of it the voxels that the caller holds.

| Step | Result |
|-|-|
| Size | 12 GB became 1.8 GB |
| Compressing | 1.4 s, and 0.9 s to write the file |
| Opening | 20 ms |
| A slice across x, y or z | 36 ms, 3.8 ms or 4.5 ms |
| The same with a Viewer, on average, when four in five are in runs of neighbors | 13 ms, 1.9 ms or 2.1 ms |
| A box of about 300 voxels a side | 16 ms |
| Decoding everything, 32 slices at a time | 1.7 s |
| A scan of 512 voxels a side, in memory | 56 ms to compress, 0.25 ms for a slice, and 36 ms to decode |

A slice across x is the slowest, because it needs a fetch for each brick, and those take about nine tenths of its time. The size depends on how noisy the scan is, next to the tolerances, and no real scan has been tried. A margin or a number of thresholds in the hundreds makes compressing about seven times slower. It's also much slower for each voxel if the scan is only a few voxels wide in x.

## What's proved, and what's tested
**Proved**
- The arithmetic that rounds one voxel, given the range of its material, returns a density that's in that range and within the tolerance it was given. That holds for every density and tolerance.
- Settings are accepted exactly when the thresholds rise, the fine tolerance is at most the coarse one, and the margin is at least 1.

**Only tested**
- The three promises at the top, for a whole scan. Finding each voxel's material, choosing its tolerance, giving each lane of a vector its range and tolerance, numbering the codes of a block and packing them aren't proved. The tests check each voxel of generated scans against a plain version of the rules, and put a boundary in each of a brick's 26 neighbors.
- The file and the decoded densities are exactly those of a plain version that works a voxel at a time (tests/plain.tests).
- Slices, a Viewer's slices and regions match the whole scan, a slice fetches only its own bricks, and streaming gives the same file as `compress`.
- Damaged and forged files don't cause a panic.

**Checked at run time**
- The header and index have a checksum, and so does each brick that isn't uniform. A damaged brick fails only the reads that touch it. A Viewer checks a brick when it fetches it. The checksums catch accidents, and not tampering.
