# fossil
This package compresses 16-bit density scans, such as CT scans of fossils in rock, without moving any surface. You declare the thresholds that separate your materials, and no voxel ever crosses one. The scan is stored in bricks of 8×8×8 voxels, so a slice in any direction is read quickly, from just the bricks that it touches.

## Compressing a scan and reading a slice
Add the package with `stet add DIR institute/fossil`, where DIR is this folder. This program prints "64 by 64, and 86016 voxels of bone".

```stet
import institute/fossil { Scan, Settings, Shape }

fn main() {
  // Air is below 12,000, rock is from there up to 29,999, and bone is the rest.
  settings = Settings {
    thresholds: [12_000, 30_000],
    fine_tolerance: 16,
    coarse_tolerance: 600,
    margin: 2,
  }

  // x varies fastest, and z slowest.
  voxels = List.filled_by(64 * 64 * 64, i => u16(i % 64 * 700))
  bytes = fossil.compress(Shape { x: 64, y: 64, z: 64 }, voxels, settings)

  scan = Scan.open(bytes)
  image = scan.slice(:y, 40)
  Console.print("{image.width} by {image.height}, and {scan.index.counts[2]} voxels of bone")
}
```

Densities are unsigned, so offset a signed scan, and widen an 8-bit one. A voxel that equals a threshold is above it, so if your tool tests `density > t`, declare `t + 1`.

A voxel near a boundary changes by at most the fine tolerance, and any other by at most the coarse one. It's near if another material is at most `margin` steps away along every axis, so diagonals count. The margin is 2 unless you give one.

## Before you rely on it
**Only the thresholds that you declare are protected.** Keep the original if you may want others later.

**Compressing decoded voxels again makes their densities drift upward.** No voxel changes sides, but each round can add the whole tolerance. With a coarse tolerance of 600, noisy rock goes from about 20,000 to 20,600, then 21,200, and ends just under bone. Instead, compress the original, cut out the part that you want, or set both tolerances to 0.

**A cut-out can reveal what lies up to 7 + margin voxels outside its box.** Its bricks are copied whole, so anyone with the file could recover the densities up to 7 voxels past each face. They could also see the outline of any other material within the margin of those bricks, even if the box's faces are at multiples of 8. The file gives the box's place in the full scan too. To share nothing else, compress the box's original voxels as a scan of their own. Decoded voxels won't do, since their rounding can show the same outline.

**Earlier files can give wrong densities and counts, with no warning, if they have a stray brick.** A file's seventh byte is its version. Version 1 has no check for another scan's bricks. Versions 2 and 3 can miss a brick from a very similar scan, or two of their own that have changed places. Cutting all of such a file protects it from then on, though a stray brick that it has already missed is copied unnoticed. Compressing now writes version 4 and cutting writes version 5, which earlier builds of the package refuse.

## The calls
| Job | In memory | Too large for memory |
|-|-|-|
| Compress | `compress(shape, voxels, settings)` | `Encoder(shape, settings)`, then `push(voxels)` and `finish()`, which return the bytes to write |
| Open | `Scan.open(bytes)` | `Index.read(file_size, fetch)` |
| Get the shape, settings, counts and origin | `scan.index.counts` and so on | `index.counts` and so on |
| Decode a slice | `scan.slice(axis, position)` | `index.slice(axis, position, fetch)` |
| Step through slices | The same | `var viewer = Viewer(index)`, then `viewer.slice(axis, position, fetch)` |
| Decode a box | `scan.region(corner, shape)` | `index.region(corner, shape, fetch)` |
| Decode everything | `scan.voxels()` | A region at a time |
| Read a box as 8-bit grey levels | `scan.grey_levels(corner, shape, window)` | `index.grey_levels(corner, shape, window, fetch)` |
| Count each material in a box | `scan.count_materials(corner, shape)` | `index.count_materials(corner, shape, fetch)` |
| Count each material in any voxels | `count_materials(voxels, settings)` | A piece at a time |
| Cut a box out | `scan.cut(corner, shape)` | `index.cut(corner, shape, fetch, write)` |

The package opens no files itself. Your `fetch` returns a range of the file's bytes, and your `write` takes a new file's next bytes. A Viewer keeps the bricks of its last slice, which eight neighboring slices share, so give each pane of a display its own.

## Cutting out a box
```stet
import institute/fossil { Index, Point, Scan, Settings, Shape }
import io

fn main() {
  settings = Settings { thresholds: [12_000, 30_000], fine_tolerance: 16, coarse_tolerance: 600 }
  voxels = List.filled_by(64 * 64 * 64, i => u16(i % 64 * 700))
  skull = fossil.compress(Shape { x: 64, y: 64, z: 64 }, voxels, settings)
  (corner, shape) = (Point { x: 35, y: 5, z: 6 }, Shape { x: 10, y: 9, z: 11 })

  // This prints "198 voxels of bone, in a box from x = 35".
  bytes = Scan.open(skull).cut(corner, shape)
  tooth = Scan.open(bytes).index
  Console.print("{tooth.counts[2]} voxels of bone, in a box from x = {tooth.origin.x}")

  // The same cut, from one file to another. If your package.stet has limits, they need the line
  // `may edit skull.fossil, tooth.fossil`.
  io.save("skull.fossil", skull)
  file = io.open("skull.fossil")
  index = Index.read(file.size(), (at, size) => file.read_exact(at, size))
  io.save_with("tooth.fossil", write => {
    index.cut(corner, shape, (at, size) => file.read_exact(at, size), write)
  })
}
```

A cut-out opens without its source, and is read, counted and cut like any scan. Its positions count from its own corner, so add `index.origin` to one to find it in the full scan. An uncut scan's origin is (0, 0, 0).

## Reading a box as grey levels
```stet
import institute/fossil { Point, Scan, Settings, Shape, Window }

fn main() {
  settings = Settings { thresholds: [12_000, 30_000], fine_tolerance: 0, coarse_tolerance: 0 }
  voxels: List<u16> = [0, 5100, 11_999, 12_000, 13_000, 20_000, 56_000, 65_535]
  shape = Shape { x: 4, y: 2, z: 1 }
  bytes = fossil.compress(shape, voxels, settings)

  // This prints "[0, 1, 34, 35, 40, 75, 255, 255], with the thresholds [35, 125]".
  window = Window { low: 5000, high: 56_000 }
  grey = Scan.open(bytes).grey_levels(Point { x: 0, y: 0, z: 0 }, shape, window)
  (levels, thresholds) = (grey.voxels.map(n => Int(n)), grey.thresholds.map(n => Int(n)))
  Console.print("{levels}, with the thresholds {thresholds}")
}
```

`grey.voxels` has a byte for each voxel, in the order that `region` gives them. Type `grey.thresholds` into the other tool, where a voxel that equals one has to count as above it.

The level of a voxel or a threshold is (density - low) × 255 / (high - low), rounded to the nearest whole number with halves going up. It's 0 below the window and 255 above it. There are two exceptions, which keep the materials apart:

- A voxel that would land on the wrong side of a threshold gets the nearest level of its own material. Above, 11,999 would round to 35, which is the level of 12,000, so it gets 34.
- Every material keeps at least one level, even outside the window, so thresholds that would share one are moved apart. With the window 20,000 to 25,000, the thresholds above become 1 and 255.

## What's proved, and what's only tested
proved.stet states the main promises, which are about the tuned code that runs.

**These are proved for every scan and all settings,** when it's compressed by `compress`, and read or cut through a Scan.
- Every decoded voxel keeps its side of every threshold, so each material keeps its voxel count. Every voxel meets its tolerance, whichever brick the boundary is in. Both also hold if an Encoder was given the scan, in pieces of any size.
- An uncut scan's slices and regions have exactly the densities that the whole scan decodes to there.
- So does a cut-out that's decoded whole, however many times it has been cut. It has the box's shape, the source's settings and the right origin.
- Grey levels keep each voxel's original sides, after any number of cuts, and leave the formula only in the two cases above. A level depends only on the window, the thresholds and the decoded density, and never falls as that density rises.

**These are proved about the calls.**
- Settings are refused exactly when the thresholds don't rise, the fine tolerance is above the coarse one, or the margin is 0. Otherwise `compress` refuses only the wrong number of voxels, a new Encoder refuses only a shape of more than 2^56, and `count_materials(voxels, settings)` gives exact counts.
- An Encoder refuses a piece exactly when that would make too many voxels, and is then unchanged. It refuses to finish exactly when some are missing.
- A Scan or an Index refuses a slice or a box as outside the scan exactly when it reaches outside. A count or a cut has then fetched and written nothing.
- Grey levels are refused if the window's low isn't below its high, if the box reaches outside, or if more than 255 thresholds are above 0. Those are checked in that order, before any fetch, and only damage or a failed fetch can stop the call after that.
- An Image has its slice's width and height, and that many voxels.
- No file, however damaged or forged, causes a panic in opening, decoding or reading grey levels, even if it changes between fetches.

The proofs assume that your `fetch` doesn't panic, and that memory doesn't run out. A file can hold about 170 voxels for each of its bytes, so look at its shape and its number of thresholds before decoding all of one that you don't trust.

**These are only tested.**
- A sound file is never refused as damaged. Compressing, counting and cutting don't panic or hang.
- `index.counts` and a box's counts are the original's, in a full scan or a cut-out.
- An Index or a Viewer gives the same answers as a Scan, and several tasks can use one Index at once.
- A call fetches just the bricks that it touches, once each, and a Viewer leaves out those that it holds.
- A failure of `fetch` or `write` is passed on, and what a failed cut wrote doesn't open.
- A cut-out's slices and regions match its source's, and its bytes depend on no voxel beyond those that the warning above names.
- Files and densities are exactly those of a plain version that works a voxel at a time. Streaming gives the same file. A box gives the same cut-out in memory or through a fetch, from a file of any version or from another cut-out.
- The examples and each call can be released in a fresh project. Only slow/releases.sh tests that, so run it after changing the package or upgrading Stet.

**Damage is caught by checksums at run time, which is tested but not proved.** They catch accidents, and not tampering. A damaged brick fails just the calls that touch it. So does a stray one, from another scan or another place in its own, as when a file is replaced during a download. About one in four billion is missed.

## Speed and memory
bench/load.stet times a made-up noisy scan of 2,000 by 2,000 by 1,500 voxels, which shrinks from 12 GB to 1.8 GB. No real scan has been tried. Run it with `stet build bench/load.stet -o tmp/load && tmp/load`. These times are for four cores with AVX-512, with the file in the system's cache, and vary by about a fifth.

| Step | Time |
|-|-|
| Compressing | 1.4 s |
| Opening | 20 ms |
| A slice across x, y or z | 36 ms, 3.8 ms or 4.5 ms |
| The same with a Viewer, when four in five are in runs of neighbors | 13 ms, 1.9 ms or 2.1 ms |
| Decoding everything, 32 slices at a time | 1.7 s |

Counting a box takes about as long as decoding it, and cutting it or reading it as grey levels takes up to about twice as long.

A wide margin slows compressing. On a scan of 1,500 by 1,500 by 600, a margin of 100 was 6 times slower than 2, and 300 was 17 times slower. Hundreds of thresholds make compressing about seven times slower and decoding up to five, and tens of thousands make decoding hundreds of times slower. A scan that's only a few voxels wide in x takes much more time and memory for each voxel.

Compressing holds 8 + margin slices, and one or two more at a margin of 2. An index takes about 3.25 bytes for each brick.

Reading grey levels holds three bytes for each voxel, plus the bricks that it has fetched. Those are eight slices deep, so if you read in slabs to save memory, make them a multiple of eight. In a noisy scan of 4,000 by 4,000 by 64 with tolerances of 0, a slab took 14.5 bytes a voxel when it was one slice deep, 3.6 for eight, and 3.0 for 64.

## Releasing your program
A first release takes two or three minutes, since it proves some of the package's claims again. The package keeps some checks of bounds and overflow, so `must not panic` rejects calls to it. Write `must only panic explicitly` instead, or `claim never panics` on a function that only opens and decodes.

## The demo
demo/main.stet streams a made-up skull into a file, and saves a picture of a slice in each direction, all in the folder fossil-demo. Run it with `stet build demo/main.stet -o tmp/demo && tmp/demo`.
