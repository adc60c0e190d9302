# fossil
Compresses 16-bit density scans, such as CT scans of fossils in rock, without moving any surface.

- Every voxel stays on its side of every threshold, so each material's voxel count is exact.
- A voxel near a boundary changes by at most the fine tolerance, and any other by at most the coarse one. A voxel is near if another material is at most `margin` steps away along every axis.
- A slice in any direction is decoded from only the bricks that it touches.
- Any box can be cut out as a scan of its own, with no added error.
- Any box can be read as 8-bit grey levels, and its voxels still keep their sides.

The scan is divided into bricks of 8×8×8 voxels. A uniform brick is stored as one value. In the others, each 4×4×4 block is rounded finely if it has a voxel near a boundary, and otherwise may be rounded coarsely. codec/format.stet describes the file.

## Using it
Add the package with `stet add DIR institute/fossil`, where DIR is this folder.

```stet
import institute/fossil { Scan, Settings, Shape }

fn main() {
  // Air is below 12,000, rock is from there up to 29,999, and bone is the rest.
  settings = Settings {
    thresholds: [12_000, 30_000],
    fine_tolerance: 16,
    coarse_tolerance: 600,
    margin: 2,
  }

  // x varies fastest, and z slowest.
  voxels = List.filled_by(64 * 64 * 64, i => u16(i % 64 * 700))
  bytes = fossil.compress(Shape { x: 64, y: 64, z: 64 }, voxels, settings)

  scan = Scan.open(bytes)
  image = scan.slice(:y, 40)
  Console.print("{image.width} by {image.height}, and {scan.index.counts[2]} voxels of bone")
}
```

| Job | In memory | Too large for memory |
|-|-|-|
| Compress | `compress(shape, voxels, settings)` | `Encoder(shape, settings)`, then `push(voxels)` and `finish()`, which return the bytes to write |
| Open | `Scan.open(bytes)` | `Index.read(file_size, fetch)` |
| Get the shape, settings, counts and origin | `scan.index.counts` and so on | `index.counts` and so on |
| Decode a slice | `scan.slice(axis, position)` | `index.slice(axis, position, fetch)` |
| Step through slices | The same | `var viewer = Viewer(index)`, then `viewer.slice(axis, position, fetch)` |
| Decode a box | `scan.region(corner, shape)` | `index.region(corner, shape, fetch)` |
| Decode everything | `scan.voxels()` | A region at a time |
| Read a box as 8-bit grey levels | `scan.grey_levels(corner, shape, window)` | `index.grey_levels(corner, shape, window, fetch)` |
| Count each material in a box | `scan.count_materials(corner, shape)` | `index.count_materials(corner, shape, fetch)` |
| Cut a box out | `scan.cut(corner, shape)` | `index.cut(corner, shape, fetch, write)` |

`fetch` is your function that returns a range of the file's bytes, such as `(at, size) => file.read_exact(at, size)`. `write` is your function that takes the new file's next bytes. The package opens no files itself. `count_materials(voxels, settings)` counts any voxels by material.

A Viewer keeps the bricks of its last slice. Eight neighboring slices touch the same bricks, so it fetches them once for all eight. It borrows its index, so give each pane of a display its own.

Compressing holds 8 + margin slices, about one more slice's worth of notes at a margin of 2, and the index. An Encoder that's given parts of slices holds one more. Slices are held as whole bricks, so a scan that's one voxel wide in x takes about eight times that much. An index takes about 3.25 bytes for each brick, which is a 315th of the raw scan.

A program that makes any of these calls can be released. Its first release takes two or three minutes, since it proves some of the package's claims again. The package keeps some guards, so `must not panic` rejects calls to it. Write `must only panic explicitly` instead, or `claim never panics` on a function that only opens and decodes.

Keep the original if you may want other thresholds later, since only the declared ones are protected.

**Compressing decoded voxels again makes their densities drift upward.** The errors don't cancel, and each round can add the whole tolerance. In noisy rock with a coarse tolerance of 600, the mean goes from about 20,000 to 20,600, then 21,200, and ends just under the threshold for bone. No voxel changes sides, but the tolerances no longer hold against the original. Do one of these instead:

- Go back to the original, and compress that.
- Cut, if you only want a part of the scan. That adds no error.
- Compress again with both tolerances at 0. That changes no density, though the file will usually be larger.

## Cutting out a box
```stet
import institute/fossil { Index, Point, Scan, Settings, Shape }
import io

fn main() {
  settings = Settings { thresholds: [12_000, 30_000], fine_tolerance: 16, coarse_tolerance: 600 }
  voxels = List.filled_by(64 * 64 * 64, i => u16(i % 64 * 700))
  skull = fossil.compress(Shape { x: 64, y: 64, z: 64 }, voxels, settings)
  (corner, shape) = (Point { x: 35, y: 5, z: 6 }, Shape { x: 10, y: 9, z: 11 })

  // This prints "198 voxels of bone, in a box from x = 35".
  bytes = Scan.open(skull).cut(corner, shape)
  tooth = Scan.open(bytes).index
  Console.print("{tooth.counts[2]} voxels of bone, in a box from x = {tooth.origin.x}")

  // The same cut, from one file to another. If your package.stet has limits, they need the line
  // `may edit skull.fossil, tooth.fossil`.
  io.save("skull.fossil", skull)
  file = io.open("skull.fossil")
  index = Index.read(file.size(), (at, size) => file.read_exact(at, size))
  io.save_with("tooth.fossil", write => {
    index.cut(corner, shape, (at, size) => file.read_exact(at, size), write)
  })
}
```

A cut-out opens without its source, and is read, counted and cut like any scan. It has the box's shape and counts, and the source's settings and densities. Its positions count from its own corner, so add `index.origin` to one to find it in the full scan. An uncut scan's origin is (0, 0, 0). Cutting a cut-out gives the same bytes as cutting that box from the full scan.

**A cut-out can reveal what lies outside its box, up to 7 + margin voxels past each face.** The package refuses to read any of that, but anyone with the file could recover it:

- The densities up to 7 voxels past each face, because the bricks that the box touches are copied whole.
- The outline of any other material within the margin of those bricks, at about 4 voxels to a pixel, because the blocks near it are stored finely. That also changes the file's size. Putting the box's faces at multiples of 8 doesn't hide it, so a cut-out of plain rock can show a bone just beyond its face.

Its bytes depend on no voxel that's further than the margin from those bricks. They do give the box's place in the full scan.

**To share nothing else, don't cut.** Take the box's voxels from the original scan, and compress them as a scan of their own. Voxels that were decoded won't do, since their rounding can show the same outline.

More about cutting:

- A cut-out's size is that of the touched bricks' bodies, plus 3 bytes for each brick, 4 for each layer of them, 10 for each threshold, and 62.
- Through a fetch, counting and cutting work on one of the box's layers of bricks at a time. Cutting also holds a copy of that layer's bodies, and the new index, of which there are two copies at the end.
- A damaged brick fails the call only if the box touches it. It's named by its lowest voxel that's inside the scan being read.
- What a failed cut has written doesn't open, since a cut-out's header gives its full size. But if your `write` stores all of the last piece and then fails anyway, the file is complete and sound.

## Reading a box as grey levels
```stet
import institute/fossil { Point, Scan, Settings, Shape, Window }

fn main() {
  settings = Settings { thresholds: [12_000, 30_000], fine_tolerance: 0, coarse_tolerance: 0 }
  voxels: List<u16> = [0, 5100, 11_999, 12_000, 13_000, 20_000, 56_000, 65_535]
  shape = Shape { x: 4, y: 2, z: 1 }
  bytes = fossil.compress(shape, voxels, settings)

  // This prints "[0, 1, 34, 35, 40, 75, 255, 255], with the thresholds [35, 125]".
  window = Window { low: 5000, high: 56_000 }
  grey = Scan.open(bytes).grey_levels(Point { x: 0, y: 0, z: 0 }, shape, window)
  (levels, thresholds) = (grey.voxels.map(n => Int(n)), grey.thresholds.map(n => Int(n)))
  Console.print("{levels}, with the thresholds {thresholds}")
}
```

`grey.voxels` has a byte for each voxel, in the order that `region` gives them. `grey.thresholds` are the ones to type into the other tool, where a voxel that equals one has to count as above it.

A level is (density - low) × 255 / (high - low), rounded to the nearest whole number with halves going up. It's 0 below the window and 255 above it. **It departs from that where a voxel could otherwise change sides,** so the other tool finds exactly the original's materials:

- A voxel that would land on the wrong side of a threshold gets the nearest level of its own material. Above, 11,999 would round to 35, which is the level of 12,000, so it gets 34.
- Every material keeps at least one level, so thresholds that would share one are moved apart. That includes materials outside the window. With the window 20,000 to 25,000, the thresholds above become 1 and 255, so air is 0, rock is from 1 to 254, and bone is 255.

A window whose low isn't below its high fails with `BadWindow`. The box is checked next. Then a scan with more than 255 thresholds above 0 fails with `TooManyThresholds`, since its materials don't fit in a byte. None of those fetches anything. Otherwise it fetches and fails just as `region` does.

The call holds three bytes for each voxel until it returns. A voxel's level doesn't depend on the box, so read a stack that's too large for that in slabs.

## Earlier files
A file's seventh byte is the version of its format. Compressing writes version 4, and cutting writes version 5. Earlier builds of the package refuse those as unknown.

Files in versions 1 to 3 still open, with the same densities, but **they can give wrong densities and counts with no warning if they have a stray brick.**

- Version 1 has no check for another scan's bricks.
- Version 2, and version 3 for cut-outs, can miss a brick from a scan that differs in only a few voxels, or two of their own bricks that have changed places.

To protect such a file, cut all of it, which changes no density. Whatever is cut from it is protected from then on, though a stray brick that it had already missed is copied unnoticed.

## The demo
demo/main.stet streams a made-up scan of a skull into a file, and saves a picture of one slice in each direction, all in the folder fossil-demo.

    stet build demo/main.stet -o tmp/demo && tmp/demo

## Speed
bench/load.stet times a made-up noisy scan of 2,000 by 2,000 by 1,500 voxels, 17% of which are near a boundary.

    stet build bench/load.stet -o tmp/load && tmp/load

These are for four cores with AVX-512, with the file in the system's cache. They vary by about a fifth from run to run. The peak memory was 322 MB, most of it the voxels that the caller holds.

| Step | Result |
|-|-|
| Size | 12 GB became 1.8 GB |
| Compressing | 1.4 s, and 0.9 s to write the file |
| Opening | 20 ms |
| A slice across x, y or z | 36 ms, 3.8 ms or 4.5 ms |
| The same with a Viewer, on average, when four in five are in runs of neighbors | 13 ms, 1.9 ms or 2.1 ms |
| A box of about 300 voxels a side | 16 ms |
| Decoding everything, 32 slices at a time | 1.7 s |
| A scan of 512 voxels a side, in memory | 56 ms to compress, 0.25 ms for a slice, and 36 ms to decode |

Reading a large box as grey levels takes about half as long again as decoding it.

Counting a box takes about as long as decoding it, and cutting it up to half as long again. Both compare each voxel with every threshold, so with tens of thousands they take a second or two for each million voxels on a core. They also take about a microsecond for each layer of bricks, which shows in a box that's only a few voxels across.

A slice across x is the slowest, because it needs a fetch for each brick, and those take about nine tenths of its time. The size depends on how noisy the scan is, next to the tolerances, and no real scan has been tried. A margin or a number of thresholds in the hundreds makes compressing about seven times slower. That many thresholds can also make decoding five times slower, and tens of thousands make it hundreds of times slower. It's also much slower for each voxel if the scan is only a few voxels wide in x.

## What's proved, and what's tested
proved.stet states the main promises in terms of the public calls, and is the place to start reading. The proofs are about the tuned code that runs. Their longer steps are in proofs/ and codec/proofs/. A first `stet prove --thorough` takes about five minutes on four cores.

**Proved about densities,** for every scan and all settings, when it's compressed by `compress` and read or cut through a Scan
- Every decoded voxel is on its original side of every threshold, so each material has exactly as many voxels as before.
- A voxel near a boundary is within the fine tolerance, whichever brick that boundary is in. Every other voxel is within the coarse one.
- Both of those also hold for a scan that was given to an Encoder, in pieces of any size.
- An uncut scan's slices, in all three directions, and its regions have exactly the densities that the whole scan decodes to there.
- So does a cut-out that's decoded whole, however many times it has been cut. It has the box's shape and the source's settings, and its origin is the source's plus the box's corner.
- In grey levels, every voxel keeps its original side of every threshold, after any number of cuts.
- A voxel's level depends only on the window, the thresholds and its decoded density, and a higher decoded density never has a lower level. Levels aren't taken from the original densities, so they include the compression's error.
- A voxel has the formula's level unless that would put it on the wrong side of a threshold. The thresholds have the formula's levels unless that would leave a material without one.

**Proved about the calls**
- Settings are accepted exactly when the thresholds rise, the fine tolerance is at most the coarse one, and the margin is at least 1.
- Given such settings, `compress` refuses only the wrong number of voxels, and a new Encoder only a shape of more than 2^56 voxels. `count_materials(voxels, settings)` refuses nothing, and its counts are exact.
- An Encoder refuses a piece exactly when that would make too many voxels, and then is unchanged. It refuses to finish exactly when some are missing.
- A Scan or an Index refuses a slice, a region, a count or a cut as outside the scan exactly when it reaches outside. A count or a cut has then fetched and written nothing.
- Grey levels are refused for a bad window, a box that reaches outside, or too many thresholds, in that order, and with nothing fetched. They can fail otherwise only with `Damaged`, or because `fetch` failed.
- An Image has its slice's width and height, and that many voxels, whether it's from a Scan, an Index or a Viewer.
- No file, however damaged or forged, makes `Scan.open`, `slice`, `region`, `voxels` or `grey_levels` panic. Nor can any bytes that a `fetch` returns make an Index or a Viewer panic in those reads, even if the file changes between reads.

**Where the proofs stop**
- The proofs say that an answer is right, but not that you get one. It's only tested that a sound file is never refused as damaged, and that compressing, counting and cutting don't panic or hang.
- It's only tested that an Index or a Viewer gives the same densities, grey levels and cut-outs as a Scan, though they share most of their code.
- It's only tested that the counts which a scan reports are the original's. That goes for `index.counts`, of a full scan or a cut-out, and for counting a box.
- It isn't proved that damage is noticed. See "Checked at run time", below.
- The proofs assume that memory doesn't run out, and that your `fetch` doesn't panic. A file can hold about 170 voxels for each of its bytes, so look at `index.shape`, and the number of thresholds, before decoding all of one that you don't trust.

**Only tested**, besides those
- A slice, a region, a box of grey levels, a count or a cut fetches the bodies of the bricks that it touches, once each, and nothing else. A Viewer doesn't fetch the ones that it's holding. Several tasks can read or cut one Index at once.
- A failure of `fetch` or `write` is passed on, what a failed cut wrote doesn't open, and a Viewer refuses the same slices as a Scan.
- The examples above can be released in a fresh project, and so can each call, alone or with all the others. slow/releases.sh tests that. `stet test --scripts` doesn't run it, so run it after changing the package or upgrading Stet.
- Reading grey levels names a damaged brick just as `region` does.
- A cut-out's slices and regions match its source's. Its bytes are those of the plain version, whether it's cut in memory, through a fetch, from a file of any version or from another cut-out.
- A cut-out's bytes depend on no voxel that's further than the margin from the bricks that it touches.
- The file and the decoded densities are exactly those of a plain version that works a voxel at a time (tests/plain.tests). That's also what shows that a file is no larger than it should be. Streaming gives the same file as `compress`.

**Checked at run time**
- The header and index have a checksum, and so does each brick that isn't uniform. That's all that keeps a damaged file from giving wrong densities, and it catches accidents, not tampering. The tests flip each bit of a file, cut it short, and zero and move its bricks.
- A brick from another scan, or from another place in its own file, is refused as damaged, as when a file is replaced while it's being read or downloaded. For that, its checksum is tied to its place, and to a hash of its whole layer that's in its own file's index. About one stray brick in four billion is missed, however alike the scans are. The tests offer each brick's place every brick of many scans that differ in a few voxels. Files in versions 1 to 3 don't have that protection. See "Earlier files", above.
- Cutting checks each brick before it gives that a new checksum.
- A damaged brick fails only the reads that touch it. A Viewer checks a brick when it fetches it.
- Compressing, counting and cutting keep some checks of bounds and overflow, which panic if they fail.
