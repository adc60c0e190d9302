# Reviews

## 2027-01-07, at 53a33c7
One bug was found.

### Bug: bricks from another version of a scan are accepted, and voxels change sides
**Input.** Two scans are 16 by 8 by 8, with the density 40,000 (bone) where y is below 2, and 20,000 (rock) elsewhere. Each has one pit of 20,000 in its bone: A's is at (0, 1, 2), and B's at (8, 1, 0). Compress both with the thresholds 12,000 and 30,000, the tolerances 16 and 600, and a margin of 2. Each file is 768 bytes, in version 2, and has 255 voxels of bone.

1. A file that's replaced: read A's Index, save B over A, and go on reading through that Index.
2. A download that's resumed: join A's first 390 bytes to the rest of B. Any point from 382 to 406 will do.

**The right answer** is `Damaged`, for any read that touches a brick of the other file. Rules 5 and 8 of NOTES.md say so, and README.md names both situations. Neither file is in version 1, and no byte was forged.

**What it did.** Nothing failed.

1. `region` gave B's voxels, so (0, 1, 2) was 40,015, which is bone, where A gives 20,016, which is rock. `slice`, a new Viewer, `grey_levels` and `count_materials` also took it for bone. Replacing a cut-out of all of A by one of all of B went unnoticed too.
2. The file opened, and decoded to a scan that's neither A nor B. `index.counts` said 255 voxels of bone, and `count_materials` of the whole scan found 254. Cutting all of it gave a sound-looking file with those 254.

Both also happen with the same pits in scans of 512 by 256 by 16. Nor do the places have to be chosen. With each pit at a random place in y = 1, the replaced file gave wrong densities in 369 of 100,000 tries, and in 149 for a scan of 64 by 8 by 8. With noisy rock of 16 by 8 by 8, from 18,000 to 21,999, and two random voxels drawn again, it did in 40 of 300,000. A 32-bit checksum should miss about one in four billion.

### For the owner to decide
The project already names each of these gaps. I tried them, and each could hurt a user.

1. **Compressing decoded voxels again drifts one way.** In noisy rock from 18,000 to 21,999, with a coarse tolerance of 600, each later round raised the mean by the full 600. After 30 rounds all of it was about 29,400, just under bone. No voxel changed sides. NOTES.md says only that a round "can add" its tolerance, and README.md doesn't mention it. Should it warn users?
2. **Version 1 files mix without warning.** Two that were joined as above gave 254 voxels of bone for 255. Their cut-out opened as sound, with the same wrong count. An Index doesn't give its file's version, so a caller can't ask whether it's protected. Should it?
3. **A cut-out shares voxels outside its box.** From a cut-out of one voxel I recovered all 512 of its brick, by editing its shape, count and checksum. Is README.md's warning enough for unpublished material?
4. **Thresholds outside a window use up levels inside it** (NOTES.md's second open question). With the 100 thresholds 100, 200 and so on to 10,000, and the window 20,000 to 25,000, the densities 20,000, 21,000 and 21,900 all get level 100. The formula gives 0, 51 and 97. With two thresholds, levels moved by only 1. Should so large a shift be refused?
5. **A scan that's cut short can open as another,** if its voxels were chosen for that. I made an 8 by 8 by 8 scan, with no thresholds and tolerances of 0, whose body starts with a uniform scan's trailer. The first 49 of its 1,077 bytes opened as that uniform scan. codec/format.stet guards only cut-outs against this. I don't count it as a bug, since no real scan would do it.

### What else was tried, with nothing wrong
- 20,000 random scans against a separate model, each cut four times over: streaming in random pieces, counts, slices by Scan, Index and Viewer, regions, grey levels, and cuts in memory and through a fetch. They had sides from 1 to 700,001, up to 52 million voxels, from 0 to 65,536 thresholds (with 0, 65,535 and neighboring ones), and tolerances and margins up to 65,535.
- Each of those scans, and its first three cut-outs, with a flipped bit, cut short, and followed by a copy of itself. All were refused.
- A file cut over its own source, one shortened after its Index was read, and one replaced under a Viewer, which kept showing the bricks that it held, as NOTES.md says.
- A cut-out whose faces are at multiples of 8 or the scan's edges. Its bytes didn't change with the voxels outside it.
- Times for 64 million voxels, with a margin of 65,535 or up to 4,000 thresholds. The slowest call took 2 s.
- README.md's three examples, in a fresh project.

## 2027-01-07, a second review, at 293741a
This one looked where the first didn't, and found three bugs. The first review's bug is still open.

### Bug 1: a program that decodes through a Scan can't be released
**Input.** Make a project with `stet new DIR tool`, remove its sample code and tests, and add the package as README.md says. Put README.md's first example in src/main.stet, and run `stet release`. This was with stet 20270105-b000e3838.

**The right answer** is a released program. The package is for other programs to import, and this is its main example.

**What it did.** `stet run` worked, but the release stopped, with or without `--thorough --fresh`:

    release: FAILED: the claim at deps/institute.fossil/codec/strips.stet:24 isn't proved.

- The same happened to the grey levels example, and to small programs that each call one of `Scan.slice`, `region`, `voxels` and `grey_levels`. Copying the package's proofs/found into the project didn't help.
- Programs that called `Scan.cut` or `Scan.count_materials` as well as `slice` failed at codec/grid.stet:30 instead. There Stet adds that it may be a gap in Stet, so the fault may not be all the package's.
- Programs that only compress, open, count or cut were released, and so was README.md's cutting example. So were those that decode through `Index.slice`, `Index.region` or a Viewer, which is a way around it.
- The gate doesn't see this. The package's own `stet prove --thorough` and `stet release` pass, and so does `stet prove deps` in the importing project.

### Bug 2: a cut-out with its faces at multiples of 8 still shows a fossil outside it
**Input.** A scan is 64 by 64 by 16, of noisy rock from 18,000 to 21,999. It has a ring of bone, at 40,000, where z is at least 8 and (x - 32)² + (y - 32)² is from 400 to 520. Compress it with the thresholds 12,000 and 30,000, the tolerances 16 and 600, and a margin of 2. Cut out the box at (0, 0, 0), 64 by 64 by 8, which is all rock.

**The right answer** is a file that shows nothing of the ring. README.md says, "To share nothing else, put the box's faces at multiples of 8 in the full scan, or at its edges."

**What it did.** The cut-out has 13,382 bytes, against 8,726 for the same rock with no ring beside it. Its blocks' fine flags, from z = 4 to 7, draw the ring at 4 voxels to a pixel. So anyone with the file gets the outline of what's within the margin of a face, though not its densities. The first review's finding that such a cut-out's bytes don't change holds only if no boundary is that near. Rules 2 and 6 of NOTES.md need those blocks to be fine, so it may be the advice that has to change.

### Bug 3: two bricks of one file can change places unnoticed
**Input.** A scan is 8 by 8 by 16, with 30,000 (bone) where y % 4 is below 2, and 29,990 (rock) elsewhere. It has pits of 29,990 at (0, 0, 0) and (0, 0, 10). Compress it with bug 2's settings, which gives 212 bytes in version 2. Exchange the 68 bytes at 34 with the 68 at 102. That's what writing two of an Encoder's pieces in the wrong order does.

**The right answer** is `Damaged`, by rules 5 and 8 of NOTES.md. README.md's warning covers only bricks from another scan.

**What it did.** `voxels` succeeded, with four voxels on the wrong side. The rock at (0, 0, 0) and (0, 0, 10) was bone, and the bone at (0, 0, 2) and (0, 0, 8) was rock. `Index.slice` also gave bone at (0, 0, 0), and cutting gave a sound-looking file with all four wrong.

It's much rarer than the first review's bug, and I chose the input to show it. With a pit in each brick, at y = 0 or 1, it happened for 2 of the 16,384 pairs of places. It never did with densities of 40,000 and 20,000, or in 200,000 tries each at widths of 16 and 64. Try a fix for that bug on this input too.

### For the owner to decide
**Thin slabs of grey levels take more than README.md's three bytes for each voxel.** Through a fetch, in a noisy scan of 4,000 by 4,000 by 64 with tolerances of 0, the process peaked at 14.7 bytes a voxel for a slab one slice deep, 3.6 for eight, and 3.0 for 64. README.md advises slabs when memory is short. Should it say to make them a multiple of 8 deep?

### What else was tried, with nothing wrong
- 400 random scans, compressed, streamed, read, counted and cut. The files and answers were the same on 1 to 4 cores, without AVX-512, in `--dev` and `--min` builds, in Wasm and in JavaScript. Arm wasn't tried.
- Files of 9.4 GB (1,701 by 1,699 by 1,603, which is over 2^32 voxels) and 7.1 GB (17,001 by 17,003 by 9, so one layer is over 4 GiB). They were streamed, sliced, counted and cut, and every voxel of each cut-out was checked.
- 100,000 forged cut-outs with arbitrary grids and codes, and origins up to the limit. None made counting or cutting panic, and each gave just what it decodes to.
- 200 tasks cutting from one Index and one open file, deadlines that pass during a call, and a `fetch` and a `write` that fail with different types.
- Pushing 24 million voxels one at a time (0.4 s), and reading a million single voxels (1.1 s).
- The memory that streaming, counting and cutting take, on scans of up to 8 billion voxels, and the demo.
