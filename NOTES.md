# Notes

## Open questions about the spec
None.

## Rules that must always hold
1. No voxel ever changes sides of a threshold that I declared, so each material's voxel count is exact. That holds for grey levels too, against the thresholds that come with them.
2. A voxel near a boundary is within my fine tolerance, even if that boundary is in another brick.
3. Every other voxel is within my coarse tolerance.
4. A slice in any direction shows the same densities as the whole scan, and reads only the bricks that it touches.
5. A damaged file is refused. It doesn't crash my program or give me wrong densities. That includes a file with a brick from another scan or in the wrong place, and one that's replaced while I'm reading it, whether I'm decoding, counting or cutting. A miss by pure chance, about one in four billion, is allowed, but it's no likelier because two scans are alike. The exceptions are the earlier files, in versions 1 to 3 of the format. Version 1 doesn't notice a brick from another version 1 file. Versions 2 and 3 can miss a brick from a similar scan, or two of their own that have changed places.
6. Every voxel of a cut-out has exactly the density that its source gives there, however many times it has been cut. So it keeps its side of every threshold, and its tolerance against the original.
7. A box's counts, and a cut-out's, are exactly the original's in that box.
8. Cutting never turns damage into a file that looks sound, apart from what rule 5 lets an earlier file miss. A new cut-out that's damaged, or has a stray brick in it, never gives wrong densities, even if it was cut from an earlier file.
9. For one scan and one window, a denser voxel never has a lower grey level.
10. A voxel's grey level doesn't depend on the box that it's read in, on the way of reading, or on whether it's read from a cut-out.
11. README.md's examples can be released as shown, and so can any other program that makes the package's calls, with no edit to the package. The exception is a program that says `must not panic`, for which README.md gives a way round.
12. A cut-out's bytes depend on no voxel that's further than the margin from the bricks that it touches.

## Other rules
- A density is an unsigned 16-bit number. Callers widen 8-bit scans, and offset signed ones.
- A voxel that equals a threshold is above it. A researcher whose tool tests `density > t` should declare `t + 1`, or both.
- "Near a boundary" is a distance in space, and diagonals count. The edge of the scan isn't a boundary.
- Thresholds that are out of order or repeated are refused, and not sorted, since their order numbers the materials. Having none is allowed, and there's no limit on how many.
- Each side of a scan is from 1 to 2^32 - 1 voxels, and a scan has at most 2^56.
- A slice or a region that reaches outside the scan is refused, and not cropped.
- A Viewer doesn't notice a change to the file in the bricks that it's holding. After a failed fetch or a damaged brick, it holds none.
- A file can't have anything after its end, and has no signature. Tampering isn't caught, and that includes choosing a scan's voxels so that its file opens when it's cut short.
- A caller isn't told a file's version.
- The same voxels and settings give the same file, on any number of cores. So does cutting the same box of them, in memory or through a fetch, from a file of any version.
- Cutting all of a scan gives a cut-out too, and not the bytes that compressing wrote.
- Finishing an Encoder too early uses it up.
- A grey level is (density - low) × 255 / (high - low), rounded to the nearest whole number with halves going up, and is 0 below the window and 255 above it. That goes for thresholds too. The next three lines are the only exceptions, and are there to keep rule 1.
- A voxel that the formula would put on the wrong side of a threshold's level gets the nearest level of its own material.
- Each material has at least one level, even if the scan has none of it, since a cut-out can't tell what its source had. So a threshold's level is raised to be above the one before, or above 0, and is lowered if that leaves too few for the later ones. A threshold of 0 has nothing below it, and keeps level 0.
- A window that leaves out thresholds isn't refused, however many there are.
- Grey levels are refused for a scan with more than 255 thresholds above 0, since its materials don't fit in a byte. That's checked after the window and the box, and nothing is fetched.
- A window whose low isn't below its high is refused before anything else is checked or fetched.
