# Notes

## Open questions about the spec
None.

## Rules that must always hold
1. No voxel ever changes sides of a threshold that I declared. So each material's voxel count is exactly the original's, in the whole scan, in a box and in a cut-out. Grey levels keep their sides too, against the thresholds that come with them.
2. A voxel near a boundary is within my fine tolerance, even if that boundary is in another brick.
3. Every other voxel is within my coarse tolerance.
4. A slice in any direction shows the same densities as the whole scan, and reads only the bricks that it touches.
5. A damaged file is refused, whether I'm decoding, counting or cutting. It doesn't crash my program, give me wrong densities or become a cut-out that looks sound. That includes a file with a brick from another scan or in the wrong place, and one that's replaced while I'm reading it. A miss by pure chance, about one in four billion, is allowed, but it's no likelier because two scans are alike. The exceptions are that version 1 of the format doesn't notice a brick from another version 1 file, and that versions 2 and 3 can miss a brick from a similar scan, or two of their own that have changed places. Cutting copies what such a file misses, but the new cut-out is fully protected from then on.
6. Every voxel of a cut-out has exactly the density that its source gives there, however many times it has been cut. So rules 1 to 3 hold for it, against the original.
7. A cut-out's bytes depend on no voxel that's further than the margin from the bricks that it touches.
8. For one scan and one window, a denser voxel never has a lower grey level. A voxel's level doesn't depend on the box that it's read in, on the way of reading, or on whether it's read from a cut-out.
9. README.md's examples can be released as shown, and so can any other program that makes the package's calls, with no edit to the package. The exception is a program that says `must not panic`, for which README.md gives a way round.

## Other rules
- The edge of the scan isn't a boundary.
- Having no thresholds is allowed, and there's no limit on how many.
- Each side of a scan is from 1 to 2^32 - 1 voxels.
- Finishing an Encoder too early uses it up.
- The same voxels and settings give the same file on any number of cores, and so does cutting the same box of them.
- A file can't have anything after its end.
- Choosing a scan's voxels so that its file opens when it's cut short counts as tampering, which rule 5 doesn't cover.
- A damaged brick is named by its lowest voxel that's inside the scan being read.
- A Viewer doesn't notice a change to the file in the bricks that it's holding. After a failed fetch or a damaged brick, it holds none.
- Cutting all of a scan gives a cut-out too, and not the bytes that compressing wrote.
- A cut-out's size is that of the touched bricks' bodies, plus 3 bytes for each brick, 4 for each layer of them, 10 for each threshold, and 62.
- If a cut's `write` stores all of the last piece and then fails anyway, the file is complete and sound.
- Each material has a grey level even if the scan has none of it, since a cut-out can't tell what its source had. So a threshold's level is raised to be above the one before, or above 0, and is lowered if that leaves too few for the later ones. A threshold of 0 has nothing below it, and keeps level 0.
