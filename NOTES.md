# Notes

## Open questions about the spec
- **Which side is a voxel on if it equals a threshold?** The upper one. A researcher whose tool tests `density > t` should declare `t + 1`, or both.
- **What is "near a boundary"?** It's taken as a distance in space, and not in density. A voxel is near if a voxel of another material is at most `margin` steps away along every axis, so diagonals count. The edge of the scan isn't a boundary.
- **What is a density?** An unsigned 16-bit number, as most CT scanners write. Callers widen 8-bit scans, and offset signed ones. Floats aren't supported.
- **Should files in version 1 of the format still be read?** They are. But rule 5 doesn't fully hold for them, since a brick from another version 1 file isn't noticed. The alternative is to refuse them, so that researchers compress their originals again. Only version 2 is written.

## Rules that must always hold
1. No voxel ever changes sides of a threshold that I declared, so each material's voxel count is exact.
2. A voxel near a boundary is within my fine tolerance, even if that boundary is in another brick.
3. Every other voxel is within my coarse tolerance.
4. A slice in any direction shows the same densities as the whole scan, and reads only the bricks that it touches.
5. A damaged file is refused. It doesn't crash my program or give me wrong densities. That includes a file with parts of another scan in it, and one that's replaced while I'm reading it.

## Other rules
- Thresholds that are out of order or repeated are refused, and not sorted, since their order numbers the materials. Having none is allowed.
- Each side of a scan is from 1 to 2^32 - 1 voxels, and a scan has at most 2^56.
- A slice or a region that reaches outside the scan is refused, and not cropped.
- A Viewer doesn't notice a change to the file in the bricks that it's holding. After a failed fetch or a damaged brick, it holds none.
- A file can't have anything after its end.
- The same voxels and settings give the same file, on any number of cores.
- Each compression of already decoded voxels can add its tolerance again. Their sides still never change.
