# Reviews

## 2027-01-07, at 53a33c7
One bug was found.

### Bug: bricks from another version of a scan are accepted, and voxels change sides
**Input.** Two scans are 16 by 8 by 8, with the density 40,000 (bone) where y is below 2, and 20,000 (rock) elsewhere. Each has one pit of 20,000 in its bone: A's is at (0, 1, 2), and B's at (8, 1, 0). Compress both with the thresholds 12,000 and 30,000, the tolerances 16 and 600, and a margin of 2. Each file is 768 bytes, in version 2, and has 255 voxels of bone.

1. A file that's replaced: read A's Index, save B over A, and go on reading through that Index.
2. A download that's resumed: join A's first 390 bytes to the rest of B. Any point from 382 to 406 will do.

**The right answer** is `Damaged`, for any read that touches a brick of the other file. Rules 5 and 8 of NOTES.md say so, and README.md names both situations. Neither file is in version 1, and no byte was forged.

**What it did.** Nothing failed.

1. `region` gave B's voxels, so (0, 1, 2) was 40,015, which is bone, where A gives 20,016, which is rock. `slice`, a new Viewer, `grey_levels` and `count_materials` also took it for bone. Replacing a cut-out of all of A by one of all of B went unnoticed too.
2. The file opened, and decoded to a scan that's neither A nor B. `index.counts` said 255 voxels of bone, and `count_materials` of the whole scan found 254. Cutting all of it gave a sound-looking file with those 254.

Both also happen with the same pits in scans of 512 by 256 by 16. Nor do the places have to be chosen. With each pit at a random place in y = 1, the replaced file gave wrong densities in 369 of 100,000 tries, and in 149 for a scan of 64 by 8 by 8. With noisy rock of 16 by 8 by 8, from 18,000 to 21,999, and two random voxels drawn again, it did in 40 of 300,000. A 32-bit checksum should miss about one in four billion.

### For the owner to decide
The project already names each of these gaps. I tried them, and each could hurt a user.

1. **Compressing decoded voxels again drifts one way.** In noisy rock from 18,000 to 21,999, with a coarse tolerance of 600, each later round raised the mean by the full 600. After 30 rounds all of it was about 29,400, just under bone. No voxel changed sides. NOTES.md says only that a round "can add" its tolerance, and README.md doesn't mention it. Should it warn users?
2. **Version 1 files mix without warning.** Two that were joined as above gave 254 voxels of bone for 255. Their cut-out opened as sound, with the same wrong count. An Index doesn't give its file's version, so a caller can't ask whether it's protected. Should it?
3. **A cut-out shares voxels outside its box.** From a cut-out of one voxel I recovered all 512 of its brick, by editing its shape, count and checksum. Is README.md's warning enough for unpublished material?
4. **Thresholds outside a window use up levels inside it** (NOTES.md's second open question). With the 100 thresholds 100, 200 and so on to 10,000, and the window 20,000 to 25,000, the densities 20,000, 21,000 and 21,900 all get level 100. The formula gives 0, 51 and 97. With two thresholds, levels moved by only 1. Should so large a shift be refused?
5. **A scan that's cut short can open as another,** if its voxels were chosen for that. I made an 8 by 8 by 8 scan, with no thresholds and tolerances of 0, whose body starts with a uniform scan's trailer. The first 49 of its 1,077 bytes opened as that uniform scan. codec/format.stet guards only cut-outs against this. I don't count it as a bug, since no real scan would do it.

### What else was tried, with nothing wrong
- 20,000 random scans against a separate model, each cut four times over: streaming in random pieces, counts, slices by Scan, Index and Viewer, regions, grey levels, and cuts in memory and through a fetch. They had sides from 1 to 700,001, up to 52 million voxels, from 0 to 65,536 thresholds (with 0, 65,535 and neighboring ones), and tolerances and margins up to 65,535.
- Each of those scans, and its first three cut-outs, with a flipped bit, cut short, and followed by a copy of itself. All were refused.
- A file cut over its own source, one shortened after its Index was read, and one replaced under a Viewer, which kept showing the bricks that it held, as NOTES.md says.
- A cut-out whose faces are at multiples of 8 or the scan's edges. Its bytes didn't change with the voxels outside it.
- Times for 64 million voxels, with a margin of 65,535 or up to 4,000 thresholds. The slowest call took 2 s.
- README.md's three examples, in a fresh project.
