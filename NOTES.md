# Notes
README.md explains the terms. A *cell* is a square of 64 by 64 pixels, for which the fog has one level.

## Rules that always hold
1. Every restored pixel is within the error limit of its area.
2. A patch that stands out from the fog and fits no star always gets the finer limit. That's so on a scan of any size, whether or not its grain clumps, if the patch is within `--widest-patch` and half the scan's side each way. It's so for up to four such patches, however close, if each is at least three times the grain and together they cover at most a quarter of the scan. Grain and sharply curved fog can keep a faint patch from standing out, as the rules below say.
3. A star that crosses two strips is listed once.
4. A tall scan needs hardly more memory than a short one.
5. A damaged plate is refused, even if the damage is far from every region, and never restored as a wrong picture.
6. A run never harms its input, and one that fails leaves no half-written output file.
7. Packing never replaces a scan.
8. A plate that an earlier version packed restores to the same pixels.
9. A region has exactly the pixels, the map and the stars that the whole plate has there.
10. Regions that tile a plate list each of its stars exactly once.
11. `cut`'s folder never holds part of a new one or of an old one. If `cut` fails or Ctrl-C stops it before the new one is in place, there's none, or the old one is just as it was.
12. After `cut --replace` succeeds, the folder holds just what `cut` would have put in a new one, which may be nothing.

## Other rules
These are the ones that neither SPEC.md nor README.md gives.

### Patches
- A patch stands out if what's left after the fog and the stars, summed over one of README.md's squares, is further from zero than five deviations of the local grain plus half a gray level for each pixel. That goes for what a listed star leaves behind too, so a very bright one usually has fine areas.
- Among clumps from about a square of 6 pixels or a Gaussian of 4, a square of 16 also makes one or two more areas fine on its left and right, so that grain doesn't hide a faint patch's corner.
- A faint patch may be coarse in four ways. A hairline or a haze may be too faint for a square of 16, however long or wide it is. A patch may just fill in fog that curves, where the stored fog is straight, by about as much as the patch is high. Patches that are only rougher than the sky may together be taken for grain. And grain may hide a patch's edge: among the widest clumps, one at three times the grain keeps some coarse areas in about 1 of 1,000 tries if it's 40 pixels on a large plate, and about 1 of 500 if it's up to half a small scan's side or one of a close group.

### Fog and grain
- The fog runs straight along a side under 448 pixels, and in the outer 200 or so of a longer one. Along a side under 128 it's level.
- Whole cells are fine where a patch could pass for the fog. That's where the sky has a slope that the fog can't hold, and where most of the sky stands out from the fog on a scan that has a side under 448 or whose grain clumps. It's also where several patches have drawn the fog away from the sky's level, and for a cell around. A steep nebula or a stretch of border can look the same.
- A patch's five deviations and a star's six are those that the grain has over the square or the star, clumps included. The clumps are taken to be alike all over a plate, though the grain's strength may vary.
- Crowded stars and nebulae aren't taken for clumps. Where they leave too little sky to measure, or the scan is under 8 pixels wide or high or 256 in all, the grain is taken to have none, and clumps then make more areas fine. Faint stars, or stars of one brightness, that overlap everywhere can't be told from grain. A scan under 5 pixels wide or high is taken to have no grain.
- Sharpened grain partly cancels in a sum, so squares are judged by how blocks of 4 by 4 pixels vary, and a fainter patch stands out. The smaller a scan is, the stronger its sharpening has to be to show, and under about 32 pixels each way, or 16 one way, none does. Its limits are then too high, and faint marks may be coarse.
- An edge has a margin if well over half of it has under a quarter of the sky's grain, or a level that the fog doesn't lead to. On a side under about 200 pixels only the first counts. The clumps are then learned from the middle three quarters of each side, and the margin itself may be fine or hold false stars.

### Stars
- A star has to stand six deviations above the grain, and may be from 2 to about 21 pixels wide at half its height. One that doesn't fit the typical shape, such as a close pair or one whose whole core is saturated, goes unlisted and gets the fine limit like any patch. A faint trail may give false stars, though it stays fine.
- The polarities are compared in bands spread over the plate, until either lists 200 stars or the whole plate has been searched.
- Without nine bright stars that are alike, the shape is a round Gaussian of at most 7 pixels, so that a few smudges can't pass for the typical star.
- A star's position is in pixels from the center of the top left pixel, to a sixteenth. Halfway between two pixels, it belongs to the right or lower one. Its brightness is its peak's distance from the fog in gray levels, which may exceed white if it's saturated.

### Packing and files
- The fine limit may equal the coarse one, and can't exceed it. Given only `--coarse`, it's at most a sixth of that. Given only `--fine`, the coarse limit is at least as large.
- A plate's bytes don't depend on the number of cores.
- The fog and the grain are held for the whole plate. That's what height adds to memory: under 1% of a 16-bit scan's size, but more for one that's only a few cells wide.
- A PGM's comments aren't kept. One with bytes after its last row, or a pixel above its white level, is refused.
- A scan whose size or modification time changes while it's being packed or verified is refused with exit code 1, even after a mere `touch`. A change that keeps both may go unnoticed.
- An output is recognized as the input even through a link or a redirection. That can't help with `> input`, which the shell has emptied by then, or with an input that another program pipes in.
- `pack` takes its output for a scan if it leads, even through a link or a redirection, to a plain file that begins with `P5` and white space, has a header that `pack` would accept, or isn't empty and can't be read. It looks once, before it starts, and never reads a pipe or a device for this.
- Ctrl-C, SIGTERM or SIGHUP leaves the old output and nothing else, though `cut` takes as long as it needs to remove its pictures, or the old folder if the new one is already in place. SIGKILL or a power cut can leave a hidden `.saving~` file beside an output. Those or a second Ctrl-C can leave a hidden `.partial-tree-of-` folder, which the next `cut` to that name removes.

### Regions and `cut`
- Each of a region's numbers is 1 to 12 digits, counting zeros in front. Only LEFT and TOP may have a sign, which is `-`, and WIDTH and HEIGHT are at least 1.
- A `--region` that's outside the plate writes nothing, and exits with 1 instead of 2 if the plate is damaged too. In a strip that no region touches, the stars are still tested, but a right checksum is enough for the corrections.
- On README.md's large plate, its region of 512 by 512 may take at most a fifth of a whole restore's processor time, and its thousand scattered ones at most one and a half times it. Memory may grow with a list's length, but not with the regions' heights or pixels. While `cut` runs, the folder's disk needs room for its pictures twice, beside any old folder.
- `cut` reads its whole list before it opens the plate, and stops at the first bad line. An empty list lacks its heading. A blank line, a byte-order mark and a CR with no LF are bad. Names that differ only in case are different, and a disk that can't tell them apart makes `cut` fail.
- Even an empty folder or a broken link counts as having the folder's name, and `--replace` refuses a link to a folder even as `link/`. `cut` doesn't make the folders above.
- `cut` prints its table just before the folder appears, so it leaves none, or the old one, if the table can't be printed, as when a pipe is closed early.
- A folder holds the plate or the list if either is a plain file anywhere in it, even through a link or a redirection. `--replace` looks once, at the start, and goes by real paths. So a soft or hard link in the folder to an input elsewhere is just removed, and an input that's reached through another mount isn't noticed.
- A folder is shared with another group if its group isn't the one that a new folder gets there, and may do more or less than others may. `--replace` then gives the group as its reason. A mode such as 700 or 755 doesn't count.
- `--replace` also exits with 2 for a folder that's another user's, is or holds the working folder or a mounted disk, or is named with a last part of `.` or `..`. It may have printed its table by then. Of two cuts that replace one folder at once, one may exit with 2, saying that it's busy.
