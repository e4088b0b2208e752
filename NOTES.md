# Notes

## Open questions
None.

## Rules that always hold
1. Every restored pixel is within the error limit of its area.
2. A patch that stands out from the fog and fits no star always gets the finer limit. That's so on a scan of any size, whether or not its grain clumps, if the patch is within `--widest-patch` and half the scan's side each way. It's so for up to four such patches, however close, if each is at least three times the grain and together they cover at most a quarter of the scan. Grain and sharply curved fog can keep a faint patch from standing out, as the rules below say.
3. A star that crosses two strips is listed once.
4. A tall scan needs hardly more memory than a short one.
5. A damaged plate is refused, even if the damage is far from every region, and never restored as a wrong picture.
6. A run never harms its input, and one that fails leaves no half-written output file.
7. Packing never replaces a scan.
8. A plate that an earlier version packed restores to the same pixels.
9. A region has exactly the pixels, the map and the stars that the whole plate has there.
10. Regions that tile a plate list each of its stars exactly once.
11. `cut`'s folder never holds part of a new one or of an old one. If `cut` fails or Ctrl-C stops it before the new one is in place, there's none, or the old one is just as it was.
12. After `cut --replace` succeeds, the folder holds just what `cut` would have put in a new one, which may be nothing.

## Other rules
- Scans are binary PGM, of 8 or 16 bits. The user may set the two limits, and otherwise they follow from the plate's grain.
- An area is 8 by 8 pixels, counted from the top left.
- A patch stands out if what's left after the fog and the stars, summed over a square of 1, 2, 4, 8 or 16 pixels, is further from zero than five deviations of the local grain plus half a gray level for each pixel. The squares overlap by half. The areas that such a square touches are fine, and so are their neighbors.
- That goes for what a listed star leaves behind too, so a very bright one usually has fine areas.
- Squares end at 16 pixels, so a hairline or a haze that's too faint for those may be coarse, however long or wide it is.
- Grain may hide a faint patch's edge, since five deviations leave it that chance. Among the widest clumps, a patch at three times the grain keeps some coarse areas in about 1 of 1,000 tries if it's 40 pixels on a large plate, and about 1 of 500 if it's up to half a small scan's side or one of a close group.
- A patch that just fills in sharply curved fog may be coarse. The fog runs straight along a side under 448 pixels, and in the outer 200 or so of a longer one, so nothing is left over if it curves there by about as much as the patch is high.
- Patches beyond rule 2's bounds may be taken for fog, and so may a patch beside a wide border. Patches that are only rougher than the sky, and no brighter or darker, may together be taken for grain.
- Where several patches have drawn the fog away from the sky's level, whole cells are fine there and for a cell around. A steep nebula or a stretch of border can look the same.
- Among clumps from about a square of 6 pixels or a Gaussian of 4, a square of 16 also makes one or two more areas fine on its left and right, so that grain doesn't hide a faint patch's corner.
- A star has to stand six deviations above the grain. Stars may be from 2 to about 21 pixels wide at half their height.
- Stars that don't fit the typical shape go unlisted, such as close pairs and those whose whole core is saturated. They get the fine limit like any smudge. A faint trail may give false stars, though it stays fine.
- The five and the six deviations are those that the grain has over the square or the star, clumps included. The clumps are taken to be alike all over a plate, though the grain's strength may vary.
- Sharpened grain partly cancels in a sum, so squares are judged by how blocks of 4 by 4 pixels vary, and a fainter patch stands out. The smaller a scan is, the stronger its sharpening has to be to show, and under about 32 pixels each way, or 16 one way, none does. Its limits are then too high, and faint marks may be coarse.
- An edge has a margin if well over half of it has under a quarter of the sky's grain, or a level that the fog doesn't lead to. On a side under about 200 pixels only the first counts. The clumps are then learned from the middle three quarters of each side, and the margin itself may be fine or hold false stars.
- Crowded stars and nebulae aren't taken for clumps. Where they leave too little sky to measure, or the scan is under 8 pixels wide or high or 256 in all, the grain is taken to have none, and clumps then make more areas fine. Faint stars, or stars of one brightness, that overlap everywhere can't be told from grain.
- Along a side under 448 pixels the fog is straight, and under 128 it's level. Where the sky has a slope that this can't hold, a patch could pass for fog, so whole cells of the fog are fine. So they are where most of the sky stands out from the fog, on such a scan or one whose grain clumps. A scan under 5 pixels wide or high is taken to have no grain.
- The polarity is the one that lists more stars, in bands spread over the plate, once either has 200 or the whole plate has been searched.
- The shape is learned from at least nine bright stars that are alike. With fewer, it's a round Gaussian of at most 7 pixels, so that a few smudges can't pass for the typical star.
- A star's position is in pixels from the center of the top left pixel, to a sixteenth. Its brightness is its peak's distance from the fog in gray levels, which may exceed white if it's saturated. Stars are printed from top to bottom.
- The fine limit may equal the coarse one, and can't exceed it. Given only `--coarse`, it's at most a sixth of that. Given only `--fine`, the coarse limit is at least as large.
- The fog and the grain are held for the whole plate. That's what height adds to memory: under 1% of a 16-bit scan's size, but more for one that's only a few cells wide.
- A plate's bytes don't depend on the number of cores.
- A PGM's comments aren't kept. One with bytes after its last row, or a pixel above its white level, is refused.
- A scan whose size or modification time changes while it's being packed or verified is refused with exit code 1, even after a mere `touch`. A change that keeps both may go unnoticed.
- An output that is the input is refused with exit code 2, even through a link or a redirection. That can't help with `> input`, which the shell has emptied by then, or with an input that another program pipes in.
- Ctrl-C, SIGTERM or SIGHUP leaves the old output and nothing else. SIGKILL or a power cut can also leave a hidden `.saving~` file beside it.
- `pack` refuses with exit code 2 if its output leads, even through a link or a redirection, to a plain file that's a scan, or that isn't empty and can't be read. A scan is any file that begins with `P5` and white space, or whose header `pack` would accept. It looks once, before it starts, and never reads a pipe or a device for this.
- Any other output file is replaced, and `restore` and `map` replace scans too. Output to a pipe stops where damage is found, and the exit code says so.
- A region is `LEFT,TOP,WIDTH,HEIGHT` in pixels, from 0,0 at the top left. Each is 1 to 12 digits, counting zeros in front. Only LEFT and TOP may have a sign, which is `-`, and WIDTH and HEIGHT are at least 1.
- What hangs over the plate's edge is dropped. If nothing remains, `--region` writes nothing and exits with 2, or with 1 if the plate is damaged too. `cut` gives such a region no file and a line of commas.
- In a strip that no region touches, a right checksum is enough: its stars are tested, but its corrections aren't decoded.
- A region's PGM always has its `# origin` comment, even if it's the whole plate.
- A star is in a region if its nearest pixel is. Halfway between two, that's the right or lower one.
- `cut` reads its whole list before it opens the plate, and exits with 2 at the first bad line. An empty list lacks its heading. A blank line, a byte-order mark and a CR with no LF are bad. Names that differ only in case are different, and a disk that can't tell them apart makes `cut` fail.
- `cut` refuses a folder's name that anything has, even an empty folder or a broken link. With `--replace` it accepts a folder, but not a link to one, even as `link/`. It doesn't make the folders above.
- `--replace` swaps the folders in one step where the disk can, and then deletes the old one without following its links. What can't be deleted doesn't make it fail.
- `--replace` never deletes its own plate or list. It exits with 2 if either is a plain file anywhere in the folder, even through a link or a redirection. It looks once, at the start, and goes by real paths. So a soft or hard link in the folder to an input elsewhere is just removed, and an input that's piped in or reached through another mount isn't noticed.
- `--replace` exits with 2 for a folder that's another user's, is or holds the working folder or a mounted disk, or is named with a last part of `.` or `..`. It may have printed its table by then.
- `--replace` exits with 2, and gives the group as the reason, if the folder's group isn't the one that a new folder gets there, and may do more or less than others may. With a mode such as 700 or 755 the folder is replaced, and gets the new group.
- Of two cuts that replace one folder at once, one may exit with 2, saying that it's busy.
- `cut` prints its table just before the folder appears, so it leaves none, or the old one, if the table can't be printed, as when a pipe is closed early.
- While `cut` runs, the folder's disk needs room for its pictures twice, beside any old folder. After a signal it takes as long as it needs to remove them, or the old folder if the new one is already in place. A second Ctrl-C, SIGKILL or a power cut can leave a hidden `.partial-tree-of-` folder, which the next `cut` to that name removes.
- A region may cost as much as the strips that it touches. On a plate of 24,000 by 24,000 with the usual 128 rows to a strip, a region of 512 by 512 takes at most a fifth of a whole restore's processor time, and a thousand scattered ones of 100 by 100 at most one and a half times it. Memory may grow with a list's length, but not with the regions' heights or pixels.
