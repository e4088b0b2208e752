# Star Plate Packer

`starplate` stores a scanned sky photograph as a smooth fog, a list of stars that share one learned shape, and rounded corrections. Empty sky is rounded coarsely. Whatever the fog and the stars don't explain, such as a galaxy, a meteor or a scratch, is rounded finely. Every restored pixel is within the limit of its area.

## Running it
Scans are binary PGM files of 8 or 16 bits, either positives or negatives.

    stet build -o tmp/starplate
    cd tmp
    python3 ../demo/make_sky.py > sky.pgm     # a made-up negative to try

    ./starplate pack sky.pgm sky.plate
    ./starplate restore sky.plate restored.pgm
    ./starplate verify sky.pgm sky.plate      # checks every pixel against its limit
    ./starplate stars sky.plate > stars.csv   # x,y,brightness
    ./starplate map sky.plate fine.pgm        # white where the limit is fine
    ./starplate info sky.plate                # decodes the whole plate, and describes it

`pack` takes these options:

| Option | Meaning | Default |
|-|-|-|
| `--coarse N` | The largest error on empty sky, in gray levels. With 0, no pixel changes | 1.5 times the standard deviation of the grain, with the scanner's noise |
| `--fine N` | The largest error around anything unexplained | A quarter of that deviation |
| `--polarity NAME` | `positive` for bright stars, or `negative` for dark ones | Whichever shows more stars |
| `--widest-patch N` | A patch up to N pixels each way isn't taken for fog, within the bounds in NOTES.md. Raise it for a large nebula | 256 |
| `--strip-rows N` | The rows in a strip, a multiple of 8. It changes no pixel or star | 128 |

A plate or an output may be `-`, for a pipe. A scan has to be a file, since it's read more than once. `pack` won't write over a scan. The exit code is 1 for a bad scan, a bad plate or a failed `verify`, and 2 for a wrong command line, a refused output or a file that can't be read or written, including standard output. Only `--help` exits with 101 if it can't be printed, and a pipe that's closed early ends a command quietly.

Where a patch can't be told from the fog, both get the fine limit, and so may the sky nearby. That covers up to four patches, however close, if each is within `--widest-patch` and half the scan's side, each is at least three times the grain, and together they cover at most a quarter of the scan. **More patches, or one beside a wide border, may be taken for fog,** and are then coarse.

The grain may clump, as it does in a fine scan, over up to a square of 8 pixels or a Gaussian that's 5 wide at half its height, under a scanner's own noise of up to twice the grain. Wider clumps are taken for smudges, and so is a scan that was enlarged by repeating each pixel more than 4 times each way. A scan that was scaled up from 8 bits needs a grain of at least half of one of its old gray levels. A scan may be sharpened, and may have a blank margin of up to an eighth of its side on each edge. The sky within 128 pixels of a margin may be fine.

**The list of stars can be spoiled,** with no warning, by grain that's beyond those bounds or clipped at white or black, by heavy dust, and by too few bright stars to learn the shape from, which takes nine. Stars are then missed, false or of the wrong brightness, though every pixel is still within its limit.

On four cores with AVX-512, a made-up negative of 24,000 by 24,000 pixels (1.15 GB) packs to 63 MB in about 1 second and 55 MB of memory. It's restored in about 1 second and 17 MB, which is hardly longer than the disk takes to store it. `bench/run.sh` makes three such plates and times them. Memory grows with the width and the cores, which `STET_CORES` sets, and hardly with the height, as `slow/memory.py` checks. No real plate has been tried yet.

## Cutting out regions
`restore`, `map` and `stars` take `--region LEFT,TOP,WIDTH,HEIGHT`, in pixels from 0,0 at the top left. What hangs over the plate's edge is dropped, and a comment in the PGM, such as `# origin 90 62`, gives its first pixel's place on the plate. Stars keep the plate's coordinates.

    ./starplate restore sky.plate corner.pgm --region -10,-10,200,100
    ./starplate cut sky.plate list.csv cuts   # writes cuts/NAME.pgm for each region

`cut` makes a new folder from a list of regions, which may overlap and come in any order. Either the plate or the list may be `-`. A name has 1 to 64 ASCII letters, digits, `_`, `+`, `-` and `.`, doesn't begin with `.`, and is used once.

    name,left,top,width,height
    M_31,24,40,8,8
    away,-10,0,10,80

It prints what remains of each region, how many stars are in it, and the largest error limit of its pixels. One that's outside the plate gets no file.

    name,left,top,width,height,stars,limit
    M_31,24,40,8,8,1,0
    away,,,,,,

The exit code is 2 for a bad line in the list, a folder that exists, or a `--region` that's outside the plate.

Every checksum is tested, but only the strips that a region touches are decoded, so taller strips make it cost more. `info` decodes a whole plate.

On the plate of 24,000 by 24,000, with the usual 128 rows to a strip, a region of 512 by 512 takes about a twentieth of the processor time of restoring it all to /dev/null, and a thousand of 100 by 100 take about as much as that restore. Cutting 184,000 of them takes about 20 seconds and 65 MB.

### Replacing a folder

    ./starplate cut sky.plate list.csv cuts --replace

The old folder stays as it is until the new one is complete. Then they're swapped, and the old one is deleted with everything in it, even a table that you redirected there. Links in it are removed, and never followed. A file or a link that has the folder's name is refused with exit code 2, and so is a folder that holds the plate or the list. An input that's piped in from the folder isn't noticed.

A replaced folder gets a new one's permissions and group, less any permission that the old one didn't give. So under `umask 077`, a folder of mode 755 comes back as 700.

**A folder that's shared with another group is refused** with exit code 2, as after `chgrp staff cuts` and `chmod 750 cuts`, since replacing it would lock that group out. To serve a folder to a group, put it in a parent that has the group and the setgid bit. Each new folder and picture there gets the group.

    mkdir served && chgrp staff served && chmod 2750 served
    umask 027
    ./starplate cut sky.plate list.csv served/cuts --replace

The swap is one step, except on a disk that can't do that, such as NFS, SMB or exFAT. There the folder is missing for a moment. If `cut` is killed just then, the next one puts the old folder back first.

**If something can't be deleted,** such as a file in a read-only subfolder, the new folder is still in place, and `cut` exits with 0 and gives no warning. The rest is deleted. What's left stays beside the folder in a hidden `.partial-tree-of-cuts`, which only you can open. Each later `--replace` tries again, or you can remove it by hand while no `cut` is running.

## Reading further
FORMAT.md describes the file, and NOTES.md says just what counts as a star or a smudge. To read the code, start at src/packing.stet. The lemmas in src/proofs/ can be skipped.

## What's proved
These cover the code that the commands run, for any input on which it doesn't panic. An *area* is 8 by 8 pixels, and has one limit. The *model* is the fog with the stars drawn on it. A *part* is a run of strips that one core packs.

**Every pixel is within its limit** (`Corrector.settle`, `develop` and `pixels_come_back`).
- Packing gives each pixel a correction that brings the model within its area's limit, however poor the model is.
- Restoring applies each pixel's own correction, with its own area's limit.
- Both draw the same model from the same fog, star shape and nearby stars.
- The way between them is only tested: that restoring gets the same corrections, limits and stars that packing used. `verify` checks the result for any one plate.

**What stands out from the estimated fog is fine** (`Corrector.settle`, against src/squares.stet).
- Packing sums what the model leaves unexplained over squares of 1, 2, 4, 8 and 16 pixels, which overlap by half. If a sum is beyond its threshold, the areas under that square and next to it get the fine limit.
- That the fog and the thresholds are right is only tested, and so is that empty sky stays coarse. A patch that's taken for fog doesn't stand out, and can be coarse.
- The fog at each place is a vote among 7 by 7 samples of the scan. One patch, within `--widest-patch` and half the scan's side, covers the centers of at most 4 of the 7 each way, on any side of 7 pixels or more (`Seats.around` and `Axis.of`). That the other samples outvote it is only tested, and so is a scan with a margin, whose outermost samples may not vote. Several patches can win the vote. That this is noticed, and that they're then fine, is only tested too.

**A star is listed once** (`Lister.advance` and src/strips.stet). Here, two fits are the same star if they're within half the shape's radius both across and down, which is about a star's width. Finding and fitting the stars is only tested.
- Each row's stars belong to exactly one strip. A strip lists all of its own and no others, and a plate that lists a star in the wrong strip is refused.
- No part lists a star twice. A fit is dropped only if there's another fit of the same star.
- No star is listed twice where two parts meet, provided that they found the same stars there. That's checked on every run.

**A region has what the plate has there** (src/regions.stet).
- A region keeps just those of its pixels that are on the plate, and is copied exactly from the restored rows. That the right rows are restored and put in their place is only tested.
- A star is in a region exactly when its nearest pixel is. So regions that tile a plate have each of its stars once. Printing and counting them is only tested.
- In a list that `cut` accepts, the names all differ, and none is empty, has a slash or begins with a dot (`catalog.parse`).

**Files are checked before they're changed** (src/main.stet). The checks below are proved to have passed first. That they recognize an input or a scan is only tested.
- No command saves or prints its answer before checking that its output isn't its input. `pack` also checks that its output isn't a scan.
- `cut` replaces a folder only with `--replace`, and only after checking that it holds neither the plate nor the list.
- A file or a folder that you name as the output is changed only by saving it whole. That doesn't cover a pipe or a redirection with `>`, where a command that fails can leave part of its answer.
- `cut` succeeds exactly when saving its folder does. Its scratch file is unlinked before it's used.

**The rest.**
- A part has under 4,096 rows plus one strip, however tall the scan is, and the buffer that the scan is read through never grows. The total memory is only measured.
- Reading a plate never succeeds if reading any of its sections failed, or without looking for extra bytes at its end.
- No bytes can crash the parsing of a scan's header or a plate's.

## What's checked on every run
- Packing reads back the header and each list of stars before it writes them.
- It writes a part only if that has the very stars that the part above passed on.
- Each read of a scan tests that its size and modification time are as they were when it was opened.
- Reading a plate tests each section's checksum. `verify` checks the limits of any one plate against its scan.

## What's only tested
- That the corrections, and which areas are fine, are decoded as they were encoded.
- That a scan's rows reach the window, and that restoring gives each row of areas the header's limits and its own stars, and puts it in its place. Whole plates are compared with plain loops, and the code for files with the code for pipes.
- That the vector code gives just what plain loops do. The tests keep plain versions of the drawing, the measuring, the searches, the fitting and the encoding, and the checksums of some large plates that earlier versions packed.
- Estimating the fog, the grain, its clumps, a scanner's noise, sharpening and margins, the thresholds that follow from them, that up to four patches within the bounds are wholly fine, that areas are fine where the fog is in doubt, and that empty sky stays coarse.
- Finding the polarity, learning, finding and fitting stars, and that the parts of an unchanging scan do agree.
- That a region's pixels, map and stars, and `cut`'s files and table, are what looking through the whole plate's gives, though strips are skipped. Which regions and lists are accepted.
- That `cut` leaves a complete folder or none, after damage, a signal, a crash, a failing disk or another `cut` at the same time.
- That `--replace` then leaves the old folder or the new one, that the new one has nothing stale, and that no link is followed. That a folder is refused for its group just when that matters.
- That restoring a tall plate holds no more areas, stars or pixels than a short one.
- That damage shows in a checksum, that an output which is the input or a scan is recognized under any name or redirection, that a crash or a failing disk leaves the old output or the new one, and that Ctrl-C leaves nothing else.
- The exit codes, including those for a full disk.

Time and real memory are measured by hand, with `bench/run.sh`, `slow/memory.py` and `slow/regions.py`.
