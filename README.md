# Star Plate Packer

`starplate` makes scans of old glass sky photographs small enough for an archive to store and serve. It packs a scan into a file called a *plate*, and restores the scan from that. Packing loses a little, but every restored pixel is within a known number of gray levels of the original.

It describes a scan in these terms:
- The *fog* is the smooth, uneven background behind the stars.
- The *grain* is the random speckle of the photograph's emulsion. Its size is its standard deviation, in gray levels.
- The *stars* all share one shape, which is learned from the scan, so each needs only a position and a brightness.
- A *patch*, or smudge, is anything that the fog and the stars don't explain, such as a galaxy, a meteor or a scratch.
- An *area* is a square of 8 by 8 pixels, counted from the top left. Each has a *limit*, which is the largest error that its pixels may have. Empty sky gets the *coarse* limit, and the areas around a patch get the smaller *fine* one.
- A *strip* is a band of rows. The program works a few strips at a time, so it needs little memory.

A plate holds the fog, the stars, and a correction for each pixel that's rounded as far as its area's limit allows.

## Packing, restoring and verifying a scan
Build the program from the top of this project. The other examples all run in the folder `tmp`, in the order shown.

```sh
stet build -o tmp/starplate
cd tmp
```

A scan is a binary PGM file of 8 or 16 bits, and may be a positive or a negative. These commands draw a made-up negative, pack it, and restore it.

```sh
python3 ../demo/make_sky.py > sky.pgm
./starplate pack sky.pgm sky.plate
./starplate restore sky.plate restored.pgm
```

`verify` compares every pixel of a plate with the original scan, and fails if any is beyond its limit.

```sh
./starplate verify sky.pgm sky.plate
```
```text
coarse areas: largest error 299, limit 299
fine areas: largest error 49, limit 49
```

`pack` takes these options:

| Option | Meaning | Default |
|-|-|-|
| `--coarse N` | The largest error on empty sky, in gray levels. With 0, no pixel changes. | 1.5 times the grain, counting the scanner's own noise |
| `--fine N` | The largest error around a patch. | A quarter of the grain |
| `--polarity NAME` | `positive` for bright stars, or `negative` for dark ones. | Whichever shows more stars |
| `--widest-patch N` | A patch of up to N pixels each way isn't taken for fog, within the [limits](#limits-and-warnings) below. Raise it for a large nebula. | 256 |
| `--strip-rows N` | The rows in a strip, which must be a multiple of 8. It changes no pixel or star. | 128 |

A plate or an output may be `-`, which means standard input or output. A scan has to be a file, since it's read more than once. No command writes over its own input, and `pack` won't write over any scan.

The exit code is 1 for a bad scan, a bad plate or a failed `verify`. It's 2 for a wrong command line, a refused output, or a file that can't be read or written, including standard output. Only `--help` exits with 101 if it can't be printed. A pipe that's closed early ends a command quietly.

## Looking into a plate
`info` decodes a whole plate, and describes it.

```sh
./starplate info sky.plate
```
```text
scan: 1024 by 768, negative, white at 65535
stars: 287
coarse limit: 299
fine limit: 49, on 12.3% of the areas
packed: 107935 bytes, 1.10 bits per pixel
```

`stars` lists the stars from top to bottom, as CSV with the columns `x`, `y` and `brightness`. `map` draws a picture that's white where the limit is fine, and black where it's coarse.

```sh
./starplate stars sky.plate > stars.csv
./starplate map sky.plate fine.pgm
```

## Cutting out regions
`restore`, `map` and `stars` take `--region LEFT,TOP,WIDTH,HEIGHT`, in pixels from 0,0 at the top left. What hangs over the plate's edge is dropped, and if nothing remains the exit code is 2. A region's picture always has a comment, such as `# origin 90 62`, that gives its first pixel's place on the plate. Stars keep the plate's coordinates.

```sh
./starplate restore sky.plate corner.pgm --region -10,-10,200,100
```

`cut` takes a list of regions, which may overlap and come in any order, and makes a new folder with a picture `NAME.pgm` for each. A name has 1 to 64 ASCII letters, digits, `_`, `+`, `-` and `.`, doesn't begin with `.`, and is used once. Either the plate or the list may be `-`.

```sh
cat > list.csv <<END
name,left,top,width,height
M_31,24,40,8,8
corner,-10,-10,60,60
away,-10,0,10,80
END
./starplate cut sky.plate list.csv cuts
```
```text
name,left,top,width,height,stars,limit
M_31,24,40,8,8,0,49
corner,0,0,50,50,1,299
away,,,,,,
```

The table that it prints gives what remains of each region, how many stars are in it, and the largest limit of its pixels. A region that's outside the plate gets a line of commas and no picture. The exit code is 2 if the list has a bad line, or if the folder already exists.

### Replacing a folder
With `--replace`, the new folder takes the place of an old one.

```sh
./starplate cut sky.plate list.csv cuts --replace
```

The old folder stays as it is until the new one is complete. Then they're swapped, and the old one is deleted. Links in it are removed, and never followed. `cut` refuses with exit code 2 if a file or a link has the folder's name, or if the folder holds the plate or the list.

A replaced folder gets a new one's permissions and group, less any permission that the old one didn't give. To serve a folder to a group, put it in a parent that has the group and the setgid bit. Each new folder and picture there gets the group.

```sh
group=$(id -gn)   # Put the group's name here.
mkdir served && chgrp "$group" served && chmod 2750 served
(umask 027 && ./starplate cut sky.plate list.csv served/cuts --replace)
```

## Limits and warnings
**No real photograph has been tried yet.** Every test and measurement uses made-up skies.

**A patch may be taken for fog, and is then coarse.** The program allows for up to four patches, however close together. Each has to be within `--widest-patch` and half the scan's side, and at least three times the grain, and together they may cover at most a quarter of the scan. Where such a patch can't be told from the fog, both get the fine limit, and so may the sky nearby. Patches beyond those bounds, or one beside a wide border, may be taken for fog. NOTES.md says when a faint patch can be missed too.

**The grain has to be within these bounds.**
- It may clump, as it does in a fine scan, over up to a square of 8 pixels or a Gaussian that's 5 wide at half its height. The scanner may add noise of its own, up to twice the grain.
- Wider clumps are taken for smudges, and so is a scan that was enlarged by repeating each pixel more than 4 times each way.
- A scan that was scaled up from 8 bits needs a grain of at least half of one of its old gray levels.
- A scan may be sharpened, and may have a blank margin of up to an eighth of its side on each edge. The sky within 128 pixels of a margin may get the fine limit.

**The list of stars can be spoiled, with no warning.** The causes are grain that's beyond those bounds or clipped at white or black, heavy dust, and fewer than nine bright stars to learn the shape from. Stars are then missed, false or of the wrong brightness, though every pixel is still within its limit.

**An output file that exists is replaced.** Only `pack` spares a scan, so `restore` and `map` will write over an original. Output to a pipe stops where damage is found, and the exit code says so.

**`--replace` needs some care.**
- It deletes everything in the old folder, even a table that you redirected there, or an input that you piped in from there.
- It can make a folder private. Under `umask 077`, a folder of mode 755 comes back as 700.
- It refuses a folder that's shared with another group, as after `chgrp staff cuts` and `chmod 750 cuts`, since replacing it would lock that group out. The exit code is 2. Use a parent with the setgid bit, as shown above.
- The swap is one step, except on a disk that can't do that, such as NFS, SMB or exFAT. There the folder is missing for a moment. If `cut` is killed just then, the next one puts the old folder back first.
- If something can't be deleted, such as a file in a read-only subfolder, the new folder is still in place, and `cut` exits with 0 and gives no warning. The rest is deleted. What's left stays beside the folder in a hidden `.partial-tree-of-cuts`, which only you can open. Each later `--replace` tries again, or you can remove it by hand while no `cut` is running.

## Speed and memory
On four cores with AVX-512, a made-up negative of 24,000 by 24,000 pixels (1.15 GB) packs to 63 MB in about 1 second and 55 MB of memory. It's restored in about 1 second and 17 MB, which is hardly longer than the disk takes to store it. Memory grows with the scan's width and the number of cores, which `STET_CORES` sets, and hardly with its height.

To get a region, the program tests every checksum in the plate, but decodes only the strips that the region touches. So taller strips make it cost more. On that plate, with the usual 128 rows to a strip, a region of 512 by 512 takes about a twentieth of the processor time of restoring it all to /dev/null. A thousand regions of 100 by 100 take about as much as that restore, and cutting 184,000 of them takes about 20 seconds and 65 MB.

These are measured by hand, with `bench/run.sh`, `slow/memory.py` and `slow/regions.py`.

## What's proved
The compiler proves these statements about the code that the commands run. They hold for any input, unless the program stops on an internal error. Each covers some steps of the work, and the steps that are only tested are named beside it.

**Every pixel is within its limit.**
- Packing draws the fog and the stars, and gives each pixel a correction that brings that drawing within its area's limit, however poor the drawing is.
- Restoring applies each pixel's own correction, with its own area's limit.
- Given the same fog, star shape and nearby stars, packing and restoring make the same drawing.
- It's only tested that restoring gets the same corrections, limits and stars from the file that packing used. `verify` checks the result for any one plate.

**What stands out from the estimated fog gets the fine limit.**
- Packing adds up what the drawing leaves unexplained, over squares of 1, 2, 4, 8 and 16 pixels that overlap by half. If a sum is beyond the threshold that's been set for grain, the areas under that square and next to it get the fine limit.
- It's only tested that the fog and the thresholds are right, and that empty sky stays coarse. A patch that's taken for fog doesn't stand out, and can be coarse.
- The fog at each place is a vote among 7 by 7 samples of the scan. One patch that's within `--widest-patch` and half the scan's side covers the centers of at most 4 of the 7 each way, on any side of 7 pixels or more.
- It's only tested that the other samples outvote that patch. So is a scan with a margin, whose outermost samples may not vote. Several patches can win the vote, and it's only tested that this is noticed, and that they're then fine.

**A star is listed once.** The program fits the star's shape to each bright spot. Two fits count as the same star if they're within half the shape's radius both across and down, which is about a star's width. Finding and fitting the stars is only tested.
- Each row's stars belong to exactly one strip. A strip lists all of its own and no others, and a plate that lists a star in the wrong strip is refused.
- Each core packs a run of strips, and lists no star twice in that run. It drops a fit only if there's another fit of the same star.
- No star is listed twice where two runs meet, provided that both found the same stars there. That's checked whenever a scan is packed.

**A region has what the plate has there.**
- A region keeps just those of its pixels that are on the plate, and is copied exactly from the restored rows. It's only tested that the right rows are restored and put in their place.
- A star is in a region exactly when its nearest pixel is. So regions that tile a plate have each of its stars once. Printing and counting them is only tested.
- In a list that `cut` accepts, the names all differ, and none is empty, has a slash or begins with a dot.

**Files are checked before they're changed.** It's proved that these checks have passed first. It's only tested that they recognize an input or a scan.
- No command saves or prints its answer before checking that its output isn't its input. `pack` also checks that its output isn't a scan.
- `cut` replaces a folder only with `--replace`, and only after checking that it holds neither the plate nor the list.
- A file or a folder that you name as the output is changed only by saving it whole. That doesn't cover a pipe or a redirection with `>`, where a command that fails can leave part of its answer.
- `cut` succeeds exactly when saving its folder does. The temporary file that it gathers pictures in loses its name before it's used.

**A few smaller things are proved too.**
- A core's run of strips has under 4,096 rows plus one strip, however tall the scan is, and the buffer that the scan is read through never grows. The total memory is only measured.
- Reading a plate never succeeds if reading any section of the file failed, or without looking for extra bytes at its end.
- No bytes can crash the reading of a scan's header or a plate's.

## What's checked whenever the program runs
- Packing reads back the plate's header and each list of stars before it writes them.
- It writes a run of strips only if that run found the very stars that the one above passed on to it.
- Each read of a scan checks that its size and modification time are as they were when it was opened.
- Reading a plate checks the checksum of each section of the file.

## What's only tested
- The corrections, and which areas are fine, are decoded as they were encoded.
- Packing reads the right rows of the scan. Restoring gives each row of areas the plate's limits and its own stars, and puts it in its place. Whole plates are compared with a plain, slow version, and the code for files with the code for pipes.
- The fast vector code gives just what plain loops do. The tests keep plain versions of the drawing, the measuring, the searches, the fitting and the encoding, and the checksums of some large plates that earlier versions packed.
- The fog and the grain are estimated well, along with clumps, a scanner's noise, sharpening and margins, and the thresholds follow from them.
- Up to four patches within the bounds are wholly fine, areas are fine where a patch could pass for the fog, and empty sky stays coarse.
- The polarity is found, the stars are learned, found and fitted, and the cores agree about the stars of a scan that doesn't change.
- A region's pixels, map and stars, and `cut`'s pictures and table, are what looking through the whole plate gives, though strips are skipped. The right regions and lists are accepted.
- `cut` leaves a complete folder or none after damage, a signal, a crash, a failing disk or another `cut` at the same time.
- `--replace` then leaves the old folder or the new one, the new one has nothing stale, and no link is followed. A folder is refused for its group just when that matters.
- Restoring a tall plate holds no more areas, stars or pixels in memory than a short one.
- Damage shows in a checksum, and an output that's the input or a scan is recognized under any name or redirection.
- A crash or a failing disk leaves the old output or the new one, and Ctrl-C leaves nothing else.
- The exit codes are right, including those for a full disk, and the examples on this page run as shown.

## For programmers
FORMAT.md describes the packed file. NOTES.md has the rules that must always hold, and the details that this page leaves out, such as just what counts as a star or a patch.

To read the code, start at src/packing.stet, and at src/survey.stet for how the fog and the grain are found. The commands are in src/main.stet. The lemmas in src/proofs/ can be skipped. `stet prove --thorough` proves the claims, and `stet test --thorough --scripts` runs the tests.

| Rule | Its claims | Its main tests, in src/ |
|-|-|-|
| Pixels keep their limits | `Corrector.settle`, `develop`, `pixels_come_back` | packing.tests |
| Patches are fine | `Corrector.settle` against src/squares.stet, `Seats.around`, `Axis.of` | smudges.tests, patches.tests |
| Grain is allowed for | None | texture.tests, sharpening.tests, margins.tests |
| A star is listed once | `Lister.advance`, src/strips.stet | listing.tests |
| Regions match the plate | src/regions.stet, `catalog.parse` | regions.tests, cutting.tests |
| Files are kept safe | src/main.stet, src/safeguards.stet | safeguards.tests, folders.tests |
| Damage is refused | src/restoring.stet | damage.tests |
| Old plates still restore | None | compatibility.tests |
