# Star Plate Packer

`starplate` stores a scanned sky photograph as a smooth fog, a list of stars that share one learned shape, and rounded corrections. Empty sky is rounded coarsely. Whatever the fog and the stars don't explain, such as a galaxy, a meteor or a scratch, is rounded finely. Every restored pixel is within the limit of its area.

## Running it
Scans are binary PGM files of 8 or 16 bits, either positives or negatives.

    stet build -o tmp/starplate
    cd tmp
    python3 ../demo/make_sky.py > sky.pgm     # a made-up negative to try

    ./starplate pack sky.pgm sky.plate
    ./starplate restore sky.plate restored.pgm
    ./starplate verify sky.pgm sky.plate      # checks every pixel against its limit
    ./starplate stars sky.plate > stars.csv   # x,y,brightness
    ./starplate map sky.plate fine.pgm        # white where the limit is fine
    ./starplate info sky.plate

`pack` takes these options:

| Option | Meaning | Default |
|-|-|-|
| `--coarse N` | The largest error on empty sky, in gray levels. With 0, no pixel changes | 1.5 times the grain's standard deviation |
| `--fine N` | The largest error around anything unexplained | A quarter of that deviation |
| `--polarity NAME` | `positive` for bright stars, or `negative` for dark ones | Whichever shows more stars |
| `--widest-patch N` | A patch up to N pixels each way isn't taken for fog. Raise it for a large nebula | 256 |
| `--strip-rows N` | The rows in a strip, a multiple of 8. It changes no pixel or star | 128 |

A plate or an output may be `-`, for a pipe. A scan has to be a file, since it's read more than once. The exit code is 1 for a bad scan, a bad plate or a failed `verify`, and 2 for a wrong command line or a file that can't be read or written.

On four cores with AVX-512, a made-up negative of 24,000 by 24,000 pixels (1.15 GB) packs to 63 MB in about 1 second and 55 MB of memory. It's restored in about 1 second and 17 MB, which is hardly longer than the disk takes to store it. `bench/run.sh` makes three such plates and times them. Memory grows with the width and the cores, which `STET_CORES` sets, and hardly with the height. No real plate has been tried yet.

FORMAT.md describes the file, and NOTES.md says just what counts as a star or a smudge. To read the code, start at src/packing.stet.

## What's proved
- A run of pixels that's rounded and then restored, with the same model and limit, comes back within that limit, however poor the model is. So does a pixel that takes the 16-bit shortcut for empty sky, which is open to any within three limits of the model, up to 32,766 gray levels.
- Protecting a patch makes the areas under it and next to it fine, and never makes a fine area coarse.
- The stars of each row are listed by exactly one strip, and a strip lists no star from any other row.
- No bytes can crash the parsing of a scan's header or a plate's.

## What's only tested
- That restoring gets the same model, limits and corrections that packing used. `verify` checks the whole promise for any one plate.
- That an area takes the shortcut only if all its pixels may, and that its codes are packed and unpacked in the right places.
- That the vector code gives just what plain loops do. The tests keep plain versions of the drawing, the measuring, the searches, the fitting and the encoding, and the checksums of some plates that the first version packed.
- Estimating the fog and the grain, and finding the patches that stand out.
- Learning and fitting stars, and that neighboring strips agree on where a star is.
- That a damaged plate is refused, that inputs aren't overwritten, and that a crash or a failing disk leaves the old output or the new one. Checksums are checked on every read.

Time and memory were measured by hand.
