# Reviews

## 2027-01-09, at aefb79c

### Bugs
**1. Patches that don't touch can be taken for fog, and get the coarse limit.** This scan has two patches of 240 by 240, each ten deviations above the grain, with 24 pixels of empty sky between them.

    python3 - > two.pgm <<'END'
    import random, sys
    r = random.Random(1)
    inside = lambda x, y: y < 240 and (x < 240 or 264 <= x < 504)
    sys.stdout.buffer.write(b"P5\n1536 1536\n65535\n" + b"".join(
        round(r.gauss(12000 + 2000 * inside(x, y), 200)).to_bytes(2, "big")
        for y in range(1536) for x in range(1536)))
    END
    starplate pack two.pgm two.plate
    starplate map two.plate first.pgm --region 0,0,240,240

- Right answer: `first.pgm` is all white. SPEC.md says that such a patch always gets the finer limit. Each is within the bounds of rule 2 in NOTES.md, which excuses only "patches that touch".
- What it did: 80% of the first patch is coarse, with errors of up to 297 where the fine limit is 49. There's no warning, and `verify` passes. Either patch alone is wholly fine, and so are both with `--widest-patch 504`.
- It isn't just the corner, or equal patches. Four of 256 by 256 in the middle of a plate are 11% to 22% coarse when they're 24 pixels apart, and 6% when they're 64 apart. With the second patch above three times as high, the first is still 79% coarse. One dark patch of 256 that's 24 pixels from a black border of 128 is 14% coarse. Pairs and fours fail in clumped grain too.

**2. `cut --replace` refuses the user's own folder if it's shared with a group,** such as a web server's. Here `staff` is any group but the one that a new folder would get.

    starplate cut sky.plate list.csv cuts
    chgrp staff cuts && chmod 750 cuts
    starplate cut sky.plate list.csv cuts --replace

- Right answer: the folder is replaced. The ticket says "If FOLDER is a folder, the new one takes its place", and this is none of the refusals that README.md and NOTES.md list.
- What it did: it printed `"cuts": access is denied` and exited with 2, even for root, who owned the folder. Nothing was lost. Mode 775 is refused too. Modes 755 and 700 are replaced, and lose the group. Only root was tried.

### For the owner to decide
README.md or NOTES.md allows each of these, and each was seen to exit with 0 and no warning.
- **`--replace` deletes an input that's piped in.** After `cut <(cat cuts/sky.plate) list.csv cuts --replace` the plate is gone, and so is the list after `cat cuts/list.csv | starplate cut sky.plate - cuts --replace`. A table that's redirected into the folder is lost too.
- **`restore` and `map` write over an original scan,** as in `map sky.plate sky.pgm`. Only `pack` refuses to.
- **What `--replace` can't delete stays in a hidden folder.** With an immutable file in the old folder, each run succeeded and left it there. A script can't tell that a withdrawn picture is still on the disk.
- **Dust can displace the stars.** A negative with 600 stars and 900 pinholes was taken for a positive, and listed 838 pinholes and no star. `--polarity` is the way around that. With 500 dark specks 2 pixels wide among 600 stars 8 wide, it listed 467 specks and 40 stars, and no option sets the shape.
- **Without nine bright stars, wide stars are missed or get a wrong brightness.** Of eight stars 20 pixels wide and 3,000 high, six were listed at about a fifth of that. Of 100 stars 16 wide and 2.5 to 4 times the grain, none was listed.

### What else was tried, with no bug found
- 11,000 random scans of 1 to 1,100 pixels a side, with odd white levels, limits, strips and cores. None panicked or broke a limit, and the pixels, maps and stars didn't depend on the strips. Regions, `cut`'s files and its table matched the whole plate's.
- Skies with known stars from 1.5 to 21 pixels wide: saturated, trailed, crowded, sharpened, streaked, framed in black, and on the seams of strips. No star was listed twice.
- 1,800 lone patches at five or more times the grain, on small, sloping and vignetted scans. All were wholly fine.
- 600 plates that were damaged, cut short or lengthened, which were all refused, and 5,000 forged with right checksums, of which none caused a panic.
- `--replace` under 120 signals, including SIGKILL, and three at a time. The folder was always wholly old or new. Also odd names and lists, links, a folder 1,500 deep, and a closed or full standard output.
- A scan that's touched or renamed over while it's packed, scans of 1 by 20,000,000 both ways, and `slow/regions.py`.

Not tried: a real plate, another user's folder, a mount, or a disk that can't swap folders.
