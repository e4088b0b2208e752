# Reviews
Each review tells of the program as it was then. The bugs in both have since been mended, except that a group's folder is still refused, now with the reason. README.md gives the bounds that remain.

## 2027-01-09, second review, at ce36738
This one looked at grain that's less tidy than the tests', at a scan's margins, and at the system's limits. The first review's two bugs, below, haven't been mended.

### Bugs
**1. Clumped grain under a little scanner noise gives more false stars than real ones.** This `clumpy.py` draws 64 stars on grain of 200 that clumps over a square of 6. It takes the independent noise to add, and the width of a blank margin.

    import random, sys
    r, N, noise, margin = random.Random(1), 1024, int(sys.argv[1]), int(sys.argv[2])
    g = [[r.gauss(0, 200 / 6) for x in range(N + 5)] for y in range(N + 5)]
    for _ in "xy": g = list(zip(*([sum(row[x:x + 6]) for x in range(N)] for row in g)))
    star = lambda x, y: 8000 / 2 ** (((x % 120 - 90) ** 2 + (y % 120 - 90) ** 2) / 25)
    def pixel(x, y):
        if min(x, y, N - 1 - x, N - 1 - y) < margin: return r.gauss(2000, 20)
        return r.gauss(12000 + g[y][x] + star(x, y), noise)
    sys.stdout.buffer.write(b"P5\n1024 1024\n65535\n" + b"".join(
        round(pixel(x, y)).to_bytes(2, "big") for y in range(N) for x in range(N)))

Run `python3 clumpy.py 60 0 > a.pgm`, `starplate pack a.pgm a.plate` and `starplate info a.plate`.

- Right answer: 64 stars, a coarse limit near 313, and hardly any fine areas. README.md allows clumps up to a square of 8, and NOTES.md says that a star stands six of the deviations that the grain really has, "clumps included". These clumps are alike all over, and the stars aren't crowded.
- What it did: it listed 187 stars, of which 123 are false. The coarse limit is 218, 81% of the areas are fine, and the plate takes 327 KB. There's no warning. With noise of 40 it gives 64 stars, 306, 0.0% and 86 KB.
- It also fails with noise of 100 or 200, and with Gaussian clumps of 3 to 5 under noise of 100. It isn't just small plates: a negative of 8,192 by 8,192 with 5,000 stars listed 9,251 false ones.
- Clumped grain with no added noise fails likewise in two cases. With 300 stars, 688 false ones were listed on an 8-bit scan with a grain of 1 that was scaled up to 16 bits, and 822 on a negative whose sky is one deviation below white.

**2. On a small scan that has been sharpened, marks that stand out get the coarse limit.** This `sharp.py` draws sharpened grain of 200, a speck of one pixel at 6.5 times that, and a faint patch of 64 by 64.

    import random, sys
    r, N = random.Random(1), int(sys.argv[1])
    g = [[r.gauss(0, 200 / 29 ** .5) for x in range(450)] for y in range(450)]
    def light(x, y):
        if (x, y) == (300, 300): return 1300
        grain = 5 * g[y][x] - g[y - 1][x] - g[y + 1][x] - g[y][x - 1] - g[y][x + 1]
        return grain + 70 * (96 <= x < 160 and 96 <= y < 160)
    sys.stdout.buffer.write(b"P5\n%d %d\n65535\n" % (N, N) + b"".join(
        round(12000 + light(x, y)).to_bytes(2, "big") for y in range(N) for x in range(N)))

Run `python3 sharp.py 447 > b.pgm`, and then `pack` and `info`.

- Right answer: both marks are fine, by rule 2 in NOTES.md, which holds "on a scan of any size". Over a square of 16, the patch is 23 of this grain's deviations, where five are enough. The coarse limit is about 300, by README.md.
- What it did: no area is fine, and the coarse limit is 398. There's no warning, and `verify` passes. With `sharp.py 448`, which has the same pixels and one more row and column, both marks are wholly fine and the limit is 296.

**3. A blank margin around clumped grain gives false stars all over the sky.** Run `python3 clumpy.py 0 60 > c.pgm`, and then `pack` and `info`. The margin stands for clear glass, or the scanner's holder.

- Right answer: 64 stars and a coarse limit near 300, with the empty sky coarse, which is what a margin of 40 gives. NOTES.md takes the clumps to be alike all over a plate, but a margin that has those very clumps, at a tenth of the strength, spoils the sky too.
- What it did: it listed 139 stars, of which 75 are false. The coarse limit is 198, 89% of the areas are fine, and the plate takes 293 KB instead of 109. There's no warning.
- It's worst where the margin is about a sixteenth of the side, as was seen at 1,024, 2,048 and 4,096 pixels. A round field in a blank square failed too.

### For the owner to decide
Each was seen to exit with 0 and no warning.
- **A nebula beyond `--widest-patch` loses its detail.** At ten times the grain, a patch of 400 by 400 is 41% coarse, and a band of 2,000 by 240 is 53% coarse. NOTES.md allows that, but nothing tells the user to raise the option.
- **Grain beyond README.md's bounds spoils the list of stars,** where README.md says only that it's "taken for smudges". Among 100 stars, Gaussian clumps of 7 gave 115 false ones. Where each pixel of grain was repeated 6 times each way, no star was listed.
- **A faint trail gives false stars,** as NOTES.md says. One at 2.5 times the grain gave 24 among 100.
- **A black border makes a negative 20 times slower to pack.** With stars 10 pixels wide, 24,000 by 24,000 takes 0.5 seconds, and 12 with a border of 200 pixels at level 10 with noise of 20.
- **`--replace` can make a served folder private.** Under `umask 077`, a folder of mode 755 comes back as 700. No document says which permissions it gets.

### What else was tried, with no bug found
- Stars that are rings, have wide wings or saturate softly, on a grid of ruled lines, on banded rows or columns, and in crowds. No star was listed twice.
- Grain whose strength varies eightfold across a plate, that clumps one way only, or that's repeated up to 4 times. Also 8-bit scans with a grain of 0.1 to 5.
- 700 lone patches that are flat, sloped, domed, striped or rough, with several values of `--widest-patch`. The only coarse ones were on sharply curved fog, or where the scan was clipped to black.
- A scan of 4.6 GB, packed with `--coarse 0`, verified, and cut as one region. The pixels were the same.
- 1 to 256 cores, two packs to one name at once, Ctrl-C during a slow pack, and a limit on file size. With only 8 to 12 open files allowed, `cut` fails and leaves its hidden folder until the next run.
- Names of 255 bytes or that aren't UTF-8, an output that's appended to or is a broken link, a replaced plate's owner and mode, and a plate that's reached in the old folder through a link or `/dev/fd`.

Not tried: a real plate, a user other than root, a mount, or a disk that can't swap folders.

## 2027-01-09, at aefb79c

### Bugs
**1. Patches that don't touch can be taken for fog, and get the coarse limit.** This scan has two patches of 240 by 240, each ten deviations above the grain, with 24 pixels of empty sky between them.

    python3 - > two.pgm <<'END'
    import random, sys
    r = random.Random(1)
    inside = lambda x, y: y < 240 and (x < 240 or 264 <= x < 504)
    sys.stdout.buffer.write(b"P5\n1536 1536\n65535\n" + b"".join(
        round(r.gauss(12000 + 2000 * inside(x, y), 200)).to_bytes(2, "big")
        for y in range(1536) for x in range(1536)))
    END
    starplate pack two.pgm two.plate
    starplate map two.plate first.pgm --region 0,0,240,240

- Right answer: `first.pgm` is all white. SPEC.md says that such a patch always gets the finer limit. Each is within the bounds of rule 2 in NOTES.md, which excuses only "patches that touch".
- What it did: 80% of the first patch is coarse, with errors of up to 297 where the fine limit is 49. There's no warning, and `verify` passes. Either patch alone is wholly fine, and so are both with `--widest-patch 504`.
- It isn't just the corner, or equal patches. Four of 256 by 256 in the middle of a plate are 11% to 22% coarse when they're 24 pixels apart, and 6% when they're 64 apart. With the second patch above three times as high, the first is still 79% coarse. One dark patch of 256 that's 24 pixels from a black border of 128 is 14% coarse. Pairs and fours fail in clumped grain too.

**2. `cut --replace` refuses the user's own folder if it's shared with a group,** such as a web server's. Here `staff` is any group but the one that a new folder would get.

    starplate cut sky.plate list.csv cuts
    chgrp staff cuts && chmod 750 cuts
    starplate cut sky.plate list.csv cuts --replace

- Right answer: the folder is replaced. The ticket says "If FOLDER is a folder, the new one takes its place", and this is none of the refusals that README.md and NOTES.md list.
- What it did: it printed `"cuts": access is denied` and exited with 2, even for root, who owned the folder. Nothing was lost. Mode 775 is refused too. Modes 755 and 700 are replaced, and lose the group. Only root was tried.

### For the owner to decide
README.md or NOTES.md allows each of these, and each was seen to exit with 0 and no warning.
- **`--replace` deletes an input that's piped in.** After `cut <(cat cuts/sky.plate) list.csv cuts --replace` the plate is gone, and so is the list after `cat cuts/list.csv | starplate cut sky.plate - cuts --replace`. A table that's redirected into the folder is lost too.
- **`restore` and `map` write over an original scan,** as in `map sky.plate sky.pgm`. Only `pack` refuses to.
- **What `--replace` can't delete stays in a hidden folder.** With an immutable file in the old folder, each run succeeded and left it there. A script can't tell that a withdrawn picture is still on the disk.
- **Dust can displace the stars.** A negative with 600 stars and 900 pinholes was taken for a positive, and listed 838 pinholes and no star. `--polarity` is the way around that. With 500 dark specks 2 pixels wide among 600 stars 8 wide, it listed 467 specks and 40 stars, and no option sets the shape.
- **Without nine bright stars, wide stars are missed or get a wrong brightness.** Of eight stars 20 pixels wide and 3,000 high, six were listed at about a fifth of that. Of 100 stars 16 wide and 2.5 to 4 times the grain, none was listed.

### What else was tried, with no bug found
- 11,000 random scans of 1 to 1,100 pixels a side, with odd white levels, limits, strips and cores. None panicked or broke a limit, and the pixels, maps and stars didn't depend on the strips. Regions, `cut`'s files and its table matched the whole plate's.
- Skies with known stars from 1.5 to 21 pixels wide: saturated, trailed, crowded, sharpened, streaked, framed in black, and on the seams of strips. No star was listed twice.
- 1,800 lone patches at five or more times the grain, on small, sloping and vignetted scans. All were wholly fine.
- 600 plates that were damaged, cut short or lengthened, which were all refused, and 5,000 forged with right checksums, of which none caused a panic.
- `--replace` under 120 signals, including SIGKILL, and three at a time. The folder was always wholly old or new. Also odd names and lists, links, a folder 1,500 deep, and a closed or full standard output.
- A scan that's touched or renamed over while it's packed, scans of 1 by 20,000,000 both ways, and `slow/regions.py`.

Not tried: a real plate, another user's folder, a mount, or a disk that can't swap folders.
