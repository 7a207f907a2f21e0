# Reviews

## 2027-01-07, of b3515db
Three bugs, worst first. All of the images are made up.

**Tried, and found right:** flats of ones, zeros, 1e-95 and 1e100, and ones that are cut short, linked or piped. Fluxes under vignetting, steps, stripes and dust, with and without read noise. Extreme options, odd reference files, a full disk, and pixels of 1.99 and 2.01 to 1 at the pole. Searches of a catalog that's linked, doubled or a search's own output. Plates of up to 4096 x 4096 with 30,000 references, and large circles on a grainy one. Nothing panicked, and no run took over 15 seconds.

### Bug 1. References without pixels can spoil the positions and the magnitudes, with small stated errors
**Input.** This writes an undistorted plate of 4,096 separate stars, at 1 arcsecond a pixel, whose zero point is 25. Every reference is right, to 0.3 arcseconds each way. Five near a corner give all four coordinates. The rest give only `ra` and `dec`, as README.md allows, and 20,000 of them are too faint for the plate, as in a modern catalog. Run it, and then `starcat plate --references references.csv`.

```python
import math, random
rng, side = random.Random(1), 2048
stars = [(x + rng.uniform(-8, 8), y + rng.uniform(-8, 8), rng.uniform(12.5, 15))
         for x in range(16, side, 32) for y in range(16, side, 32)]
light = [[900] * side for _ in range(side)]
for sx, sy, m in stars:
    for y in range(int(sy) - 6, int(sy) + 8):
        for x in range(int(sx) - 6, int(sx) + 8):
            light[y][x] += 10 ** (10 - 0.4 * m) / 9.05 * math.exp(-math.dist((x, y), (sx, sy)) ** 2 / 2.88)
with open("plate", "w") as file:
    for row in light: print(*(round(rng.gauss(c, c**0.5)) for c in row), file=file)

def place(x, y):
    east, north = (math.radians((v - 1023.5) / 3600) for v in (x, y))
    return 180 + math.degrees(math.atan(east)), math.degrees(math.atan2(north, math.hypot(1, east)))

rng = random.Random(1)
known = rng.sample([s for s in stars if 28 < s[0] < 228 and 28 < s[1] < 228], 5)
faint = [(rng.uniform(0, side), rng.uniform(0, side), rng.uniform(18, 20)) for _ in range(20000)]
with open("references.csv", "w") as file:
    print("x,y,ra,dec,magnitude", file=file)
    for s in stars + faint:
        sky = place(s[0] + rng.gauss(0, 0.3), s[1] + rng.gauss(0, 0.3))
        print(*(s[:2] if s in known else ("", "")), *sky, s[2], sep=",", file=file)
```

**Right answer.** Positions and magnitudes within about their stated errors (NOTES.md, rules 5 and 10), or a refusal. The five references alone give that: a zero point of 24.998, and positions that are 9.0 arcseconds off (rms) with a stated 6.4. README.md says that the fit's error grows outside the references' area, "and `position_error` shows that".

**What it did.** It exits with 0 and no warning:

    starcat: sky fit from 365 reference stars, scatter 1.12 arcseconds (30 misplaced)
    starcat: zero point 27.6679 +/- 0.263 from 365 reference stars (23670 unmatched, 0 flagged, 31 ambiguous, 0 outlying)

Every magnitude is 2.67 too faint, which is 10 times its error. Positions are 8.9 arcseconds off (rms), with a stated 0.12. Entry 4048 is unflagged, is really at 180.282176, 0.279222, and is listed 17 arcseconds away with a `position_error` of 0.169. A search within 5 arcseconds of the star finds nothing.

With the second seed from 0 to 5, positions were always 60 to 80 times their errors off, and the zero point was spoiled once. It takes neither a corner nor faint references. With no faint ones, real position errors were:

| References with pixels | Each reference's error | Real / stated, in six draws |
|-|-|-|
| 6, in the middle 400 x 400 pixels | 0.5 arcseconds | 7 to 10 in all six |
| 5, anywhere | 0.5 arcseconds | 3.2 and 5.6, and about 1 in the other four |
| 12, anywhere | 0.5 arcseconds | about 1 in all six |

### Bug 2. With a flat, bright stars in full light vanish beside a dark area
**Input.** A 256 x 128 image, with a flat of 1 for x below 128, and 0.002 from there on. The sky is 1000, and there's one star of 30,000 counts and sigma 1.1 at (110, 64). Each count is that light times the flat, with photon noise and a read noise of 10. Run it with `--flat` and no other option.

**Right answer.** One source of about 30,000 counts. Its peak is over 100 times the noise around it, and its circle is 12 pixels clear of the dark. With 0 in place of 0.002, it's listed unflagged at 29,408 +/- 332. README.md does advise that 0, but only against false sources in the shadow. It doesn't say that stars outside it can be lost.

**What it did.** It prints an empty catalog, with no warning, and exits with 0. At (105, 64) the star is found, with an error of 6,730 in place of 331. A measured flat does it too: a round field of radius 340 in 768 x 768 pixels, with a flat that's 0 outside and has a noise of 0.001 all over, lost 13 of 557 fully lit stars.

### Bug 3. A small 8-bit scan that's stored in 16 bits fills with false sources
**Input.** A 40 x 40 image of empty sky, with each count `257 * round(gauss(50, 0.7))`.

**Right answer.** No sources, as it gives without the factor of 257. NOTES.md says that the noise is never less than 0.29 of the step that the counts go in. The program does follow the next rule there, on when a sky flickers, so that rule falls short too.

**What it did.** It lists 42 to 49 sources, all flagged, and advises `--saturation 13364`, which is two steps above the sky. A real star added at the middle is flagged too, and its flux error is a quarter of what it is without the factor (in the same units, with `--gain` to match). It happened in 1 of 4 images of 64 x 64, and not at 128 x 128, or with a noise of 0.5 or 0.8.

### Named gaps that could hurt a user, for the owner to decide
- **False sources in shadows aren't flagged.** An empty sky with 256 dust shadows of radius 7 that pass a fifth of the light gave 207 sources, 95 of them unflagged. At 0.51 of the light, with a sky of 1000 and a read noise of 60, it gave 69, and 56 were unflagged.
- **Errors in shallow shadows are too small,** against the ticket's second must-hold. In those at 0.51, real errors were 1.3 times the stated ones, and 1.8 times with the read noise. This and the one above are the open question in NOTES.md.
- **Two stars with no dip are one unflagged source, and can set the scale.** With a pair 2.5 pixels apart as the only reference, another star was 0.74 magnitudes off, with a stated 0.013. On a 2048 x 2048 plate of 8,000 randomly placed stars, those with a neighbor within 9 pixels and no flag were about 90 times their flux errors off (rms).
- **Wrong references can survive among a few.** With two of six off by 20 pixels, 9 of 100 catalogs were over 5 times their `position_error` off, and exited with 0.
- **A `--saturation` that's left too high can go unnoticed.** On a 12-bit image, a sharp star that was clipped at 4095 in too few pixels for the warning set the scale, unflagged. It had lost 9% of its light.

## 2027-01-07, a second review, of d6eb75c
Three more bugs, worst first. The code is the same as above, so those three are still open. All of the images are made up.

**Tried, and found right:** curved and steep skies, round fields, narrow strips, stars 12 pixels apart, wide and faint stars, and bright halos. Files with a byte order mark, odd headers or odd names, and a catalog with CR LF. A map that's a link or standard error. A saturated frame or disc of 3 million pixels on a grainy plate, which took about 20 seconds. Nothing panicked.

### Bug 4. Unmasking one area spoils the stars in another, or loses them
**Input.** A 512 x 512 image with photon noise. Its sky is `1000 - 250 * ((x - 256)² + (y - 256)²) / 131072`, so it's a quarter darker in the corners. It has stars of 20,000 counts and sigma 1.2 at (224, 224) and (448, 448). `--mask` leaves open only a box of 41 x 41 pixels around each.

**Right answer.** The second star has about 20,000 counts, on a sky of 859 (NOTES.md, rules 5 and 6). Its box has sky enough: with only that box open, it's 19,400 to 20,700 +/- 310 in six draws. With no mask it's right too.

**What it did.** It lists that star unflagged at 3,900 to 9,300 +/- 1,650, on a sky of about 1,000 to 1,060, with no warning. That's 6 to 10 times its error off. With 2,000 counts, it's missing in all six draws, though it's found in all six with only its own box open. The same star and box at (416, 416) are right.

It isn't only boxes. On such a sky of 1024 x 1024 that peaks at 5,000, with x below 128 and y from 482 to 541 left open, 35 of 308 stars of 20,000 counts were lost. The program does follow NOTES.md on which tiles take their sky from another, so that rule falls short too.

### Bug 5. A quiet sky fills with false sources once a dark frame or fog is subtracted
**Input.** A 256 x 256 image with one star, as from an 8-bit scanner, less a smooth dark frame. Each count of the sky is `round(gauss(50, 0.5)) - gauss(5, 0.05)`, written to two decimals. README.md tells the user of a flat to subtract these first. Run it with no options.

**Right answer.** One source, as it gives if exactly 5 is subtracted. The sky's noise is 0.57, and a pixel that's one count up is under 2 sigmas, so it doesn't "rise clearly above" the sky (SPEC.md).

**What it did.** It lists 1,225 to 1,249 sources in three draws, 31 to 36 of them unflagged, with no warning. With 0.3 in place of 0.5, it lists about 100, of which 70 are unflagged, and with 0.7 about 1,700. From 0.8 up it's right. Subtracting a fog of `5 + x / 1000` does the same, and real stars' centers were then 24 times their errors off (with `--gain 1000`, as they had no photon noise). Unlike bug 3, it takes neither rescaled counts nor a small image.

### Bug 6. Correct references that go down to the plate's limit shift every magnitude
**Input.** This writes a plate of 7,225 separate stars, most of them faint as on a real one, whose zero point is 25. Each is a reference, with its exact place and magnitude. Run it, and then `starcat plate --references references.csv`.

```python
import math, random
rng, side = random.Random(1), 2048
stars = [(x + rng.uniform(-4, 4), y + rng.uniform(-4, 4), 18 + math.log10(rng.uniform(0.005, 1)) / 0.35)
         for x in range(12, side - 8, 24) for y in range(12, side - 8, 24)]
light = [[900] * side for _ in range(side)]
for sx, sy, m in stars:
    for y in range(int(sy) - 5, int(sy) + 7):
        for x in range(int(sx) - 5, int(sx) + 7):
            light[y][x] += 10 ** (10 - 0.4 * m) / 4.0212 * math.exp(-math.dist((x, y), (sx, sy)) ** 2 / 1.28)
with open("plate", "w") as file:
    for row in light: print(*(round(rng.gauss(c, c**0.5)) for c in row), file=file)
with open("references.csv", "w") as file:
    for row in [("x", "y", "magnitude")] + stars: print(*row, sep=",", file=file)
```

**Right answer.** A zero point of 25, within about its error (NOTES.md, rule 5). The references brighter than 16 alone give 25.0001 +/- 0.0009. README.md says only that mixing good and poor references makes the errors too large.

**What it did.** It exits with 0 and no warning:

    starcat: zero point 25.0203 +/- 0.00219 from 6,723 reference stars (463 unmatched, 3 flagged, 0 ambiguous, 36 outlying)

With seeds 1 to 6, it's always 0.020 to 0.026 too high, which is 9 to 11 times its error. Every unflagged star brighter than 13 is listed too faint, by 5 times its `magnitude_error` (rms). With a sigma of 1.2 for the stars in place of 0.8, it's 0.010 too high, or 5 times its error. Unlike bug 1, it takes no sky coordinates.

### More gaps that could hurt a user, for the owner to decide
README.md names the first three, at least in part.
- **Distortion makes `position_error` far too small, and can be slow.** On a 4096 x 4096 plate at 1 arcsecond a pixel, with 65,025 exact references and 6 pixels of distortion in the corners, positions were 0.68 arcseconds off (rms), with a stated 0.025. Only 2% were misplaced, so README.md's sign of it is weak. With 20 pixels it was 2.9 against 0.027, and the run took 113 seconds in place of 6.
- **Grain's false sources aren't flagged.** With grain 8 pixels wide, a plate of 4,096 stars gave 3,527 false sources too, 2,793 of them unflagged.
- **A seam loses stars,** where README.md speaks only of small errors. With a step in the sky from 1000 to 1300, 8 to 19 of 441 stars of 4,000 counts had no entry within 2 pixels.
- **A speck under the minimum area is added to a star, unflagged.** One hot pixel of 20,000, 4 pixels from a star of 2,000, gave it 22,257 +/- 308. Its area and shape stayed the same, so nothing in the row shows it.
- **A misspelled column of references is ignored without a word.** With 0.5 under `magnitude_err` or `Magnitude_Error`, the example's zero point still has an error of 0.015.
- **A catalog that's cut off inside its last cell is searched as if whole.** A `position_error` of 0.0612 was listed as 0.0, with exit code 0. Any rows after the cut would be missed without a word.
