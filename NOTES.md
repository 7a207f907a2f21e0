# Notes

## Open questions about the spec
None.

## Rules that must always hold
1. Each detected pixel belongs to exactly one source.
2. Splitting a blend loses no pixel.
3. A source that touches the edge, a masked pixel or a saturated pixel is always flagged.
4. A flagged star never sets the brightness scale or the sky coordinates.
5. Every entry has an uncertainty, and it's about as large as the real error. That includes these cases:
   - It holds for magnitudes however few references there are, so long as their stated errors are true.
   - It holds for `position_error` anywhere on the sky, if the image is undistorted.
   - With a true flat, equally bright unflagged stars get the same flux, within their errors, wherever they fall.
   - Right references, however faint, and with or without pixels, give positions and magnitudes within about their errors, or a refusal, within the limits in README.md.
   - A well-lit star with enough open sky around it is measured within its errors, whatever is masked or dark elsewhere.
6. A star with enough open sky around it isn't lost because of what's elsewhere in the image. A well-lit one is found whatever is masked or dark. A clear one is found despite saturated pixels or a few bright rows or columns, within the limits in README.md.
7. A slope in the sky, or a star in a tile, isn't mistaken for a source's light or for noise.
8. An empty sky doesn't fill with sources for being shadowed, or for having a smooth dark frame subtracted.
9. A run with `--padding` gives the same catalog and map as one whose mask covers the same pixels.
10. A flat that's 1 everywhere gives the same catalog and map as no flat.
11. A warning changes neither the catalog nor the exit code.
12. A search lists each entry that passes exactly once, and no other, also across `ra` 0 and at the poles.

## Other rules

### The sky
- Each tile's sky is a sloping plane. It leaves out masked and saturated pixels, those more than 3 sigmas from the plane, and those within 2 pixels of a bright outlier.
- A tile has sky enough if it has 100 usable pixels and no more saturated ones than usable ones, or half as many usable pixels as the best tile. If it's mostly masked, and has some pixels left but fewer than 100, it takes in those within 8 pixels of it.
- A tile takes its sky from the nearest good one if it hasn't sky enough, or has over twice the median noise of the tiles around it. Its error grows with the distance to that one.
- A pixel's sky is a blend of the four tiles around it. A tile that's mostly masked fades from it with the distance from its own pixels. If it has no sky of its own, it counts only where the others don't.
- If over an eighth of a tile's pixels have under half the sensitivity of its 100th best (or of its median one, if it has fewer than 200), they're dark. They count in its plane by the square of their sensitivity, and not in its noise. Its sensitivity is then the upper quartile of the others', in place of the median of all.
- A tile that's partly dark fades from the blend as a mostly masked one does. Any tile fades from a pixel that's over twice as sensitive as it is.

### The counts' step
- The sky's noise is never less than that of rounding the counts, which is 0.29 of the step that they go in. That step is their last decimal place, unless the sky flickers by more, or shows a blurred step of over 1.5 times that.
- The sky flickers if at least 10 pixels each differ from eight equal neighbors, and hardly any neighbors (1 in 100 of those that differ) differ by less than they do. Any other difference that goes on down a column counts once.
- A blurred step, as a subtracted dark frame leaves, goes by how far up to about 100,000 pixels, which are picked irregularly but alike in every run, are above the median of the nine around them. A third have to be about level, and 1 in 200 about a step up, which has to be 20 more than twice as many as are half a step up. Unless the step is a whole count, 1 in 30 has to be a step up or down. The sky then flickers by it if 10 pixels differ from eight neighbors that are equal to within half of it.
- That 1 in 200 and 1 in 30 leave out the pixels that are in a line. One is if 6 of the next 8, one way along its row, its column or a diagonal, rise by over half as much from a pixel to one side of them. The same goes for those that fall.
- Neither the flicker nor a blurred step goes by a difference to or from a saturated count.
- The counts' step goes by the counts as they were recorded, and not as a flat corrects them. The step is then divided by the sensitivity: a tile's for its noise, and a pixel's own for its flicker.

### Finding and measuring sources
- Pixels connect by their corners too, but never through a masked pixel. So a bad column can cut a star into two sources, which are both flagged.
- A dip also has to be 3 times its own noise to split a blend. The minimum area applies before splitting, so a part may be smaller.
- In a source's circle, a pixel that's outside the image, masked or another source's is replaced by the one opposite it. If that can't be read either, both are left out.
- A pixel with under three quarters of its tiles' sensitivity has a wider noise, for detection, splitting and the errors of a flux and a center. For n times less, the part of the sky's variance that its level and the gain explain is n times as large, and the rest n² times. If n is over 10, a tenth of the sky's variance is added n (n - 10) times too, for read noise that's too small for the tiles to show.
- Grain, which is noise that pixels up to 10 apart share, is measured once for the whole image, as a share of the sky's noise. It can widen the errors of a flux and a center, and never shrinks one. It doesn't change what's detected.

### References and the scale
- A reference goes to the nearest source, even a flagged one. If several go to one source, they are ambiguous, and none is used.
- In the scale's fit, a reference's sigma is its own error or the scatter of all the usable references that aren't faint, whichever is larger. So poor references can outvote a good one.
- A reference is outlying if it's further from the median zero point than both 3 sigmas and 0.3 magnitudes divided by the number of usable references that aren't faint.

### The sky fit
- In the sky fit's first round, a reference that has only `x` and `y` is matched too, so it can make another one ambiguous.
- A reference that was misplaced in the first round is tried again in the last, at its own `x` and `y`. Only the last round's are counted as misplaced, and the zero point's line leaves them out of its counts.
- A round places the references without `x` where the fit's error is at most that of one reference. Only when that changes no match does it go further, as far as an error of the match radius. After 100 such rounds, the last round comes anyway.
- The matches that are put down to chance are an eighth of the placed references that are 1 to 3 match radii from an unflagged source that has no match.
- A reference without `x` is unmatched if it's 90 degrees or more from the image's center.
- References that can't be fitted at all, as when one is on the far side of the sky, count as having an infinite scatter.
- The references' number and their distance from a line are checked before each refit, since a fit that fails either can't tell which is misplaced.

### Searches
- A search compares distances to a millionth of an arcsecond, so that rounding neither breaks a tie nor loses an entry that's exactly at the limit.
- `search` has to be the first argument, and takes none of the image's options.
- A search takes only files whose header is just what this program writes, and checks every cell of every row, even of one that it wouldn't list.

### Input and warnings
- These are refused: a count beyond 1e100, a reference magnitude outside -50 to 50, an image with no pixel that's neither masked nor saturated, and a map that would replace an input or the catalog, even one that's redirected with `<` or `>`.
- A reference that has a `dec` and no `ra` is bad input, even if no reference has an `ra`.
- A flat is applied after `--padding` and `--mask`, so it can't take a masked pixel's count beyond 1e100.
- For the flat border's warning, the middle third takes in each pixel that's even partly in it. A masked pixel there adds to its size, and has no count. Of runs that are equally long, the first is named, going by the top row, the bottom row, the left column and the right column.
