// Padding is the blank frame around a scan: pixels of one count that reach the image's border.
part proofs/padding

import ./grid { Grid, Pixel, are_adjacent }

// The fewest equal pixels in a row that look like padding.
const min_flat_pixels = 20

// Consecutive pixels of the border that share a count.
data Run { count: F64, length: Size }

// Masks each pixel that has `count`, and is on the border or is joined to it by others that do.
pub fn mask_padding(edit counts: Grid<F64>, count: F64) {
  claim only_masks(counts, old counts, count)
  claim spares_the_rest(counts, old counts, count)

  // No padding is left.
  claim every pixel: Pixel {
    if has_count(counts, pixel, count) { not is_reached(counts, old counts, count, pixel) }
  }

  // Spreading a step at a time keeps only the padding's rim in memory.
  var rim = border_pixels(counts)
  while not rim.is_empty() {
    invariant only_masks(counts, old counts, count)
    invariant every pixel: Pixel {
      if has_count(counts, pixel, count) {
        rim.has(pixel) == is_reached(counts, old counts, count, pixel)
      }
    }

    rim = mask_rim(edit counts, count, rim)
  }
}

// Masks those of the pixels that have `count`, and returns their neighbors.
fn mask_rim(edit counts: Grid<F64>, count: F64, rim: [Pixel]) -> List<Pixel> {
  claim only_masks(counts, old counts, count)
  claim every pixel: Pixel {
    was_masked(counts, old counts, count, pixel)
      == (rim.has(pixel) and has_count(old counts, pixel, count))
  }

  claim every pixel: Pixel {
    result.has(pixel) == any other: Pixel {
      other != pixel and are_adjacent(other, pixel) and was_masked(counts, old counts, count, other)
    }
  }

  var next = List<Pixel>()
  for pixel in rim {
    if counts.has(pixel) and counts.at(pixel) == count {
      counts.set(pixel, F64.nan())
      next.extend(pixel.neighbors())
    }
  }

  next
}

fn border_pixels(counts: Grid<F64>) -> List<Pixel> {
  claim every pixel: Pixel {
    if counts.has(pixel) { result.has(pixel) == is_outermost(counts, pixel) }
  }

  lines = border_lines(counts)
  prove every pixel: Pixel {
    if counts.has(pixel) and is_outermost(counts, pixel) {
      lines[0][pixel.x] == pixel
        or lines[1][pixel.x] == pixel
        or lines[2][pixel.y] == pixel
        or lines[3][pixel.y] == pixel
    }
  }

  lines.flat_map(line => line)
}

// The count of the longest run on the border that looks like padding, if there is one.
pub fn flat_border(counts: Grid<F64>) -> F64? {
  var runs = border_lines(counts).flat_map(line => long_runs(counts, line))

  // At most nine counts can be common, so the middle is read at most ten times.
  loop {
    count = (try runs.max_by(run => run.length)).count
    if not is_common_in_middle(counts, count) { return count }
    runs.retain(run => run.count != count)
  }
}

// A masked pixel's NaN equals nothing, so it ends a run and is never part of a long one.
fn long_runs(counts: Grid<F64>, line: [Pixel]) -> List<Run> {
  line
    .chunks_by(pixel => counts.at(pixel))
    .filter(pixels => pixels.size >= min_flat_pixels)
    .map(pixels => Run { count: counts.at(pixels[0]), length: pixels.size })
}

// Whether over a tenth of the image's middle third, both ways, has the count, as a flat sky does.
fn is_common_in_middle(counts: Grid<F64>, count: F64) -> Bool {
  (left, top) = (counts.width / 3, counts.height / 3)
  (right, bottom) = (counts.width - left, counts.height - top)
  var matching = 0
  for y in top..bottom {
    for x in left..right {
      if counts.at(Pixel { x, y }) == count { matching += 1 }
    }
  }

  10 * matching > (right - left) * (bottom - top)
}

// The top row, the bottom row, the left column and the right column.
fn border_lines(counts: Grid<F64>) -> List<List<Pixel>> {
  (width, height) = (counts.width, counts.height)
  [
    List.filled_by(width, x => Pixel { x, y: 0 }),
    List.filled_by(width, x => Pixel { x, y: height - 1 }),
    List.filled_by(height, y => Pixel { x: 0, y }),
    List.filled_by(height, y => Pixel { x: width - 1, y }),
  ]
}
