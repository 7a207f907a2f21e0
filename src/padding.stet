// Padding is the blank frame around a scan: pixels of one count that reach the image's border.
import ./grid { Grid, Pixel }

// Masks each pixel that has `count`, and is on the border or is joined to it by others that do.
pub fn mask_padding(edit counts: Grid<F64>, count: F64) {
  // Spreading a step at a time keeps only the padding's rim in memory.
  var rim = border_lines(counts).flat_map(line => line)
  while not rim.is_empty() { rim = mask_rim(edit counts, count, rim) }
}

// Masks those of the pixels that have `count`, and returns their neighbors.
fn mask_rim(edit counts: Grid<F64>, count: F64, rim: [Pixel]) -> List<Pixel> {
  var next = List<Pixel>()
  for pixel in rim {
    if counts.has(pixel) and counts.at(pixel) == count {
      counts.set(pixel, F64.nan())
      next.extend(pixel.neighbors())
    }
  }

  next
}

// The top row, the bottom row, the left column and the right column.
fn border_lines(counts: Grid<F64>) -> List<List<Pixel>> {
  (width, height) = (counts.width, counts.height)
  [
    List.filled_by(width, x => Pixel { x, y: 0 }),
    List.filled_by(width, x => Pixel { x, y: height - 1 }),
    List.filled_by(height, y => Pixel { x: 0, y }),
    List.filled_by(height, y => Pixel { x: width - 1, y }),
  ]
}
