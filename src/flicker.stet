// A sky that's quieter than the steps that its counts go in is flat, but for lone pixels that
// flicker a step up or down. The counts' digits don't show that step if they were rescaled, as when
// an 8-bit scan is stored in 16 bits. A saturated count was cut off, so it says nothing of the
// step.
import ./grid { Grid, Pixel }
import ./stats { median }

// Fewer than this could be a few hot pixels.
const min_lone_pixels = 10

// Rescaled counts are rounded again, so their steps aren't all quite the same.
const least_step_ratio = 0.75

// Where one pair of neighbors in this many differs by less than a step, it was only retouched.
const pairs_per_retouch = 100

// The step that the sky flickers by, or 0 if it doesn't.
pub fn flicker_of(counts: Grid<F64>, saturation: F64) -> F64 {
  heights = lone_heights(counts, saturation, 0.0)
  if heights.size < min_lone_pixels { return 0.0 }
  step = median(heights)
  if is_finest_step(counts, saturation, step) { step } else { 0.0 }
}

// Whether the sky flickers, if its counts are known to go roughly in this step.
pub fn flickers_by(counts: Grid<F64>, saturation: F64, step: F64) -> Bool {
  lone_heights(counts, saturation, step / 2.0).size >= min_lone_pixels
}

// Counts that differ by no more than `blur` are taken to be the same.
fn lone_heights(counts: Grid<F64>, saturation: F64, blur: F64) -> List<F64> {
  var heights = List<F64>()
  for y in 1..counts.height - 1 {
    for x in 1..counts.width - 1 {
      if lone_height(counts, saturation, Pixel { x, y }, blur) is some(height) {
        heights.push(height)
      }
    }
  }

  heights
}

// How far a pixel is from its eight neighbors, if they all have one count and it has another.
fn lone_height(counts: Grid<F64>, saturation: F64, pixel: Pixel, blur: F64) -> F64? {
  around = counts.at(Pixel { x: pixel.x - 1, y: pixel.y })
  height = (counts.at(pixel) - around).abs()
  is_even = pixel.neighbors().all(neighbor => (counts.at(neighbor) - around).abs() <= blur)
  if is_even and height > blur and max(counts.at(pixel), around) < saturation {
    height
  } else {
    none
  }
}

// Whether neighbors hardly ever differ by less. If they do, the lone pixels are only blemishes.
fn is_finest_step(counts: Grid<F64>, saturation: F64, step: F64) -> Bool {
  var differing = 0, finer = 0
  for y in 0..counts.height {
    for x in 1..counts.width {
      (left, right) = (counts.at(Pixel { x: x - 1, y }), counts.at(Pixel { x, y }))
      difference = (right - left).abs()
      if not (difference > 0.0 and max(left, right) < saturation) { continue }
      is_finer = difference < least_step_ratio * step
      if is_finer { finer += 1 }
      if is_finer or not continues_edge(counts, Pixel { x, y }, right - left) { differing += 1 }
    }
  }

  pairs_per_retouch * finer <= differing
}

// Whether the pixel above rises from its left neighbor by over half as much. A bright column's edge
// has to count just once, or it would outnumber a star's finer differences.
fn continues_edge(counts: Grid<F64>, pixel: Pixel, rise: F64) -> Bool {
  (x, y) = (pixel.x, pixel.y - 1)
  y >= 0 and (counts.at(Pixel { x, y }) - counts.at(Pixel { x: x - 1, y })) / rise > 0.5
}
