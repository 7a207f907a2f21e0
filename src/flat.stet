// A flat field gives each pixel's sensitivity, which its count is divided by.
import ./grid { Grid, Pixel }
import ./grid_reader { max_count }

pub type FlatError = wrong_size | too_large(Pixel)

// Masks each pixel whose sensitivity isn't above 0, and checks that the rest can be corrected.
pub fn mask_dead_pixels(edit counts: Grid<F64>, flat: Grid<F64>) {
  claim counts.width == (old counts).width and counts.height == (old counts).height
  claim if succeeds { flat.width == counts.width and flat.height == counts.height }
  claim if succeeds {
    every pixel: Pixel {
      if counts.has(pixel) { is_masked_if_dead(counts, old counts, flat, pixel) }
    }
  }

  (width, height) = (counts.width, counts.height)
  if flat.width != width or flat.height != height { fail FlatError.wrong_size }
  for y in 0..height {
    for x in 0..width {
      invariant every pixel: Pixel {
        if counts.has(pixel) {
          if pixel.y < y or (pixel.y == y and pixel.x < x) {
            is_masked_if_dead(counts, old counts, flat, pixel)
          } else {
            identical(counts.at(pixel), (old counts).at(pixel))
          }
        }
      }

      next = Pixel { x, y }
      if not (flat.at(next) > 0.0) {
        counts.set(next, F64.nan())
      } else if (counts.at(next) / flat.at(next)).abs() > max_count {
        fail FlatError.too_large(next)
      }
    }
  }
}

// Whether a pixel whose sensitivity is 0, negative or NaN has lost its count, and any other kept
// it.
spec fn is_masked_if_dead(
  after: Grid<F64>,
  before: Grid<F64>,
  flat: Grid<F64>,
  pixel: Pixel,
) -> Bool {
  if flat.at(pixel) <= 0.0 or flat.at(pixel).is_nan() {
    after.at(pixel).is_nan()
  } else {
    identical(after.at(pixel), before.at(pixel))
  }
}
