// An image's counts, and which of them can be trusted.
import ./grid { Grid, Pixel }

pub type Image {
  // A masked pixel's count is NaN.
  pub readonly counts: Grid<F64>,
  pub readonly saturation: F64,
  // The step that the counts were rounded to: 1 for whole numbers, 0.1 for one decimal, and so on.
  pub readonly resolution: F64,
}

pub type MaskSizeError { width: Size, height: Size }

MaskSizeError is Shown {
  fn text(self) -> LogLine {
    "the mask has to be {@width} x {@height} pixels, as the image is"
  }
}

pub fn Image.new(take counts: Grid<F64>, saturation: F64) -> Image {
  resolution = resolution_of(counts)
  Image { counts, saturation, resolution }
}

// Masks each pixel that isn't 0 in `mask`.
pub fn apply_mask(edit counts: Grid<F64>, mask: Grid<F64>) {
  (width, height) = (counts.width, counts.height)
  if mask.width != width or mask.height != height { fail MaskSizeError { width, height } }
  for y in 0..height {
    for x in 0..width {
      if mask.at(Pixel { x, y }) != 0.0 { counts.set(Pixel { x, y }, F64.nan()) }
    }
  }
}

pub fn Image.is_masked(self, pixel: Pixel) -> Bool {
  @counts.has(pixel) and @counts.at(pixel).is_nan()
}

pub fn Image.has_count(self, pixel: Pixel) -> Bool { @counts.has(pixel) and not @is_masked(pixel) }

pub fn Image.is_saturated(self, pixel: Pixel) -> Bool {
  @counts.has(pixel) and @counts.at(pixel) >= @saturation
}

// Digits beyond a count's twelfth are ignored, since a decimal fraction is never exact as a float.
fn resolution_of(counts: Grid<F64>) -> F64 {
  var step = 1.0
  while step > 1e-100 and not counts.all(count => count.is_nan() or is_multiple(count, step)) {
    step /= 10.0
  }

  step
}

fn is_multiple(count: F64, step: F64) -> Bool {
  steps = count / step
  (steps - steps.round()).abs() <= 1e-12 * steps.abs()
}
