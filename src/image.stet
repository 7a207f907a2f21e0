// An image's counts, and which of them can be trusted.
import ./grid { Grid, Pixel }
import ./step { Step }

pub type Image {
  // The counts as they were recorded. A masked pixel's is NaN.
  pub readonly counts: Grid<F64>,
  // Each pixel's sensitivity. It's above 0 unless the pixel is masked.
  pub readonly flat: Grid<F64>?,
  // This is in recorded counts too.
  pub readonly saturation: F64,
  pub readonly step: Step,
}
  where (flat?.width else counts.width) == counts.width
    and (flat?.height else counts.height) == counts.height

pub type MaskSizeError { width: Size, height: Size }

MaskSizeError is Shown {
  fn text(self) -> LogLine {
    "the mask has to be {@width} x {@height} pixels, as the image is"
  }
}

pub fn Image.new(take counts: Grid<F64>, saturation: F64, take flat: Grid<F64>? = none) -> Image {
  claim identical(result.counts, counts) and identical(result.saturation, saturation)
  claim identical(result.flat, flat)

  step = Step.of(counts, saturation)
  Image { counts, flat, saturation, step }
}

// Masks each pixel that isn't 0 in `mask`.
pub fn apply_mask(edit counts: Grid<F64>, mask: Grid<F64>) {
  claim fails == (mask.width != counts.width or mask.height != counts.height)
  claim counts.width == (old counts).width and counts.height == (old counts).height
  claim if succeeds {
    every pixel: Pixel {
      if counts.has(pixel) { has_mask_applied(counts, old counts, mask, pixel) }
    }
  }

  (width, height) = (counts.width, counts.height)
  if mask.width != width or mask.height != height { fail MaskSizeError { width, height } }
  for y in 0..height {
    for x in 0..width {
      invariant every pixel: Pixel {
        if counts.has(pixel) {
          if pixel.y < y or (pixel.y == y and pixel.x < x) {
            has_mask_applied(counts, old counts, mask, pixel)
          } else {
            identical(counts.at(pixel), (old counts).at(pixel))
          }
        }
      }

      if mask.at(Pixel { x, y }) != 0.0 { counts.set(Pixel { x, y }, F64.nan()) }
    }
  }
}

// Whether a pixel that's 0 in the mask has kept its count, and any other has lost it.
spec fn has_mask_applied(
  after: Grid<F64>,
  before: Grid<F64>,
  mask: Grid<F64>,
  pixel: Pixel,
) -> Bool {
  if mask.at(pixel) == 0.0 {
    identical(after.at(pixel), before.at(pixel))
  } else {
    after.at(pixel).is_nan()
  }
}

// Claims use this in place of `Grid.has`, so that a slip in that can't change them too.
pub spec fn is_inside(image: Image, pixel: Pixel) -> Bool {
  0 <= pixel.x < image.counts.width and 0 <= pixel.y < image.counts.height
}

// They use this in place of `Image.sensitivity`, for the same reason.
pub spec fn sensitivity_of(image: Image, pixel: Pixel) -> F64 {
  if image.flat is some(flat) { flat.at(pixel) } else { 1.0 }
}

pub fn Image.sensitivity(self, pixel: Pixel) -> F64 { @flat?.at(pixel) else 1.0 }

// The count that the pixel would have if its sensitivity were 1.
pub fn Image.corrected(self, pixel: Pixel) -> F64 { @counts.at(pixel) / @sensitivity(pixel) }

pub fn Image.is_masked(self, pixel: Pixel) -> Bool {
  @counts.has(pixel) and @counts.at(pixel).is_nan()
}

pub fn Image.has_count(self, pixel: Pixel) -> Bool { @counts.has(pixel) and not @is_masked(pixel) }

pub fn Image.is_saturated(self, pixel: Pixel) -> Bool {
  @counts.has(pixel) and @counts.at(pixel) >= @saturation
}

// Whether no unmasked count is below 0 and over a quarter are 0, as when a sky was cut off there.
pub fn Image.looks_cut_off(self) -> Bool {
  @counts.all(count => count.is_nan() or count >= 0.0)
    and 4 * @counts.count(count => count == 0.0) > @counts.count(count => not count.is_nan())
}
