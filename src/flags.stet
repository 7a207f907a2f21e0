// The reasons to doubt a source's measurements.
import ./circle { Circle, is_covered, leaves_image }
import ./detect { touches }
import ./grid { Pixel }
import ./image { Image, is_inside }
import ./sources { Source }

pub type Flag =
  | edge       // It has a pixel in an outermost row or column, or its circle leaves the image.
  | masked     // It touches a masked pixel.
  | saturated  // It touches a saturated pixel.
  | blended    // It was split from another source.
  | crowded    // Its circle covers another source's pixel.
  | no_flux    // Its circle holds no more light than the sky does.

// Whether the flags are all that a source needs for touching `pixel`. This reads the counts for
// itself, and not through the functions that the code uses, so that one slip can't change both.
pub spec fn is_flagged_for(image: Image, pixel: Pixel, flags: [Flag]) -> Bool {
  if not is_inside(image, pixel) { return flags.has(:edge) }

  count = image.counts.at(pixel)
  (not count.is_nan() or flags.has(:masked))
    and (not (count >= image.saturation) or flags.has(:saturated))
}

// Whether there's a flag for the edge, a masked pixel and a saturated one, if the pixels touch it.
pub spec fn is_fully_flagged(image: Image, pixels: [Pixel], flags: [Flag]) -> Bool {
  every other: Pixel {
    if touches(pixels, other) { is_flagged_for(image, other, flags) }
  }
}

// The same, for what a source's circle covers.
pub spec fn is_circle_flagged(image: Image, circle: Circle, flags: [Flag]) -> Bool {
  (not leaves_image(circle, image.counts.width, image.counts.height) or flags.has(:edge))
    and every pixel: Pixel {
      if is_inside(image, pixel) and is_covered(circle, pixel) {
        is_flagged_for(image, pixel, flags)
      }
    }
}

pub fn flags_of(
  image: Image,
  source: Source,
  circle: Circle,
  flux: F64,
  is_neighbors: fn(Pixel) -> Bool,
) -> List<Flag> {
  claim is_fully_flagged(image, source.pixels, result)
  claim is_circle_flagged(image, circle, result)
  claim result.has(:blended) == source.is_blended
  claim result.has(:no_flux) == not (flux > 0.0)

  (width, height) = (image.counts.width, image.counts.height)
  covered = circle.nearby_pixels(width, height).filter(pixel => circle.covers(pixel))
  touched = with_neighbors(source.pixels) + covered

  var flags = List<Flag>()
  if touched.any(pixel => not image.counts.has(pixel)) or not circle.fits_in(width, height) {
    flags.push(:edge)
  }

  if touched.any(pixel => image.is_masked(pixel)) { flags.push(:masked) }
  if touched.any(pixel => image.is_saturated(pixel)) { flags.push(:saturated) }
  if source.is_blended { flags.push(:blended) }
  if covered.any(is_neighbors) { flags.push(:crowded) }
  if not (flux > 0.0) { flags.push(:no_flux) }
  flags
}

// The result may have a pixel several times.
fn with_neighbors(pixels: [Pixel]) -> List<Pixel> {
  claim every other: Pixel { result.has(other) == touches(pixels, other) }

  var touched = List<Pixel>()
  for pixel in pixels {
    touched.push(pixel)
    touched.extend(pixel.neighbors())
  }

  touched
}
