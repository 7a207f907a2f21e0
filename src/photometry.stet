// Measures a source's light within a circle.
import ./circle { Circle }
import ./field { Field }
import ./grid { Pixel }
import ./reading { LightSum }

pub data Photometry {
  // The counts above the sky, and their standard error.
  flux: F64,
  flux_error: F64,
  // The sky's level at the center, in counts for each pixel.
  sky: F64,
}

// A pixel can't be read if it's outside the image, masked, or a neighbor's. Stars are symmetric, so
// the pixel opposite stands in for it. If neither can be read, both are left out.
pub fn measure_light(field: Field, circle: Circle, is_neighbors: fn(Pixel) -> Bool) -> Photometry {
  var sum = LightSum.new()
  for pixel in circle.nearby_pixels(field.image.counts.width, field.image.counts.height) {
    if not field.image.has_count(pixel) or is_neighbors(pixel) { continue }
    var weight = circle.overlap(pixel)
    opposite = circle.opposite(pixel)
    if not field.image.has_count(opposite) or is_neighbors(opposite) {
      weight += circle.overlap(opposite)
    }

    if weight != 0.0 { sum.add(field.reading(pixel), weight) }
  }

  // An error in the sky's level is shared by all of the circle's pixels, so it doesn't average out.
  center = circle.center.pixel()
  level_error = circle.area() * field.sky.level_error(field.image, center)
  variance = sum.variance(field.sky.grain) + level_error * level_error
  sky = field.sky.at(field.image, center).level
  Photometry { flux: sum.light, flux_error: variance.sqrt(), sky }
}
