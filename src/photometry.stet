// Measures a source's light within a circle.
import ./circle { Circle }
import ./field { Field }
import ./grain { WeightedNoise }
import ./grid { Pixel }

pub data Photometry {
  // The counts above the sky, and their standard error.
  flux: F64,
  flux_error: F64,
  // The sky's level at the center, in counts for each pixel.
  sky: F64,
}

// A pixel can't be read if it's outside the image, masked, or a neighbor's. Stars are symmetric, so
// the pixel opposite stands in for it. If neither can be read, both are left out.
pub fn measure_light(field: Field, circle: Circle, is_neighbors: fn(Pixel) -> Bool) -> Photometry {
  var flux = 0.0, sky_variance = 0.0, light_variance = 0.0, noises = List<WeightedNoise>()
  for pixel in circle.nearby_pixels(field.image.counts.width, field.image.counts.height) {
    if not field.image.has_count(pixel) or is_neighbors(pixel) { continue }
    var weight = circle.overlap(pixel)
    opposite = circle.opposite(pixel)
    if not field.image.has_count(opposite) or is_neighbors(opposite) {
      weight += circle.overlap(opposite)
    }

    if weight == 0.0 { continue }
    light = field.light(pixel)
    background = field.background(pixel)
    noise = weight * background.noise
    flux += weight * light
    sky_variance += noise * noise + weight * weight * field.shadow_variance(pixel, background)
    light_variance += weight * weight * light / field.gain_at(pixel)
    noises.push(WeightedNoise { pixel, noise })
  }

  sky_variance += field.sky.grain.added_variance(noises)

  // An error in the sky's level is shared by all of the circle's pixels, so it doesn't average out.
  center = circle.center.pixel()
  level_error = circle.area() * field.sky.level_error(field.image, center)

  // Noise can make a faint source's light negative, but that takes no noise away.
  variance = sky_variance + max(light_variance, 0.0) + level_error * level_error
  Photometry { flux, flux_error: variance.sqrt(), sky: field.background(center).level }
}
