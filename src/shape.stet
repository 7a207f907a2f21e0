// Measures a source's center and shape from its own pixels.
import math { pi }
import ./field { Field }
import ./grain { Grain }
import ./grid { Pixel }
import ./reading { Reading }

// The variance of a place that's spread evenly over one pixel.
const pixel_variance = 1.0 / 12.0

// A place in the image. A pixel's center is at whole numbers.
pub data Point { x: F64, y: F64 }

pub fn Point.distance_to(self, other: Point) -> F64 { (@x - other.x).hypot(@y - other.y) }

// The pixel that the point is in.
pub fn Point.pixel(self) -> Pixel {
  x = @x.round().to_int() else panic("the point is in an image")
  y = @y.round().to_int() else panic("the point is in an image")
  Pixel { x, y }
}

pub data Centroid { point: Point, x_error: F64, y_error: F64 }

pub data Shape {
  // The light's standard deviation along its longest and shortest axes, in pixels.
  major: F64,
  minor: F64,
  // Degrees from the x axis toward the y axis, from -90 to 90.
  angle: F64,
}

// Each pixel is weighted by how far it's above the threshold. If its whole light were used, noise
// that lifts a pixel over the threshold would make the center jump by more than its stated error.
pub fn centroid_of(field: Field, pixels: [Pixel]) -> Centroid {
  require pixels.size > 0

  readings = pixels.map(pixel => field.reading(pixel))
  total = readings.sum(reading => field.excess(reading))
  x = readings.sum(reading => field.excess(reading) * F64(reading.pixel.x)) / total
  y = readings.sum(reading => field.excess(reading) * F64(reading.pixel.y)) / total
  x_error = center_error(readings, field.sky.grain, total, pixel => F64(pixel.x) - x)
  y_error = center_error(readings, field.sky.grain, total, pixel => F64(pixel.y) - y)
  Centroid { point: Point { x, y }, x_error, y_error }
}

// The error along one axis. `total` is the sum of the pixels' weights.
fn center_error(readings: [Reading], grain: Grain, total: F64, offset_of: fn(Pixel) -> F64) -> F64 {
  spread = readings.sum(reading => reading.light * offset_of(reading.pixel).powi(2))
    / readings.sum(reading => reading.light)
  (error_of_sum(readings, grain, offset_of) / total).hypot(pixel_pull(spread))
}

// The standard error of a weighted sum of bright pixels' light.
fn error_of_sum(readings: [Reading], grain: Grain, weight_of: fn(Pixel) -> F64) -> F64 {
  own_variance = readings.sum(reading => reading.variance() * weight_of(reading.pixel).powi(2))
  terms = readings.map(reading => reading.grain_term(weight_of(reading.pixel)))
  (own_variance + grain.added_variance(terms)).sqrt()
}

// Pixels pull a sharp star's center toward the middle of one of them, however bright it is. This is
// the root mean square of that pull, for a Gaussian whose pixels' light has the variance `spread`.
fn pixel_pull(spread: F64) -> F64 {
  pull = (-2.0 * pi * pi * (spread - pixel_variance)).exp() / (pi * F64(2).sqrt())

  // At worst, a source that's one pixel wide could be anywhere in that pixel.
  min(pull, pixel_variance.sqrt())
}

// The ellipse that has the same second moments as the light has.
pub fn shape_of(field: Field, pixels: [Pixel], center: Point) -> Shape {
  require pixels.size > 0

  var total = 0.0, xx = 0.0, yy = 0.0, xy = 0.0
  for pixel in pixels {
    (dx, dy) = (F64(pixel.x) - center.x, F64(pixel.y) - center.y)
    light = field.reading(pixel).light
    total += light
    xx += light * dx * dx
    yy += light * dy * dy
    xy += light * dx * dy
  }

  mean = (xx + yy) / 2.0 / total
  stretch = ((xx - yy) / 2.0).hypot(xy) / total
  Shape {
    major: (mean + stretch).sqrt(),
    // For a straight line, rounding can leave the difference just below 0.
    minor: max(mean - stretch, 0.0).sqrt(),
    angle: ((2.0 * xy).atan2(xx - yy) / 2.0).to_degrees(),
  }
}
