// Estimates the sky in one tile, by fitting a plane to its pixels with the outliers clipped. A
// single level would count the sky's slope as noise.
import ./grid { Pixel }
import ./lighting { Lighting, Shade }
import ./stats { median, robust_sigma }

const clip_sigmas = 3.0
const clip_rounds = 3

// How many pixels a star's light is taken to reach beyond those that are clipped.
const wing_reach = 2

// A whole tile is blended as far as the centers of those around it. This is the square of the
// furthest such distance, in standard deviations of its samples' places.
const full_reach = 24.0

pub data Sample { pixel: Pixel, count: F64, shade: Shade = :lit }

fn Sample.is_lit(self) -> Bool { @shade is :lit }

fn Sample.weight(self) -> F64 { @shade.precision() * @shade.precision() }

// A sloping sky, whose count at (x, y) is `level`.
type Plane { x: F64, y: F64, level: F64, slope_x: F64, slope_y: F64 }

// The weight of a plane's samples, and the weighted sums of the products of their offsets from its
// center.
type Spread { size: F64, xx: F64, yy: F64, xy: F64 }

pub type Tile {
  plane: Plane,
  spread: Spread,
  // The standard deviation of one lit pixel about the plane.
  pub readonly noise: F64,
  pub readonly lighting: Lighting,
}

pub fn Tile.level_at(self, pixel: Pixel) -> F64 { @plane.at(pixel) }

// Far into a tile's dark part, the plane is only as good as the pixels there.
pub fn Tile.lit_level_near(self, pixel: Pixel) -> F64 {
  if @lighting.is_partly_dark() { @plane.level } else { @level_at(pixel) }
}

// The standard error of the plane's level, in the middle of its samples.
pub fn Tile.level_error(self) -> F64 { @noise / @spread.size.sqrt() }

// The same at a pixel, where it includes the error of the slopes, which grows with the distance.
pub fn Tile.level_error_at(self, pixel: Pixel) -> F64 {
  @noise * (1.0 / @spread.size + @slope_leverage(pixel)).sqrt()
}

// How much the plane should count at a pixel, from 0 to 1. It fades away from its samples, and
// faster than its error grows.
pub fn Tile.weight_at(self, pixel: Pixel) -> F64 {
  (full_reach / max(@spread.size * @slope_leverage(pixel), full_reach)).powi(2)
}

// The variance that the slopes add to the plane at a pixel, as a share of one sample's.
fn Tile.slope_leverage(self, pixel: Pixel) -> F64 {
  (dx, dy) = (F64(pixel.x) - @plane.x, F64(pixel.y) - @plane.y)
  Spread { xx, yy, xy, .. } = @spread
  (dx * dx * yy - 2.0 * dx * dy * xy + dy * dy * xx) / (xx * yy - xy * xy)
}

// `recorded_step` is what the counts were rounded to, before a flat corrected them.
pub fn Tile.fit(samples: [Sample], recorded_step: F64, lighting: Lighting) -> Tile {
  require samples.any(sample => sample.is_lit())

  // Only an absurd flat takes the step outside the range of the counts, where it can't be squared.
  step = (recorded_step / lighting.sensitivity).clamp(1e-102, 1e102)
  var plane = Plane { x: 0.0, y: 0.0, level: 0.0, slope_x: 0.0, slope_y: 0.0 }
  for _ in 0..clip_rounds { plane = fit_plane(clip(samples, plane, step).kept) }
  kept = without_wings(clip(samples, plane, step))
  plane = fit_plane(kept)

  spread = spread_of(kept, plane.x, plane.y)
  squares = kept.sum(sample => if sample.is_lit() { plane.residual(sample).powi(2) } else { 0.0 })
  variance = squares / F64(kept.count(sample => sample.is_lit()))

  // However flat the image is, its counts are only known to within their rounding.
  noise = max(variance.sqrt(), step / F64(12).sqrt())
  Tile { plane, spread, noise, lighting }
}

fn Plane.at(self, pixel: Pixel) -> F64 {
  @level + @slope_x * (F64(pixel.x) - @x) + @slope_y * (F64(pixel.y) - @y)
}

fn Plane.residual(self, sample: Sample) -> F64 { sample.count - @at(sample.pixel) }

data Clipped { kept: List<Sample>, too_bright: List<Pixel> }

// Keeps at least half of the lit samples.
fn clip(samples: [Sample], plane: Plane, step: F64) -> Clipped {
  var residuals = List<F64>()
  residuals.reserve(samples.size)
  for sample in samples {
    if sample.is_lit() { residuals.push(plane.residual(sample)) }
  }

  center = median(residuals)

  // In a faint sky most counts are equal, and those a step away from them aren't outliers.
  limit = clip_sigmas * robust_sigma(residuals, center).hypot(step)
  var clipped = Clipped { kept: [], too_bright: [] }
  clipped.kept.reserve(samples.size)
  for sample in samples {
    offset = (plane.residual(sample) - center) * sample.shade.precision()
    if offset > limit {
      clipped.too_bright.push(sample.pixel)
    } else if offset >= -limit {
      clipped.kept.push(sample)
    }
  }

  clipped
}

// A star's wings are too faint to be clipped, but would raise the sky and so dim every source. They
// are only left in if too little sky would remain.
fn without_wings(clipped: Clipped) -> List<Sample> {
  var wings = Set<Pixel>()
  for pixel in clipped.too_bright {
    for y in pixel.y - wing_reach..=pixel.y + wing_reach {
      for x in pixel.x - wing_reach..=pixel.x + wing_reach { wings.add(Pixel { x, y }) }
    }
  }

  clear = clipped.kept.filter(sample => not wings.has(sample.pixel))
  is_enough =
    4 * clear.count(sample => sample.is_lit()) >= clipped.kept.count(sample => sample.is_lit())
  if is_enough { clear } else { clipped.kept }
}

// The weighted least-squares plane.
fn fit_plane(samples: [Sample]) -> Plane {
  var size = 0.0, x_sum = 0.0, y_sum = 0.0, count_sum = 0.0
  for sample in samples {
    size += sample.weight()
    x_sum += sample.weight() * F64(sample.pixel.x)
    y_sum += sample.weight() * F64(sample.pixel.y)
    count_sum += sample.weight() * sample.count
  }

  (x, y, level) = (x_sum / size, y_sum / size, count_sum / size)
  Spread { xx, yy, xy, .. } = spread_of(samples, x, y)
  var x_rise = 0.0, y_rise = 0.0
  for sample in samples {
    rise = sample.weight() * (sample.count - level)
    x_rise += (F64(sample.pixel.x) - x) * rise
    y_rise += (F64(sample.pixel.y) - y) * rise
  }

  determinant = xx * yy - xy * xy
  slope_x = (x_rise * yy - y_rise * xy) / determinant
  slope_y = (y_rise * xx - x_rise * xy) / determinant
  Plane { x, y, level, slope_x, slope_y }
}

fn spread_of(samples: [Sample], x: F64, y: F64) -> Spread {
  // Starting just above 0 leaves a plane level in a direction that the samples don't span, as when
  // they are all in one row.
  var size = 0.0, xx = 1e-6, yy = 1e-6, xy = 0.0
  for sample in samples {
    (dx, dy) = (F64(sample.pixel.x) - x, F64(sample.pixel.y) - y)
    size += sample.weight()
    xx += sample.weight() * dx * dx
    yy += sample.weight() * dy * dy
    xy += sample.weight() * dx * dy
  }

  Spread { size, xx, yy, xy }
}
