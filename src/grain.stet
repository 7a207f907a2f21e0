// The noise that neighboring pixels share, such as the grain of a scanned plate. It averages out
// more slowly than each pixel's own noise does, so it adds to the error of any sum of pixels.
import ./grid { Grid, Pixel }
import ./stats { median }

// The furthest apart that two pixels are taken to share any noise.
const max_reach = 10

// Grain is measured in windows that are spread over the image, and their median is taken, so that
// a galaxy or a halo isn't mistaken for it.
const window_side = 48
const max_windows_across = 12

// A pixel that's this many sigmas from the sky is left out, with those within `wing_reach` of it.
// The sky's own limit of 3 would cut off the peaks of the grain.
const outlier_sigmas = 4.0
const wing_reach = 3

// Shared noise is ignored unless it's this many times the error of its own measurement.
const significant_sigmas = 3.0

// The median of some measurements has about this many times the error of their mean.
const median_error_ratio = 1.25

// The correlation of the noise in two pixels that are (dx, dy) apart.
data Lag { dx: Int, dy: Int, correlation: F64 }

// Of two opposite lags, it has only one.
pub type Grain { lags: List<Lag> }

pub fn Grain.absent() -> Grain { Grain { lags: [] } }

// `sigmas_at` gives how far a pixel is above the sky, in units of its noise, or NaN to skip it.
pub fn Grain.measure(width: Size, height: Size, sigmas_at: fn(Pixel) -> F64) -> Grain {
  var windows = List<Grid<F64>>()
  for top in window_starts(height) {
    for left in window_starts(width) {
      var window = Grid.from_pixels(min(window_side, width), min(window_side, height), pixel => {
        sigmas_at(Pixel { x: left + pixel.x, y: top + pixel.y })
      })

      mask_outliers(edit window)
      windows.push(window)
    }
  }

  var lags = List<Lag>()
  for distance in 1..=max_reach {
    ring = measure_ring(windows, distance) else break
    lags.append(ring)
  }

  Grain { lags }
}

// One term of a weighted sum of pixels: the sky's noise at a pixel, times that pixel's weight.
pub data WeightedNoise { pixel: Pixel, noise: F64 }

// What grain adds to the variance of a sum. It's never negative, so that a poor measurement can't
// shrink an error.
pub fn Grain.added_variance(self, terms: [WeightedNoise]) -> F64 {
  if @lags.is_empty() { return 0.0 }

  noises = Map.of(terms, term => (term.pixel, term.noise))
  var covariance = 0.0
  for pixel, noise in noises {
    for lag in @lags {
      other = noises.get(Pixel { x: pixel.x + lag.dx, y: pixel.y + lag.dy }) else continue
      covariance += lag.correlation * noise * other
    }
  }

  max(2.0 * covariance, 0.0)
}

// How many times larger the error of a wide area's mean is, because of grain.
pub fn Grain.error_ratio(self) -> F64 {
  (1.0 + max(2.0 * @lags.sum(lag => lag.correlation), 0.0)).sqrt()
}

// Where the windows begin along one side of the image. Each is in the middle of its share.
fn window_starts(side: Size) -> List<Int> {
  count = (side / window_side).clamp(1, max_windows_across)
  margin = max(side / count - window_side, 0) / 2
  List.filled_by(count, at => at * side / count + margin)
}

// Masks each outlier, and the pixels around it.
fn mask_outliers(edit window: Grid<F64>) {
  var outliers = List<Pixel>()
  for y in 0..window.height {
    for x in 0..window.width {
      if window.at(Pixel { x, y }).abs() > outlier_sigmas { outliers.push(Pixel { x, y }) }
    }
  }

  for outlier in outliers {
    for y in outlier.y - wing_reach..=outlier.y + wing_reach {
      for x in outlier.x - wing_reach..=outlier.x + wing_reach {
        if window.has(Pixel { x, y }) { window.set(Pixel { x, y }, F64.nan()) }
      }
    }
  }
}

// The lags on the square that's `distance` around a pixel, if together they show any shared noise.
fn measure_ring(windows: [Grid<F64>], distance: Int) -> List<Lag>? {
  var ring = List<Lag>(), chance_variance = 0.0
  for dy in 0..=distance {
    for dx in -distance..=distance {
      if max(dx.abs(), dy) < distance or (dy == 0 and dx < 0) { continue }
      products = windows.filter_map(window => mean_product(window, dx, dy))
      if products.is_empty() { continue }
      ring.push(Lag { dx, dy, correlation: median(products.map(product => product.mean)) })
      chance_variance += 1.0 / F64(products.sum(product => product.pairs))
    }
  }

  chance = median_error_ratio * chance_variance.sqrt()
  if ring.sum(lag => lag.correlation) > significant_sigmas * chance { ring } else { none }
}

data Product { mean: F64, pairs: Int }

// The mean product of the pixels that are (dx, dy) apart, unless too little of the window is sky.
fn mean_product(window: Grid<F64>, dx: Int, dy: Int) -> Product? {
  var sum = 0.0, pairs = 0
  for y in 0..window.height - dy {
    for x in max(-dx, 0)..window.width - max(dx, 0) {
      product = window.at(Pixel { x, y }) * window.at(Pixel { x: x + dx, y: y + dy })
      if product.is_nan() { continue }
      sum += product
      pairs += 1
    }
  }

  if 8 * pairs < window.width * window.height { return none }
  Product { mean: sum / F64(pairs), pairs }
}
