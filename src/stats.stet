// Statistics that outliers can't move.
import sorted

// For Gaussian noise, the standard deviation is this many times the median absolute deviation.
const sigmas_per_median_deviation = 1.4826

pub fn median(values: [F64]) -> F64 {
  require values.size > 0

  var rest = copy values
  half = rest.size / 2
  sorted.select_nth(edit rest, half, (a, b) => a < b)
  if rest.size % 2 == 1 { return rest[half] }
  below = rest[..half].max() else panic("an even size is at least 2")
  (below + rest[half]) / 2.0
}

// Estimates the standard deviation from the half of the values that are nearest to `center`.
pub fn robust_sigma(values: [F64], center: F64) -> F64 {
  require values.size > 0

  sigmas_per_median_deviation * median(values.map(value => (value - center).abs()))
}

expect median([9.0, 1.0, 2.0]) == 2.0
expect median([9.0, 1.0, 4.0, 2.0]) == 3.0
expect robust_sigma([4.0, 5.0, 6.0, 1e9, 5.0], 5.0) == 1.4826
