// Compares a catalog with the stars that its plate was made of.
import ../catalog { Entry }
import ../samples { Star, is_within, root_mean_square }
import ../shape { Point }

// How many of their stated errors a star's flux and center are off by, and its flux's stated error.
pub data Score { flux: F64, x: F64, y: F64, flux_error: F64 }

// Exactly one entry has to be near the star.
pub fn score_of(star: Star, entries: [Entry]) -> Score {
  place = Point { x: star.x, y: star.y }
  found = entries.filter(entry => entry.centroid.point.distance_to(place) < 1.5)
  expect found.size == 1
  Entry { centroid, light, .. } = found[0]
  Score {
    flux: (light.flux - star.flux) / light.flux_error,
    x: (centroid.point.x - star.x) / centroid.x_error,
    y: (centroid.point.y - star.y) / centroid.y_error,
    flux_error: light.flux_error,
  }
}

pub fn scores_of(stars: [Star], entries: [Entry]) -> List<Score> {
  stars.map(star => score_of(star, entries))
}

// Errors that are divided by their stated uncertainty should have a mean of 0 and a spread of 1.
pub fn expect_standard_normal(scores: [F64]) {
  expect is_within(scores.sum() / F64(scores.size), 0.0, 0.25)
  expect is_within(root_mean_square(scores), 1.0, 0.15)
}

pub fn expect_honest(scores: [Score]) {
  expect_standard_normal(scores.map(score => score.flux))
  expect_standard_normal(scores.map(score => score.x))
  expect_standard_normal(scores.map(score => score.y))
}
