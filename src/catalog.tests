import random
import ./grid { Grid }
import ./samples { Star, field_of, is_within, starlight }
import ./shape { Point }

const settings = Settings { min_area: 3, min_dip: 0.1, radius: 6.0 }

// A sloping sky with a noise of 10, and photon noise on the stars.
fn observe(stars: [Star], side: Size, seed: Int) -> List<Entry> {
  var rng = random.new(seed)
  counts = Grid.from_pixels(side, side, pixel => {
    light = starlight(stars, pixel)
    sky = 1000.0 + 1.5 * F64(pixel.x) - F64(pixel.y)
    (sky + light + (100.0 + light).sqrt() * rng.normal()).round()
  })

  make_catalog(field_of(counts), settings)
}

// Errors that are divided by their stated uncertainty should have a mean of 0 and a spread of 1.
fn expect_standard_normal(scores: [F64]) {
  size = F64(scores.size)
  expect is_within(scores.sum() / size, 0.0, 0.25)
  expect is_within((scores.sum(score => score * score) / size).sqrt(), 1.0, 0.15)
}

test "the stated uncertainties match the real errors" {
  set_time_limit(120s)
  flux = each(1200.0, 5000.0, 80000.0)
  var rng = random.new(5), flux_scores = List<F64>(), x_scores = List<F64>(), y_scores = List<F64>()
  for seed in 0..50 {
    stars = List.filled_by(4, i => {
      Star { x: F64(15 + i % 2 * 32) + rng.float(), y: F64(15 + i / 2 * 32) + rng.float(), flux }
    })

    entries = observe(stars, 64, seed)
    expect entries.size == stars.size
    for star in stars {
      place = Point { x: star.x, y: star.y }
      entry = entries.min_by(each => each.centroid.point.distance_to(place)) else panic("no entry")
      flux_scores.push((entry.light.flux - flux) / entry.light.flux_error)
      x_scores.push((entry.centroid.point.x - star.x) / entry.centroid.x_error)
      y_scores.push((entry.centroid.point.y - star.y) / entry.centroid.y_error)
    }
  }

  expect_standard_normal(flux_scores)
  expect_standard_normal(x_scores)
  expect_standard_normal(y_scores)
}

test "an empty sky has no sources" { expect observe([], 150, each(0..3)).is_empty() }

test "each star of a blend gets its own light" {
  stars = [Star { x: 28.0, y: 30.0, flux: 60000.0 }, Star { x: 34.0, y: 33.0, flux: 20000.0 }]
  entries = observe(stars, 64, 1)
  expect entries.size == 2
  for index, entry in entries {
    star = stars[index]
    expect entry.source.is_blended
    expect entry.centroid.point.distance_to(Point { x: star.x, y: star.y }) < 0.2
    expect is_within(entry.light.flux, star.flux, 0.03 * star.flux)
  }
}
