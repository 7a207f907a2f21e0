import random
import sim
import ./grid { Grid }
import ./samples { Star, field_of, is_within, starlight }
import ./shape { Point }
import ./sky { Sky }

const settings = Settings { min_area: 3, min_dip: 0.1, radius: 6.0 }

// A sloping sky with a noise of 10, and photon noise on the stars.
fn observe(stars: [Star], side: Size, seed: Int) -> List<Entry> {
  var rng = random.new(seed)
  counts = Grid.from_pixels(side, side, pixel => {
    light = starlight(stars, pixel)
    sky = 1000.0 + 1.5 * F64(pixel.x) - F64(pixel.y)
    (sky + light + (100.0 + light).sqrt() * rng.normal()).round()
  })

  make_catalog(field_of(counts), settings)
}

// Errors that are divided by their stated uncertainty should have a mean of 0 and a spread of 1.
fn expect_standard_normal(scores: [F64]) {
  size = F64(scores.size)
  expect is_within(scores.sum() / size, 0.0, 0.25)
  expect is_within((scores.sum(score => score * score) / size).sqrt(), 1.0, 0.15)
}

test "the stated uncertainties match the real errors" {
  set_time_limit(120s)
  flux = each(1200.0, 5000.0, 80000.0)
  var rng = random.new(5), flux_scores = List<F64>(), x_scores = List<F64>(), y_scores = List<F64>()
  for seed in 0..50 {
    stars = List.filled_by(4, i => {
      Star { x: F64(15 + i % 2 * 32) + rng.float(), y: F64(15 + i / 2 * 32) + rng.float(), flux }
    })

    entries = observe(stars, 64, seed)
    expect entries.size == stars.size
    for star in stars {
      place = Point { x: star.x, y: star.y }
      entry = entries.min_by(each => each.centroid.point.distance_to(place)) else panic("no entry")
      flux_scores.push((entry.light.flux - flux) / entry.light.flux_error)
      x_scores.push((entry.centroid.point.x - star.x) / entry.centroid.x_error)
      y_scores.push((entry.centroid.point.y - star.y) / entry.centroid.y_error)
    }
  }

  expect_standard_normal(flux_scores)
  expect_standard_normal(x_scores)
  expect_standard_normal(y_scores)
}

test "an empty sky has no sources" { expect observe([], 150, each(0..3)).is_empty() }

test "each star of a blend gets its own light" {
  stars = [Star { x: 28.0, y: 30.0, flux: 60000.0 }, Star { x: 34.0, y: 33.0, flux: 20000.0 }]
  entries = observe(stars, 64, 1)
  expect entries.size == 2
  for index, entry in entries {
    star = stars[index]
    expect entry.source.is_blended
    expect entry.centroid.point.distance_to(Point { x: star.x, y: star.y }) < 0.2
    expect is_within(entry.light.flux, star.flux, 0.03 * star.flux)
  }
}

table Oddity | count: F64 {
  masked     | F64.nan()
  saturated  | 10000.0
  faint      | 1002.0
  bright     | 5000.0
  brighter   | 9000.0
  fraction   | 1000.001
  zero       | 0.0
  tiny       | 1e-300
  huge       | 1e100
  lowest     | -1e100
}

type Side = Int where 1 <= it <= 9

test "any image gives finite measurements, each with an uncertainty" (
  width: Side,
  height: Side,
  oddities: List<(u8, u8, Oddity)>,
  tile_size: Side,
) {
  var counts = Grid.from_pixels(width, height, _ => 1000.0)
  for (x, y, oddity) in oddities {
    counts.set(Pixel { x: Int(x) % width, y: Int(y) % height }, oddity.count)
  }

  image = Image(counts, 10000.0)
  sky = Sky.estimate(image, tile_size + 3) catch _ {
    expect counts.all(count => count.is_nan() or count >= 10000.0)
    return
  }

  field = Field { image, sky, threshold: 3.0, gain: 1.0 }
  radius = sim.one_of([1e-20, 0.4, 2.0, 1e20])
  for entry in make_catalog(field, Settings { min_area: 1, min_dip: 0.1, radius }) {
    (centroid, shape, light) = (entry.centroid, entry.shape, entry.light)
    expect counts.has(centroid.point.pixel())
    expect [shape.major, shape.minor, shape.angle, light.flux, light.sky].all(n => n.is_finite())
    for error in [centroid.x_error, centroid.y_error, light.flux_error] {
      expect error > 0.0 and error.is_finite()
    }
  }
}
