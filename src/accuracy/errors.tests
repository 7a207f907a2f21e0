// The stated errors of stars on a plain sky.
import random
import ../catalog { Settings, make_catalog }
import ../grid { Grid }
import ../samples { Star, field_of, grain_of, is_within, root_mean_square }
import ./exposure { Exposure, settings, sloping_plate, star_rows }
import ./score { Score, expect_honest, score_of, scores_of }

test "the stated uncertainties match the real errors" {
  set_time_limit(120s)
  flux = each(1200.0, 5000.0, 80000.0)
  var rng = random.new(5), scores = List<Score>()
  for seed in 0..50 {
    stars = star_rows(2, flux, edit rng)
    var noise_rng = random.new(seed)
    entries = sloping_plate(64).observe(stars, edit noise_rng)
    expect entries.size == stars.size
    scores += scores_of(stars, entries)
  }

  expect_honest(scores)
}

test "the stated uncertainties match the real errors where neighboring pixels share grain" {
  set_time_limit(120s)
  box = each((3, 3), (5, 5), (7, 1))
  var rng = random.new(5), scores = List<Score>()
  for seed in 0..64 {
    stars = star_rows(4, 5000.0, edit rng)
    plate = Exposure { ..sloping_plate(128), grain: grain_of(128, box, 100 + seed) }
    var noise_rng = random.new(seed)
    scores += scores_of(stars, plate.observe(stars, edit noise_rng))
  }

  expect_honest(scores)
}

// The share of a Gaussian's light that falls in one row or column.
fn share_in(place: Int, center: F64, sigma: F64) -> F64 {
  (offset, width) = (F64(place) - center, sigma * F64(2).sqrt())
  (((offset + 0.5) / width).erf() - ((offset - 0.5) / width).erf()) / 2.0
}

test "the errors of a center match the real ones, however sharp or bright the star is" {
  set_time_limit(120s)

  // Below 0.5, a star's pixels only show roughly how sharp it is, and a faint one looks sharper.
  (sigma, margin) =
    each((0.3, 0.7), (0.35, 0.35), (0.4, 0.35), (0.5, 0.15), (0.7, 0.15), (1.0, 0.15))
  flux = each(2e3, 5e4, 1e6)
  plate = Exposure { width: 24, height: 24, sky: :even(1000.0), noise: :star_photons(10.0) }
  var rng = random.new(9), scores = List<Score>()
  for _ in 0..200 {
    star = Star { x: 11.0 + rng.float(), y: 11.0 + rng.float(), flux, sigma }
    counts = Grid.from_pixels(plate.width, plate.height, pixel => {
      light = flux * share_in(pixel.x, star.x, sigma) * share_in(pixel.y, star.y, sigma)
      plate.count_at(pixel, light, edit rng)
    })

    entries = make_catalog(field_of(counts), Settings { ..settings, min_area: 1 })
    scores.push(score_of(star, entries))
  }

  expect is_within(root_mean_square(scores.flat_map(score => [score.x, score.y])), 1.0, margin)
}
