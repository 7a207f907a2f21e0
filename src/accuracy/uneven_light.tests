// Plates with a flat: vignetting, shadows and dark areas.
import random
import ../catalog { Settings, make_catalog }
import ../flat { mask_dead_pixels }
import ../grid { Grid }
import ../samples { Star, field_of, is_within, root_mean_square }
import ./exposure { Area, Exposure, settings, star_rows }
import ./score { Score, expect_honest, expect_standard_normal, score_of, scores_of }

fn plate_under(flat: Grid<F64>, read_noise: F64) -> Exposure {
  (width, height) = (flat.width, flat.height)
  Exposure { width, height, sky: :even(400.0), flat, noise: :all_photons(read_noise) }
}

// A flat that falls from `middle` to `corner`, with the square of the distance.
fn vignette(side: Size, middle: F64, corner: F64) -> Grid<F64> {
  half = F64(side - 1) / 2.0
  Grid.from_pixels(side, side, pixel => {
    outward = ((F64(pixel.x) - half).powi(2) + (F64(pixel.y) - half).powi(2)) / (2.0 * half * half)
    middle + (corner - middle) * outward
  })
}

test "with a true flat, stars get their flux within their errors, in the middle and the corners" {
  set_time_limit(120s)

  // A tile has one noise, so a steep flat needs smaller tiles.
  (middle, corner, tile_size) = each((1.0, 0.75, 64), (1.0, 0.3, 32), (4.0, 2.0, 64))
  flux = each(3000.0, 30000.0)
  flat = vignette(128, middle, corner)
  var rng = random.new(5), inner = List<Score>(), outer = List<Score>()
  for _ in 0..50 {
    stars = star_rows(4, flux, edit rng)
    entries = plate_under(flat, read_noise: 0.0).observe(stars, edit rng, tile_size)
    inner += scores_of([5, 6, 9, 10].map(at => stars[at]), entries)
    outer += scores_of([0, 3, 12, 15].map(at => stars[at]), entries)
  }

  expect_honest(inner)
  expect_honest(outer)
}

test "a flat makes no sources of a quiet sky's rounding or flicker" {
  (step, middle, is_dark) = (each(1.0, 16.0), each(0.1, 1.0, 3.0), each(false, true))
  flat = vignette(96, middle, 0.75 * middle)
  var rng = random.new(1)
  counts = Grid.from_pixels(96, 96, pixel => {
    step * if is_dark { F64(Int(rng.chance(0.05))) } else { (100.0 * flat.at(pixel)).round() }
  })

  expect make_catalog(field_of(counts, flat), settings).size == 0
}

test "the errors of a star in a small shadow are as large as its real ones" {
  set_time_limit(120s)
  (depth, read_noise) = each((0.4, 0.0), (0.2, 0.0), (0.45, 30.0), (0.51, 40.0), (0.74, 60.0))
  flat = Grid.from_pixels(64, 64, pixel => {
    if (pixel.x - 15).abs() <= 7 and (pixel.y - 15).abs() <= 7 { depth } else { 1.0 }
  })

  var rng = random.new(5), scores = List<Score>()
  for _ in 0..300 {
    stars = star_rows(1, 8000.0, edit rng)
    entries = plate_under(flat, read_noise).observe(stars, edit rng)
    if entries.all(entry => entry.flags.is_empty()) { scores += scores_of(stars, entries) }
  }

  expect scores.size >= 295
  expect_honest(scores)
}

test "a star in a wide shadow is measured within its errors, wherever the shadow ends" {
  set_time_limit(120s)
  depth = each(0.45, 0.2)
  var rng = random.new(2), scores = List<F64>()
  for _ in 0..150 {
    edge = 1 + rng.below(100)
    star = Area { left: edge, top: 0, width: 128 - edge, height: 64 }.star(10000.0, edit rng)
    flat = Grid.from_pixels(128, 64, pixel => if pixel.x < edge { 1.0 } else { depth })
    scores.push(score_of(star, plate_under(flat, read_noise: 10.0).observe([star], edit rng)).flux)
  }

  expect_standard_normal(scores)
}

test "shadows make no sources of an empty sky, and split no star" {
  set_time_limit(120s)
  (depth, read_noise) = (each(0.74, 0.51, 0.2, 0.05, 0.002), each(5.0, 60.0))
  var rng = random.new(3), extra = 0
  for _ in 0..5 {
    shadows = List.filled_by(20, _ => Area.draw(1 + rng.below(20), 1 + rng.below(20), edit rng))
    flat = Grid.from_pixels(256, 192, pixel => {
      if shadows.any(shadow => shadow.has(pixel)) { depth } else { 1.0 }
    })

    extra += plate_under(flat, read_noise).observe([], edit rng).size

    // A faint, wide star has a flat top, on which noise makes many peaks.
    dust = Grid.from_pixels(64, 64, pixel => {
      if (pixel.x - 30).abs() <= 8 and (pixel.y - 30).abs() <= 8 { depth } else { 1.0 }
    })

    peak = 10.0 * (400.0 * depth).sqrt().hypot(read_noise) / depth
    if depth >= 0.2 {
      star = Star { x: 30.0, y: 30.0, flux: 40.0 * peak, sigma: 2.5 }
      extra += plate_under(dust, read_noise).observe([star], edit rng).size - 1
    }
  }

  expect 0 <= extra <= 1
}

test "a fully lit star is found beside a dark half, as it is if the flat is 0 there" {
  (x, dark) = (each(110.0, 105.0), each(0.0, 0.002))
  star = Star { x, y: 64.0, flux: 30000.0, sigma: 1.1 }
  flat = Grid.from_pixels(256, 128, pixel => if pixel.x < 128 { 1.0 } else { dark })
  var rng = random.new(1)
  plate = Exposure { ..plate_under(flat, read_noise: 10.0), sky: :even(1000.0) }
  var counts = plate.counts([star], edit rng)
  mask_dead_pixels(edit counts, flat)
  entries = make_catalog(field_of(counts, flat), Settings { ..settings, radius: 5.0 })
  score = score_of(star, entries)
  expect entries.size == 1 and score.flux.abs() < 3.0 and is_within(score.flux_error, 332.0, 10.0)
}

test "a lit star is measured as well whatever is dark elsewhere, and the dark has no sources" {
  set_time_limit(120s)

  // The last is a measured flat, which is 0 in the dark but for its own noise.
  (depth, flat_noise) = each((0.4, 0.0), (0.05, 0.0), (0.002, 0.0), (1e-30, 0.0), (0.0, 0.001))
  var rng = random.new(2), scores = List<F64>(), false_sources = 0
  for _ in 0..40 {
    lit = Area.draw(24 + rng.below(150), 24 + rng.below(150), edit rng)
    star = lit.star(if rng.chance(0.5) { 2000.0 } else { 8000.0 }, edit rng)
    flat = Grid.from_pixels(256, 192, pixel => {
      if lit.has(pixel) { 1.0 } else { depth + flat_noise * rng.normal() }
    })

    entries = plate_under(flat, read_noise: 10.0).observe([star], edit rng)
    score = score_of(star, entries)

    // The noise of the circle's own pixels is 250.
    expect score.flux.abs() < 4.0 and score.flux_error < 360.0
    scores.push(score.flux)
    false_sources += entries.size - 1
  }

  // In as many pixels of plain sky, about 1 would be expected.
  expect is_within(root_mean_square(scores), 1.0, 0.3) and false_sources <= 8
}

test "an empty sky has no sources where its light falls away, however steeply" {
  set_time_limit(120s)
  width = each(1.0, 3.0, 10.0)
  flat = Grid.from_pixels(256, 256, pixel => {
    outward = F64(pixel.x - 100).hypot(F64(pixel.y - 120)) - 70.0
    1.0 / (1.0 + min(outward / width, 60.0).exp())
  })

  var rng = random.new(4)
  expect plate_under(flat, read_noise: 10.0).observe([], edit rng).size <= 1
}
