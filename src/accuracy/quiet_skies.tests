// Skies whose noise is no larger than the step that their counts go in.
import random
import ../catalog { make_catalog }
import ../field { Field }
import ../grid { Grid }
import ../samples { Star, field_of }
import ../shape { Point }
import ./exposure { Dark, Exposure, Noise, settings, star_rows }
import ./score { score_of }

test "a plate whose counts go in steps of 16 has only its own star" {
  var rng = random.new(1)
  star = Star { x: 60.0, y: 70.0, flux: 5000.0 }
  plate = Exposure { width: 128, height: 128, sky: :even(1024.0), noise: :fixed(9.0), step: 16.0 }
  expect plate.observe([star], edit rng).map(entry => entry.flags) == [[]]
}

test "a small, quiet scan that was rescaled has no sources, though few of its pixels are lone" {
  var rng = random.new(each(0..10))
  (step, level, noise) = (257.0, 257.0 * 20.0, 257.0 * 0.7)
  plate = Exposure { width: 40, height: 40, sky: :even(level), noise: :fixed(noise), step }
  expect plate.observe([], edit rng).size == 0
}

test "stray photons in a dark sky aren't sources" {
  var rng = random.new(1)
  counts = Grid.from_pixels(128, 128, _ => if rng.chance(0.05) { 1.0 } else { 0.0 })
  expect make_catalog(field_of(counts), settings).size == 0
}

test "however quiet the sky is, its stars are found and hardly anything else" {
  set_time_limit(120s)
  (is_counted, step) = (each(false, true), each(1.0, 16.0))
  level = each(0.01, 0.03, 0.05, 0.1, 0.2, 0.3, 0.4, 0.5, 0.7, 1.0)
  var rng = random.new(8)
  stars = star_rows(2, 100.0 * step, edit rng)
  (sky, noise) = if is_counted {
    (step * level, Noise.counted_photons)
  } else {
    (0.0, Noise.fixed(step * level))
  }

  plate = Exposure { width: 192, height: 192, sky: :even(sky), noise, step }
  places = plate.observe(stars, edit rng).map(entry => entry.centroid.point)
  for star in stars {
    expect places.any(place => place.distance_to(Point { x: star.x, y: star.y }) < 1.0)
  }

  // Photons come in bunches more often than Gaussian noise does.
  expect places.size <= stars.size + if is_counted { 2 } else { 0 }
}

test "however quiet the sky is, subtracting a smooth dark frame neither adds a star nor loses one" {
  set_time_limit(120s)
  (dark, step) = (each(Dark.all), each(1.0, 16.0))
  (level, noise) = (each(50.0, 50.3, 50.7), each(0.3, 0.5, 0.7, 1.0))
  var rng = random.new(8)
  stars = star_rows(2, 100.0 * step, edit rng)
  exact = Exposure {
    width: 128,
    height: 128,
    sky: :even(step * level),
    noise: :fixed(step * noise),
    step,
    dark,
  }.counts(stars, edit rng)

  counts = Grid.from_pixels(128, 128, pixel => exact.at(pixel).round_to(2))

  // The stars have no noise of their own.
  entries = make_catalog(Field { ..field_of(counts), gain: 1000.0 }, settings)
  expect entries.size == stars.size
  for star in stars { expect score_of(star, entries).flux.abs() < 4.0 }
}
