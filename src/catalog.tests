import random
import sim
import ./accuracy/exposure { Dark, Exposure, Noise, TrueSky, settings, sloping_plate, star_rows }
import ./accuracy/score { Score, expect_honest, score_of, scores_of }
import ./flat { mask_dead_pixels }
import ./grid { Grid }
import ./samples { Star, field_of, grain_of, is_within, root_mean_square, starlight }
import ./shape { Point }
import ./sky { Sky }

test "the stated uncertainties match the real errors" {
  set_time_limit(120s)
  flux = each(1200.0, 5000.0, 80000.0)
  var rng = random.new(5), scores = List<Score>()
  for seed in 0..50 {
    stars = star_rows(2, flux, edit rng)
    var noise_rng = random.new(seed)
    entries = sloping_plate(64).observe(stars, edit noise_rng)
    expect entries.size == stars.size
    scores += scores_of(stars, entries)
  }

  expect_honest(scores)
}

test "the stated uncertainties match the real errors where neighboring pixels share grain" {
  set_time_limit(120s)
  box = each((3, 3), (5, 5), (7, 1))
  var rng = random.new(5), scores = List<Score>()
  for seed in 0..64 {
    stars = star_rows(4, 5000.0, edit rng)
    plate = Exposure { ..sloping_plate(128), grain: grain_of(128, box, 100 + seed) }
    var noise_rng = random.new(seed)
    scores += scores_of(stars, plate.observe(stars, edit noise_rng))
  }

  expect_honest(scores)
}

test "an empty sky has no sources" {
  var rng = random.new(each(0..3))
  expect sloping_plate(150).observe([], edit rng).is_empty()
}

test "each star of a blend gets its own light" {
  stars = [Star { x: 28.0, y: 30.0, flux: 60000.0 }, Star { x: 34.0, y: 33.0, flux: 20000.0 }]
  var rng = random.new(1)
  entries = sloping_plate(64).observe(stars, edit rng)
  expect entries.size == 2
  for index, entry in entries {
    star = stars[index]
    expect entry.source.is_blended
    expect entry.centroid.point.distance_to(Point { x: star.x, y: star.y }) < 0.2
    expect is_within(entry.light.flux, star.flux, 0.03 * star.flux)
  }
}

table Oddity | count: F64 {
  masked     | F64.nan()
  saturated  | 10000.0
  faint      | 1002.0
  bright     | 5000.0
  brighter   | 9000.0
  fraction   | 1000.001
  zero       | 0.0
  tiny       | 1e-300
  huge       | 1e100
  lowest     | -1e100
}

type Side = Int where 1 <= it <= 9

const odd_radii = [1e-20, 0.4, 2.0, 1e20]

fn odd_counts(width: Side, height: Side, oddities: [(u8, u8, Oddity)]) -> Grid<F64> {
  var counts = Grid.from_pixels(width, height, _ => 1000.0)
  for (x, y, oddity) in oddities {
    counts.set(Pixel { x: Int(x) % width, y: Int(y) % height }, oddity.count)
  }

  counts
}

fn expect_finite_measurements(counts: Grid<F64>, flat: Grid<F64>?, tile_size: Int, radius: F64) {
  image = Image(counts, 10000.0, flat)
  sky = Sky.estimate(image, tile_size) catch _ {
    expect counts.all(count => count.is_nan() or count >= 10000.0)
    return
  }

  field = Field { image, sky, threshold: 3.0, gain: 1.0 }
  for entry in make_catalog(field, Settings { min_area: 1, min_dip: 0.1, radius }) {
    (centroid, shape, light) = (entry.centroid, entry.shape, entry.light)
    expect counts.has(centroid.point.pixel())
    expect [shape.major, shape.minor, shape.angle, light.flux, light.sky].all(n => n.is_finite())
    for error in [centroid.x_error, centroid.y_error, light.flux_error] {
      expect error > 0.0 and error.is_finite()
    }
  }
}

test "any image gives finite measurements, each with an uncertainty" (
  width: Side,
  height: Side,
  oddities: List<(u8, u8, Oddity)>,
  tile_size: Side,
) {
  expect_finite_measurements(
    odd_counts(width, height, oddities),
    none,
    tile_size + 3,
    sim.one_of(odd_radii),
  )
}

test "so does any flat that isn't refused" {
  set_time_limit(120s)
  var rng = random.new(each(0..500))
  sensitivities = [1.0, 0.3, 0.0, 1e-9, 1e-90, 1e-200, 5e-324, 1e9, 1e100]
  pairs = Oddity.all
    .flat_map(oddity => sensitivities.map(sensitivity => (oddity.count, sensitivity)))
    .filter(((count, sensitivity)) => sensitivity == 0.0 or (count / sensitivity).abs() <= 1e100)
  (usual, odd_share) = (pairs[rng.below(pairs.size)], rng.float().powi(2))
  cells = Grid.from_pixels(9, 6, _ => if rng.chance(odd_share) {
    pairs[rng.below(pairs.size)]
  } else {
    usual
  })

  var counts = Grid.from_pixels(9, 6, pixel => cells.at(pixel).0)
  flat = Grid.from_pixels(9, 6, pixel => cells.at(pixel).1)
  mask_dead_pixels(edit counts, flat)
  for radius in odd_radii {
    expect_finite_measurements(counts, flat, 4 + rng.below(6), radius)
  }
}

test "a plate whose counts go in steps of 16 has only its own star" {
  var rng = random.new(1)
  star = Star { x: 60.0, y: 70.0, flux: 5000.0 }
  plate = Exposure { width: 128, height: 128, sky: :even(1024.0), noise: :fixed(9.0), step: 16.0 }
  expect plate.observe([star], edit rng).map(entry => entry.flags) == [[]]
}

test "stray photons in a dark sky aren't sources" {
  var rng = random.new(1)
  counts = Grid.from_pixels(128, 128, _ => if rng.chance(0.05) { 1.0 } else { 0.0 })
  expect make_catalog(field_of(counts), settings).size == 0
}

test "however quiet the sky is, its stars are found and hardly anything else" {
  set_time_limit(120s)
  (is_counted, step) = (each(false, true), each(1.0, 16.0))
  level = each(0.01, 0.03, 0.05, 0.1, 0.2, 0.3, 0.4, 0.5, 0.7, 1.0)
  var rng = random.new(8)
  stars = star_rows(2, 100.0 * step, edit rng)
  (sky, noise) = if is_counted {
    (step * level, Noise.counted_photons)
  } else {
    (0.0, Noise.fixed(step * level))
  }

  plate = Exposure { width: 192, height: 192, sky: :even(sky), noise, step }
  places = plate.observe(stars, edit rng).map(entry => entry.centroid.point)
  for star in stars {
    expect places.any(place => place.distance_to(Point { x: star.x, y: star.y }) < 1.0)
  }

  // Photons come in bunches more often than Gaussian noise does.
  expect places.size <= stars.size + if is_counted { 2 } else { 0 }
}

// The share of a Gaussian's light that falls in one row or column.
fn share_in(place: Int, center: F64, sigma: F64) -> F64 {
  (offset, width) = (F64(place) - center, sigma * F64(2).sqrt())
  (((offset + 0.5) / width).erf() - ((offset - 0.5) / width).erf()) / 2.0
}

test "the errors of a center match the real ones, however sharp or bright the star is" {
  set_time_limit(120s)

  // Below 0.5, a star's pixels only show roughly how sharp it is, and a faint one looks sharper.
  (sigma, margin) =
    each((0.3, 0.7), (0.35, 0.35), (0.4, 0.35), (0.5, 0.15), (0.7, 0.15), (1.0, 0.15))
  flux = each(2e3, 5e4, 1e6)
  plate = Exposure { width: 24, height: 24, sky: :even(1000.0), noise: :star_photons(10.0) }
  var rng = random.new(9), scores = List<Score>()
  for _ in 0..200 {
    star = Star { x: 11.0 + rng.float(), y: 11.0 + rng.float(), flux, sigma }
    counts = Grid.from_pixels(plate.width, plate.height, pixel => {
      light = flux * share_in(pixel.x, star.x, sigma) * share_in(pixel.y, star.y, sigma)
      plate.count_at(pixel, light, edit rng)
    })

    entries = make_catalog(field_of(counts), Settings { ..settings, min_area: 1 })
    scores.push(score_of(star, entries))
  }

  expect is_within(root_mean_square(scores.flat_map(score => [score.x, score.y])), 1.0, margin)
}

test "however quiet the sky is, subtracting a smooth dark frame neither adds a star nor loses one" {
  set_time_limit(120s)
  (dark, step) = (each(Dark.all), each(1.0, 16.0))
  (level, noise) = (each(50.0, 50.3, 50.7), each(0.3, 0.5, 0.7, 1.0))
  var rng = random.new(8)
  stars = star_rows(2, 100.0 * step, edit rng)
  exact = Exposure {
    width: 128,
    height: 128,
    sky: :even(step * level),
    noise: :fixed(step * noise),
    step,
    dark,
  }.counts(stars, edit rng)

  counts = Grid.from_pixels(128, 128, pixel => exact.at(pixel).round_to(2))

  // The stars have no noise of their own.
  entries = make_catalog(Field { ..field_of(counts), gain: 1000.0 }, settings)
  expect entries.size == stars.size
  for star in stars { expect score_of(star, entries).flux.abs() < 4.0 }
}

test "equal hot or dead pixels aren't taken for a step that hides the stars" {
  (blemish, share) = each((5000.0, 0.001), (5000.0, 0.02), (0.0, 0.1))
  var rng = random.new(8)
  star = Star { x: 60.0, y: 60.0, flux: 3000.0 }
  plate = Exposure { width: 128, height: 128, sky: :even(1000.0), noise: :fixed(10.0), step: 0.01 }
  counts = Grid.from_pixels(plate.width, plate.height, pixel => {
    is_clear = (pixel.x - 60).abs() <= 8 and (pixel.y - 60).abs() <= 8
    if not is_clear and rng.chance(share) { return blemish }
    plate.count_at(pixel, starlight([star], pixel), edit rng)
  })

  score = score_of(star, make_catalog(field_of(counts), settings))
  expect score.flux.abs() < 4.0 and score.flux_error < 150.0
}

test "a small, quiet scan that was rescaled has no sources, though few of its pixels are lone" {
  var rng = random.new(each(0..10))
  (step, level, noise) = (257.0, 257.0 * 20.0, 257.0 * 0.7)
  plate = Exposure { width: 40, height: 40, sky: :even(level), noise: :fixed(noise), step }
  expect plate.observe([], edit rng).size == 0
}

// Skies that show the step of their counts in different ways, each with a clear star's flux.
table Backdrop     | flux: F64 | sky: TrueSky  | noise: Noise      | step: F64 | dark: Dark? {
  photons          | 8000.0    | :even(1000.0) | :all_photons(0.0) | 1.0       | none
  even             | 3000.0    | :even(1000.0) | :absent           | 1.0       | none
  even_but_pitted  | 3000.0    | :pitted       | :absent           | 1.0       | none
  rescaled         | 1600.0    | :even(800.0)  | :fixed(4.8)       | 16.0      | none
  less_a_dark      | 100.0     | :even(50.0)   | :fixed(0.5)       | 1.0       | :grainy
  rescaled_and_fog | 1600.0    | :even(808.0)  | :fixed(4.8)       | 16.0      | :fog
}

fn Backdrop.plate(self, width: Size, height: Size) -> Exposure {
  Exposure { width, height, sky: @sky, noise: @noise, step: @step, dark: @dark }
}

type Mark = columns | rows | ruling | wide_ruling | half_columns | diagonals | specks | blot

// How many marks cover each pixel of a square. All keep clear of a star in its middle.
fn Mark.draw(self, side: Size, edit rng: random.Rng) -> Grid<Int> {
  middle = side / 2
  places = List.filled_by(side, at => at).filter(at => (at - middle).abs() > 11)
  lines = List.filled_by(1 + rng.below(side / 14), _ => places[rng.below(places.size)])
  share = 0.12 * rng.float()
  Grid.from_pixels(side, side, pixel => match self {
    :columns => Int(lines.has(pixel.x))
    :rows => Int(lines.has(pixel.y))
    :ruling => [pixel.x, pixel.y].count(at => lines.has(at))
    :wide_ruling => [pixel.x, pixel.y].count(at => lines.has(at) or lines.has(at + 1))
    :half_columns => Int(lines.has(pixel.x) and pixel.y < middle)
    :diagonals => Int(lines.has(middle + pixel.x - pixel.y))
    :specks =>
      Int(max((pixel.x - middle).abs(), (pixel.y - middle).abs()) > 8 and rng.chance(share))
    :blot => Int(pixel.x < middle - 9)
  })
}

// The star has to be measured about as well as without the marks, and only they may be listed too.
// `heights` are what a mark may add to a count.
fn expect_harmless(mark: Mark, backdrop: Backdrop, heights: [F64]) {
  var rng = random.new(Int(mark)), false_sources = 0
  for side in [32, 48, 64, 128] {
    for height in heights {
      star = Star { x: F64(side / 2), y: F64(side / 2), flux: backdrop.flux, sigma: 1.2 }
      clean = backdrop.plate(side, side).counts([star], edit rng)
      marks = mark.draw(side, edit rng)
      marked = Grid.from_pixels(side, side, pixel => {
        min(clean.at(pixel) + height * F64(marks.at(pixel)), 10000.0)
      })

      entries = make_catalog(field_of(marked), settings)
        .filter(entry => entry.source.pixels.all(pixel => marks.at(pixel) == 0))
      score = score_of(star, entries)
      clean_score = score_of(star, make_catalog(field_of(clean), settings))
      expect score.flux.abs() < 4.0 and score.flux_error < 1.25 * clean_score.flux_error
      false_sources += entries.size - 1
    }
  }

  expect false_sources <= 1
}

test "saturated pixels neither hide a star nor add one, on any sky" {
  set_time_limit(120s)
  expect_harmless(each(Mark.all), each(Backdrop.all), [10000.0, 10000.0])
}

test "a few bright lines neither hide a star nor add one, on any sky" {
  set_time_limit(120s)
  mark = each(Mark.all.filter(kind => kind is not :specks | :blot))
  backdrop = each(Backdrop.all)
  expect_harmless(mark, backdrop, [0.1 * backdrop.flux, 0.5 * backdrop.flux])
}

test "bright columns don't make a step of a few dead pixels in an even sky" {
  var rng = random.new(1)
  star = Star { x: 60.0, y: 60.0, flux: 3000.0 }
  clean = Backdrop.even_but_pitted.plate(256, 1024).counts([star], edit rng)
  counts = Grid.from_pixels(256, 1024, pixel => {
    clean.at(pixel) + 3000.0 * F64(Int(pixel.x % 36 == 35))
  })

  score = score_of(star, make_catalog(field_of(counts), settings))
  expect score.flux.abs() < 4.0 and score.flux_error < 60.0
}
