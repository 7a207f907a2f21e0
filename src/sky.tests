import random
import ./samples { Star, grain_of, is_within, root_mean_square, starlight }

const noise = 10.0

// A slope, and a bulge that's six times the noise.
fn uneven_sky(pixel: Pixel) -> F64 {
  (x, y) = (F64(pixel.x), F64(pixel.y))
  1000.0 + 2.0 * x - y - 0.0035 * ((x - 100.0).powi(2) + (y - 80.0).powi(2))
}

// Expects the estimate to find the uneven sky under `foreground`, at every pixel.
fn expect_sky_under(margin: F64, foreground: fn(Pixel) -> F64) {
  var rng = random.new(3)
  counts = Grid.from_pixels(200, 170, pixel => {
    (uneven_sky(pixel) + foreground(pixel) + noise * rng.normal()).round()
  })

  image = Image(counts, 65535.0)
  sky = Sky.estimate(image, 32)
  for y in 0..170 {
    for x in 0..200 {
      pixel = Pixel { x, y }
      expect is_within(sky.at(image, pixel).level, uneven_sky(pixel), margin)
      expect is_within(sky.at(image, pixel).noise, noise, noise / 4.0)
    }
  }
}

test "an empty sky is followed into the corners" { expect_sky_under(0.4 * noise, _ => 0.0) }

test "stars don't raise the sky" {
  stars =
    List.filled_by(30, i => Star { x: F64(i * 37 % 200), y: F64(i * 53 % 170), flux: 20000.0 })
  expect_sky_under(0.5 * noise, pixel => starlight(stars, pixel))
}

test "a tile that's masked takes its sky from those around it" {
  expect_sky_under(1.5 * noise, pixel => if pixel.x < 25 { F64.nan() } else { 0.0 })
}

test "a star that fills a tile isn't taken for sky" {
  star = Star { x: 100.0, y: 70.0, flux: 5e6, sigma: 4.0 }
  expect_sky_under(1.5 * noise, pixel => starlight([star], pixel))
}

test "the noise is measured where it is" {
  var rng = random.new(4)
  counts =
    Grid.from_pixels(128, 64, pixel => (if pixel.x < 64 { 5.0 } else { 50.0 }) * rng.normal())
  image = Image(counts, 65535.0)
  sky = Sky.estimate(image, 32)
  expect is_within(sky.at(image, Pixel { x: 40, y: 30 }).noise, 5.0, 0.5)
  expect is_within(sky.at(image, Pixel { x: 85, y: 30 }).noise, 50.0, 5.0)
}

test "the level's stated error matches its real one, with grain or without" {
  set_time_limit(120s)
  box = each((1, 1), (3, 3))
  scores = List.filled_by(100, seed => {
    grain = grain_of(48, box, seed)
    counts = Grid.from_pixels(48, 48, pixel => (1000.0 + noise * grain.at(pixel)).round())
    image = Image(counts, 65535.0)
    sky = Sky.estimate(image, 64)
    center = Pixel { x: 24, y: 24 }
    (sky.at(image, center).level - 1000.0) / sky.level_error(image, center)
  })

  expect is_within(root_mean_square(scores), 1.0, 0.25)
}

test "a sky that's taken from a distant tile has a larger error, which matches its real one" {
  set_time_limit(120s)
  place = each(Pixel { x: 24, y: 8 }, Pixel { x: 8, y: 40 }, Pixel { x: 56, y: 56 })
  scores = List.filled_by(100, seed => {
    var rng = random.new(seed)
    counts = Grid.from_pixels(64, 64, pixel => {
      if pixel.x < 16 and pixel.y < 16 {
        (1000.0 + noise * rng.normal()).round()
      } else {
        F64.nan()
      }
    })

    image = Image(counts, 65535.0)
    sky = Sky.estimate(image, 16)
    (sky.at(image, place).level - 1000.0) / sky.level_error(image, place)
  })

  expect is_within(root_mean_square(scores), 1.0, 0.25)
}

test "the error of a sky that's taken from another tile isn't mistaken for grain" {
  // If they're mostly saturated, the other tiles take the first's sky. Theirs is higher by half of
  // its noise.
  blank = each(65535.0, F64.nan())
  var rng = random.new(6)
  counts = Grid.from_pixels(240, 48, pixel => {
    level = if pixel.x < 48 { 1000.0 } else if pixel.y < 20 { 1005.0 } else { blank }
    (level + noise * rng.normal()).round()
  })

  expect Sky.estimate(Image(counts, 60000.0), 48).grain == Grain.absent()
}

test "a tile with over twice the noise of those around it takes its sky from them" {
  (ratio, expected) = each((1.9, 19.0), (2.1, 10.0))
  counts = Grid.from_pixels(48, 48, pixel => {
    is_middle = pixel.x / 16 == 1 and pixel.y / 16 == 1
    F64((pixel.x + pixel.y) % 2 * 2 - 1) * noise * if is_middle { ratio } else { 1.0 }
  })

  image = Image(counts, 65535.0)
  sky = Sky.estimate(image, 16)
  expect is_within(sky.at(image, Pixel { x: 24, y: 24 }).noise, expected, 1.0)
}

test "the sky and its noise are found whatever steps the counts go in" {
  set_time_limit(120s)
  (step, offset) = each((1.0, 0.0), (16.0, 0.0), (257.0, -1000.5), (1.0 / 255.0, 0.0))
  noise_in_steps = each(0.35, 0.5, 0.7, 1.0, 3.0)
  slope_in_steps = each(0.0, 0.01)
  is_retouched = each(false, true)

  var rng = random.new(7), errors = List<F64>()
  var counts = Grid.from_pixels(128, 128, pixel => {
    level = 20.0 + slope_in_steps * F64(pixel.x)
    steps = (level + noise_in_steps * rng.normal()).round()
    errors.push(step * (steps - level))
    offset + step * steps
  })

  if is_retouched { counts.set(Pixel { x: 5, y: 5 }, offset + step * 20.37) }
  image = Image(counts, 65535.0)
  sky = Sky.estimate(image, 64)
  scatter = root_mean_square(errors)
  for x in [32, 64, 96] {
    pixel = Pixel { x, y: 64 }
    level = offset + step * (20.0 + slope_in_steps * F64(x))
    expect is_within(sky.at(image, pixel).level, level, 0.1 * scatter)
    expect is_within(sky.at(image, pixel).noise, scatter, 0.1 * scatter)
  }
}

test "an open area of 100 pixels has its own sky, wherever the tiles' borders cut it" {
  (left, top) = (each(140, 150, 155, 159), each(5, 27, 31))
  (has_corner, expected) = each((true, 400.0), (false, 600.0))
  counts = Grid.from_pixels(192, 64, pixel => {
    (x, y) = (pixel.x - left, pixel.y - top)
    is_in_box = 0 <= x < 10 and 0 <= y < 10 and (has_corner or x + y > 0)
    if pixel.x < 32 { 600.0 } else if is_in_box { 400.0 } else { F64.nan() }
  })

  image = Image(counts, 65535.0)
  sky = Sky.estimate(image, 32)
  expect is_within(sky.at(image, Pixel { x: left + 5, y: top + 5 }).level, expected, 0.01)
}
