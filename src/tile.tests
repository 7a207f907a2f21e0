import random
import ./samples { is_within }

fn tile_of(width: Int, height: Int, count_at: fn(Pixel) -> F64) -> Tile {
  var samples = List<Sample>()
  for y in 0..height {
    for x in 0..width {
      pixel = Pixel { x, y }
      samples.push(Sample { pixel, count: count_at(pixel) })
    }
  }

  Tile.fit(samples, 1.0, Lighting.even(1.0))
}

test "neither a steep slope nor outliers count as sky or as noise" {
  var rng = random.new(1)
  tile = tile_of(64, 64, pixel => {
    outlier = if pixel.x < 20 and pixel.y < 20 {
      900.0
    } else if pixel.x == 50 {
      -700.0
    } else {
      0.0
    }

    1000.0 + 8.0 * F64(pixel.x) - 3.0 * F64(pixel.y) + 10.0 * rng.normal() + outlier
  })

  expect is_within(tile.level_at(Pixel { x: 0, y: 0 }), 1000.0, 1.5)
  expect is_within(tile.level_at(Pixel { x: 60, y: 10 }), 1450.0, 1.5)
  expect is_within(tile.noise, 10.0, 0.4)
}

test "a sky of mostly zeros keeps its rare counts" {
  var rng = random.new(2)
  tile = tile_of(64, 64, _ => if rng.chance(0.1) { 1.0 } else { 0.0 })
  expect is_within(tile.level_at(Pixel { x: 32, y: 32 }), 0.1, 0.02)
}

test "a flat sky has the noise of its rounding, even in one row or one pixel" {
  tile = tile_of(each(1, 9), each(1, 9), _ => 7.0)
  expect tile.level_at(Pixel { x: 30, y: 30 }) == 7.0
  expect is_within(tile.noise, 0.2887, 0.0001)
}

test "a plane is known better along its samples than across them" {
  var samples = List<Sample>()
  for at in 0..40 {
    for (x, y) in [(at, at), (at + 1, at)] {
      samples.push(Sample { pixel: Pixel { x, y }, count: 7.0 })
    }
  }

  tile = Tile.fit(samples, 1.0, Lighting.even(1.0))
  along = tile.level_error_at(Pixel { x: 60, y: 60 })
  across = tile.level_error_at(Pixel { x: 60, y: -20 })
  expect tile.level_error() < along and 10.0 * along < across
}

test "the sky leaves out what's within 2 pixels of a bright outlier" {
  // The ring is too faint to be clipped.
  (ring, is_left_out) = each((1, true), (2, true), (3, false))
  tile = tile_of(21, 21, pixel => {
    distance = max((pixel.x - 10).abs(), (pixel.y - 10).abs())
    if distance == 0 { 900.0 } else if distance == ring { 9.0 } else { 7.0 }
  })

  expect (tile.level_at(Pixel { x: 10, y: 10 }) == 7.0) == is_left_out
}
