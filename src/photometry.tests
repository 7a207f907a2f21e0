import ./grid { Grid }
import ./samples { Star, field_of, is_within, starlight }
import ./shape { Point }

// Measures a star of 50000 counts at (x, 20), in a circle that holds all but a trace of it.
fn light_of_star(x: F64, damage: fn(Pixel) -> F64, is_neighbors: fn(Pixel) -> Bool) -> Photometry {
  star = Star { x, y: 20.0, flux: 50000.0 }
  field = field_of(Grid.from_pixels(40, 40, pixel => {
    (500.0 + 2.0 * F64(pixel.y) + starlight([star], pixel)).round() + damage(pixel)
  }))

  measure_light(field, Circle { center: Point { x, y: 20.0 }, radius: 7.0 }, is_neighbors)
}

test "measures the light above a sloping sky, with its photon noise" {
  light = light_of_star(20.3, _ => 0.0, _ => false)
  expect is_within(light.flux, 50000.0, 25.0)
  expect is_within(light.flux_error, F64(50000).sqrt(), 1.0)
  expect is_within(light.sky, 540.0, 0.1)
}

test "the opposite side stands in for the edge, a mask or a neighbor, and adds to the error" {
  for light in [
    light_of_star(1.0, _ => 0.0, _ => false),
    light_of_star(20.0, pixel => if pixel.x == 21 { F64.nan() } else { 0.0 }, _ => false),
    light_of_star(20.0, pixel => if pixel.x == 22 { 900.0 } else { 0.0 }, pixel => pixel.x == 22),
  ] {
    expect is_within(light.flux, 50000.0, 25.0)
    expect light.flux_error > 240.0
  }
}

test "the error includes that of the sky's level, which all of the circle's pixels share" {
  // A checkerboard has a noise of 10, so the level of its 256 pixels is known to 10 / 16.
  field = field_of(Grid.from_pixels(16, 16, pixel => F64(90 + (pixel.x + pixel.y) % 2 * 20)))
  circle = Circle { center: Point { x: 7.5, y: 7.5 }, radius: 7.0 }
  pixel_variance = circle.nearby_pixels(16, 16).sum(pixel => (10.0 * circle.overlap(pixel)).powi(2))
  expected = pixel_variance.sqrt().hypot(circle.area() * 10.0 / 16.0)
  expect is_within(measure_light(field, circle, _ => false).flux_error, expected, 0.5)
}

test "each pixel's light has the noise of its own gain" {
  // The corrected light is 3600 and 200, with variances of 3600 / 0.25 and 200 / 2.
  var counts = Grid.from_pixels(9, 9, _ => 0.0), flat = Grid.from_pixels(9, 9, _ => 1.0)
  for (x, count, sensitivity) in [(4, 900.0, 0.25), (5, 400.0, 2.0)] {
    counts.set(Pixel { x, y: 4 }, count)
    flat.set(Pixel { x, y: 4 }, sensitivity)
  }

  circle = Circle { center: Point { x: 4.0, y: 4.0 }, radius: 2.0 }
  light = measure_light(field_of(counts, flat), circle, _ => false)
  expect is_within(light.flux, 3800.0, 1e-9)
  expect is_within(light.flux_error, F64(14500).sqrt(), 0.02)
}
