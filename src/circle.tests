import ./samples { is_within }

fn circle_of(x: u8, y: u8, radius: u8) -> Circle {
  center = Point { x: 10.0 + F64(x) / 100.0, y: 10.0 + F64(y) / 100.0 }
  Circle { center, radius: 0.05 + F64(radius) / 40.0 }
}

test "the overlaps add up to the circle's area" (x: u8, y: u8, radius: u8) {
  circle = circle_of(x, y, radius)
  total = circle.nearby_pixels(30, 30).sum(pixel => circle.overlap(pixel))
  expect is_within(total, circle.area(), 1e-9)
}

test "an overlap matches a count of points in the pixel" {
  circle = circle_of(37, 80, each(0, 20, 100))
  for pixel in circle.nearby_pixels(30, 30) {
    var inside = 0
    for step in 0..2500 {
      x = F64(pixel.x) - 0.49 + F64(step % 50) / 50.0
      y = F64(pixel.y) - 0.49 + F64(step / 50) / 50.0
      if circle.center.distance_to(Point { x, y }) < circle.radius { inside += 1 }
    }

    expect is_within(circle.overlap(pixel), F64(inside) / 2500.0, 0.005)
  }
}

test "a circle that's larger than the image covers just the image" {
  circle = Circle { center: Point { x: 1.2, y: 0.0 }, radius: 1e20 }
  expect is_within(circle.nearby_pixels(3, 2).sum(pixel => circle.overlap(pixel)), 6.0, 1e-9)
}

test "a pixel's opposite is across the center" {
  expect circle_of(40, 10, 0).opposite(Pixel { x: 8, y: 13 }) == Pixel { x: 13, y: 7 }
}
