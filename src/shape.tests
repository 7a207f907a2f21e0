import ./detect { bright_patches }
import ./grid { Grid }
import ./samples { field_of, is_within, picture }

test "finds the center, the axes and the angle of an elliptical Gaussian" {
  angle = each(-60.0, 0.0, 30.0, 85.0)
  (sin, cos) = (angle.to_radians().sin(), angle.to_radians().cos())
  field = field_of(Grid.from_pixels(48, 48, pixel => {
    (dx, dy) = (F64(pixel.x) - 20.3, F64(pixel.y) - 25.6)
    (along, across) = ((dx * cos + dy * sin) / 3.0, (dy * cos - dx * sin) / 1.5)
    (100.0 + 8000.0 * (-(along * along + across * across) / 2.0).exp()).round()
  }))

  pixels = bright_patches(field)[0]
  center = centroid_of(field, pixels).point
  expect center.distance_to(Point { x: 20.3, y: 25.6 }) < 0.005
  shape = shape_of(field, pixels, center)
  expect is_within(shape.major, 3.0, 0.01) and is_within(shape.minor, 1.5, 0.01)
  expect is_within(shape.angle, angle, 0.1)
}

test "a line has no width, and its center is only known to be within its row" {
  field = field_of(picture(". . . . .\n. 4 4 4 .\n. . . . ."))
  pixels = bright_patches(field)[0]
  centroid = centroid_of(field, pixels)
  expect is_within(centroid.y_error, 0.2887, 0.0001)

  // Each end has a noise of 20, and the three pixels have 1200 counts.
  expect is_within(centroid.x_error, 20.0 * F64(2).sqrt() / 1200.0, 0.0001)
  shape = shape_of(field, pixels, centroid.point)
  expect is_within(shape.major, 0.8165, 0.0001) and is_within(shape.minor, 0.0, 1e-6)
}

test "a star that's sharper than a pixel isn't placed more surely than its pixels allow" {
  // These are the shares of a Gaussian at x = 3.25 whose sigma is 0.3 pixels.
  (across, down) = ([0.0062, 0.7915, 0.2023], [0.0478, 0.9044, 0.0478])
  field = field_of(Grid.from_pixels(7, 7, pixel => {
    (9000.0 * (across.get(pixel.x - 2) else 0.0) * (down.get(pixel.y - 2) else 0.0)).round()
  }))

  centroid = centroid_of(field, bright_patches(field)[0])
  expect is_within(centroid.point.x, 3.25, 3.0 * centroid.x_error)
}
