// Shows that rounding never leaves a pixel that a circle covers outside of the circle's box.
part of circle

proof fn covered_pixel_is_in_box(circle: Circle, pixel: Pixel, width: Size, height: Size) {
  require 0 <= pixel.x < width <= max_side, 0 <= pixel.y < height <= max_side
  require is_covered(circle, pixel)
  claim is_in_span(pixel.x, span(circle.center.x, circle.radius + 1.5, width))
  claim is_in_span(pixel.y, span(circle.center.y, circle.radius + 1.5, height))

  (x, y) = (F64(pixel.x), F64(pixel.y))
  (gap_x, gap_y) = (gap(x, circle.center.x), gap(y, circle.center.y))
  if circle.radius <= 1e13 { each_gap_is_within(gap_x, gap_y, circle.radius) }
  near_place_is_within_reach(x, circle.center.x, circle.radius)
  near_place_is_within_reach(y, circle.center.y, circle.radius)
  span_has(pixel.x, circle.center.x, circle.radius + 1.5, width)
  span_has(pixel.y, circle.center.y, circle.radius + 1.5, height)
}

spec fn is_in_span(at: Int, bounds: (Int, Int)) -> Bool { bounds.0 <= at < bounds.1 }

proof fn each_gap_is_within(gap_x: F64, gap_y: F64, radius: F64) {
  require 0.0 <= gap_x <= 1e13, 0.0 <= gap_y <= 1e13, 0.0 <= radius <= 1e13
  require gap_x * gap_x + gap_y * gap_y < radius * radius
  claim gap_x <= radius + 0.1 and gap_y <= radius + 0.1
}

proof fn near_place_is_within_reach(place: F64, center: F64, radius: F64) {
  require 0.0 <= place <= 1e12, -1e12 <= center <= 1e12, 0.0 <= radius <= 1e20
  require radius > 1e13 or gap(place, center) <= radius + 0.1
  claim center - (radius + 1.5) <= place - 0.5
  claim place + 0.5 <= center + (radius + 1.5)
}

proof fn span_has(at: Int, center: F64, reach: F64, size: Size) {
  require 0 <= at < size <= max_side
  require -1e21 <= center - reach <= F64(at) - 0.5, F64(at) + 0.5 <= center + reach <= 1e21
  claim is_in_span(at, span(center, reach, size))

  starts_by(at, center - reach, size)
  ends_after(at, center + reach, size)
}

proof fn starts_by(at: Int, start: F64, size: Size) {
  require 0 <= at < size <= max_side, -1e21 <= start <= F64(at) - 0.5
  claim start.ceil().to_int_clamped(0, size) <= at
}

proof fn ends_after(at: Int, end: F64, size: Size) {
  require 0 <= at < size <= max_side, F64(at) + 0.5 <= end <= 1e21
  claim at < end.ceil().to_int_clamped(0, size)
}
