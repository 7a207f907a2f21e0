// The geometry of a circle that's laid over square pixels.
part proofs/circle

import math { pi }
import ./grid { Pixel }
import ./shape { Point }

// No image that fits in memory is this wide. Within it, a float can place a pixel very finely.
const max_side = 1_000_000_000_000

pub data Circle { center: Point, radius: F64 }
  where -1e12 <= center.x <= 1e12 and -1e12 <= center.y <= 1e12 and 0.0 <= radius <= 1e20

// Whether the point of the pixel that's nearest to the center is inside the circle.
pub spec fn is_covered(circle: Circle, pixel: Pixel) -> Bool {
  (gap_x, gap_y) = (gap(F64(pixel.x), circle.center.x), gap(F64(pixel.y), circle.center.y))
  gap_x * gap_x + gap_y * gap_y < circle.radius * circle.radius
}

// The distance along one axis from the center to the pixel that's at `place`.
spec fn gap(place: F64, center: F64) -> F64 { max((place - center).abs() - 0.5, 0.0) }

// Whether the circle goes past a side of the image, by more than rounding could explain.
pub spec fn leaves_image(circle: Circle, width: Size, height: Size) -> Bool {
  circle.center.x - circle.radius < -0.501
    or circle.center.y - circle.radius < -0.501
    or circle.center.x + circle.radius > F64(width) - 0.499
    or circle.center.y + circle.radius > F64(height) - 0.499
}

pub fn Circle.area(self) -> F64 { pi * @radius * @radius }

// Whether any part of the pixel is inside the circle.
pub fn Circle.covers(self, pixel: Pixel) -> Bool {
  claim result == is_covered(self, pixel)

  gap_x = max((F64(pixel.x) - @center.x).abs() - 0.5, 0.0)
  gap_y = max((F64(pixel.y) - @center.y).abs() - 0.5, 0.0)
  gap_x * gap_x + gap_y * gap_y < @radius * @radius
}

pub fn Circle.fits_in(self, width: Size, height: Size) -> Bool {
  require width <= max_side, height <= max_side
  claim if leaves_image(self, width, height) { not result }

  reach = @radius - 0.5
  reach <= @center.x <= F64(width - 1) - reach and reach <= @center.y <= F64(height - 1) - reach
}

// The pixels of an image that are within a pixel of the circle's bounding box.
pub fn Circle.nearby_pixels(self, width: Size, height: Size) -> List<Pixel> {
  require width <= max_side, height <= max_side
  claim every pixel: Pixel {
    if 0 <= pixel.x < width and 0 <= pixel.y < height and is_covered(self, pixel) {
      result.has(pixel)
    }
  }

  claim every pixel in result { 0 <= pixel.x < width and 0 <= pixel.y < height }

  var pixels = List<Pixel>()
  (left, right) = span(@center.x, @radius + 1.5, width)
  (top, bottom) = span(@center.y, @radius + 1.5, height)
  prove every pixel: Pixel {
    if 0 <= pixel.x < width and 0 <= pixel.y < height and is_covered(self, pixel) {
      left <= pixel.x < right and top <= pixel.y < bottom
    }
  } by {
    covered_pixel_is_in_box(self, pixel, width, height)
  }

  for y in top..bottom {
    for x in left..right {
      invariant every pixel: Pixel {
        pixels.has(pixel)
          == (left <= pixel.x < right and (top <= pixel.y < y or (pixel.y == y and pixel.x < x)))
      }

      pixels.push(Pixel { x, y })
    }
  }

  pixels
}

fn span(center: F64, reach: F64, size: Size) -> (Int, Int) {
  ((center - reach).ceil().to_int_clamped(0, size), (center + reach).ceil().to_int_clamped(0, size))
}

// The pixel that's opposite this one, across the center.
pub fn Circle.opposite(self, pixel: Pixel) -> Pixel {
  twice = Point { x: 2.0 * @center.x, y: 2.0 * @center.y }.pixel()
  Pixel { x: twice.x - pixel.x, y: twice.y - pixel.y }
}

// The exact fraction of the pixel that's inside the circle.
pub fn Circle.overlap(self, pixel: Pixel) -> F64 {
  if not @covers(pixel) { return 0.0 }
  (x, y) = (F64(pixel.x) - @center.x, F64(pixel.y) - @center.y)
  @area_to(x + 0.5, y + 0.5)
    - @area_to(x - 0.5, y + 0.5)
    - @area_to(x + 0.5, y - 0.5)
    + @area_to(x - 0.5, y - 0.5)
}

// The circle's area in the rectangle from its center to (x, y), with the sign of x * y.
fn Circle.area_to(self, x: F64, y: F64) -> F64 {
  (width, height) = (min(x.abs(), @radius), min(y.abs(), @radius))
  full_width = @half_chord(height)
  area = if width <= full_width {
    width * height
  } else {
    full_width * height + @area_under_arc(width) - @area_under_arc(full_width)
  }

  area.copysign(x * y)
}

fn Circle.half_chord(self, offset: F64) -> F64 { ((@radius - offset) * (@radius + offset)).sqrt() }

// The area of a quarter of the circle, from its center out to `x`.
fn Circle.area_under_arc(self, x: F64) -> F64 {
  height = @half_chord(x)
  (x * height + @radius * @radius * x.atan2(height)) / 2.0
}
