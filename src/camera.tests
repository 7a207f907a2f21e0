// Made-up images of the sky. This uses the textbook's formulas, and none of the program's.
import math { tau }
import random
import ./plate { Anchor }
import ./shape { Centroid, Point }
import ./sphere { SkyPlace }

// The center of an image of 1001 x 601 pixels.
pub const image_center = Point { x: 500.0, y: 300.0 }

// `scale` is in arcseconds for each pixel. A pixel is `stretch` times as high as it's wide, which
// mirrors the image if it's negative.
pub data Camera { ra: F64, dec: F64, scale: F64 = 1.0, turn: F64 = 0.0, stretch: F64 = 1.0 }

// One that's turned by any angle, and may be stretched or mirrored.
pub fn camera_at(ra: F64, dec: F64, scale: F64, edit rng: random.Rng) -> Camera {
  Camera { ra, dec, scale, turn: tau * rng.float(), stretch: [1.0, -1.0, 1.5][rng.below(3)] }
}

pub fn Camera.place_at(self, point: Point) -> SkyPlace {
  step = (@scale / 3600.0).to_radians()
  (x, y) = (step * (point.x - image_center.x), step * @stretch * (point.y - image_center.y))
  (east, north) = (x * @turn.cos() - y * @turn.sin(), x * @turn.sin() + y * @turn.cos())
  (sine, cosine) = (@dec.to_radians().sin(), @dec.to_radians().cos())
  across = cosine - north * sine
  SkyPlace {
    ra: (@ra + east.atan2(across).to_degrees()).floor_mod(360.0),
    dec: (sine + north * cosine).atan2(east.hypot(across)).to_degrees(),
  }
}

// A star that's measured just where it is, though its center is said to be good to 0.1.
pub fn Camera.anchor_at(self, point: Point) -> Anchor {
  Anchor {
    centroid: Centroid { point, x_error: 0.1, y_error: 0.1 },
    direction: @place_at(point).direction(),
  }
}

pub fn random_point(edit rng: random.Rng) -> Point {
  Point { x: 1000.0 * rng.float(), y: 600.0 * rng.float() }
}

// The point, moved by errors of these sizes.
pub fn jittered(point: Point, x_error: F64, y_error: F64, edit rng: random.Rng) -> Point {
  Point { x: point.x + x_error * rng.normal(), y: point.y + y_error * rng.normal() }
}
