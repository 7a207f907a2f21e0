import random
import ./camera { Camera, camera_at, image_center, jittered, random_point }
import ./samples { is_within, root_mean_square }

fn fitted(anchors: [Anchor]) -> Plate { Plate.fit(anchors, image_center) else panic("no fit") }

test "exact stars give the exact sky, at any place and scale, turned or mirrored" {
  var rng = random.new(each(0..5))
  (ra, dec) = each((0.0, 0.0), (359.99, 60.0), (180.0, -89.999), (33.0, 90.0), (0.0, -90.0))

  // The widest field is about 80 degrees.
  camera = camera_at(ra, dec, each(0.01, 1.0, 60.0, 350.0), edit rng)
  plate = fitted(List.filled_by(each(4, 30), _ => camera.anchor_at(random_point(edit rng))))
  point = random_point(edit rng)
  Anchor { centroid, direction } = camera.anchor_at(point)
  expect plate.scatter < 1e-4
  expect plate.position_of(centroid).place.arcseconds_to(camera.place_at(point)) < 1e-4
  expect plate.point_of(direction) is some(found) and found.distance_to(point) < 1e-5
  expect plate.point_of(direction * -1.0) is none
}

// The corners of a square around the center. Their places are off by `twist` pixels, to the left
// and right in turn, which a linear fit can't take up.
fn twisted_square(twist: F64) -> List<Anchor> {
  camera = Camera { ra: 10.0, dec: 20.0, scale: 2.0, stretch: 3.0 }
  [(-1.0, -1.0), (-1.0, 1.0), (1.0, -1.0), (1.0, 1.0)].map(((across, down)) => {
    point = Point { x: 500.0 + 100.0 * across, y: 300.0 + 100.0 * down }
    known = camera.place_at(Point { ..point, x: point.x + twist * across * down })
    Anchor { ..camera.anchor_at(point), direction: known.direction() }
  })
}

test "the error adds the center's to the fit's, which goes by the scatter or else the centers" {
  // Each anchor's center is good to 0.2 and 0.6 arcseconds, which is a variance of 0.4.
  (twist, scatter, anchor_variance) = each((0.0, 0.0, 0.4), (0.1, 0.4, 0.4), (0.5, 2.0, 4.0))
  (x, leverage) = each((500.0, 0.25), (600.0, 0.5), (100.0, 4.25))
  plate = fitted(twisted_square(twist))
  error =
    plate.position_of(Centroid { point: Point { x, y: 300.0 }, x_error: 0.5, y_error: 0.25 }).error
  expect is_within(plate.scatter, scatter, 1e-6)
  expect is_within(error * error, 1.0 + 2.25 + anchor_variance * leverage, 1e-6)
}

test "there's no fit to stars on one line, or on both sides of the sky" {
  camera = Camera { ra: 10.0, dec: 20.0 }
  in_line = List.filled_by(5, at => camera.anchor_at(Point { x: 10.0 * F64(at), y: 7.0 }))
  expect Plate.fit(in_line, image_center) is none

  opposite = Camera { ra: 190.0, dec: -20.0 }.anchor_at(image_center)
  expect Plate.fit(twisted_square(0.0) + [opposite], image_center) is none
}

// How far a star is from its true place, in units of its stated error. The anchors' places are off
// by `unstated` pixels each way, which nothing but their scatter shows.
fn score(camera: Camera, size: Size, unstated: F64, edit rng: random.Rng) -> F64 {
  plate = fitted(List.filled_by(size, _ => {
    point = random_point(edit rng)
    Anchor {
      centroid: Centroid {
        point: jittered(point, 0.1, 0.05, edit rng),
        x_error: 0.1,
        y_error: 0.05,
      },
      direction: camera.place_at(jittered(point, unstated, unstated, edit rng)).direction(),
    }
  }))

  point = random_point(edit rng)
  measured = Centroid { point: jittered(point, 0.02, 0.04, edit rng), x_error: 0.02, y_error: 0.04 }
  Position { place, error } = plate.position_of(measured)
  place.arcseconds_to(camera.place_at(point)) / error
}

// The real errors over the stated ones.
fn error_ratio(dec: F64, size: Size, unstated: F64) -> F64 {
  var rng = random.new(1)
  root_mean_square(List.filled_by(500, _ => {
    score(camera_at(0.0, dec, 1.7, edit rng), size, unstated, edit rng)
  }))
}

test "the errors match the real ones, anywhere on the sky" {
  set_time_limit(120s)
  dec = each(0.0, 60.0, 89.95, -90.0)
  (size, unstated) = each((4, 0.0), (5, 0.0), (10, 0.0), (40, 0.0), (10, 0.5), (40, 0.5))
  expect is_within(error_ratio(dec, size, unstated), 1.0, 0.15)
}

test "a few poor references show their errors only roughly" {
  set_time_limit(120s)

  // README.md gives these limits.
  (size, limit) = each((4, 2.5), (5, 1.6), (6, 1.6), (8, 1.25))
  expect 0.85 < error_ratio(60.0, size, each(0.1, 0.5, 2.0)) < limit
}

test "the stretch is the longest step on the sky over the shortest, in whichever directions" {
  var rng = random.new(each(0..30))
  camera = camera_at(10.0, 70.0, 1.0, edit rng)
  shear = 2.0 * rng.float() - 1.0
  plate = fitted(List.filled_by(6, _ => {
    point = random_point(edit rng)
    sheared = Point { ..point, x: point.x + shear * (point.y - image_center.y) }
    Anchor { ..camera.anchor_at(point), direction: camera.place_at(sheared).direction() }
  }))

  steps = List
    .filled_by(180, degrees => {
      (across, down) = (F64(degrees).to_radians().cos(), F64(degrees).to_radians().sin())
      end = Point { x: image_center.x + across + shear * down, y: image_center.y + down }
      camera.place_at(image_center).arcseconds_to(camera.place_at(end))
    })
    .sorted()

  expect is_within(plate.stretch(), steps[179] / steps[0], 0.005)
}
