import random
import ./samples { is_within, random_place }

fn distance(from: (F64, F64), to: (F64, F64)) -> F64 {
  SkyPlace { ra: from.0, dec: from.1 }.arcseconds_to(SkyPlace { ra: to.0, dec: to.1 })
}

test "distances are right across ra 0, over a pole, and from the least to the greatest" {
  (from, to, expected) = each(
    ((359.999, 0.0), (0.001, 0.0), 7.2),
    ((0.0, 45.0), (360.0, 45.0), 0.0),
    ((10.0, 89.999), (190.0, 89.999), 7.2),
    ((10.0, -90.0), (250.0, -90.0), 0.0),
    ((123.0, 20.0), (123.0, 20.0000001), 0.00036),
    ((0.0, 60.0), (180.0, -60.0), 648000.0),
    ((0.0, 60.0), (180.0, -59.9999999), 647999.99964),
  )

  expect is_within(distance(from, to), expected, 1e-9)
}

test "a distance agrees with the haversine formula" {
  var rng = random.new(each(0..200))
  (from, to) = (random_place(edit rng), random_place(edit rng))
  haversine = ((to.dec - from.dec).to_radians() / 2.0).sin().powi(2)
    + from.dec.to_radians().cos() * to.dec.to_radians().cos()
      * ((to.ra - from.ra).to_radians() / 2.0).sin().powi(2)
  expect is_within(from.arcseconds_to(to), 7200.0 * haversine.sqrt().asin().to_degrees(), 1e-6)
}

test "the plane's axes go east and north, by the tangent of the angle" {
  plane = TangentPlane.at(SkyPlace { ra: 350.0, dec: 0.0 })
  (ra, dec, expected) = each((35.0, 0.0, vec2(1.0, 0.0)), (350.0, -45.0, vec2(0.0, -1.0)))
  expect plane.project(SkyPlace { ra, dec }.direction()) is some(spot)
    and (spot - expected).length() < 1e-12
}

test "the near half of the sky comes back from the plane, and the far half isn't on it" {
  var rng = random.new(each(0..100))
  touch = SkyPlace { ..random_place(edit rng), dec: each(-90.0, -30.0, 0.0, 89.9999, 90.0) }
  (plane, place) = (TangentPlane.at(touch), random_place(edit rng))
  spot = plane.project(place.direction())
  expect (spot is none) == (touch.arcseconds_to(place) > 324000.0)
  if spot is some(found) { expect plane.place_of(found).arcseconds_to(place) < 1e-8 }
}

test "a direction on or beside an axis has a place" {
  sizes = [-1.0, -1e-300, -0.0, 0.0, 1e-300, 1.0]
  place = SkyPlace.toward(vec3(each(sizes), each(sizes), each(sizes)))
  expect 0.0 <= place.ra <= 360.0 and place.dec.abs() <= 90.0
}
