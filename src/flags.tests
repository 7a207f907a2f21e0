import ./catalog { Settings, make_catalog }
import ./grid { Grid }
import ./samples { field_of }

// The flags of a star that's 3 x 3 pixels around (x, y), in an image of 21 x 17. Each mark gives
// one more pixel its light.
fn flags_of_star(x: Int, y: Int, radius: F64, marks: [(Int, Int, F64)] = []) -> List<Flag> {
  var counts = Grid.from_pixels(21, 17, pixel => {
    if (pixel.x - x).abs() <= 1 and (pixel.y - y).abs() <= 1 { 1900.0 } else { 1000.0 }
  })

  for (mark_x, mark_y, light) in marks {
    counts.set(Pixel { x: mark_x, y: mark_y }, 1000.0 + light)
  }

  entries = make_catalog(field_of(counts), Settings { min_area: 2, min_dip: 0.1, radius })
  entry = entries.first_where(each => each.source.pixels.has(Pixel { x, y })) else panic("no star")
  entry.flags
}

test "a star is flagged at each edge, and not a pixel before it" {
  (x, y) = each((1, 8), (19, 8), (10, 1), (10, 15))
  expect flags_of_star(x, y, 1.0) == [:edge]
  expect flags_of_star(x + (10 - x).sign(), y + (8 - y).sign(), 1.0) == []
}

test "a circle that leaves the image is flagged" {
  (x, y) = each((4, 8), (16, 8), (10, 4), (10, 12))
  expect flags_of_star(x, y, 4.6) == [:edge]
  expect flags_of_star(x, y, 4.4) == []
}

test "a masked pixel counts inside the star, at its corner, or in its circle" {
  expect flags_of_star(10, 8, 1.0, [(11, 8, F64.nan())]) == [:masked]
  expect flags_of_star(10, 8, 1.0, [(12, 10, F64.nan())]) == [:masked]
  expect flags_of_star(10, 8, 3.6, [(14, 8, F64.nan())]) == [:masked]
  expect flags_of_star(10, 8, 3.4, [(14, 8, F64.nan())]) == []
}

test "a saturated pixel counts inside the star, or in its circle" {
  expect flags_of_star(10, 8, 1.0, [(10, 8, 9000.0)]) == [:saturated]
  expect flags_of_star(10, 8, 1.0, [(10, 8, 8999.0)]) == []
  expect flags_of_star(10, 8, 3.6, [(14, 8, 9000.0)]) == [:saturated]
  expect flags_of_star(10, 8, 3.4, [(14, 8, 9000.0)]) == []
}

test "a neighbor is flagged if it was joined to the star, or is in its circle" {
  expect flags_of_star(10, 8, 1.0, [(12, 8, 50.0), (13, 8, 900.0)]) == [:blended]
  expect flags_of_star(10, 8, 3.6, [(14, 8, 900.0), (15, 8, 900.0)]) == [:crowded]
  expect flags_of_star(10, 8, 3.4, [(14, 8, 900.0), (15, 8, 900.0)]) == []
}

test "a circle that's darker than the sky is flagged" {
  expect flags_of_star(10, 8, 4.0, [(13, 8, -9000.0)]) == [:no_flux]
}

type Spot = star | bright_star | masked | saturated | pit
type Coordinate = Int where 0 <= it < 14

// Whether a circle covers a pixel, or none if it's too close to tell. This tries points all over
// the pixel, and shares nothing with the code.
fn model_covers(x: F64, y: F64, radius: F64, pixel: Pixel) -> Bool? {
  var nearest = F64.infinity()
  for step in 0..121 {
    dx = F64(pixel.x) - 0.5 + F64(step % 11) / 10.0 - x
    dy = F64(pixel.y) - 0.5 + F64(step / 11) / 10.0 - y
    nearest = min(nearest, dx.hypot(dy))
  }

  if nearest < radius - 1e-9 { true } else if nearest > radius + 0.1 { false } else { none }
}

test "a source has a flag for what it touches, and for nothing else" (
  spots: List<(Coordinate, Coordinate, Spot)>,
  tenths: u8,
) {
  var counts = Grid.from_pixels(14, 14, _ => 1000.0)
  for (x, y, spot) in spots.first_items(20) {
    counts.set(Pixel { x, y }, match spot {
      :star => 1300.0
      :bright_star => 5000.0
      :masked => F64.nan()
      :saturated => 10000.0
      :pit => 0.0
    })
  }

  radius = F64(tenths % 50 + 1) / 10.0
  entries = make_catalog(field_of(counts), Settings { min_area: 1, min_dip: 0.1, radius })
  for index, entry in entries {
    var needed = Set<Flag>(), allowed = Set<Flag>()
    for y in -1..=14 {
      for x in -1..=14 {
        pixel = Pixel { x, y }
        is_beside =
          entry.source.pixels.any(own => (own.x - x).abs() <= 1 and (own.y - y).abs() <= 1)
        covers = model_covers(entry.centroid.point.x, entry.centroid.point.y, radius, pixel)
        var causes = List<Flag>()
        if min(x, y) < 0 or max(x, y) == 14 {
          causes.push(:edge)
        } else if counts.at(pixel).is_nan() {
          causes.push(:masked)
        } else if counts.at(pixel) == 10000.0 {
          causes.push(:saturated)
        }

        if is_beside { needed.extend(causes) }
        if entries.find_where(each => each.source.pixels.has(pixel)) is some(owner)
            and owner != index {
          causes.push(:crowded)
          if is_beside { needed.add(:blended) }
        }

        if covers == true { needed.extend(causes) }
        if covers is none { allowed.extend(causes) }
      }
    }

    if entry.light.flux <= 0.0 { needed.add(:no_flux) }
    expect Set.of(entry.flags).has_all(needed)
    expect needed.union(allowed).has_all(Set.of(entry.flags))
  }
}
