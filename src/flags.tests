import ./catalog { Settings, make_catalog }
import ./grid { Grid }
import ./samples { field_of }

// The flags of a star that's 3 x 3 pixels around (x, y), in an image of 21 x 17. Each mark gives
// one more pixel its light.
fn flags_of_star(x: Int, y: Int, radius: F64, marks: [(Int, Int, F64)] = []) -> List<Flag> {
  var counts = Grid.from_pixels(21, 17, pixel => {
    if (pixel.x - x).abs() <= 1 and (pixel.y - y).abs() <= 1 { 1900.0 } else { 1000.0 }
  })

  for (mark_x, mark_y, light) in marks {
    counts.set(Pixel { x: mark_x, y: mark_y }, 1000.0 + light)
  }

  entries = make_catalog(field_of(counts), Settings { min_area: 2, min_dip: 0.1, radius })
  entry = entries.first_where(each => each.source.pixels.has(Pixel { x, y })) else panic("no star")
  entry.flags
}

test "a star is flagged at each edge, and not a pixel before it" {
  (x, y) = each((1, 8), (19, 8), (10, 1), (10, 15))
  expect flags_of_star(x, y, 1.0) == [:edge]
  expect flags_of_star(x + (10 - x).sign(), y + (8 - y).sign(), 1.0) == []
}

test "a circle that leaves the image is flagged" {
  (x, y) = each((4, 8), (16, 8), (10, 4), (10, 12))
  expect flags_of_star(x, y, 4.6) == [:edge]
  expect flags_of_star(x, y, 4.4) == []
}

test "a masked pixel counts inside the star, at its corner, or in its circle" {
  expect flags_of_star(10, 8, 1.0, [(11, 8, F64.nan())]) == [:masked]
  expect flags_of_star(10, 8, 1.0, [(12, 10, F64.nan())]) == [:masked]
  expect flags_of_star(10, 8, 3.6, [(14, 8, F64.nan())]) == [:masked]
  expect flags_of_star(10, 8, 3.4, [(14, 8, F64.nan())]) == []
}

test "a saturated pixel counts inside the star, or in its circle" {
  expect flags_of_star(10, 8, 1.0, [(10, 8, 9000.0)]) == [:saturated]
  expect flags_of_star(10, 8, 1.0, [(10, 8, 8999.0)]) == []
  expect flags_of_star(10, 8, 3.6, [(14, 8, 9000.0)]) == [:saturated]
  expect flags_of_star(10, 8, 3.4, [(14, 8, 9000.0)]) == []
}

test "a neighbor is flagged if it was joined to the star, or is in its circle" {
  expect flags_of_star(10, 8, 1.0, [(12, 8, 50.0), (13, 8, 900.0)]) == [:blended]
  expect flags_of_star(10, 8, 3.6, [(14, 8, 900.0), (15, 8, 900.0)]) == [:crowded]
  expect flags_of_star(10, 8, 3.4, [(14, 8, 900.0), (15, 8, 900.0)]) == []
}

test "a circle that's darker than the sky is flagged" {
  expect flags_of_star(10, 8, 4.0, [(13, 8, -9000.0)]) == [:no_flux]
}
