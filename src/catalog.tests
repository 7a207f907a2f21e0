// The tests in accuracy/ compare many more catalogs with the stars that their plates were made of.
import random
import sim
import ./accuracy/exposure { sloping_plate }
import ./flat { mask_dead_pixels }
import ./grid { Grid }
import ./samples { Star, is_within }
import ./shape { Point }
import ./sky { Sky }

test "an empty sky has no sources" {
  var rng = random.new(each(0..3))
  expect sloping_plate(150).observe([], edit rng).is_empty()
}

test "each star of a blend gets its own light" {
  stars = [Star { x: 28.0, y: 30.0, flux: 60000.0 }, Star { x: 34.0, y: 33.0, flux: 20000.0 }]
  var rng = random.new(1)
  entries = sloping_plate(64).observe(stars, edit rng)
  expect entries.size == 2
  for index, entry in entries {
    star = stars[index]
    expect entry.source.is_blended
    expect entry.centroid.point.distance_to(Point { x: star.x, y: star.y }) < 0.2
    expect is_within(entry.light.flux, star.flux, 0.03 * star.flux)
  }
}

table Oddity | count: F64 {
  masked     | F64.nan()
  saturated  | 10000.0
  faint      | 1002.0
  bright     | 5000.0
  brighter   | 9000.0
  fraction   | 1000.001
  zero       | 0.0
  tiny       | 1e-300
  huge       | 1e100
  lowest     | -1e100
}

type Side = Int where 1 <= it <= 9

const odd_radii = [1e-20, 0.4, 2.0, 1e20]

fn odd_counts(width: Side, height: Side, oddities: [(u8, u8, Oddity)]) -> Grid<F64> {
  var counts = Grid.from_pixels(width, height, _ => 1000.0)
  for (x, y, oddity) in oddities {
    counts.set(Pixel { x: Int(x) % width, y: Int(y) % height }, oddity.count)
  }

  counts
}

fn expect_finite_measurements(counts: Grid<F64>, flat: Grid<F64>?, tile_size: Int, radius: F64) {
  image = Image(counts, 10000.0, flat)
  sky = Sky.estimate(image, tile_size) catch _ {
    expect counts.all(count => count.is_nan() or count >= 10000.0)
    return
  }

  field = Field { image, sky, threshold: 3.0, gain: 1.0 }
  for entry in make_catalog(field, Settings { min_area: 1, min_dip: 0.1, radius }) {
    (centroid, shape, light) = (entry.centroid, entry.shape, entry.light)
    expect counts.has(centroid.point.pixel())
    expect [shape.major, shape.minor, shape.angle, light.flux, light.sky].all(n => n.is_finite())
    for error in [centroid.x_error, centroid.y_error, light.flux_error] {
      expect error > 0.0 and error.is_finite()
    }
  }
}

test "any image gives finite measurements, each with an uncertainty" (
  width: Side,
  height: Side,
  oddities: List<(u8, u8, Oddity)>,
  tile_size: Side,
) {
  expect_finite_measurements(
    odd_counts(width, height, oddities),
    none,
    tile_size + 3,
    sim.one_of(odd_radii),
  )
}

test "so does any flat that isn't refused" {
  set_time_limit(120s)
  var rng = random.new(each(0..500))
  sensitivities = [1.0, 0.3, 0.0, 1e-9, 1e-90, 1e-200, 5e-324, 1e9, 1e100]
  pairs = Oddity.all
    .flat_map(oddity => sensitivities.map(sensitivity => (oddity.count, sensitivity)))
    .filter(((count, sensitivity)) => sensitivity == 0.0 or (count / sensitivity).abs() <= 1e100)
  (usual, odd_share) = (pairs[rng.below(pairs.size)], rng.float().powi(2))
  cells = Grid.from_pixels(9, 6, _ => if rng.chance(odd_share) {
    pairs[rng.below(pairs.size)]
  } else {
    usual
  })

  var counts = Grid.from_pixels(9, 6, pixel => cells.at(pixel).0)
  flat = Grid.from_pixels(9, 6, pixel => cells.at(pixel).1)
  mask_dead_pixels(edit counts, flat)
  for radius in odd_radii {
    expect_finite_measurements(counts, flat, 4 + rng.below(6), radius)
  }
}
