import random
import ./detect { bright_patches }
import ./grid { Grid }
import ./samples { Star, field_of, picture, starlight }

// Splits a row of heights that stands in an empty sky, and returns the parts' sizes.
fn part_sizes(row: Str, min_dip: Fraction = 0.1, gain: F64 = 100.0) -> List<Int> {
  sky = ". ".repeat(row.words().count())
  field = Field { ..field_of(picture("{sky}\n{row}\n{sky}\n{sky}")), gain }
  split(field, bright_patches(field)[0], min_dip).map(part => part.size)
}

test "a blend is cut at its dips, which go to their brighter side" {
  expect part_sizes("2 9 6 1 3 5 2") == [4, 3]
  expect part_sizes("5 2 3 9 1 4 7 6 1") == [3, 4, 2]
}

test "a slope, a flat top and a saturated core each stay whole" {
  expect part_sizes("1 2 3 9 3 3 1") == [7]
  expect part_sizes("2 8 8 8 8 2") == [6]
  expect part_sizes("2 * * * * 2") == [6]
}

test "a dip has to be deep beside the lower peak" {
  expect part_sizes("9 3 4", min_dip: 0.24) == [2, 1]
  expect part_sizes("9 3 4", min_dip: 0.26) == [3]
}

test "a dip has to be deeper than the noise" {
  expect part_sizes("9 7 8", gain: 2.0) == [2, 1]
  expect part_sizes("9 7 8", gain: 1.0) == [3]
}

test "a bump joins the peak that it's on, and not the highest one" {
  expect part_sizes("9 1 8 5 6 2", min_dip: 0.3) == [2, 4]
}

// Returns how many parts the largest patch of a noisy image has.
fn part_count(stars: [Star], seed: Int) -> Int {
  var rng = random.new(seed)
  field = field_of(Grid.from_pixels(48, 48, pixel => {
    light = starlight(stars, pixel)
    1000.0 + light + (100.0 + light).sqrt() * rng.normal()
  }))

  patches = bright_patches(field)
  split(field, patches.max_by(patch => patch.size) else panic("no patch"), 0.1).size
}

test "noise doesn't break up a wide star, or hide a close pair" {
  seed = each(0..10)
  expect part_count([Star { x: 24.0, y: 24.0, flux: 10000.0, sigma: 4.0 }], seed) == 1
  pair = [Star { x: 20.0, y: 24.0, flux: 20000.0 }, Star { x: 25.0, y: 27.0, flux: 8000.0 }]
  expect part_count(pair, seed) == 2
}
