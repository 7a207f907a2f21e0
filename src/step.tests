import random
import ./samples { is_within, parse_grid }

test "the step is the last decimal place that's used" {
  expect Step.of(parse_grid("0 100.0 nan -7"), 1e9).size == 1.0
  expect Step.of(parse_grid("0.3 100.07"), 1e9).size.is_near(0.01, 1e-9)
}

test "a step is found among saturated pixels, and their own height isn't taken for one" {
  (share, blur) = (each(0.04, 0.3), each(0.0, 0.05))
  var rng = random.new(1)
  counts = Grid.from_pixels(48, 48, _ => {
    steps = (50.0 + 0.4 * rng.normal()).round() + blur * rng.normal()
    if rng.chance(share) { 4095.0 } else { 16.0 * steps }
  })

  expect is_within(Step.of(counts, 4095.0).size, 16.0, 1.0)
}

test "a fine ruling isn't a step, whether or not its lines add up where they cross" {
  (spacing, crossing) = (each(6, 9, 14), each(1.0, 2.0))

  // At the smaller scale, a line rises by a whole count.
  scale = each(1.0, 0.0005)
  var rng = random.new(1)
  counts = Grid.from_pixels(64, 64, pixel => {
    height = [0.0, 1.0, crossing][[pixel.x, pixel.y].count(at => at % spacing == 4)]
    scale * (1000.0 + 2000.0 * height + 30.0 * rng.normal()).round()
  })

  expect Step.of(counts, 65535.0).size <= scale
}

test "a blurred step is found beside a bright column, in a long strip" {
  // There's room to look at just one pixel for each row.
  var rng = random.new(1)
  counts = Grid.from_pixels(6, 60_000, pixel => {
    mark = if pixel.x == 1 { 100.0 } else { 0.0 }
    (50.0 + mark + 0.5 * rng.normal()).round() - 5.0 + 0.05 * rng.normal()
  })

  expect Step.of(counts, 250.0).size == 1.0
}
