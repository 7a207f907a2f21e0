import random
import ./samples { is_within, parse_grid }

test "a pixel is masked by nan or by the mask, and saturated from the given level up" {
  var counts = parse_grid("nan 5 99 100 200 5")
  apply_mask(edit counts, parse_grid("0 1 0 0 -2 nan"))
  image = Image(counts, 100.0)
  pixels = List.filled_by(6, x => Pixel { x, y: 0 })
  expect pixels.map(pixel => image.is_masked(pixel)) == [true, true, false, false, true, true]
  expect pixels.filter(pixel => image.is_saturated(pixel)) == [Pixel { x: 3, y: 0 }]
}

test "a mask of another shape is refused" {
  var counts = parse_grid("1 2")
  expect apply_mask(edit counts, parse_grid("0\n0")) fails MaskSizeError { width: 2, height: 1 }
}

test "the resolution is the last decimal place that's used" {
  expect Image(parse_grid("0 100.0 nan -7"), 1e9).resolution == 1.0
  expect Image(parse_grid("0.3 100.07"), 1e9).resolution.is_near(0.01, 1e-9)
}

test "an image looks cut off if over a quarter of its unmasked counts are 0, and none is lower" {
  expect Image(parse_grid("0 0 1 2 3 4 5 nan nan"), 1e9).looks_cut_off()
  expect not Image(parse_grid(each("0 0 1 2 3 4 5 6", "0 0 0 -0.001", "nan")), 1e9).looks_cut_off()
}

test "saturation goes by the recorded count, whatever a flat makes of it" {
  image = Image(parse_grid("100 99"), 100.0, parse_grid("2 0.5"))
  (first, second) = (Pixel { x: 0, y: 0 }, Pixel { x: 1, y: 0 })
  expect image.corrected(first) == 50.0 and image.is_saturated(first)
  expect image.corrected(second) == 198.0 and not image.is_saturated(second)
}

test "a step is found among saturated pixels, and their own height isn't taken for one" {
  (share, blur) = (each(0.04, 0.3), each(0.0, 0.05))
  var rng = random.new(1)
  counts = Grid.from_pixels(48, 48, _ => {
    steps = (50.0 + 0.4 * rng.normal()).round() + blur * rng.normal()
    if rng.chance(share) { 4095.0 } else { 16.0 * steps }
  })

  expect is_within(Image(counts, 4095.0).resolution, 16.0, 1.0)
}

test "a fine ruling isn't a step, whether or not its lines add up where they cross" {
  (spacing, crossing) = (each(6, 9, 14), each(1.0, 2.0))

  // At the smaller scale, a line rises by a whole count.
  scale = each(1.0, 0.0005)
  var rng = random.new(1)
  counts = Grid.from_pixels(64, 64, pixel => {
    height = [0.0, 1.0, crossing][[pixel.x, pixel.y].count(at => at % spacing == 4)]
    scale * (1000.0 + 2000.0 * height + 30.0 * rng.normal()).round()
  })

  expect Image(counts, 65535.0).resolution <= scale
}

test "a blurred step is found beside a bright column, in a long strip" {
  // There's room to look at just one pixel for each row.
  var rng = random.new(1)
  counts = Grid.from_pixels(6, 60_000, pixel => {
    mark = if pixel.x == 1 { 100.0 } else { 0.0 }
    (50.0 + mark + 0.5 * rng.normal()).round() - 5.0 + 0.05 * rng.normal()
  })

  expect Image(counts, 250.0).resolution == 1.0
}
