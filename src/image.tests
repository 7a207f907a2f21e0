import ./samples { parse_grid }

test "a pixel is masked by nan or by the mask, and saturated from the given level up" {
  var counts = parse_grid("nan 5 99 100 200 5")
  apply_mask(edit counts, parse_grid("0 1 0 0 -2 nan"))
  image = Image(counts, 100.0)
  pixels = List.filled_by(6, x => Pixel { x, y: 0 })
  expect pixels.map(pixel => image.is_masked(pixel)) == [true, true, false, false, true, true]
  expect pixels.filter(pixel => image.is_saturated(pixel)) == [Pixel { x: 3, y: 0 }]
}

test "a mask of another shape is refused" {
  var counts = parse_grid("1 2")
  expect apply_mask(edit counts, parse_grid("0\n0")) fails MaskSizeError { width: 2, height: 1 }
}

test "an image looks cut off if over a quarter of its unmasked counts are 0, and none is lower" {
  expect Image(parse_grid("0 0 1 2 3 4 5 nan nan"), 1e9).looks_cut_off()
  expect not Image(parse_grid(each("0 0 1 2 3 4 5 6", "0 0 0 -0.001", "nan")), 1e9).looks_cut_off()
}

test "saturation goes by the recorded count, whatever a flat makes of it" {
  image = Image(parse_grid("100 99"), 100.0, parse_grid("2 0.5"))
  (first, second) = (Pixel { x: 0, y: 0 }, Pixel { x: 1, y: 0 })
  expect image.corrected(first) == 50.0 and image.is_saturated(first)
  expect image.corrected(second) == 198.0 and not image.is_saturated(second)
}
