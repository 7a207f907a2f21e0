import ./samples { grid_text, parse_grid }

test "a pixel is masked if its sensitivity is 0, negative or nan" {
  var counts = parse_grid("1 2 3 4 5 6 nan")
  mask_dead_pixels(edit counts, parse_grid("0 -0 -1e-200 nan 1e-9 7 1"))
  expect grid_text(counts) == grid_text(parse_grid("nan nan nan nan 5 6 nan"))
}

test "a count may be taken to 1e100, and no further" {
  var counts = parse_grid("5e99 -5e99 0 nan")
  mask_dead_pixels(edit counts, parse_grid("0.5 0.5 5e-324 5e-324"))
  expect mask_dead_pixels(
    edit counts,
    parse_grid("1 {each("0.49", "5e-324")} 1 1"),
  ) fails :too_large(Pixel { x: 1, y: 0 })
}
