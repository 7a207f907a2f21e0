import ./samples { grid_text, parse_grid }

test "padding spreads from the border by sides and corners, and never through nan" {
  var counts = parse_grid("""
    0 5 5 5 5 5 nan
    5 0 0 5 5 0 5
    5 5 5 0 5 5 5
    5 0 5 5 5 5 0.001
    5 5 5 5 -0 5 5
    """)
  mask_padding(edit counts, 0.0)
  expect grid_text(counts) == grid_text(parse_grid("""
    nan 5   5   5   5   5 nan
    5   nan nan 5   5   0 5
    5   5   5   nan 5   5 5
    5   0   5   5   5   5 0.001
    5   5   5   5   nan 5 5
    """))
}

// A sky whose counts all differ, with each listed stretch of its top row set to one count.
fn with_top_row(width: Size, stretches: [(Int, F64)]) -> Grid<F64> {
  top = stretches.flat_map(((length, count)) => List.filled(length, count))
  Grid.from_pixels(width, 30, pixel => {
    if pixel.y == 0 and pixel.x < top.size {
      top[pixel.x]
    } else {
      F64(1000 + pixel.y * width + pixel.x)
    }
  })
}

test "a flat border takes 20 unmasked pixels in a row" {
  expect flat_border(with_top_row(60, [(19, 7.0)])) is none
  expect flat_border(with_top_row(60, [(20, 7.0)])) == 7.0
  expect flat_border(with_top_row(60, [(10, 0.0), (10, -0.0)])) == 0.0
  expect flat_border(with_top_row(60, [(19, 7.0), (1, F64.nan()), (19, 7.0)])) is none
  expect flat_border(with_top_row(60, [(60, F64.nan())])) is none
}

test "a count that over a tenth of the middle has gives way to a shorter run" {
  // The middle third is 20 x 10 pixels.
  var counts = with_top_row(60, [(20, 7.0), (21, 8.0)])
  for x in 0..60 { counts.set(Pixel { x, y: 10 }, 8.0) }
  expect flat_border(counts) == 8.0
  counts.set(Pixel { x: 39, y: 19 }, 8.0)
  expect flat_border(counts) == 7.0
}
