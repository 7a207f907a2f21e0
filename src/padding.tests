import ./samples { grid_text, parse_grid }

test "padding spreads from the border by sides and corners, and never through nan" {
  var counts = parse_grid("""
    0 5 5 5 5 5 nan
    5 0 0 5 5 0 5
    5 5 5 0 5 5 5
    5 0 5 5 5 5 0.001
    5 5 5 5 -0 5 5
    """)
  mask_padding(edit counts, 0.0)
  expect grid_text(counts) == grid_text(parse_grid("""
    nan 5   5   5   5   5 nan
    5   nan nan 5   5   0 5
    5   5   5   nan 5   5 5
    5   0   5   5   5   5 0.001
    5   5   5   5   nan 5 5
    """))
}
