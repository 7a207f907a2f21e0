import ./grid { Grid }

test "each column and each band of rows of a large image gets its share of the rises" {
  set_time_limit(120s)
  (width, height) = (each(510..=515), each(302, 502, 702))
  counts = Grid.from_pixels(width, height, _ => 0.0)
  rises = rises_of(Relief { counts, saturation: 1.0 })
  var columns = List.filled(width - 2, 0), bands = List.filled(20, 0)
  for rise in rises {
    columns[rise.pixel.x - 1] += 1
    bands[(rise.pixel.y - 1) * bands.size / (height - 2)] += 1
  }

  expect max_rises / 2 <= rises.size <= max_rises
  for shares in [columns, bands] {
    fair = rises.size / shares.size

    // Each is within 5 sigmas of what a random sample would give.
    expect shares.all(share => (share - fair).pow(2) <= 25 * fair)
  }
}
