import ./samples { grain_of, is_within }

fn measured(noise: Grid<F64>) -> Grain {
  Grain.measure(noise.width, noise.height, pixel => noise.at(pixel))
}

fn Grain.correlation(self, dx: Int, dy: Int) -> F64 {
  @lags.filter(lag => lag.dx == dx and lag.dy == dy).sum(lag => lag.correlation)
}

test "noise that's each pixel's own has no grain" {
  expect measured(grain_of(each(1, 20, 150), (1, 1), each(0..3))) == Grain.absent()
}

test "two pixels are correlated by the share of the grain that they have in common" {
  (across, down) = each((3, 3), (6, 1), (1, 4))
  grain = measured(grain_of(240, (across, down), 1))
  for dy in 0..=max_reach {
    for dx in -max_reach..=max_reach {
      common = max(across - dx.abs(), 0) * max(down - dy, 0)
      expected = if dy == 0 and dx <= 0 { 0.0 } else { F64(common) / F64(across * down) }
      expect is_within(grain.correlation(dx, dy), expected, 0.06)
    }
  }

  expect is_within(grain.error_ratio(), F64(across * down).sqrt(), 0.3)
}

test "stars, a glow in one corner and masked pixels aren't taken for grain" {
  noise = grain_of(240, (1, 1), 2)
  grain = Grain.measure(240, 240, pixel => {
    if pixel.x % 50 == 7 or pixel.y > 200 { return F64.nan() }
    from_star = F64(pixel.x % 30 - 15).hypot(F64(pixel.y % 30 - 15))
    glow = if pixel.x < 48 and pixel.y < 48 { 1.5 } else { 0.0 }
    noise.at(pixel) + glow + 100.0 * (-from_star * from_star / 4.5).exp()
  })

  expect grain == Grain.absent()
}

test "grain is found across the whole image, and not just in its first windows" {
  (plain, grainy) = (grain_of(48, (1, 1), 3), grain_of(48, (3, 3), 3))
  grain = Grain.measure(48, 48 * 40, pixel => {
    place = Pixel { x: pixel.x, y: pixel.y % 48 }
    if pixel.y < 48 * 12 { plain.at(place) } else { grainy.at(place) }
  })

  expect grain.correlation(1, 0) > 0.5
}

test "each pair of pixels adds its covariance twice, and no error shrinks" {
  grain = Grain { lags: [Lag { dx: -1, dy: 1, correlation: 0.5 }] }
  (x, noise, added) = each((4, 3.0, 6.0), (6, 3.0, 0.0), (4, -3.0, 0.0))
  terms = [
    WeightedNoise { pixel: Pixel { x: 5, y: 0 }, noise: 2.0 },
    WeightedNoise { pixel: Pixel { x, y: 1 }, noise },
  ]
  expect grain.added_variance(terms) == added
}

test "grain is followed for 10 pixels" {
  grain = measured(grain_of(240, (30, 1), 4))
  expect is_within(grain.correlation(10, 0), 20.0 / 30.0, 0.1) and grain.correlation(11, 0) == 0.0
}

test "grain leaves out what's within 3 pixels of one that's over 4 sigmas from the sky" {
  (sigmas, reach) = each((4.0, -1), (4.1, 3), (-4.1, 3))
  var window = Grid.from_pixels(11, 11, at => if at == Pixel { x: 5, y: 5 } { sigmas } else { 0.0 })
  mask_outliers(edit window)
  for y in 0..11 {
    for x in 0..11 {
      expect window.at(Pixel { x, y }).is_nan() == (max((x - 5).abs(), (y - 5).abs()) <= reach)
    }
  }
}
