// Images for the other tests to work on.
import math { tau }
import ./grid { Grid, Pixel }
import ./grid_reader { GridReader }

pub fn parse_grid(text: Str) -> Grid<F64> {
  var reader = GridReader.new()
  for line in text.lines() { reader.add_line(line) }
  reader.finish()
}

// A star with a round Gaussian profile.
pub data Star { x: F64, y: F64, flux: F64, sigma: F64 = 1.5 }

pub fn starlight(stars: [Star], pixel: Pixel) -> F64 {
  stars.sum(star => {
    sigmas = (F64(pixel.x) - star.x).hypot(F64(pixel.y) - star.y) / star.sigma
    star.flux / (tau * star.sigma * star.sigma) * (-sigmas * sigmas / 2.0).exp()
  })
}

pub fn is_within(value: F64, expected: F64, margin: F64) -> Bool {
  (value - expected).abs() <= margin
}
