// Images for the other tests to work on.
import math { tau }
import random
import ./catalog { Entry }
import ./field { Field }
import ./flags { Flag }
import ./grid { Grid, Pixel }
import ./grid_reader { GridReader }
import ./image { Image }
import ./photometry { Photometry }
import ./shape { Centroid, Point, Shape }
import ./sky { Sky }
import ./sources { Source }
import ./sphere { SkyPlace }

pub fn parse_grid(text: Str) -> Grid<F64> {
  var reader = GridReader.new()
  for line in text.lines() { reader.add_line(line) }
  reader.finish().grid
}

pub fn grid_text(grid: Grid<F64>) -> Text {
  var text = ""
  for y in 0..grid.height {
    for x in 0..grid.width { text.add("{grid.at(Pixel { x, y })} ") }
    text.add("\n")
  }

  text
}

// A star with a round Gaussian profile.
pub data Star { x: F64, y: F64, flux: F64, sigma: F64 = 1.5 }

pub fn starlight(stars: [Star], pixel: Pixel) -> F64 {
  stars.sum(star => {
    sigmas = (F64(pixel.x) - star.x).hypot(F64(pixel.y) - star.y) / star.sigma
    star.flux / (tau * star.sigma * star.sigma) * (-sigmas * sigmas / 2.0).exp()
  })
}

// A square of noise with a standard deviation of 1, smoothed over a box of so many pixels across
// and down.
pub fn grain_of(side: Size, box: (Int, Int), seed: Int) -> Grid<F64> {
  (across, down) = box
  var rng = random.new(seed)
  plain = Grid.from_pixels(side + across, side + down, _ => rng.normal())
  Grid.from_pixels(side, side, pixel => {
    var sum = 0.0
    for y in pixel.y..pixel.y + down {
      for x in pixel.x..pixel.x + across { sum += plain.at(Pixel { x, y }) }
    }

    sum / F64(across * down).sqrt()
  })
}

pub fn is_within(value: F64, expected: F64, margin: F64) -> Bool {
  (value - expected).abs() <= margin
}

pub fn root_mean_square(values: [F64]) -> F64 {
  (values.sum(value => value * value) / F64(values.size)).sqrt()
}

// Draws an image on a sky of 1000. A digit adds hundreds of counts, * is saturated and # is masked.
pub fn picture(text: Str) -> Grid<F64> {
  numbers = text.replace(".", "0").replace("*", "99").replace("#", "nan")
  hundreds = parse_grid(numbers)
  Grid.from_pixels(hundreds.width, hundreds.height, pixel => 1000.0 + 100.0 * hundreds.at(pixel))
}

pub fn field_of(
  take counts: Grid<F64>,
  take flat: Grid<F64>? = none,
  tile_size: Int = 64,
) -> Field {
  image = Image(counts, 10000.0, flat)
  sky = Sky.estimate(image, tile_size)
  Field { image, sky, threshold: 3.0, gain: 1.0 }
}

// An entry whose flux is known to 1%.
pub fn entry_at(x: F64, y: F64, flux: F64, flags: List<Flag> = []) -> Entry {
  Entry {
    source: Source { pixels: [], is_blended: false },
    centroid: Centroid { point: Point { x, y }, x_error: 0.1, y_error: 0.1 },
    shape: Shape { major: 1.0, minor: 1.0, angle: 0.0 },
    light: Photometry { flux, flux_error: flux.abs() / 100.0, sky: 0.0 },
    flags,
  }
}

// Anywhere on the sky, with equal chances for equal areas.
pub fn random_place(edit rng: random.Rng) -> SkyPlace {
  SkyPlace { ra: 360.0 * rng.float(), dec: (2.0 * rng.float() - 1.0).asin().to_degrees() }
}
