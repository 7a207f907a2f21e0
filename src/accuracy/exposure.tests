// Made-up plates of known stars, which the tests in this folder compare their catalogs with.
import random
import ../catalog { Entry, Settings, make_catalog }
import ../flat { mask_dead_pixels }
import ../grid { Grid, Pixel }
import ../samples { Star, field_of, starlight }

pub const settings = Settings { min_area: 3, min_dip: 0.1, radius: 6.0 }

// How a plate is taken. Its fields take effect in this order.
pub data Exposure {
  width: Size,
  height: Size,
  sky: TrueSky,
  flat: Grid<F64>? = none,
  noise: Noise,
  // From `grain_of`. It adds a noise of 10.
  grain: Grid<F64>? = none,
  // What the counts are rounded to.
  step: F64 = 1.0,
  // The dark frame that's then subtracted.
  dark: Dark? = none,
}

pub type TrueSky =
  | even(F64)
  | sloping
  | curved  // A plane that's fitted a tile away is off by about half of its photons' noise.
  | pitted  // It's even, but for 15 dead pixels.

fn TrueSky.at(self, pixel: Pixel) -> F64 {
  match self {
    :even(level) => level
    :sloping => 1000.0 + 1.5 * F64(pixel.x) - F64(pixel.y)
    :curved => 1000.0 - 0.001 * F64((pixel.x - 100).pow(2) + (pixel.y - 80).pow(2))
    :pitted => if pixel.x % 2 == 1 and pixel.x < 30 and pixel.y == 1 { 0.0 } else { 1000.0 }
  }
}

pub type Noise =
  | absent
  | fixed(sigma: F64)             // The stars have no noise of their own.
  | star_photons(sky_noise: F64)  // They have that of their photons.
  | all_photons(read_noise: F64)  // So has the sky.
  | counted_photons               // Each step is one photon, so the noise isn't Gaussian.

pub type Dark = grainy | rough | fog | wavy

// About 5 steps.
fn Dark.at(self, pixel: Pixel, edit rng: random.Rng) -> F64 {
  5.0 + match self {
    :grainy => 0.05 * rng.normal()
    :rough => 0.1 * rng.normal()
    :fog => F64(pixel.x) / 1000.0 + F64(pixel.y) / 300.0
    :wavy => 0.1 * (F64(pixel.x) / 20.0).sin()
  }
}

// The number of photons that arrive, where `mean` of them are expected.
fn photons(mean: F64, edit rng: random.Rng) -> F64 {
  var arrived = 0.0, waited = -(1.0 - rng.float()).ln()
  while waited < mean {
    arrived += 1.0
    waited -= (1.0 - rng.float()).ln()
  }

  arrived
}

// The count of a pixel that gets this much light from the stars.
pub fn Exposure.count_at(self, pixel: Pixel, light: F64, edit rng: random.Rng) -> F64 {
  mean = (@sky.at(pixel) + light) * max(@flat?.at(pixel) else 1.0, 0.0)
  caught = match @noise {
    :absent => mean
    :fixed(sigma) => mean + sigma * rng.normal()
    :star_photons(sky_noise) => mean + (sky_noise * sky_noise + light).sqrt() * rng.normal()
    :all_photons(read_noise) => mean + mean.sqrt().hypot(read_noise) * rng.normal()
    :counted_photons => @step * photons(mean / @step, edit rng)
  }

  steps = ((caught + 10.0 * (@grain?.at(pixel) else 0.0)) / @step).round()
  @step * if @dark is some(dark) { steps - dark.at(pixel, edit rng) } else { steps }
}

pub fn Exposure.counts(self, stars: [Star], edit rng: random.Rng) -> Grid<F64> {
  Grid.from_pixels(@width, @height, pixel => @count_at(pixel, starlight(stars, pixel), edit rng))
}

// Takes a plate of the stars, and returns its catalog.
pub fn Exposure.observe(
  self,
  stars: [Star],
  edit rng: random.Rng,
  tile_size: Int = 64,
) -> List<Entry> {
  var counts = @counts(stars, edit rng)
  if @flat is some(flat) { mask_dead_pixels(edit counts, flat) }
  make_catalog(field_of(counts, @flat, tile_size), settings)
}

pub fn sloping_plate(side: Size) -> Exposure {
  Exposure { width: side, height: side, sky: :sloping, noise: :star_photons(10.0) }
}

// A square of stars that are 32 pixels apart.
pub fn star_rows(across: Size, flux: F64, edit rng: random.Rng) -> List<Star> {
  List.filled_by(across * across, i => {
    (x, y) = (15 + i % across * 32, 15 + i / across * 32)
    Star { x: F64(x) + rng.float(), y: F64(y) + rng.float(), flux }
  })
}

// A rectangle of pixels.
pub data Area { left: Int, top: Int, width: Int, height: Int }

pub fn Area.has(self, pixel: Pixel) -> Bool {
  0 <= pixel.x - @left < @width and 0 <= pixel.y - @top < @height
}

// Anywhere in an image of 256 x 192.
pub fn Area.draw(width: Int, height: Int, edit rng: random.Rng) -> Area {
  Area { left: rng.below(257 - width), top: rng.below(193 - height), width, height }
}

// A star whose circle is inside the area.
pub fn Area.star(self, flux: F64, edit rng: random.Rng) -> Star {
  x = F64(@left) + 7.0 + F64(@width - 15) * rng.float()
  y = F64(@top) + 7.0 + F64(@height - 15) * rng.float()
  Star { x, y, flux, sigma: 1.2 }
}
