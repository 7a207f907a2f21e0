// The rule for dark pixels. A flat multiplies a dark pixel's noise along with its count, so the sky
// has to rest on the lit pixels of a tile, and on the lit tiles around a pixel.
import sorted
import ./stats { median }

// A pixel or a tile is dark beside another that's over this many times as sensitive.
const dark_ratio = 2.0

// Up to one pixel in this many can be dark and be left to the clipping, as under dust.
const pixels_per_dark_one = 8

// A tile's weight never rounds to 0, since a blend may have no other.
const least_weight = 1e-200

// How well a tile is lit.
pub type Lighting {
  // The usual sensitivity of its lit pixels.
  pub readonly sensitivity: F64,
  // How many times that raises the noise of photons. Sensitivities are blended in this form.
  pub readonly dimness: F64,
  // The sensitivity below which a pixel is dark. There's none if too few are dark to matter.
  least_lit: F64?,
}

pub fn Lighting.even(sensitivity: F64) -> Lighting {
  Lighting { sensitivity, dimness: 1.0 / sensitivity.sqrt(), least_lit: none }
}

pub fn sensitivity_of_dimness(dimness: F64) -> F64 { (1.0 / dimness).powi(2) }

// Judges a tile's pixels beside its best-lit part. That part has `enough` pixels, or half of them
// all if that's fewer.
pub fn Lighting.of(take sensitivities: List<F64>, enough: Int) -> Lighting {
  size = sensitivities.size
  least_lit = highest(edit sensitivities, min(enough - 1, size / 2)) / dark_ratio
  dark = sensitivities.count(sensitivity => sensitivity < least_lit)
  if pixels_per_dark_one * dark <= size { return Lighting.even(median(sensitivities)) }

  // Where the light falls steeply, clipping leaves the noise of the better-lit half.
  usual = highest(edit sensitivities, (size - dark) / 4)
  Lighting { ..Lighting.even(usual), least_lit }
}

// The value that has `rank` others above it.
fn highest(edit values: [F64], rank: Int) -> F64 {
  sorted.select_nth(edit values, rank, (a, b) => a > b)
  values[rank]
}

pub fn Lighting.is_partly_dark(self) -> Bool { @least_lit is not none }

// Lowers a tile's weight for a pixel of this sensitivity, if the tile is dark beside it. It has to
// fade much faster than its noise grows.
pub fn Lighting.faded(self, weight: F64, sensitivity: F64) -> F64 {
  if not (sensitivity > dark_ratio * @sensitivity) { return weight }
  max(weight * (dark_ratio * @sensitivity / sensitivity).powi(4), least_weight)
}

// How a pixel is lit beside the rest of its tile. A dark one has a share of the usual sensitivity.
pub type Shade = lit | dark(share: F64)

pub fn Lighting.shade_of(self, sensitivity: F64) -> Shade {
  is_dark = @least_lit is some(least) and sensitivity < least
  if is_dark { :dark(sensitivity / @sensitivity) } else { :lit }
}

// A lit pixel's noise, divided by this one's. A dark pixel's noise is taken to grow in proportion,
// which is the most that it can.
pub fn Shade.precision(self) -> F64 {
  match self {
    :lit => 1.0
    :dark(share) => share
  }
}
