// A pixel's light, and all that's known of its noise.
import ./grain { Grain, WeightedNoise }
import ./grid { Pixel }

// The noise has three parts, and none of them includes another: the tiles' noise, a shadow's, and
// that of the light's own photons.
pub data Reading {
  pixel: Pixel,
  // The corrected counts above the sky. It's NaN for a masked pixel.
  light: F64,
  // The sky's standard deviation, as the tiles measured it.
  tile_noise: F64,
  // What a shadow adds to the square of that.
  shadow_variance: F64,
  // Electrons for each corrected count. The variance of the photons is the light divided by this.
  gain: F64,
}

// The standard deviation that the light would have if the pixel were empty. That's the first two
// parts.
pub fn Reading.sky_noise(self) -> F64 {
  if @shadow_variance > 0.0 { (@tile_noise.powi(2) + @shadow_variance).sqrt() } else { @tile_noise }
}

// The variance of the light, with all three parts.
pub fn Reading.variance(self) -> F64 { @sky_noise().powi(2) + max(@light, 0.0) / @gain }

// The noise that grain can share with other pixels of a sum. Grain is measured against the tiles'
// noise, so it goes by that part alone.
pub fn Reading.grain_term(self, weight: F64) -> WeightedNoise {
  WeightedNoise { pixel: @pixel, noise: weight * @tile_noise }
}

// A weighted sum of light, over pixels that may be empty. Noise leaves half of those below the sky,
// so counting the photons of each by itself, as `Reading.variance` does, would count too many.
pub type LightSum {
  pub readonly light: F64,
  sky_variance: F64,
  photon_variance: F64,
  grain_terms: List<WeightedNoise>,
}

pub fn LightSum.new() -> LightSum {
  LightSum { light: 0.0, sky_variance: 0.0, photon_variance: 0.0, grain_terms: [] }
}

pub fn LightSum.add(edit self, reading: Reading, weight: F64) {
  @light += weight * reading.light
  @sky_variance += (weight * reading.tile_noise).powi(2) + weight * weight * reading.shadow_variance
  @photon_variance += weight * weight * reading.light / reading.gain
  @grain_terms.push(reading.grain_term(weight))
}

// It has all three parts, and the grain.
pub fn LightSum.variance(self, grain: Grain) -> F64 {
  // Noise can make a faint source's light negative, but that takes no noise away.
  @sky_variance + grain.added_variance(@grain_terms) + max(@photon_variance, 0.0)
}
