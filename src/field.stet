// An image together with its sky, which is what sources are found in and measured on.
import ./grid { Pixel }
import ./image { Image, is_inside, sensitivity_of }
import ./reading { Reading }
import ./sky { Background, Sky }

// A pixel is in a shadow if it has under this share of its tiles' sensitivity.
const shadow_share = 0.75

// Noise that's not from photons can be about this share of a tile's variance without showing, and
// yet be most of it in a shadow that dims the light more than this many times.
const hidden_share = 0.1
const deep_dimming = 10.0

// A pixel whose count is 0 may have any sensitivity, however small. These keep its errors finite.
const min_gain = 1e-150
const max_dimming = 1e40

pub data Field {
  image: Image,
  sky: Sky,
  // How many times its noise a pixel has to rise above the sky.
  threshold: F64,
  // Electrons for each recorded count, which sets the noise of a source's own light.
  gain: F64,
}

pub inline fn Field.reading(self, pixel: Pixel) -> Reading {
  claim if @image.flat is none { identical(result.sky_noise(), @sky.at(@image, pixel).noise) }

  background = @sky.at(@image, pixel)
  Reading {
    pixel,
    light: @image.corrected(pixel) - background.level,
    tile_noise: background.noise,
    shadow_variance: @shadow_variance(pixel, background),
    gain: max(@gain * @image.sensitivity(pixel), min_gain),
  }
}

// What a shadow adds to the sky's variance, which the tiles are too wide to show. Dimming the
// light n times makes the variance of its photons n times as large, and that of other noise n².
fn Field.shadow_variance(self, pixel: Pixel, background: Background) -> F64 {
  flat = @image.flat else return 0.0
  usual = background.sensitivity
  if flat.at(pixel) >= shadow_share * usual { return 0.0 }

  dimming = min(usual / flat.at(pixel), max_dimming)
  whole = background.noise.powi(2)
  of_photons = (@sky.usual_level(@image, pixel) / usual / @gain).clamp(0.0, whole)
  hidden = hidden_share * whole * dimming * max(dimming - deep_dimming, 0.0)
  (dimming - 1.0) * (whole + (whole - of_photons) * dimming) + hidden
}

// The counts above the detection threshold. In a sky that flickers, a single step can be several
// times the noise, so a pixel has to be above the threshold even if it was rounded up.
pub fn Field.excess(self, reading: Reading) -> F64 {
  flicker = (@image.step.flicker else 0.0) / @image.sensitivity(reading.pixel)
  reading.light - (@threshold * reading.sky_noise() + flicker / 2.0)
}

pub fn Field.is_bright(self, pixel: Pixel) -> Bool {
  // A masked pixel's count is NaN, which is above nothing.
  claim result
    == (is_inside(@image, pixel) and {
      sensitivity = sensitivity_of(@image, pixel)
      sky = @sky.at(@image, pixel)
      @image.counts.at(pixel) / sensitivity - sky.level
        > @threshold * @reading(pixel).sky_noise()
          + (@image.step.flicker else 0.0) / sensitivity / 2.0
    })

  @image.has_count(pixel) and @excess(@reading(pixel)) > 0.0
}
