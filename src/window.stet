// Chooses the pixels that a tile's sky is fitted to.
import ./grid { Pixel }
import ./image { Image }
import ./tile { Sample }

// This many pixels are sky enough for a tile, however many another has.
pub const min_sky_pixels = 100

// A tile that's masked but for fewer than that takes in the pixels that are this near to it.
const sliver_margin = 8

// A rectangle of pixels, which ends just before `right` and `bottom`.
pub data Window { left: Int, top: Int, right: Int, bottom: Int }

pub fn Window.center(self) -> Pixel { Pixel { x: (@left + @right) / 2, y: (@top + @bottom) / 2 } }

fn Window.widened(self, image: Image) -> Window {
  Window {
    left: max(@left - sliver_margin, 0),
    top: max(@top - sliver_margin, 0),
    right: min(@right + sliver_margin, image.counts.width),
    bottom: min(@bottom + sliver_margin, image.counts.height),
  }
}

pub fn Window.count(self, passes: fn(Pixel) -> Bool) -> Int {
  var count = 0
  for y in @top..@bottom {
    for x in @left..@right { count += Int(passes(Pixel { x, y })) }
  }

  count
}

pub fn Window.is_half_open(self, image: Image) -> Bool {
  2 * @count(pixel => image.is_masked(pixel)) <= (@right - @left) * (@bottom - @top)
}

// The window of a tile that's mostly masked. Where the tiles' borders cut a sliver off an open
// area, its sky is that of the area around it.
pub fn sliver_window(image: Image, tile: Window) -> Window {
  is_sliver = 0 < tile.count(pixel => image.has_count(pixel)) < min_sky_pixels
  if is_sliver { tile.widened(image) } else { tile }
}

// Where most pixels are saturated, the rest are a halo and not sky.
pub fn has_sky_enough(image: Image, window: Window, usable: Int) -> Bool {
  usable >= max(min_sky_pixels, window.count(pixel => image.is_saturated(pixel)))
}

pub fn is_usable(image: Image, pixel: Pixel) -> Bool {
  not image.is_masked(pixel) and not image.is_saturated(pixel)
}

pub fn usable_samples(image: Image, window: Window) -> List<Sample> {
  var samples = List<Sample>()
  for y in window.top..window.bottom {
    for x in window.left..window.right {
      pixel = Pixel { x, y }
      if is_usable(image, pixel) {
        samples.push(Sample { pixel, count: image.corrected(pixel) })
      }
    }
  }

  samples
}
