// Gives every tile a sky: its own if that can be trusted, and otherwise the nearest good tile's.
import ./grid { Grid, Pixel }
import ./image { Image }
import ./lighting { Lighting }
import ./stats { median }
import ./tile { Tile }
import ./tiling { Tiling }
import ./window { Window, has_sky_enough, is_usable, min_sky_pixels, sliver_window, usable_samples }

// A tile with this many times the noise of those around it is filled by one large object.
const swamped_noise_ratio = 2.0

// The weight of a masked tile, which only counts where none around it has a sky of its own.
const last_resort = 1e-6

pub type NoUsablePixels {}

NoUsablePixels is Shown {
  fn text(self) -> LogLine { "every pixel is masked or saturated" }
}

// What a tile's sky rests on.
type Basis =
  | whole     // Its own pixels. At least half of it is unmasked, and it's evenly lit.
  | part      // Just some of its own pixels.
  | borrowed  // Another tile's, though at least half of this one is unmasked.
  | masked    // Another tile's, and most of this one is masked.

pub type TileSky { pub readonly fit: Tile, basis: Basis, center: Pixel }

pub fn TileSky.is_own(self) -> Bool { @basis is :whole | :part }

// How much it counts for a pixel of this sensitivity. That's above 0, and is 1 for most tiles.
pub fn TileSky.weight_for(self, pixel: Pixel, sensitivity: F64) -> F64 {
  weight = match @basis {
    :whole | :borrowed => 1.0
    :part => @fit.weight_at(pixel)
    :masked => last_resort
  }

  @fit.lighting.faded(weight, sensitivity)
}

// The standard error of the level that it gives to a pixel of the tile `home`.
pub fn TileSky.level_error_for(self, pixel: Pixel, home: TileSky) -> F64 {
  // A masked tile hardly counts in the blend, so the planes around it are carried right across it.
  if home.basis is :masked { return @fit.level_error_at(pixel) }
  if @is_own() { @fit.level_error() } else { @fit.level_error_at(@center) }
}

pub fn tile_skies(image: Image, tiling: Tiling) -> Grid<TileSky> {
  usable = tiling.map(place => tiling.window_of(place).count(pixel => is_usable(image, pixel)))
  most_usable = usable.max() else 0
  if most_usable == 0 { fail NoUsablePixels {} }

  var skies = tiling.map(place => own_sky(image, tiling.window_of(place), most_usable))
  swamped = skies.pixels_where(place => is_swamped(skies, place))
  for place in swamped { skies.set(place, none) }
  fill_gaps(skies, image, tiling)
}

// There's none if the tile hasn't sky enough. Half as much as the best one has is always enough.
fn own_sky(image: Image, tile: Window, most_usable: Int) -> TileSky? {
  is_half_open = tile.is_half_open(image)
  window = if is_half_open { tile } else { sliver_window(image, tile) }
  var samples = usable_samples(image, window)
  if 2 * samples.size < most_usable and not has_sky_enough(image, window, samples.size) {
    return none
  }

  var lighting = Lighting.even(1.0)
  if image.flat is some(flat) {
    lighting = Lighting.of(samples.map(sample => flat.at(sample.pixel)), min_sky_pixels)
    for edit sample in samples { sample.shade = lighting.shade_of(flat.at(sample.pixel)) }
  }

  TileSky {
    fit: Tile.fit(samples, image.step.size, lighting),
    basis: if is_half_open and not lighting.is_partly_dark() { :whole } else { :part },
    center: tile.center(),
  }
}

fn borrowed_sky(image: Image, tile: Window, lender: TileSky) -> TileSky {
  TileSky {
    fit: lender.fit,
    basis: if tile.is_half_open(image) { :borrowed } else { :masked },
    center: tile.center(),
  }
}

// Clipping only works while most of a tile is sky. The quietest tile is never swamped.
fn is_swamped(skies: Grid<TileSky?>, place: Pixel) -> Bool {
  sky = skies.at(place) else return false
  var noises: List<F64> = [sky.fit.noise]
  for neighbor in place.neighbors() {
    if skies.has(neighbor) and skies.at(neighbor) is some(other) { noises.push(other.fit.noise) }
  }

  sky.fit.noise > swamped_noise_ratio * median(noises)
}

// Each tile that has no sky borrows from the nearest that has its own, and of those, a whole one.
fn fill_gaps(take skies: Grid<TileSky?>, image: Image, tiling: Tiling) -> Grid<TileSky> {
  var filled = Deque<Pixel>()
  for basis in [Basis.whole, Basis.part] {
    lenders = skies.pixels_where(place => skies.at(place)?.basis == basis)
    for place in lenders { filled.push_back(place) }
  }

  while filled.pop_front() is some(place) {
    for neighbor in place.neighbors() {
      if not skies.has(neighbor) or skies.at(neighbor) is not none { continue }
      tile = tiling.window_of(neighbor)
      skies.set(neighbor, skies.at(place).map(lender => borrowed_sky(image, tile, lender)))
      filled.push_back(neighbor)
    }
  }

  tiling.map(place => {
    skies.at(place) else panic("some tile has a sky, and it spreads to all the others")
  })
}
