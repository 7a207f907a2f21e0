// The sky behind a whole image. Each tile has its own estimate, and a pixel's is a blend of the
// four tiles around it, so the sky has no steps.
import ./grain { Grain }
import ./grid { Grid, Pixel }
import ./image { Image }
import ./lighting { Lighting, sensitivity_of_dimness }
import ./stats { median }
import ./tile { Tile }
import ./tiling { TileSize, Tiling }
import ./window { has_sky_enough, is_usable, min_sky_pixels, sky_window, usable_samples }

// A tile with this many times the noise of those around it is filled by one large object.
const swamped_noise_ratio = 2.0

// The weight of a masked tile, which only counts where none around it has a sky of its own.
const last_resort = 1e-6

pub type NoUsablePixels {}

NoUsablePixels is Shown {
  fn text(self) -> LogLine { "every pixel is masked or saturated" }
}

// How much of its tile an estimate speaks for.
type Coverage =
  | whole   // At least half of the tile is unmasked, and it's evenly lit.
  | part    // The estimate rests on just some of the tile.
  | masked  // Most of the tile is masked, and the estimate is another tile's.

pub type Sky {
  tiling: Tiling,
  tiles: Grid<Tile>,
  coverages: Grid<Coverage>,
  pub readonly grain: Grain,
}

pub fn Sky.estimate(image: Image, tile_size: TileSize) -> Sky {
  tiling = Tiling(image.counts.width, image.counts.height, tile_size)
  fitted = fit_tiles(image, tiling)
  trusted = tiling.map(place => {
    if is_swamped(fitted, place) { none } else { fitted.at(place) }
  })

  coverages = tiling.map(place => {
    coverage_of(trusted.at(place), tiling.window_of(place).is_half_open(image))
  })

  tiles = fill_gaps(trusted, coverages, tiling)
  sky = Sky { tiling, tiles, coverages, grain: Grain.absent() }
  grain = Grain.measure(image.counts.width, image.counts.height, pixel => {
    // A sky that's taken from another tile may be off all over, which would look like grain.
    if trusted.at(tiling.place_of(pixel)) is none { return F64.nan() }
    background = sky.at(pixel, image.sensitivity(pixel))
    (image.corrected(pixel) - background.level) / background.noise
  })

  Sky { ..sky, grain }
}

fn coverage_of(own: Tile?, is_half_open: Bool) -> Coverage {
  match own {
    some(tile) => if is_half_open and not tile.lighting.is_partly_dark() { :whole } else { :part }
    none => if is_half_open { :whole } else { :masked }
  }
}

// The sky at one pixel.
pub data Background {
  level: F64,
  // The standard deviation of an empty pixel's count.
  noise: F64,
  // The sensitivity that `noise` is true of.
  sensitivity: F64,
}

// `sensitivity` is the pixel's own, here and below.
pub inline fn Sky.at(self, pixel: Pixel, sensitivity: F64) -> Background {
  blend = @blend_at(pixel, sensitivity)
  Background {
    level: @blended(blend, tile => tile.level_at(pixel)),
    noise: @blended(blend, tile => tile.noise),
    sensitivity: sensitivity_of_dimness(@blended(blend, tile => tile.lighting.dimness)),
  }
}

// The level that the noise is true of.
pub fn Sky.usual_level(self, pixel: Pixel, sensitivity: F64) -> F64 {
  @blended(@blend_at(pixel, sensitivity), tile => tile.lit_level_near(pixel))
}

// The standard error of the level that `at` gives.
pub fn Sky.level_error(self, pixel: Pixel, sensitivity: F64) -> F64 {
  is_borrowed = @coverages.at(@tiling.place_of(pixel)) is :masked
  error = @blended(@blend_at(pixel, sensitivity), tile => {
    if is_borrowed { tile.extended_to(pixel).level_error } else { tile.level_error }
  })

  error * @grain.error_ratio()
}

// The four tiles around a pixel, and how far to go from the left ones to the right ones, and then
// from the top to the bottom.
data Blend { left: Int, right: Int, top: Int, bottom: Int, upper: F64, lower: F64, down: F64 }

inline fn Sky.blend_at(self, pixel: Pixel, sensitivity: F64) -> Blend {
  (left, right, across) = @tiling.columns.tiles_around(pixel.x)
  (top, bottom, down) = @tiling.rows.tiles_around(pixel.y)
  (upper, top_weight) = lean(
    @weight_of(Pixel { x: left, y: top }, pixel, sensitivity),
    @weight_of(Pixel { x: right, y: top }, pixel, sensitivity),
    across,
  )
  (lower, bottom_weight) = lean(
    @weight_of(Pixel { x: left, y: bottom }, pixel, sensitivity),
    @weight_of(Pixel { x: right, y: bottom }, pixel, sensitivity),
    across,
  )

  Blend { left, right, top, bottom, upper, lower, down: lean(top_weight, bottom_weight, down).0 }
}

// How much the tile at `place` counts for a pixel. It's above 0, and is 1 for an ordinary tile.
fn Sky.weight_of(self, place: Pixel, pixel: Pixel, sensitivity: F64) -> F64 {
  tile = @tiles.at(place)
  weight = match @coverages.at(place) {
    :whole => 1.0
    :part => tile.weight_at(pixel)
    :masked => last_resort
  }

  tile.lighting.faded(weight, sensitivity)
}

// Moves a fraction toward the heavier of its two ends, and returns it with their joint weight.
fn lean(from_weight: F64, to_weight: F64, fraction: F64) -> (F64, F64) {
  if from_weight == to_weight { return (fraction, from_weight) }
  weight = from_weight * (1.0 - fraction) + to_weight * fraction
  (to_weight * fraction / weight, weight)
}

inline fn Sky.blended(self, blend: Blend, value_of: fn(Tile) -> F64) -> F64 {
  top_left = value_of(@tiles.at(Pixel { x: blend.left, y: blend.top }))
  top_right = value_of(@tiles.at(Pixel { x: blend.right, y: blend.top }))
  bottom_left = value_of(@tiles.at(Pixel { x: blend.left, y: blend.bottom }))
  bottom_right = value_of(@tiles.at(Pixel { x: blend.right, y: blend.bottom }))
  mix(
    mix(top_left, top_right, blend.upper),
    mix(bottom_left, bottom_right, blend.lower),
    blend.down,
  )
}

// It starts from the nearer end, so that a huge value at the other can't round that one away.
fn mix(from: F64, to: F64, fraction: F64) -> F64 {
  if fraction < 0.5 { from + (to - from) * fraction } else { to + (from - to) * (1.0 - fraction) }
}

// Leaves out each tile that hasn't sky enough. Half as much as the best one has is always enough.
fn fit_tiles(image: Image, tiling: Tiling) -> Grid<Tile?> {
  usable = tiling.map(place => tiling.window_of(place).count(pixel => is_usable(image, pixel)))
  most = usable.max() else 0
  if most == 0 { fail NoUsablePixels {} }
  tiling.map(place => {
    window = sky_window(image, tiling.window_of(place))
    var samples = usable_samples(image, window)
    if 2 * samples.size < most and not has_sky_enough(image, window, samples.size) { return none }
    flat = image.flat else return Tile.fit(samples, image.resolution, Lighting.even(1.0))
    lighting = Lighting.of(samples.map(sample => flat.at(sample.pixel)), min_sky_pixels)
    for edit sample in samples { sample.shade = lighting.shade_of(flat.at(sample.pixel)) }
    Tile.fit(samples, image.resolution, lighting)
  })
}

// Clipping only works while most of a tile is sky. The quietest tile is never swamped.
fn is_swamped(tiles: Grid<Tile?>, place: Pixel) -> Bool {
  tile = tiles.at(place) else return false
  var noises: List<F64> = [tile.noise]
  for neighbor in place.neighbors() {
    if tiles.has(neighbor) and tiles.at(neighbor) is some(other) { noises.push(other.noise) }
  }

  tile.noise > swamped_noise_ratio * median(noises)
}

// Gives each missing tile the estimate of the nearest one that has its own, and of those, a whole
// one.
fn fill_gaps(take tiles: Grid<Tile?>, coverages: Grid<Coverage>, tiling: Tiling) -> Grid<Tile> {
  var filled = Deque<Pixel>()
  for coverage in [Coverage.whole, Coverage.part] {
    for y in 0..tiles.height {
      for x in 0..tiles.width {
        place = Pixel { x, y }
        if tiles.at(place) is not none and coverages.at(place) == coverage {
          filled.push_back(place)
        }
      }
    }
  }

  while filled.pop_front() is some(place) {
    for neighbor in place.neighbors() {
      if not tiles.has(neighbor) or tiles.at(neighbor) is not none { continue }
      center = tiling.window_of(neighbor).center()
      tiles.set(neighbor, tiles.at(place).map(tile => tile.extended_to(center)))
      filled.push_back(neighbor)
    }
  }

  Grid.from_pixels(tiles.width, tiles.height, place => {
    tiles.at(place) else panic("some tile has an estimate, and it spreads to all the others")
  })
}
