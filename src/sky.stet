// The sky behind a whole image. Each tile has its own estimate, and a pixel's is a blend of the
// four tiles around it, so the sky has no steps.
import ./grain { Grain }
import ./grid { Grid, Pixel }
import ./image { Image }
import ./stats { median }
import ./tile { Tile }
import ./window {
  Window, dark_ratio, has_sky_enough, is_usable, sky_window, usable_samples, weigh_by_light,
}

// A tile with this many times the noise of those around it is filled by one large object.
const swamped_noise_ratio = 2.0

// The weight of a masked tile, which only counts where none around it has a sky of its own.
const last_resort = 1e-6

// A weight never rounds to 0, since a blend may have no other.
const least_weight = 1e-200

pub type TileSize = Int where it >= 4

pub type NoUsablePixels {}

NoUsablePixels is Shown {
  fn text(self) -> LogLine { "every pixel is masked or saturated" }
}

// How one side of the image is cut into tiles. They share it evenly, so none is a sliver.
data Axis { pixels: Int, tiles: Size }

// How much of its tile an estimate speaks for.
type Coverage =
  | whole   // At least half of the tile is unmasked, and it's evenly lit.
  | part    // The estimate rests on just some of the tile.
  | masked  // Most of the tile is masked, and the estimate is another tile's.

pub type Sky {
  columns: Axis,
  rows: Axis,
  tiles: Grid<Tile>,
  coverages: Grid<Coverage>,
  // For speed, the sensitivity up to which a tile and the three after it all have a weight of 1.
  plain_limits: Grid<F64>,
  pub readonly grain: Grain,
}

pub fn Sky.estimate(image: Image, tile_size: TileSize) -> Sky {
  columns = Axis { pixels: image.counts.width, tiles: image.counts.width.ceil_div(tile_size) }
  rows = Axis { pixels: image.counts.height, tiles: image.counts.height.ceil_div(tile_size) }
  fitted = fit_tiles(image, columns, rows)
  trusted = Grid.from_pixels(columns.tiles, rows.tiles, place => {
    if is_swamped(fitted, place) { none } else { fitted.at(place) }
  })

  coverages = Grid.from_pixels(columns.tiles, rows.tiles, place => {
    coverage_of(trusted.at(place), window_of(columns, rows, place).is_half_open(image))
  })

  tiles = fill_gaps(trusted, coverages, columns, rows)
  plain_limits = plain_limits_of(tiles, coverages)
  sky = Sky { columns, rows, tiles, coverages, plain_limits, grain: Grain.absent() }
  grain = Grain.measure(image.counts.width, image.counts.height, pixel => {
    // A sky that's taken from another tile may be off all over, which would look like grain.
    if trusted.at(sky.place_of(pixel)) is none { return F64.nan() }
    background = sky.at(pixel, image.sensitivity(pixel))
    (image.corrected(pixel) - background.level) / background.noise
  })

  Sky { ..sky, grain }
}

fn coverage_of(own: Tile?, is_half_open: Bool) -> Coverage {
  match own {
    some(tile) => if is_half_open and not tile.is_partly_dark { :whole } else { :part }
    none => if is_half_open { :whole } else { :masked }
  }
}

// The sky at one pixel.
pub data Background {
  level: F64,
  // The standard deviation of an empty pixel's count.
  noise: F64,
  // The sensitivity that `noise` is true of.
  sensitivity: F64,
}

// `sensitivity` is the pixel's own, here and below.
pub inline fn Sky.at(self, pixel: Pixel, sensitivity: F64) -> Background {
  blend = @blend_at(pixel, sensitivity)
  Background {
    level: @blended(blend, tile => tile.level_at(pixel)),
    noise: @blended(blend, tile => tile.noise),
    sensitivity: (1.0 / @blended(blend, tile => tile.dimness)).powi(2),
  }
}

// The level that the noise is true of.
pub fn Sky.usual_level(self, pixel: Pixel, sensitivity: F64) -> F64 {
  @blended(@blend_at(pixel, sensitivity), tile => tile.lit_level_near(pixel))
}

// The standard error of the level that `at` gives.
pub fn Sky.level_error(self, pixel: Pixel, sensitivity: F64) -> F64 {
  is_borrowed = @coverages.at(@place_of(pixel)) is :masked
  error = @blended(@blend_at(pixel, sensitivity), tile => {
    if is_borrowed { tile.extended_to(pixel).level_error } else { tile.level_error }
  })

  error * @grain.error_ratio()
}

// Which tile a pixel is in.
fn Sky.place_of(self, pixel: Pixel) -> Pixel {
  Pixel { x: @columns.tile_of(pixel.x), y: @rows.tile_of(pixel.y) }
}

// The four tiles around a pixel, and how far to go from the left ones to the right ones, and then
// from the top to the bottom.
data Blend { left: Int, right: Int, top: Int, bottom: Int, upper: F64, lower: F64, down: F64 }

inline fn Sky.blend_at(self, pixel: Pixel, sensitivity: F64) -> Blend {
  (left, right, across) = @columns.tiles_around(pixel.x)
  (top, bottom, down) = @rows.tiles_around(pixel.y)
  if sensitivity <= @plain_limits.at(Pixel { x: left, y: top }) {
    return Blend { left, right, top, bottom, upper: across, lower: across, down }
  }

  (upper, top_weight) = lean(
    @weight_of(Pixel { x: left, y: top }, pixel, sensitivity),
    @weight_of(Pixel { x: right, y: top }, pixel, sensitivity),
    across,
  )
  (lower, bottom_weight) = lean(
    @weight_of(Pixel { x: left, y: bottom }, pixel, sensitivity),
    @weight_of(Pixel { x: right, y: bottom }, pixel, sensitivity),
    across,
  )

  Blend { left, right, top, bottom, upper, lower, down: lean(top_weight, bottom_weight, down).0 }
}

// How much the tile at `place` counts for a pixel. It's above 0, and is 1 for an ordinary tile.
fn Sky.weight_of(self, place: Pixel, pixel: Pixel, sensitivity: F64) -> F64 {
  tile = @tiles.at(place)
  weight = match @coverages.at(place) {
    :whole => 1.0
    :part => tile.weight_at(pixel)
    :masked => last_resort
  }

  // A dark tile has to fade from a lit pixel much faster than its noise grows.
  if not (sensitivity > dark_ratio * tile.sensitivity) { return weight }
  max(weight * (dark_ratio * tile.sensitivity / sensitivity).powi(4), least_weight)
}

fn plain_limits_of(tiles: Grid<Tile>, coverages: Grid<Coverage>) -> Grid<F64> {
  Grid.from_pixels(tiles.width, tiles.height, first => {
    var limit = F64.infinity()
    for y in first.y..min(first.y + 2, tiles.height) {
      for x in first.x..min(first.x + 2, tiles.width) {
        if coverages.at(Pixel { x, y }) is not :whole { return -F64.infinity() }
        limit = min(limit, dark_ratio * tiles.at(Pixel { x, y }).sensitivity)
      }
    }

    limit
  })
}

// Moves a fraction toward the heavier of its two ends, and returns it with their joint weight.
fn lean(from_weight: F64, to_weight: F64, fraction: F64) -> (F64, F64) {
  if from_weight == to_weight { return (fraction, from_weight) }
  weight = from_weight * (1.0 - fraction) + to_weight * fraction
  (to_weight * fraction / weight, weight)
}

inline fn Sky.blended(self, blend: Blend, value_of: fn(Tile) -> F64) -> F64 {
  top_left = value_of(@tiles.at(Pixel { x: blend.left, y: blend.top }))
  top_right = value_of(@tiles.at(Pixel { x: blend.right, y: blend.top }))
  bottom_left = value_of(@tiles.at(Pixel { x: blend.left, y: blend.bottom }))
  bottom_right = value_of(@tiles.at(Pixel { x: blend.right, y: blend.bottom }))
  mix(
    mix(top_left, top_right, blend.upper),
    mix(bottom_left, bottom_right, blend.lower),
    blend.down,
  )
}

// It starts from the nearer end, so that a huge value at the other can't round that one away.
fn mix(from: F64, to: F64, fraction: F64) -> F64 {
  if fraction < 0.5 { from + (to - from) * fraction } else { to + (from - to) * (1.0 - fraction) }
}

fn Axis.start_of(self, tile: Int) -> Int { tile * @pixels / @tiles }

fn Axis.tile_of(self, pixel: Int) -> Int { ((pixel + 1) * @tiles - 1) / @pixels }

fn Axis.center_of(self, tile: Int) -> Int { (@start_of(tile) + @start_of(tile + 1)) / 2 }

// Returns the tiles whose centers are on either side of a pixel, and how far it is from the first
// to the second. Beyond the outermost center, the outermost tile stands alone.
fn Axis.tiles_around(self, pixel: Int) -> (Int, Int, F64) {
  last = @tiles - 1
  place = ((F64(pixel) + 0.5) * F64(@tiles) / F64(@pixels) - 0.5).clamp(0.0, F64(last))
  before = place.to_int_clamped(0, last)
  (before, min(before + 1, last), place - F64(before))
}

fn window_of(columns: Axis, rows: Axis, place: Pixel) -> Window {
  Window {
    left: columns.start_of(place.x),
    top: rows.start_of(place.y),
    right: columns.start_of(place.x + 1),
    bottom: rows.start_of(place.y + 1),
  }
}

// Leaves out each tile that hasn't sky enough. Half as much as the best one has is always enough.
fn fit_tiles(image: Image, columns: Axis, rows: Axis) -> Grid<Tile?> {
  var most = 0
  for y in 0..rows.tiles {
    for x in 0..columns.tiles {
      window = window_of(columns, rows, Pixel { x, y })
      most = max(most, window.count(pixel => is_usable(image, pixel)))
    }
  }

  if most == 0 { fail NoUsablePixels {} }
  Grid.from_pixels(columns.tiles, rows.tiles, place => {
    window = sky_window(image, window_of(columns, rows, place))
    var samples = usable_samples(image, window)
    if 2 * samples.size < most and not has_sky_enough(image, window, samples.size) { return none }
    sensitivity = if image.flat is some(flat) { weigh_by_light(edit samples, flat) } else { 1.0 }
    Tile.fit(samples, image.resolution, sensitivity)
  })
}

// Clipping only works while most of a tile is sky. The quietest tile is never swamped.
fn is_swamped(tiles: Grid<Tile?>, place: Pixel) -> Bool {
  tile = tiles.at(place) else return false
  var noises: List<F64> = [tile.noise]
  for neighbor in place.neighbors() {
    if tiles.has(neighbor) and tiles.at(neighbor) is some(other) { noises.push(other.noise) }
  }

  tile.noise > swamped_noise_ratio * median(noises)
}

// Gives each missing tile the estimate of the nearest one that has its own, and of those, a whole
// one.
fn fill_gaps(
  take tiles: Grid<Tile?>,
  coverages: Grid<Coverage>,
  columns: Axis,
  rows: Axis,
) -> Grid<Tile> {
  var filled = Deque<Pixel>()
  for coverage in [Coverage.whole, Coverage.part] {
    for y in 0..tiles.height {
      for x in 0..tiles.width {
        place = Pixel { x, y }
        if tiles.at(place) is not none and coverages.at(place) == coverage {
          filled.push_back(place)
        }
      }
    }
  }

  while filled.pop_front() is some(place) {
    for neighbor in place.neighbors() {
      if not tiles.has(neighbor) or tiles.at(neighbor) is not none { continue }
      center = Pixel { x: columns.center_of(neighbor.x), y: rows.center_of(neighbor.y) }
      tiles.set(neighbor, tiles.at(place).map(tile => tile.extended_to(center)))
      filled.push_back(neighbor)
    }
  }

  Grid.from_pixels(tiles.width, tiles.height, place => {
    tiles.at(place) else panic("some tile has an estimate, and it spreads to all the others")
  })
}
