// The sky behind a whole image. Each tile has its own estimate, and a pixel's is a blend of the
// four tiles around it, so the sky has no steps.
import graph { UnionFind }
import ./grain { Grain }
import ./grid { Grid, Pixel }
import ./image { Image }
import ./stats { median }
import ./tile { Sample, Tile }

// A tile with this many times the noise of those around it is filled by one large object.
const swamped_noise_ratio = 2.0

// This many pixels are sky enough for a tile, however many another has.
const min_sky_pixels = 100

// A tile that's masked but for fewer than that takes in the pixels that are this near to it.
const sliver_margin = 8

// The weight of a masked tile, which only counts where none around it has a sky of its own.
const last_resort = 1e-6

pub type TileSize = Int where it >= 4

pub type NoUsablePixels {}

NoUsablePixels is Shown {
  fn text(self) -> LogLine { "every pixel is masked or saturated" }
}

// How one side of the image is cut into tiles. They share it evenly, so none is a sliver.
data Axis { pixels: Int, tiles: Size }

// How much of its tile an estimate speaks for.
type Coverage =
  | whole   // At least half of the tile is unmasked.
  | part    // Less is, but the estimate is of those pixels.
  | masked  // Less is, and the estimate is another tile's.

pub type Sky {
  columns: Axis,
  rows: Axis,
  tiles: Grid<Tile>,
  coverages: Grid<Coverage>,
  areas: Grid<Size>,
  pub readonly grain: Grain,
}

pub fn Sky.estimate(image: Image, tile_size: TileSize) -> Sky {
  columns = Axis { pixels: image.counts.width, tiles: image.counts.width.ceil_div(tile_size) }
  rows = Axis { pixels: image.counts.height, tiles: image.counts.height.ceil_div(tile_size) }
  fitted = fit_tiles(image, columns, rows)
  trusted = Grid.from_pixels(columns.tiles, rows.tiles, place => {
    if is_swamped(fitted, place) { none } else { fitted.at(place) }
  })

  coverages = Grid.from_pixels(columns.tiles, rows.tiles, place => {
    if Window.of(columns, rows, place).is_half_open(image) { return Coverage.whole }
    if trusted.at(place) is none { Coverage.masked } else { Coverage.part }
  })

  tiles = fill_gaps(trusted, coverages, columns, rows)
  areas = open_areas(image, columns, rows)
  sky = Sky { columns, rows, tiles, coverages, areas, grain: Grain.absent() }
  grain = Grain.measure(image.counts.width, image.counts.height, pixel => {
    // A sky that's taken from another tile may be off all over, which would look like grain.
    if trusted.at(sky.place_of(pixel)) is none { return F64.nan() }
    (image.corrected(pixel) - sky.level(pixel)) / sky.noise(pixel)
  })

  Sky { ..sky, grain }
}

pub fn Sky.level(self, pixel: Pixel) -> F64 { @blend(pixel, tile => tile.level_at(pixel)) }

// The standard error of `level`.
pub fn Sky.level_error(self, pixel: Pixel) -> F64 {
  is_borrowed = @coverages.at(@place_of(pixel)) is :masked
  @blend(pixel, tile => if is_borrowed {
    tile.extended_to(pixel).level_error
  } else {
    tile.level_error
  }) * @grain.error_ratio()
}

// The standard deviation of an empty pixel's count.
pub fn Sky.noise(self, pixel: Pixel) -> F64 { @blend(pixel, tile => tile.noise) }

// The sensitivity that `noise` is true of. It's blended as the noise of photons would be.
pub fn Sky.sensitivity(self, pixel: Pixel) -> F64 {
  (1.0 / @blend(pixel, tile => 1.0 / tile.sensitivity.sqrt())).powi(2)
}

// A number for the open area that a pixel is in. It's lower if the area's first tile comes sooner.
pub fn Sky.area_of(self, pixel: Pixel) -> Size { @areas.at(@place_of(pixel)) }

// Which tile a pixel is in.
fn Sky.place_of(self, pixel: Pixel) -> Pixel {
  Pixel { x: @columns.tile_of(pixel.x), y: @rows.tile_of(pixel.y) }
}

fn Sky.blend(self, pixel: Pixel, value_of: fn(Tile) -> F64) -> F64 {
  (left, right, across) = @columns.tiles_around(pixel.x)
  (top, bottom, down) = @rows.tiles_around(pixel.y)
  top_left = @term(Pixel { x: left, y: top }, pixel, value_of)
  top_right = @term(Pixel { x: right, y: top }, pixel, value_of)
  bottom_left = @term(Pixel { x: left, y: bottom }, pixel, value_of)
  bottom_right = @term(Pixel { x: right, y: bottom }, pixel, value_of)
  mix(mix(top_left, top_right, across), mix(bottom_left, bottom_right, across), down).value
}

// One tile's part in a blend. Its weight is above 0.
data Term { value: F64, weight: F64 }

fn Sky.term(self, place: Pixel, pixel: Pixel, value_of: fn(Tile) -> F64) -> Term {
  tile = @tiles.at(place)
  weight = match @coverages.at(place) {
    :whole => 1.0
    :part => tile.weight_at(pixel)
    :masked => last_resort
  }

  Term { value: value_of(tile), weight }
}

fn mix(from: Term, to: Term, fraction: F64) -> Term {
  weight = from.weight * (1.0 - fraction) + to.weight * fraction
  Term { value: from.value + (to.value - from.value) * (to.weight * fraction / weight), weight }
}

fn Axis.start_of(self, tile: Int) -> Int { tile * @pixels / @tiles }

fn Axis.tile_of(self, pixel: Int) -> Int { ((pixel + 1) * @tiles - 1) / @pixels }

fn Axis.center_of(self, tile: Int) -> Int { (@start_of(tile) + @start_of(tile + 1)) / 2 }

// Returns the tiles whose centers are on either side of a pixel, and how far it is from the first
// to the second. Beyond the outermost center, the outermost tile stands alone.
fn Axis.tiles_around(self, pixel: Int) -> (Int, Int, F64) {
  last = @tiles - 1
  place = ((F64(pixel) + 0.5) * F64(@tiles) / F64(@pixels) - 0.5).clamp(0.0, F64(last))
  before = place.to_int_clamped(0, last)
  (before, min(before + 1, last), place - F64(before))
}

// A rectangle of pixels, which ends just before `right` and `bottom`.
data Window { left: Int, top: Int, right: Int, bottom: Int }

fn Window.of(columns: Axis, rows: Axis, place: Pixel) -> Window {
  Window {
    left: columns.start_of(place.x),
    top: rows.start_of(place.y),
    right: columns.start_of(place.x + 1),
    bottom: rows.start_of(place.y + 1),
  }
}

fn Window.widened(self, image: Image) -> Window {
  Window {
    left: max(@left - sliver_margin, 0),
    top: max(@top - sliver_margin, 0),
    right: min(@right + sliver_margin, image.counts.width),
    bottom: min(@bottom + sliver_margin, image.counts.height),
  }
}

fn Window.count(self, passes: fn(Pixel) -> Bool) -> Int {
  var count = 0
  for y in @top..@bottom {
    for x in @left..@right { count += Int(passes(Pixel { x, y })) }
  }

  count
}

fn Window.is_half_open(self, image: Image) -> Bool {
  2 * @count(pixel => image.is_masked(pixel)) <= (@right - @left) * (@bottom - @top)
}

// Tiles are in one area unless wholly masked ones keep them apart.
fn open_areas(image: Image, columns: Axis, rows: Axis) -> Grid<Size> {
  numbers = Grid.from_pixels(columns.tiles, rows.tiles, place => {
    is_open = Window.of(columns, rows, place).count(pixel => image.has_count(pixel)) > 0
    if is_open { Size.of(place.y * columns.tiles + place.x) } else { none }
  })

  var areas = UnionFind.new()
  for y in 0..rows.tiles {
    for x in 0..columns.tiles {
      own = numbers.at(Pixel { x, y }) else continue
      for neighbor in Pixel { x, y }.neighbors() {
        if numbers.has(neighbor) and numbers.at(neighbor) is some(other) {
          _ = areas.union(own, other)
        }
      }
    }
  }

  Grid.from_pixels(
    columns.tiles,
    rows.tiles,
    place => areas.find(place.y * columns.tiles + place.x),
  )
}

// Leaves out each tile that hasn't sky enough. Half as much as the best one has is always enough.
fn fit_tiles(image: Image, columns: Axis, rows: Axis) -> Grid<Tile?> {
  var most = 0
  for y in 0..rows.tiles {
    for x in 0..columns.tiles {
      window = Window.of(columns, rows, Pixel { x, y })
      most = max(most, window.count(pixel => is_usable(image, pixel)))
    }
  }

  if most == 0 { fail NoUsablePixels {} }
  Grid.from_pixels(columns.tiles, rows.tiles, place => {
    window = sky_window(image, Window.of(columns, rows, place))
    samples = usable_samples(image, window)
    if 2 * samples.size < most and not has_sky_enough(image, window, samples.size) { return none }
    Tile.fit(samples, image.resolution, median_sensitivity(image, samples))
  })
}

// Where the tiles' borders cut a sliver off an open area, its sky is that of the area around it.
fn sky_window(image: Image, tile: Window) -> Window {
  if tile.is_half_open(image) { return tile }
  is_sliver = 0 < tile.count(pixel => image.has_count(pixel)) < min_sky_pixels
  if is_sliver { tile.widened(image) } else { tile }
}

// Where most pixels are saturated, the rest are a halo and not sky.
fn has_sky_enough(image: Image, window: Window, usable: Int) -> Bool {
  usable >= max(min_sky_pixels, window.count(pixel => image.is_saturated(pixel)))
}

fn median_sensitivity(image: Image, samples: [Sample]) -> F64 {
  flat = image.flat else return 1.0
  median(samples.map(sample => flat.at(sample.pixel)))
}

fn is_usable(image: Image, pixel: Pixel) -> Bool {
  not image.is_masked(pixel) and not image.is_saturated(pixel)
}

fn usable_samples(image: Image, window: Window) -> List<Sample> {
  var samples = List<Sample>()
  for y in window.top..window.bottom {
    for x in window.left..window.right {
      pixel = Pixel { x, y }
      if is_usable(image, pixel) {
        samples.push(Sample { pixel, count: image.corrected(pixel) })
      }
    }
  }

  samples
}

// Clipping only works while most of a tile is sky. The quietest tile is never swamped.
fn is_swamped(tiles: Grid<Tile?>, place: Pixel) -> Bool {
  tile = tiles.at(place) else return false
  var noises: List<F64> = [tile.noise]
  for neighbor in place.neighbors() {
    if tiles.has(neighbor) and tiles.at(neighbor) is some(other) { noises.push(other.noise) }
  }

  tile.noise > swamped_noise_ratio * median(noises)
}

// Gives each missing tile the estimate of the nearest one that has its own, and of those, a whole
// one.
fn fill_gaps(
  take tiles: Grid<Tile?>,
  coverages: Grid<Coverage>,
  columns: Axis,
  rows: Axis,
) -> Grid<Tile> {
  var filled = Deque<Pixel>()
  for coverage in [Coverage.whole, Coverage.part] {
    for y in 0..tiles.height {
      for x in 0..tiles.width {
        place = Pixel { x, y }
        if tiles.at(place) is not none and coverages.at(place) == coverage {
          filled.push_back(place)
        }
      }
    }
  }

  while filled.pop_front() is some(place) {
    for neighbor in place.neighbors() {
      if not tiles.has(neighbor) or tiles.at(neighbor) is not none { continue }
      center = Pixel { x: columns.center_of(neighbor.x), y: rows.center_of(neighbor.y) }
      tiles.set(neighbor, tiles.at(place).map(tile => tile.extended_to(center)))
      filled.push_back(neighbor)
    }
  }

  Grid.from_pixels(tiles.width, tiles.height, place => {
    tiles.at(place) else panic("some tile has an estimate, and it spreads to all the others")
  })
}
