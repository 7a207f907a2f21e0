// The sky behind a whole image. Each tile has its own estimate, and a pixel's is a blend of the
// four tiles around it, so the sky has no steps.
import ./grain { Grain }
import ./grid { Grid, Pixel }
import ./image { Image }
import ./stats { median }
import ./tile { Sample, Tile }

// A tile with this many times the noise of those around it is filled by one large object.
const swamped_noise_ratio = 2.0

pub type TileSize = Int where it >= 4

pub type NoUsablePixels {}

NoUsablePixels is Shown {
  fn text(self) -> LogLine { "every pixel is masked or saturated" }
}

// How one side of the image is cut into tiles. They share it evenly, so none is a sliver.
data Axis { pixels: Int, tiles: Size }

pub type Sky { columns: Axis, rows: Axis, tiles: Grid<Tile>, pub readonly grain: Grain }

pub fn Sky.estimate(image: Image, tile_size: TileSize) -> Sky {
  columns = Axis { pixels: image.counts.width, tiles: image.counts.width.ceil_div(tile_size) }
  rows = Axis { pixels: image.counts.height, tiles: image.counts.height.ceil_div(tile_size) }
  fitted = fit_tiles(image, columns, rows)
  trusted = Grid.from_pixels(columns.tiles, rows.tiles, place => {
    if is_swamped(fitted, place) { none } else { fitted.at(place) }
  })

  sky = Sky { columns, rows, tiles: fill_gaps(trusted, columns, rows), grain: Grain.absent() }
  grain = Grain.measure(image.counts.width, image.counts.height, pixel => {
    // A sky that's taken from another tile may be off all over, which would look like grain.
    place = Pixel { x: columns.tile_of(pixel.x), y: rows.tile_of(pixel.y) }
    if trusted.at(place) is none { return F64.nan() }
    (image.corrected(pixel) - sky.level(pixel)) / sky.noise(pixel)
  })

  Sky { ..sky, grain }
}

pub fn Sky.level(self, pixel: Pixel) -> F64 { @blend(pixel, tile => tile.level_at(pixel)) }

// The standard error of `level`.
pub fn Sky.level_error(self, pixel: Pixel) -> F64 {
  @blend(pixel, tile => tile.level_error) * @grain.error_ratio()
}

// The standard deviation of an empty pixel's count.
pub fn Sky.noise(self, pixel: Pixel) -> F64 { @blend(pixel, tile => tile.noise) }

// The sensitivity that `noise` is true of. It's blended as the noise of photons would be.
pub fn Sky.sensitivity(self, pixel: Pixel) -> F64 {
  (1.0 / @blend(pixel, tile => 1.0 / tile.sensitivity.sqrt())).powi(2)
}

fn Sky.blend(self, pixel: Pixel, value_of: fn(Tile) -> F64) -> F64 {
  (left, right, across) = @columns.tiles_around(pixel.x)
  (top, bottom, down) = @rows.tiles_around(pixel.y)
  top_left = value_of(@tiles.at(Pixel { x: left, y: top }))
  top_right = value_of(@tiles.at(Pixel { x: right, y: top }))
  bottom_left = value_of(@tiles.at(Pixel { x: left, y: bottom }))
  bottom_right = value_of(@tiles.at(Pixel { x: right, y: bottom }))
  mix(mix(top_left, top_right, across), mix(bottom_left, bottom_right, across), down)
}

fn mix(from: F64, to: F64, fraction: F64) -> F64 { from + (to - from) * fraction }

fn Axis.start_of(self, tile: Int) -> Int { tile * @pixels / @tiles }

fn Axis.tile_of(self, pixel: Int) -> Int { ((pixel + 1) * @tiles - 1) / @pixels }

fn Axis.center_of(self, tile: Int) -> Int { (@start_of(tile) + @start_of(tile + 1)) / 2 }

// Returns the tiles whose centers are on either side of a pixel, and how far it is from the first
// to the second. Beyond the outermost center, the outermost tile stands alone.
fn Axis.tiles_around(self, pixel: Int) -> (Int, Int, F64) {
  last = @tiles - 1
  place = ((F64(pixel) + 0.5) * F64(@tiles) / F64(@pixels) - 0.5).clamp(0.0, F64(last))
  before = place.to_int_clamped(0, last)
  (before, min(before + 1, last), place - F64(before))
}

// Leaves out each tile that has less than half as many usable pixels as the best one has.
fn fit_tiles(image: Image, columns: Axis, rows: Axis) -> Grid<Tile?> {
  var most = 0
  for y in 0..rows.tiles {
    for x in 0..columns.tiles {
      most = max(most, usable_samples(image, columns, rows, Pixel { x, y }).size)
    }
  }

  if most == 0 { fail NoUsablePixels {} }
  Grid.from_pixels(columns.tiles, rows.tiles, place => {
    samples = usable_samples(image, columns, rows, place)
    if 2 * samples.size < most { return none }
    Tile.fit(samples, image.resolution, median_sensitivity(image, samples))
  })
}

fn median_sensitivity(image: Image, samples: [Sample]) -> F64 {
  flat = image.flat else return 1.0
  median(samples.map(sample => flat.at(sample.pixel)))
}

fn usable_samples(image: Image, columns: Axis, rows: Axis, place: Pixel) -> List<Sample> {
  var samples = List<Sample>()
  for y in rows.start_of(place.y)..rows.start_of(place.y + 1) {
    for x in columns.start_of(place.x)..columns.start_of(place.x + 1) {
      pixel = Pixel { x, y }
      if image.is_masked(pixel) or image.is_saturated(pixel) { continue }
      samples.push(Sample { pixel, count: image.corrected(pixel) })
    }
  }

  samples
}

// Clipping only works while most of a tile is sky. The quietest tile is never swamped.
fn is_swamped(tiles: Grid<Tile?>, place: Pixel) -> Bool {
  tile = tiles.at(place) else return false
  var noises: List<F64> = [tile.noise]
  for neighbor in place.neighbors() {
    if tiles.has(neighbor) and tiles.at(neighbor) is some(other) { noises.push(other.noise) }
  }

  tile.noise > swamped_noise_ratio * median(noises)
}

// Gives each missing tile the estimate of the nearest one that has its own.
fn fill_gaps(take tiles: Grid<Tile?>, columns: Axis, rows: Axis) -> Grid<Tile> {
  var filled = Deque<Pixel>()
  for y in 0..tiles.height {
    for x in 0..tiles.width {
      if tiles.at(Pixel { x, y }) is not none { filled.push_back(Pixel { x, y }) }
    }
  }

  while filled.pop_front() is some(place) {
    for neighbor in place.neighbors() {
      if not tiles.has(neighbor) or tiles.at(neighbor) is not none { continue }
      center = Pixel { x: columns.center_of(neighbor.x), y: rows.center_of(neighbor.y) }
      tiles.set(neighbor, tiles.at(place).map(tile => tile.extended_to(center)))
      filled.push_back(neighbor)
    }
  }

  Grid.from_pixels(tiles.width, tiles.height, place => {
    tiles.at(place) else panic("some tile has an estimate, and it spreads to all the others")
  })
}
