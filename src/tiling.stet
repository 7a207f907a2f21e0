// Cuts an image into tiles. A tile's `place` is its column and row among the tiles.
import ./grid { Grid, Pixel }
import ./window { Window }

pub type TileSize = Int where it >= 4

pub data Tiling { columns: Axis, rows: Axis }

pub fn Tiling.new(width: Size, height: Size, tile_size: TileSize) -> Tiling {
  Tiling {
    columns: Axis { pixels: width, tiles: width.ceil_div(tile_size) },
    rows: Axis { pixels: height, tiles: height.ceil_div(tile_size) },
  }
}

// A value for each tile's place.
pub fn Tiling.map<T>(self, value_at: fn(Pixel) -> T) -> Grid<T> {
  Grid.from_pixels(@columns.tiles, @rows.tiles, value_at)
}

pub fn Tiling.place_of(self, pixel: Pixel) -> Pixel {
  Pixel { x: @columns.tile_of(pixel.x), y: @rows.tile_of(pixel.y) }
}

pub fn Tiling.window_of(self, place: Pixel) -> Window {
  Window {
    left: @columns.start_of(place.x),
    top: @rows.start_of(place.y),
    right: @columns.start_of(place.x + 1),
    bottom: @rows.start_of(place.y + 1),
  }
}

// How one side of the image is cut into tiles. They share it evenly, so none is a sliver.
pub type Axis { pixels: Int, tiles: Size }

fn Axis.start_of(self, tile: Int) -> Int { tile * @pixels / @tiles }

fn Axis.tile_of(self, pixel: Int) -> Int { ((pixel + 1) * @tiles - 1) / @pixels }

// Returns the tiles whose centers are on either side of a pixel, and how far it is from the first
// to the second. Beyond the outermost center, the outermost tile stands alone.
pub fn Axis.tiles_around(self, pixel: Int) -> (Int, Int, F64) {
  last = @tiles - 1
  place = ((F64(pixel) + 0.5) * F64(@tiles) / F64(@pixels) - 0.5).clamp(0.0, F64(last))
  before = place.to_int_clamped(0, last)
  (before, min(before + 1, last), place - F64(before))
}
