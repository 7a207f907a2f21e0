// The sky behind a whole image. It's worked out in these steps:
// 1. tiling.stet cuts the image into tiles.
// 2. tile_sky.stet gives each of them a sky. For that, window.stet chooses its pixels,
//    lighting.stet says which of those are dark, and tile.stet fits a plane to them.
// 3. blend.stet blends the four tiles around a pixel, so that the sky has no steps.
import ./blend { Blend }
import ./grain { Grain }
import ./grid { Grid, Pixel }
import ./image { Image, sensitivity_of }
import ./lighting { sensitivity_of_dimness }
import ./tile_sky { TileSky, tile_skies }
import ./tiling { TileSize, Tiling }

// Its methods take the image that it was estimated from.
pub type Sky { tiling: Tiling, tiles: Grid<TileSky>, pub readonly grain: Grain }

pub fn Sky.estimate(image: Image, tile_size: TileSize) -> Sky {
  tiling = Tiling(image.counts.width, image.counts.height, tile_size)
  sky = Sky { tiling, tiles: tile_skies(image, tiling), grain: Grain.absent() }
  grain = Grain.measure(image.counts.width, image.counts.height, pixel => {
    // A sky that's taken from another tile may be off all over, which would look like grain.
    if not sky.tile_of(pixel).is_own() { return F64.nan() }
    background = sky.at(image, pixel)
    (image.corrected(pixel) - background.level) / background.noise
  })

  Sky { ..sky, grain }
}

// The sky at one pixel.
pub data Background {
  level: F64,
  // The standard deviation of an empty pixel's count.
  noise: F64,
  // The sensitivity that `noise` is true of.
  sensitivity: F64,
}

pub inline fn Sky.at(self, image: Image, pixel: Pixel) -> Background {
  blend = @blend_at(image, pixel)
  Background {
    level: blend.of(tile => tile.fit.level_at(pixel)),
    noise: blend.of(tile => tile.fit.noise),
    sensitivity: sensitivity_of_dimness(blend.of(tile => tile.fit.lighting.dimness)),
  }
}

// The level that the noise is true of.
pub fn Sky.usual_level(self, image: Image, pixel: Pixel) -> F64 {
  @blend_at(image, pixel).of(tile => tile.fit.lit_level_near(pixel))
}

// The standard error of the level that `at` gives.
pub fn Sky.level_error(self, image: Image, pixel: Pixel) -> F64 {
  home = @tile_of(pixel)
  @blend_at(image, pixel).of(tile => tile.level_error_for(pixel, home)) * @grain.error_ratio()
}

fn Sky.tile_of(self, pixel: Pixel) -> read TileSky { @tiles.cell(@tiling.place_of(pixel)) }

inline fn Sky.blend_at(self, image: Image, pixel: Pixel) -> Blend {
  // The tiles are weighed by the pixel's own sensitivity.
  claim identical(result, Blend.around(pixel, sensitivity_of(image, pixel), @tiling, @tiles))

  Blend.around(pixel, image.sensitivity(pixel), @tiling, @tiles)
}
