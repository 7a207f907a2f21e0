// The sky behind a whole image. Each tile has its own estimate, and a pixel's is a blend of the
// four tiles around it, so the sky has no steps.
import ./grain { Grain }
import ./grid { Grid, Pixel }
import ./image { Image }
import ./lighting { sensitivity_of_dimness }
import ./tile_sky { TileSky, tile_skies }
import ./tiling { TileSize, Tiling }

pub type Sky { tiling: Tiling, tiles: Grid<TileSky>, pub readonly grain: Grain }

pub fn Sky.estimate(image: Image, tile_size: TileSize) -> Sky {
  tiling = Tiling(image.counts.width, image.counts.height, tile_size)
  sky = Sky { tiling, tiles: tile_skies(image, tiling), grain: Grain.absent() }
  grain = Grain.measure(image.counts.width, image.counts.height, pixel => {
    // A sky that's taken from another tile may be off all over, which would look like grain.
    if not sky.tiles.at(tiling.place_of(pixel)).is_own() { return F64.nan() }
    background = sky.at(pixel, image.sensitivity(pixel))
    (image.corrected(pixel) - background.level) / background.noise
  })

  Sky { ..sky, grain }
}

// The sky at one pixel.
pub data Background {
  level: F64,
  // The standard deviation of an empty pixel's count.
  noise: F64,
  // The sensitivity that `noise` is true of.
  sensitivity: F64,
}

// `sensitivity` is the pixel's own, here and below.
pub inline fn Sky.at(self, pixel: Pixel, sensitivity: F64) -> Background {
  blend = @blend_at(pixel, sensitivity)
  Background {
    level: @blended(blend, tile => tile.fit.level_at(pixel)),
    noise: @blended(blend, tile => tile.fit.noise),
    sensitivity: sensitivity_of_dimness(@blended(blend, tile => tile.fit.lighting.dimness)),
  }
}

// The level that the noise is true of.
pub fn Sky.usual_level(self, pixel: Pixel, sensitivity: F64) -> F64 {
  @blended(@blend_at(pixel, sensitivity), tile => tile.fit.lit_level_near(pixel))
}

// The standard error of the level that `at` gives.
pub fn Sky.level_error(self, pixel: Pixel, sensitivity: F64) -> F64 {
  home = @tiles.at(@tiling.place_of(pixel))
  error = @blended(@blend_at(pixel, sensitivity), tile => tile.level_error_for(pixel, home))
  error * @grain.error_ratio()
}

// The four tiles around a pixel, and how far to go from the left ones to the right ones, and then
// from the top to the bottom.
data Blend { left: Int, right: Int, top: Int, bottom: Int, upper: F64, lower: F64, down: F64 }

inline fn Sky.blend_at(self, pixel: Pixel, sensitivity: F64) -> Blend {
  (left, right, across) = @tiling.columns.tiles_around(pixel.x)
  (top, bottom, down) = @tiling.rows.tiles_around(pixel.y)
  (upper, top_weight) = lean(
    @tiles.at(Pixel { x: left, y: top }).weight_for(pixel, sensitivity),
    @tiles.at(Pixel { x: right, y: top }).weight_for(pixel, sensitivity),
    across,
  )
  (lower, bottom_weight) = lean(
    @tiles.at(Pixel { x: left, y: bottom }).weight_for(pixel, sensitivity),
    @tiles.at(Pixel { x: right, y: bottom }).weight_for(pixel, sensitivity),
    across,
  )

  Blend { left, right, top, bottom, upper, lower, down: lean(top_weight, bottom_weight, down).0 }
}

// Moves a fraction toward the heavier of its two ends, and returns it with their joint weight.
fn lean(from_weight: F64, to_weight: F64, fraction: F64) -> (F64, F64) {
  if from_weight == to_weight { return (fraction, from_weight) }
  weight = from_weight * (1.0 - fraction) + to_weight * fraction
  (to_weight * fraction / weight, weight)
}

inline fn Sky.blended(self, blend: Blend, value_of: fn(TileSky) -> F64) -> F64 {
  top_left = value_of(@tiles.at(Pixel { x: blend.left, y: blend.top }))
  top_right = value_of(@tiles.at(Pixel { x: blend.right, y: blend.top }))
  bottom_left = value_of(@tiles.at(Pixel { x: blend.left, y: blend.bottom }))
  bottom_right = value_of(@tiles.at(Pixel { x: blend.right, y: blend.bottom }))
  mix(
    mix(top_left, top_right, blend.upper),
    mix(bottom_left, bottom_right, blend.lower),
    blend.down,
  )
}

// It starts from the nearer end, so that a huge value at the other can't round that one away.
fn mix(from: F64, to: F64, fraction: F64) -> F64 {
  if fraction < 0.5 { from + (to - from) * fraction } else { to + (from - to) * (1.0 - fraction) }
}
