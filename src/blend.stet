// Blends the four tiles around a pixel, by how near each is and how much it counts there.
import ./grid { Grid, Pixel }
import ./tile_sky { TileSky }
import ./tiling { Tiling }

// The four tiles, and how far to go from the left ones to the right ones, and then from the top to
// the bottom.
pub type Blend {
  top_left: read TileSky,
  top_right: read TileSky,
  bottom_left: read TileSky,
  bottom_right: read TileSky,
  upper: F64,
  lower: F64,
  down: F64,
}

pub inline fn Blend.around(
  pixel: Pixel,
  sensitivity: F64,
  tiling: Tiling,
  tiles: Grid<TileSky>,
) -> Blend {
  (left, right, across) = tiling.columns.tiles_around(pixel.x)
  (top, bottom, below) = tiling.rows.tiles_around(pixel.y)
  top_left = tiles.cell(Pixel { x: left, y: top })
  top_right = tiles.cell(Pixel { x: right, y: top })
  bottom_left = tiles.cell(Pixel { x: left, y: bottom })
  bottom_right = tiles.cell(Pixel { x: right, y: bottom })

  (upper, top_weight) =
    lean(top_left.weight_for(pixel, sensitivity), top_right.weight_for(pixel, sensitivity), across)
  (lower, bottom_weight) = lean(
    bottom_left.weight_for(pixel, sensitivity),
    bottom_right.weight_for(pixel, sensitivity),
    across,
  )
  (down, _) = lean(top_weight, bottom_weight, below)
  Blend { top_left, top_right, bottom_left, bottom_right, upper, lower, down }
}

pub inline fn Blend.of(self, value_of: fn(TileSky) -> F64) -> F64 {
  mix(
    mix(value_of(@top_left), value_of(@top_right), @upper),
    mix(value_of(@bottom_left), value_of(@bottom_right), @lower),
    @down,
  )
}

// Moves a fraction toward the heavier of its two ends, and returns it with their joint weight.
fn lean(from_weight: F64, to_weight: F64, fraction: F64) -> (F64, F64) {
  if from_weight == to_weight { return (fraction, from_weight) }
  weight = from_weight * (1.0 - fraction) + to_weight * fraction
  (to_weight * fraction / weight, weight)
}

// It starts from the nearer end, so that a huge value at the other can't round that one away.
fn mix(from: F64, to: F64, fraction: F64) -> F64 {
  if fraction < 0.5 { from + (to - from) * fraction } else { to + (from - to) * (1.0 - fraction) }
}
