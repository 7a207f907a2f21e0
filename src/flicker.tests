import random
import ./grid { Grid }
import ./samples { Star, starlight }

// A flat sky with a row of lone pixels, above whatever `light` adds.
fn flicker_with(lone_pixels: Int, height: F64, light: fn(Pixel) -> F64) -> F64? {
  counts = Grid.from_pixels(40, 30, pixel => {
    is_lone = pixel.y == 1 and pixel.x % 2 == 1 and pixel.x < 2 * lone_pixels
    100.0 + light(pixel) + if is_lone { height } else { 0.0 }
  })

  flicker_of(Relief { counts, saturation: 10000.0 })
}

test "ten lone pixels show the step, whether they're above the sky or below it" {
  height = each(16.0, -16.0)
  expect flicker_with(10, height, _ => 0.0) == 16.0
  expect flicker_with(9, height, _ => 0.0) is none
}

test "masked pixels don't flicker" { expect flicker_with(15, F64.nan(), _ => 0.0) is none }

test "nor do saturated ones, or those amid them" {
  expect flicker_with(15, 9899.0, _ => 0.0) == 9899.0
  expect flicker_with(15, 9900.0, _ => 0.0) is none
  expect flicker_with(15, -16.0, _ => 9900.0) is none
}

test "hot pixels aren't taken for the step if a star shows finer ones" {
  star = Star { x: 20.0, y: 18.0, flux: 3000.0 }
  expect flicker_with(15, 5000.0, pixel => starlight([star], pixel).round()) is none
}

test "bright rows and columns don't change whether the sky flickers" {
  var rng = random.new(each(0..30))
  lines = List.filled_by(1 + rng.below(12), _ => 40 + rng.below(260))
  (height, blemish) = (F64(16 * (1 + rng.below(500))), if rng.chance(0.5) { -16.0 } else { 16.0 })

  // Only the star shows whether the lone pixels are a step.
  step = each(1.0, 16.0)
  star = Star { x: 20.0, y: 18.0, flux: 300.0, sigma: 1.0 }
  counts = Grid.from_pixels(300, 300, pixel => {
    if lines.has(pixel.x) or lines.has(pixel.y) { return 100.0 + height }
    if pixel.y == 1 and pixel.x % 2 == 1 and pixel.x < 30 { return 100.0 + blemish }
    100.0 + step * (starlight([star], pixel) / step).round()
  })

  expect flicker_of(Relief { counts, saturation: 10000.0 })
    == if step == 1.0 { none } else { some(16.0) }
}
