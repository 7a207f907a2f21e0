// A sky that's quieter than the steps that its counts go in is flat, but for lone pixels that
// flicker a step up or down. The counts' digits don't show that step if they were rescaled, as when
// an 8-bit scan is stored in 16 bits.
import ./grid { Pixel }
import ./relief { Relief }
import ./stats { median }

// Fewer than this could be a few hot pixels.
const min_lone_pixels = 10

// Rescaled counts are rounded again, so their steps aren't all quite the same.
const least_step_ratio = 0.75

// Where one pair of neighbors in this many differs by less than a step, it was only retouched.
const pairs_per_retouch = 100

// The step that the sky flickers by, if it does.
pub fn flicker_of(relief: Relief) -> F64? {
  heights = lone_heights(relief, 0.0)
  if heights.size < min_lone_pixels { return none }
  step = median(heights)
  if is_finest_step(relief, step) { step } else { none }
}

// Whether the sky flickers, if its counts are known to go roughly in this step.
pub fn flickers_by(relief: Relief, step: F64) -> Bool {
  lone_heights(relief, step / 2.0).size >= min_lone_pixels
}

// Counts that differ by no more than `blur` are taken to be the same.
fn lone_heights(relief: Relief, blur: F64) -> List<F64> {
  var heights = List<F64>()
  for y in 1..relief.counts.height - 1 {
    for x in 1..relief.counts.width - 1 {
      if lone_height(relief, Pixel { x, y }, blur) is some(height) { heights.push(height) }
    }
  }

  heights
}

// How far a pixel is from its eight neighbors, if they all have one count and it has another.
fn lone_height(relief: Relief, pixel: Pixel, blur: F64) -> F64? {
  counts = relief.counts
  around = counts.at(Pixel { x: pixel.x - 1, y: pixel.y })
  height = (try relief.rise(around, counts.at(pixel))).abs()
  is_even = pixel.neighbors().all(neighbor => (counts.at(neighbor) - around).abs() <= blur)
  if is_even and height > blur { height } else { none }
}

// Whether neighbors hardly ever differ by less. If they do, the lone pixels are only blemishes.
fn is_finest_step(relief: Relief, step: F64) -> Bool {
  var differing = 0, finer = 0
  for y in 0..relief.counts.height {
    for x in 1..relief.counts.width {
      (left, right) = (Pixel { x: x - 1, y }, Pixel { x, y })
      rise = relief.rise(relief.counts.at(left), relief.counts.at(right)) else continue
      if rise == 0.0 { continue }
      is_finer = rise.abs() < least_step_ratio * step
      if is_finer { finer += 1 }

      // A bright column's edge counts just once, or it would outnumber a star's finer differences.
      (above_left, above_right) = (Pixel { ..left, y: y - 1 }, Pixel { ..right, y: y - 1 })
      if is_finer or not relief.repeats(rise, above_left, above_right) { differing += 1 }
    }
  }

  pairs_per_retouch * finer <= differing
}
