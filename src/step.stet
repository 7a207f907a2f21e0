// Finds the step that an image's counts were rounded to. It can show in three ways: in their last
// decimal place, in a quiet sky's flicker, or blurred by a dark frame that was subtracted since.
import ./blurred_step { blurred_step_of }
import ./flicker { flicker_of, flickers_by }
import ./grid { Grid }
import ./relief { Relief }

// An exact step shows as a blurred one too, so a blurred one has to be this many times larger.
const least_blurred_ratio = 1.5

// Both are in recorded counts.
pub data Step {
  size: F64,
  // How far the sky flickers, if it does. That's `size`, unless it's below the last decimal place.
  flicker: F64?,
}

pub fn Step.of(counts: Grid<F64>, saturation: F64) -> Step {
  relief = Relief { counts, saturation }
  exact = exact_step_of(relief)
  if blurred_step_of(relief) is some(size) and size > least_blurred_ratio * exact.size {
    Step { size, flicker: if flickers_by(relief, size) { size } else { none } }
  } else {
    exact
  }
}

fn exact_step_of(relief: Relief) -> Step {
  last_place = last_place_of(relief.counts)
  match flicker_of(relief) {
    some(flicker) => Step { size: max(last_place, flicker), flicker }
    none => Step { size: last_place, flicker: none }
  }
}

// Digits beyond a count's twelfth are ignored, since a decimal fraction is never exact as a float.
fn last_place_of(counts: Grid<F64>) -> F64 {
  var step = 1.0
  while step > 1e-100 and not counts.all(count => count.is_nan() or is_multiple(count, step)) {
    step /= 10.0
  }

  step
}

fn is_multiple(count: F64, step: F64) -> Bool {
  steps = count / step
  (steps - steps.round()).abs() <= 1e-12 * steps.abs()
}
