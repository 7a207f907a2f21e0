// Subtracting a dark frame or fog blurs the steps that a quiet sky's counts go in, so that neither
// their digits nor equal neighbors show them. But many pixels still rise above those around them by
// about a step, and hardly any by half of one, which no smooth noise does.
import ./grid { Grid, Pixel }
import ./stats { median }

// About this many pixels are looked at, at most.
const max_rises = 100_000

// One pixel in this many has to rise by a step. Dead pixels only fall.
const pixels_per_rise = 200

// Equal hot pixels look like a step too. So unless it's a whole count, which is the likeliest, one
// pixel in this many has to rise or fall by it.
const pixels_per_odd_step = 30

// So many more than twice as many have to rise by a step as by half of one, to rule out chance.
const chance_margin = 20

// The step that a quiet sky's counts roughly go in, if they show one.
pub fn blurred_step_of(counts: Grid<F64>, saturation: F64) -> F64? {
  rises = rises_of(counts, saturation).sorted()

  // A step that's common enough is near one of these guesses. The largest is tried first.
  stride = max(rises.size / (2 * pixels_per_rise), 1)
  for rank in 0..rises.size / stride {
    guess = rises[rises.size - 1 - rank * stride]
    if guess <= 0.0 { break }
    near = between(rises, 0.8 * guess, 1.2 * guess)
    step = if 0.9 <= near[near.size / 2] <= 1.1 { 1.0 } else { near[near.size / 2] }
    if is_step(rises, step) { return step }
  }

  none
}

// How far pixels from all over the image are above the median of the nine around them. Neither
// may be saturated, and none of the nine masked.
fn rises_of(counts: Grid<F64>, saturation: F64) -> List<F64> {
  stride = counts.count(count => count < saturation) / max_rises + 1
  var rises = List<F64>(), wait = 0
  for y in 1..counts.height - 1 {
    for x in 1..counts.width - 1 {
      pixel = Pixel { x, y }
      if not (counts.at(pixel) < saturation) { continue }
      wait -= 1
      if wait > 0 { continue }
      wait = stride
      around = pixel.neighbors().map(neighbor => counts.at(neighbor)) + [counts.at(pixel)]
      if around.any(count => count.is_nan()) { continue }
      level = median(around)
      if level < saturation { rises.push(counts.at(pixel) - level) }
    }
  }

  rises
}

fn is_step(rises: [F64], step: F64) -> Bool {
  level = between(rises, -0.3 * step, 0.3 * step).size
  halfway = between(rises, 0.3 * step, 0.7 * step).size
  raised = between(rises, 0.8 * step, 1.2 * step).size
  lowered = between(rises, -1.2 * step, -0.8 * step).size
  is_quiet = 3 * level >= rises.size
  is_common = pixels_per_rise * raised >= rises.size
    and (step == 1.0 or pixels_per_odd_step * (raised + lowered) >= rises.size)
  is_quiet and is_common and raised >= 2 * halfway + chance_margin
}

// `rises` are sorted.
fn between(rises: [F64], low: F64, high: F64) -> [F64] {
  rises[rises.partition_point(rise => rise < low)..rises.partition_point(rise => rise <= high)]
}
