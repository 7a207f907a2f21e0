// Subtracting a dark frame or fog blurs the steps that a quiet sky's counts go in, so that neither
// their digits nor equal neighbors show them. But many pixels still rise above those around them by
// about a step, and hardly any by half of one, which no smooth noise does.
import random
import ./grid { Grid, Pixel }
import ./stats { median }

// About this many pixels are looked at, at most.
const max_rises = 100_000

// One pixel in this many has to rise by a step. Dead pixels only fall.
const pixels_per_rise = 200

// Equal hot pixels look like a step too. So unless it's a whole count, which is the likeliest, one
// pixel in this many has to rise or fall by it.
const pixels_per_odd_step = 30

// So many more than twice as many have to rise by a step as by half of one, to rule out chance.
const chance_margin = 20

// A pixel is in a line if so many of the next few in some direction stand out too. Where another
// line crosses, they may not.
const line_pixels = 6
const line_reach = 8

// How far a pixel is above the median of the nine around it.
data Rise { pixel: Pixel, height: F64 }

// The step that a quiet sky's counts roughly go in, if they show one.
pub fn blurred_step_of(counts: Grid<F64>, saturation: F64) -> F64? {
  var rises = rises_of(counts, saturation)
  rises.sort_by(rise => rise.height)

  // A step that's common enough is near one of these guesses. The largest is tried first.
  stride = max(rises.size / (2 * pixels_per_rise), 1)
  for rank in 0..rises.size / stride {
    guess = rises[rises.size - 1 - rank * stride].height
    if guess <= 0.0 { break }
    near = between(rises, 0.8 * guess, 1.2 * guess)
    usual = near[near.size / 2].height
    step = if 0.9 <= usual <= 1.1 { 1.0 } else { usual }
    if is_step(counts, rises, step) { return step }
  }

  none
}

// They're from all over the image. None is to or from a saturated count, or beside a masked pixel.
fn rises_of(counts: Grid<F64>, saturation: F64) -> List<Rise> {
  stride = counts.count(count => count < saturation) / max_rises + 1
  var rises = List<Rise>(), rng = random.new(0), wait = 0
  for y in 1..counts.height - 1 {
    for x in 1..counts.width - 1 {
      pixel = Pixel { x, y }
      if not (counts.at(pixel) < saturation) { continue }
      wait -= 1
      if wait > 0 { continue }

      // Equal waits could land on the same few columns in every row.
      wait = 1 + rng.below(2 * stride - 1)
      around = pixel.neighbors().map(neighbor => counts.at(neighbor)) + [counts.at(pixel)]
      if around.any(count => count.is_nan()) { continue }
      level = median(around)
      if level < saturation { rises.push(Rise { pixel, height: counts.at(pixel) - level }) }
    }
  }

  rises
}

fn is_step(counts: Grid<F64>, rises: [Rise], step: F64) -> Bool {
  level = between(rises, -0.3 * step, 0.3 * step)
  halfway = between(rises, 0.3 * step, 0.7 * step)
  raised = between(rises, 0.8 * step, 1.2 * step)
  lowered = between(rises, -1.2 * step, -0.8 * step)
  is_quiet = 3 * level.size >= rises.size
  is_quiet
    and raised.size >= 2 * halfway.size + chance_margin
    and has_scattered(counts, raised, rises.size.ceil_div(pixels_per_rise))
    and (step == 1.0
      or has_scattered(counts, raised + lowered, rises.size.ceil_div(pixels_per_odd_step)))
}

// Whether enough of the rises are in no line. A bad column's pixels all rise alike, as by a step.
fn has_scattered(counts: Grid<F64>, rises: [Rise], enough: Int) -> Bool {
  var scattered = 0
  for rise in rises {
    if not is_in_line(counts, rise) { scattered += 1 }
    if scattered >= enough { return true }
  }

  false
}

fn is_in_line(counts: Grid<F64>, rise: Rise) -> Bool {
  Pixel { x, y } = rise.pixel
  rise.pixel.neighbors().any(neighbor => {
    (dx, dy) = (neighbor.x - x, neighbor.y - y)
    var alike = 0
    for distance in 1..=line_reach {
      pixel = Pixel { x: x + distance * dx, y: y + distance * dy }
      if stands_out(counts, pixel, dx, dy, rise.height) { alike += 1 }
    }

    alike >= line_pixels
  })
}

// Whether a pixel rises, or falls, by over half of `height` from either side of a line that runs
// through it along (dx, dy).
fn stands_out(counts: Grid<F64>, pixel: Pixel, dx: Int, dy: Int, height: F64) -> Bool {
  sides = [Pixel { x: pixel.x - dy, y: pixel.y + dx }, Pixel { x: pixel.x + dy, y: pixel.y - dx }]
  counts.has(pixel)
    and sides.any(side => counts.has(side) and (counts.at(pixel) - counts.at(side)) / height > 0.5)
}

// `rises` are sorted by height.
fn between(rises: [Rise], low: F64, high: F64) -> [Rise] {
  start = rises.partition_point(rise => rise.height < low)
  rises[start..rises.partition_point(rise => rise.height <= high)]
}
