// Subtracting a dark frame or fog blurs the steps that a quiet sky's counts go in, so that neither
// their digits nor equal neighbors show them. But many pixels still rise above those around them by
// about a step, and hardly any by half of one, which no smooth noise does.
import random
import ./grid { Pixel }
import ./relief { Relief }
import ./stats { median }

// About this many pixels are looked at, at most.
const max_rises = 100_000

// In a quiet sky, one pixel in this many is about level.
const pixels_per_level_one = 3

// One pixel in this many has to rise by a step. Dead pixels only fall.
const pixels_per_rise = 200

// Equal hot pixels look like a step too. So unless it's a whole count, which is the likeliest, one
// pixel in this many has to rise or fall by it.
const pixels_per_odd_step = 30

// Those that rise by a step have to outnumber those that rise by half of one this many times, and
// then by a margin that rules out chance.
const raised_per_halfway = 2
const chance_margin = 20

// A step that's within these bounds is taken to be a whole count.
const whole_count = 1.0
const least_whole_count = 0.9
const most_whole_count = 1.1

// A pixel is in a line if so many of the next few in some direction stand out too. Where another
// line crosses, they may not.
const line_pixels = 6
const line_reach = 8

// How far a pixel is above the median of the nine around it.
data Rise { pixel: Pixel, height: F64 }

// The heights, in steps, that count as about level, half a step up, and a step up or down.
table Band | low: F64 | high: F64 {
  level    | -0.3     | 0.3
  halfway  | 0.3      | 0.7
  raised   | 0.8      | 1.2
  lowered  | -1.2     | -0.8
}

// The step that a quiet sky's counts roughly go in, if they show one.
pub fn blurred_step_of(relief: Relief) -> F64? {
  var rises = rises_of(relief)
  rises.sort_by(rise => rise.height)

  // A step that's common enough is near one of these guesses. The largest is tried first.
  stride = max(rises.size / (2 * pixels_per_rise), 1)
  for rank in 0..rises.size / stride {
    guess = rises[rises.size - 1 - rank * stride].height
    if guess <= 0.0 { break }
    near = in_band(rises, :raised, guess)
    usual = near[near.size / 2].height
    step = if least_whole_count <= usual <= most_whole_count { whole_count } else { usual }
    if is_step(relief, rises, step) { return step }
  }

  none
}

// They're from all over the image. None is to or from a saturated count, or beside a masked pixel.
fn rises_of(relief: Relief) -> List<Rise> {
  counts = relief.counts
  stride = counts.count(count => relief.can_show_step(count)) / max_rises + 1
  var rises = List<Rise>(), rng = random.new(0), wait = 0
  for y in 1..counts.height - 1 {
    for x in 1..counts.width - 1 {
      pixel = Pixel { x, y }
      if not relief.can_show_step(counts.at(pixel)) { continue }
      wait -= 1
      if wait > 0 { continue }

      // Equal waits could land on the same few columns in every row.
      wait = 1 + rng.below(2 * stride - 1)
      around = pixel.neighbors().map(neighbor => counts.at(neighbor)) + [counts.at(pixel)]
      if around.any(count => count.is_nan()) { continue }
      height = relief.rise(median(around), counts.at(pixel)) else continue
      rises.push(Rise { pixel, height })
    }
  }

  rises
}

fn is_step(relief: Relief, rises: [Rise], step: F64) -> Bool {
  (level, halfway) = (in_band(rises, :level, step), in_band(rises, :halfway, step))
  (raised, lowered) = (in_band(rises, :raised, step), in_band(rises, :lowered, step))
  pixels_per_level_one * level.size >= rises.size
    and raised.size >= raised_per_halfway * halfway.size + chance_margin
    and has_scattered(relief, raised, rises.size.ceil_div(pixels_per_rise))
    and (step == whole_count
      or has_scattered(relief, raised + lowered, rises.size.ceil_div(pixels_per_odd_step)))
}

// Whether enough of the rises are in no line. A bad column's pixels all rise alike, as by a step.
fn has_scattered(relief: Relief, rises: [Rise], enough: Int) -> Bool {
  var scattered = 0
  for rise in rises {
    if not is_in_line(relief, rise) { scattered += 1 }
    if scattered >= enough { return true }
  }

  false
}

fn is_in_line(relief: Relief, rise: Rise) -> Bool {
  Pixel { x, y } = rise.pixel
  rise.pixel.neighbors().any(neighbor => {
    (dx, dy) = (neighbor.x - x, neighbor.y - y)
    var alike = 0
    for distance in 1..=line_reach {
      pixel = Pixel { x: x + distance * dx, y: y + distance * dy }
      sides = [
        Pixel { x: pixel.x - dy, y: pixel.y + dx },
        Pixel { x: pixel.x + dy, y: pixel.y - dx },
      ]
      if sides.any(side => relief.repeats(rise.height, side, pixel)) { alike += 1 }
    }

    alike >= line_pixels
  })
}

// `rises` are sorted by height.
fn in_band(rises: [Rise], band: Band, step: F64) -> [Rise] {
  start = rises.partition_point(rise => rise.height < band.low * step)
  rises[start..rises.partition_point(rise => rise.height <= band.high * step)]
}
