// The three warnings: of a flat border, of a sky that was cut off at 0, and of flat-topped stars.
import random
import server/scenarios { CommandResult, run_command, write_file }
import ../grid { Grid, Pixel }
import ../main { one_star, with_tool }
import ../samples { Star, grid_text, parse_grid, starlight }
import ./helpers { catalog_of, column_of, header, padding_by_definition }

const thin_frame: Str = embed "../../test/plates/thin_frame.txt"
const cut_off: Str = embed "../../test/plates/cut_off.txt"

fn flat_border_warning(count: Str) -> Text {
  "starcat: the border is flat at {count}; if that's padding, pass --padding {count}\n"
}

test "a frame that isn't masked gets a warning, and the same catalog" with scenarios {
  with_tool(() => {
    expect run_command("-", input: thin_frame) == CommandResult {
      stdout: catalog_of([
        "1,19.307,14.202,0.0523,0.0506,,,4744.614,184,400.613,23,1.17,1.14,56.1,0,",
        "2,33.604,19.488,0.0314,0.0325,,,8839.324,195,400.731,32,1.26,1.25,-40.9,0,",
        "3,25.232,29.569,0.0625,0.0667,,,3679.874,181,400.9776,20,1.24,1.01,-47.1,0,",
      ]),
      stderr: flat_border_warning("0"),
    }
  })
}

test "no frame loses a star without a warning, and its advice brings them all back" with scenarios {
  set_time_limit(120s)
  count = each("0", "-32768", "65535", "0.1", "1e100", "1.2345678901234567e-30")
  (left, top, right, bottom) =
    each((20, 20, 20, 20), (20, 0, 0, 0), (0, 20, 0, 0), (0, 0, 20, 0), (0, 0, 0, 1))

  blank = count.to_float() else panic("not a number")
  var rng = random.new(3)
  stars = [27.0, 40.0, 53.0].map(place => Star { x: place, y: place, flux: 6000.0 })
  counts = Grid.from_pixels(80, 80, pixel => {
    if not (left <= pixel.x < 80 - right and top <= pixel.y < 80 - bottom) { return blank }
    (400.0 + starlight(stars, pixel) + 20.0 * rng.normal()).round()
  })

  with_tool(() => {
    write_file("plate", grid_text(counts))
    warnings = run_command("plate").stderr
    expect warnings.contains("--padding ")
    advised =
      run_command("plate --padding {warnings.cut_text("--padding ").1?.cut('\n').0 else ""}")
    expect advised.stderr == "" and column_of("flags", advised) == ["", "", ""]
  })
}

// A plain model of the warning. It tries every stretch of the border, from the longest down.
fn flat_border_by_definition(counts: Grid<F64>) -> F64? {
  (width, height) = (counts.width, counts.height)
  var middle = List<F64>()
  for y in 0..height {
    for x in 0..width {
      if 3 * (x + 1) > width and 3 * x < 2 * width and 3 * (y + 1) > height and 3 * y < 2 * height {
        middle.push(counts.at(Pixel { x, y }))
      }
    }
  }

  rows = [0, height - 1].map(y => List.filled_by(width, x => counts.at(Pixel { x, y })))
  columns = [0, width - 1].map(x => List.filled_by(height, y => counts.at(Pixel { x, y })))
  lines = rows + columns
  for length in reverse 20..=max(width, height) {
    for line in lines {
      for start in 0..=line.size - length {
        count = line[start]
        is_flat = line[start..start + length].all(other => other == count)
        if is_flat and 10 * middle.count(other => other == count) <= middle.size { return count }
      }
    }
  }

  none
}

// A noisy sky, with flat stretches of about 20 pixels on its border. About a tenth of the rest is
// -5, and hardly any of it has the stretches' other counts.
fn plate_with_flat_stretches(edit rng: random.Rng) -> Grid<F64> {
  sides: List<Size> = [1, 2, 19, 20, 21, 25, 30, 44]
  (width, height) = (sides[rng.below(sides.size)], sides[rng.below(sides.size)])
  var counts = Grid.from_pixels(width, height, _ => {
    if rng.chance(0.1) { -5.0 } else { F64(100 + rng.below(50)) }
  })

  for _ in 0..rng.below(6) {
    count = [-5.0, 0.0, 7.5, 120.0, F64.nan()][rng.below(5)]
    (is_row, is_far, start) = (rng.chance(0.5), rng.chance(0.5), rng.below(12) - 3)
    for along in start..start + 19 + rng.below(5) {
      pixel = if is_row {
        Pixel { x: along, y: if is_far { height - 1 } else { 0 } }
      } else {
        Pixel { x: if is_far { width - 1 } else { 0 }, y: along }
      }

      if counts.has(pixel) { counts.set(pixel, count) }
    }
  }

  counts
}

test "the warning names the longest flat stretch that's left after masking" with scenarios {
  set_time_limit(120s)
  var rng = random.new(each(0..300))
  counts = plate_with_flat_stretches(edit rng)
  mask =
    Grid.from_pixels(counts.width, counts.height, _ => if rng.chance(0.01) { 1.0 } else { 0.0 })
  (option, padding) = if rng.chance(0.3) {
    ("--padding 0", padding_by_definition(counts, 0.0))
  } else {
    ("", Set<Pixel>())
  }

  left = Grid.from_pixels(counts.width, counts.height, pixel => {
    if mask.at(pixel) != 0.0 or padding.has(pixel) { F64.nan() } else { counts.at(pixel) }
  })

  with_tool(() => {
    write_file("mask", grid_text(mask))
    messages = run_command("- --mask mask {option}", input: grid_text(counts)).stderr.lines()
    expect messages.filter(line => line.contains("border")).map(line => "{line}\n").join("")
      == (flat_border_by_definition(left).map(count => flat_border_warning("{count}")) else "")
  })
}

const cut_off_warning = "starcat: over a quarter of the pixels are 0; "
  + "if the sky was cut off there, sources may be false\n"

test "a sky that was cut off at 0 gets a warning, and the same catalog" with scenarios {
  with_tool(() => {
    expect run_command("-", input: cut_off) == CommandResult {
      stdout: catalog_of([
        "1,11.354,12.271,0.0385,0.0402,,,2978.91,83.7,6.900406,29,1.26,1.20,-56.0,0,",
      ]),
      stderr: cut_off_warning,
    }
  })
}

test "a subtracted sky gets a warning if it was cut off, and has no sources if not" with scenarios {
  set_time_limit(120s)
  (mean, noise, step) = (each(-1.0, 0.0, 0.2, 0.5), each(3.0, 10.0, 1000.0), each(1.0, 0.125))
  var rng = random.new(2)
  whole = Grid.from_pixels(48, 48, _ => step * (noise * (mean + rng.normal()) / step).round())
  cut = Grid.from_pixels(48, 48, pixel => max(whole.at(pixel), 0.0))
  with_tool(() => {
    expect run_command("-", input: grid_text(whole)) == CommandResult { stdout: header }
    expect run_command("-", input: grid_text(cut)).stderr.contains(cut_off_warning)
  })
}

test "that warning goes by the counts that are left after masking" with scenarios {
  set_time_limit(120s)
  var rng = random.new(each(0..300))
  (width, height) = (1 + rng.below(6), 1 + rng.below(4))
  choices = [0.0, 0.0, -0.0, -0.001, F64.nan(), 0.001, 1.0, 1.0, 2.0, 3.0, 4.0, 65535.0]
  counts = Grid.from_pixels(width, height, _ => choices[rng.below(choices.size)])
  mask = Grid.from_pixels(width, height, _ => if rng.chance(0.2) { 1.0 } else { 0.0 })
  padding_count = [0.0, -0.001, 9.0][rng.below(3)]
  padding = padding_by_definition(counts, padding_count)
  left = List
    .filled_by(width * height, at => Pixel { x: at % width, y: at / width })
    .filter(pixel => mask.at(pixel) == 0.0 and not padding.has(pixel))
    .map(pixel => counts.at(pixel))
    .filter(count => not count.is_nan())

  // An image that has no usable pixel is refused instead.
  is_expected = left.any(count => count < 65535.0)
    and left.all(count => count >= 0.0)
    and F64(left.count(count => count == 0.0)) / F64(left.size) > 0.25
  with_tool(() => {
    write_file("mask", grid_text(mask))
    run = run_command("- --mask mask --padding {padding_count}", input: grid_text(counts))
    expect run.stderr.contains(cut_off_warning) == is_expected
  })
}

test "that warning is left out if the flat border's names 0, and only then" with scenarios {
  // Each plate has three rows of zeros in nine, and none of them is in its middle third.
  (zeros, sky) = ("0 ".repeat(20) + "\n", "4 5 ".repeat(10) + "\n")
  plate = zeros.repeat(2) + sky.repeat(4) + zeros + sky
  with_tool(() => {
    expect run_command("-", input: plate + sky).stderr == flat_border_warning("0")
    expect run_command("-", input: sky + plate).stderr == cut_off_warning
    expect run_command("-", input: "3 ".repeat(20) + "\n" + plate).stderr
      == flat_border_warning("3") + cut_off_warning
  })
}

test "a flat top below the saturation level gets a warning" with scenarios {
  with_tool(() => {
    write_file("clipped", one_star.replace("610", "410"))
    expect run_command("clipped").stderr
      == "starcat: stars are flat at 410; if they're saturated, pass --saturation 410\n"
    expect run_command("clipped --saturation 410").stderr == ""
    write_file("twin", one_star.replace("610 410", "610 610"))
    expect run_command("twin").stderr == ""
  })
}

test "the warnings go by the recorded counts, so a flat hides none" with scenarios {
  plate: Text = each("{thin_frame}", "{cut_off}", one_star.replace("610", "410"))
  counts = parse_grid(plate)
  var rng = random.new(1)
  flat = Grid.from_pixels(counts.width, counts.height, _ => 0.8 + 0.01 * rng.float())
  with_tool(() => {
    write_file("flat", grid_text(flat))
    warnings = run_command("-", input: plate).stderr
    expect warnings != "" and run_command("- --flat flat", input: plate).stderr == warnings
  })
}
