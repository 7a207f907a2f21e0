// Correcting the counts with --flat.
import random
import sim
import server/scenarios { CommandResult, read_file, run_command, write_file }
import ../grid { Grid, Pixel }
import ../main { one_star, with_tool }
import ../samples { Star, grid_text, parse_grid, starlight }
import ./helpers { Side, catalog_of, column_of, even_flat, header, refusal }

const vignetted: Str = embed "../../test/plates/vignetted.txt"
const vignetted_flat: Str = embed "../../test/plates/vignetted_flat.txt"
const half_lit: Str = embed "../../test/plates/half_lit.txt"
const shadowed: Str = embed "../../test/plates/shadowed.txt"
const shadowed_flat: Str = embed "../../test/plates/shadowed_flat.txt"
const dark_to_the_right: Str = embed "../../test/plates/dark_to_the_right.txt"

test "--flat gives equal stars the same magnitude, in the middle and the corners" with scenarios {
  with_tool(() => {
    write_file("flat", vignetted_flat)
    write_file("known", "x,y,magnitude\n22,17,12.0\n")
    run = run_command("- --flat flat --references known", input: vignetted)
    expect run.stderr.contains("from 1 reference star")
    expect run.exit_code == 0
      and run.stdout == catalog_of([
        "1,8.234,7.627,0.0241,0.0274,12.0062,0.0347,9096.185,207,399.4678,25,1.12,1.05,-81.4,0,",
        "2,35.438,8.214,0.0267,0.0253,12.0293,0.0351,8904.603,207,399.5786,25,1.13,1.04,42.6,0,",
        "3,21.649,17.372,0.0251,0.0268,12.0000,0.0345,9148.564,206,399.77,26,1.11,1.07,-85.7,1,",
        "4,34.813,27.701,0.0273,0.0262,11.9734,0.0343,9375.234,208,400.1225,26,1.12,1.08,-35.5,0,",
        "5,8.618,28.107,0.0253,0.0237,12.0105,0.0348,9060.218,207,400.0157,24,1.09,1.03,16.8,0,",
      ])
  })
}

test "a flat isn't rescaled, and multiplies the gain" with scenarios {
  with_tool(() => {
    write_file("flat", even_flat(44, 36, 0.5))
    expect run_command("- --flat flat --gain 3", input: half_lit) == CommandResult {
      stdout: catalog_of([
        "1,8.206,7.646,0.0279,0.0333,,,9124.76,258,399.2951,23,1.11,1.03,-76.7,0,",
        "2,35.447,8.211,0.0301,0.0275,,,8879.275,258,399.4809,21,1.07,1.02,42.6,0,",
        "3,21.627,17.352,0.0295,0.029,,,9206.766,259,399.7002,22,1.06,1.05,35.7,0,",
        "4,8.611,28.120,0.0302,0.0258,,,9073.866,258,399.9881,21,1.08,0.97,19.2,0,",
        "5,34.818,27.711,0.0285,0.0274,,,9514.018,259,400.1671,21,1.04,1.04,41.4,0,",
      ]),
    }
  })
}

test "a flat of ones corrects nothing" with scenarios {
  with_tool(() => {
    write_file("flat", even_flat(44, 36, 1.0))
    expect run_command("- --flat flat", input: vignetted) == CommandResult {
      stdout: catalog_of([
        "1,8.254,7.661,0.0336,0.0321,,,8450.928,1.38e+03,369.7457,21,1.06,1.02,67.0,0,",
        "2,35.403,8.226,0.0425,0.0307,,,8197.525,1.38e+03,370.0178,22,1.07,1.03,16.7,0,",
        "3,21.650,17.378,0.0458,0.0399,,,11359.38,1.38e+03,370.1984,29,1.22,1.11,57.2,0,",
        "4,8.638,28.095,0.0424,0.0304,,,8346.582,1.38e+03,370.4482,21,1.04,1.01,20.8,0,",
        "5,34.784,27.685,0.0376,0.0306,,,8605.817,1.38e+03,370.7102,21,1.04,1.03,25.9,0,",
      ]),
    }
  })
}

test "a flat of ones gives the same run as no flat" (width: Side, height: Side, seed: Int)
    with scenarios {
  (step, noise) = (sim.one_of([1.0, 16.0, 0.01, 1e-120, 1e96]), sim.one_of([0.0, 0.3, 5.0]))
  options = "--radius 2 --tile {sim.one_of([4, 64])} --saturation {900.0 * step}"
  var rng = random.new(seed)
  stars = List.filled_by(4, _ => Star {
    x: 28.0 * rng.float(),
    y: 28.0 * rng.float(),
    flux: 15000.0 * rng.float(),
  })

  counts = Grid.from_pixels(2 * width, 2 * height, pixel => {
    if rng.chance(0.01) { return F64.nan() }
    step * (starlight(stars, pixel) + noise * rng.normal()).round()
  })

  with_tool(() => {
    write_file("plate", grid_text(counts))
    write_file("flat", even_flat(counts.width, counts.height, 1.0))
    expect run_command("plate {options} --flat flat --map first")
      == run_command("plate {options} --map second")
    expect read_file("first") == read_file("second")
  })
}

test "an empty sky has no sources under dust, or in a dim column" with scenarios {
  with_tool(() => {
    write_file("flat", shadowed_flat)
    expect run_command("- --flat flat", input: shadowed) == CommandResult { stdout: header }
  })
}

test "stars beside the dark part of a tile have the errors of its lit part" with scenarios {
  with_tool(() => {
    flat = Grid.from_pixels(64, 40, pixel => if pixel.x < 40 { 1.0 } else { 0.02 })
    write_file("flat", grid_text(flat))
    expect run_command("- --flat flat", input: dark_to_the_right) == CommandResult {
      stdout: catalog_of([
        "1,12.466,11.296,0.0353,0.0352,,,9203.932,297,1002.074,22,1.07,1.03,-34.9,0,",
        "2,31.618,27.357,0.0334,0.0376,,,9121.764,297,1000.994,21,1.10,1.01,-78.1,0,",
      ]),
    }
  })
}

test "a flat neither hides a saturated star nor makes one" with scenarios {
  sensitivity = each(0.001, 0.5, 2.0)
  (saturation, flags) = each((610, "saturated"), (611, ""))
  with_tool(() => {
    write_file("flat", even_flat(9, 7, sensitivity))
    run = run_command("star --radius 2 --flat flat --saturation {saturation}")
    expect column_of("flags", run) == [flags]
  })
}

test "a star by a dead pixel is flagged as one by a masked pixel is, and sets no scale"
    with scenarios {
  var flat = parse_grid(vignetted_flat)
  for (x, y, sensitivity) in [(11, 8, 0.0), (35, 11, F64.nan()), (5, 28, -0.02)] {
    flat.set(Pixel { x, y }, sensitivity)
  }

  mask = Grid.from_pixels(44, 36, pixel => if pixel.x == 37 and pixel.y == 25 { 1.0 } else { 0.0 })
  with_tool(() => {
    write_file("flat", grid_text(flat))
    write_file("mask", grid_text(mask))
    write_file("known", "x,y,magnitude\n8,8,12.0\n35,8,12.0\n22,17,12.0\n9,28,12.0\n35,28,12.0\n")
    run = run_command("- --flat flat --mask mask --references known", input: vignetted)
    expect run.stderr.contains("4 flagged")
    expect run.exit_code == 0
      and run.stdout == catalog_of([
        "1,8.234,7.627,0.0241,0.0274,12.0063,0.0349,9095.252,209,399.4678,25,1.12,1.05,-81.4,0,masked",
        "2,35.438,8.214,0.0267,0.0253,12.0254,0.0352,8937.289,209,399.5786,25,1.13,1.04,42.6,0,masked",
        "3,21.649,17.372,0.0251,0.0268,12.0000,0.0345,9148.564,206,399.77,26,1.11,1.07,-85.7,1,",
        "4,34.813,27.701,0.0273,0.0262,11.9740,0.0344,9369.898,210,400.1225,26,1.12,1.08,-35.5,0,masked",
        "5,8.618,28.107,0.0253,0.0237,12.0100,0.035,9064.521,209,400.0157,24,1.09,1.03,16.8,0,masked",
      ])
  })
}

test "a pixel that's all but dead gives its star a huge error, and not an infinite one"
    with scenarios {
  var counts = parse_grid(one_star), flat = Grid.from_pixels(9, 7, _ => 1.0)
  counts.set(Pixel { x: 3, y: 2 }, 0.0)
  flat.set(Pixel { x: 3, y: 2 }, 1e-200)
  with_tool(() => {
    write_file("flat", grid_text(flat))
    write_file("known", "x,y,magnitude\n4,3,12\n")
    run = run_command("- --radius 2 --flat flat --references known", input: grid_text(counts))
    expect column_of("magnitude_error", run)[0].to_float() is some(error) and 100.0 < error < 1e100
  })
}

test "a flat can't take a masked count too far, and may leave no pixel at all" with scenarios {
  with_tool(() => {
    write_file("flat", "1 1e-200")
    write_file("mask", "0 1")
    expect run_command("pair --flat flat --mask mask") == CommandResult { stdout: header }
    write_file("flat", "0 nan")
    expect run_command("pair --flat flat") == refusal(2, "pair: every pixel is masked or saturated")
  })
}

test "a bad flat is refused, and nothing is written" with scenarios {
  (flat, reason) = each(
    ("1 1\n1 1\n1 1\n", "the flat has to be 3 x 2 pixels, as the image is"),
    ("1 1 1\n1 dust 1\n", "line 2, column 2: expected a number or nan"),
    ("1 1 1\n1e101 1 1\n", "line 2, column 1: the number is beyond 1e100"),
    ("# dusk\n1 1 1\n\n1 1 1e-99\n", "line 4, column 3: it takes the pixel's count beyond 1e100"),
    ("", "there are no numbers in it"),
  )

  with_tool(() => {
    write_file("plate", "100 102 99\n101 98 100\n")
    expect run_command("plate --flat flat --map map") == refusal(2, "flat: no such file or folder")
    write_file("flat", flat)
    expect run_command("plate --flat flat --map map") == refusal(2, "flat: {reason}")
    expect read_file("map") is none
  })
}
