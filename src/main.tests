// These tests run the real main on a simulated machine.
import random
import sim
import server/scenarios { CommandResult, read_file, run_command, write_file }
import ./samples { Star, grid_text, parse_grid, starlight }
import ./runs/helpers { Side, catalog_of, column_of, even_flat, header, refusal }
import ./grid { Pixel }

// A star that's twice as wide as it's high, at (4, 3).
pub const one_star = """
  10 10 10  10  10  10 10 10 10
  10 10 10  10  10  10 10 10 10
  10 10 10  10 110  10 10 10 10
  10 10 10 410 610 410 10 10 10
  10 10 10  10 110  10 10 10 10
  10 10 10  10  10  10 10 10 10
  10 10 10  10  10  10 10 10 10
  """

pub fn with_tool(scene: fn()) {
  files = [("star", one_star), ("ragged", "1 2\n3\n"), ("pair", "1 2\n")]
  scenarios.run(main, autostart: false, files: files.map(x => (x.0, x.1.bytes)), scene)
}

test "an image that can't be read is refused" with scenarios {
  with_tool(() => {
    expect run_command("absent") == refusal(2, "absent: no such file or folder")
    expect run_command("ragged")
      == refusal(2, "ragged: line 2: the row's length is 1, but the first row's is 2")
    expect run_command("-", input: "1 2\n3 x")
      == refusal(2, "-: line 2, column 2: expected a number or nan")
    expect run_command("-", input: "1e100 1.1e100")
      == refusal(2, "-: line 1, column 2: the number is beyond 1e100")
    expect run_command("-", input: "") == refusal(2, "-: there are no numbers in it")
    expect run_command("-", input: "nan 65535")
      == refusal(2, "-: every pixel is masked or saturated")
  })
}

test "a mask has to be the size of the image" with scenarios {
  with_tool(() => {
    expect run_command("- --mask pair", input: "1 2 3")
      == refusal(2, "pair: the mask has to be 3 x 1 pixels, as the image is")
  })
}

test "prints a row for each source" with scenarios {
  with_tool(() => {
    expect run_command("star --radius 2") == CommandResult {
      stdout: "{header}1,4.000,3.000,0.0177,0.0993,,,1600,40,10,5,0.71,0.35,0.0,0,\n",
    }

    expect run_command("pair") == CommandResult { stdout: header }
  })
}

test "the saturation level and the mask reach the flags" with scenarios {
  mask = "0 0 0 0 0 0 0 0 0\n".repeat(6) + "0 0 0 0 1 0 0 0 0\n"
  with_tool(() => {
    write_file("mask", mask)
    expect run_command("star --saturation 610 --mask mask").stdout
      .ends_with(",edge masked saturated\n")
  })
}

test "bad references and bad options are refused" with scenarios {
  with_tool(() => {
    write_file("unknown", "x,y,magnitude\n4,3,99\n")
    expect run_command("star --references unknown")
      == refusal(2, "unknown: magnitude: has to be from -50 to 50, on line 2")
    expect run_command("star --references absent") == refusal(2, "absent: no such file or folder")
    for option in [
      "--tile 3", "--threshold 0", "--min-area 0", "--min-dip 2", "--radius -1", "--gain 0",
      "--saturation nan", "--padding nan", "--padding inf", "--padding 1e999", "--padding none",
    ] {
      expect run_command("star {option}").exit_code == 2
    }
  })
}

test "the map gives each detected pixel its source" with scenarios {
  sky = "0 0 0 0 0 0 0\n"
  with_tool(() => {
    expect run_command("- --map map", input: "{sky}{sky}0 400 300 90 500 900 0\n{sky}").exit_code
      == 0
    expect read_file("map") == "{sky}{sky}0 2 2 1 1 1 0\n{sky}"
  })
}

test "the map never replaces an input, and says if it can't be saved" with scenarios {
  with_tool(() => {
    write_file(
      "mask",
      one_star.replace("110", "0").replace("410", "0").replace("610", "0").replace("10", "0"),
    )
    write_file("known", "x,y,magnitude\n4,3,12\n")
    write_file("flat", even_flat(9, 7, 1.0))
    for input in ["star", "./mask", "known", "flat"] {
      before = read_file(input.trim_prefix("./"))
      expect run_command("star --radius 2 --mask mask --flat flat --references known --map {input}")
        == refusal(2, "{input}: the map would replace an input")
      expect read_file(input.trim_prefix("./")) == before
    }

    expect run_command("star --map absent/map") == refusal(3, "absent/map: no such file or folder")
  })
}

// Each option below is tried on both sides of its default.

test "--gain sets the noise of a star's own light" with scenarios {
  // The star has 1600 counts, so its noise is the square root of 1600 / gain.
  (option, flux_error, x_error) =
    each(("--gain 0.25", "80", "0.0355"), ("", "40", "0.0177"), ("--gain 4", "20", "0.00887"))
  with_tool(() => {
    run = run_command("star --radius 2 {option}")
    expect column_of("flux_error", run) == [flux_error] and column_of("x_error", run) == [x_error]
  })
}

test "--radius sets the circle that light is measured in" with scenarios {
  // The star has 400 counts. A lone pixel of 30 is 4 to its right, and one of 4 is 7 to its right.
  sky = "0 ".repeat(17) + "\n"
  image = sky.repeat(8) + "0 0 0 0 0 0 0 100 200 100 0 0 30 0 0 4 0\n" + sky.repeat(8)
  (option, flux) = each(("--radius 2", "400"), ("", "430"), ("--radius 8", "434"))
  with_tool(() => {
    expect column_of("flux", run_command("- {option}", input: image)) == [flux]
  })
}

test "--threshold sets how far a pixel has to rise" with scenarios {
  // The sky is a checkerboard with a noise of 10, and the star's pixels are 2.5, 3.5 and 90 times
  // that above it.
  var image = ""
  for y in 0..16 {
    for x in 0..16 {
      light = if y == 8 and 5 <= x <= 9 { [25, 35, 900, 900, 900][x - 5] } else { 0 }
      image.add("{if light > 0 { 100 + light } else { 90 + (x + y) % 2 * 20 }} ")
    }

    image.add("\n")
  }

  (option, area) = each(("--threshold 2", "5"), ("", "4"), ("--threshold 4", "3"))
  with_tool(() => {
    expect column_of("area", run_command("- {option}", input: image)) == [area]
  })
}

// An image that has this row in an empty sky.
fn in_empty_sky(row: Str) -> Text {
  sky = "0 ".repeat(row.words().count()) + "\n"
  "{sky}{sky}{row}\n{sky}{sky}"
}

test "--min-area sets the fewest pixels that are detected" with scenarios {
  image = in_empty_sky("0 90 90 0 90 90 90 0 90 90 90 90 0")
  (option, areas) = each(("--min-area 2", "2 3 4"), ("", "3 4"), ("--min-area 4", "4"))
  with_tool(() => {
    expect column_of("area", run_command("- {option}", input: image)).join(" ") == areas
  })
}

test "--min-dip sets the dip that splits a blend" with scenarios {
  // The first blend's dip is 8% of its lower peak, and the second's is 12%.
  image = in_empty_sky("0 60000 46000 50000 0 0 60000 44000 50000 0")
  (option, areas) = each(("--min-dip 0.07", "2 1 2 1"), ("", "3 2 1"), ("--min-dip 0.13", "3 3"))
  with_tool(() => {
    expect column_of("area", run_command("- {option}", input: image)).join(" ") == areas
  })
}

test "--tile sets how closely the sky is followed" with scenarios {
  // The sky is a staircase of steps that are `width` pixels wide, and the star is on the first.
  // Only a tile that's no wider than a step finds the sky's exact level there.
  (option, width, is_exact) =
    each(("--tile 16", 16, true), ("", 32, false), ("", 64, true), ("--tile 128", 64, false))

  var sky = ""
  for x in 0..128 { sky.add("{100 + x / width * 50} ") }
  image = "{sky}\n".repeat(3) + "100 100 100 9000 9100 9000 {sky[24..]}\n" + "{sky}\n".repeat(3)
  with_tool(() => {
    // The threshold keeps the steps themselves from being detected.
    levels = column_of("sky", run_command("- --threshold 150 {option}", input: image))
    expect levels.size == 1 and (levels[0] == "100") == is_exact
  })
}

test "a plate whose lines end in CR alone has the same catalog" with scenarios {
  with_tool(() => {
    expect run_command("-", input: one_star.replace("\n", "\r")) == run_command("star")
  })
}

const vignetted: Str = embed "../test/plates/vignetted.txt"
const vignetted_flat: Str = embed "../test/plates/vignetted_flat.txt"

test "--flat gives equal stars the same magnitude, in the middle and the corners" with scenarios {
  with_tool(() => {
    write_file("flat", vignetted_flat)
    write_file("known", "x,y,magnitude\n22,17,12.0\n")
    run = run_command("- --flat flat --references known", input: vignetted)
    expect run.stderr.contains("from 1 reference star")
    expect run.exit_code == 0
      and run.stdout == catalog_of([
        "1,8.234,7.627,0.0241,0.0274,12.0062,0.0347,9096.185,207,399.4678,25,1.12,1.05,-81.4,0,",
        "2,35.438,8.214,0.0267,0.0253,12.0293,0.0351,8904.603,207,399.5786,25,1.13,1.04,42.6,0,",
        "3,21.649,17.372,0.0251,0.0268,12.0000,0.0345,9148.564,206,399.77,26,1.11,1.07,-85.7,1,",
        "4,34.813,27.701,0.0273,0.0262,11.9734,0.0343,9375.234,208,400.1225,26,1.12,1.08,-35.5,0,",
        "5,8.618,28.107,0.0253,0.0237,12.0105,0.0348,9060.218,207,400.0157,24,1.09,1.03,16.8,0,",
      ])
  })
}

test "a flat of ones corrects nothing" with scenarios {
  with_tool(() => {
    write_file("flat", even_flat(44, 36, 1.0))
    expect run_command("- --flat flat", input: vignetted) == CommandResult {
      stdout: catalog_of([
        "1,8.254,7.661,0.0336,0.0321,,,8450.928,1.38e+03,369.7457,21,1.06,1.02,67.0,0,",
        "2,35.403,8.226,0.0425,0.0307,,,8197.525,1.38e+03,370.0178,22,1.07,1.03,16.7,0,",
        "3,21.650,17.378,0.0458,0.0399,,,11359.38,1.38e+03,370.1984,29,1.22,1.11,57.2,0,",
        "4,8.638,28.095,0.0424,0.0304,,,8346.582,1.38e+03,370.4482,21,1.04,1.01,20.8,0,",
        "5,34.784,27.685,0.0376,0.0306,,,8605.817,1.38e+03,370.7102,21,1.04,1.03,25.9,0,",
      ]),
    }
  })
}

const half_lit: Str = embed "../test/plates/half_lit.txt"

test "a flat isn't rescaled, and multiplies the gain" with scenarios {
  with_tool(() => {
    write_file("flat", even_flat(44, 36, 0.5))
    expect run_command("- --flat flat --gain 3", input: half_lit) == CommandResult {
      stdout: catalog_of([
        "1,8.206,7.646,0.0279,0.0333,,,9124.76,258,399.2951,23,1.11,1.03,-76.7,0,",
        "2,35.447,8.211,0.0301,0.0275,,,8879.275,258,399.4809,21,1.07,1.02,42.6,0,",
        "3,21.627,17.352,0.0295,0.029,,,9206.766,259,399.7002,22,1.06,1.05,35.7,0,",
        "4,8.611,28.120,0.0302,0.0258,,,9073.866,258,399.9881,21,1.08,0.97,19.2,0,",
        "5,34.818,27.711,0.0285,0.0274,,,9514.018,259,400.1671,21,1.04,1.04,41.4,0,",
      ]),
    }
  })
}

test "a star by a dead pixel is flagged as one by a masked pixel is, and sets no scale"
    with scenarios {
  var flat = parse_grid(vignetted_flat)
  for (x, y, sensitivity) in [(11, 8, 0.0), (35, 11, F64.nan()), (5, 28, -0.02)] {
    flat.set(Pixel { x, y }, sensitivity)
  }

  mask = Grid.from_pixels(44, 36, pixel => if pixel.x == 37 and pixel.y == 25 { 1.0 } else { 0.0 })
  with_tool(() => {
    write_file("flat", grid_text(flat))
    write_file("mask", grid_text(mask))
    write_file("known", "x,y,magnitude\n8,8,12.0\n35,8,12.0\n22,17,12.0\n9,28,12.0\n35,28,12.0\n")
    run = run_command("- --flat flat --mask mask --references known", input: vignetted)
    expect run.stderr.contains("4 flagged")
    expect run.exit_code == 0
      and run.stdout == catalog_of([
        "1,8.234,7.627,0.0241,0.0274,12.0063,0.0349,9095.252,209,399.4678,25,1.12,1.05,-81.4,0,masked",
        "2,35.438,8.214,0.0267,0.0253,12.0254,0.0352,8937.289,209,399.5786,25,1.13,1.04,42.6,0,masked",
        "3,21.649,17.372,0.0251,0.0268,12.0000,0.0345,9148.564,206,399.77,26,1.11,1.07,-85.7,1,",
        "4,34.813,27.701,0.0273,0.0262,11.9740,0.0344,9369.898,210,400.1225,26,1.12,1.08,-35.5,0,masked",
        "5,8.618,28.107,0.0253,0.0237,12.0100,0.035,9064.521,209,400.0157,24,1.09,1.03,16.8,0,masked",
      ])
  })
}

test "a flat of ones gives the same run as no flat" (width: Side, height: Side, seed: Int)
    with scenarios {
  (step, noise) = (sim.one_of([1.0, 16.0, 0.01, 1e-120, 1e96]), sim.one_of([0.0, 0.3, 5.0]))
  options = "--radius 2 --tile {sim.one_of([4, 64])} --saturation {900.0 * step}"
  var rng = random.new(seed)
  stars = List.filled_by(4, _ => Star {
    x: 28.0 * rng.float(),
    y: 28.0 * rng.float(),
    flux: 15000.0 * rng.float(),
  })

  counts = Grid.from_pixels(2 * width, 2 * height, pixel => {
    if rng.chance(0.01) { return F64.nan() }
    step * (starlight(stars, pixel) + noise * rng.normal()).round()
  })

  with_tool(() => {
    write_file("plate", grid_text(counts))
    write_file("flat", even_flat(counts.width, counts.height, 1.0))
    expect run_command("plate {options} --flat flat --map first")
      == run_command("plate {options} --map second")
    expect read_file("first") == read_file("second")
  })
}

test "a flat neither hides a saturated star nor makes one" with scenarios {
  sensitivity = each(0.001, 0.5, 2.0)
  (saturation, flags) = each((610, "saturated"), (611, ""))
  with_tool(() => {
    write_file("flat", even_flat(9, 7, sensitivity))
    run = run_command("star --radius 2 --flat flat --saturation {saturation}")
    expect column_of("flags", run) == [flags]
  })
}

test "a flat can't take a masked count too far, and may leave no pixel at all" with scenarios {
  with_tool(() => {
    write_file("flat", "1 1e-200")
    write_file("mask", "0 1")
    expect run_command("pair --flat flat --mask mask") == CommandResult { stdout: header }
    write_file("flat", "0 nan")
    expect run_command("pair --flat flat") == refusal(2, "pair: every pixel is masked or saturated")
  })
}

test "a pixel that's all but dead gives its star a huge error, and not an infinite one"
    with scenarios {
  var counts = parse_grid(one_star), flat = Grid.from_pixels(9, 7, _ => 1.0)
  counts.set(Pixel { x: 3, y: 2 }, 0.0)
  flat.set(Pixel { x: 3, y: 2 }, 1e-200)
  with_tool(() => {
    write_file("flat", grid_text(flat))
    write_file("known", "x,y,magnitude\n4,3,12\n")
    run = run_command("- --radius 2 --flat flat --references known", input: grid_text(counts))
    expect column_of("magnitude_error", run)[0].to_float() is some(error) and 100.0 < error < 1e100
  })
}

test "a bad flat is refused, and nothing is written" with scenarios {
  (flat, reason) = each(
    ("1 1\n1 1\n1 1\n", "the flat has to be 3 x 2 pixels, as the image is"),
    ("1 1 1\n1 dust 1\n", "line 2, column 2: expected a number or nan"),
    ("1 1 1\n1e101 1 1\n", "line 2, column 1: the number is beyond 1e100"),
    ("# dusk\n1 1 1\n\n1 1 1e-99\n", "line 4, column 3: it takes the pixel's count beyond 1e100"),
    ("", "there are no numbers in it"),
  )

  with_tool(() => {
    write_file("plate", "100 102 99\n101 98 100\n")
    expect run_command("plate --flat flat --map map") == refusal(2, "flat: no such file or folder")
    write_file("flat", flat)
    expect run_command("plate --flat flat --map map") == refusal(2, "flat: {reason}")
    expect read_file("map") is none
  })
}

const shadowed: Str = embed "../test/plates/shadowed.txt"
const shadowed_flat: Str = embed "../test/plates/shadowed_flat.txt"

test "an empty sky has no sources under dust, or in a dim column" with scenarios {
  with_tool(() => {
    write_file("flat", shadowed_flat)
    expect run_command("- --flat flat", input: shadowed) == CommandResult { stdout: header }
  })
}

const darker_to_the_right: Str = embed "../test/plates/darker_to_the_right.txt"

test "a small open area has its own sky, though a larger one is open too" with scenarios {
  mask = Grid.from_pixels(192, 31, pixel => if pixel.x is 0..=31 | 147..=172 { 0.0 } else { 1.0 })
  with_tool(() => {
    write_file("mask", grid_text(mask))
    expect run_command("- --mask mask --tile 32", input: darker_to_the_right) == CommandResult {
      stdout: catalog_of([
        "1,159.601,14.795,0.0282,0.0291,,,8778.498,217,401.8246,28,1.15,1.12,-62.3,0,",
        "2,10.275,15.379,0.0315,0.0297,,,9217.483,234,596.3437,26,1.15,1.09,-0.9,0,",
      ]),
    }
  })
}

const masked_middle: Str = embed "../test/plates/masked_middle.txt"

test "sources go row by row, across a masked tile" with scenarios {
  with_tool(() => {
    expect run_command("- --tile 32", input: masked_middle) == CommandResult {
      stdout: catalog_of([
        "1,80.657,9.200,0.0327,0.0372,,,5759.375,194,400.6273,21,1.12,0.99,76.2,0,",
        "2,14.271,22.593,0.027,0.0269,,,8779.291,201,402.1691,27,1.13,1.08,54.4,0,",
      ]),
    }
  })
}

const less_a_dark: Str = embed "../test/plates/less_a_dark.txt"
const less_a_fog: Str = embed "../test/plates/less_a_fog.txt"

test "a quiet sky has no sources once a dark frame or fog is subtracted" with scenarios {
  plate = each(less_a_dark, less_a_fog)
  with_tool(() => {
    expect run_command("-", input: plate) == CommandResult { stdout: header }
  })
}

const saturated_columns: Str = embed "../test/plates/saturated_columns.txt"

test "saturated columns hide no star" with scenarios {
  with_tool(() => {
    expect run_command("-", input: saturated_columns) == CommandResult {
      stdout: catalog_of([
        "1,4.000,19.500,0.289,0.00725,,,644549.7,848,999.0791,40,11.54,0.00,90.0,0,edge saturated",
        "2,32.000,19.500,0.289,0.00725,,,643824.5,847,1000.585,40,11.54,0.00,90.0,0,edge saturated",
        "3,17.292,10.591,0.0377,0.038,,,7845.955,288,1000.038,20,1.05,1.01,-55.6,0,",
        "4,44.178,12.358,0.0545,0.0493,,,4878.284,283,1001.461,15,1.00,0.90,24.7,0,",
        "5,18.689,29.222,0.0278,0.0304,,,12210.76,295,999.6256,26,1.17,1.09,-73.3,0,",
        "6,37.362,28.316,0.0753,0.0614,,,4290.08,282,1000.622,15,1.06,0.87,-11.5,0,saturated crowded",
      ]),
    }
  })
}

const saturated_specks: Str = embed "../test/plates/saturated_specks.txt"

test "scattered saturated pixels hide no star" with scenarios {
  with_tool(() => {
    expect run_command("- --saturation 4095", input: saturated_specks) == CommandResult {
      stdout: catalog_of([
        "1,23.600,5.600,0.00803,0.0063,,,18220.06,223,398.8391,5,1.02,0.80,5.7,0,saturated",
        "2,20.391,19.659,0.0281,0.0278,,,8131.27,199,400.0536,24,1.11,1.04,44.8,0,",
        "3,35.333,29.000,0.0153,0.0083,,,14877.63,220,398.9965,3,0.82,0.47,90.0,0,edge saturated",
        "4,1.000,35.667,0.00831,0.0153,,,18590.32,276,402.9506,3,0.92,0.21,28.2,0,edge saturated",
      ]),
    }
  })
}

const bright_column: Str = embed "../test/plates/bright_column.txt"

test "a bright column doesn't hide a cutout's star" with scenarios {
  with_tool(() => {
    expect run_command("-", input: bright_column) == CommandResult {
      stdout: catalog_of([
        "1,4.000,15.512,0.289,0.0354,,,30438.08,333,1001.388,32,9.23,0.00,90.0,0,edge",
        "2,18.278,15.625,0.0387,0.0355,,,8011.859,296,1000.053,20,1.08,0.97,32.7,0,",
      ]),
    }
  })
}

const ruled: Str = embed "../test/plates/ruled.txt"

test "a ruled row and column hide no star" with scenarios {
  with_tool(() => {
    expect run_command("-", input: ruled) == CommandResult {
      stdout: catalog_of([
        "1,15.837,15.849,0.0369,0.0368,,,180.1422,275,999.943,96,14.79,9.80,-45.0,0,edge",
        "2,22.325,24.571,0.0391,0.0372,,,7521.706,289,1000.18,19,1.09,0.97,-35.7,0,",
        "3,37.740,38.034,0.0603,0.0638,,,5085.44,284,1001.095,17,1.04,0.97,-49.5,0,",
      ]),
    }
  })
}

const less_a_dark_with_column: Str = embed "../test/plates/less_a_dark_with_column.txt"

test "a quiet sky less a dark frame gives just its star and its saturated column" with scenarios {
  with_tool(() => {
    expect run_command("- --saturation 250", input: less_a_dark_with_column) == CommandResult {
      stdout: catalog_of([
        "1,4.000,29.500,0.289,0.158,,,2046.008,45.4,45.0083,60,17.32,0.00,90.0,0,edge saturated",
        "2,18.296,30.585,0.0829,0.0827,,,298.6391,17.8,45.00499,28,1.12,1.10,-40.8,0,",
      ]),
    }
  })
}

test "each command's help has its own options" with scenarios {
  with_tool(() => {
    (of_image, of_search) = (run_command("--help").stdout, run_command("search --help").stdout)
    expect of_image.contains("search") and not of_image.contains("--near")
    expect of_search.contains("--near RA,DEC") and not of_search.contains("--radius")
  })
}

test "an image that's named search is given as ./search" with scenarios {
  with_tool(() => {
    write_file("search", one_star)
    expect run_command("./search") == run_command("star")
  })
}
