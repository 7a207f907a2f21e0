// These tests run the real main on a simulated machine.
import server/scenarios { CommandResult, read_file, run_command, write_file }
import ./samples { grid_text }
import ./runs/helpers { catalog_of, column_of, even_flat, header, refusal }

// A star that's twice as wide as it's high, at (4, 3).
pub const one_star = """
  10 10 10  10  10  10 10 10 10
  10 10 10  10  10  10 10 10 10
  10 10 10  10 110  10 10 10 10
  10 10 10 410 610 410 10 10 10
  10 10 10  10 110  10 10 10 10
  10 10 10  10  10  10 10 10 10
  10 10 10  10  10  10 10 10 10
  """

pub fn with_tool(scene: fn()) {
  files = [("star", one_star), ("ragged", "1 2\n3\n"), ("pair", "1 2\n")]
  scenarios.run(main, autostart: false, files: files.map(x => (x.0, x.1.bytes)), scene)
}

test "an image that can't be read is refused" with scenarios {
  with_tool(() => {
    expect run_command("absent") == refusal(2, "absent: no such file or folder")
    expect run_command("ragged")
      == refusal(2, "ragged: line 2: the row's length is 1, but the first row's is 2")
    expect run_command("-", input: "1 2\n3 x")
      == refusal(2, "-: line 2, column 2: expected a number or nan")
    expect run_command("-", input: "1e100 1.1e100")
      == refusal(2, "-: line 1, column 2: the number is beyond 1e100")
    expect run_command("-", input: "") == refusal(2, "-: there are no numbers in it")
    expect run_command("-", input: "nan 65535")
      == refusal(2, "-: every pixel is masked or saturated")
  })
}

test "a mask has to be the size of the image" with scenarios {
  with_tool(() => {
    expect run_command("- --mask pair", input: "1 2 3")
      == refusal(2, "pair: the mask has to be 3 x 1 pixels, as the image is")
  })
}

test "prints a row for each source" with scenarios {
  with_tool(() => {
    expect run_command("star --radius 2") == CommandResult {
      stdout: "{header}1,4.000,3.000,0.0177,0.0993,,,1600,40,10,5,0.71,0.35,0.0,0,\n",
    }

    expect run_command("pair") == CommandResult { stdout: header }
  })
}

test "the saturation level and the mask reach the flags" with scenarios {
  mask = "0 0 0 0 0 0 0 0 0\n".repeat(6) + "0 0 0 0 1 0 0 0 0\n"
  with_tool(() => {
    write_file("mask", mask)
    expect run_command("star --saturation 610 --mask mask").stdout
      .ends_with(",edge masked saturated\n")
  })
}

test "bad references and bad options are refused" with scenarios {
  with_tool(() => {
    write_file("unknown", "x,y,magnitude\n4,3,99\n")
    expect run_command("star --references unknown")
      == refusal(2, "unknown: magnitude: has to be from -50 to 50, on line 2")
    expect run_command("star --references absent") == refusal(2, "absent: no such file or folder")
    for option in [
      "--tile 3", "--threshold 0", "--min-area 0", "--min-dip 2", "--radius -1", "--gain 0",
      "--saturation nan", "--padding nan", "--padding inf", "--padding 1e999", "--padding none",
    ] {
      expect run_command("star {option}").exit_code == 2
    }
  })
}

test "the map gives each detected pixel its source" with scenarios {
  sky = "0 0 0 0 0 0 0\n"
  with_tool(() => {
    expect run_command("- --map map", input: "{sky}{sky}0 400 300 90 500 900 0\n{sky}").exit_code
      == 0
    expect read_file("map") == "{sky}{sky}0 2 2 1 1 1 0\n{sky}"
  })
}

test "the map never replaces an input, and says if it can't be saved" with scenarios {
  with_tool(() => {
    write_file(
      "mask",
      one_star.replace("110", "0").replace("410", "0").replace("610", "0").replace("10", "0"),
    )
    write_file("known", "x,y,magnitude\n4,3,12\n")
    write_file("flat", even_flat(9, 7, 1.0))
    for input in ["star", "./mask", "known", "flat"] {
      before = read_file(input.trim_prefix("./"))
      expect run_command("star --radius 2 --mask mask --flat flat --references known --map {input}")
        == refusal(2, "{input}: the map would replace an input")
      expect read_file(input.trim_prefix("./")) == before
    }

    expect run_command("star --map absent/map") == refusal(3, "absent/map: no such file or folder")
  })
}

// Each option below is tried on both sides of its default.

test "--gain sets the noise of a star's own light" with scenarios {
  // The star has 1600 counts, so its noise is the square root of 1600 / gain.
  (option, flux_error, x_error) =
    each(("--gain 0.25", "80", "0.0355"), ("", "40", "0.0177"), ("--gain 4", "20", "0.00887"))
  with_tool(() => {
    run = run_command("star --radius 2 {option}")
    expect column_of("flux_error", run) == [flux_error] and column_of("x_error", run) == [x_error]
  })
}

test "--radius sets the circle that light is measured in" with scenarios {
  // The star has 400 counts. A lone pixel of 30 is 4 to its right, and one of 4 is 7 to its right.
  sky = "0 ".repeat(17) + "\n"
  image = sky.repeat(8) + "0 0 0 0 0 0 0 100 200 100 0 0 30 0 0 4 0\n" + sky.repeat(8)
  (option, flux) = each(("--radius 2", "400"), ("", "430"), ("--radius 8", "434"))
  with_tool(() => {
    expect column_of("flux", run_command("- {option}", input: image)) == [flux]
  })
}

test "--threshold sets how far a pixel has to rise" with scenarios {
  // The sky is a checkerboard with a noise of 10, and the star's pixels are 2.5, 3.5 and 90 times
  // that above it.
  var image = ""
  for y in 0..16 {
    for x in 0..16 {
      light = if y == 8 and 5 <= x <= 9 { [25, 35, 900, 900, 900][x - 5] } else { 0 }
      image.add("{if light > 0 { 100 + light } else { 90 + (x + y) % 2 * 20 }} ")
    }

    image.add("\n")
  }

  (option, area) = each(("--threshold 2", "5"), ("", "4"), ("--threshold 4", "3"))
  with_tool(() => {
    expect column_of("area", run_command("- {option}", input: image)) == [area]
  })
}

// An image that has this row in an empty sky.
fn in_empty_sky(row: Str) -> Text {
  sky = "0 ".repeat(row.words().count()) + "\n"
  "{sky}{sky}{row}\n{sky}{sky}"
}

test "--min-area sets the fewest pixels that are detected" with scenarios {
  image = in_empty_sky("0 90 90 0 90 90 90 0 90 90 90 90 0")
  (option, areas) = each(("--min-area 2", "2 3 4"), ("", "3 4"), ("--min-area 4", "4"))
  with_tool(() => {
    expect column_of("area", run_command("- {option}", input: image)).join(" ") == areas
  })
}

test "--min-dip sets the dip that splits a blend" with scenarios {
  // The first blend's dip is 8% of its lower peak, and the second's is 12%.
  image = in_empty_sky("0 60000 46000 50000 0 0 60000 44000 50000 0")
  (option, areas) = each(("--min-dip 0.07", "2 1 2 1"), ("", "3 2 1"), ("--min-dip 0.13", "3 3"))
  with_tool(() => {
    expect column_of("area", run_command("- {option}", input: image)).join(" ") == areas
  })
}

test "--tile sets how closely the sky is followed" with scenarios {
  // The sky is a staircase of steps that are `width` pixels wide, and the star is on the first.
  // Only a tile that's no wider than a step finds the sky's exact level there.
  (option, width, is_exact) =
    each(("--tile 16", 16, true), ("", 32, false), ("", 64, true), ("--tile 128", 64, false))

  var sky = ""
  for x in 0..128 { sky.add("{100 + x / width * 50} ") }
  image = "{sky}\n".repeat(3) + "100 100 100 9000 9100 9000 {sky[24..]}\n" + "{sky}\n".repeat(3)
  with_tool(() => {
    // The threshold keeps the steps themselves from being detected.
    levels = column_of("sky", run_command("- --threshold 150 {option}", input: image))
    expect levels.size == 1 and (levels[0] == "100") == is_exact
  })
}

test "a plate whose lines end in CR alone has the same catalog" with scenarios {
  with_tool(() => {
    expect run_command("-", input: one_star.replace("\n", "\r")) == run_command("star")
  })
}

const darker_to_the_right: Str = embed "../test/plates/darker_to_the_right.txt"

test "a small open area has its own sky, though a larger one is open too" with scenarios {
  mask = Grid.from_pixels(192, 31, pixel => if pixel.x is 0..=31 | 147..=172 { 0.0 } else { 1.0 })
  with_tool(() => {
    write_file("mask", grid_text(mask))
    expect run_command("- --mask mask --tile 32", input: darker_to_the_right) == CommandResult {
      stdout: catalog_of([
        "1,159.601,14.795,0.0282,0.0291,,,8778.498,217,401.8246,28,1.15,1.12,-62.3,0,",
        "2,10.275,15.379,0.0315,0.0297,,,9217.483,234,596.3437,26,1.15,1.09,-0.9,0,",
      ]),
    }
  })
}

const masked_middle: Str = embed "../test/plates/masked_middle.txt"

test "sources go row by row, across a masked tile" with scenarios {
  with_tool(() => {
    expect run_command("- --tile 32", input: masked_middle) == CommandResult {
      stdout: catalog_of([
        "1,80.657,9.200,0.0327,0.0372,,,5759.375,194,400.6273,21,1.12,0.99,76.2,0,",
        "2,14.271,22.593,0.027,0.0269,,,8779.291,201,402.1691,27,1.13,1.08,54.4,0,",
      ]),
    }
  })
}

const less_a_dark: Str = embed "../test/plates/less_a_dark.txt"
const less_a_fog: Str = embed "../test/plates/less_a_fog.txt"

test "a quiet sky has no sources once a dark frame or fog is subtracted" with scenarios {
  plate = each(less_a_dark, less_a_fog)
  with_tool(() => {
    expect run_command("-", input: plate) == CommandResult { stdout: header }
  })
}

test "each command's help has its own options" with scenarios {
  with_tool(() => {
    (of_image, of_search) = (run_command("--help").stdout, run_command("search --help").stdout)
    expect of_image.contains("search") and not of_image.contains("--near")
    expect of_search.contains("--near RA,DEC") and not of_search.contains("--radius")
  })
}

test "an image that's named search is given as ./search" with scenarios {
  with_tool(() => {
    write_file("search", one_star)
    expect run_command("./search") == run_command("star")
  })
}
