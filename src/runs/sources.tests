// Finding, measuring and flagging sources.
import server/scenarios { CommandResult, run_command, write_file }
import ../main { with_tool }
import ./helpers { catalog_of, column_of, header }

const masked_middle: Str = embed "../../test/plates/masked_middle.txt"
const close_pair: Str = embed "../../test/plates/close_pair.txt"
const star_and_speck: Str = embed "../../test/plates/star_and_speck.txt"

test "prints a row for each source" with scenarios {
  with_tool(() => {
    expect run_command("star --radius 2") == CommandResult {
      stdout: "{header}1,4.000,3.000,0.0177,0.0993,,,1600,40,10,5,0.71,0.35,0.0,0,\n",
    }

    expect run_command("pair") == CommandResult { stdout: header }
  })
}

test "sources go row by row, across a masked tile" with scenarios {
  with_tool(() => {
    expect run_command("- --tile 32", input: masked_middle) == CommandResult {
      stdout: catalog_of([
        "1,80.657,9.200,0.0327,0.0372,,,5759.375,194,400.6273,21,1.12,0.99,76.2,0,",
        "2,14.271,22.593,0.027,0.0269,,,8779.291,201,402.1691,27,1.13,1.08,54.4,0,",
      ]),
    }
  })
}

test "touching stars are split, and the higher peak comes first" with scenarios {
  with_tool(() => {
    expect run_command("-", input: close_pair) == CommandResult {
      stdout: catalog_of([
        "1,20.100,17.848,0.018,0.0183,,,14333.62,234,400.6439,30,1.16,1.12,85.7,0,blended crowded",
        "2,17.222,14.370,0.0247,0.0244,,,8827.754,228,400.5026,24,1.09,1.06,-28.5,0,blended crowded",
        "3,31.340,27.697,0.0388,0.0437,,,4901.867,191,401.1668,20,1.08,0.98,-78.9,0,",
      ]),
    }
  })
}

test "the saturation level and the mask reach the flags" with scenarios {
  mask = "0 0 0 0 0 0 0 0 0\n".repeat(6) + "0 0 0 0 1 0 0 0 0\n"
  with_tool(() => {
    write_file("mask", mask)
    expect run_command("star --saturation 610 --mask mask").stdout
      .ends_with(",edge masked saturated\n")
  })
}

// Each option below is tried on both sides of its default.

test "--gain sets the noise of a star's own light" with scenarios {
  // The star has 1600 counts, so its noise is the square root of 1600 / gain.
  (option, flux_error, x_error) =
    each(("--gain 0.25", "80", "0.0355"), ("", "40", "0.0177"), ("--gain 4", "20", "0.00887"))
  with_tool(() => {
    run = run_command("star --radius 2 {option}")
    expect column_of("flux_error", run) == [flux_error] and column_of("x_error", run) == [x_error]
  })
}

test "--radius sets the circle that light is measured in" with scenarios {
  // The star has 400 counts. A lone pixel of 30 is 4 to its right, and one of 4 is 7 to its right.
  sky = "0 ".repeat(17) + "\n"
  image = sky.repeat(8) + "0 0 0 0 0 0 0 100 200 100 0 0 30 0 0 4 0\n" + sky.repeat(8)
  (option, flux) = each(("--radius 2", "400"), ("", "430"), ("--radius 8", "434"))
  with_tool(() => {
    expect column_of("flux", run_command("- {option}", input: image)) == [flux]
  })
}

test "--threshold sets how far a pixel has to rise" with scenarios {
  // The sky is a checkerboard with a noise of 10, and the star's pixels are 2.5, 3.5 and 90 times
  // that above it.
  var image = ""
  for y in 0..16 {
    for x in 0..16 {
      light = if y == 8 and 5 <= x <= 9 { [25, 35, 900, 900, 900][x - 5] } else { 0 }
      image.add("{if light > 0 { 100 + light } else { 90 + (x + y) % 2 * 20 }} ")
    }

    image.add("\n")
  }

  (option, area) = each(("--threshold 2", "5"), ("", "4"), ("--threshold 4", "3"))
  with_tool(() => {
    expect column_of("area", run_command("- {option}", input: image)) == [area]
  })
}

// An image that has this row in an empty sky.
fn in_empty_sky(row: Str) -> Text {
  sky = "0 ".repeat(row.words().count()) + "\n"
  "{sky}{sky}{row}\n{sky}{sky}"
}

test "--min-area sets the fewest pixels that are detected" with scenarios {
  image = in_empty_sky("0 90 90 0 90 90 90 0 90 90 90 90 0")
  (option, areas) = each(("--min-area 2", "2 3 4"), ("", "3 4"), ("--min-area 4", "4"))
  with_tool(() => {
    expect column_of("area", run_command("- {option}", input: image)).join(" ") == areas
  })
}

test "--min-dip sets the dip that splits a blend" with scenarios {
  // The first blend's dip is 8% of its lower peak, and the second's is 12%.
  image = in_empty_sky("0 60000 46000 50000 0 0 60000 44000 50000 0")
  (option, areas) = each(("--min-dip 0.07", "2 1 2 1"), ("", "3 2 1"), ("--min-dip 0.13", "3 3"))
  with_tool(() => {
    expect column_of("area", run_command("- {option}", input: image)).join(" ") == areas
  })
}

test "a high --min-dip leaves touching stars as one source, which a wide circle measures"
    with scenarios {
  with_tool(() => {
    expect run_command("- --min-dip 0.9 --radius 7.5", input: close_pair) == CommandResult {
      stdout: catalog_of([
        "1,19.054,16.583,0.0221,0.0248,,,22348.69,318,400.5965,54,2.48,1.12,50.6,0,",
        "2,31.340,27.697,0.0388,0.0437,,,4822.717,289,401.1668,20,1.08,0.98,-78.9,0,",
      ]),
    }
  })
}

test "one pixel that passes a high threshold is a source, if --min-area allows it" with scenarios {
  with_tool(() => {
    expect run_command("- --threshold 8 --min-area 1", input: star_and_speck) == CommandResult {
      stdout: catalog_of([
        "1,10.353,9.778,0.0367,0.0337,,,5629.745,187,399.2634,12,0.91,0.83,-25.5,0,",
        "2,37.000,8.000,0.289,0.289,,,681.3283,173,399.8736,1,0.00,0.00,0.0,0,",
      ]),
    }
  })
}
