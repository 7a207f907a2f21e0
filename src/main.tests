// These tests run the real main on a simulated machine.
import server/scenarios { CommandResult, read_file, run_command, write_file }

// A star that's twice as wide as it's high, at (4, 3).
const one_star = """
  10 10 10  10  10  10 10 10 10
  10 10 10  10  10  10 10 10 10
  10 10 10  10 110  10 10 10 10
  10 10 10 410 610 410 10 10 10
  10 10 10  10 110  10 10 10 10
  10 10 10  10  10  10 10 10 10
  10 10 10  10  10  10 10 10 10
  """

const header = "id,x,y,x_error,y_error,magnitude,magnitude_error,flux,flux_error,sky,area,"
  + "major,minor,angle,sets_scale,flags\n"

fn with_tool(scene: fn()) {
  files = [("star", one_star), ("ragged", "1 2\n3\n"), ("pair", "1 2\n")]
  scenarios.run(main, autostart: false, files: files.map(x => (x.0, x.1.bytes)), scene)
}

fn refusal(exit_code: u8, message: Str) -> CommandResult {
  CommandResult { exit_code, stderr: "starcat: {message}\n" }
}

test "an image that can't be read is refused" with scenarios {
  with_tool(() => {
    expect run_command("absent") == refusal(2, "absent: no such file or folder")
    expect run_command("ragged")
      == refusal(2, "ragged: line 2: the row's length is 1, but the first row's is 2")
    expect run_command("-", input: "") == refusal(2, "-: there are no numbers in it")
    expect run_command("-", input: "nan 65535")
      == refusal(2, "-: every pixel is masked or saturated")
  })
}

test "a mask has to be the size of the image" with scenarios {
  with_tool(() => {
    expect run_command("- --mask pair", input: "1 2 3")
      == refusal(2, "pair: the mask has to be 3 x 1 pixels, as the image is")
  })
}

test "prints a row for each source" with scenarios {
  with_tool(() => {
    expect run_command("star --radius 2") == CommandResult {
      stdout: "{header}1,4.000,3.000,0.0177,0.00887,,,1600,40,10,5,0.71,0.35,0.0,0,\n",
    }

    expect run_command("pair") == CommandResult { stdout: header }
  })
}

test "the saturation level and the mask reach the flags" with scenarios {
  mask = "0 0 0 0 0 0 0 0 0\n".repeat(6) + "0 0 0 0 1 0 0 0 0\n"
  with_tool(() => {
    write_file("mask", mask)
    expect run_command("star --saturation 610 --mask mask").stdout
      .ends_with(",edge masked saturated\n")
  })
}

test "a reference star sets the scale" with scenarios {
  with_tool(() => {
    write_file("known", "x,y,magnitude\n4.5,3,12\n80,80,9\n")
    expect run_command("star --radius 2 --references known") == CommandResult {
      stdout: "{header}1,4.000,3.000,0.0177,0.00887,12.0000,0.0384,1600,40,10,5,0.71,0.35,0.0,1,\n",
      stderr: "starcat: zero point 20.0103 +/- 0.0272 from 1 reference star "
        + "(1 unmatched, 0 flagged, 0 ambiguous, 0 outlying)\n",
    }
  })
}

test "there's no catalog if the references can't set the scale" with scenarios {
  with_tool(() => {
    write_file("known", "x,y,magnitude\n4,3,12\n")
    expect run_command("star --radius 2 --saturation 600 --references known")
      == refusal(1, "no reference star can set the scale (0 unmatched, 1 flagged, 0 ambiguous)")
  })
}

test "bad references and bad options are refused" with scenarios {
  with_tool(() => {
    write_file("unknown", "x,y,magnitude\n4,3,99\n")
    expect run_command("star --references unknown")
      == refusal(2, "unknown: magnitude: has to be from -50 to 50, on line 2")
    expect run_command("star --references absent") == refusal(2, "absent: no such file or folder")
    for option in [
      "--tile 3", "--threshold 0", "--min-area 0", "--min-dip 2", "--radius -1", "--gain 0",
      "--saturation nan",
    ] {
      expect run_command("star {option}").exit_code == 2
    }
  })
}

test "the map gives each detected pixel its source" with scenarios {
  sky = "0 0 0 0 0 0 0\n"
  with_tool(() => {
    expect run_command("- --map map", input: "{sky}{sky}0 400 300 90 500 900 0\n{sky}").exit_code
      == 0
    expect read_file("map") == "{sky}{sky}0 2 2 1 1 1 0\n{sky}"
  })
}

test "the map never replaces an input, and says if it can't be saved" with scenarios {
  with_tool(() => {
    write_file(
      "mask",
      one_star.replace("110", "0").replace("410", "0").replace("610", "0").replace("10", "0"),
    )
    write_file("known", "x,y,magnitude\n4,3,12\n")
    for input in ["star", "./mask", "known"] {
      before = read_file(input.trim_prefix("./"))
      expect run_command("star --radius 2 --mask mask --references known --map {input}")
        == refusal(2, "{input}: the map would replace an input")
      expect read_file(input.trim_prefix("./")) == before
    }

    expect run_command("star --map absent/map") == refusal(3, "absent/map: no such file or folder")
  })
}

test "a flat top below the saturation level gets a warning" with scenarios {
  with_tool(() => {
    write_file("clipped", one_star.replace("610", "410"))
    expect run_command("clipped").stderr
      == "starcat: stars are flat at 410; if they're saturated, pass --saturation 410\n"
    expect run_command("clipped --saturation 410").stderr == ""
  })
}
