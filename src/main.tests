// These tests run the real main on a simulated machine, and are about its command line. Those in
// runs/ do the same for each other subject.
import server/scenarios { run_command, write_file }
import ./runs/helpers { refusal }

// A star that's twice as wide as it's high, at (4, 3).
pub const one_star = """
  10 10 10  10  10  10 10 10 10
  10 10 10  10  10  10 10 10 10
  10 10 10  10 110  10 10 10 10
  10 10 10 410 610 410 10 10 10
  10 10 10  10 110  10 10 10 10
  10 10 10  10  10  10 10 10 10
  10 10 10  10  10  10 10 10 10
  """

pub fn with_tool(scene: fn()) {
  files = [("star", one_star), ("ragged", "1 2\n3\n"), ("pair", "1 2\n")]
  scenarios.run(main, autostart: false, files: files.map(x => (x.0, x.1.bytes)), scene)
}

test "bad references and bad options are refused" with scenarios {
  with_tool(() => {
    write_file("unknown", "x,y,magnitude\n4,3,99\n")
    expect run_command("star --references unknown")
      == refusal(2, "unknown: magnitude: has to be from -50 to 50, on line 2")
    expect run_command("star --references absent") == refusal(2, "absent: no such file or folder")
    for option in [
      "--tile 3", "--threshold 0", "--min-area 0", "--min-dip 2", "--radius -1", "--gain 0",
      "--saturation nan", "--padding nan", "--padding inf", "--padding 1e999", "--padding none",
    ] {
      expect run_command("star {option}").exit_code == 2
    }
  })
}

test "each command's help has its own options" with scenarios {
  with_tool(() => {
    (of_image, of_search) = (run_command("--help").stdout, run_command("search --help").stdout)
    expect of_image.contains("search") and not of_image.contains("--near")
    expect of_search.contains("--near RA,DEC") and not of_search.contains("--radius")
  })
}

test "a mistake in a search's command line is named" with scenarios {
  (line, message) = each(
    ("search", "too few arguments for CATALOGS...: expected at least 1"),
    ("search star --radius 5", "unknown option --radius"),
    ("--radius 5 search star", "search has to come before any option"),
    ("search - --near 1,2", "--near and --within each need the other"),
  )

  with_tool(() => {
    expect run_command(line) == refusal(2, "{message} (see --help)")
  })
}

test "an image that's named search is given as ./search" with scenarios {
  with_tool(() => {
    write_file("search", one_star)
    expect run_command("./search") == run_command("star")
  })
}
