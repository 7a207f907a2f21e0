// The brightness scale that reference stars set.
import server/scenarios { CommandResult, run_command, write_file }
import ../main { with_tool }
import ./helpers { catalog_of, column_of, header, refusal }

const four_stars: Str = embed "../../test/plates/four_stars.txt"
const half_faint: Str = embed "../../test/plates/half_faint.txt"
const star_in_a_hole: Str = embed "../../test/plates/star_in_a_hole.txt"
const five_bright: Str = embed "../../test/catalogs/five_bright.csv"
const four_bright: Str = embed "../../test/catalogs/four_bright.csv"

test "a reference star sets the scale" with scenarios {
  with_tool(() => {
    write_file("known", "x,y,magnitude\n4.5,3,12\n80,80,9\n")
    expect run_command("star --radius 2 --references known") == CommandResult {
      stdout: "{header}1,4.000,3.000,0.0177,0.0993,12.0000,0.0384,1600,40,10,5,0.71,0.35,0.0,1,\n",
      stderr: "starcat: zero point 20.0103 +/- 0.0272 from 1 reference star "
        + "(1 unmatched, 0 flagged, 0 ambiguous, 0 outlying)\n",
    }
  })
}

test "there's no catalog if the references can't set the scale" with scenarios {
  with_tool(() => {
    write_file("known", "x,y,magnitude\n4,3,12\n")
    expect run_command("star --radius 2 --saturation 600 --references known")
      == refusal(1, "no reference star can set the scale (0 unmatched, 1 flagged, 0 ambiguous)")
  })
}

test "--match-radius sets how far a reference may be from its source" with scenarios {
  (option, reach) = each(("--match-radius 1", 1.0), ("", 2.0), ("--match-radius 3", 3.0))
  with_tool(() => {
    write_file("near", "x,y,magnitude\n4,{3.0 + reach - 0.01},12\n")
    write_file("far", "x,y,magnitude\n4,{3.0 + reach + 0.01},12\n")
    expect column_of("sets_scale", run_command("star --radius 2 --references near {option}"))
      == ["1"]
    expect run_command("star --radius 2 --references far {option}")
      == refusal(1, "no reference star can set the scale (1 unmatched, 0 flagged, 0 ambiguous)")
  })
}

test "a source with no flux is flagged, has no magnitude and sets no scale" with scenarios {
  with_tool(() => {
    write_file("known", "x,y,magnitude\n14,11,12.0\n33,20,14.06\n")
    run = run_command("- --references known --match-radius 3", input: star_in_a_hole)
    expect run.stderr.contains("(0 unmatched, 1 flagged, 0 ambiguous, 0 outlying)")
    expect run.exit_code == 0
      and run.stdout == catalog_of([
        "1,11.308,10.396,0.0238,0.0225,12.0000,0.0308,10322.69,207,400.5543,27,1.08,1.02,-8.3,1,",
        "2,33.003,20.355,0.0856,0.106,,,-1541.141,180,399.5749,9,0.84,0.69,71.5,0,no_flux",
      ])
  })
}

fn run_with_references(rows: Str) -> CommandResult {
  write_file("known", "x,y,magnitude,magnitude_error\n{rows}")
  run_command("- --references known", input: four_stars)
}

test "no magnitude is surer than the one reference that it rests on" with scenarios {
  with_tool(() => {
    run = run_with_references("8.3,8.4,12.1,0.1\n")
    expect run.exit_code == 0
      and run.stdout == catalog_of([
        "1,24.556,8.169,0.0361,0.0364,12.5594,0.106,5975.131,153,199.8459,31,1.28,1.23,30.1,0,",
        "2,8.299,8.377,0.0271,0.0252,12.1000,0.104,9122.599,163,199.6673,35,1.30,1.28,1.8,1,",
        "3,8.728,22.458,0.0576,0.0507,12.9748,0.109,4075.556,146,200.4825,26,1.28,1.14,12.8,0,",
        "4,24.081,22.793,0.0309,0.0316,12.3837,0.105,7025.011,156,200.6976,32,1.27,1.25,25.8,0,",
      ])
  })
}

test "a poor reference counts for little, and isn't an outlier" with scenarios {
  with_tool(() => {
    run = run_with_references("8.3,8.4,12.11,\n24.6,8.2,12.56,0.02\n8.7,22.5,13.39,0.25\n")
    expect run.exit_code == 0
      and run.stdout == catalog_of([
        "1,24.556,8.169,0.0361,0.0364,12.5689,0.0338,5975.131,153,199.8459,31,1.28,1.23,30.1,1,",
        "2,8.299,8.377,0.0271,0.0252,12.1095,0.0273,9122.599,163,199.6673,35,1.30,1.28,1.8,1,",
        "3,8.728,22.458,0.0576,0.0507,12.9843,0.0435,4075.556,146,200.4825,26,1.28,1.14,12.8,1,",
        "4,24.081,22.793,0.0309,0.0316,12.3932,0.0308,7025.011,156,200.6976,32,1.27,1.25,25.8,0,",
      ])
  })
}

test "a reference's error has to be a number from 0 to 10" with scenarios {
  with_tool(() => {
    expect run_with_references("8.3,8.4,12.1,-0.1\n")
      == refusal(2, "known: magnitude_error: has to be from 0 to 10, on line 2")
  })
}

test "beside five bright references, faint ones serve only the sky fit" with scenarios {
  references = """
    x,y,ra,dec,magnitude
    9,11,201.312541,47.1891853,15.11
    24,11,201.3045605,47.1930593,17.06
    38,10,201.2959563,47.1965846,14.63
    51,12,201.2890237,47.2006233,16.8
    66,10,201.2804253,47.2040822,15.55
    11,28,201.3185292,47.1960954,17.3
    25,28,201.3105869,47.1998532,14.9
    38,27,201.3027529,47.2032863,16.64
    52,29,201.2952647,47.2075363,15.31
    66,28,201.2873966,47.2112251,16.92
    """
  with_tool(() => {
    write_file("known", references)
    run = run_command("- --references known", input: half_faint)
    expect run.stderr.contains("sky fit from 10 reference stars")
    expect run.stderr.ends_with(
      "from 5 reference stars (0 unmatched, 0 flagged, 0 ambiguous, 0 outlying, 5 faint)\n"
    )
    expect run.exit_code == 0 and run.stdout == five_bright
  })
}

test "beside only four, they set the scale too" with scenarios {
  references = """
    x,y,magnitude
    24,11,17.06
    38,10,14.63
    51,12,16.8
    66,10,15.55
    11,28,17.3
    25,28,14.9
    38,27,16.64
    52,29,15.31
    66,28,16.92
    """
  with_tool(() => {
    write_file("known", references)
    run = run_command("- --references known", input: half_faint)
    expect run.stderr.ends_with(
      "from 9 reference stars (0 unmatched, 0 flagged, 0 ambiguous, 0 outlying)\n"
    )
    expect run.exit_code == 0 and run.stdout == four_bright
  })
}
