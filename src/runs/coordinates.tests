// The sky coordinates that reference stars set.
import server/scenarios { CommandResult, read_file, run_command, write_file }
import ../main { with_tool }
import ./helpers { header, refusal }

const ten_stars: Str = embed "../../test/plates/ten_stars.txt"
const two_long_rows: Str = embed "../../test/plates/two_long_rows.txt"
const three_in_a_row: Str = embed "../../test/plates/three_in_a_row.txt"
const vignetted: Str = embed "../../test/plates/vignetted.txt"
const across_ra_0: Str = embed "../../test/catalogs/across_ra_0.csv"
const around_pole: Str = embed "../../test/catalogs/around_pole.csv"
const one_misplaced: Str = embed "../../test/catalogs/one_misplaced.csv"
const two_long_rows_catalog: Str = embed "../../test/catalogs/two_long_rows.csv"
const oblong_pixels: Str = embed "../../test/catalogs/oblong_pixels.csv"

fn run_with_places(rows: Str, options: Str = "") -> CommandResult {
  write_file("known", "x,y,ra,dec,magnitude\n{rows}\n")
  run_command("- --references known --saturation 20000 {options}", input: ten_stars)
}

test "each entry gets its place on the sky, also across ra 0" with scenarios {
  references = """
    9,9,0.018203,20.498456,12.11
    61,9,359.995342,20.48653,11.8
    11,46,0.008115,20.513503,12.39
    61,46,359.986453,20.501516,12.75
    36,27,0.001423,20.499142,7.99
    69,27,359.986948,20.492404,12.55
    34,46,,,12.24
    """
  with_tool(() => {
    expect run_with_places(references) == CommandResult {
      stdout: across_ra_0,
      stderr: "starcat: sky fit from 4 reference stars, scatter 0.0416 arcseconds (0 misplaced)\n"
        + "starcat: zero point 21.9881 +/- 0.01 from 5 reference stars "
        + "(0 unmatched, 2 flagged, 0 ambiguous, 0 outlying)\n",
    }
  })
}

test "columns for places change nothing while they're empty" with scenarios {
  with_tool(() => {
    write_file("pixels", "x,y,magnitude\n9,9,12.11\n")
    run = run_with_places("9,9,,,12.11")
    expect run.stdout.starts_with(header)
    expect run == run_command("- --references pixels --saturation 20000", input: ten_stars)
  })
}

test "a reference with an ra needs a dec" with scenarios {
  references = """
    9,9,83.811574,-5.386812,12.11
    61,9,83.825619,-5.383296,11.8
    11,46,83.814667,-5.3968,12.39
    61,46,83.828079,,12.75
    34,46,83.821047,-5.39507,12.24
    """
  with_tool(() => {
    expect run_with_places(references) == refusal(2, "known: dec: is needed with ra, on line 5")
  })
}

test "references without pixels are placed, and set the scale too, also around a pole"
    with scenarios {
  references = """
    9,9,28.11084,89.983932,12.11
    61,9,127.9537,89.978645,11.8
    11,46,298.473084,89.986528,12.39
    61,46,186.601562,89.980274,12.75
    ,,87.323145,89.987045,12.55
    ,,2.614094,89.995588,12.99
    ,,231.026345,89.990524,12.24
    ,,140.406002,89.995597,7.99
    ,,334.142224,-89.987677,13.31
    ,,155.652333,89.93241,11
    """
  with_tool(() => {
    expect run_with_places(references) == CommandResult {
      stdout: around_pole,
      stderr: "starcat: sky fit from 7 reference stars, scatter 0.284 arcseconds (0 misplaced)\n"
        + "starcat: zero point 21.9918 +/- 0.0091 from 7 reference stars "
        + "(2 unmatched, 1 flagged, 0 ambiguous, 0 outlying)\n",
    }
  })
}

test "references with pixels at one end place the rest, and not the faint ones beside them"
    with scenarios {
  references = """
    x,y,ra,dec,magnitude
    12,12,83.7799911,-5.4094511,14.4
    13,29,83.7787029,-5.4048913,14.3
    27,11,83.7838024,-5.4083353,14.29
    28,29,83.7826128,-5.4035918,15.18
    44,10,83.7883369,-5.4070186,14.63
    44,27,83.7868193,-5.4027275,15.02
    ,,83.7922515,-5.4049068,14.43
    ,,83.7905598,-5.4006641,15.14
    ,,83.7969436,-5.4039499,15.38
    ,,83.7954784,-5.3993954,15.02
    ,,83.8012012,-5.4017693,14.92
    ,,83.7997137,-5.3975771,14.5
    ,,83.8047729,-5.4004086,14.49
    ,,83.8037029,-5.3957606,14.91
    ,,83.8093049,-5.3994229,15.13
    ,,83.8074104,-5.3949671,14.57
    ,,83.8131168,-5.3976407,14.86
    ,,83.8116497,-5.3929131,14.69
    ,,83.8175577,-5.3961599,14.48
    ,,83.8156307,-5.3914133,15.34
    ,,83.822003,-5.3942029,15.35
    ,,83.8205826,-5.3901685,14.6
    """
  too_faint = """
    ,,83.8151153,-5.3922406,19.5
    ,,83.8214003,-5.3951181,19.5
    ,,83.8199808,-5.3910979,19.5
    """
  (others, unmatched) = each(("", 0), (too_faint, 3))
  with_tool(() => {
    write_file("known", "{references}\n{others}")
    run = run_command("- --references known", input: two_long_rows)
    expect run.stderr.contains("sky fit from 22 reference stars")
    expect run.stderr.contains("({unmatched} unmatched")
    expect run.exit_code == 0 and run.stdout == two_long_rows_catalog
  })
}

test "a misplaced reference sets neither the sky coordinates nor the scale" with scenarios {
  references = """
    9,9,83.811456,-5.38714,12.11
    35,8,83.818346,-5.384781,12.55
    61,9,83.825354,5.383084,11.8
    11,46,83.814935,-5.397001,12.39
    61,46,83.828193,-5.392765,12.75
    34,46,83.821243,-5.395026,12.24
    """
  with_tool(() => {
    expect run_with_places(references) == CommandResult {
      stdout: one_misplaced,
      stderr: "starcat: sky fit from 5 reference stars, scatter 0.0314 arcseconds (1 misplaced)\n"
        + "starcat: zero point 21.9923 +/- 0.019 from 5 reference stars "
        + "(0 unmatched, 0 flagged, 0 ambiguous, 0 outlying)\n",
    }
  })
}

test "nothing is written if too few references give both pixels and places" with scenarios {
  references = """
    9,9,83.811574,-5.386812,12.11
    61,9,83.825619,-5.383296,11.8
    11,46,83.814667,-5.3968,12.39
    36,27,83.820174,-5.389896,7.99
    ,,83.81855,-5.384721,12.55
    ,,83.828079,-5.393079,12.75
    ,,83.821047,-5.39507,12.24
    """
  with_tool(() => {
    expect run_with_places(references, "--map map")
      == refusal(1, "no sky fit from 3 usable reference stars, since it needs 4 (0 misplaced)")
    expect read_file("map") is none
  })
}

test "references whose stars are in a line give no catalog" with scenarios {
  sky = "1 ".repeat(25) + "\n"
  stars = [900, 800, 700, 600].map(peak => "1 1 90 {peak} 90 1 ").join("")
  image = sky.repeat(3) + "1 {stars}\n" + sky.repeat(3)
  with_tool(() => {
    write_file("known", "x,y,ra,dec,magnitude\n4,3,1,0,9\n10,3,2,0,9\n16,3,3,0,9\n22,3,4,0,9\n")
    expect run_command("- --radius 2 --references known", input: image) == refusal(
      1,
      "no sky fit from 4 usable reference stars, since they're within a pixel of a straight line "
        + "(0 misplaced)",
    )
  })
}

test "a sky fit whose pixels are near enough to square is kept" with scenarios {
  references = """
    x,y,ra,dec,magnitude
    8,8,83.814613,-5.39349,12.0
    35,8,83.826507,-5.388607,12.0
    22,17,83.817565,-5.383063,12.0
    9,28,83.808428,-5.376157,12.0
    35,28,83.820229,-5.372263,12.0
    """
  with_tool(() => {
    write_file("known", references)
    run = run_command("- --references known", input: vignetted)
    expect run.exit_code == 0 and run.stdout == oblong_pixels
    expect run.stderr.contains("sky fit from 5 reference stars")
  })
}

test "nothing is written if a reference that nothing checks stretches the pixels" with scenarios {
  // The last is a degree off.
  references = """
    x,y,ra,dec,magnitude
    8,8,83.815625,-5.396259,12.0
    22,8,83.821598,-5.394095,12.0
    35,8,83.827704,-5.391882,12.0
    22,28,83.81839,-4.385458,12.0
    """
  with_tool(() => {
    write_file("known", references)
    expect run_command("- --references known --map map", input: three_in_a_row) == refusal(
      1,
      "no sky fit from 4 usable reference stars, since they make a pixel far from square: "
        + "over twice as long one way as another (0 misplaced)",
    )
    expect read_file("map") is none
  })
}
