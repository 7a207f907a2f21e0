// The search command.
import server/scenarios { CommandResult, run_command, write_file }
import ../main { with_tool }
import ./helpers { header, refusal }

const catalog_1931: Str = embed "../../test/catalogs/1931.csv"
const catalog_1954: Str = embed "../../test/catalogs/1954.csv"
const around_pole: Str = embed "../../test/catalogs/around_pole.csv"
const catalog_in_pixels: Str = embed "../../test/catalogs/pixels.csv"

const sky_header = "{header.trim()},ra,dec,position_error\n"
const search_header = "catalog,distance,{sky_header}"

fn with_catalogs(scene: fn()) {
  with_tool(() => {
    write_file("1931.csv", catalog_1931)
    write_file("1954.csv", catalog_1954)
    write_file("pixels.csv", catalog_in_pixels)
    scene()
  })
}

// A search that lists these entries, each as its catalog, its distance and its id.
fn listing(entries: [(Str, Str, Int)]) -> CommandResult {
  rows = entries.map(((name, distance, id)) => {
    catalog = if name == "1931.csv" { catalog_1931 } else { catalog_1954 }
    "{name},{distance},{catalog.lines()[id]}\n"
  })

  CommandResult { stdout: search_header + rows.join("") }
}

test "a search lists the nearest first, across ra 0" with scenarios {
  with_catalogs(() => {
    expect run_command("search 1931.csv 1954.csv --near 0,60 --within 10") == listing([
      ("1954.csv", "0.509", 4),
      ("1931.csv", "0.805", 3),
      ("1931.csv", "2.546", 5),
      ("1931.csv", "7.422", 2),
      ("1954.csv", "7.422", 1),
      ("1931.csv", "9.000", 1),
    ])
    expect run_command("search 1931.csv --near 0,-60 --within 10") == listing([])
  })
}

test "without --near, it keeps the order of the catalogs and their rows" with scenarios {
  with_catalogs(() => {
    expect run_command("search 1954.csv 1931.csv --brighter-than 13 --unflagged") == listing([
      ("1954.csv", "", 1),
      ("1954.csv", "", 2),
      ("1931.csv", "", 1),
      ("1931.csv", "", 4),
    ])
    expect run_command("search 1954.csv --brighter-than -1.5") == listing([])
  })
}

test "a catalog that the program wrote can be searched, over the pole" with scenarios {
  with_tool(() => {
    write_file("pole", around_pole)
    rows = run_command("search pole --near 77,90 --within 35").stdout.lines()[1..]
    expect rows.map(row => row.split(',').list()[1..3].join(" "))
      == ["15.701 5", "15.862 4", "34.097 9"]
  })
}

test "a catalog that's named twice is searched once, but a copy is another" with scenarios {
  with_catalogs(() => {
    once = listing([("1931.csv", "", 3)])
    expect run_command("search 1931.csv ./1931.csv 1931.csv --brighter-than 12") == once
    write_file("a,b", catalog_1931)
    expect run_command("search 1931.csv a,b --brighter-than 12").stdout
      == "{once.stdout}\"a,b\",,{catalog_1931.lines()[3]}\n"
  })
}

test "a file that isn't a catalog stops the search before it prints" with scenarios {
  with_catalogs(() => {
    expect run_command("search 1931.csv pixels.csv --near 0,60 --within 10")
      == refusal(2, "pixels.csv: its header isn't that of a catalog with sky coordinates")
    expect run_command("search 1931.csv absent") == refusal(2, "absent: no such file or folder")
    write_file("damaged", catalog_1954.replace("-60.0", "-96.0"))
    expect run_command("search 1931.csv damaged --brighter-than 0")
      == refusal(2, "damaged: line 3: dec has to be a number from -90 to 90")
  })
}

test "a search's bad options are refused, and so are the image's" with scenarios {
  with_catalogs(() => {
    options = [
      "--near 0,60",
      "--within 10",
      "--near 0,60 --within 0",
      "--near 0,60 --within -1",
      "--near 0,60 --within nan",
      "--brighter-than nan",
      "--brighter-than",
      "--radius 5",
      "--map map",
    ]
    places = ["0", "0,", ",60", "0,60,1", "-1,60", "361,60", "0,91", "nan,60"]
    for line in options.map(option => "search 1931.csv {option}")
        + places.map(place => "search 1931.csv --within 10 --near {place}")
        + ["", "search", "--radius 5 search 1931.csv", "star search 1931.csv", "star --unflagged"] {
      run = run_command(line)
      expect run.exit_code == 2 and run.stdout == ""
    }
  })
}
