test "columns are found by name, and others are ignored" {
  expect parse_references("name,magnitude,y,x\nVega, 0.03, 2.5, 7\n")
    == [Reference { x: 7.0, y: 2.5, magnitude: 0.03 }]
}

test "a reference needs a place and a real magnitude" {
  expect parse_references(
    each(
      "x,y\n1,2\n",
      "x,y,magnitude\n1,2,99\n",
      "x,y,magnitude\n1,2,50.1\n",
      "x,y,magnitude\n1,2,-50.1\n",
      "x,y,magnitude\nnan,2,9\n",
    )
  ) fails csv.RecordError { .. }
}

test "a reference may state an error, from 0 to 10" {
  references =
    parse_references("magnitude_error,x,y,magnitude\n0,1,2,9\n 10 ,1,2,9\n,1,2,9\n ,1,2,9\n")
  expect references.map(reference => reference.magnitude_error) == [0.0, 10.0, none, none]
}

test "any other error is refused, with its column and line" {
  cell = each("-0.001", "10.001", "99", "nan", "inf", "1e999", "none", "null", "NA", "-", "0.1mag")
  expect parse_references(
    "x,y,magnitude,magnitude_error\n1,2,9,0.1\n1,2,9,{cell}\n"
  ) fails csv.RecordError { column: "magnitude_error", line: 3, .. }
}

test "a reference gives x and y, or ra and dec, or all four" {
  cells = ["1", "2", "3", "4"].map(cell => each("", cell))
  text = "x,y,ra,dec,magnitude\n1,2,,,9\n\n,,,,\n{cells.join(",")},9\n"
  missing = match cells.join("") {
    "12" | "34" | "1234" => ""
    "" | "2" | "234" => "x"
    "1" | "134" => "y"
    "4" | "14" | "24" | "124" => "ra"
    else => "dec"
  }

  references = parse_references(text) catch e {
    expect "{e}".starts_with("{missing}: ") and "{e}".ends_with("on line 5")
    return
  }

  expect missing == "" and references.size == 2
}

test "without an ra, the columns x and y are still needed" {
  expect parse_references(each("", "magnitude\n", "y,dec,magnitude\n")) fails csv.RecordError {
    column: "x",
    line: 1,
    ..,
  }
}

test "references may do without the columns x and y" {
  expect parse_references("dec,ra,magnitude\n-90,0,9\n 90 , 360 ,9\n") == [
    Reference { ra: 0.0, dec: -90.0, magnitude: 9.0 },
    Reference { ra: 360.0, dec: 90.0, magnitude: 9.0 },
  ]
}

test "a place that isn't on the sky is refused, with its column and line" {
  expect parse_references(
    "ra,dec,magnitude\n{each("-0.001", "360.001", "nan", "inf", "5:34:32")},0,9\n"
  ) fails csv.RecordError { column: "ra", line: 2, .. }
  expect parse_references(
    "ra,dec,magnitude\n0,{each("-90.001", "90.001", "nan")},9\n"
  ) fails csv.RecordError { column: "dec", line: 2, .. }
}

type Place = Int where 0 <= it < 8

test "matching agrees with a search of every entry" (
  spots: List<(Place, Place)>,
  x: Place,
  y: Place,
) {
  squares = spots.map(((spot_x, spot_y)) => (spot_x - x).pow(2) + (spot_y - y).pow(2))
  points = spots.map(((spot_x, spot_y)) => Point { x: F64(spot_x), y: F64(spot_y) })
  nearest = nearest_points(points, [Reference { x: F64(x), y: F64(y), magnitude: 9.0 }], 2.0)
  expect nearest[0].map(index => squares[index]) == squares.filter(square => square <= 4).min()
}
