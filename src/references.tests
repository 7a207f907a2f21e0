test "columns are found by name, and others are ignored" {
  expect parse_references("name,magnitude,y,x\nVega, 0.03, 2.5, 7\n")
    == [Reference { x: 7.0, y: 2.5, magnitude: 0.03 }]
}

test "a reference needs a place and a real magnitude" {
  expect parse_references(
    each(
      "x,y\n1,2\n",
      "x,y,magnitude\n1,2,99\n",
      "x,y,magnitude\n1,2,50.1\n",
      "x,y,magnitude\n1,2,-50.1\n",
      "x,y,magnitude\nnan,2,9\n",
    )
  ) fails csv.RecordError { .. }
}

test "a reference may state an error, from 0 to 10" {
  references =
    parse_references("magnitude_error,x,y,magnitude\n0,1,2,9\n 10 ,1,2,9\n,1,2,9\n ,1,2,9\n")
  expect references.map(reference => reference.magnitude_error) == [0.0, 10.0, none, none]
}

test "any other error is refused, with its column and line" {
  cell = each("-0.001", "10.001", "99", "nan", "inf", "1e999", "none", "null", "NA", "-", "0.1mag")
  expect parse_references(
    "x,y,magnitude,magnitude_error\n1,2,9,0.1\n1,2,9,{cell}\n"
  ) fails csv.RecordError { column: "magnitude_error", line: 3, .. }
}

type Place = Int where 0 <= it < 8

test "matching agrees with a search of every entry" (
  spots: List<(Place, Place)>,
  x: Place,
  y: Place,
) {
  squares = spots.map(((spot_x, spot_y)) => (spot_x - x).pow(2) + (spot_y - y).pow(2))
  points = spots.map(((spot_x, spot_y)) => Point { x: F64(spot_x), y: F64(spot_y) })
  nearest = nearest_points(points, [Reference { x: F64(x), y: F64(y), magnitude: 9.0 }], 2.0)
  expect nearest[0].map(index => squares[index]) == squares.filter(square => square <= 4).min()
}
