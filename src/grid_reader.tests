import ./grid { Pixel }
import ./samples { parse_grid }

test "reads rows of numbers, with spaces or commas between them" {
  counts = parse_grid("# plate 12\n 1\t2.5  -3 # first row\n\n4, 5e2,NaN\n")
  expect counts.width == 3 and counts.height == 2
  expect counts.at(Pixel { x: 1, y: 0 }) == 2.5
  expect counts.at(Pixel { x: 2, y: 0 }) == -3.0
  expect counts.at(Pixel { x: 1, y: 1 }) == 500.0
  expect counts.at(Pixel { x: 2, y: 1 }).is_nan()
}

test "says where a grid is damaged" {
  expect parse_grid("# nothing\n") fails :empty
  expect parse_grid("1 2\n\n3 x") fails :bad_number(3, 2)
  expect parse_grid("1,,2") fails :bad_number(1, 2)
  expect parse_grid("inf") fails :bad_number(1, 1)
  expect parse_grid("1 -1e101") fails :too_large(1, 2)
  expect parse_grid("1 2\n3") fails :uneven_row(2, 1, 2)
}

table Ending | bytes: Str {
  lf         | "\n"
  cr_lf      | "\r\n"
  cr         | "\r"
}

table Separator   | bytes: Str {
  space           | " "
  tab             | "\t"
  comma           | ","
  comma_and_space | ", "
}

data Row { counts: [i16; 3], separator: Separator, has_comment: Bool, ending: Ending }

test "each count is read at its place, however the rows are laid out" (
  first: Row,
  rest: List<Row>,
) {
  rows = [first] + rest
  var text = ""
  for row in rows {
    text.add(row.counts.map(count => "{count}").join(row.separator.bytes))
    if row.has_comment { text.add(" # 7, 8") }
    text.add(row.ending.bytes)
  }

  expect parse_grid(text) == Grid.from_pixels(3, rows.size, at => F64(rows[at.y].counts[at.x]))
  expect parse_grid("{text}1 x 3") fails :bad_number(line, 2) and line == rows.size + 1
}
