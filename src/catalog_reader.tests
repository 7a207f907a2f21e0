import random
import ./camera { camera_at, image_center, random_point }
import ./plate { Plate }
import ./report { catalog_csv }
import ./samples { entry_at, random_place }

const header = Column.all.map(column => "{column.name}").join(",")

const row =
  "1,10.2,7.1,0.02,0.02,12.5000,0.03,6309.5,144,141.9,25,1.15,1.08,-7.6,0,,359.9950000,60.0,0.06"

fn parse(text: Str) -> List<Row> {
  var reader = CatalogReader.new()
  for line in text.lines() { reader.add_line(line) }
  reader.finish()
}

fn row_with(column: Column, cell: Str) -> Text {
  var cells = row.split(',').map(each => "{each}")
  cells[Int(column)] = cell
  cells.join(",")
}

test "a row has its place, its magnitude and its cells" {
  place = SkyPlace { ra: 359.995, dec: 60.0 }
  expect parse("{header}\n") == []
  expect parse(each("{header}\n{row}", "\u{feff}{header}\r\n\r\n{row_with(:flags, `""`)}\r\n"))
    == [Row { place, magnitude: 12.5, is_flagged: false, cells: row }]
}

test "any other header is refused" {
  expect parse(
    each(
      "",
      row,
      header.trim_suffix(",ra,dec,position_error"),
      "catalog,distance,{header}",
      header.replace("ra,dec", "dec,ra"),
    )
  ) fails :wrong_header
}

test "a damaged row is refused, with its line" {
  damaged = each(row[..40], "{row},", row_with(:x, `1"`), row_with(:x, `"1`))
  expect parse("{header}\n{row}\n\n{damaged}\n") fails :bad_csv(4, _)
}

test "so is a damaged cell, in any column" {
  (column, cell) = (each(Column.all), each("x", "nan", "inf", "1e999", " ", `"1,2"`, "\"edge\n\""))
  _ = parse("{header}\n{row}\n{row_with(column, cell)}\n") catch e {
    expect e == :bad_cell(3, column)
    return
  }

  expect false
}

test "a place has to be on the sky" {
  expect parse("{header}\n{row_with(:ra, each("", "-0.1", "360.1"))}") fails :bad_cell(2, :ra)
  expect parse("{header}\n{row_with(:dec, each("", "-90.1", "90.1"))}") fails :bad_cell(2, :dec)
}

test "what's written can be read back" (flag_lists: List<List<Flag>>, seed: Int) {
  var rng = random.new(seed)
  middle = random_place(edit rng)
  view = camera_at(middle.ra, middle.dec, 1.0, edit rng)
  plate = Plate.fit(List.filled_by(5, _ => view.anchor_at(random_point(edit rng))), image_center)
  entries = flag_lists.map(flags => entry_at(1000.0 * rng.float(), 7.0, 1e20 * rng.normal(), flags))
  catalog = catalog_csv(entries, none, plate)
  rows = parse(catalog)
  expect rows.map(each => each.cells) == catalog.lines()[1..].map(line => "{line}")
  for at, entry in entries {
    expect rows[at].is_flagged == not entry.flags.is_empty() and rows[at].magnitude is none
    expect rows[at].place.arcseconds_to(view.place_at(entry.centroid.point)) < 0.0003
  }
}
