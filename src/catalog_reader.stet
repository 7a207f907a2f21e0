// Reads back a catalog that was saved with sky coordinates.
import csv
import ./flags { Flag }
import ./report { Column }
import ./sphere { Declination, RightAscension, SkyPlace }

pub data Row {
  place: SkyPlace,
  magnitude: F64?,
  is_flagged: Bool,
  // All of the cells, with commas between them. None of them needs quotes.
  cells: Text,
}

pub type CatalogError =
  | wrong_header
  | bad_csv(line: Int, kind: csv.ErrorKind)
  | bad_cell(line: Int, column: Column)

CatalogError is Shown {
  fn text(self) -> Text {
    match self {
      :wrong_header => "its header isn't that of a catalog with sky coordinates"
      :bad_csv(line, kind) => "line {line}: {kind.message()}"
      :bad_cell(line, column) => "line {line}: {column.name} has to be {expected_in(column)}"
    }
  }
}

pub type CatalogReader { lines: csv.LineReader, has_header: Bool, rows: List<Row> }

pub fn CatalogReader.new() -> CatalogReader {
  CatalogReader { lines: csv.line_reader(','), has_header: false, rows: [] }
}

pub fn CatalogReader.add_line(edit self, text: [u8]) {
  match @lines.add_line(text) {
    :need_input => {}
    :invalid(kind) => fail CatalogError.bad_csv(@lines.error_line(), kind)
    :row if @has_header => @rows.push(parse_row(@lines.row, @lines.line))
    :row => {
      if @lines.row != Column.all.map(column => "{column.name}") { fail CatalogError.wrong_header }
      @has_header = true
    }
  }
}

pub fn CatalogReader.finish(take self) -> List<Row> {
  if @lines.end() is :invalid(kind) { fail CatalogError.bad_csv(@lines.error_line(), kind) }
  if not @has_header { fail CatalogError.wrong_header }
  @rows
}

fn parse_row(cells: [Text], line: Int) -> Row {
  if cells.size != Column.all.size { fail CatalogError.bad_csv(line, :wrong_cell_count) }
  for column in Column.all {
    if not is_valid(column, cells[Int(column)]) { fail CatalogError.bad_cell(line, column) }
  }

  ra = number_in(cells[Int(Column.ra)]) else panic("it's valid")
  dec = number_in(cells[Int(Column.dec)]) else panic("it's valid")
  Row {
    place: SkyPlace { ra, dec },
    magnitude: number_in(cells[Int(Column.magnitude)]),
    is_flagged: not cells[Int(Column.flags)].is_empty(),
    cells: cells.join(","),
  }
}

fn is_valid(column: Column, cell: Str) -> Bool {
  match column {
    :magnitude | :magnitude_error => cell.is_empty() or number_in(cell) is not none
    :flags => cell.is_empty() or cell.split(' ').all(word => Flag.from_name(word) is not none)
    :ra => number_in(cell) is some(ra) and RightAscension.of(ra) is not none
    :dec => number_in(cell) is some(dec) and Declination.of(dec) is not none
    else => number_in(cell) is not none
  }
}

table expected_in(column: Column) -> Str {
  :magnitude or :magnitude_error => "a number, or empty"
  :flags                         => "the names of flags, with a space between them"
  :ra                            => "a number from 0 to 360"
  :dec                           => "a number from -90 to 90"
  else                           => "a number"
}

fn number_in(cell: Str) -> F64? {
  number = try cell.to_float()
  if number.is_finite() { number } else { none }
}
