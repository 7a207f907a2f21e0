// Writes the catalog as text.
import csv
import printf
import ./catalog { Entry }

type Column =
  | id
  | x
  | y
  | x_error
  | y_error
  | flux
  | flux_error
  | sky
  | area
  | major
  | minor
  | angle
  | flags

// Entries are numbered from 1.
pub fn catalog_csv(entries: [Entry]) -> Text {
  var writer = csv.Writer.for_programs(',', line_ending: :lf)
  writer.write_row(Column.all.map(column => "{column.name}"))
  for index, entry in entries {
    writer.write_row(Column.all.map(column => cell(column, index + 1, entry)))
  }

  writer.take_text()
}

fn cell(column: Column, id: Int, entry: Entry) -> Text {
  match column {
    :id => "{id}"
    :x => fixed(entry.centroid.point.x, 3)
    :y => fixed(entry.centroid.point.y, 3)
    :x_error => error_text(entry.centroid.x_error)
    :y_error => error_text(entry.centroid.y_error)
    :flux => count_text(entry.light.flux)
    :flux_error => error_text(entry.light.flux_error)
    :sky => count_text(entry.light.sky)
    :area => "{entry.source.pixels.size}"
    :major => fixed(entry.shape.major, 2)
    :minor => fixed(entry.shape.minor, 2)
    :angle => fixed(entry.shape.angle, 1)
    :flags => entry.flags.map(flag => "{flag.name}").join(" ")
  }
}

fn count_text(count: F64) -> Text { printf.format_double(count, 'g', 7) }

// Three significant digits, so that a small error isn't shown as none at all.
fn error_text(error: F64) -> Text { printf.format_double(error, 'g', 3) }

// Adding 0 turns -0 into 0.
fn fixed(value: F64, places: Int) -> Text { (value.round_to(places) + 0.0).to_fixed(places) }

expect fixed(-0.001, 1) == "0.0"
