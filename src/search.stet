// Chooses the entries that a search lists, and their order.
import csv
import ./catalog_reader { Row }
import ./report { Column }
import ./sphere { SkyPlace }

// Distances are compared in whole steps. Otherwise rounding would break ties, and lose entries that
// are exactly at the limit. A step is far finer than a catalog's places.
const steps_per_arcsecond = 1e6

// The sky within so many arcseconds of a place.
pub data Cone { center: SkyPlace, radius: F64 }

pub data Query { cone: Cone? = none, brighter_than: F64? = none, unflagged: Bool = false }

// An entry that passed. `catalog` is its file's position on the command line, and `distance` is in
// arcseconds from the cone's center, if there's a cone.
pub data Hit { catalog: Int, distance: F64?, cells: Text }

pub fn hits_in(catalog: Int, rows: [Row], query: Query) -> List<Hit> {
  rows.filter(row => passes(row, query)).map(row => hit_of(catalog, row, query))
}

fn passes(row: Row, query: Query) -> Bool {
  if query.unflagged and row.is_flagged { return false }
  if query.brighter_than is some(limit) {
    magnitude = row.magnitude else return false
    if not (magnitude < limit) { return false }
  }

  cone = query.cone else return true
  F64(steps_in(cone.center.arcseconds_to(row.place))) / steps_per_arcsecond <= cone.radius
}

fn hit_of(catalog: Int, row: Row, query: Query) -> Hit {
  Hit {
    catalog,
    distance: query.cone.map(cone => cone.center.arcseconds_to(row.place)),
    cells: row.cells,
  }
}

fn steps_in(arcseconds: F64) -> Int {
  (arcseconds * steps_per_arcsecond).round().to_int()
    else panic("a distance is at most 180 degrees")
}

// Hits that are equally near, or have no distance, keep their order.
pub fn sort_nearest_first(edit hits: List<Hit>) {
  hits.sort_by_int(hit => steps_in(hit.distance else 0.0))
}

// Passes the CSV to `add` a row at a time. `names` are the catalogs'.
pub fn write_hits<E>(hits: [Hit], names: [Text], add: fn(Str) fails E) {
  var writer = csv.Writer.for_programs(',', line_ending: :lf)
  writer.write_row(["catalog", "distance"] + Column.all.map(column => "{column.name}"))
  add(writer.take_text())
  for hit in hits {
    writer.write_cell(names[hit.catalog])
    writer.write_cell(hit.distance.map(distance => distance.to_fixed(3)) else "")
    for cell in hit.cells.split(',') { writer.write_cell(cell) }
    add(writer.take_text())
  }
}
