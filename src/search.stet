// Chooses the entries that a search lists, and their order.
import csv
import ./catalog_reader { Row }
import ./report { Column }
import ./sphere { SkyPlace }

// Distances are compared in whole steps. Otherwise rounding would break ties, and lose entries that
// are exactly at the limit. A step is far finer than a catalog's places.
const steps_per_arcsecond = 1e6

// The sky within so many arcseconds of a place.
pub data Cone { center: SkyPlace, radius: F64 }

pub data Query { cone: Cone? = none, brighter_than: F64? = none, unflagged: Bool = false }

// An entry that passed. `catalog` is its file's position on the command line, and `distance` is in
// arcseconds from the cone's center, if there's a cone. `steps` is that distance, or else 0.
pub data Hit { catalog: Int, distance: F64?, steps: Int, cells: Text }

// Whether an entry passes every option that was given.
spec fn is_wanted(row: Row, query: Query) -> Bool {
  not (query.unflagged and row.is_flagged)
    and (if query.brighter_than is some(limit) { row.magnitude is some(own) and own < limit })
    and (if query.cone is some(cone) {
      F64(steps_in(cone.center.arcseconds_to(row.place))) / 1e6 <= cone.radius
    })
}

pub fn hits_in(catalog: Int, rows: [Row], query: Query) -> List<Hit> {
  // Each entry that passes is there once, in the catalog's order, and no other is.
  claim identical(
    result,
    rows.filter(row => is_wanted(row, query)).map(row => hit_of(catalog, row, query)),
  )

  rows.filter(row => passes(row, query)).map(row => hit_of(catalog, row, query))
}

fn passes(row: Row, query: Query) -> Bool {
  claim result == is_wanted(row, query)

  if query.unflagged and row.is_flagged { return false }
  if query.brighter_than is some(limit) {
    magnitude = row.magnitude else return false
    if not (magnitude < limit) { return false }
  }

  cone = query.cone else return true
  F64(steps_in(cone.center.arcseconds_to(row.place))) / steps_per_arcsecond <= cone.radius
}

fn hit_of(catalog: Int, row: Row, query: Query) -> Hit {
  claim result.catalog == catalog and result.cells == row.cells
  claim match query.cone {
    some(cone) => identical(result.distance, some(cone.center.arcseconds_to(row.place)))
      and result.steps == steps_in(cone.center.arcseconds_to(row.place))
    none => result.distance is none and result.steps == 0
  }

  distance = query.cone.map(cone => cone.center.arcseconds_to(row.place))
  Hit { catalog, distance, steps: distance.map(far => steps_in(far)) else 0, cells: row.cells }
}

fn steps_in(arcseconds: F64) -> Int {
  (arcseconds * steps_per_arcsecond).round().to_int()
    else panic("a distance is at most 180 degrees")
}

// Hits that are equally near, or have no distance, keep their order.
pub fn sort_nearest_first(edit hits: List<Hit>) {
  claim is_permutation(hits, old hits)
  claim hits.sorted((a, b) => a.steps < b.steps)
  claim keeps_ties(hits, old hits, (a, b) => a.steps < b.steps)

  hits.sort_by_int(hit => hit.steps)
}

// Passes the CSV to `add` a row at a time. `names` are the catalogs'.
pub fn write_hits<E>(hits: [Hit], names: [Text], add: fn(Str) fails E) {
  var writer = csv.Writer.for_programs(',', line_ending: :lf)
  writer.write_row(["catalog", "distance"] + Column.all.map(column => "{column.name}"))
  add(writer.take_text())
  for hit in hits {
    writer.write_cell(names[hit.catalog])
    writer.write_cell(hit.distance.map(distance => distance.to_fixed(3)) else "")
    for cell in hit.cells.split(',') { writer.write_cell(cell) }
    add(writer.take_text())
  }
}
