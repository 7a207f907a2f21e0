import random

fn row_at(ra: F64, dec: F64, name: Str) -> Row {
  Row { place: SkyPlace { ra, dec }, magnitude: 12.0, is_flagged: false, cells: name }
}

fn listed(rows: [Row], query: Query) -> Text {
  var hits = hits_in(0, rows, query)
  sort_nearest_first(edit hits)
  hits.map(hit => hit.cells).join(" ")
}

fn near(ra: F64, dec: F64, radius: F64) -> Query {
  Query { cone: Cone { center: SkyPlace { ra, dec }, radius } }
}

test "an entry has to pass every option that's given" {
  plain = row_at(10.0, 10.0, "plain")
  rows = [
    Row { ..plain, magnitude: 13.0, cells: "faint" },
    row_at(10.0, 11.0, "far"),
    Row { ..plain, magnitude: none, cells: "dark" },
    Row { ..plain, is_flagged: true, cells: "flagged" },
    plain,
  ]

  expect listed(rows, Query {}) == "faint far dark flagged plain"
  expect listed(rows, Query { brighter_than: 13.0 }) == "far flagged plain"
  expect listed(rows, Query { unflagged: true }) == "faint far dark plain"
  expect listed(rows, near(10.0, 10.0, 1.0)) == "faint dark flagged plain"
  expect listed(rows, near(10.0, 10.0, 1e300)) == "faint dark flagged plain far"
  expect listed(rows, Query { ..near(10.0, 10.0, 1.0), brighter_than: 13.0, unflagged: true })
    == "plain"
}

// Degrees, as they're read from a catalog's seven decimals.
fn degrees(units: Int) -> F64 { F64.from_decimal(units, -7) }

test "entries that are exactly at the limit are listed, in their own order" {
  var rng = random.new(each(0..300))
  (gap, ra, dec) = (1 + rng.below(100_000), rng.below(3_600_000_000), rng.below(899_000_000))
  limit = F64.from_decimal(36 * gap, -5)

  // The pairs are along a meridian, across ra 0 on the equator, and on both sides of a pole.
  ((center_ra, center_dec), first, second) = each(
    ((ra, dec), (ra, dec + gap), (ra, dec - gap)),
    ((each(0, 3_600_000_000), 0), (gap, 0), (3_600_000_000 - gap, 0)),
    ((ra, 900_000_000), (dec, 900_000_000 - gap), (3 * dec, 900_000_000 - gap)),
    ((ra, -900_000_000), (dec, gap - 900_000_000), (3 * dec, gap - 900_000_000)),
  )

  rows = [(first, "a"), (second, "b"), (first, "c")].map((((east, north), name)) => {
    row_at(degrees(east), degrees(north), name)
  })

  expect listed(rows, near(degrees(center_ra), degrees(center_dec), limit)) == "a b c"
  expect listed(rows, near(degrees(center_ra), degrees(center_dec), limit - 2e-6)) == ""
}

test "entries that would print the same distance still go nearest first" {
  rows = [row_at(0.0, 0.0010001, "second"), row_at(0.0, 0.001, "first")]
  expect listed(rows, near(0.0, 0.0, 10.0)) == "first second"
}
