// Reads the reference stars, and finds each of them in the catalog.
import csv
import ./shape { Point }

type Coordinate = F64 where it.is_finite(), "has to be a finite number"

// This takes in the Sun and the faintest galaxy, and refuses the 99 that often means "unknown".
pub type Magnitude = F64 where -50.0 <= it <= 50.0, "has to be from -50 to 50"

pub type MagnitudeError = F64 where 0.0 <= it <= 10.0, "has to be from 0 to 10"

pub data Reference {
  x: Coordinate,
  y: Coordinate,
  magnitude: Magnitude,
  // This is none if its cell is empty, or there's no such column.
  magnitude_error: MagnitudeError? = none,
}

Reference is csv.Csv

pub fn parse_references(text: Str) -> List<Reference> {
  options = csv.RecordOptions { trim_cells: true, allow_missing: ["magnitude_error"] }
  csv.decode<Reference>(text, ',', options)
}

// Returns the index of the nearest point to each reference, if one is within `radius`.
pub fn nearest_points(points: [Point], references: [Reference], radius: F64) -> List<Int?> {
  by_x = List.filled_by(points.size, index => index).sorted_by(index => points[index].x)
  references.map(reference => {
    place = Point { x: reference.x, y: reference.y }
    from = by_x.partition_point(index => points[index].x < place.x - radius)
    to = by_x.partition_point(index => points[index].x <= place.x + radius)
    near = by_x[from..to].filter(index => points[index].distance_to(place) <= radius)
    near.min_by(index => points[index].distance_to(place))
  })
}
