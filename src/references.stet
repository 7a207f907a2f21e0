// Reads the reference stars, and finds each of them in the catalog.
import csv
import ./shape { Point }
import ./sphere { Declination, RightAscension, SkyPlace }

type Coordinate = F64 where it.is_finite(), "has to be a finite number"

// This takes in the Sun and the faintest galaxy, and refuses the 99 that often means "unknown".
pub type Magnitude = F64 where -50.0 <= it <= 50.0, "has to be from -50 to 50"

pub type MagnitudeError = F64 where 0.0 <= it <= 10.0, "has to be from 0 to 10"

// It has x and y, or ra and dec, or all four. An optional field is none if its cell is empty, or
// there's no such column.
pub data Reference {
  x: Coordinate? = none,
  y: Coordinate? = none,
  ra: RightAscension? = none,
  dec: Declination? = none,
  magnitude: Magnitude,
  magnitude_error: MagnitudeError? = none,
}
  where ra is not none or dec is none, "ra: is needed with dec",
    dec is not none or ra is none, "dec: is needed with ra",
    x is not none or (y is none and ra is not none), "x: is empty, but must be a number",
    y is not none or x is none, "y: is empty, but must be a number"

Reference is csv.Csv

pub fn Reference.point(self) -> Point? { Point { x: try @x, y: try @y } }

pub fn Reference.place(self) -> SkyPlace? { SkyPlace { ra: try @ra, dec: try @dec } }

pub fn parse_references(text: Str) -> List<Reference> {
  // Only references that have places on the sky can do without pixels.
  allow_missing: List<Str> = if csv.named_reader(text, ',').names.any(name => name.trim() == "ra") {
    ["x", "y", "ra", "dec", "magnitude_error"]
  } else {
    ["ra", "dec", "magnitude_error"]
  }

  csv.decode<Reference>(text, ',', csv.RecordOptions { trim_cells: true, allow_missing })
}

// Returns the index of the nearest point to each reference, if one is within `radius`.
pub fn nearest_points(points: [Point], references: [Reference], radius: F64) -> List<Int?> {
  by_x = List.filled_by(points.size, index => index).sorted_by(index => points[index].x)
  references.map(reference => {
    place = try reference.point()
    from = by_x.partition_point(index => points[index].x < place.x - radius)
    to = by_x.partition_point(index => points[index].x <= place.x + radius)

    // Most are ruled out by their rows, which is quicker than working out their distances.
    near = by_x[from..to].filter(index => {
      (points[index].y - place.y).abs() <= radius and points[index].distance_to(place) <= radius
    })

    near.min_by(index => points[index].distance_to(place))
  })
}
