// Writes the catalog as text.
import csv
import printf
import ./astrometry { Fit }
import ./catalog { Entry }
import ./grid { Pixel }
import ./misplaced { NoFit }
import ./photometry { Photometry }
import ./plate { Plate, Position }
import ./scale { Calibration, Estimate, Scale }
import ./sources { Owners }

// The significant digits of a count, unless its error calls for more.
const count_digits = 7

const degree_places = 7

pub type Column =
  | id
  | x
  | y
  | x_error
  | y_error
  | magnitude
  | magnitude_error
  | flux
  | flux_error
  | sky
  | area
  | major
  | minor
  | angle
  | sets_scale
  | flags
  | ra
  | dec
  | position_error

// Entries are numbered from 1. Without a scale, their magnitudes are left empty. Without a plate,
// the columns end with the flags.
pub fn catalog_csv(entries: [Entry], scale: Scale?, plate: Plate? = none) -> Text {
  columns = Column.all.filter(column => plate is not none or Int(column) <= Int(Column.flags))
  var writer = csv.Writer.for_programs(',', line_ending: :lf)
  writer.write_row(columns.map(column => "{column.name}"))
  for index, entry in entries {
    position = plate.map(known => known.position_of(entry.centroid))
    writer.write_row(columns.map(column => cell(column, index, entry, scale, position)))
  }

  writer.take_text()
}

fn cell(column: Column, index: Int, entry: Entry, scale: Scale?, position: Position?) -> Text {
  magnitude = if scale is some(known) { known.magnitude_of(entry.light) } else { none }
  match column {
    :id => "{index + 1}"
    :x => measured(entry.centroid.point.x, entry.centroid.x_error, 3)
    :y => measured(entry.centroid.point.y, entry.centroid.y_error, 3)
    :x_error => error_text(entry.centroid.x_error)
    :y_error => error_text(entry.centroid.y_error)
    :magnitude => magnitude.map(estimate => magnitude_text(estimate)) else ""
    :magnitude_error => magnitude.map(estimate => error_text(estimate.error)) else ""
    :flux => flux_text(entry.light)
    :flux_error => error_text(entry.light.flux_error)
    :sky => printf.format_double(entry.light.sky, 'g', count_digits)
    :area => "{entry.source.pixels.size}"
    :major => fixed(entry.shape.major, 2)
    :minor => fixed(entry.shape.minor, 2)
    :angle => fixed(entry.shape.angle, 1)
    :sets_scale => if scale is some(known) and known.set_by.has(index) { "1" } else { "0" }
    :flags => entry.flags.map(flag => "{flag.name}").join(" ")
    :ra => position.map(known => ra_text(known.place.ra)) else ""
    :dec => position.map(known => fixed(known.place.dec, degree_places)) else ""
    :position_error => position.map(known => error_text(known.error)) else ""
  }
}

// A grid like the image, with the id of each pixel's source, or 0 if it has none.
pub fn source_map(entries: [Entry], width: Size, height: Size) -> Text {
  owners = Owners(entries.map(entry => entry.source))
  var text = ""
  for y in 0..height {
    for x in 0..width {
      text.add_int(owners.of(Pixel { x, y }).map(index => index + 1) else 0)
      text.push(if x + 1 < width { ' ' } else { '\n' })
    }
  }

  text
}

// Says what the scale is, and what became of each reference star.
pub fn calibration_summary(calibration: Calibration) -> Text {
  selection = calibration.selection
  passed_over = "{selection.unmatched} unmatched, {selection.flagged} flagged, "
    + "{selection.ambiguous} ambiguous"
  scale = calibration.scale else return "no reference star can set the scale ({passed_over})"

  zero_point = "{magnitude_text(scale.zero_point)} +/- {error_text(scale.zero_point.error)}"
  used = scale.set_by.size
  stars = if used == 1 { "reference star" } else { "reference stars" }
  outlying = selection.standards.size - calibration.faint - used
  faint = if calibration.faint > 0 { ", {calibration.faint} faint" } else { "" }
  "zero point {zero_point} from {used} {stars} ({passed_over}, {outlying} outlying{faint})"
}

pub fn fit_summary(fit: Fit) -> Text {
  "sky fit from {fit.used} reference stars, scatter {error_text(fit.plate.scatter)} arcseconds "
    + "({fit.misplaced.size} misplaced)"
}

pub fn no_fit_summary(no_fit: NoFit) -> Text {
  usable = no_fit.left.with_noun("usable reference star", "usable reference stars")
  reason = match no_fit.shortfall {
    :too_few => "it needs 4"
    :in_line => "they're within a pixel of a straight line"
    :stretched => "they make a pixel far from square: over twice as long one way as another"
  }

  "no sky fit from {usable}, since {reason} ({no_fit.misplaced} misplaced)"
}

// Rounding comes first, since it can reach 360.
fn ra_text(ra: F64) -> Text {
  fixed(ra.round_to(degree_places).floor_mod(360.0), degree_places)
}

// Uses more than `least_places` if the error is smaller than the last of them.
fn measured(value: F64, error: F64, least_places: Int) -> Text {
  fixed(value, (-error.log10()).ceil().to_int_clamped(least_places, 15))
}

fn magnitude_text(magnitude: Estimate) -> Text { measured(magnitude.value, magnitude.error, 4) }

fn flux_text(light: Photometry) -> Text {
  digits = (light.flux.abs() / light.flux_error).log10().ceil() + 1.0
  printf.format_double(light.flux, 'g', digits.to_int_clamped(count_digits, 17))
}

// Three significant digits, so that a small error isn't shown as none at all.
fn error_text(error: F64) -> Text { printf.format_double(error, 'g', 3) }

// Adding 0 turns -0 into 0.
fn fixed(value: F64, places: Int) -> Text { (value.round_to(places) + 0.0).to_fixed(places) }

expect fixed(-0.001, 1) == "0.0"
expect ra_text(359.99999994) == "359.9999999" and ra_text(359.99999996) == "0.0000000"
