import ./flags { Flag }
import ./references { Reference }
import ./samples { entry_at, is_within }
import ./scale { calibrate }
import ./shape { Centroid, Point, Shape }

// The cells of one column, without its heading.
fn cells_of(column: Column, catalog: Str) -> List<Text> {
  catalog.lines()[1..].map(row => "{row.split(',').list()[Int(column)]}")
}

test "each measurement is in its own column" {
  entry = Entry {
    ..entry_at(0.0, 0.0, 700.0),
    centroid: Centroid { point: Point { x: 1.0, y: 2.0 }, x_error: 0.3, y_error: 0.4 },
    shape: Shape { major: 6.0, minor: 5.0, angle: -30.0 },
  }

  expect catalog_csv([entry], none).lines()[1]
    == "1,1.000,2.000,0.3,0.4,,,700,7,0,0,6.00,5.00,-30.0,0,"
}

test "every flag is printed, in the row of its entry" (flag_lists: List<List<Flag>>) {
  catalog = catalog_csv(flag_lists.map(flags => entry_at(0.0, 0.0, 9.0, flags)), none)
  printed =
    cells_of(:flags, catalog).map(cell => cell.words().filter_map(word => Flag.from_name(word)))
  expect printed == flag_lists
}

test "only the references that were used are said to set the scale" {
  // The stars are flagged, used, not a reference, outlying, ambiguous, used and used.
  entries = List.filled_by(7, at => {
    entry_at(10.0 * F64(at), 0.0, 10000.0, if at == 0 { [:saturated] } else { [] })
  })

  known = [(0, 15), (10, 15), (30, 12), (40, 15), (41, 15), (50, 15), (60, 15), (90, 15)]
  references =
    known.map(((x, magnitude)) => Reference { x: F64(x), y: 0.0, magnitude: F64(magnitude) })
  calibration = calibrate(entries, references, 2.0)
  catalog = catalog_csv(entries, calibration.scale)
  expect cells_of(:sets_scale, catalog).join(" ") == "0 1 0 0 0 1 1"
  expect cells_of(:magnitude, catalog) == List.filled(7, "15.0000")
  expect calibration_summary(calibration)
    == "zero point 25.0000 +/- 0.00627 from 3 reference stars "
      + "(1 unmatched, 1 flagged, 2 ambiguous, 1 outlying)"
}

test "the zero point's counts have no commas, and a faint reference isn't an outlier" {
  entries = List.filled_by(2500, at => {
    entry = entry_at(10.0 * F64(at), 0.0, 10000.0)
    if at < 1200 {
      entry
    } else {
      Entry { ..entry, light: Photometry { ..entry.light, flux_error: 501.0 } }
    }
  })

  references = List.filled_by(3600, at => {
    Reference {
      x: 10.0 * F64(at),
      y: 0.0,
      magnitude: if at == 0 or at == 2000 { 9.0 } else { 15.0 },
    }
  })

  expect calibration_summary(calibrate(entries, references, 2.0)).ends_with(
    "from 1199 reference stars (1100 unmatched, 0 flagged, 0 ambiguous, 1 outlying, 1300 faint)"
  )
}

test "a well measured center isn't rounded by more than its error" {
  centroid = Centroid { point: Point { x: 1.23449, y: 2.0 }, x_error: 0.00005, y_error: 0.4 }
  catalog = catalog_csv([Entry { ..entry_at(0.0, 0.0, 700.0), centroid }], none)
  expect cells_of(:x, catalog) == ["1.23449"] and cells_of(:y, catalog) == ["2.000"]
}

// How many decimal places down a measurement's error is.
type Depth = Int where 0 <= it <= 11

test "no measurement is printed further from its value than half of its error" (
  depth: Depth,
  digits: u16,
) {
  value = 1.0 + F64(digits) / 65537.0
  error = value * F64(10).powi(-depth)
  sample = entry_at(value, value, 1000.0 * value)
  entry = Entry {
    ..sample,
    centroid: Centroid { ..sample.centroid, x_error: error, y_error: error / 10.0 },
    light: Photometry { ..sample.light, flux_error: 1000.0 * error },
  }

  calibration = calibrate([entry], [Reference { x: value, y: value, magnitude: value }], 2.0)
  scale = calibration.scale else panic("no scale")
  magnitude = scale.magnitude_of(entry.light) else panic("no magnitude")
  catalog = catalog_csv([entry], scale)
  summary = calibration_summary(calibration)
  for (printed, true_value, true_error) in [
    (cells_of(:x, catalog)[0], value, error),
    (cells_of(:y, catalog)[0], value, error / 10.0),
    (cells_of(:flux, catalog)[0], entry.light.flux, entry.light.flux_error),
    (cells_of(:magnitude, catalog)[0], magnitude.value, magnitude.error),
    ("{summary.words().list()[2]}", scale.zero_point.value, scale.zero_point.error),
  ] {
    expect printed.to_float() is some(number) and is_within(number, true_value, true_error / 2.0)
  }
}
