// The command that turns an image into a catalog.
import cli
import io
import system
import ../astrometry { Solution, solve }
import ../catalog { Entry, Settings, flat_top, make_catalog }
import ../field { Field }
import ../image { Image }
import ../padding { flat_border }
import ../references { Reference }
import ../report
import ../scale { Scale, calibrate }
import ../shape { Point }
import ../sky { Sky }
import ./command_line { Options }
import ./failure { Failure, bad_input }
import ./inputs { read_image, read_references }
import ./map_file { check_map_name, save_map }

pub fn run_image(image_file: cli.FileOrDash, options: Options) {
  // The rules are proved of `make_catalog`, `solve` and `calibrate`, so nothing may come between
  // those and what's written.
  claim before report.catalog_csv(entries, scale, _) {
    any make_catalog returned made { identical(entries, made) }
      and (scale is none or any calibrate(given, _, _) returned calibration {
        identical(given, entries) and identical(calibration.scale, scale)
      })
  }

  claim before report.catalog_csv(entries, _, plate) {
    plate is none or any solve(given, _, _, _) returned solution {
      identical(given, entries) and identical(some(solution.fit.plate), plate)
    }
  }

  claim before report.source_map(entries, _, _) {
    any make_catalog returned made { identical(entries, made) }
  }

  claim before report.catalog_csv(_, scale, _) { (scale is none) == (options.references is none) }
  claim before io.save(_, _) { check_map_name returned _ }

  check_map_name(image_file, options)
  references = options.references.map(file => read_references(file))
  image = read_image(image_file, options)
  sky = Sky.estimate(image, options.tile) catch e { fail bad_input(image_file.text(), "{e}") }
  warn_about_sky(image)
  field = Field { image, sky, threshold: options.threshold, gain: options.gain }
  settings = Settings {
    min_area: options.min_area,
    min_dip: options.min_dip,
    radius: options.radius,
  }

  entries = make_catalog(field, settings)
  if flat_top(field.image, entries) is some(count) {
    Log.line("starcat: stars are flat at {count}; if they're saturated, pass --saturation {count}")
  }

  solution = fit_sky(entries, references else [], field.image, options.match_radius)
  scale = references.map(
    stars => set_scale(entries, solution?.references else stars, options.match_radius)
  )
  if options.map is some(file) { save_map(file.path(), entries, field.image) }
  io.with_stdout(add => add(report.catalog_csv(entries, scale, solution?.fit.plate))) catch e {
    fail Failure { problem: :output_lost, message: "the catalog is incomplete: {e}" }
  }
}

fn warn_about_sky(image: Image) {
  border = flat_border(image.counts)
  if border is some(count) {
    Log.line("starcat: the border is flat at {count}; if that's padding, pass --padding {count}")
  }

  // A frame of zeros would explain them, and has just been reported.
  if border != 0.0 and image.looks_cut_off() {
    doubt: LogLine = "if the sky was cut off there, sources may be false"
    Log.line("starcat: over a quarter of the pixels are 0; {doubt}")
  }
}

// There's none if no reference has a place on the sky.
fn fit_sky(
  entries: [Entry],
  references: [Reference],
  image: Image,
  match_radius: F64,
) -> Solution? {
  if references.all(reference => reference.ra is none) { return none }
  center = Point { x: F64(image.counts.width - 1) / 2.0, y: F64(image.counts.height - 1) / 2.0 }
  solution = solve(entries, references, center, match_radius) catch e {
    fail Failure { problem: :no_sky_fit, message: report.no_fit_summary(e) }
  }

  Log.line("starcat: {system.unquoted_line(report.fit_summary(solution.fit))}")
  solution
}

fn set_scale(entries: [Entry], references: [Reference], match_radius: F64) -> Scale {
  calibration = calibrate(entries, references, match_radius)
  summary = report.calibration_summary(calibration)
  scale = calibration.scale else fail Failure { problem: :no_scale, message: summary }
  Log.line("starcat: {system.unquoted_line(summary)}")
  scale
}
