// The command line. Only this module reads and writes files.
import cli
import io
import system
import ./astrometry { Solution, solve }
import ./catalog { Entry, Settings, flat_top, make_catalog }
import ./catalog_reader { CatalogError, CatalogReader, Row }
import ./commands/command_line { Options, SearchOptions, read_command_line }
import ./field { Field }
import ./flat { mask_dead_pixels }
import ./grid { Grid }
import ./grid_reader { GridError, GridFile, GridReader }
import ./image { Image, apply_mask }
import ./padding { flat_border, mask_padding }
import ./references { Reference, parse_references }
import ./report
import ./scale { Scale, calibrate }
import ./search { Cone, Hit, Query, hits_in, sort_nearest_first, write_hits }
import ./shape { Point }
import ./sky { Sky }

table Problem | exit_code: u8 {
  no_scale    | 1
  no_sky_fit  | 1
  bad_input   | 2
  output_lost | 3
}

type Failure { problem: Problem, message: Text }

fn bad_input(name: Str, reason: Str) -> Failure {
  Failure { problem: :bad_input, message: "{name}: {reason}" }
}

fn unreadable(failure: io.Error) -> Failure {
  Failure { problem: :bad_input, message: "{failure.unquoted()}" }
}

fn read_grid(path: Path?, name: Str) -> GridFile {
  var reader = GridReader.new()
  {
    io.reader_or_stdin(path).each_line(line => reader.add_line(line))
    reader.finish()
  } catch e {
    fail match e {
      GridError(damage) => bad_input(name, "{damage}")
      io.Error(failure) => unreadable(failure)
    }
  }
}

fn read_image(image_file: cli.FileOrDash, options: Options) -> Image {
  var counts = read_grid(image_file.path(), image_file.text()).grid

  // This comes first, since padding is joined to the border even through what the mask covers.
  if options.padding is some(count) { mask_padding(edit counts, count) }
  if options.mask is some(file) {
    mask = read_grid(file.path(), file.text()).grid
    apply_mask(edit counts, mask) catch e { fail bad_input(file.text(), "{e}") }
  }

  flat = if options.flat is some(file) { some(read_flat(file, edit counts)) } else { none }
  Image(counts, options.saturation, flat)
}

// Also masks the counts of the flat's dead pixels.
fn read_flat(file: cli.File, edit counts: Grid<F64>) -> Grid<F64> {
  GridFile { grid, row_lines } = read_grid(file.path(), file.text())
  mask_dead_pixels(edit counts, grid) catch e {
    fail bad_input(file.text(), match e {
      :wrong_size => "the flat has to be {counts.width} x {counts.height} pixels, as the image is"
      :too_large(pixel) =>
        "line {row_lines[pixel.y]}, column {pixel.x + 1}: it takes the pixel's count beyond 1e100"
    })
  }

  grid
}

fn warn_about_sky(image: Image) {
  border = flat_border(image.counts)
  if border is some(count) {
    Log.line("starcat: the border is flat at {count}; if that's padding, pass --padding {count}")
  }

  // A frame of zeros would explain them, and has just been reported.
  if border != 0.0 and image.looks_cut_off() {
    doubt: LogLine = "if the sky was cut off there, sources may be false"
    Log.line("starcat: over a quarter of the pixels are 0; {doubt}")
  }
}

fn read_references(file: cli.File) -> List<Reference> {
  text = io.read_text(file.path()) catch e { fail unreadable(e) }
  parse_references(text) catch e { fail bad_input(file.text(), "{e}") }
}

// There's none if no reference has a place on the sky.
fn fit_sky(
  entries: [Entry],
  references: [Reference],
  image: Image,
  match_radius: F64,
) -> Solution? {
  if references.all(reference => reference.ra is none) { return none }
  center = Point { x: F64(image.counts.width - 1) / 2.0, y: F64(image.counts.height - 1) / 2.0 }
  solution = solve(entries, references, center, match_radius) catch e {
    fail Failure { problem: :no_sky_fit, message: report.no_fit_summary(e) }
  }

  Log.line("starcat: {system.unquoted_line(report.fit_summary(solution.fit))}")
  solution
}

fn set_scale(entries: [Entry], references: [Reference], match_radius: F64) -> Scale {
  calibration = calibrate(entries, references, match_radius)
  summary = report.calibration_summary(calibration)
  scale = calibration.scale else fail Failure { problem: :no_scale, message: summary }
  Log.line("starcat: {system.unquoted_line(summary)}")
  scale
}

fn is_an_input(output: Path, image_file: cli.FileOrDash, options: Options) -> Bool {
  io.is_same_file(output, image_file.path() else "/dev/stdin")
    or (options.mask is some(mask) and io.is_same_file(output, mask.path()))
    or (options.flat is some(flat) and io.is_same_file(output, flat.path()))
    or (options.references is some(references) and io.is_same_file(output, references.path()))
}

// What saving the map at `path` would destroy. A pipe or a device is written to, and not replaced.
fn lost_to_map(path: Path, image_file: cli.FileOrDash, options: Options) -> Str? {
  if io.stat(path)?.kind != :file { return none }
  if is_an_input(path, image_file, options) { return "an input" }
  if io.is_same_file(path, "/dev/stdout") { "the catalog" } else { none }
}

fn check_map_name(image_file: cli.FileOrDash, options: Options) {
  file = options.map else return
  lost = lost_to_map(file.path(), image_file, options) catch e { fail unreadable(e) }
  if lost is some(what) { fail bad_input(file.text(), "the map would replace {what}") }
}

fn save_map(path: Path, entries: [Entry], image: Image) {
  map = report.source_map(entries, image.counts.width, image.counts.height)
  io.save(path, map) catch e {
    fail Failure { problem: :output_lost, message: "{e.unquoted()}" }
  }
}

fn run(image_file: cli.FileOrDash, options: Options) {
  // The rules are proved of `make_catalog`, `solve` and `calibrate`, so nothing may come between
  // those and what's written.
  claim before report.catalog_csv(entries, scale, _) {
    any make_catalog returned made { identical(entries, made) }
      and (scale is none or any calibrate(given, _, _) returned calibration {
        identical(given, entries) and identical(calibration.scale, scale)
      })
  }

  claim before report.catalog_csv(entries, _, plate) {
    plate is none or any solve(given, _, _, _) returned solution {
      identical(given, entries) and identical(some(solution.fit.plate), plate)
    }
  }

  claim before report.source_map(entries, _, _) {
    any make_catalog returned made { identical(entries, made) }
  }

  claim before report.catalog_csv(_, scale, _) { (scale is none) == (options.references is none) }
  claim before io.save(_, _) { check_map_name returned _ }

  check_map_name(image_file, options)
  references = options.references.map(file => read_references(file))
  image = read_image(image_file, options)
  sky = Sky.estimate(image, options.tile) catch e { fail bad_input(image_file.text(), "{e}") }
  warn_about_sky(image)
  field = Field { image, sky, threshold: options.threshold, gain: options.gain }
  settings = Settings {
    min_area: options.min_area,
    min_dip: options.min_dip,
    radius: options.radius,
  }

  entries = make_catalog(field, settings)
  if flat_top(field.image, entries) is some(count) {
    Log.line("starcat: stars are flat at {count}; if they're saturated, pass --saturation {count}")
  }

  solution = fit_sky(entries, references else [], field.image, options.match_radius)
  scale = references.map(
    stars => set_scale(entries, solution?.references else stars, options.match_radius)
  )
  if options.map is some(file) { save_map(file.path(), entries, field.image) }
  io.with_stdout(add => add(report.catalog_csv(entries, scale, solution?.fit.plate))) catch e {
    fail Failure { problem: :output_lost, message: "the catalog is incomplete: {e}" }
  }
}

fn read_catalog(file: cli.File) -> List<Row> {
  var reader = CatalogReader.new()
  {
    io.reader(file.path()).each_line(line => reader.add_line(line))
    reader.finish()
  } catch e {
    fail match e {
      CatalogError(damage) => bad_input(file.text(), "{damage}")
      io.Error(failure) => unreadable(failure)
    }
  }
}

fn cone_of(options: SearchOptions) -> Cone? {
  Cone { center: try options.near, radius: try options.within }
}

fn run_search(catalogs: [cli.File], options: SearchOptions) {
  query = Query {
    cone: cone_of(options),
    brighter_than: options.brighter_than,
    unflagged: options.unflagged,
  }

  var hits = List<Hit>(), searched = Set<(Int, Int)>()
  for at, file in catalogs {
    // A file that's named twice would have its entries listed twice.
    stat = io.stat(file.path()) catch e { fail unreadable(e) }
    if stat is some(found) and not searched.add((found.device, found.inode)) { continue }
    hits.append(hits_in(at, read_catalog(file), query))
  }

  sort_nearest_first(edit hits)
  names = catalogs.map(file => "{file.text()}")
  io.with_stdout(add => write_hits(hits, names, row => add(system.raw_name_bytes(row)))) catch e {
    fail Failure { problem: :output_lost, message: "the list is incomplete: {e}" }
  }
}

fn run_command_line() {
  match read_command_line() {
    :catalog(image_file, options) => run(image_file, options)
    :search(catalogs, options) => run_search(catalogs, options)
  }
}

fn main() -> u8 {
  run_command_line() catch e {
    return match e {
      cli.Error(mistake) => cli.report(mistake)
      Failure { problem, message } =>
        io.report(problem.exit_code, "starcat: {system.unquoted_line(message)}")
    }
  }

  0
}
