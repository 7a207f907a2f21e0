// Saves the map, which mustn't replace another file that the run uses.
import cli
import io
import ../catalog { Entry }
import ../image { Image }
import ../report
import ./command_line { Options }
import ./failure { Failure, bad_input, unreadable }

pub fn check_map_name(image_file: cli.FileOrDash, options: Options) {
  file = options.map else return
  lost = lost_to_map(file.path(), image_file, options) catch e { fail unreadable(e) }
  if lost is some(what) { fail bad_input(file.text(), "the map would replace {what}") }
}

// What saving the map at `path` would destroy. A pipe or a device is written to, and not replaced.
fn lost_to_map(path: Path, image_file: cli.FileOrDash, options: Options) -> Str? {
  if io.stat(path)?.kind != :file { return none }
  if is_an_input(path, image_file, options) { return "an input" }
  if io.is_same_file(path, "/dev/stdout") { "the catalog" } else { none }
}

fn is_an_input(output: Path, image_file: cli.FileOrDash, options: Options) -> Bool {
  io.is_same_file(output, image_file.path() else "/dev/stdin")
    or (options.mask is some(mask) and io.is_same_file(output, mask.path()))
    or (options.flat is some(flat) and io.is_same_file(output, flat.path()))
    or (options.references is some(references) and io.is_same_file(output, references.path()))
}

pub fn save_map(path: Path, entries: [Entry], image: Image) {
  map = report.source_map(entries, image.counts.width, image.counts.height)
  io.save(path, map) catch e {
    fail Failure { problem: :output_lost, message: "{e.unquoted()}" }
  }
}
