// Reads the files that the commands are given.
import cli
import io
import ../catalog_reader { CatalogError, CatalogReader, Row }
import ../flat { mask_dead_pixels }
import ../grid { Grid }
import ../grid_reader { GridError, GridFile, GridReader }
import ../image { Image, apply_mask }
import ../padding { mask_padding }
import ../references { Reference, parse_references }
import ./command_line { Options }
import ./failure { bad_input, unreadable }

fn read_grid(path: Path?, name: Str) -> GridFile {
  var reader = GridReader.new()
  {
    io.reader_or_stdin(path).each_line(line => reader.add_line(line))
    reader.finish()
  } catch e {
    fail match e {
      GridError(damage) => bad_input(name, "{damage}")
      io.Error(failure) => unreadable(failure)
    }
  }
}

pub fn read_image(image_file: cli.FileOrDash, options: Options) -> Image {
  var counts = read_grid(image_file.path(), image_file.text()).grid

  // This comes first, since padding is joined to the border even through what the mask covers.
  if options.padding is some(count) { mask_padding(edit counts, count) }
  if options.mask is some(file) {
    mask = read_grid(file.path(), file.text()).grid
    apply_mask(edit counts, mask) catch e { fail bad_input(file.text(), "{e}") }
  }

  flat = if options.flat is some(file) { some(read_flat(file, edit counts)) } else { none }
  Image(counts, options.saturation, flat)
}

// Also masks the counts of the flat's dead pixels.
fn read_flat(file: cli.File, edit counts: Grid<F64>) -> Grid<F64> {
  GridFile { grid, row_lines } = read_grid(file.path(), file.text())
  mask_dead_pixels(edit counts, grid) catch e {
    fail bad_input(file.text(), match e {
      :wrong_size => "the flat has to be {counts.width} x {counts.height} pixels, as the image is"
      :too_large(pixel) =>
        "line {row_lines[pixel.y]}, column {pixel.x + 1}: it takes the pixel's count beyond 1e100"
    })
  }

  grid
}

pub fn read_references(file: cli.File) -> List<Reference> {
  text = io.read_text(file.path()) catch e { fail unreadable(e) }
  parse_references(text) catch e { fail bad_input(file.text(), "{e}") }
}

pub fn read_catalog(file: cli.File) -> List<Row> {
  var reader = CatalogReader.new()
  {
    io.reader(file.path()).each_line(line => reader.add_line(line))
    reader.finish()
  } catch e {
    fail match e {
      CatalogError(damage) => bad_input(file.text(), "{damage}")
      io.Error(failure) => unreadable(failure)
    }
  }
}
