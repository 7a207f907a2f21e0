// Images for the other tests to work on.
import ./grid { Grid }
import ./grid_reader { GridReader }

pub fn parse_grid(text: Str) -> Grid<F64> {
  var reader = GridReader.new()
  for line in text.lines() { reader.add_line(line) }
  reader.finish()
}
