// What the tests in this folder share. They run the real main on a simulated machine.
import server/scenarios { CommandResult }
import ../grid { Grid, Pixel }
import ../samples { grid_text }

pub const header = "id,x,y,x_error,y_error,magnitude,magnitude_error,flux,flux_error,sky,area,"
  + "major,minor,angle,sets_scale,flags\n"

pub fn catalog_of(rows: [Str]) -> Text { "{header}{rows.join("\n")}\n" }

pub fn refusal(exit_code: u8, message: Str) -> CommandResult {
  CommandResult { exit_code, stderr: "starcat: {message}\n" }
}

// The named column of a run's catalog.
pub fn column_of(name: Str, run: CommandResult) -> List<Text> {
  expect run.exit_code == 0
  at = header.trim().split(',').list().find(name) else panic("no such column")
  run.stdout.lines()[1..].map(row => "{row.split(',').list()[at]}")
}

pub type Side = Int where 1 <= it <= 14

pub fn even_flat(width: Size, height: Size, sensitivity: F64) -> Text {
  grid_text(Grid.from_pixels(width, height, _ => sensitivity))
}

// A plain model of padding. It looks at every pixel again until it finds no more.
pub fn padding_by_definition(counts: Grid<F64>, count: F64) -> Set<Pixel> {
  var padding = Set<Pixel>()
  loop {
    size_before = padding.size
    for y in 0..counts.height {
      for x in 0..counts.width {
        is_outermost = x == 0 or y == 0 or x == counts.width - 1 or y == counts.height - 1
        is_joined = padding.any(other => (other.x - x).abs() <= 1 and (other.y - y).abs() <= 1)
        if counts.at(Pixel { x, y }) == count and (is_outermost or is_joined) {
          padding.add(Pixel { x, y })
        }
      }
    }

    if padding.size == size_before { return padding }
  }
}
