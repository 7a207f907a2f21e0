// Reads a plain number grid, which has a line for each row of pixels.
import ./grid { Grid }

// Measuring squares and sums the counts, which would overflow if they were much larger than this.
pub const max_count = 1e100

pub type GridError =
  | empty
  | bad_number(line: Int, column: Int)
  | too_large(line: Int, column: Int)
  | uneven_row(line: Int, found: Int, expected: Int)

GridError is Shown {
  fn text(self) -> LogLine {
    match self {
      :empty => "there are no numbers in it"
      :bad_number(line, column) => "line {line}, column {column}: expected a number or nan"
      :too_large(line, column) => "line {line}, column {column}: the number is beyond 1e100"
      :uneven_row(line, found, expected) =>
        "line {line}: the row's length is {found}, but the first row's is {expected}"
    }
  }
}

// `row_lines` has the number of the line that each row was on.
pub data GridFile { grid: Grid<F64>, row_lines: List<Int> }

pub type GridReader { cells: List<F64>, width: Size, row_lines: List<Int>, line_number: Int }

pub fn GridReader.new() -> GridReader {
  GridReader { cells: [], width: 0, row_lines: [], line_number: 0 }
}

// Takes the text up to an LF or a CR LF. That's several rows in an old file, where CR ends a line.
pub fn GridReader.add_line(edit self, text: [u8]) {
  for line in text.split('\r') { @add_row(line) }
}

// Numbers are separated by spaces or by commas, and # begins a comment.
fn GridReader.add_row(edit self, line: [u8]) {
  @line_number += 1
  row = line.cut('#').0.trim()
  if row.is_empty() { return }

  words = if row.has(',') { row.split(',').list() } else { row.words().list() }
  for index, word in words {
    @cells.push(parse_count(word.trim(), @line_number, index + 1))
  }

  if @row_lines.is_empty() { @width = words.size }
  if words.size != @width { fail GridError.uneven_row(@line_number, words.size, @width) }
  @row_lines.push(@line_number)
}

// Returns the grid, in which a pixel that has no value is NaN.
pub fn GridReader.finish(take self) -> GridFile {
  if @row_lines.is_empty() { fail GridError.empty }
  GridFile { grid: Grid.of(@width, @row_lines.size, @cells), row_lines: @row_lines }
}

fn parse_count(word: [u8], line: Int, column: Int) -> F64 {
  if word.equals_no_case_ascii("nan") { return F64.nan() }
  count = word.to_float() else fail GridError.bad_number(line, column)
  if count.abs() > max_count { fail GridError.too_large(line, column) }
  count
}
