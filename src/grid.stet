// A rectangle of values, one for each pixel.

// A pixel's column and row. Both count from 0, at the first number in the file.
pub data Pixel { x: Int, y: Int }

pub type Grid<T> { pub readonly width: Size, pub readonly height: Size, cells: List<T> }
  where cells.size == width * height

// Makes a grid from its cells, which are given row by row.
pub fn Grid.of<T>(width: Size, height: Size, take cells: List<T>) -> Grid<T> {
  require cells.size == width * height

  Grid { width, height, cells }
}

pub fn Grid.has(self, pixel: Pixel) -> Bool { 0 <= pixel.x < @width and 0 <= pixel.y < @height }

pub fn Grid.at<T: Copy>(self, pixel: Pixel) -> T {
  require @has(pixel)

  @cells[pixel.y * @width + pixel.x]
}
