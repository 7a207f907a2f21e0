// A rectangle of values, one for each pixel.

// A pixel's column and row. Both count from 0, at the first number in the file.
pub data Pixel { x: Int, y: Int }

pub type Grid<T> { pub readonly width: Size, pub readonly height: Size, cells: List<T> }
  where cells.size == width * height

// Makes a grid from its cells, which are given row by row.
pub fn Grid.of<T>(width: Size, height: Size, take cells: List<T>) -> Grid<T> {
  require cells.size == width * height

  Grid { width, height, cells }
}

pub fn Grid.has(self, pixel: Pixel) -> Bool { 0 <= pixel.x < @width and 0 <= pixel.y < @height }

pub fn Grid.at<T: Copy>(self, pixel: Pixel) -> T {
  require @has(pixel)

  @cells[pixel.y * @width + pixel.x]
}

// Like `at`, without copying a large value.
pub fn Grid.cell<T>(self, pixel: Pixel) -> read T {
  require @has(pixel)

  @cells[pixel.y * @width + pixel.x]
}

pub fn Grid.set<T: Copy>(edit self, pixel: Pixel, take value: T) {
  require @has(pixel)
  claim @width == old @width and @height == old @height
  claim identical(@at(pixel), value)
  claim every other: Pixel {
    if @has(other) and other != pixel { identical(@at(other), (old self).at(other)) }
  }

  @cells[pixel.y * @width + pixel.x] = value
}

pub fn Grid.all<T>(self, passes: fn(T) -> Bool) -> Bool { @cells.all(passes) }

pub fn Grid.count<T>(self, passes: fn(T) -> Bool) -> Int { @cells.count(passes) }

pub fn Grid.max<T: Ordered + Copy>(self) -> T? { @cells.max() }

// The pixels that pass, row by row.
pub fn Grid.pixels_where<T>(self, passes: fn(Pixel) -> Bool) -> List<Pixel> {
  var pixels = List<Pixel>()
  for y in 0..@height {
    for x in 0..@width {
      if passes(Pixel { x, y }) { pixels.push(Pixel { x, y }) }
    }
  }

  pixels
}

// Whether two pixels are the same one, or share a side or a corner.
pub spec fn are_adjacent(a: Pixel, b: Pixel) -> Bool {
  -1 <= a.x - b.x <= 1 and -1 <= a.y - b.y <= 1
}

// The eight pixels that share a side or a corner with this one. Some may be outside the grid.
pub fn Pixel.neighbors(self) -> [Pixel; 8] {
  claim every other: Pixel {
    result.has(other) == (other != self and are_adjacent(self, other))
  }

  (left, right, up, down) = (@x - 1, @x + 1, @y - 1, @y + 1)
  [
    Pixel { x: left, y: up },
    Pixel { x: @x, y: up },
    Pixel { x: right, y: up },
    Pixel { x: left, y: @y },
    Pixel { x: right, y: @y },
    Pixel { x: left, y: down },
    Pixel { x: @x, y: down },
    Pixel { x: right, y: down },
  ]
}

pub fn Grid.from_pixels<T>(width: Size, height: Size, value_at: fn(Pixel) -> T) -> Grid<T> {
  var cells = List<T>()
  for y in 0..height {
    for x in 0..width { cells.push(value_at(Pixel { x, y })) }
  }

  Grid.of(width, height, cells)
}
