import ./grid { Grid }
import ./samples { field_of, picture }

test "pixels are connected by sides and corners, but not through a masked one" {
  field = field_of(picture("""
    9 . . . . 9 9
    . 9 . . . . 9
    9 . . 9 . . #
    . . . . . . 9
    """))
  expect bright_patches(field).map(patch => patch.size) == [3, 3, 1, 1]
}

test "a pixel has to rise above the threshold" {
  // A flat sky of whole numbers has a noise of 0.289, so this threshold is 115 counts.
  field = Field { ..field_of(picture("1 . . . 2 . . .")), threshold: 400.0 }
  expect bright_patches(field) == [[Pixel { x: 4, y: 0 }]]
}

type Coordinate = Int where 0 <= it < 6

fn is_beside(a: Pixel, b: Pixel) -> Bool { (a.x - b.x).abs() <= 1 and (a.y - b.y).abs() <= 1 }

test "each patch is connected, and none touches another" (spots: List<(Coordinate, Coordinate)>) {
  patches = connected_patches(Set.of(spots.map(((x, y)) => Pixel { x, y })))
  for index, patch in patches {
    for at in 1..patch.size {
      expect patch[..at].any(earlier => is_beside(earlier, patch[at]))
    }

    for other in patches[..index] { expect not patch.any(a => other.any(b => is_beside(a, b))) }
  }
}

test "patches go row by row, even if a wholly masked tile is between them" {
  masked_from = each(8, 9, 16)
  counts = Grid.from_pixels(24, 8, pixel => match (pixel.x, pixel.y) {
    (3, 5) | (20, 2) => 900.0
    (x, _) if masked_from <= x < 16 => F64.nan()
    else => 100.0
  })

  patches = bright_patches(field_of(counts, tile_size: 8))
  expect patches == [[Pixel { x: 20, y: 2 }], [Pixel { x: 3, y: 5 }]]
}
