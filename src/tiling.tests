test "each pixel is in the tile that it's said to be in" {
  axis = Axis { pixels: each(7, 8, 13), tiles: each(1, 2, 3) }
  for pixel in 0..axis.pixels {
    expect axis.start_of(axis.tile_of(pixel)) <= pixel < axis.start_of(axis.tile_of(pixel) + 1)
  }
}
