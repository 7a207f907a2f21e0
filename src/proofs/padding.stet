// The terms that the claims about padding use.
part of padding

spec fn has_count(counts: Grid<F64>, pixel: Pixel, count: F64) -> Bool {
  counts.has(pixel) and counts.at(pixel) == count
}

spec fn is_outermost(counts: Grid<F64>, pixel: Pixel) -> Bool {
  pixel.x == 0 or pixel.y == 0 or pixel.x == counts.width - 1 or pixel.y == counts.height - 1
}

spec fn was_masked(after: Grid<F64>, before: Grid<F64>, count: F64, pixel: Pixel) -> Bool {
  has_count(before, pixel, count) and after.has(pixel) and after.at(pixel).is_nan()
}

// Whether the only change is that some pixels that had `count` were masked.
spec fn only_masks(after: Grid<F64>, before: Grid<F64>, count: F64) -> Bool {
  after.width == before.width and after.height == before.height and every pixel: Pixel {
    if before.has(pixel) {
      identical(after.at(pixel), before.at(pixel)) or was_masked(after, before, count, pixel)
    }
  }
}

// Whether the pixel is on the border, or beside one that was masked.
spec fn is_reached(after: Grid<F64>, before: Grid<F64>, count: F64, pixel: Pixel) -> Bool {
  is_outermost(before, pixel) or any other: Pixel {
    are_adjacent(other, pixel) and was_masked(after, before, count, other)
  }
}

// Whether the area takes in each pixel with `count` that's on the border or beside one of its own.
spec fn holds_padding(area: Set<Pixel>, counts: Grid<F64>, count: F64) -> Bool {
  every pixel: Pixel {
    if has_count(counts, pixel, count)
        and (is_outermost(counts, pixel) or any other in area { are_adjacent(other, pixel) }) {
      area.has(pixel)
    }
  }
}

// Whether only padding was masked. That's so if each masked pixel is in every area that holds the
// padding, since the smallest such area is the padding itself.
spec fn spares_the_rest(after: Grid<F64>, before: Grid<F64>, count: F64) -> Bool {
  every area: Set<Pixel> {
    if holds_padding(area, before, count) {
      every pixel: Pixel {
        if was_masked(after, before, count, pixel) { area.has(pixel) }
      }
    }
  }
}
