// Collects connected pixels that rise clearly above the sky.
import ./field { Field }
import ./grid { Pixel, are_adjacent }

// Pixels that are connected by their sides or corners.
pub type Patch = List<Pixel>

// How many times a pixel appears in all of the patches together.
pub spec fn appearances(patches: [Patch], pixel: Pixel) -> Int {
  patches.sum(patch => patch.count_of(pixel))
}

// Whether each pixel but the first is adjacent to an earlier one. Any connected group of pixels can
// be listed so.
pub spec fn is_connected(pixels: [Pixel]) -> Bool {
  every at in 1..pixels.size {
    any earlier in 0..at { are_adjacent(pixels[earlier], pixels[at]) }
  }
}

// Whether `other` is one of the pixels, or shares a side or a corner with one.
pub spec fn touches(pixels: [Pixel], other: Pixel) -> Bool {
  any pixel in pixels { are_adjacent(pixel, other) }
}

// Returns every group of bright pixels, however small, in the order of their first pixels.
pub fn bright_patches(field: Field) -> List<Patch> {
  claim every pixel: Pixel { appearances(result, pixel) == Int(field.is_bright(pixel)) }
  claim every patch in result { is_connected(patch) }

  // A patch is a whole group: it leaves out no bright pixel that it touches.
  claim every patch in result {
    every other: Pixel {
      if touches(patch, other) and field.is_bright(other) { patch.has(other) }
    }
  }

  connected_patches(bright_pixels(field))
}

fn bright_pixels(field: Field) -> Set<Pixel> {
  claim every pixel: Pixel { result.has(pixel) == field.is_bright(pixel) }

  var bright = Set<Pixel>()
  for y in 0..field.image.counts.height {
    for x in 0..field.image.counts.width {
      invariant every pixel: Pixel {
        bright.has(pixel)
          == ((pixel.y < y or (pixel.y == y and pixel.x < x)) and field.is_bright(pixel))
      }

      if field.is_bright(Pixel { x, y }) { bright.add(Pixel { x, y }) }
    }
  }

  bright
}

fn connected_patches(pixels: Set<Pixel>) -> List<Patch> {
  claim every pixel: Pixel { appearances(result, pixel) == Int(pixels.has(pixel)) }
  claim every patch in result { is_connected(patch) }
  claim every patch in result {
    every other in pixels {
      if touches(patch, other) { patch.has(other) }
    }
  }

  var patches = List<Patch>(), remaining = copy pixels
  for seed in pixels {
    invariant every pixel: Pixel {
      appearances(patches, pixel) + Int(remaining.has(pixel)) == Int(pixels.has(pixel))
    }

    invariant every pixel in remaining { _rest.has(pixel) }
    invariant every pixel in remaining { pixels.has(pixel) }
    invariant every patch in patches { is_connected(patch) }
    invariant every patch in patches {
      every other in pixels {
        if touches(patch, other) { patch.has(other) }
      }
    }

    // What remains is apart from what's been taken.
    invariant every pixel in remaining {
      every other in pixels {
        if are_adjacent(pixel, other) { remaining.has(other) }
      }
    }

    if remaining.has(seed) { patches.push(take_patch(edit remaining, seed)) }
  }

  patches
}

// Moves `seed` out of `remaining`, with all that's connected to it.
fn take_patch(edit remaining: Set<Pixel>, seed: Pixel) -> Patch {
  require remaining.has(seed)
  claim not remaining.has(seed)
  claim every pixel: Pixel {
    result.count_of(pixel) + Int(remaining.has(pixel)) == Int((old remaining).has(pixel))
  }

  claim is_connected(result)
  claim every other in remaining { not touches(result, other) }

  var patch: Patch = [seed], next = 0
  _ = remaining.swap_remove(seed)
  while next < patch.size {
    invariant every pixel: Pixel {
      patch.count_of(pixel) + Int(remaining.has(pixel)) == Int((old remaining).has(pixel))
    }

    // The patch grows only by neighbors, and those before `next` have none left to take.
    invariant is_connected(patch)
    invariant every at in 0..next {
      every other in remaining { not are_adjacent(patch[at], other) }
    }

    take_neighbors(edit remaining, edit patch, next)
    next += 1
  }

  patch
}

// Moves the neighbors of `patch[at]` from `remaining` to the end of the patch.
fn take_neighbors(edit remaining: Set<Pixel>, edit patch: Patch, at: Int) {
  require 0 <= at < patch.size
  claim (old patch).is_prefix_of(patch)
  claim every added in (old patch).size..patch.size { are_adjacent(patch[at], patch[added]) }
  claim every pixel in remaining { (old remaining).has(pixel) }
  claim every pixel in remaining { pixel == patch[at] or not are_adjacent(patch[at], pixel) }
  claim every pixel: Pixel {
    patch.count_of(pixel) + Int(remaining.has(pixel))
      == (old patch).count_of(pixel) + Int((old remaining).has(pixel))
  }

  for neighbor in patch[at].neighbors() {
    if remaining.swap_remove(neighbor) { patch.push(neighbor) }
  }
}
