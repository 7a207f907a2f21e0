// Collects connected pixels that rise clearly above the sky.
import ./field { Field }
import ./grid { Pixel }

// Pixels that are connected by their sides or corners.
pub type Patch = List<Pixel>

// How many times a pixel appears in all of the patches together.
pub spec fn appearances(patches: [Patch], pixel: Pixel) -> Int {
  patches.sum(patch => patch.count_of(pixel))
}

// Returns every group of bright pixels, however small, in the order of their first pixels.
pub fn bright_patches(field: Field) -> List<Patch> {
  claim every pixel: Pixel { appearances(result, pixel) == Int(field.is_bright(pixel)) }

  connected_patches(bright_pixels(field))
}

fn bright_pixels(field: Field) -> Set<Pixel> {
  claim every pixel: Pixel { result.has(pixel) == field.is_bright(pixel) }

  var bright = Set<Pixel>()
  for y in 0..field.image.counts.height {
    for x in 0..field.image.counts.width {
      invariant every pixel: Pixel {
        bright.has(pixel)
          == ((pixel.y < y or (pixel.y == y and pixel.x < x)) and field.is_bright(pixel))
      }

      if field.is_bright(Pixel { x, y }) { bright.add(Pixel { x, y }) }
    }
  }

  bright
}

fn connected_patches(pixels: Set<Pixel>) -> List<Patch> {
  claim every pixel: Pixel { appearances(result, pixel) == Int(pixels.has(pixel)) }

  var patches = List<Patch>(), remaining = copy pixels
  for seed in pixels {
    invariant every pixel: Pixel {
      appearances(patches, pixel) + Int(remaining.has(pixel)) == Int(pixels.has(pixel))
    }

    invariant every pixel in remaining { _rest.has(pixel) }

    if remaining.has(seed) { patches.push(take_patch(edit remaining, seed)) }
  }

  patches
}

// Moves `seed` out of `remaining`, with all that's connected to it.
fn take_patch(edit remaining: Set<Pixel>, seed: Pixel) -> Patch {
  require remaining.has(seed)
  claim not remaining.has(seed)
  claim every pixel: Pixel {
    result.count_of(pixel) + Int(remaining.has(pixel)) == Int((old remaining).has(pixel))
  }

  var patch: Patch = [seed], next = 0
  _ = remaining.swap_remove(seed)
  while next < patch.size {
    for neighbor in patch[next].neighbors() {
      if remaining.swap_remove(neighbor) { patch.push(neighbor) }
    }

    next += 1
  }

  patch
}
