// Decides which pixels are detected, and which source each belongs to.
import ./deblend { Fraction, split }
import ./detect { Patch, appearances, bright_patches }
import ./field { Field }
import ./grid { Pixel }

pub data Source {
  pixels: Patch,
  // Whether it was split from a patch that held other sources too.
  is_blended: Bool,
}

// How many times a pixel appears in all of the sources together.
pub spec fn owner_count(sources: [Source], pixel: Pixel) -> Int {
  sources.sum(source => source.pixels.count_of(pixel))
}

// A pixel is detected if it's in a bright patch of at least `min_area` pixels.
pub fn find_sources(field: Field, min_area: Int, min_dip: Fraction) -> List<Source> {
  claim bright_patches(field) returns _  // So a proof can rely on the next claim.
  claim every pixel: Pixel {
    owner_count(result, pixel)
      == Int(bright_patches(field).any(patch => patch.size >= min_area and patch.has(pixel)))
  }

  claim every source in result { source.pixels.size > 0 }

  patches = bright_patches(field)
  var sources = List<Source>()
  for at, patch in patches {
    invariant every pixel: Pixel {
      owner_count(sources, pixel)
        == appearances(patches[..at].filter(each => each.size >= min_area), pixel)
    }

    if patch.size >= min_area { sources.append(sources_in(field, patch, min_dip)) }
  }

  sources
}

fn sources_in(field: Field, patch: Patch, min_dip: Fraction) -> List<Source> {
  claim every pixel: Pixel { owner_count(result, pixel) == patch.count_of(pixel) }
  claim every source in result { source.pixels.size > 0 }

  parts = split(field, patch, min_dip)
  parts.map(pixels => Source { pixels, is_blended: parts.size > 1 })
}

// The index of the source that each detected pixel belongs to.
pub type Owners { indexes: Map<Pixel, Int> }

pub fn Owners.new(sources: [Source]) -> Owners {
  // A pixel has an owner if it's in any source, and that's a source that it's in.
  claim every pixel: Pixel {
    match result.of(pixel) {
      some(index) => 0 <= index < sources.size and sources[index].pixels.has(pixel)
      none => every source in sources { not source.pixels.has(pixel) }
    }
  }

  var indexes = Map<Pixel, Int>()
  for index, source in sources {
    for pixel in source.pixels { indexes[pixel] = index }
  }

  Owners { indexes }
}

pub fn Owners.of(self, pixel: Pixel) -> Int? { @indexes.get(pixel) }

pub fn Owners.is_anothers(self, pixel: Pixel, index: Int) -> Bool {
  @of(pixel) is some(owner) and owner != index
}
