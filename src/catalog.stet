// Finds an image's sources, and measures each of them.
import ./circle { Circle }
import ./deblend { Fraction }
import ./field { Field }
import ./flags { Flag, flags_of, is_circle_flagged, is_fully_flagged }
import ./grid { Pixel }
import ./image { Image }
import ./photometry { Photometry, measure_light }
import ./shape { Centroid, Shape, centroid_of, shape_of }
import ./sources { Owners, Source, find_sources }

const flat_top_pixels = 3

pub data Settings { min_area: Int, min_dip: Fraction, radius: F64 }

pub data Entry {
  source: Source,
  centroid: Centroid,
  shape: Shape,
  light: Photometry,
  flags: List<Flag>,
}

pub fn make_catalog(field: Field, settings: Settings) -> List<Entry> {
  // The catalog has each source that was found, once and with all of its pixels.
  claim result.map(entry => entry.source)
    == find_sources(field, settings.min_area, settings.min_dip)
  claim every entry in result {
    is_fully_flagged(field.image, entry.source.pixels, entry.flags)
  }

  claim every entry in result {
    is_circle_flagged(
      field.image,
      Circle { center: entry.centroid.point, radius: settings.radius },
      entry.flags,
    )
  }

  sources = find_sources(field, settings.min_area, settings.min_dip)
  owners = Owners(sources)
  var entries = List<Entry>()
  for index, source in sources {
    entries.push(measure(field, source, settings.radius, pixel => owners.is_anothers(pixel, index)))
  }

  entries
}

fn measure(field: Field, source: Source, radius: F64, is_neighbors: fn(Pixel) -> Bool) -> Entry {
  claim result.source == source
  claim is_fully_flagged(field.image, source.pixels, result.flags)
  claim is_circle_flagged(
    field.image,
    Circle { center: result.centroid.point, radius },
    result.flags,
  )

  centroid = centroid_of(field, source.pixels)
  circle = Circle { center: centroid.point, radius }
  light = measure_light(field, circle, is_neighbors)
  Entry {
    source,
    centroid,
    shape: shape_of(field, source.pixels, centroid.point),
    light,
    flags: flags_of(field.image, source, circle, light.flux, is_neighbors),
  }
}

// Returns the sources' highest count, if it isn't saturated but several of their pixels have it.
// That suggests that the image is clipped there, and that its saturation level was set too high.
pub fn flat_top(image: Image, entries: [Entry]) -> F64? {
  counts = entries.flat_map(entry => entry.source.pixels.map(pixel => image.counts.at(pixel)))
  highest = try counts.max()
  is_flat = counts.count(count => count == highest) >= flat_top_pixels
  if is_flat and highest < image.saturation { highest } else { none }
}
