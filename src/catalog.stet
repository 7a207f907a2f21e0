// Finds an image's sources, and measures each of them.
import ./circle { Circle }
import ./deblend { Fraction }
import ./field { Field }
import ./grid { Pixel }
import ./photometry { Photometry, measure_light }
import ./shape { Centroid, Shape, centroid_of, shape_of }
import ./sources { Owners, Source, find_sources }

pub data Settings { min_area: Int, min_dip: Fraction, radius: F64 }

pub data Entry { source: Source, centroid: Centroid, shape: Shape, light: Photometry }

pub fn make_catalog(field: Field, settings: Settings) -> List<Entry> {
  sources = find_sources(field, settings.min_area, settings.min_dip)
  owners = Owners(sources)
  var entries = List<Entry>()
  for index, source in sources {
    entries.push(measure(field, source, settings.radius, pixel => owners.is_anothers(pixel, index)))
  }

  entries
}

fn measure(field: Field, source: Source, radius: F64, is_neighbors: fn(Pixel) -> Bool) -> Entry {
  centroid = centroid_of(field, source.pixels)
  circle = Circle { center: centroid.point, radius }
  Entry {
    source,
    centroid,
    shape: shape_of(field, source.pixels, centroid.point),
    light: measure_light(field, circle, is_neighbors),
  }
}
