// Finds an image's sources, and measures each of them.
import ./deblend { Fraction }
import ./field { Field }
import ./shape { Centroid, Shape, centroid_of, shape_of }
import ./sources { Source, find_sources }

pub data Settings { min_area: Int, min_dip: Fraction }

pub data Entry { source: Source, centroid: Centroid, shape: Shape }

pub fn make_catalog(field: Field, settings: Settings) -> List<Entry> {
  sources = find_sources(field, settings.min_area, settings.min_dip)
  sources.map(source => measure(field, source))
}

fn measure(field: Field, source: Source) -> Entry {
  centroid = centroid_of(field, source.pixels)
  Entry { source, centroid, shape: shape_of(field, source.pixels, centroid.point) }
}
