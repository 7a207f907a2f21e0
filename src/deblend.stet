// Splits a patch at the dips between its peaks.
//
// Pixels are visited from the brightest down, as if a flood were draining, and each joins its
// brightest neighbor. Every peak begins as an island, and two islands first meet at the dip between
// them. If that's too shallow, the lower peak was only a bump on the higher one.
import graph { UnionFind }
import ./detect { Patch, appearances }
import ./field { Field }
import ./grid { Pixel }
import ./reading { Reading }

// A dip has to be this many times its own noise, or noise would break up single stars.
const dip_sigmas = 3.0

pub type Fraction = F64 where 0.0 <= it <= 1.0, "has to be from 0 to 1"

// A dip has to be at least `min_dip` of the lower peak's height. The part with the highest peak
// comes first.
pub fn split(field: Field, patch: Patch, min_dip: Fraction) -> List<Patch> {
  claim every pixel: Pixel { appearances(result, pixel) == patch.count_of(pixel) }
  claim every part in result { part.size > 0 }

  ranked = patch.sorted_by(pixel => -field.reading(pixel).light)
  group_by_peak(ranked, peak_of_each(field, ranked, min_dip))
}

// Takes pixels from the brightest down, and returns the rank of the peak that each belongs to.
fn peak_of_each(field: Field, ranked: [Pixel], min_dip: Fraction) -> List<Size> {
  // Both hold ranks. A set's root is its lowest rank, which is its highest peak.
  var islands = UnionFind.new(), parts = UnionFind.new()
  var ranks = Map<Pixel, Size>()
  for rank, pixel in ranked {
    brighter = pixel.neighbors().filter_map(neighbor => ranks.get(neighbor)).sorted()
    ranks[pixel] = rank
    brightest = brighter.first() else continue
    _ = islands.union(rank, brightest)
    _ = parts.union(rank, brightest)

    for neighbor in brighter[1..] {
      lower_peak = max(islands.find(rank), islands.find(neighbor))
      is_dip = islands.union(rank, neighbor)
      if is_dip and not is_deep(field.reading(ranked[lower_peak]), field.reading(pixel), min_dip) {
        _ = parts.union(rank, neighbor)
      }
    }
  }

  parts.labels(ranked.size)
}

fn is_deep(peak: Reading, dip: Reading, min_dip: Fraction) -> Bool {
  depth = peak.light - dip.light
  noise = (peak.variance() + dip.variance()).sqrt()
  depth > dip_sigmas * noise and depth >= min_dip * peak.light
}

fn group_by_peak(pixels: [Pixel], peaks: [Size]) -> List<Patch> {
  require peaks.size == pixels.size
  claim every pixel: Pixel { appearances(result, pixel) == pixels.count_of(pixel) }
  claim every part in result { part.size > 0 }

  var parts = List<Patch>(), part_of_peak = Map<Size, Size>()
  for at, next in pixels {
    invariant every pixel: Pixel { appearances(parts, pixel) == pixels[..at].count_of(pixel) }

    if part_of_peak.get(peaks[at]) is some(index) {
      parts[index].push(next)
    } else {
      part_of_peak[peaks[at]] = parts.size
      parts.push([next])
    }
  }

  parts
}
