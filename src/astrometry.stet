// Finds where the image lies on the sky, and with that, where the references lie in the image.
part proofs/astrometry

import ./catalog { Entry }
import ./misplaced { NoFit, fit_anchors }
import ./placing { Targets, place_references }
import ./plate { Anchor, Plate }
import ./references { Reference }
import ./scale { differ_only_where_flagged, standards_are_the_same }
import ./shape { Centroid, Point }
import ./standards { Match, Standard, matches_of, places_of, select_standards }

// Pixels that are further from square than this suggest that a wrong reference has bent the fit.
const max_stretch = 2.0

// `misplaced` has the indexes of the entries whose references were left out.
pub data Fit { plate: Plate, used: Int, misplaced: Set<Int> }

// `references` are those that may set the scale: all but the misplaced, with pixels for each that
// can have them.
pub data Solution { fit: Fit, references: List<Reference> }

// `center` is the image's.
pub fn solve(
  entries: [Entry],
  references: [Reference],
  center: Point,
  match_radius: F64,
) -> Solution {
  points = places_of(entries)
  first_matches = matches_of(points, references, match_radius)
  first_standards = select_standards(entries, first_matches).standards
  first = fit_anchors(anchors_of(first_standards), center, match_radius)

  targets = Targets { points, centroids: unflagged_centroids(entries), match_radius }
  placed = place_references(references, targets, first, center)

  matches = matches_of(points, placed, match_radius)
  fit = fit_standards(select_standards(entries, matches).standards, center, match_radius)
  if fit.plate.stretch() > max_stretch {
    fail NoFit { shortfall: :stretched, left: fit.used, misplaced: fit.misplaced.size }
  }

  // A misplaced reference was its entry's only match, so leaving it out changes no other's use.
  var kept = List<Reference>()
  for at, reference in placed {
    if not (matches[at].index is some(index) and fit.misplaced.has(index)) { kept.push(reference) }
  }

  Solution { fit, references: kept }
}

fn fit_standards(standards: [Standard], center: Point, match_radius: F64) -> Fit {
  indexes = standards.filter_map(standard => standard.place.map(_ => standard.index))
  fit = fit_anchors(anchors_of(standards), center, match_radius)
  misplaced = Set.of(fit.dropped.map(at => indexes[at]))
  Fit { plate: fit.plate, used: fit.kept.size, misplaced }
}

// There's one for each standard that has a place on the sky.
fn anchors_of(standards: [Standard]) -> List<Anchor> {
  standards.filter_map(standard => {
    standard.place.map(place => Anchor {
      centroid: standard.entry.centroid,
      direction: place.direction(),
    })
  })
}

fn unflagged_centroids(entries: [Entry]) -> List<Centroid?> {
  entries.map(entry => if entry.flags.is_empty() { some(entry.centroid) } else { none })
}
