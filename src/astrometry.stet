// Finds where the image lies on the sky, and with that, where the references lie in the image.
part proofs/astrometry

import ./catalog { Entry }
import ./misplaced { NoFit, fit_anchors }
import ./placing { place_references }
import ./plate { Plate }
import ./references { Reference }
import ./scale { differ_only_where_flagged }
import ./shape { Point }
import ./standards { Candidates, Standard, anchors_of, matches_of }

// Pixels that are further from square than this suggest that a wrong reference has bent the fit.
const max_stretch = 2.0

// `misplaced` has the indexes of the entries whose references were left out.
pub data Fit { plate: Plate, used: Int, misplaced: Set<Int> }

// `references` are those that may set the scale: all but the misplaced, with pixels for each that
// can have them.
pub data Solution { fit: Fit, references: List<Reference> }

// `center` is the image's.
pub fn solve(
  entries: [Entry],
  references: [Reference],
  center: Point,
  match_radius: F64,
) -> Solution {
  candidates = Candidates.of(entries)
  first_standards = candidates.standards(references, match_radius)
  first = fit_anchors(anchors_of(first_standards), center, match_radius)
  placed = place_references(candidates, references, first, center, match_radius)

  matches = matches_of(candidates.points, placed, match_radius)
  fit = fit_standards(candidates.select(matches).standards, center, match_radius)
  if fit.plate.stretch() > max_stretch {
    fail NoFit { shortfall: :stretched, left: fit.used, misplaced: fit.misplaced.size }
  }

  // A misplaced reference was its entry's only match, so leaving it out changes no other's use.
  var kept = List<Reference>()
  for at, reference in placed {
    if not (matches[at].index is some(index) and fit.misplaced.has(index)) { kept.push(reference) }
  }

  Solution { fit, references: kept }
}

fn fit_standards(standards: [Standard], center: Point, match_radius: F64) -> Fit {
  // The index of each anchor's entry.
  indexes = standards.filter_map(each => if each.place is none { none } else { some(each.index) })
  fit = fit_anchors(anchors_of(standards), center, match_radius)
  misplaced = Set.of(fit.dropped.map(at => indexes[at]))
  Fit { plate: fit.plate, used: fit.kept.size, misplaced }
}
