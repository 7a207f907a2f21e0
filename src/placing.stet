// Gives pixels to the references that have none.
//
// A match that a fit has made can only agree with that fit, so a wrong one would never be found
// out. The fit therefore grows outward, in rounds, and places references only where it's sure.
import ./misplaced { AnchorFit }
import ./plate { Anchor, Plate }
import ./references { Reference, nearest_points }
import ./shape { Point }
import ./standards { Candidates, anchors_of }

// Matches that haven't settled by then are only trading a few that are at the match radius.
const max_rounds = 100

// References that miss a source by under this many match radii show how many match by chance.
const near_miss_radii = 3.0
const max_chance_share = 1.0 / 3.0

// `first` is the fit to the references that have pixels. One that can't be placed is returned as it
// is.
pub fn place_references(
  candidates: Candidates,
  references: [Reference],
  first: AnchorFit,
  center: Point,
  match_radius: F64,
) -> List<Reference> {
  var placed = copy references, found = List<Anchor>(), plate = first.plate, max_leverage = 1.0
  if references.all(reference => reference.x is not none) { return placed }

  // The first fit has already kept or dropped the standards of these entries.
  judged = Set.of(candidates.standards(references, match_radius).map(standard => standard.index))
  for _ in 0..max_rounds {
    placed = references.map(reference => with_pixels(reference, plate, max_leverage))
    var standards = candidates.standards(placed, match_radius)
    standards.retain(standard => not judged.has(standard.index))
    anchors = anchors_of(standards)
    if anchors != found {
      plate = Plate.fit(copy anchors + first.kept[..], center) else break
      found = anchors
      max_leverage = 1.0
    } else {
      // A few anchors can agree by chance, so their error is relied on only to cross a gap.
      sure_leverage = (match_radius / plate.anchor_error()).powi(2)
      if max_leverage >= sure_leverage { break }
      max_leverage = min(2.0 * max_leverage, sure_leverage)
    }
  }

  is_chance = chance_matches(candidates, references, placed, match_radius)
    > max_chance_share * F64(found.size)
  if is_chance { references } else { placed }
}

// Up to a leverage of 1, the fit is as sure as an anchor.
fn with_pixels(reference: Reference, plate: Plate, max_leverage: F64) -> Reference {
  if reference.x is none
      and reference.place() is some(place)
      and plate.point_of(place.direction()) is some(point)
      and plate.leverage(point) <= max_leverage {
    return Reference { ..reference, x: point.x, y: point.y }
  }

  reference
}

// How many of the new anchors are likely to be another star's reference. That can only happen to a
// source that has none of its own, and is as likely within the match radius as just beyond it.
fn chance_matches(
  candidates: Candidates,
  references: [Reference],
  placed: [Reference],
  match_radius: F64,
) -> F64 {
  points = candidates.points
  matched = Set.of(nearest_points(points, placed, match_radius).filter_map(index => index))
  var near_misses = 0
  for at, nearest in nearest_points(points, placed, near_miss_radii * match_radius) {
    index = nearest else continue
    if references[at].x is none and not candidates.is_flagged(index) and not matched.has(index) {
      near_misses += 1
    }
  }

  F64(near_misses) / (near_miss_radii.powi(2) - 1.0)
}
