// Fits a plate to the anchors that agree, and leaves out those that don't.
import ./plate { Anchor, Plate, distance_from_line, place_amid }
import ./shape { Point }

const min_anchors = 4
const min_distance_from_line = 1.0

// To choose one to drop, at most about this many anchors are fitted in all. So up to 100 anchors
// are each left out in turn, and of more, only the likeliest are.
const refit_budget = 10_000

// `dropped` has the positions of the anchors that were left out.
pub data AnchorFit { plate: Plate, kept: List<Anchor>, dropped: Set<Int> }

pub type Shortfall = too_few | in_line | stretched
pub data NoFit { shortfall: Shortfall, left: Int, misplaced: Int }

pub fn fit_anchors(anchors: [Anchor], center: Point, match_radius: F64) -> AnchorFit {
  var kept = copy anchors, dropped = Set<Int>()
  var positions = List.filled_by(anchors.size, at => at)
  loop {
    if shortfall_of(kept) is some(shortfall) {
      fail NoFit { shortfall, left: kept.size, misplaced: dropped.size }
    }

    plate = Plate.fit(kept, center)
    if plate is some(fitted) and kept.all(anchor => is_in_place(fitted, anchor, match_radius)) {
      return AnchorFit { plate: fitted, kept, dropped }
    }

    worst = worst_of(kept, plate, center)
    _ = kept.remove(worst)
    dropped.add(positions.remove(worst))
  }
}

fn shortfall_of(anchors: [Anchor]) -> Shortfall? {
  if anchors.size < min_anchors { return :too_few }
  if distance_from_line(anchors) < min_distance_from_line { :in_line } else { none }
}

fn is_in_place(plate: Plate, anchor: Anchor, match_radius: F64) -> Bool {
  plate.point_of(anchor.direction) is some(point)
    and point.distance_to(anchor.centroid.point) <= match_radius
}

// The position of the anchor whose absence leaves the least scatter. If no one absence allows a
// fit, it's the likeliest.
fn worst_of(anchors: [Anchor], plate: Plate?, center: Point) -> Int {
  doubts = doubts_about(anchors, plate)
  tries = refit_budget / anchors.size

  // Three anchors have no scatter to compare.
  if tries <= 1 or anchors.size == min_anchors {
    return doubts.find_max_by(doubt => doubt) else panic("there are anchors")
  }

  likeliest_first = List.filled_by(anchors.size, at => at).sorted_by(at => -doubts[at])
  likeliest_first.first_items(tries).min_by(at => {
    Plate.fit(anchors[..at] + anchors[at + 1..], center)?.scatter else F64.infinity()
  }) else panic("there are anchors")
}

// A number for each anchor, which is higher if it's likelier to be misplaced. `plate` is the fit to
// them all.
fn doubts_about(anchors: [Anchor], plate: Plate?) -> List<F64> {
  if plate is some(fitted) { return anchors.map(anchor => fitted.saving_without(anchor)) }
  middle = place_amid(anchors).direction()
  anchors.map(anchor => (anchor.direction - middle).length_squared())
}
