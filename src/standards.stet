// Decides which reference stars may set the brightness scale and the sky coordinates.
import ./catalog { Entry }
import ./plate { Anchor }
import ./references { Magnitude, MagnitudeError, Reference, nearest_points }
import ./shape { Point }
import ./sphere { SkyPlace }

// An entry whose magnitude is known, and maybe its place on the sky. The scale and the sky
// coordinates are fitted to these and to nothing else, and only this module can make one.
pub type Standard {
  pub readonly index: Int,
  pub readonly entry: Entry,
  pub readonly magnitude: Magnitude,
  pub readonly magnitude_error: MagnitudeError,
  pub readonly place: SkyPlace?,
}
  claim @entry.flags.is_empty()

// What's known of a reference star, and the index of the entry that it falls on.
pub data Match {
  index: Int?,
  magnitude: Magnitude,
  magnitude_error: MagnitudeError,
  place: SkyPlace?,
}

// The standards, and how many references were passed over for each reason.
pub data Selection { standards: List<Standard>, unmatched: Int, flagged: Int, ambiguous: Int }

// Flagged entries take part in matching, or a flagged star's magnitude could be given to its
// neighbor.
pub fn places_of(entries: [Entry]) -> List<Point> { entries.map(entry => entry.centroid.point) }

pub fn matches_of(points: [Point], references: [Reference], match_radius: F64) -> List<Match> {
  claim result.size == references.size
  claim every at, reference in references { identical(result[at].magnitude, reference.magnitude) }
  claim every at, reference in references {
    identical(result[at].magnitude_error, reference.magnitude_error else 0.0)
  }

  claim every at, reference in references { identical(result[at].place, reference.place()) }

  nearest = nearest_points(points, references, match_radius)
  List.filled_by(references.size, at => {
    Reference { magnitude, magnitude_error, .. } = references[at]
    Match {
      index: nearest[at],
      magnitude,
      magnitude_error: magnitude_error else 0.0,
      place: references[at].place(),
    }
  })
}

// Whether a reference falls on an unflagged entry, and no other reference does.
pub spec fn is_usable(entries: [Entry], matches: [Match], candidate: Match) -> Bool {
  candidate.index is some(index)
    and 0 <= index < entries.size
    and entries[index].flags.is_empty()
    and matches.count(each => each.index == index) == 1
}

// Whether the standards are the usable matches, all of them and in order, each with its entry.
pub spec fn are_standards_of(standards: [Standard], entries: [Entry], matches: [Match]) -> Bool {
  identical(
    standards.map(standard => Match {
      index: standard.index,
      magnitude: standard.magnitude,
      magnitude_error: standard.magnitude_error,
      place: standard.place,
    }),
    matches.filter(each => is_usable(entries, matches, each)),
  )
    and every standard in standards {
      0 <= standard.index < entries.size and identical(standard.entry, entries[standard.index])
    }
}

pub fn select_standards(entries: [Entry], matches: [Match]) -> Selection {
  claim are_standards_of(result.standards, entries, matches)
  claim result.standards.size + result.unmatched + result.flagged + result.ambiguous == matches.size

  Candidates.of(entries).select(matches)
}

// All that's needed to select standards. Of a flagged entry that's only its center, so nothing else
// about one can reach the code that works from these.
pub type Candidates { pub readonly points: List<Point>, unflagged: List<read Entry?> }
  claim every each in @unflagged {
    if each is some(entry) { entry.flags.is_empty() }
  }

pub fn Candidates.of(entries: [Entry]) -> Candidates {
  unflagged: List<read Entry?> = List.filled_by(entries.size, at => {
    if entries[at].flags.is_empty() { some(entries[at]) } else { none }
  })

  Candidates { points: places_of(entries), unflagged }
}

pub fn Candidates.is_flagged(self, index: Int) -> Bool { @unflagged[index] is none }

pub fn Candidates.standards(self, references: [Reference], match_radius: F64) -> List<Standard> {
  @select(matches_of(@points, references, match_radius)).standards
}

// If several references fall on one entry, it has the light of them all, so none of them is used.
pub inline fn Candidates.select(self, matches: [Match]) -> Selection {
  var match_counts = Map<Int, Int>()
  for at, each_match in matches {
    invariant every index: Int {
      (match_counts.get(index) else 0) == matches[..at].count(each => each.index == index)
    }

    if each_match.index is some(index) { match_counts.increment(index) }
  }

  var selection = Selection { standards: [], unmatched: 0, flagged: 0, ambiguous: 0 }
  for Match { index: found, magnitude, magnitude_error, place } in matches {
    match found {
      none => selection.unmatched += 1
      some(index) => match @unflagged[index] {
        none => selection.flagged += 1
        some(_) if match_counts[index] > 1 => selection.ambiguous += 1
        some(entry) =>
          selection.standards.push(Standard { index, entry, magnitude, magnitude_error, place })
      }
    }
  }

  selection
}

// There's one for each standard that has a place on the sky.
pub fn anchors_of(standards: [Standard]) -> List<Anchor> {
  standards.filter_map(standard => {
    standard.place.map(place => Anchor {
      centroid: standard.entry.centroid,
      direction: place.direction(),
    })
  })
}
