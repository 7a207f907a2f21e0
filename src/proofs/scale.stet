// That a flagged star never sets the scale, stated as the harm that must never happen.
part of scale

// Whether two catalogs differ only in what was measured of their flagged entries. Their places have
// to agree, since a flagged entry can keep its reference from going to a neighbor.
pub spec fn differ_only_where_flagged(entries: [Entry], others: [Entry]) -> Bool {
  others.size == entries.size and every at, entry in entries {
    if entry.flags.is_empty() {
      identical(others[at], entry)
    } else {
      not others[at].flags.is_empty() and identical(others[at].centroid.point, entry.centroid.point)
    }
  }
}

pub proof fn flagged_stars_never_move_the_scale(
  entries: [Entry],
  others: [Entry],
  references: [Reference],
  match_radius: F64,
) {
  require differ_only_where_flagged(entries, others)
  claim if calibrate(entries, references, match_radius) returns first
      and calibrate(others, references, match_radius) returns second {
    identical(first.scale, second.scale)
  }

  if calibrate(entries, references, match_radius) returns first
      and calibrate(others, references, match_radius) returns second {
    matches = matches_of(places_of(entries), references, match_radius)
    standards_are_the_same(
      entries, others, matches, first.selection.standards, second.selection.standards,
    )
  }
}

pub proof fn standards_are_the_same(
  entries: [Entry],
  others: [Entry],
  matches: [Match],
  first: [Standard],
  second: [Standard],
) {
  require differ_only_where_flagged(entries, others)
  require are_standards_of(first, entries, matches), are_standards_of(second, others, matches)
  claim identical(first, second)

  prove every each in matches {
    is_usable(entries, matches, each) == is_usable(others, matches, each)
  }

  prove identical(
    matches.filter(each => is_usable(entries, matches, each)),
    matches.filter(each => is_usable(others, matches, each)),
  )
}
