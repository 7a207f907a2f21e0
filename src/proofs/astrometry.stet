// That a flagged star never sets the sky coordinates, stated as the harm that must never happen.
part of astrometry

pub proof fn flagged_stars_never_move_the_sky(
  entries: [Entry],
  others: [Entry],
  references: [Reference],
  center: Point,
  match_radius: F64,
) {
  require differ_only_where_flagged(entries, others)
  claim if solve(entries, references, center, match_radius) returns first
      and solve(others, references, center, match_radius) returns second {
    identical(first, second)
  }

  prove identical(places_of(entries), places_of(others))
  prove identical(unflagged_centroids(entries), unflagged_centroids(others))
  prove every matches: List<Match> {
    if select_standards(entries, matches) returns first
        and select_standards(others, matches) returns second {
      identical(first.standards, second.standards)
    }
  } by {
    if select_standards(entries, matches) returns first
        and select_standards(others, matches) returns second {
      standards_are_the_same(entries, others, matches, first.standards, second.standards)
    }
  }
}
