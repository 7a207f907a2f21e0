// That a flagged star never sets the sky coordinates, stated as the harm that must never happen.
part of astrometry

pub proof fn flagged_stars_never_move_the_sky(
  entries: [Entry],
  others: [Entry],
  references: [Reference],
  center: Point,
  match_radius: F64,
) {
  require differ_only_where_flagged(entries, others)
  claim if solve(entries, references, center, match_radius) returns first
      and solve(others, references, center, match_radius) returns second {
    identical(first, second)
  }

  prove identical(Candidates.of(entries), Candidates.of(others))
}
