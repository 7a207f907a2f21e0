import ./samples { field_of, picture }

test "small patches are dropped, and the parts of a blend know that they were split" {
  field = field_of(picture("""
    . . . . . . . . . .
    . 9 1 9 8 . . 5 5 .
    . . . . . . . . . .
    . . . . . . . 3 4 3
    """))
  sources = find_sources(field, 3, 0.1)
  expect sources.map(source => (source.pixels.size, source.is_blended))
    == [(2, true), (2, true), (3, false)]
}
