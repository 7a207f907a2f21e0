import ./camera { Camera, image_center }
import ./flags { Flag }
import ./samples { entry_at, is_within }
import ./scale { calibrate }

const view = Camera { ra: 0.0, dec: -40.0, turn: 1.0, stretch: -1.0 }

// The first four are the corners.
const spots = [
  (100.0, 100.0),
  (900.0, 100.0),
  (100.0, 500.0),
  (900.0, 500.0),
  (400.0, 200.0),
  (600.0, 350.0),
]

fn clean_entries() -> List<Entry> { spots.map(((x, y)) => entry_at(x, y, 10000.0)) }

fn in_pixels(at: Int) -> Reference {
  Reference { x: spots[at].0, y: spots[at].1, magnitude: 15.0 }
}

// Its place is `shift` pixels to the right of its star's.
fn on_sky(at: Int, shift: F64 = 0.0) -> Reference {
  place = view.place_at(Point { x: spots[at].0 + shift, y: spots[at].1 })
  Reference { ra: place.ra, dec: place.dec, magnitude: 15.0 }
}

fn in_both(at: Int, shift: F64 = 0.0) -> Reference {
  Reference { ..on_sky(at, shift), x: spots[at].0, y: spots[at].1 }
}

// Solves with the corners and these, and returns the fit and the entries that set the scale.
fn solve_with(others: [Reference], entries: List<Entry> = clean_entries()) -> (Fit, List<Int>) {
  solution = solve(entries, List.filled_by(4, at => in_both(at)) + others, image_center, 2.0)
  scale = calibrate(entries, solution.references, 2.0).scale else panic("no scale")
  (solution.fit, scale.set_by.keys().sorted())
}

test "a reference without pixels joins both fits, and one without a place joins only the scale's" {
  (fit, set_by) = solve_with([on_sky(4), in_pixels(5)])
  expect fit.used == 5 and set_by == [0, 1, 2, 3, 4, 5]
}

test "one that's beyond the match radius, or opposite its star, is unmatched" {
  opposite = on_sky(5).place() else panic("no place")
  (fit, set_by) = solve_with([
    on_sky(4, 2.01),
    Reference { ra: (opposite.ra + 180.0).floor_mod(360.0), dec: -opposite.dec, magnitude: 15.0 },
  ])
  expect fit.used == 4 and fit.misplaced.is_empty() and set_by == [0, 1, 2, 3]
}

test "a misplaced reference keeps its own pixels, and sets neither" {
  (fit, set_by) = solve_with([in_pixels(4), in_both(5, 40.0)])
  expect fit.used == 4 and fit.misplaced == Set.of([5]) and set_by == [0, 1, 2, 3, 4]
}

test "the second round decides, so it can take back a reference that the first dropped" {
  // The first fit follows the last reference by under a quarter of its shift. The second is also
  // pulled that way by the newly placed one.
  expect solve_with([in_both(5, 2.7)]).0.misplaced == Set.of([5])
  (fit, set_by) = solve_with([on_sky(4, 1.9), in_both(5, 2.7)])
  expect fit.used == 6 and set_by == [0, 1, 2, 3, 4, 5]
}

test "two references on one star are both left out, however each is given" {
  (fit, set_by) =
    solve_with([each(on_sky(4), in_both(4)), each(on_sky(4), in_both(4), in_pixels(4))])
  expect fit.used == 4 and set_by == [0, 1, 2, 3]
}

test "each round needs four references of its own" {
  three = List.filled_by(3, at => in_both(at))
  others: List<Reference> = each(
    [on_sky(3), on_sky(4), on_sky(5)],
    [in_both(3), on_sky(3)],
    [in_both(3), in_pixels(3), on_sky(4)],
  )

  expect solve(clean_entries(), three + others, image_center, 2.0) fails NoFit {
    shortfall: :too_few,
    left: 3,
    misplaced: 0,
  }
}

test "a flagged star never sets the sky coordinates" (flag: Flag) {
  var entries = clean_entries()
  entries[4].flags = [flag]
  expect solve_with([each(in_both(4, 1.0), on_sky(4, 1.0))], entries) == solve_with([])
}

test "a fit is refused if its pixels are over twice as long one way as another" {
  (stretch, is_refused) = each((0.499, true), (0.501, false), (1.999, false), (2.001, true))
  camera = Camera { ..view, stretch: stretch * each(1.0, -1.0) }
  references = spots.map(((x, y)) => {
    place = camera.place_at(Point { x, y })
    Reference { x, y, ra: place.ra, dec: place.dec, magnitude: 15.0 }
  })

  if is_refused {
    expect solve(clean_entries(), references, image_center, 2.0) fails NoFit {
      shortfall: :stretched,
      left: 6,
      misplaced: 0,
    }
  } else {
    expect solve(clean_entries(), references, image_center, 2.0).fit.used == 6
  }
}

test "only the second round's finished fit has to be near square" {
  // This one stretches the fit until it's dropped.
  expect solve_with([in_both(4), in_both(5, 50000.0)]).0.misplaced == Set.of([5])

  // The inner four make a pixel 2.02 times as high as it's wide, and the outer four 1.98 times.
  var entries = List<Entry>(), references = List<Reference>()
  for (y, is_inner) in [(280.0, true), (320.0, true), (250.0, false), (350.0, false)] {
    for x in [400.0, 600.0] {
      camera = Camera { ..view, stretch: if is_inner { 2.02 } else { 1.98 } }
      place = camera.place_at(Point { x, y })
      reference = Reference { ra: place.ra, dec: place.dec, magnitude: 15.0 }
      entries.push(entry_at(x, y, 10000.0))
      references.push(if is_inner { Reference { ..reference, x, y } } else { reference })
    }
  }

  expect solve(entries, references[..4], image_center, 2.0) fails NoFit {
    shortfall: :stretched,
    ..,
  }

  expect solve(entries, references, image_center, 2.0).fit.used == 8
}
