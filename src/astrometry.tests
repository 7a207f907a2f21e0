import random
import ./camera { Camera, image_center, jittered, random_point }
import ./flags { Flag }
import ./samples { entry_at, is_within, root_mean_square }
import ./scale { calibrate }

const view = Camera { ra: 0.0, dec: -40.0, turn: 1.0, stretch: -1.0 }

// The first four are the corners.
const spots = [
  (100.0, 100.0),
  (900.0, 100.0),
  (100.0, 500.0),
  (900.0, 500.0),
  (400.0, 200.0),
  (600.0, 350.0),
]

fn clean_entries() -> List<Entry> { spots.map(((x, y)) => entry_at(x, y, 10000.0)) }

fn in_pixels(at: Int) -> Reference {
  Reference { x: spots[at].0, y: spots[at].1, magnitude: 15.0 }
}

// Its place is `shift` pixels to the right of its star's.
fn on_sky(at: Int, shift: F64 = 0.0) -> Reference {
  place = view.place_at(Point { x: spots[at].0 + shift, y: spots[at].1 })
  Reference { ra: place.ra, dec: place.dec, magnitude: 15.0 }
}

fn in_both(at: Int, shift: F64 = 0.0) -> Reference {
  Reference { ..on_sky(at, shift), x: spots[at].0, y: spots[at].1 }
}

// Solves with the corners and these, and returns the fit and the entries that set the scale.
fn solve_with(others: [Reference], entries: List<Entry> = clean_entries()) -> (Fit, List<Int>) {
  solution = solve(entries, List.filled_by(4, at => in_both(at)) + others, image_center, 2.0)
  scale = calibrate(entries, solution.references, 2.0).scale else panic("no scale")
  (solution.fit, scale.set_by.keys().sorted())
}

test "a reference without pixels joins both fits, and one without a place joins only the scale's" {
  (fit, set_by) = solve_with([on_sky(4), in_pixels(5)])
  expect fit.used == 5 and set_by == [0, 1, 2, 3, 4, 5]
}

test "one that's beyond the match radius, or opposite its star, is unmatched" {
  opposite = on_sky(5).place() else panic("no place")
  (fit, set_by) = solve_with([
    on_sky(4, 2.01),
    Reference { ra: (opposite.ra + 180.0).floor_mod(360.0), dec: -opposite.dec, magnitude: 15.0 },
  ])
  expect fit.used == 4 and fit.misplaced.is_empty() and set_by == [0, 1, 2, 3]
}

test "a misplaced reference keeps its own pixels, and sets neither" {
  (fit, set_by) = solve_with([in_pixels(4), in_both(5, 40.0)])
  expect fit.used == 4 and fit.misplaced == Set.of([5]) and set_by == [0, 1, 2, 3, 4]
}

test "the last round decides, so it can take back a reference that the first dropped" {
  // The first fit follows the last reference by under a quarter of its shift. The final one is also
  // pulled that way by the newly placed one.
  expect solve_with([in_both(5, 2.7)]).0.misplaced == Set.of([5])
  (fit, set_by) = solve_with([on_sky(4, 1.9), in_both(5, 2.7)])
  expect fit.used == 6 and set_by == [0, 1, 2, 3, 4, 5]
}

test "two references on one star are both left out, however each is given" {
  (fit, set_by) =
    solve_with([each(on_sky(4), in_both(4)), each(on_sky(4), in_both(4), in_pixels(4))])
  expect fit.used == 4 and set_by == [0, 1, 2, 3]
}

test "the first round and the last each need four references of their own" {
  three = List.filled_by(3, at => in_both(at))
  others: List<Reference> = each(
    [on_sky(3), on_sky(4), on_sky(5)],
    [in_both(3), on_sky(3)],
    [in_both(3), in_pixels(3), on_sky(4)],
  )

  expect solve(clean_entries(), three + others, image_center, 2.0) fails NoFit {
    shortfall: :too_few,
    left: 3,
    misplaced: 0,
  }
}

test "a flagged star never sets the sky coordinates" (flag: Flag) {
  var entries = clean_entries()
  entries[4].flags = [flag]
  expect solve_with([each(in_both(4, 1.0), on_sky(4, 1.0))], entries) == solve_with([])
}

test "a fit is refused if its pixels are over twice as long one way as another" {
  (stretch, is_refused) = each((0.499, true), (0.501, false), (1.999, false), (2.001, true))
  camera = Camera { ..view, stretch: stretch * each(1.0, -1.0) }
  references = spots.map(((x, y)) => {
    place = camera.place_at(Point { x, y })
    Reference { x, y, ra: place.ra, dec: place.dec, magnitude: 15.0 }
  })

  if is_refused {
    expect solve(clean_entries(), references, image_center, 2.0) fails NoFit {
      shortfall: :stretched,
      left: 6,
      misplaced: 0,
    }
  } else {
    expect solve(clean_entries(), references, image_center, 2.0).fit.used == 6
  }
}

test "only the last round's finished fit has to be near square" {
  // This one stretches the fit until it's dropped.
  expect solve_with([in_both(4), in_both(5, 50000.0)]).0.misplaced == Set.of([5])

  // The inner four make a pixel 2.02 times as high as it's wide, and the outer four 1.98 times.
  var entries = List<Entry>(), references = List<Reference>()
  for (y, is_inner) in [(280.0, true), (320.0, true), (250.0, false), (350.0, false)] {
    for x in [400.0, 600.0] {
      camera = Camera { ..view, stretch: if is_inner { 2.02 } else { 1.98 } }
      place = camera.place_at(Point { x, y })
      reference = Reference { ra: place.ra, dec: place.dec, magnitude: 15.0 }
      entries.push(entry_at(x, y, 10000.0))
      references.push(if is_inner { Reference { ..reference, x, y } } else { reference })
    }
  }

  expect solve(entries, references[..4], image_center, 2.0) fails NoFit {
    shortfall: :stretched,
    ..,
  }

  expect solve(entries, references, image_center, 2.0).fit.used == 8
}

// A plate whose zero point is 25, and right references for it, which all give their true pixels.
data Survey { stars: List<Point>, entries: List<Entry>, references: List<Reference> }

// The stars are about 20 pixels apart, and `is_listed` says which have a reference. Each
// reference's place is off by `error` pixels each way, and `faint` more are too faint to be seen.
fn Survey.draw(
  error: F64,
  faint: Int,
  edit rng: random.Rng,
  is_listed: fn(Point) -> Bool,
) -> Survey {
  var survey = Survey { stars: [], entries: [], references: [] }
  for at in 0..1500 {
    cell = Point { x: F64(10 + at % 50 * 20), y: F64(10 + at / 50 * 20) }
    (star, magnitude) = (jittered(cell, 2.0, 2.0, edit rng), 12.0 + 3.0 * rng.float())
    center = jittered(star, 0.1, 0.1, edit rng)
    flux = F64(10).pow(0.4 * (25.0 - magnitude)) * (1.0 + 0.01 * rng.normal())
    survey.stars.push(star)
    survey.entries.push(entry_at(center.x, center.y, flux))
    if is_listed(star) {
      survey.references.push(reference_at(star, magnitude, error, edit rng))
    }
  }

  for _ in 0..faint {
    point = random_point(edit rng)
    survey.references.push(reference_at(point, 18.0 + 2.0 * rng.float(), error, edit rng))
  }

  survey
}

fn reference_at(point: Point, magnitude: F64, error: F64, edit rng: random.Rng) -> Reference {
  place = view.place_at(jittered(point, error, error, edit rng))
  Reference { x: point.x, y: point.y, ra: place.ra, dec: place.dec, magnitude }
}

// The references, of which only `count` keep their pixels. Those are of stars within 60 of `spot`.
fn Survey.with_pixels_near(self, spot: Point, count: Int, edit rng: random.Rng) -> List<Reference> {
  var near = List.filled_by(@references.size, at => at).filter(at => {
    @references[at].magnitude < 18.0
      and @references[at].point() is some(point)
      and point.distance_to(spot) < 60.0
  })

  rng.shuffle(edit near)
  var references = @references.map(reference => Reference { ..reference, x: none, y: none })
  for at in near[..count] { references[at] = @references[at] }
  references
}

// How many of their stated errors the positions (rms) and the zero point are off by.
fn Survey.scores(self, solution: Solution) -> (F64, F64) {
  misses = List.filled_by(@stars.size, at => {
    position = solution.fit.plate.position_of(@entries[at].centroid)
    position.place.arcseconds_to(view.place_at(@stars[at])) / position.error
  })

  scale = calibrate(@entries, solution.references, 2.0).scale else panic("no scale")
  (root_mean_square(misses), (scale.zero_point.value - 25.0) / scale.zero_point.error)
}

test "references without pixels give what they would with their true ones" {
  set_time_limit(120s)
  (count, error, faint) = (each(4, 5, 8), each(0.1, 0.5), each(0, 6000))
  var rng = random.new(each(0..6) + 10 * count)
  survey = Survey.draw(error, faint, edit rng, _ => true)
  references = survey.with_pixels_near(survey.stars[rng.below(1500)], count, edit rng)
  ideal = solve(survey.entries, survey.references, image_center, 2.0)
  solution = solve(survey.entries, references, image_center, 2.0)

  // A faint reference's own error can take it across the match radius, either way.
  expect is_within(F64(solution.fit.used), F64(ideal.fit.used), if faint > 0 { 40.0 } else { 2.0 })
  (positions, zero_point) = survey.scores(solution)
  expect is_within(positions, 1.0, 0.1) and zero_point.abs() < 4.0
}

test "where those references can't settle the fit, its errors show that" {
  set_time_limit(120s)

  // The stars from `gap` pixels away have references again, or none has but those in the corner.
  (gap, faint) = each((600.0, 0), (600.0, 6000), (2000.0, 1500), (2000.0, 6000))
  corner = Point { x: 50.0, y: 50.0 }
  var positions = List<F64>(), zero_points = List<F64>()
  for seed in 0..20 {
    var rng = random.new(seed)
    survey = Survey.draw(0.4, faint, edit rng, star => {
      (star.x < 80.0 and star.y < 40.0) or star.distance_to(corner) > gap
    })

    references = survey.with_pixels_near(Point { x: 40.0, y: 20.0 }, 7, edit rng)
    scores = survey.scores(solve(survey.entries, references, image_center, 2.0))
    positions.push(scores.0)
    zero_points.push(scores.1)
  }

  expect root_mean_square(positions) < 1.5 and root_mean_square(zero_points) < 1.5
}
