import random
import ./camera { Camera, camera_at, image_center, jittered, random_point }
import ./samples { random_place }

const upright = Camera { ra: 0.0, dec: 60.0 }

fn anchors_at(points: [(F64, F64)]) -> List<Anchor> {
  points.map(((x, y)) => upright.anchor_at(Point { x, y }))
}

const corners = [(100.0, 100.0), (900.0, 100.0), (100.0, 500.0), (900.0, 500.0)]

// A star at the center, whose known place is so many pixels to its right.
fn shifted_by(pixels: F64) -> Anchor {
  known = upright.anchor_at(Point { ..image_center, x: image_center.x + pixels })
  Anchor { ..upright.anchor_at(image_center), direction: known.direction }
}

test "it takes four anchors" {
  size = each(0..4)
  expect fit_anchors(anchors_at(corners[..size]), image_center, 2.0) fails NoFit {
    shortfall: :too_few,
    misplaced: 0,
    ..,
  }

  expect fit_anchors(anchors_at(corners), image_center, 2.0).kept.size == 4
  expect fit_anchors(anchors_at(corners[..3]) + [shifted_by(50.0)], image_center, 2.0) fails NoFit {
    shortfall: :too_few,
    left: 3,
    misplaced: 1,
  }
}

// The corners of a strip that's `reach` to each side of a line at this angle.
fn strip(angle: F64, reach: F64) -> List<Anchor> {
  anchors_at([(0.0, reach), (0.0, -reach), (200.0, reach), (200.0, -reach)].map(((along, off)) => {
    (
      300.0 + along * angle.cos() - off * angle.sin(),
      200.0 + along * angle.sin() + off * angle.cos(),
    )
  }))
}

test "they have to be a pixel from every line" {
  angle = each(0.0, 30.0, 90.0, 135.0).to_radians()
  expect fit_anchors(strip(angle, each(0.0, 0.99)), image_center, 2.0) fails NoFit {
    shortfall: :in_line,
    left: 4,
    misplaced: 0,
  }

  expect fit_anchors(strip(angle, 1.01), image_center, 2.0).kept.size == 4
}

test "that goes for those that are left, too" {
  expect fit_anchors(
    strip(0.0, 0.9) + [shifted_by(90.0), shifted_by(1e9)],
    image_center,
    0.01,
  ) fails NoFit { shortfall: :in_line, left: 4, misplaced: 2 }
}

test "an anchor is misplaced if the fit puts it beyond the radius" {
  // The fit follows the fifth anchor by a fifth of its shift.
  radius = each(0.5, 2.0, 30.0)
  (share, misplaced) = each((0.99, Set<Int>()), (1.01, Set.of([4])))
  anchors = anchors_at(corners) + [shifted_by(1.25 * share * radius)]
  expect fit_anchors(anchors, image_center, radius).dropped == misplaced
}

test "the one that's dropped needn't be the one that's missed by most" {
  // The fit leans toward the lone anchor, and so misses others by more.
  group = anchors_at([(0.0, 0.0), (60.0, 0.0), (0.0, 60.0), (60.0, 60.0), (30.0, 30.0)])
  expect fit_anchors(group + [shifted_by(200.0)], image_center, 2.0).dropped == Set.of([5])
}

test "anchors from anywhere else on the sky are dropped, and no others" {
  set_time_limit(120s)
  var rng = random.new(each(0..40))
  (good, bad) = each((5, 1), (20, 3), (150, 30))
  view = camera_at(0.0, each(0.0, 60.0, -90.0), 2.0, edit rng)
  var anchors = List.filled_by(good + bad, _ => view.anchor_at(random_point(edit rng)))
  for edit anchor in anchors[..bad] { anchor.direction = random_place(edit rng).direction() }
  expect fit_anchors(anchors, image_center, 2.0).dropped == Set.of(List.filled_by(bad, at => at))
}

test "anchors that all have one place, or any places at all, give no fit" {
  var rng = random.new(each(0..20))
  is_one_place = each(false, true)
  anchors = List.filled_by(12, _ => {
    place = if is_one_place { upright.place_at(image_center) } else { random_place(edit rng) }
    Anchor { ..upright.anchor_at(random_point(edit rng)), direction: place.direction() }
  })

  expect fit_anchors(anchors, image_center, 2.0) fails NoFit { shortfall: :too_few, .. }
}

// A plain model, which refits without every anchor in turn. Returns how far the rest scatter.
fn scatter_by_definition(anchors: [Anchor], radius: F64) -> F64? {
  var kept = copy anchors
  loop {
    plate = Plate.fit(kept, image_center) else panic("no fit")
    misses = kept.map(anchor => {
      (plate.point_of(anchor.direction) else panic("no point")).distance_to(anchor.centroid.point)
    })

    if misses.all(miss => miss <= radius) { return plate.scatter }
    if kept.size == 4 { return none }
    scatters = List.filled_by(kept.size, at => {
      (Plate.fit(kept[..at] + kept[at + 1..], image_center) else panic("no fit")).scatter
    })

    _ = kept.remove(scatters.find_min_by(scatter => scatter) else panic("no anchors"))
  }
}

test "the same ones are dropped as by a plain model, however many there are" {
  set_time_limit(120s)
  (size, runs) = each((5, 60), (7, 60), (20, 20), (250, 2))
  var rng = random.new(each(0..runs))
  view = camera_at(0.0, 70.0, each(1.0, 30.0), edit rng)
  anchors = List.filled_by(size, _ => {
    point = random_point(edit rng)
    error = if rng.chance(0.15) { [2.0, 10.0, 300.0][rng.below(3)] } else { 0.5 }
    known = view.place_at(jittered(point, error, error, edit rng))
    Anchor { ..view.anchor_at(point), direction: known.direction() }
  })

  scatter = some(fit_anchors(anchors, image_center, 2.0).plate.scatter) catch _ { none }
  expect scatter == scatter_by_definition(anchors, 2.0)
}
