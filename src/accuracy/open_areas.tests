// Plates that are mostly masked.
import random
import ../catalog { make_catalog }
import ../grid { Grid }
import ../samples { field_of, is_within, root_mean_square, starlight }
import ./exposure { Area, Exposure, settings }
import ./score { score_of }

test "a star with open sky around it is measured within its errors, whatever else is open" {
  set_time_limit(120s)
  (width, height) = each((17, 17), (24, 30), (41, 41), (256, 20))
  plate = Exposure { width: 256, height: 192, sky: :curved, noise: :all_photons(0.0) }
  var rng = random.new(width), scores = List<F64>(), false_sources = 0
  for _ in 0..100 {
    own = Area.draw(width, height, edit rng)
    others = List.filled_by(3, _ => Area.draw(1 + rng.below(100), 1 + rng.below(100), edit rng))
    star = own.star(if rng.chance(0.5) { 2500.0 } else { 20000.0 }, edit rng)
    counts = Grid.from_pixels(plate.width, plate.height, pixel => {
      if not own.has(pixel) and not others.any(other => other.has(pixel)) { return F64.nan() }
      plate.count_at(pixel, starlight([star], pixel), edit rng)
    })

    entries = make_catalog(field_of(counts), settings)
    score = score_of(star, entries)

    // The noise of the circle's own pixels is 350.
    expect score.flux.abs() < 4.0 and score.flux_error < 600.0
    scores.push(score.flux)
    false_sources += entries.size - 1
  }

  expect is_within(root_mean_square(scores), 1.0, 0.25) and false_sources <= 2
}
