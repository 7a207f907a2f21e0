// Plates with hot, dead or saturated pixels, or bright lines, which mustn't be taken for a step.
import random
import ../catalog { make_catalog }
import ../grid { Grid }
import ../samples { Star, field_of, starlight }
import ./exposure { Dark, Exposure, Noise, TrueSky, settings }
import ./score { score_of }

// Skies that show the step of their counts in different ways, each with a clear star's flux.
table Backdrop     | flux: F64 | sky: TrueSky  | noise: Noise      | step: F64 | dark: Dark? {
  photons          | 8000.0    | :even(1000.0) | :all_photons(0.0) | 1.0       | none
  even             | 3000.0    | :even(1000.0) | :absent           | 1.0       | none
  even_but_pitted  | 3000.0    | :pitted       | :absent           | 1.0       | none
  rescaled         | 1600.0    | :even(800.0)  | :fixed(4.8)       | 16.0      | none
  less_a_dark      | 100.0     | :even(50.0)   | :fixed(0.5)       | 1.0       | :grainy
  rescaled_and_fog | 1600.0    | :even(808.0)  | :fixed(4.8)       | 16.0      | :fog
}

fn Backdrop.plate(self, width: Size, height: Size) -> Exposure {
  Exposure { width, height, sky: @sky, noise: @noise, step: @step, dark: @dark }
}

type Mark = columns | rows | ruling | wide_ruling | half_columns | diagonals | specks | blot

// How many marks cover each pixel of a square. All keep clear of a star in its middle.
fn Mark.draw(self, side: Size, edit rng: random.Rng) -> Grid<Int> {
  middle = side / 2
  places = List.filled_by(side, at => at).filter(at => (at - middle).abs() > 11)
  lines = List.filled_by(1 + rng.below(side / 14), _ => places[rng.below(places.size)])
  share = 0.12 * rng.float()
  Grid.from_pixels(side, side, pixel => match self {
    :columns => Int(lines.has(pixel.x))
    :rows => Int(lines.has(pixel.y))
    :ruling => [pixel.x, pixel.y].count(at => lines.has(at))
    :wide_ruling => [pixel.x, pixel.y].count(at => lines.has(at) or lines.has(at + 1))
    :half_columns => Int(lines.has(pixel.x) and pixel.y < middle)
    :diagonals => Int(lines.has(middle + pixel.x - pixel.y))
    :specks =>
      Int(max((pixel.x - middle).abs(), (pixel.y - middle).abs()) > 8 and rng.chance(share))
    :blot => Int(pixel.x < middle - 9)
  })
}

// The star has to be measured about as well as without the marks, and only they may be listed too.
// `heights` are what a mark may add to a count.
fn expect_harmless(mark: Mark, backdrop: Backdrop, heights: [F64]) {
  var rng = random.new(Int(mark)), false_sources = 0
  for side in [32, 48, 64, 128] {
    for height in heights {
      star = Star { x: F64(side / 2), y: F64(side / 2), flux: backdrop.flux, sigma: 1.2 }
      clean = backdrop.plate(side, side).counts([star], edit rng)
      marks = mark.draw(side, edit rng)
      marked = Grid.from_pixels(side, side, pixel => {
        min(clean.at(pixel) + height * F64(marks.at(pixel)), 10000.0)
      })

      entries = make_catalog(field_of(marked), settings)
        .filter(entry => entry.source.pixels.all(pixel => marks.at(pixel) == 0))
      score = score_of(star, entries)
      clean_score = score_of(star, make_catalog(field_of(clean), settings))
      expect score.flux.abs() < 4.0 and score.flux_error < 1.25 * clean_score.flux_error
      false_sources += entries.size - 1
    }
  }

  expect false_sources <= 1
}

test "saturated pixels neither hide a star nor add one, on any sky" {
  set_time_limit(120s)
  expect_harmless(each(Mark.all), each(Backdrop.all), [10000.0, 10000.0])
}

test "a few bright lines neither hide a star nor add one, on any sky" {
  set_time_limit(120s)
  mark = each(Mark.all.filter(kind => kind is not :specks | :blot))
  backdrop = each(Backdrop.all)
  expect_harmless(mark, backdrop, [0.1 * backdrop.flux, 0.5 * backdrop.flux])
}

test "bright columns don't make a step of a few dead pixels in an even sky" {
  var rng = random.new(1)
  star = Star { x: 60.0, y: 60.0, flux: 3000.0 }
  clean = Backdrop.even_but_pitted.plate(256, 1024).counts([star], edit rng)
  counts = Grid.from_pixels(256, 1024, pixel => {
    clean.at(pixel) + 3000.0 * F64(Int(pixel.x % 36 == 35))
  })

  score = score_of(star, make_catalog(field_of(counts), settings))
  expect score.flux.abs() < 4.0 and score.flux_error < 60.0
}

test "equal hot or dead pixels aren't taken for a step that hides the stars" {
  (blemish, share) = each((5000.0, 0.001), (5000.0, 0.02), (0.0, 0.1))
  var rng = random.new(8)
  star = Star { x: 60.0, y: 60.0, flux: 3000.0 }
  plate = Exposure { width: 128, height: 128, sky: :even(1000.0), noise: :fixed(10.0), step: 0.01 }
  counts = Grid.from_pixels(plate.width, plate.height, pixel => {
    is_clear = (pixel.x - 60).abs() <= 8 and (pixel.y - 60).abs() <= 8
    if not is_clear and rng.chance(share) { return blemish }
    plate.count_at(pixel, starlight([star], pixel), edit rng)
  })

  score = score_of(star, make_catalog(field_of(counts), settings))
  expect score.flux.abs() < 4.0 and score.flux_error < 150.0
}
