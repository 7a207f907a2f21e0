import random
import ./flags { Flag }
import ./references { Magnitude, parse_references }
import ./samples { entry_at, is_within, root_mean_square }

// Calibrates a row of stars that have 10000 counts each, so a magnitude of 15 gives a zero point
// of 25. The first references state these errors.
fn scale_for(magnitudes: [F64], errors: [F64] = []) -> Scale {
  entries = List.filled_by(magnitudes.size, at => entry_at(10.0 * F64(at), 0.0, 10000.0))
  references = List.filled_by(magnitudes.size, at => {
    Reference {
      x: 10.0 * F64(at),
      y: 0.0,
      magnitude: magnitudes[at],
      magnitude_error: errors.get(at),
    }
  })

  calibrate(entries, references, 2.0).scale else panic("no scale")
}

test "a hundred times the light is five magnitudes brighter, and both errors count" {
  scale = scale_for([15.0])
  magnitude = scale.magnitude_of(entry_at(0.0, 0.0, 1e6).light) else panic("no magnitude")
  expect is_within(magnitude.value, 10.0, 1e-9)
  expect is_within(magnitude.error, 0.010857 * F64(2).sqrt(), 1e-6)
  expect scale.magnitude_of(entry_at(0.0, 0.0, each(0.0, -5.0)).light) is none
}

test "a reference that disagrees with the rest is left out" {
  scale = scale_for([15.01, 14.99, 13.0, 15.0])
  expect scale.set_by == Set.of([0, 1, 3])
  expect is_within(scale.zero_point.value, 25.0, 1e-9)
}

test "among many references, one with a faint hidden companion is left out" {
  scale = scale_for(List.filled(20, 15.0) + [15.06])
  expect scale.set_by.size == 20 and is_within(scale.zero_point.value, 25.0, 1e-9)
}

test "agreement shrinks the error, and disagreement widens it" {
  expect is_within(scale_for([15.0, 15.0, 15.0, 15.0]).zero_point.error, 0.010857 / 2.0, 1e-6)
  expect is_within(scale_for([15.0, 15.0, 15.09]).zero_point.error, 0.03, 1e-6)
  expect scale_for([15.0, 16.0]).zero_point.error >= 0.5
}

test "a flagged star changes nothing, even with a clean star beside it" (flag: Flag, flux: u16) {
  entries = [
    entry_at(5.0, 5.0, F64(flux), [flag]),
    entry_at(6.5, 5.0, 70.0),
    entry_at(20.0, 5.0, 10000.0),
  ]
  on_flagged = Reference { x: 5.0, y: 5.0, magnitude: 15.05 }
  on_clean = Reference { x: 20.0, y: 5.0, magnitude: 15.0 }
  expect calibrate(entries, [on_flagged], 2.0).scale is none
  expect calibrate(entries, [on_flagged, on_clean], 2.0).scale
    == calibrate(entries, [on_clean], 2.0).scale
}

test "each reference that's passed over is counted" {
  entries = [entry_at(0.0, 0.0, 9.0, [:edge]), entry_at(10.0, 0.0, 9.0), entry_at(20.0, 0.0, 9.0)]
  references =
    [0.0, 9.5, 10.5, 20.0, 22.1, 40.0, 50.0].map(x => Reference { x, y: 0.0, magnitude: 9.0 })
  selection = calibrate(entries, references, 2.0).selection
  expect (selection.flagged, selection.ambiguous, selection.unmatched) == (1, 2, 3)
  expect selection.standards.map(standard => standard.index) == [2]
}

test "a reference counts for more if its star is measured better" {
  // The second star has twice the error, and so a quarter of the weight.
  vague = entry_at(10.0, 0.0, 10000.0)
  entries = [
    entry_at(0.0, 0.0, 10000.0),
    Entry { ..vague, light: Photometry { ..vague.light, flux_error: 200.0 } },
  ]
  references = [
    Reference { x: 0.0, y: 0.0, magnitude: 15.0 },
    Reference { x: 10.0, y: 0.0, magnitude: 15.01 },
  ]
  scale = calibrate(entries, references, 2.0).scale else panic("no scale")
  expect is_within(scale.zero_point.value, 25.002, 1e-9)
}

test "an outlier is beyond both 3 sigmas and 0.3 magnitudes over the number of references" {
  // Each star's error is 0.01086, so 3 sigmas are 0.0326.
  (size, limit) = each((20, 0.0326), (3, 0.1))
  side = each(-1.0, 1.0)
  agreeing = List.filled(size - 1, 15.0)
  expect scale_for(agreeing + [15.0 + side * (limit - 0.001)]).set_by.size == size
  expect scale_for(agreeing + [15.0 + side * (limit + 0.001)]).set_by.size == size - 1
}

test "any usable references give a scale that's within their own" (
  first: Magnitude,
  rest: List<Magnitude>,
) {
  magnitudes = [first] + rest
  zero_point = scale_for(magnitudes).zero_point
  expect magnitudes.any(magnitude => magnitude + 10.0 <= zero_point.value + 1e-9)
  expect magnitudes.any(magnitude => magnitude + 10.0 >= zero_point.value - 1e-9)
  expect zero_point.error > 0.0 and zero_point.error.is_finite()
}

test "a stated error of 0 is the same as none" (first: Magnitude, rest: List<Magnitude>) {
  magnitudes = [first] + rest
  expect scale_for(magnitudes, magnitudes.map(_ => 0.0)) == scale_for(magnitudes)
}

test "a reference's stated error and its measured one add in quadrature, for its weight too" {
  // With the stated error, the second reference has twice the error, and a quarter of the weight.
  measured = 0.025 / F64(10).ln()
  zero_point = scale_for([15.0, 15.01], [0.0, measured * F64(3).sqrt()]).zero_point
  expect is_within(zero_point.value, 25.002, 1e-9)
  expect is_within(zero_point.error, measured / F64(1.25).sqrt(), 1e-9)
}

test "a reference that states an error is an outlier only beyond 3 of its own sigmas" {
  // Its own error is 0.2003.
  expect scale_for([15.6, 15.0, 15.0], [0.2]).set_by == Set.of([0, 1, 2])
  expect scale_for([15.602, 15.0, 15.0], [0.2]).set_by == Set.of([1, 2])
}

// A star of this magnitude, measured to 1% on a plate whose zero point is 25.
fn observed(x: F64, magnitude: F64, edit rng: random.Rng) -> Entry {
  entry_at(x, 0.0, F64(10).pow(0.4 * (25.0 - magnitude)) * (1.0 + 0.01 * rng.normal()))
}

// How far off another star's magnitude is, in units of its stated error, where the references
// really are off by as much as they say.
fn score_with(stated_errors: [F64], edit rng: random.Rng) -> F64 {
  var entries = List<Entry>(), text = "x,y,magnitude,magnitude_error\n"
  for at, error in stated_errors {
    entries.push(observed(10.0 * F64(at), 15.0, edit rng))
    text.add("{10 * at},0,{15.0 + error * rng.normal()},{error}\n")
  }

  scale = calibrate(entries, parse_references(text), 2.0).scale else panic("no scale")
  magnitude = scale.magnitude_of(observed(-10.0, 12.0, edit rng).light) else panic("no magnitude")
  (magnitude.value - 12.0) / magnitude.error
}

// The real errors over the stated ones, where `size` references take theirs from `errors` in turn.
fn error_ratio(size: Size, errors: [F64]) -> F64 {
  stated_errors = List.filled_by(size, at => errors[at % errors.size])
  var rng = random.new(4), scores = List<F64>()
  for _ in 0..1000 { scores.push(score_with(stated_errors, edit rng)) }
  root_mean_square(scores)
}

test "the magnitudes' errors match the real ones, however few or poor the references are" {
  set_time_limit(120s)
  (size, error) = (each(1, 2, 3, 4, 5, 10, 30), each(0.1, 0.0, 0.02, 1.0))
  expect is_within(error_ratio(size, [error]), 1.0, 0.15)
}

test "a mix of good and poor references never makes the magnitudes too sure" {
  set_time_limit(120s)
  size = each(2, 3, 4, 5, 10, 30)
  errors: List<F64> = each([0.02, 0.3], [0.3, 0.02], [0.0, 0.2, 0.2], [0.03, 0.1, 0.3])

  // No reference counts as better than the scatter of them all, so here the errors are too large.
  expect 0.55 <= error_ratio(size, errors) <= 1.0
}

test "the zero point is within its error, however far down the references go" {
  set_time_limit(120s)
  limit = each(16.0, 17.5, 19.0)
  var rng = random.new(6), scores = List<F64>()
  for _ in 0..40 {
    // Most stars are faint, and those whose noise leaves them under 1000 counts aren't detected.
    var entries = List<Entry>(), references = List<Reference>()
    for at in 0..1500 {
      magnitude = limit + (0.001 + rng.float()).log10() / 0.35
      flux = F64(10).pow(0.4 * (25.0 - magnitude))
      flux_error = (flux + 90000.0).sqrt()
      light = Photometry { flux: flux + flux_error * rng.normal(), flux_error, sky: 0.0 }
      references.push(Reference { x: 10.0 * F64(at), y: 0.0, magnitude })
      if light.flux > 1000.0 {
        entries.push(Entry { ..entry_at(10.0 * F64(at), 0.0, flux), light })
      }
    }

    scale = calibrate(entries, references, 2.0).scale else panic("no scale")
    scores.push((scale.zero_point.value - 25.0) / scale.zero_point.error)
  }

  expect root_mean_square(scores) < 1.5
}

test "a reference is bright from 20 times its error, and five of those leave out the rest" {
  (fifth_error, used) = each((500.0, 5), (500.1, 6))
  var entries = List.filled_by(6, at => entry_at(10.0 * F64(at), 0.0, 10000.0))
  entries[4].light.flux_error = fifth_error
  entries[5].light.flux_error = 900.0
  references = List.filled_by(6, at => Reference { x: 10.0 * F64(at), y: 0.0, magnitude: 15.0 })
  calibration = calibrate(entries, references, 2.0)
  expect calibration.scale?.set_by == Set.of(List.filled_by(used, at => at))
  expect calibration.faint == 6 - used
}
