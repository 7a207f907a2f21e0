// The brightness scale, which turns counts into magnitudes.
part proofs/scale

import ./catalog { Entry }
import ./photometry { Photometry }
import ./references { Reference }
import ./standards {
  Match, Selection, Standard, are_standards_of, is_usable, matches_of, places_of, select_standards,
}
import ./stats { median, robust_sigma }

const outlier_sigmas = 3.0

// A few standards can agree by chance, and mustn't push out the rest. So a standard is kept if it's
// off by less than this many magnitudes, divided by the number of standards.
const chance_agreement = 0.3

// A standard is bright if its flux is this many times its error, and this many can set the scale.
const bright_sigmas = 20.0
const min_bright = 5

// A magnitude and its standard error.
pub data Estimate { value: F64, error: F64 }

pub type Scale {
  // The magnitude of a source that has one count.
  pub readonly zero_point: Estimate,
  // The indexes of the entries that set it.
  pub readonly set_by: Set<Int>,
}

// There's no scale if there were no standards. `faint` is how many of them it left out as such.
pub data Calibration { scale: Scale?, selection: Selection, faint: Int }

pub fn calibrate(entries: [Entry], references: [Reference], match_radius: F64) -> Calibration {
  claim if result.scale is some(scale) {
    every index in scale.set_by {
      0 <= index < entries.size and entries[index].flags.is_empty()
    }
  }

  // The zero point's value and error are worked out from the standards, and from nothing else.
  claim if result.scale is some(scale) {
    not scale.set_by.is_empty()
      and identical(scale, fit_scale(without_faint(result.selection.standards)))
  }

  claim identical(
    result.selection,
    select_standards(entries, matches_of(places_of(entries), references, match_radius)),
  )
  claim (result.scale is none) == result.selection.standards.is_empty()

  // Given five standards whose flux is 20 times its error, no entry that's fainter sets the scale.
  claim if result.scale is some(scale)
      and result.selection.standards.count(
        standard => standard.entry.light.flux >= 20.0 * standard.entry.light.flux_error
      ) >= 5 {
    every index in scale.set_by {
      entries[index].light.flux >= 20.0 * entries[index].light.flux_error
    }
  }

  selection = select_standards(entries, matches_of(places_of(entries), references, match_radius))
  chosen = without_faint(selection.standards)
  scale = if chosen.is_empty() { none } else { some(fit_scale(chosen)) }
  Calibration { scale, selection, faint: selection.standards.size - chosen.size }
}

// Near the plate's limit, only the stars that noise has brightened are detected, so they'd shift
// the scale.
fn without_faint(standards: [Standard]) -> List<Standard> {
  bright =
    standards.filter(each => each.entry.light.flux >= bright_sigmas * each.entry.light.flux_error)
  if bright.size >= min_bright { bright } else { standards }
}

// A source with no flux has no magnitude.
pub fn Scale.magnitude_of(self, light: Photometry) -> Estimate? {
  if light.flux <= 0.0 { return none }
  raw = instrumental_magnitude(light)
  Estimate { value: raw.value + @zero_point.value, error: raw.error.hypot(@zero_point.error) }
}

fn instrumental_magnitude(light: Photometry) -> Estimate {
  Estimate {
    value: -2.5 * light.flux.log10(),
    error: 2.5 / F64(10).ln() * light.flux_error / light.flux,
  }
}

// The zero point that one standard gives by itself.
fn zero_point_of(standard: Standard) -> Estimate {
  raw = instrumental_magnitude(standard.entry.light)
  Estimate {
    value: standard.magnitude - raw.value,
    error: raw.error.hypot(standard.magnitude_error),
  }
}

fn fit_scale(standards: [Standard]) -> Scale {
  require standards.size > 0
  claim every index in result.set_by { standards.any(standard => standard.index == index) }
  claim not result.set_by.is_empty()

  values = standards.map(standard => zero_point_of(standard).value)
  center = median(values)
  scatter = robust_sigma(values, center)
  least_outlier = chance_agreement / F64(standards.size)

  // At least half of the standards are within the scatter of the center, so some are kept.
  var kept = List<Estimate>(), set_by = Set<Int>()
  for standard in standards {
    own = zero_point_of(standard)

    // The scatter shows errors that neither the counts nor the references give.
    error = max(own.error, scatter)
    if (own.value - center).abs() > max(outlier_sigmas * error, least_outlier) { continue }
    kept.push(Estimate { value: own.value, error })
    set_by.add(standard.index)
  }

  Scale { zero_point: weighted_mean(kept), set_by }
}

// The error is widened if the estimates disagree by more than their own errors explain.
fn weighted_mean(estimates: [Estimate]) -> Estimate {
  require estimates.size > 0

  weight = estimates.sum(estimate => estimate.error.powi(-2))
  value = estimates.sum(estimate => estimate.value * estimate.error.powi(-2)) / weight
  chi_squared = estimates.sum(estimate => ((estimate.value - value) / estimate.error).powi(2))
  excess = if estimates.size > 1 { max(chi_squared / F64(estimates.size - 1), 1.0) } else { 1.0 }
  Estimate { value, error: (excess / weight).sqrt() }
}
