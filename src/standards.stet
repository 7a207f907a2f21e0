// Decides which reference stars may set the brightness scale.
import ./catalog { Entry }
import ./references { Magnitude }

// An entry whose magnitude is known. The scale is fitted to these and to nothing else, and only
// this module can make one.
pub type Standard {
  pub readonly index: Int,
  pub readonly entry: Entry,
  pub readonly magnitude: Magnitude,
}
  claim @entry.flags.is_empty()

// A reference star's magnitude, and the index of the entry that's at its place.
pub data Match { index: Int?, magnitude: Magnitude }

// The standards, and how many references were passed over for each reason.
pub data Selection { standards: List<Standard>, unmatched: Int, flagged: Int, ambiguous: Int }

// If several references fall on one entry, it has the light of them all, so none of them is used.
pub fn select_standards(entries: [Entry], matches: [Match]) -> Selection {
  claim every standard in result.standards {
    0 <= standard.index < entries.size and identical(standard.entry, entries[standard.index])
  }

  claim result.standards.size + result.unmatched + result.flagged + result.ambiguous == matches.size

  var match_counts = Map<Int, Int>()
  for each_match in matches {
    if each_match.index is some(index) { match_counts.increment(index) }
  }

  var selection = Selection { standards: [], unmatched: 0, flagged: 0, ambiguous: 0 }
  for Match { index: found, magnitude } in matches {
    match found {
      none => selection.unmatched += 1
      some(index) if not entries[index].flags.is_empty() => selection.flagged += 1
      some(index) if match_counts[index] > 1 => selection.ambiguous += 1
      some(index) => selection.standards.push(Standard { index, entry: entries[index], magnitude })
    }
  }

  selection
}
