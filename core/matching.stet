// Matches the letters of two texts.

import ./letters { Letters }
import ./runs { Region, Run }
import ./scoring { add_best_runs }
import ./span { Span }

// Returns runs of equal letters, in order in both texts.
pub fn matching_runs(source: Letters, target: Letters) -> List<Run> {
  whole = Region {
    source: Span { start: 0, end: source.codes.size },
    target: Span { start: 0, end: target.codes.size },
  }

  var runs = List<Run>()
  add_best_runs(edit runs, source, target, whole)
  runs
}
