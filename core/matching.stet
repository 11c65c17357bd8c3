// Matches the letters of two texts, in time and memory that grow about as fast as their sizes.
//
// Texts that are the same are one run. Any others go through these steps:
// 1. If one is a whole excerpt of the other (excerpts.stet), that run goes straight to step 5.
// 2. The searches pin the texts at anchors, and match what's between those (searches.stet).
// 3. An anchor is only a guess, so the parts that came out badly are matched again (mending.stet).
// 4. An end of a list is moved, if that makes the unknown tokens near it snug (ends.stet).
// 5. Each run loses the unknown tokens at its edges (unknowns.stet), and the runs are checked.

import ./ends { with_snug_ends }
import ./excerpts { whole_excerpt }
import ./letters { Letters }
import ./mending { mended }
import ./runs { Region, Run, are_matches, passes_check }
import ./scoring { is_small }
import ./searches { all_searches, fine_searches, long_run, runs_in }
import ./unknowns { known_part }

// Returns runs of equal letters, in order in both texts. None begins just where the last one ends.
pub fn matching_runs(source: Letters, target: Letters) -> List<Run> {
  claim are_matches(result, source.codes, target.codes)
  claim if source.codes == target.codes {
    result.size == 1 and result[0] == Run { source: 0, target: 0, size: source.codes.size }
  }

  if source.codes == target.codes {
    return [Run { source: 0, target: 0, size: source.codes.size }]
  }

  found: List<Run> = if whole_excerpt(source, target) is some(run) {
    [run]
  } else {
    searched_runs(source, target)
  }

  runs = found.filter_map(run => known_part(run, source))

  // The searches aren't proved, so what's claimed of an alignment rests on this.
  if not passes_check(runs, source.codes, target.codes) {
    panic("runs are equal letters, in order")
  }

  runs
}

fn searched_runs(source: Letters, target: Letters) -> List<Run> {
  whole = Region.whole(source.codes.size, target.codes.size)
  var runs = runs_in(source, target, whole, all_searches)
  if not is_small(whole) and are_related(source, target, runs) {
    runs = mended(source, target, runs, region => runs_in(source, target, region, fine_searches))
  }

  with_snug_ends(source, target, runs)
}

// Texts with no long run and few letters in common have nothing to mend.
fn are_related(source: Letters, target: Letters, runs: [Run]) -> Bool {
  whole = Region.whole(source.codes.size, target.codes.size)
  known = min(source.known_in(whole.source), target.known_in(whole.target))
  runs.any(run => run.size >= long_run) or 2 * runs.sum(run => run.size) > known
}
