// Matches a large region that has no anchor at all, by sliding a small frame along both texts.

import ./anchors { nearest_gram }
import ./letters { Letters }
import ./runs { Region, Run }
import ./scoring { add_best_runs, cells_per_letter, is_small }

// The side of the largest square region that's small.
const frame_size = 2 * cells_per_letter

// Only the runs that start in the frame's first half are kept, since the later ones were chosen
// without seeing what comes next.
pub fn add_runs_by_sliding(edit runs: List<Run>, source: Letters, target: Letters, region: Region) {
  var rest = region
  while not is_small(rest) {
    var found = List<Run>()
    add_best_runs(edit found, source, target, rest.first(frame_size))
    half = rest.first(frame_size / 2)
    kept = found.partition_point(run => half.source.has(run.source) and half.target.has(run.target))
    runs.extend(found[..kept])
    if kept > 0 { rest = rest.after(found[kept - 1]) }

    // Each pass moves at least one of the texts on by half a frame.
    if found.get(kept) is some(next) {
      rest = rest.skip_to(next.source, next.target)
    } else if half.source.has(rest.source.start) and half.target.has(rest.target.start) {
      // There's nothing more in this frame. What's ahead may be far longer in one text than in the
      // other, so they go on from the nearest letter that they share, if that's further.
      (ahead_i, ahead_j) =
        nearest_gram(source.codes_in(rest.source), target.codes_in(rest.target), 1) else return
      (i, j) = (rest.source.start + ahead_i, rest.target.start + ahead_j)
      is_near = half.source.has(i) and half.target.has(j)
      rest = if is_near {
        rest.skip_to(half.source.end, half.target.end)
      } else {
        rest.skip_to(i, j)
      }
    }
  }

  add_best_runs(edit runs, source, target, rest)
}
