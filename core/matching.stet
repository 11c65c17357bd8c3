// Matches the letters of two texts, in time and memory that grow about as fast as their sizes.
//
// A small region gets the best match there is. A large one is pinned at anchors, which are long
// runs that both texts have, and the regions between those are matched in the same way.

import ./anchors { nearest_anchors, unique_anchors }
import ./letters { Letters }
import ./runs { Region, Run }
import ./scoring { add_best_runs }
import ./span { Span }

// A region is small if its table has at most this many cells for each of its letters. That's any
// region of up to 256 letters on both sides, or up to 128 on one.
const cells_per_letter = 128

// This many letters at each end of an anchor are left to be matched with the region beside it,
// since an anchor knows nothing of tokens, and may run on into the wrong word.
const margin = 32

// A way to find anchors, with the size of its grams.
type Search = unique(Size) | nearest(Size)

// The most trustworthy come first. Each is used on the large regions that those before it leave.
const all_searches: List<Search> = [:unique(20), :nearest(20), :unique(8), :nearest(8), :nearest(3)]

// Returns runs of equal letters, in order in both texts.
pub fn matching_runs(source: Letters, target: Letters) -> List<Run> {
  if source.codes == target.codes {
    return [Run { source: 0, target: 0, size: source.codes.size }]
  }

  whole = Region.whole(source.codes.size, target.codes.size)
  var runs = List<Run>()
  add_runs(edit runs, source, target, whole, all_searches)
  runs
}

// allow(deep-input): it goes one level deeper for each of the five searches.
fn add_runs(
  edit runs: List<Run>,
  source: Letters,
  target: Letters,
  region: Region,
  searches: [Search],
) {
  decreases searches.size

  (height, width) = (region.source.size(), region.target.size())
  if height == 0 or width == 0 { return }
  if height * width <= cells_per_letter * (height + width) {
    return add_best_runs(edit runs, source, target, region)
  }

  search = searches.first() else return add_runs_by_slices(edit runs, source, target, region)
  var rest = region
  for anchor in anchors_in(source, target, region, search) {
    core = without_margins(anchor)
    add_runs(edit runs, source, target, rest.before(core), searches[1..])
    runs.push(core)
    rest = rest.after(core)
  }

  add_runs(edit runs, source, target, rest, searches[1..])
}

fn anchors_in(source: Letters, target: Letters, region: Region, search: Search) -> List<Run> {
  source_codes = source.codes[region.source.start..region.source.end]
  target_codes = target.codes[region.target.start..region.target.end]
  anchors = match search {
    :unique(gram) => unique_anchors(source_codes, target_codes, gram)
    :nearest(gram) => nearest_anchors(source_codes, target_codes, gram)
  }

  anchors.map(run => Run {
    source: region.source.start + run.source,
    target: region.target.start + run.target,
    size: run.size,
  })
}

// A short anchor keeps its middle letter or two.
fn without_margins(run: Run) -> Run {
  trim = min(margin, (run.size - 1) / 2)
  Run { source: run.source + trim, target: run.target + trim, size: run.size - 2 * trim }
}

// Two texts with no anchor at all are taken to go at an even pace. They're cut into the same number
// of slices, and each is matched with its partner.
fn add_runs_by_slices(edit runs: List<Run>, source: Letters, target: Letters, region: Region) {
  count = min(region.source.size(), region.target.size()).ceil_div(cells_per_letter)
  for index in 0..count {
    slice = Region {
      source: slice_of(region.source, index, count),
      target: slice_of(region.target, index, count),
      follows_run: region.follows_run and index == 0,
      precedes_run: region.precedes_run and index == count - 1,
    }

    add_best_runs(edit runs, source, target, slice)
  }
}

fn slice_of(whole: Span, index: Int, count: Int) -> Span {
  Span {
    start: whole.start + whole.size() * index / count,
    end: whole.start + whole.size() * (index + 1) / count,
  }
}
