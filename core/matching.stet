// Matches the letters of two texts, in time and memory that grow about as fast as their sizes.
//
// A small region gets the best match there is. A large one is pinned at anchors, which are long
// runs that both texts have, and the regions between those are matched in the same way. An anchor
// is only a guess, so the stretches that came out badly are then matched again.

import ./anchors { nearest_anchors, nearest_gram, rare_anchors }
import ./ends { with_snug_ends }
import ./excerpts { exact_anchors, whole_excerpt }
import ./letters { Letters, unknown }
import ./mending { mended }
import ./runs { Region, Run, are_matches, joined, passes_check }
import ./scoring { add_best_runs }
import ./span { shifted }

// A region is small if its table has at most this many cells for each of its letters. That's any
// region of up to 256 letters on both sides, or up to 128 on one.
const cells_per_letter = 128

// The side of the largest square region that's small.
const window = 2 * cells_per_letter

// This many letters at each end of an anchor are left to be matched with the region beside it,
// since an anchor knows nothing of tokens, and may run on into the wrong word.
const margin = 32

// A run of this many letters is seldom a coincidence.
const long_run = 20

// The last two look for grams, and hold their size.
type Finder = exact | rare(Size) | nearest(Size)

// A way to find anchors, and the size of the shortest that's trusted.
data Search { finder: Finder, shortest: Size }

// The most trustworthy come first. Each is used on the large regions that those before it leave.
const all_searches: List<Search> = [
  Search { finder: :exact, shortest: long_run },
  Search { finder: :rare(long_run), shortest: long_run },
  Search { finder: :nearest(long_run), shortest: long_run },
  Search { finder: :rare(8), shortest: 8 },
  Search { finder: :nearest(8), shortest: 8 },
]

// These are slower, but let single words have a say in which copy of a phrase is taken.
const fine_searches: List<Search> = [
  Search { finder: :rare(4), shortest: long_run },
  Search { finder: :rare(4), shortest: 8 },
  Search { finder: :rare(4), shortest: 4 },
]

// Returns runs of equal letters, in order in both texts. None begins just where the last one ends.
pub fn matching_runs(source: Letters, target: Letters) -> List<Run> {
  claim are_matches(result, source.codes, target.codes)
  claim if source.codes == target.codes {
    result.size == 1 and result[0] == Run { source: 0, target: 0, size: source.codes.size }
  }

  if source.codes == target.codes {
    return [Run { source: 0, target: 0, size: source.codes.size }]
  }

  found: List<Run> = if whole_excerpt(source, target) is some(run) {
    [run]
  } else {
    searched_runs(source, target)
  }

  runs = found.filter_map(run => known_part(run, source))

  // The searches aren't proved, so what's claimed of an alignment rests on this.
  if not passes_check(runs, source.codes, target.codes) {
    panic("runs are equal letters, in order")
  }

  runs
}

fn searched_runs(source: Letters, target: Letters) -> List<Run> {
  whole = Region.whole(source.codes.size, target.codes.size)
  var runs = runs_in(source, target, whole, all_searches)
  if not is_small(whole) and are_related(source, target, runs) {
    runs = mended(source, target, runs, region => runs_in(source, target, region, fine_searches))
  }

  with_snug_ends(source, target, runs)
}

// Texts with no long run and few letters in common have nothing to mend.
fn are_related(source: Letters, target: Letters, runs: [Run]) -> Bool {
  whole = Region.whole(source.codes.size, target.codes.size)
  known = min(source.known_in(whole.source), target.known_in(whole.target))
  runs.any(run => run.size >= long_run) or 2 * runs.sum(run => run.size) > known
}

fn runs_in(source: Letters, target: Letters, region: Region, searches: [Search]) -> List<Run> {
  var pieces = List<Run>()
  add_runs(edit pieces, source, target, region, searches)
  joined(pieces)
}

// The run from its first known letter to its last. An unknown token beside a gap may stand for more
// than the other list's unknown token, so it's left to be paired with the gap.
fn known_part(run: Run, source: Letters) -> Run? {
  codes = source.codes[run.source..][..run.size]
  first = try codes.find_where(code => code != unknown)
  last = try codes.find_last_where(code => code != unknown)
  Run { source: run.source + first, target: run.target + first, size: last + 1 - first }
}

// allow(deep-input): it goes one level deeper for each of the searches.
fn add_runs(
  edit runs: List<Run>,
  source: Letters,
  target: Letters,
  region: Region,
  searches: [Search],
) {
  decreases searches.size

  if region.source.size() == 0 or region.target.size() == 0 { return }
  if is_small(region) { return add_best_runs(edit runs, source, target, region) }

  search = searches.first() else return add_runs_by_windows(edit runs, source, target, region)
  var rest = region
  for anchor in anchors_in(source, target, region, search) {
    core = without_margins(anchor)
    add_runs(edit runs, source, target, rest.before(core), searches[1..])
    runs.push(core)
    rest = rest.after(core)
  }

  add_runs(edit runs, source, target, rest, searches[1..])
}

fn is_small(region: Region) -> Bool {
  (height, width) = (region.source.size(), region.target.size())
  height * width <= cells_per_letter * (height + width)
}

fn anchors_in(source: Letters, target: Letters, region: Region, search: Search) -> List<Run> {
  (source_codes, target_codes) = (source.codes_in(region.source), target.codes_in(region.target))
  found = match search.finder {
    :exact => exact_anchors(source_codes, target_codes)
    :rare(gram) => rare_anchors_unless_misled(source_codes, target_codes, gram)
    :nearest(gram) => nearest_anchors(source_codes, target_codes, gram)
  }

  var anchors = found.map(run => Run {
    source: region.source.start + run.source,
    target: region.target.start + run.target,
    size: run.size,
  })

  for at in 1..anchors.size {
    count = overrun(source, target, anchors[at - 1], anchors[at])
    anchors[at - 1].size -= count
    anchors[at] = anchors[at].part(-count, anchors[at].size)
  }

  anchors.filter(anchor => anchor.size >= search.shortest)
}

// Where one text lacks a passage, the anchor before it runs on for as long as the passage starts
// like what follows it. Returns how many letters it has to hand to the next, for the gap between
// them to cut the fewest tokens. Those in its margin are left to the table.
fn overrun(source: Letters, target: Letters, anchor: Run, next: Run) -> Size {
  var gap = Region.whole(next.source, next.target).after(anchor)
  if gap.source.size() > 0 and gap.target.size() > 0 { return 0 }

  var best = 0, fewest = source.cuts_at(gap.source) + target.cuts_at(gap.target)
  for count in 1..=anchor.size {
    gap = Region { source: shifted(gap.source, -1), target: shifted(gap.target, -1) }
    if source.codes[gap.source.end] != target.codes[gap.target.end] { break }
    cuts = source.cuts_at(gap.source) + target.cuts_at(gap.target)
    if cuts < fewest { (best, fewest) = (count, cuts) }
  }

  if best > margin_of(anchor) { best } else { 0 }
}

// In a text that's all repeats, the only rare grams may be slips that are in different places. So
// the nearest anchors are taken if they match more than the rare ones leave room for.
fn rare_anchors_unless_misled(source: [u32], target: [u32], gram: Size) -> List<Run> {
  rare = rare_anchors(source, target, gram)
  if rare.is_empty() { return rare }
  nearest = nearest_anchors(source, target, gram)
  room = most_matches(Region.whole(source.size, target.size), rare)
  if nearest.sum(run => run.size) > room { nearest } else { rare }
}

// No more of the region's letters than this can be matched, if these anchors are.
fn most_matches(region: Region, anchors: [Run]) -> Int {
  var rest = region, count = 0
  for anchor in anchors {
    gap = rest.before(anchor)
    count += min(gap.source.size(), gap.target.size()) + anchor.size
    rest = rest.after(anchor)
  }

  count + min(rest.source.size(), rest.target.size())
}

// A short anchor keeps its middle letter or two.
fn margin_of(anchor: Run) -> Int { min(margin, (anchor.size - 1) / 2) }

fn without_margins(run: Run) -> Run { run.part(margin_of(run), run.size - margin_of(run)) }

// Where there's no anchor at all, a window slides along both texts. Only the runs that start in its
// first half are kept, since the later ones were chosen without seeing what comes next.
fn add_runs_by_windows(edit runs: List<Run>, source: Letters, target: Letters, region: Region) {
  var rest = region
  while not is_small(rest) {
    var found = List<Run>()
    add_best_runs(edit found, source, target, rest.first(window))
    half = rest.first(window / 2)
    kept = found.partition_point(run => half.source.has(run.source) and half.target.has(run.target))
    runs.extend(found[..kept])
    if kept > 0 { rest = rest.after(found[kept - 1]) }

    // Each pass moves at least one of the texts on by half a window.
    if found.get(kept) is some(next) {
      rest = rest.skip_to(next.source, next.target)
    } else if half.source.has(rest.source.start) and half.target.has(rest.target.start) {
      // There's nothing more in this window. What's ahead may be far longer in one text than in the
      // other, so they go on from the nearest letter that they share, if that's further.
      (ahead_i, ahead_j) =
        nearest_gram(source.codes_in(rest.source), target.codes_in(rest.target), 1) else return
      (i, j) = (rest.source.start + ahead_i, rest.target.start + ahead_j)
      is_near = half.source.has(i) and half.target.has(j)
      rest = if is_near {
        rest.skip_to(half.source.end, half.target.end)
      } else {
        rest.skip_to(i, j)
      }
    }
  }

  add_best_runs(edit runs, source, target, rest)
}
