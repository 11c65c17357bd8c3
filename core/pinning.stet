// Chooses the anchors that one search pins a region at, and trims them where they may have run on
// into the wrong word.

import ./anchors { nearest_anchors, rare_anchors }
import ./excerpts { exact_anchors }
import ./letters { Letters }
import ./runs { Region, Run }
import ./span { shifted }

// This many letters at each end of an anchor are left to be matched with the region beside it,
// since an anchor knows nothing of tokens, and may run on into the wrong word.
const margin = 32

// The last two look for grams, and hold their size.
pub type Finder = exact | rare(Size) | nearest(Size)

// A way to find anchors, and the size of the shortest that's trusted.
pub data Search { finder: Finder, shortest: Size }

pub fn anchors_in(source: Letters, target: Letters, region: Region, search: Search) -> List<Run> {
  (source_codes, target_codes) = (source.codes_in(region.source), target.codes_in(region.target))
  found = match search.finder {
    :exact => exact_anchors(source_codes, target_codes)
    :rare(gram) => rare_anchors_unless_misled(source_codes, target_codes, gram)
    :nearest(gram) => nearest_anchors(source_codes, target_codes, gram)
  }

  var anchors = found.map(run => Run {
    source: region.source.start + run.source,
    target: region.target.start + run.target,
    size: run.size,
  })

  for at in 1..anchors.size {
    count = overrun(source, target, anchors[at - 1], anchors[at])
    anchors[at - 1].size -= count
    anchors[at] = anchors[at].part(-count, anchors[at].size)
  }

  anchors.filter(anchor => anchor.size >= search.shortest)
}

// Where one text lacks a passage, the anchor before it runs on for as long as the passage starts
// like what follows it. Returns how many letters it has to hand to the next, for the gap between
// them to cut the fewest tokens. Those in its margin are left to the table.
fn overrun(source: Letters, target: Letters, anchor: Run, next: Run) -> Size {
  var gap = Region.whole(next.source, next.target).after(anchor)
  if gap.source.size() > 0 and gap.target.size() > 0 { return 0 }

  var best = 0, fewest = source.cuts_at(gap.source) + target.cuts_at(gap.target)
  for count in 1..=anchor.size {
    gap = Region { source: shifted(gap.source, -1), target: shifted(gap.target, -1) }
    if source.codes[gap.source.end] != target.codes[gap.target.end] { break }
    cuts = source.cuts_at(gap.source) + target.cuts_at(gap.target)
    if cuts < fewest { (best, fewest) = (count, cuts) }
  }

  if best > margin_of(anchor) { best } else { 0 }
}

// In a text that's all repeats, the only rare grams may be slips that are in different places. So
// the nearest anchors are taken if they match more than the rare ones leave room for.
fn rare_anchors_unless_misled(source: [u32], target: [u32], gram: Size) -> List<Run> {
  rare = rare_anchors(source, target, gram)
  if rare.is_empty() { return rare }
  nearest = nearest_anchors(source, target, gram)
  room = most_matches(Region.whole(source.size, target.size), rare)
  if nearest.sum(run => run.size) > room { nearest } else { rare }
}

// No more of the region's letters than this can be matched, if these anchors are.
fn most_matches(region: Region, anchors: [Run]) -> Int {
  var rest = region, count = 0
  for anchor in anchors {
    gap = rest.before(anchor)
    count += min(gap.source.size(), gap.target.size()) + anchor.size
    rest = rest.after(anchor)
  }

  count + min(rest.source.size(), rest.target.size())
}

// A short anchor keeps its middle letter or two.
fn margin_of(anchor: Run) -> Int { min(margin, (anchor.size - 1) / 2) }

pub fn without_margins(run: Run) -> Run { run.part(margin_of(run), run.size - margin_of(run)) }
