// The order in which a region is searched.
//
// A small region gets the best match there is. A large one is pinned at anchors, which are long
// runs that both texts have, and the regions between those go to the next search. A large region
// that no search can pin is matched by sliding a frame along it.

import ./letters { Letters }
import ./pinning { Search, anchors_in, without_margins }
import ./runs { Region, Run, joined }
import ./scoring { add_best_runs, is_small }
import ./sliding { add_runs_by_sliding }

// A run of this many letters is seldom a coincidence.
pub const long_run = 20

// The most trustworthy come first. Each is used on the large regions that those before it leave.
pub const all_searches: List<Search> = [
  Search { finder: :exact, shortest: long_run },
  Search { finder: :rare(long_run), shortest: long_run },
  Search { finder: :nearest(long_run), shortest: long_run },
  Search { finder: :rare(8), shortest: 8 },
  Search { finder: :nearest(8), shortest: 8 },
]

// These are slower, but let single words have a say in which copy of a phrase is taken.
pub const fine_searches: List<Search> = [
  Search { finder: :rare(4), shortest: long_run },
  Search { finder: :rare(4), shortest: 8 },
  Search { finder: :rare(4), shortest: 4 },
]

pub fn runs_in(source: Letters, target: Letters, region: Region, searches: [Search]) -> List<Run> {
  var pieces = List<Run>()
  add_runs(edit pieces, source, target, region, searches)
  joined(pieces)
}

// allow(deep-input): it goes one level deeper for each of the searches.
fn add_runs(
  edit runs: List<Run>,
  source: Letters,
  target: Letters,
  region: Region,
  searches: [Search],
) {
  decreases searches.size

  if region.source.size() == 0 or region.target.size() == 0 { return }
  if is_small(region) { return add_best_runs(edit runs, source, target, region) }

  search = searches.first() else return add_runs_by_sliding(edit runs, source, target, region)
  var rest = region
  for anchor in anchors_in(source, target, region, search) {
    core = without_margins(anchor)
    add_runs(edit runs, source, target, rest.before(core), searches[1..])
    runs.push(core)
    rest = rest.after(core)
  }

  add_runs(edit runs, source, target, rest, searches[1..])
}
