// Decides what unknown tokens stand for. `known_part` cuts them from the edges of each run, and
// `link_unknowns` then links those in each gap. One in the middle of a run has an unknown token in
// its place in the other list, and is linked with the rest of the run.

import ./letters { Letters, unknown }
import ./links { Link, Links }
import ./runs { Region, Run }
import ./span { Span }

// Each token of an unknown group gets all of its labels, which takes memory in proportion to the
// group's size squared. So a group isn't made if both lists would have more tokens in it than this.
const max_unknown_group = 64

// The run from its first known letter to its last. An unknown token beside a gap may stand for more
// than the other list's unknown token, so it's left to be paired with the gap.
pub fn known_part(run: Run, source: Letters) -> Run? {
  codes = source.codes[run.source..][..run.size]
  first = try codes.find_where(code => code != unknown)
  last = try codes.find_last_where(code => code != unknown)
  Run { source: run.source + first, target: run.target + first, size: last + 1 - first }
}

// If one side of a gap between runs is nothing but unknown tokens, they stand for the other side.
pub fn link_unknowns(edit links: Links, source: Letters, target: Letters, gap: Region) {
  claim if gap.source.start == gap.source.end { identical(links, old links) }
  claim links.all.starts_with(old links.all)
  claim links.source_size == old links.source_size and links.target_size == old links.target_size

  if gap.source.size() == 0 or gap.target.size() == 0 { return }
  is_source_unknown = source.codes_in(gap.source).all(code => code == unknown)
  is_target_unknown = target.codes_in(gap.target).all(code => code == unknown)
  if not is_source_unknown and not is_target_unknown {
    return link_equal_edges(edit links, source, target, gap)
  }

  (sources, targets) = (source.tokens_in(gap.source), target.tokens_in(gap.target))
  stand_for_one =
    (is_source_unknown and targets.size == 1) or (is_target_unknown and sources.size == 1)

  // At either end of the text a list may have been cut short, and an unknown token there mustn't
  // swallow all that the other list has left.
  is_enclosed = gap.follows_run and gap.precedes_run
  if sources.size == targets.size {
    for at, tokens in sources { links.add(Link { source: tokens, target: targets[at] }) }
  } else if is_enclosed or stand_for_one {
    // There's no telling which stands for which, so each may have text from any of the others.
    all = Link { source: covering(sources), target: covering(targets) }
    if min(all.source.size(), all.target.size()) <= max_unknown_group { links.add(all) }
  } else {
    link_equal_edges(edit links, source, target, gap)
  }
}

// Pairs the equal letters that both sides of a gap have right beside a run. That's for the unknown
// tokens that `known_part` cut from the run.
//
// Nothing here keeps them to unknown tokens. They nearly always are, as the searches would have
// added a known letter to the run. But they leave one out if it would stretch its token over a long
// passage, and then it's paired here too, though it stays unmatched (see NOTES.md).
fn link_equal_edges(edit links: Links, source: Letters, target: Letters, gap: Region) {
  claim links.all.starts_with(old links.all)
  claim links.source_size == old links.source_size and links.target_size == old links.target_size

  (sources, targets) = (source.codes_in(gap.source), target.codes_in(gap.target))
  leading = if gap.follows_run { sources.common_prefix(targets).size } else { 0 }
  trailing = if gap.precedes_run {
    sources[leading..].common_suffix(targets[leading..]).size
  } else {
    0
  }

  for ahead in 0..leading {
    (i, j) = (gap.source.start + ahead, gap.target.start + ahead)
    links.add(Link { source: source.owners[i], target: target.owners[j] })
  }

  for back in reverse 1..=trailing {
    (i, j) = (gap.source.end - back, gap.target.end - back)
    links.add(Link { source: source.owners[i], target: target.owners[j] })
  }
}

fn covering(spans: [Span]) -> Span {
  Span { start: spans[0].start, end: spans[spans.size - 1].end }
}
