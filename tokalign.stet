// Lines up two ways of cutting the same text into tokens, and moves spans and labels between them.

pub module

import ./core/encodings
import ./core/groups {
  are_distinct_tokens, are_in_order, is_smallest, keep_links_whole, left_over, parts_a_link,
  smallest_groups,
}
import ./core/letters {
  Letters, are_owned, letters_of_both, starts_token, text_before, text_of, unknown,
}
import ./core/links { Link, Links, are_linked, are_tied, is_bound, is_clean_cut, reaches }
import ./core/pairing { Pairing, is_altered, is_matched, pair_tokens }
import ./core/passages as layout { are_laid_out, fits, most_central, windows_with, wins }
import ./core/rules
import ./core/runs { Run }
import ./core/span { Side, is_within, overlaps, shifted, single }

part spans, labels, tags, proofs/grouped, proofs/same_text
part windows/joining, windows/spans, windows/labels, windows/tags, windows/merging

// The tokens from `start` up to but not including `end`, counted from 0.
pub type Span = span.Span

// A `source` span and the `target` span that stands for the same text.
pub type Group = groups.Group

// What to ignore in both lists, and each list's Markup.
pub type Rules = rules.Rules

// What one tokenizer adds to the text, such as prefix marks and special tokens.
pub type Markup = rules.Markup

// Whether a tokenizer's tokens are text or bytes: plain, byte_fallback or byte_level.
pub type Encoding = encodings.Encoding

// Where a window's passage is, both `in_window` and `in_joined`, and the `window_size` in tokens.
pub type Passage = layout.Passage

pub type Alignment {
  pairing: Pairing,
  // These three are in the order of the text.
  pub readonly groups: List<Group>,
  pub readonly unmatched_source: List<Size>,
  pub readonly unmatched_target: List<Size>,
}
  claim are_in_order(@groups, @pairing.links.source_size, @pairing.links.target_size)
  claim keep_links_whole(@groups, @pairing.links.all)
  claim every group in @groups { is_smallest(group, @pairing.links.all) }
  claim every token in 0..@pairing.links.source_size {
    @unmatched_source.has(token) == not @groups.any(group => group.source.has(token))
  }
  claim every token in 0..@pairing.links.target_size {
    @unmatched_target.has(token) == not @groups.any(group => group.target.has(token))
  }
  claim are_distinct_tokens(@unmatched_source, @pairing.links.source_size)
  claim are_distinct_tokens(@unmatched_target, @pairing.links.target_size)
  // All the tokens that have a matched letter, or a byte of it, are in one group.
  claim every run in @pairing.runs {
    every offset in 0..run.size {
      are_grouped(@groups, @pairing, run.source + offset, run.target + offset)
    }
  }
  // If the lists have the same letters, each is grouped with the one in its place.
  claim if @pairing.source.codes == @pairing.target.codes {
    every at in 0..@pairing.source.codes.size { are_grouped(@groups, @pairing, at, at) }
  }
  // And a group starts at each letter where both lists start a token.
  claim if @pairing.source.codes == @pairing.target.codes {
    every at in 1..@pairing.source.codes.size { starts_group_if_edge(@groups, @pairing, at) }
  }

// One group has all the tokens of the source's letter `i` and of the target's letter `j`.
spec fn are_grouped(found: [Group], paired: Pairing, i: Int, j: Int) -> Bool {
  paired.source.owners.get(i) is some(sources)
    and paired.target.owners.get(j) is some(targets)
    and any group in found {
      is_within(sources, group.source) and is_within(targets, group.target)
    }
}

spec fn starts_group_if_edge(found: [Group], paired: Pairing, at: Int) -> Bool {
  not (starts_token(paired.source, at) and starts_token(paired.target, at)) or any group in found {
    group.source.start == paired.source.owners[at].start
      and group.target.start == paired.target.owners[at].start
  }
}

// Any two lists can be aligned. What they don't have in common is left unmatched.
pub fn align(source: [Text], target: [Text], ignoring: Rules = Rules {}) -> Alignment {
  claim result.source_size() == source.size and result.target_size() == target.size
  claim identical(result.pairing.source, letters_of_both(source, target, ignoring).0)
  claim identical(result.pairing.target, letters_of_both(source, target, ignoring).1)

  grouped(pair_tokens(source, target, ignoring))
}

// The same alignment the other way around, for moving spans and labels back from the target.
pub fn Alignment.flipped(self) -> Alignment {
  claim result.source_size() == @target_size() and result.target_size() == @source_size()
  claim identical(result.pairing, @pairing.flipped())

  grouped(@pairing.flipped())
}

fn grouped(take paired: Pairing) -> Alignment {
  claim identical(result.pairing, old paired)

  found = smallest_groups(paired.links)
  unmatched_source = left_over(found.map(group => group.source), paired.links.source_size)
  unmatched_target = left_over(found.map(group => group.target), paired.links.target_size)
  proof matches_are_grouped(found, paired)
  proof shared_edges_start_groups(found, paired)
  Alignment { pairing: paired, groups: found, unmatched_source, unmatched_target }
}

// The number of tokens in each list.
pub fn Alignment.source_size(self) -> Size { @pairing.links.source_size }

pub fn Alignment.target_size(self) -> Size { @pairing.links.target_size }

// Whether the two lists spell the same text, apart from what the rules ignore.
pub fn Alignment.is_same_text(self) -> Bool {
  claim result
    == (@pairing.source.codes == @pairing.target.codes and not @pairing.source.codes.has(unknown))

  proof unaltered_means_same(@pairing)
  not @pairing.is_source_altered.has(true) and not @pairing.is_target_altered.has(true)
}
