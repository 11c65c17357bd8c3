// Records which source tokens share text with which target tokens. Groups, spans and labels are
// all worked out from this.

import ./span { Side, Span, from_first_to_last, is_within, overlaps, single }

// Each of the `source` tokens shares text with each of the `target` tokens. That's usually one on
// each side, but a character may be cut into several.
pub data Link {
  source: Span,
  target: Span,
  // Whether it begins in the middle of a character, whose earlier bytes are in the link before it.
  is_mid_char: Bool = false,
}

pub type Links {
  pub readonly source_size: Size,
  pub readonly target_size: Size,
  pub readonly all: List<Link>,
}
  claim every link in @all { link.fits(@source_size, @target_size) }
  claim never_go_back(@all)
  claim every i in 1..@all.size { leaves_no_hole(@all[i - 1], @all[i]) }

pub fn Link.tokens(self, side: Side) -> Span {
  if side == :source { @source } else { @target }
}

// Whether the link has tokens on both sides, and all of them exist.
pub fn Link.fits(self, source_size: Size, target_size: Size) -> Bool {
  0 <= @source.start < @source.end <= source_size
    and 0 <= @target.start < @target.end <= target_size
}

// Whether none of this link's four edges is before the same edge of `earlier`.
pub fn Link.follows(self, earlier: Link) -> Bool {
  earlier.source.start <= @source.start
    and earlier.source.end <= @source.end
    and earlier.target.start <= @target.start
    and earlier.target.end <= @target.end
}

// Whether this link has to be in the same group as the one before it.
pub fn Link.joins(self, last: Link) -> Bool {
  @is_mid_char or @source.start < last.source.end or @target.start < last.target.end
}

pub spec fn never_go_back(links: [Link]) -> Bool {
  every j in 0..links.size {
    every i in 0..j { links[j].follows(links[i]) }
  }
}

pub spec fn leaves_no_hole(last: Link, next: Link) -> Bool {
  not next.joins(last)
    or (next.source.start <= last.source.end and next.target.start <= last.target.end)
}

// Every token of each span is linked to some token of the other, and is bound to its neighbors.
pub spec fn are_tied(links: [Link], source: Span, target: Span) -> Bool {
  (every token in source.start..source.end { reaches(links, :source, token, target) })
    and (every token in target.start..target.end { reaches(links, :target, token, source) })
    and (every token in source.start + 1..source.end { is_bound(links, :source, token) })
    and every token in target.start + 1..target.end { is_bound(links, :target, token) }
}

// One link has this token and the one before it, or else two links of one character do.
pub spec fn is_bound(links: [Link], side: Side, token: Int) -> Bool {
  any at, link in links {
    link.tokens(side).has(token)
      and (link.tokens(side).start < token
        or (link.is_mid_char and at > 0 and links[at - 1].tokens(side).start < token))
  }
}

pub spec fn reaches(links: [Link], side: Side, token: Int, others: Span) -> Bool {
  any link in links {
    link.tokens(side).has(token) and overlaps(link.tokens(side.other()), others)
  }
}

// Cutting the lists just before these two tokens parts no link, and no character's bytes.
pub spec fn is_clean_cut(links: [Link], source: Int, target: Int) -> Bool {
  every link in links {
    (link.source.end <= source and link.target.end <= target)
      or (source <= link.source.start
        and target <= link.target.start
        and not (link.is_mid_char and source == link.source.start and target == link.target.start))
  }
}

// Each cut up to these two tokens that was clean still is.
pub spec fn keeps_clean_cuts(
  before: [Link],
  after: [Link],
  last_source: Int,
  last_target: Int,
) -> Bool {
  every source in 0..last_source + 1 {
    every target in 0..last_target + 1 {
      not is_clean_cut(before, source, target) or is_clean_cut(after, source, target)
    }
  }
}

// On one side or the other, all of the link's tokens are in both `last` and `next`.
spec fn is_in_both(link: Link, last: Link, next: Link) -> Bool {
  (is_within(link.source, last.source) and is_within(link.source, next.source))
    or (is_within(link.target, last.target) and is_within(link.target, next.target))
}

pub spec fn ends_at(links: [Link], source: Span, target: Span) -> Bool {
  links.last() is some(last) and last.source.end == source.end and last.target.end == target.end
}

pub fn Links.new(source_size: Size, target_size: Size) -> Links {
  Links { source_size, target_size, all: [] }
}

// If the link joins the last one, any tokens between them, such as an ignored hyphen, are linked
// too, so that a group has no holes. Those in the middle of a character go with its later byte.
pub fn Links.add(edit self, link: Link) {
  require link.fits(@source_size, @target_size)
  require if @all.last() is some(last) { link.follows(last) }
  claim @all.starts_with(old @all)
  claim are_tied(@all, link.source, link.target) and ends_at(@all, link.source, link.target)
  claim link.is_mid_char or keeps_clean_cuts(old @all, @all, link.source.start, link.target.start)
  claim @source_size == old @source_size and @target_size == old @target_size

  // Between two characters, a token that's taken in is only linked to tokens that have both.
  claim link.is_mid_char or every added in @all[old @all.size..] {
    added == link or ((old @all).last() is some(last) and is_in_both(added, last, link))
  }

  var filled = link
  if @all.last() is some(last) and link.joins(last) {
    if is_within(link.source, last.source) and is_within(link.target, last.target) { return }

    // A link with no new token on one side can take in the hole itself, which saves a link.
    if link.is_mid_char
        or link.source.end == last.source.end
        or link.target.end == last.target.end {
      filled.source.start = min(link.source.start, last.source.end)
      filled.target.start = min(link.target.start, last.target.end)
    } else if last.source.end < link.source.start or last.target.end < link.target.start {
      // One side has a hole, which goes with the tokens that the links share on the other.
      @all.push(Link {
        source: seam(last.source, link.source),
        target: seam(last.target, link.target),
      })
    }
  }

  @all.push(filled)
}

// The tokens that are between the two spans, or that are in both if they overlap.
fn seam(earlier: Span, later: Span) -> Span {
  Span { start: min(earlier.end, later.start), end: max(earlier.end, later.start) }
}

// Links one character's bytes in pairs, given the token that has each of them in each list.
pub fn Links.add_bytes(edit self, sources: [Size], targets: [Size]) {
  require sources.size == targets.size, sources.size > 0
  claim @all.starts_with(old @all)
  claim are_tied(@all, from_first_to_last(sources), from_first_to_last(targets))
  claim ends_at(@all, from_first_to_last(sources), from_first_to_last(targets))
  claim keeps_clean_cuts(old @all, @all, sources[0], targets[0])
  claim @source_size == old @source_size and @target_size == old @target_size

  @add(Link { source: single(sources[0]), target: single(targets[0]) })
  for byte in 1..sources.size {
    invariant ends_at(@all, single(sources[byte - 1]), single(targets[byte - 1]))
    invariant are_tied(
      @all,
      from_first_to_last(sources[..byte]),
      from_first_to_last(targets[..byte]),
    )

    @add(Link { source: single(sources[byte]), target: single(targets[byte]), is_mid_char: true })
  }
}

// The same links, with the source and the target changing places.
pub fn Links.flipped(self) -> Links {
  claim result.source_size == @target_size and result.target_size == @source_size
  claim result.all.size == @all.size
  claim every at, link in @all {
    result.all[at] == Link { ..link, source: link.target, target: link.source }
  }

  Links {
    source_size: @target_size,
    target_size: @source_size,
    all: @all.map(link => Link { ..link, source: link.target, target: link.source }),
  }
}

// The rest find their links by binary search.

// The target tokens from the first that's linked to one of `sources` to the last.
pub fn Links.targets_of(self, sources: Span) -> Span? {
  claim (result is none) == not @all.any(link => overlaps(link.source, sources))
  claim if result is some(targets) {
    (every link in @all {
      not overlaps(link.source, sources) or is_within(link.target, targets)
    })
      and @all.any(link => overlaps(link.source, sources) and link.target.start == targets.start)
      and @all.any(link => overlaps(link.source, sources) and link.target.end == targets.end)
  }

  first = @all.partition_point(link => link.source.end <= sources.start)
  end = @all.partition_point(link => link.source.start < sources.end)
  if sources.start >= sources.end or first >= end { return none }
  Span { start: @all[first].target.start, end: @all[end - 1].target.end }
}

// The target tokens that come after all those of the earlier source tokens, and before all those of
// the later ones. If there are none, the result may be backward.
pub fn Links.room_for(self, sources: Span) -> Span {
  claim 0 <= result.start and result.end <= @target_size
  claim every link in @all {
    (link.source.start >= sources.start or link.target.end <= result.start)
      and (link.source.end <= sources.end or link.target.start >= result.end)
  }

  claim result.start == 0
    or @all.any(link => link.source.start < sources.start and link.target.end == result.start)
  claim result.end == @target_size
    or @all.any(link => link.source.end > sources.end and link.target.start == result.end)

  before = @all.get(@all.partition_point(link => link.source.start < sources.start) - 1)
  after = @all.get(@all.partition_point(link => link.source.end <= sources.end))
  Span {
    start: before.map(link => link.target.end) else 0,
    end: after.map(link => link.target.start) else @target_size,
  }
}

// What's left of `targets` without the tokens at its edges that have no link.
pub fn Links.trimmed(self, targets: Span) -> Span? {
  claim (result is none) == not @all.any(link => overlaps(link.target, targets))
  claim if result is some(kept) {
    kept.start < kept.end
      and is_within(kept, targets)
      and @all.any(link => link.target.has(kept.start))
      and @all.any(link => link.target.has(kept.end - 1))
      and every link in @all {
        not overlaps(link.target, targets)
          or (kept.start <= max(link.target.start, targets.start)
            and min(link.target.end, targets.end) <= kept.end)
      }
  }

  first = @all.partition_point(link => link.target.end <= targets.start)
  end = @all.partition_point(link => link.target.start < targets.end)
  if targets.start >= targets.end or first >= end { return none }
  Span {
    start: max(@all[first].target.start, targets.start),
    end: min(@all[end - 1].target.end, targets.end),
  }
}

// The source tokens that are linked to one target token.
pub fn Links.sources_of(self, target: Size) -> Span? {
  claim (result is none) == not @all.any(link => link.target.has(target))
  claim if result is some(sources) {
    0 <= sources.start < sources.end <= @source_size and every source in 0..@source_size {
      sources.has(source) == are_linked(@all, source, target)
    }
  }

  first = @all.partition_point(link => link.target.end <= target)
  end = @all.partition_point(link => link.target.start <= target)
  if first >= end { return none }
  proof sources_have_no_holes(self, target, first, end - 1)
  Span { start: @all[first].source.start, end: @all[end - 1].source.end }
}

pub spec fn are_linked(links: [Link], source: Int, target: Int) -> Bool {
  any link in links { link.source.has(source) and link.target.has(target) }
}

proof fn sources_have_no_holes(links: Links, target: Int, first: Int, last: Int) {
  require 0 <= first <= last < links.all.size
  require links.all[first].target.has(target), links.all[last].target.has(target)
  claim every source in links.all[first].source.start..links.all[last].source.end {
    are_linked(links.all, source, target)
  }

  decreases last - first

  if first < last { sources_have_no_holes(links, target, first, last - 1) }
}
