// Records which source tokens share text with which target tokens. Groups, spans and labels are
// all worked out from this.

import ./span { Span }

pub data Link { source: Size, target: Size }

pub type Links {
  pub readonly source_size: Size,
  pub readonly target_size: Size,
  pub readonly all: List<Link>,
}
  claim every link in @all { link.source < @source_size and link.target < @target_size }
  claim never_cross(@all)
  claim every i in 1..@all.size { may_follow(@all[i - 1], @all[i]) }

pub spec fn never_cross(links: [Link]) -> Bool {
  every j in 0..links.size {
    every i in 0..j {
      links[i].source <= links[j].source and links[i].target <= links[j].target
    }
  }
}

// The next link has two new tokens, or else keeps one token and moves one along on the other side.
pub spec fn may_follow(last: Link, next: Link) -> Bool {
  (next.source > last.source and next.target > last.target)
    or (next.source == last.source and next.target == last.target + 1)
    or (next.target == last.target and next.source == last.source + 1)
}

pub fn Links.new(source_size: Size, target_size: Size) -> Links {
  Links { source_size, target_size, all: [] }
}

// Links two tokens, neither of which may come before the last ones that were linked. A token that's
// linked to two others is linked to those between them too, such as an ignored hyphen, so that a
// group has no holes.
pub fn Links.add(edit self, source: Size, target: Size) {
  require source < @source_size, target < @target_size
  require if @all.last() is some(last) { last.source <= source and last.target <= target }
  claim @all.starts_with(old @all) and @all.last() == Link { source, target }
  claim @source_size == old @source_size and @target_size == old @target_size

  if @all.last() is some(last) and (last.source == source or last.target == target) {
    var link = last
    while link.source < source or link.target < target {
      invariant @all.last() == link and (link.source == source or link.target == target)
      decreases source - link.source + target - link.target

      if link.source < source { link.source += 1 } else { link.target += 1 }
      @all.push(link)
    }
  } else {
    @all.push(Link { source, target })
  }
}

// The same links, with the source and the target changing places.
pub fn Links.flipped(self) -> Links {
  claim result.source_size == @target_size and result.target_size == @source_size
  claim result.all.size == @all.size
  claim every at, link in @all {
    result.all[at] == Link { source: link.target, target: link.source }
  }

  Links {
    source_size: @target_size,
    target_size: @source_size,
    all: @all.map(link => Link { source: link.target, target: link.source }),
  }
}

// The rest deal in spans of `all`, which they find by binary search.

// The links of these source tokens.
pub fn Links.of_sources(self, sources: Span) -> Span {
  require sources.start <= sources.end
  claim 0 <= result.start <= result.end <= @all.size
  claim every at, link in @all { result.has(at) == sources.has(link.source) }

  Span {
    start: @all.partition_point(link => link.source < sources.start),
    end: @all.partition_point(link => link.source < sources.end),
  }
}

// Those of the `chosen` links whose target has no link outside them.
pub fn Links.without_shared_targets(self, chosen: Span) -> Span {
  require 0 <= chosen.start < chosen.end <= @all.size
  claim chosen.start <= result.start <= result.end <= chosen.end
  claim every at in chosen.start..chosen.end {
    result.has(at)
      == ((chosen.start == 0 or @all[chosen.start - 1].target != @all[at].target)
        and (chosen.end == @all.size or @all[chosen.end].target != @all[at].target))
  }

  var start = chosen.start, end = chosen.end
  if @all.get(chosen.start - 1) is some(before) {
    start = min(@all.partition_point(link => link.target <= before.target), chosen.end)
  }

  if @all.get(chosen.end) is some(after) {
    end = max(@all.partition_point(link => link.target < after.target), start)
  }

  Span { start, end }
}

// The target tokens from the first of the `chosen` links to the last.
pub fn Links.targets(self, chosen: Span) -> Span {
  require 0 <= chosen.start < chosen.end <= @all.size

  Span { start: @all[chosen.start].target, end: @all[chosen.end - 1].target + 1 }
}

// The links of one target token.
pub fn Links.of_target(self, target: Size) -> Span {
  claim 0 <= result.start <= result.end <= @all.size
  claim every at, link in @all { result.has(at) == (link.target == target) }

  Span {
    start: @all.partition_point(link => link.target < target),
    end: @all.partition_point(link => link.target <= target),
  }
}
