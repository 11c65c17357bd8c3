// Records which source tokens share text with which target tokens. Groups, spans and labels are
// all worked out from this.

pub data Link { source: Size, target: Size }

pub type Links {
  pub readonly source_size: Size,
  pub readonly target_size: Size,
  pub readonly all: List<Link>,
}
  claim every link in @all { link.source < @source_size and link.target < @target_size }
  claim never_cross(@all)
  claim every i in 1..@all.size { may_follow(@all[i - 1], @all[i]) }

pub spec fn never_cross(links: [Link]) -> Bool {
  every j in 0..links.size {
    every i in 0..j {
      links[i].source <= links[j].source and links[i].target <= links[j].target
    }
  }
}

// The next link has two new tokens, or else keeps one token and moves one along on the other side.
pub spec fn may_follow(last: Link, next: Link) -> Bool {
  (next.source > last.source and next.target > last.target)
    or (next.source == last.source and next.target == last.target + 1)
    or (next.target == last.target and next.source == last.source + 1)
}

pub fn Links.new(source_size: Size, target_size: Size) -> Links {
  Links { source_size, target_size, all: [] }
}

// Links two tokens, neither of which may come before the last ones that were linked. A token that's
// linked to two others is linked to those between them too, such as an ignored hyphen, so that a
// group has no holes.
pub fn Links.add(edit self, source: Size, target: Size) {
  require source < @source_size, target < @target_size
  require if @all.last() is some(last) { last.source <= source and last.target <= target }
  claim @all.starts_with(old @all) and @all.last() == Link { source, target }
  claim @source_size == old @source_size and @target_size == old @target_size

  if @all.last() is some(last) and (last.source == source or last.target == target) {
    var link = last
    while link.source < source or link.target < target {
      invariant @all.last() == link and (link.source == source or link.target == target)
      invariant link.source <= source and link.target <= target
      decreases source - link.source + target - link.target

      if link.source < source { link.source += 1 } else { link.target += 1 }
      @all.push(link)
    }
  } else {
    @all.push(Link { source, target })
  }
}
