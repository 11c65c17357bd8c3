// Gathers linked tokens into groups, and lists the tokens that are left over.

import ./links { Link, Links }
import ./span { Span, is_within }

// A run of source tokens and the run of target tokens that stands for the same text.
pub data Group { source: Span, target: Span }

// No group is empty on either side, and each ends on both sides before the next begins.
pub spec fn are_in_order(groups: [Group], source_size: Int, target_size: Int) -> Bool {
  (every group in groups {
    0 <= group.source.start < group.source.end <= source_size
      and 0 <= group.target.start < group.target.end <= target_size
  })
    and every j in 0..groups.size {
      every i in 0..j {
        groups[i].source.end <= groups[j].source.start
          and groups[i].target.end <= groups[j].target.start
      }
    }
}

// All the tokens of each link are in one group, as are all the links of one character.
pub spec fn keep_links_whole(groups: [Group], links: [Link]) -> Bool {
  every at, link in links {
    any group in groups {
      holds(group, link) and (at == 0 or not link.is_mid_char or holds(group, links[at - 1]))
    }
  }
}

pub spec fn holds(group: Group, link: Link) -> Bool {
  is_within(link.source, group.source) and is_within(link.target, group.target)
}

// Each of a group's tokens has a link, and any way to trim the group or cut it in two parts a link.
pub spec fn is_smallest(group: Group, links: [Link]) -> Bool {
  (every token in group.source.start..group.source.end {
    any link in links { link.source.has(token) }
  })
    and (every token in group.target.start..group.target.end {
      any link in links { link.target.has(token) }
    })
    and every source in group.source.start..group.source.end + 1 {
      every target in group.target.start..group.target.end + 1 {
        (source == group.source.start and target == group.target.start)
          or (source == group.source.end and target == group.target.end)
          or parts_a_link(links, source, target)
      }
    }
}

// Cutting the lists just before these two tokens would leave some of a link, or of a character's
// bytes, on each side.
pub spec fn parts_a_link(links: [Link], source: Int, target: Int) -> Bool {
  any link in links {
    (link.is_mid_char and source == link.source.start and target == link.target.start)
      or (not (link.source.end <= source and link.target.end <= target)
        and not (source <= link.source.start and target <= link.target.start))
  }
}

pub fn smallest_groups(links: Links) -> List<Group> {
  claim are_in_order(result, links.source_size, links.target_size)
  claim keep_links_whole(result, links.all)
  claim every group in result { is_smallest(group, links.all) }

  var groups = List<Group>(), next = 0
  while next < links.all.size {
    invariant if next < links.all.size {
      (next == 0 or not links.all[next].is_mid_char) and every group in groups {
        group.source.end <= links.all[next].source.start
          and group.target.end <= links.all[next].target.start
      }
    }

    decreases links.all.size - next

    (group, end) = group_from(links, next)
    groups.push(group)
    next = end
  }

  groups
}

// Returns the group that begins with the link at `start`, and the index of the link after it.
fn group_from(links: Links, start: Size) -> (Group, Size) {
  require start < links.all.size
  claim start < result.1 <= links.all.size
  claim result.0.source.start == links.all[start].source.start
  claim result.0.target.start == links.all[start].target.start
  claim result.0.source.end == links.all[result.1 - 1].source.end
  claim result.0.target.end == links.all[result.1 - 1].target.end
  claim is_smallest(result.0, links.all)
  claim if links.all.get(result.1) is some(next) {
    result.0.source.end <= next.source.start
      and result.0.target.end <= next.target.start
      and not next.is_mid_char
  }

  first = links.all[start]
  var group = Group { source: first.source, target: first.target }, end = start + 1
  while links.all.get(end) is some(next) and next.joins(links.all[end - 1]) {
    // The group so far can't be cut, and the next link leaves no place to cut after it.
    invariant is_smallest(group, links.all)
    decreases links.all.size - end

    (group.source.end, group.target.end) = (next.source.end, next.target.end)
    end += 1
  }

  (group, end)
}

pub spec fn are_distinct_tokens(tokens: [Size], size: Int) -> Bool {
  (every token in tokens { token < size })
    and every i in 1..tokens.size { tokens[i - 1] < tokens[i] }
}

// Returns, in order, the tokens below `size` that are in none of the spans.
pub fn left_over(spans: [Span], size: Size) -> List<Size> {
  require every span in spans { 0 <= span.start and span.end <= size }
  claim every token in 0..size { result.has(token) == not spans.any(span => span.has(token)) }
  claim are_distinct_tokens(result, size)

  var is_covered = List.filled(size, false)
  for at, span in spans {
    invariant every token in 0..size {
      is_covered[token] == spans[..at].any(done => done.has(token))
    }

    for token in span.start..span.end { is_covered[token] = true }
  }

  var tokens = List<Size>()
  for token in 0..size {
    if not is_covered[token] { tokens.push(token) }
  }

  tokens
}
