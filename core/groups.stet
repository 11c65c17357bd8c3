// Gathers linked tokens into groups, and lists the tokens that are left over.

import ./links { Link, Links }
import ./span { Span }

// A run of source tokens and the run of target tokens that stands for the same text.
pub data Group { source: Span, target: Span }

// No group is empty on either side, and each ends on both sides before the next begins.
pub spec fn are_in_order(groups: [Group], source_size: Int, target_size: Int) -> Bool {
  (every group in groups {
    0 <= group.source.start < group.source.end <= source_size
      and 0 <= group.target.start < group.target.end <= target_size
  })
    and every j in 0..groups.size {
      every i in 0..j {
        groups[i].source.end <= groups[j].source.start
          and groups[i].target.end <= groups[j].target.start
      }
    }
}

// The two tokens of each link are in one group.
pub spec fn keep_links_whole(groups: [Group], links: [Link]) -> Bool {
  every link in links {
    any group in groups {
      group.source.has(link.source) and group.target.has(link.target)
    }
  }
}

// A group starts with a link, and each token after that is tied to its neighbor by a token of the
// other side, so the group can't be trimmed or cut in two without breaking a link.
pub spec fn is_smallest(group: Group, links: [Link]) -> Bool {
  (any link in links {
    link.source == group.source.start and link.target == group.target.start
  })
    and (every token in group.source.start + 1..group.source.end { ties_source(links, token) })
    and every token in group.target.start + 1..group.target.end { ties_target(links, token) }
}

pub spec fn ties_source(links: [Link], token: Int) -> Bool {
  any i in 1..links.size {
    links[i - 1].source == token - 1
      and links[i].source == token
      and links[i - 1].target == links[i].target
  }
}

pub spec fn ties_target(links: [Link], token: Int) -> Bool {
  any i in 1..links.size {
    links[i - 1].target == token - 1
      and links[i].target == token
      and links[i - 1].source == links[i].source
  }
}

pub fn smallest_groups(links: Links) -> List<Group> {
  claim are_in_order(result, links.source_size, links.target_size)
  claim keep_links_whole(result, links.all)
  claim every group in result { is_smallest(group, links.all) }

  var groups = List<Group>(), next = 0
  while next < links.all.size {
    invariant keep_links_whole(groups, links.all[..next])
    invariant if next < links.all.size {
      every group in groups {
        group.source.end <= links.all[next].source and group.target.end <= links.all[next].target
      }
    }

    decreases links.all.size - next

    (group, end) = group_from(links, next)
    groups.push(group)
    next = end
  }

  groups
}

// Returns the group that begins with the link at `start`, and the index of the link after it.
fn group_from(links: Links, start: Size) -> (Group, Size) {
  require start < links.all.size
  claim start < result.1 <= links.all.size
  claim result.0.source.start == links.all[start].source
  claim result.0.target.start == links.all[start].target
  claim result.0.source.end == links.all[result.1 - 1].source + 1
  claim result.0.target.end == links.all[result.1 - 1].target + 1
  claim is_smallest(result.0, links.all)
  claim if links.all.get(result.1) is some(next) {
    result.0.source.end <= next.source and result.0.target.end <= next.target
  }

  first = links.all[start]
  var last = first, end = start + 1
  while links.all.get(end) is some(next)
      and (next.source == last.source or next.target == last.target) {
    decreases links.all.size - end

    last = next
    end += 1
  }

  source = Span { start: first.source, end: last.source + 1 }
  target = Span { start: first.target, end: last.target + 1 }
  (Group { source, target }, end)
}

pub spec fn are_distinct_tokens(tokens: [Size], size: Int) -> Bool {
  (every token in tokens { token < size })
    and every i in 1..tokens.size { tokens[i - 1] < tokens[i] }
}

// Returns, in order, the tokens below `size` that are in none of the spans.
pub fn left_over(spans: [Span], size: Size) -> List<Size> {
  require every span in spans { 0 <= span.start and span.end <= size }
  claim every token in 0..size { result.has(token) == not spans.any(span => span.has(token)) }
  claim are_distinct_tokens(result, size)

  var is_covered = List.filled(size, false)
  for at, span in spans {
    invariant every token in 0..size {
      is_covered[token] == spans[..at].any(done => done.has(token))
    }

    for token in span.start..span.end { is_covered[token] = true }
  }

  var tokens = List<Size>()
  for token in 0..size {
    if not is_covered[token] { tokens.push(token) }
  }

  tokens
}
