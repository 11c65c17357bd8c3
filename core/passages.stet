// Where each window's passage is, in its window and in the joined list.

import ./span { Span, is_within, overlaps, shifted }

// Both spans are of the same tokens.
pub data Passage { window_size: Size, in_window: Span, in_joined: Span }

// The passages cover a joined list of this size.
pub spec fn are_laid_out(passages: [Passage], joined_size: Int) -> Bool {
  (every passage in passages { fits(passage, joined_size) })
    and are_in_order(passages)
    and every token in 0..joined_size {
      any passage in passages { passage.in_joined.has(token) }
    }
}

// No passage starts or ends before an earlier one.
pub spec fn are_in_order(passages: [Passage]) -> Bool {
  every j in 0..passages.size {
    every i in 0..j {
      passages[i].in_joined.start <= passages[j].in_joined.start
        and passages[i].in_joined.end <= passages[j].in_joined.end
    }
  }
}

pub spec fn fits(passage: Passage, joined_size: Int) -> Bool {
  (own, joined) = (passage.in_window, passage.in_joined)
  0 <= own.start <= own.end <= passage.window_size
    and 0 <= joined.start <= joined.end <= joined_size
    and own.end - own.start == joined.end - joined.start
}

// What to add to a token's position in the joined list, to get its position in the window.
pub fn Passage.offset(self) -> Int {
  claim @in_joined.start + result == @in_window.start

  @in_window.start - @in_joined.start
}

// Where the window has the passage's part of a span of the joined list, if it has any.
pub fn Passage.part_of(self, tokens: Span) -> Span? {
  if not overlaps(tokens, @in_joined) { return none }
  shared = Span { start: max(tokens.start, @in_joined.start), end: min(tokens.end, @in_joined.end) }
  shifted(shared, @offset())
}

// The windows whose passages have all of a span of the joined list. They're next to each other,
// since no passage starts or ends before the one before it.
pub fn windows_with(passages: [Passage], tokens: Span) -> Span? {
  proved require are_in_order(passages)
  claim (result is none) == not passages.any(passage => is_within(tokens, passage.in_joined))
  claim if result is some(windows) {
    0 <= windows.start < windows.end <= passages.size
      and every at, passage in passages { windows.has(at) == is_within(tokens, passage.in_joined) }
  }

  start = passages.partition_point(passage => passage.in_joined.end < tokens.end)
  end = passages.partition_point(passage => passage.in_joined.start <= tokens.start)
  if start < end { Span { start, end } } else { none }
}

// Of these windows, which all have the token, the one where it's farthest from the nearer end of
// the passage, or the earliest if they tie.
pub fn most_central(passages: [Passage], windows: Span, token: Size) -> Size {
  proved require 0 <= windows.start < windows.end <= passages.size
  proved require every at, passage in passages { windows.has(at) == passage.in_joined.has(token) }
  claim wins(result, token, passages)

  var best = windows.start
  for window in windows.start + 1..windows.end {
    if passages[window].margin(token) > passages[best].margin(token) { best = window }
  }

  best
}

// How many of the passage's tokens are between this token of the joined list and the nearer end.
fn Passage.margin(self, token: Size) -> Int {
  min(token - @in_joined.start, @in_joined.end - 1 - token)
}

// No window has the token farther from the nearer end of its passage, and no earlier one as far.
pub spec fn wins(window: Int, token: Int, passages: [Passage]) -> Bool {
  passages.get(window) is some(own) and own.in_joined.has(token) and every at, other in passages {
    not other.in_joined.has(token)
      or distance_to_end(token, other) < distance_to_end(token, own)
      or (distance_to_end(token, other) == distance_to_end(token, own) and at >= window)
  }
}

spec fn distance_to_end(token: Int, passage: Passage) -> Int {
  (before, after) = (token - passage.in_joined.start, passage.in_joined.end - (token + 1))
  if before < after { before } else { after }
}
