import random
import tokalign { BadSpan, BadWindow, Window, align, align_windows }
import ./helpers { bert, span, tokens }
import ./window_helpers { aligned_trip, all_passage, drawn_windows, trip, trip_windows }

test "the joined list takes each overlap once, and leaves out the question" {
  alignment = aligned_trip()
  expect alignment.joined_tokens == tokens("an ##na left new york for wash ##ington today")
  expect alignment.joined.target_size() == 9 and alignment.joined.is_same_text()
  expect alignment.passages.map(passage => passage.in_joined)
    == [span(0, 4), span(3, 7), span(5, 9)]
}

test "there may be no windows, or empty passages" {
  expect align_windows(trip(), []).joined.unmatched_source.size == 7

  windows = [all_passage(""), all_passage("a"), all_passage(""), all_passage("b")]
  expect align_windows(tokens("a b"), windows).joined.is_same_text()
}

test "an overlap has to be written identically in both passages" {
  var windows = trip_windows()
  windows[1].overlap = 2
  expect align_windows(trip(), windows, bert()) fails BadWindow {
    window: 1,
    fault: :overlap_differs,
  }

  // The rules would ignore this difference.
  expect align_windows(trip(), [all_passage("new"), all_passage("New york", 1)]) fails BadWindow {
    window: 1,
    fault: :overlap_differs,
  }
}

test "an overlap can't be negative, longer than its passage, or in the first window" {
  (at, overlap) = each((1, 5), (0, 1), (2, -1), (1, Int.min_value()), (1, Int.max_value()))
  var windows = trip_windows()
  windows[at].overlap = overlap
  expect align_windows(trip(), windows, bert()) fails BadWindow {
    window: named,
    fault: :overlap_out_of_range,
  } and named == at
}

test "an overlap can't be longer than either passage, even if the text would fit" {
  (second, third) = each(("ha", "ha ha ha"), ("", "ha ha ha"), ("ha ha ha", "ha"))
  windows = [all_passage("ha ha"), all_passage(second), all_passage(third, 2)]
  expect align_windows([], windows) fails BadWindow { window: 2, fault: :overlap_out_of_range }
}

test "a passage has to be a span of its window" {
  var windows = trip_windows()
  windows[0].passage =
    each(span(4, 10), span(-1, 2), span(5, 4), span(Int.min_value(), Int.max_value()))
  expect align_windows(trip(), windows, bert()) fails BadWindow {
    window: 0,
    fault: :bad_passage(BadSpan { size: 9, .. }),
  }
}

test "a bad window's error names it, and says what's wrong" {
  expect "{BadWindow { window: 0, fault: :bad_passage(BadSpan { span: span(4, 10), size: 9 }) }}"
    == "window 0: the passage 4..10 isn't a span of 9 tokens"
  expect "{BadWindow { window: 1, fault: :overlap_out_of_range }}"
    == "window 1: the overlap is negative, or longer than this passage or the one before"
  expect "{BadWindow { window: 2, fault: :overlap_differs }}"
    == "window 2: the overlap isn't written as it is in the passage before"
}

test "windows join into the list that they were cut from" (seed: u64) {
  var rng = random.new(seed)
  drawn = drawn_windows(edit rng)
  alignment = drawn.aligned()
  expect alignment.joined_tokens == drawn.joined.tokens
  expect alignment.joined.groups
    == align(drawn.document.tokens, drawn.joined.tokens, drawn.rules).groups
}
