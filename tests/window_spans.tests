import random
import tokalign { BadSpan, BadWindow, MovedSpan, OnCut, Span, WindowSpan, align, align_windows }
import ./helpers { every_span, span, tokens }
import ./window_helpers { aligned_bytes, aligned_trip, all_passage, drawn_windows }

test "a span is whole, clipped or outside in each window, whatever was chosen" {
  (alignment, on_cut) = (aligned_trip(), each(OnCut.all))
  expect alignment.span_to_window(0, span(2, 4), on_cut) == :clipped(span(7, 8))
  expect alignment.span_to_window(1, span(2, 4), on_cut) == :exact(span(4, 6))
  expect alignment.span_to_window(2, span(2, 4), on_cut) == :outside

  expect alignment.span_to_window(0, span(5, 6), on_cut) == :outside
  expect alignment.span_to_window(1, span(5, 6), on_cut) == :clipped(span(7, 8))
  expect alignment.span_to_window(2, span(5, 6), on_cut) == :exact(span(5, 7))
}

test "a window's span goes back as it would from the joined list" {
  alignment = aligned_trip()
  expect alignment.span_from_window(1, span(4, 6), each(OnCut.all)) == :exact(span(2, 4))
  expect alignment.span_from_window(1, span(7, 8), :widen) == :widened(span(5, 6))
  expect alignment.span_from_window(1, span(7, 8), :narrow) == :vanished
  expect alignment.span_from_window(1, span(7, 8), :refuse) == :refused
}

test "a window's span that isn't all in its passage is outside" {
  from = each(span(1, 2), span(3, 6), span(7, 9), span(0, 0))
  expect aligned_trip().span_from_window(1, from, each(OnCut.all)) == :outside
}

test "an empty span in a passage, or at either end of it, is unmatched" {
  from = each(span(4, 4), span(5, 5), span(8, 8))
  expect aligned_trip().span_from_window(1, from, :widen) == :unmatched
}

test "a character that two windows share is clipped in both" {
  (alignment, on_cut) = (aligned_bytes(), each(OnCut.all))
  expect alignment.span_to_window(0, span(1, 2), on_cut) == :clipped(span(1, 2))
  expect alignment.span_to_window(1, span(1, 2), on_cut) == :clipped(span(0, 1))

  expect alignment.span_from_window(0, span(1, 2), :widen) == :widened(span(1, 2))
  expect alignment.span_from_window(0, span(1, 2), :narrow) == :vanished
  expect alignment.span_from_window(0, span(1, 2), :refuse) == :refused
}

test "the caller's choice is followed before a span is clipped" {
  windows = [all_passage("in new"), all_passage(""), all_passage("york's")]
  alignment = align_windows(tokens("in New York 's"), windows)
  expect alignment.span_to_window(0, span(1, 3), :widen) == :clipped(span(1, 2))
  expect alignment.span_to_window(1, span(1, 3), :widen) == :outside
  expect alignment.span_to_window(0, span(1, 3), :narrow) == :narrowed(span(1, 2))
  expect alignment.span_to_window(2, span(1, 3), :narrow) == :outside
  expect alignment.span_to_window(each(0..3), span(1, 3), :refuse) == :refused
}

test "a window that doesn't exist is an error" {
  (alignment, named) = (aligned_trip(), each(-1, 3, Int.max_value()))
  expected = BadWindow { window: named, fault: :missing }
  expect alignment.span_to_window(named, span(0, 1), :widen) fails BadWindow(e) and e == expected
  expect alignment.span_from_window(named, span(0, 1), :widen) fails BadWindow(e) and e == expected
  expect "{expected}" == "window {named}: there's no such window"
}

test "a bad span is an error, which names the window if it's a window's span" {
  bad = each(span(-1, 1), span(5, 4), span(4, 10), span(Int.min_value(), Int.max_value()))
  expect aligned_trip().span_to_window(1, bad, :widen) fails BadSpan { size: 7, .. }
  expect aligned_trip().span_from_window(1, bad, :widen) fails BadWindow {
    window: 1,
    fault: :bad_span(BadSpan { size: 9, .. }),
  }

  expect "{BadWindow { window: 1, fault: :bad_span(BadSpan { span: span(5, 4), size: 9 }) }}"
    == "window 1: 5..4 isn't a span of 9 tokens"
}

// The same case, at the place `to` if it has one.
fn same_result(moved: MovedSpan, to: Span) -> WindowSpan {
  match moved {
    :exact(_) => :exact(to)
    :altered(_) => :altered(to)
    :widened(_) => :widened(to)
    :narrowed(_) => :narrowed(to)
    :vanished => :vanished
    :refused => :refused
    :unmatched => :unmatched
  }
}

fn expected_in_window(moved: MovedSpan, origins: [Int?]) -> WindowSpan {
  to = moved.span() else return same_result(moved, span(0, 0))
  first = origins.find_where(origin => origin is some(token) and to.has(token)) else return :outside
  count = origins.count(origin => origin is some(token) and to.has(token))
  kept = span(first, first + count)
  if count == to.size() { same_result(moved, kept) } else { :clipped(kept) }
}

test "each span goes to the window's copies of its tokens in the joined list" (seed: u64) {
  var rng = random.new(seed)
  drawn = drawn_windows(edit rng)
  (alignment, on_cut) = (drawn.aligned(), each(OnCut.all))
  whole = align(drawn.document.tokens, drawn.joined.tokens, drawn.rules)
  for window, origins in drawn.origins {
    for from in every_span(drawn.document.tokens.size) {
      expect alignment.span_to_window(window, from, on_cut)
        == expected_in_window(whole.move_span(from, on_cut), origins)
    }
  }
}

test "each span comes back from where its tokens are in the joined list" (seed: u64) {
  var rng = random.new(seed)
  drawn = drawn_windows(edit rng)
  (alignment, on_cut) = (drawn.aligned(), each(OnCut.all))
  back = align(drawn.document.tokens, drawn.joined.tokens, drawn.rules).flipped()
  for window, origins in drawn.origins {
    for from in every_span(origins.size).filter(from => from.size() > 0) {
      got = alignment.span_from_window(window, from, on_cut)
      if origins[from.start] is some(first) and origins[from.end - 1] is some(last) {
        moved = back.move_span(span(first, last + 1), on_cut)
        expect got == same_result(moved, moved.span() else from) and got.span() == moved.span()
      } else {
        expect got == :outside
      }
    }
  }
}

test "a span that's exact in a window has all of its text in that passage" (seed: u64) {
  var rng = random.new(seed)
  drawn = drawn_windows(edit rng)
  (alignment, on_cut) = (drawn.aligned(), each(OnCut.all))
  for window, origins in drawn.origins {
    for from in every_span(drawn.document.tokens.size) {
      :exact(to) = alignment.span_to_window(window, from, on_cut) else continue
      expect origins[to.start] is some(first)
        and origins[to.end - 1] is some(last)
        and drawn.joined.text_of(span(first, last + 1), " ") == drawn.document.text_of(from, " ")
    }
  }
}
