// Moves a span from the document to one window, or back, by way of the joined list.

part of tokalign

// Every case but the first is inexact.
pub type WindowSpan =
  // These say how the span moved to or from the joined list, as a MovedSpan's cases do.
  | exact(Span)
  | altered(Span)
  | widened(Span)
  | narrowed(Span)
  | vanished
  | refused
  | unmatched
  // The window's passage has only this part of the span.
  | clipped(Span)
  // The passage has none of the span, or, going back, doesn't have all of it.
  | outside

// Where the span went, however well it fits, and even if that's only a part of it.
pub fn WindowSpan.span(self) -> Span? {
  claim (result is none) == (self is :vanished | :refused | :unmatched | :outside)

  match self {
    :exact(to) | :altered(to) | :widened(to) | :narrowed(to) | :clipped(to) => to
    :vanished | :refused | :unmatched | :outside => none
  }
}

pub fn WindowAlignment.span_to_window(self, window: Int, from: Span, on_cut: OnCut) -> WindowSpan
    fails BadWindow | BadSpan {
  claim never panics
  claim succeeds
    == (0 <= window < @passages.size and 0 <= from.start <= from.end <= @joined.source_size())
  claim if fails BadWindow(bad) { bad.window == window }
  claim if succeeds {
    is_in_window(result, @joined.move_span(from, on_cut), @passages[window])
  }

  // An exact span is in the passage, and has there all of the text that it has in the document.
  claim if succeeds and result is :exact(to) {
    is_within(to, @passages[window].in_window)
      and text_of(@joined.pairing.source, from)
        == text_of(@joined.pairing.target, shifted(to, -@passages[window].offset()))
  }

  passage = @passage_of(window)
  moved = @joined.move_span(from, on_cut)
  if moved.span() is some(to) and not is_within(to, passage.in_joined) {
    return if passage.part_of(to) is some(kept) { :clipped(kept) } else { :outside }
  }

  moved.as_window_span(passage.offset())
}

pub fn WindowAlignment.span_from_window(self, window: Int, from: Span, on_cut: OnCut) -> WindowSpan
    fails BadWindow {
  claim never panics
  claim succeeds
    == (@passages.get(window) is some(own) and 0 <= from.start <= from.end <= own.window_size)
  claim if fails BadWindow(bad) { bad.window == window }
  claim if succeeds {
    (result is :outside) == not is_within(from, @passages[window].in_window)
  }

  claim if succeeds and result is not :outside {
    is_same_result(result, @back.move_span(shifted(from, -@passages[window].offset()), on_cut), 0)
  }

  passage = @passage_of(window)
  if not 0 <= from.start <= from.end <= passage.window_size {
    fail BadWindow { window, fault: :bad_span(BadSpan { span: from, size: passage.window_size }) }
  }

  if not is_within(from, passage.in_window) { return :outside }
  in_joined = shifted(from, -passage.offset())
  moved = @back.move_span(in_joined, on_cut) catch _ { panic("a passage is in the joined list") }
  moved.as_window_span(offset: 0)
}

fn WindowAlignment.passage_of(self, window: Int) -> Passage fails BadWindow {
  @passages.get(window) else fail BadWindow { window, fault: :missing }
}

// The same result, with its span moved along by `offset` tokens.
fn MovedSpan.as_window_span(self, offset: Int) -> WindowSpan {
  match self {
    :exact(to) => :exact(shifted(to, offset))
    :altered(to) => :altered(shifted(to, offset))
    :widened(to) => :widened(shifted(to, offset))
    :narrowed(to) => :narrowed(shifted(to, offset))
    :vanished => :vanished
    :refused => :refused
    :unmatched => :unmatched
  }
}

// The window has what its passage has of a span that `moved` to the joined list.
spec fn is_in_window(got: WindowSpan, moved: MovedSpan, passage: Passage) -> Bool {
  offset = passage.in_window.start - passage.in_joined.start
  to = moved.span() else return is_same_result(got, moved, offset)
  (start, end) = (max(to.start, passage.in_joined.start), min(to.end, passage.in_joined.end))
  if start >= end { return got is :outside }
  if start == to.start and end == to.end { return is_same_result(got, moved, offset) }
  got is :clipped(kept) and kept.start == start + offset and kept.end == end + offset
}

spec fn is_same_result(got: WindowSpan, moved: MovedSpan, offset: Int) -> Bool {
  match (got, moved) {
    (:exact(own), :exact(to))
      | (:altered(own), :altered(to))
      | (:widened(own), :widened(to))
      | (:narrowed(own), :narrowed(to)) =>
        own.start == to.start + offset and own.end == to.end + offset
    (:vanished, :vanished) | (:refused, :refused) | (:unmatched, :unmatched) => true
    else => false
  }
}
