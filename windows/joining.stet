// Joins the passages of a model's windows into one list, and aligns a document with that.

part of tokalign

pub data Window {
  // All of them, as the model reads them. The window's positions count from the first.
  tokens: List<Text>,
  // The tokens that come from the document.
  passage: Span,
  // How many tokens at the passage's start repeat the end of the passage before.
  overlap: Int = 0,
}

// Something is wrong with this window, or with what was given for it.
pub data BadWindow { window: Int, fault: WindowFault }

pub type WindowFault =
  | bad_passage(BadSpan)
  // The overlap is negative, or is longer than this passage or the one before.
  | overlap_out_of_range
  // The overlap isn't written identically in both passages.
  | overlap_differs
  // There's no such window.
  | missing
  | bad_span(BadSpan)
  | wrong_count(WrongCount)
  | bad_tag(BadTag)

BadWindow is Shown {
  fn text(self) -> Text {
    reason: Text = match @fault {
      :bad_passage(bad) => "the passage {bad}"
      :overlap_out_of_range =>
        "the overlap is negative, or longer than this passage or the one before"
      :overlap_differs => "the overlap isn't written as it is in the passage before"
      :missing => "there's no such window"
      :bad_span(bad) => "{bad}"
      :wrong_count(bad) => "{bad}"
      :bad_tag(bad) => "{bad}"
    }

    "window {@window}: {reason}"
  }
}

pub type WindowAlignment {
  // The passages, with each overlap taken once.
  pub readonly joined_tokens: List<Text>,
  // From the document to those tokens.
  pub readonly joined: Alignment,
  // The same alignment flipped, which takes too long to do for each span that goes back.
  back: Alignment,
  // One for each window.
  pub readonly passages: List<Passage>,
}
  claim @joined.target_size() == @joined_tokens.size
  claim @back.source_size() == @joined.target_size()
    and @back.target_size() == @joined.source_size()
  claim identical(@back, @joined.flipped())
  claim are_laid_out(@passages, @joined_tokens.size)

// The document is the rules' source, and the windows are their target.
pub fn align_windows(
  document: [Text],
  windows: [Window],
  ignoring: Rules = Rules {},
) -> WindowAlignment fails BadWindow {
  claim succeeds == every at in 0..windows.size { is_good_window(windows, at) }
  claim if fails BadWindow(bad) { is_first_bad_window(windows, bad.window) }
  claim if succeeds { are_joined(windows, result.joined_tokens, result.passages) }
  claim if succeeds {
    identical(result.joined, align(document, result.joined_tokens, ignoring))
  }

  (joined_tokens, passages) = join_passages(windows)
  joined = align(document, joined_tokens, ignoring)
  back = joined.flipped()
  WindowAlignment { joined_tokens, joined, back, passages }
}

fn join_passages(windows: [Window]) -> (List<Text>, List<Passage>) fails BadWindow {
  claim never panics
  claim succeeds == every at in 0..windows.size { is_good_window(windows, at) }
  claim if fails BadWindow(bad) { is_first_bad_window(windows, bad.window) }
  claim if succeeds {
    are_joined(windows, result.0, result.1) and are_laid_out(result.1, result.0.size)
  }

  var tokens = List<Text>(), passages = List<Passage>()
  for at, window in windows {
    invariant are_laid_out(passages, tokens.size) and are_joined(windows[..at], tokens, passages)

    before = tokens[passages.last().map(last => last.in_joined.start) else 0..]
    if window.fault_after(before) is some(fault) { fail BadWindow { window: at, fault } }

    start = tokens.size - window.overlap
    tokens.extend(window.tokens[window.passage.start + window.overlap..window.passage.end])
    passages.push(Passage {
      window_size: window.tokens.size,
      in_window: window.passage,
      in_joined: Span { start, end: tokens.size },
    })
  }

  (tokens, passages)
}

// What's wrong with the window, given the passage before its own. For the first, that's empty.
fn Window.fault_after(self, before: [Text]) -> WindowFault? {
  if not 0 <= @passage.start <= @passage.end <= @tokens.size {
    return :bad_passage(BadSpan { span: @passage, size: @tokens.size })
  }

  own = @tokens[@passage.start..@passage.end]
  if not 0 <= @overlap <= min(own.size, before.size) { return :overlap_out_of_range }
  if own[..@overlap] != before[before.size - @overlap..] { return :overlap_differs }
  none
}

// The window's passage is a span of it, and begins with as much of the one before as it says.
spec fn is_good_window(windows: [Window], at: Int) -> Bool {
  window = windows.get(at) else return false
  (start, end, overlap) = (window.passage.start, window.passage.end, window.overlap)
  if not (0 <= start <= end <= window.tokens.size and 0 <= overlap <= end - start) { return false }
  before = windows.get(at - 1) else return overlap == 0
  0 <= before.passage.start <= before.passage.end - overlap
    and before.passage.end <= before.tokens.size
    and window.tokens[start..start + overlap]
      == before.tokens[before.passage.end - overlap..before.passage.end]
}

spec fn is_first_bad_window(windows: [Window], at: Int) -> Bool {
  0 <= at < windows.size
    and not is_good_window(windows, at)
    and every earlier in 0..at { is_good_window(windows, earlier) }
}

// Each passage is in the list, and starts its overlap before the end of the last. That's all it
// has.
spec fn are_joined(windows: [Window], tokens: [Text], passages: [Passage]) -> Bool {
  passages.size == windows.size
    and tokens.size == end_before(passages, passages.size)
    and every at, passage in passages {
      passage.window_size == windows[at].tokens.size
        and passage.in_window == windows[at].passage
        and passage.in_joined.start == end_before(passages, at) - windows[at].overlap
        and fits(passage, tokens.size)
        and tokens[passage.in_joined.start..passage.in_joined.end]
          == windows[at].tokens[passage.in_window.start..passage.in_window.end]
    }
}

spec fn end_before(passages: [Passage], at: Int) -> Int {
  if passages.get(at - 1) is some(last) { last.in_joined.end } else { 0 }
}
