// Moves a span of source tokens to the target.

part of tokalign

// What to do when a span's edge falls inside a target token: take that token in, leave it out, or
// not move the span.
pub type OnCut = widen | narrow | refuse

// Every case but the first is inexact.
pub type MovedSpan =
  // It has the same text, apart from what the rules ignore.
  | exact(Span)
  // No token was cut, but the text is spelled differently, or one list lacks a part of it.
  | altered(Span)
  // In these four, an edge fell inside a token. `vanished` means that narrowing left nothing.
  | widened(Span)
  | narrowed(Span)
  | vanished
  | refused
  // None of the span's tokens is in a group.
  | unmatched

// Where the span went, however well it fits.
pub fn MovedSpan.span(self) -> Span? {
  claim (result is none) == (self is :vanished | :refused | :unmatched)

  match self {
    :exact(moved) | :altered(moved) | :widened(moved) | :narrowed(moved) => moved
    :vanished | :refused | :unmatched => none
  }
}

// A span is backward, or goes outside the source's `size` tokens.
pub data BadSpan { span: Span, size: Size }

BadSpan is Shown {
  fn text(self) -> Text { "{@span.start}..{@span.end} isn't a span of {@size} tokens" }
}

pub fn Alignment.move_span(self, from: Span, on_cut: OnCut) -> MovedSpan fails BadSpan {
  spec links = @pairing.links.all

  claim never panics
  claim succeeds == (0 <= from.start <= from.end <= @source_size())
  claim if succeeds {
    (result is :unmatched) == not links.any(link => overlaps(link.source, from))
  }

  // The caller's choice is followed exactly when a token is cut.
  claim if succeeds {
    (result is :widened(_)) == (on_cut == :widen and cuts_a_token(links, from))
      and (result is :narrowed(_) | :vanished) == (on_cut == :narrow and cuts_a_token(links, from))
      and (result is :refused) == (on_cut == :refuse and cuts_a_token(links, from))
  }

  claim if succeeds and result is :exact(to) | :altered(to) | :widened(to) {
    loses_nothing(links, from, to) and has_tight_edges(links, from, to)
  }

  claim if succeeds and result is :exact(to) | :altered(to) | :narrowed(to) {
    adds_nothing(links, from, to) and has_tight_edges(links, from, to)
  }

  // Narrowing drops only the tokens that are cut.
  claim if succeeds and result is :narrowed(_) | :vanished {
    every token in 0..@target_size() {
      not is_reached(links, from, token)
        or is_cut(links, from, token)
        or (result is :narrowed(to) and to.has(token))
    }
  }

  claim if succeeds and result is :exact(to) | :altered(to) {
    (result is :altered(_))
      == (has_altered_source(@pairing, from) or has_altered_target(@pairing, to))
  }

  claim if succeeds and result is :exact(to) {
    text_of(@pairing.source, from) == text_of(@pairing.target, to)
  }

  if not 0 <= from.start <= from.end <= @source_size() {
    fail BadSpan { span: from, size: @source_size() }
  }

  to = @pairing.links.targets_of(from) else return :unmatched
  room = @pairing.links.room_for(from)

  // A token is cut just when `to` reaches outside its room, and then one at its edge is.
  prove if is_within(to, room) { not cuts_a_token(links, from) }
  prove if to.start < room.start { is_cut(links, from, to.start) }
  prove if to.end > room.end { is_cut(links, from, to.end - 1) }
  prove every token in 0..@target_size() {
    not is_reached(links, from, token) or is_cut(links, from, token) or room.has(token)
  }

  if is_within(to, room) {
    if @is_altered(from, to) { return :altered(to) }
    proof have_same_text(@pairing, from, to)
    return :exact(to)
  }

  match on_cut {
    :widen => :widened(to)
    :narrow => if @pairing.links.trimmed(room) is some(kept) { :narrowed(kept) } else { :vanished }
    :refuse => :refused
  }
}

fn Alignment.is_altered(self, from: Span, to: Span) -> Bool {
  claim result == (has_altered_source(@pairing, from) or has_altered_target(@pairing, to))

  @pairing.is_source_altered[from.start..from.end].has(true)
    or @pairing.is_target_altered[to.start..to.end].has(true)
}

spec fn has_altered_source(paired: Pairing, tokens: Span) -> Bool {
  any token in tokens.start..tokens.end { is_altered(token, paired.source, paired.runs, :source) }
}

spec fn has_altered_target(paired: Pairing, tokens: Span) -> Bool {
  any token in tokens.start..tokens.end { is_altered(token, paired.target, paired.runs, :target) }
}

// The target token has text from the span.
spec fn is_reached(links: [Link], from: Span, target: Int) -> Bool {
  any link in links { link.target.has(target) and overlaps(link.source, from) }
}

// The target token has text from both inside and outside the span.
spec fn is_cut(links: [Link], from: Span, target: Int) -> Bool {
  is_reached(links, from, target)
    and any link in links { link.target.has(target) and not is_within(link.source, from) }
}

spec fn cuts_a_token(links: [Link], from: Span) -> Bool {
  any target: Int { is_cut(links, from, target) }
}

spec fn loses_nothing(links: [Link], from: Span, to: Span) -> Bool {
  every link in links {
    not overlaps(link.source, from) or is_within(link.target, to)
  }
}

spec fn adds_nothing(links: [Link], from: Span, to: Span) -> Bool {
  every link in links {
    not overlaps(link.target, to) or is_within(link.source, from)
  }
}

// The first and last tokens of `to` both have text from the span.
spec fn has_tight_edges(links: [Link], from: Span, to: Span) -> Bool {
  to.start < to.end and is_reached(links, from, to.start) and is_reached(links, from, to.end - 1)
}
