import tokalign { BadSpan, MovedSpan, OnCut, Rules, Span, align }
import ./helpers { Piece, Shared, aligned, bert, cut_up, joined, span, two_cuts }
import ./lists { positions }

test "a span that ends at edges of both lists is exact, whatever was chosen" {
  alignment = aligned("See New York's", "[CLS] see new york ##' ##s [SEP]", bert())
  expect alignment.move_span(span(1, 3), each(OnCut.all)) == :exact(span(2, 6))
}

test "a span that ends inside a token is widened, narrowed or refused" {
  alignment = aligned("in New York 's parks", "in New York's parks")
  expect alignment.move_span(span(1, 3), :widen) == :widened(span(1, 3))
  expect alignment.move_span(span(1, 3), :narrow) == :narrowed(span(1, 2))
  expect alignment.move_span(span(1, 3), :refuse) == :refused
  expect alignment.move_span(span(3, 5), :narrow) == :narrowed(span(3, 4))
}

test "narrowing a span that's all inside one token leaves nothing" {
  alignment = aligned("un believ able", "unbelievable")
  expect alignment.move_span(span(1, 2), :narrow) == :vanished
  expect alignment.move_span(span(1, 2), :widen) == :widened(span(0, 1))
}

test "a span is widened to the nearest tokens, and not to its whole group" {
  alignment = aligned("ab cd ef", "a bc de f")
  expect alignment.move_span(span(0, 1), :widen) == :widened(span(0, 2))
  expect alignment.move_span(span(0, 1), :narrow) == :narrowed(span(0, 1))
}

test "a span whose text differs is moved, but isn't exact" {
  on_cut = each(OnCut.all)
  expect aligned("a colour", "a color").move_span(span(1, 2), on_cut) == :altered(span(1, 2))
  expect aligned("a cat", "a cats").move_span(span(1, 2), on_cut) == :altered(span(1, 2))
  expect aligned("New York", "New").move_span(span(0, 2), on_cut) == :altered(span(0, 1))
  expect aligned("up on", "up 7 on").move_span(span(0, 2), on_cut) == :altered(span(0, 3))
  expect aligned("a colour", "a color").move_span(span(0, 1), on_cut) == :exact(span(0, 1))
}

test "ignored tokens at a span's edges are left out, and don't make it inexact" {
  alignment = aligned("( New York )", "( new york )", Rules { ignore_punctuation: true })
  expect alignment.move_span(span(0, 4), :refuse) == :exact(span(1, 3))
}

test "a span with nothing in the target is unmatched" {
  alignment = aligned("do n't 7", "don't")
  expect alignment.move_span(each(span(2, 3), span(1, 1), span(3, 3)), :widen) == :unmatched
}

test "a span that isn't in the source is an error" {
  bad = each(span(-1, 1), span(2, 1), span(0, 3), span(Int.min_value(), Int.max_value()))
  expect aligned("a b", "a b c").move_span(bad, :widen) fails BadSpan { size: 2, .. }
  expect "{BadSpan { span: span(2, 1), size: 2 }}" == "2..1 isn't a span of 2 tokens"
}

fn offset(list: [Text], token: Int) -> Int { list[..token].sum(text => text.size) }

// Moves a span between two cuts of the same text, by counting characters.
fn by_offsets(source: [Text], target: [Text], from: Span, on_cut: OnCut) -> MovedSpan {
  (low, high) = (offset(source, from.start), offset(source, from.end))
  indexes = positions(0, target.size)
  touched =
    indexes.filter(token => offset(target, token) < high and offset(target, token + 1) > low)
  within =
    indexes.filter(token => offset(target, token) >= low and offset(target, token + 1) <= high)
  if touched == within { return :exact(span(within[0], within[0] + within.size)) }
  match on_cut {
    :widen => :widened(span(touched[0], touched[0] + touched.size))
    :narrow if within.is_empty() => :vanished
    :narrow => :narrowed(span(within[0], within[0] + within.size))
    :refuse => :refused
  }
}

// Every span is tried, so the text is kept short.
type ShortText = List<Shared> where it.size <= 20

test "spans of one text move as their character offsets say" (text: ShortText, on_cut: OnCut) {
  (source, target) = two_cuts(text)
  alignment = align(source, target)
  for end in 1..=source.size {
    for start in 0..end {
      from = span(start, end)
      expect alignment.move_span(from, on_cut) == by_offsets(source, target, from, on_cut)
    }
  }
}

test "between any two lists, an exact span has the same text" (
  first: List<Piece>,
  second: List<Piece>,
) {
  (source, target) = (cut_up(first), cut_up(second))
  alignment = align(source, target)
  for end in 0..=source.size {
    for start in 0..=end {
      if alignment.move_span(span(start, end), :widen) is :exact(to) {
        expect joined(source, span(start, end)) == joined(target, to)
      }
    }
  }
}
