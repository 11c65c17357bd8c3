// The items of a list from `start` up to but not including `end`.
pub data Span { start: Int, end: Int }

pub fn Span.has(self, index: Int) -> Bool {
  claim result == (@start <= index and index < @end)

  @start <= index < @end
}

pub fn Span.size(self) -> Int { @end - @start }

pub fn single(index: Size) -> Span { Span { start: index, end: index + 1 } }

pub fn from_first_to_last(indexes: [Size]) -> Span {
  require indexes.size > 0

  Span { start: indexes[0], end: indexes[indexes.size - 1] + 1 }
}

pub fn shifted(span: Span, offset: Int) -> Span {
  claim result.start == span.start + offset and result.end == span.end + offset

  Span { start: span.start + offset, end: span.end + offset }
}

// Whether some item is in both.
pub fn overlaps(a: Span, b: Span) -> Bool {
  claim result == (max(a.start, b.start) < min(a.end, b.end))

  a.start < a.end and b.start < b.end and a.start < b.end and b.start < a.end
}

pub fn is_within(inner: Span, outer: Span) -> Bool {
  claim result == (inner.start >= outer.start and inner.end <= outer.end)

  outer.start <= inner.start and inner.end <= outer.end
}

// One of the two lists.
pub type Side = source | target

pub fn Side.other(self) -> Side {
  if self == :source { :target } else { :source }
}
