// The items of a list from `start` up to but not including `end`.
pub data Span { start: Int, end: Int }

pub fn Span.has(self, index: Int) -> Bool {
  claim result == (@start <= index and index < @end)

  @start <= index < @end
}

pub fn Span.size(self) -> Int { @end - @start }
