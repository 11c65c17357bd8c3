type Bits = List<Bool> where 1 <= it.size <= 6

test "every copy is found, even those that overlap" (sought: Bits, others: List<Bool>) {
  phrase = sought.map(bit => u32(Int(bit)))
  text = others.map(bit => u32(Int(bit))) + phrase.repeat(2)
  spans = List.filled_by(text.size, start => Span { start, end: start + phrase.size })
  copies = spans.filter(place => text[place.start..].starts_with(phrase))
  expect places_of(phrase, text) == copies
  expect places_of(phrase, text, limit: 1) == copies[..1]
}
