// Finds where a text has a phrase, in time that's in proportion to their sizes.

import ./span { Span }

// Returns every copy, in order, even if they overlap, or just the first `limit` of them. This is
// Knuth, Morris and Pratt's search, which never goes back in the text, however much it repeats
// itself.
pub fn places_of(phrase: [u32], text: [u32], limit: Size? = none) -> List<Span> {
  require not phrase.is_empty(), limit != 0

  if phrase.size > text.size { return [] }

  // borders[n] is the size of the longest shorter start of the phrase that phrase[..=n] ends with.
  // It's only worked out for as much of the phrase as has been found.
  var borders: List<Size> = [0]
  var places = List<Span>(), size: Size = 0
  for at, code in text {
    if size == 0 and code != phrase[0] { continue }
    size = extended(size, code, phrase, borders)
    if size > borders.size {
      borders.push(extended(borders[size - 2], code, phrase, borders))
    }

    if size < phrase.size { continue }
    places.push(Span { start: at + 1 - size, end: at + 1 })
    if places.size == limit { break }
  }

  places
}

// How much of the phrase has been found after `code`, given how much had been before it.
fn extended(found: Size, code: u32, phrase: [u32], borders: [Size]) -> Size {
  var size = found
  while phrase.get(size) != code {
    if size == 0 { return 0 }
    size = borders[size - 1]
  }

  size + 1
}
