import tokalign { Markup, Rules }
import ./helpers { aligned, span }

test "accents are ignored by either rule" {
  (accented, bare) = ("Café Việt τῷ كَتَبَ が", "cafe viet τω كتب か")
  expect aligned(accented, bare).is_same_text()
  expect aligned(accented, bare, Rules { ignore_accents: false, ignore_marks: true }).is_same_text()
  expect not aligned(accented, bare, Rules { ignore_accents: false }).is_same_text()
}

test "an uncased BERT's pieces are the same text if marks are ignored" {
  rules = Rules {
    target: Markup.word_piece(),
    ignore_marks: true,
    ignore_accents: each(true, false),
  }

  alignment = aligned("नेहरू ने", "नह ##र न", rules)
  expect alignment.move_span(span(0, 1), :refuse) == :exact(span(0, 2))
  expect alignment.is_same_text()
}
