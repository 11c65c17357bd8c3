import tokalign { Group, Markup, OnCut, Rules }
import ./helpers { aligned, bert, span, tokens }

test "accents are ignored by either rule" {
  (accented, bare) = ("Café Việt τῷ كَتَبَ が", "cafe viet τω كتب か")
  expect aligned(accented, bare).is_same_text()
  expect aligned(accented, bare, Rules { ignore_accents: false, ignore_marks: true }).is_same_text()
  expect not aligned(accented, bare, Rules { ignore_accents: false }).is_same_text()
}

test "an uncased BERT's pieces are the same text if marks are ignored" {
  rules = Rules {
    target: Markup.word_piece(),
    ignore_marks: true,
    ignore_accents: each(true, false),
  }

  alignment = aligned("नेहरू ने", "नह ##र न", rules)
  expect alignment.move_span(span(0, 1), :refuse) == :exact(span(0, 2))
  expect alignment.is_same_text()
}

test "a piece that's only a vowel sign is a part of its name" {
  alignment =
    aligned("नेहरू ने कहा", "▁नेहर \u{0942} ▁ने ▁कहा", Rules { target: Markup.sentence_piece() })
  moved = alignment.move_tags(tokens("B-PER O O"), each(OnCut.all))
  expect moved.tags == tokens("B-PER I-PER O O") and moved.misfits == []
  expect alignment.unmatched_source == [] and alignment.unmatched_target == []
}

test "a piece that has one word's marks and the next word's letter is cut" {
  alignment = aligned("ที่ นี่", "▁ท \u{0e35}\u{0e48}น \u{0e35}\u{0e48}", Rules {
    target: Markup.sentence_piece(),
  })

  expect alignment.is_same_text()
  expect alignment.groups == [Group { source: span(0, 2), target: span(0, 3) }]
  expect alignment.move_span(span(0, 1), :widen) == :widened(span(0, 2))
  expect alignment.move_span(span(0, 1), :narrow) == :narrowed(span(0, 1))
  expect alignment.move_span(span(0, 1), :refuse) == :refused
  expect alignment.move_labels([1, 2]).labels == [:exact(1), :conflict([1, 2]), :exact(2)]
}

test "words that differ in a vowel sign are different words" {
  alignment = aligned("कुल", "कल")
  expect alignment.move_span(span(0, 1), :refuse) == :altered(span(0, 1))
  expect not alignment.is_same_text()

  moved = aligned("कुल कल", "कल").move_labels([1, 2])
  expect moved.labels == [:exact(2)] and moved.lost == [0]
}

test "an uncased BERT's pieces are altered if marks aren't ignored" {
  expect aligned("नेहरू ने", "नह ##र न", bert()).move_span(span(0, 1), :refuse) == :altered(span(0, 2))
}
