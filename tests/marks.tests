import random
import tokalign { Group, Markup, OnCut, Rules, align }
import ./helpers { aligned, bert, every_span, outcome, span, tokens }
import ./tokenizers { Tokenizer }

test "accents are ignored by either rule" {
  (accented, bare) = ("Café Việt τῷ كَتَبَ が", "cafe viet τω كتب か")
  expect aligned(accented, bare).is_same_text()
  expect aligned(accented, bare, Rules { ignore_accents: false, ignore_marks: true }).is_same_text()
  expect not aligned(accented, bare, Rules { ignore_accents: false }).is_same_text()
}

test "a mark is an accent even if it changes the meaning" {
  (source, target) = each(("x ≠ y", "x = y"), ("バス", "パス"), ("мой", "мои"))
  expect aligned(source, target, bert()).is_same_text()
  expect not aligned(source, target, Rules { ..bert(), ignore_accents: false }).is_same_text()
}

test "a superscript is only typography" {
  expect aligned("10²", "102", bert()).is_same_text()
  expect not aligned("10²", "102", Rules { ..bert(), ignore_typography: false }).is_same_text()
}

test "an accent that stands alone is lost if both accents and typography are ignored" {
  text = "a \u{b4} b"
  expect outcome(aligned(text, text, bert())) == "0 - 2 / 1"
  expect outcome(aligned(text, text, Rules { ..bert(), ignore_accents: false })) == "0 1 2"
  expect outcome(aligned(text, text, Rules { ..bert(), ignore_typography: false })) == "0 1 2"
}

test "a token that's only an ignored accent is left out of its entity, with no misfit" {
  rules = Rules { target: Markup.sentence_piece() }
  alignment = aligned("caf\u{e9} now", "▁cafe \u{301} ▁now", rules)
  moved = alignment.move_tags(tokens("B-X O"), each(OnCut.all))
  expect moved.tags == tokens("B-X O O") and moved.misfits == []
}

test "an uncased BERT's pieces are the same text if marks are ignored" {
  rules = Rules {
    target: Markup.word_piece(),
    ignore_marks: true,
    ignore_accents: each(true, false),
  }

  alignment = aligned("नेहरू ने", "नह ##र न", rules)
  expect alignment.move_span(span(0, 1), :refuse) == :exact(span(0, 2))
  expect alignment.is_same_text()
}

test "a piece that's only a vowel sign is a part of its name" {
  alignment =
    aligned("नेहरू ने कहा", "▁नेहर \u{0942} ▁ने ▁कहा", Rules { target: Markup.sentence_piece() })
  moved = alignment.move_tags(tokens("B-PER O O"), each(OnCut.all))
  expect moved.tags == tokens("B-PER I-PER O O") and moved.misfits == []
  expect alignment.unmatched_source == [] and alignment.unmatched_target == []
}

test "a piece that has one word's marks and the next word's letter is cut" {
  alignment = aligned("ที่ นี่", "▁ท \u{0e35}\u{0e48}น \u{0e35}\u{0e48}", Rules {
    target: Markup.sentence_piece(),
  })

  expect alignment.is_same_text()
  expect alignment.groups == [Group { source: span(0, 2), target: span(0, 3) }]
  expect alignment.move_span(span(0, 1), :widen) == :widened(span(0, 2))
  expect alignment.move_span(span(0, 1), :narrow) == :narrowed(span(0, 1))
  expect alignment.move_span(span(0, 1), :refuse) == :refused
  expect alignment.move_labels([1, 2]).labels == [:exact(1), :conflict([1, 2]), :exact(2)]
}

test "words that differ in a vowel sign are different words" {
  alignment = aligned("कुल", "कल")
  expect alignment.move_span(span(0, 1), :refuse) == :altered(span(0, 1))
  expect not alignment.is_same_text()

  moved = aligned("कुल कल", "कल").move_labels([1, 2])
  expect moved.labels == [:exact(2)] and moved.lost == [0]
}

test "an uncased BERT's pieces are altered if marks aren't ignored" {
  expect aligned("नेहरू ने", "नह ##र न", bert()).move_span(span(0, 1), :refuse) == :altered(span(0, 2))
}

// Each row has one consonant of Hindi, Tamil, Thai, Tibetan, Myanmar or Khmer, with different
// signs.
const syllables: List<List<Text>> = [
  ["क", "कु", "कू", "के", "का", "क्", "कें"],
  ["க", "கீ", "க்"],
  ["ท", "ที", "ที่", "ท่", "ทุ้"],
  ["ཀ", "ཀི", "ཀུ"],
  ["က", "ကိ", "ကို", "က်"],
  ["ក", "កិ", "កុ"],
]

test "however the lists are cut, an exact span has the same vowel signs" (seed: u64) {
  var rng = random.new(seed), source_text = "", target_text = ""
  for _ in 0..rng.below(5) {
    row = syllables[rng.below(syllables.size)]
    syllable = row[rng.below(row.size)]
    source_text.add(syllable)
    target_text.add(if rng.below(3) > 0 { syllable } else { row[rng.below(row.size)] })
  }

  (first, second) = (each(Tokenizer.all), each(Tokenizer.all))
  (source, target) = (first.cut(edit rng, source_text), second.cut(edit rng, target_text))
  rules = Rules { source: first.markup(), target: second.markup() }
  alignment = align(source.tokens, target.tokens, rules)
  for from in every_span(source.tokens.size) {
    if alignment.move_span(from, :refuse) is :exact(to) {
      expect source.text_of(from, "") == target.text_of(to, "")
    }
  }

  expect alignment.is_same_text() == (source_text == target_text)
}

test "marks aren't put in order across tokens" {
  (word, cut) = ("\u{1004}\u{103a}\u{1037}", "\u{1004}\u{103a} \u{1037}")
  expect aligned(word, cut).move_span(span(0, 1), :refuse) == :exact(span(0, 2))

  // Once the lists differ somewhere else, the marks are no longer left as they're written.
  alignment = aligned("{word} a", "{cut} a 7")
  expect alignment.move_span(span(0, 1), :refuse) == :altered(span(0, 1))
  expect alignment.unmatched_target == [1, 3]
}
