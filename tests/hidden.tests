// Cuts a text with tokenizers that don't know all of its characters, and checks the answers against
// the word that each token really came from.

import random { Rng }
import tokalign { Alignment, align }
import ./helpers { bert_to_bert, span }

const strange = '東'

// No known letter is used twice, so there's just one right way to match them. The first and last
// words are known, since an unknown token at an end may be where a list was cut short.
fn words_with_strangers(edit rng: Rng, size: Size) -> List<Text> {
  var words: List<Text> = ["1"], next = u8('a')
  for _ in 0..size {
    var word = ""
    is_all_strange = rng.below(3) == 0
    for _ in 0..=rng.below(5) {
      word.push_char(if is_all_strange or rng.below(2) == 0 { strange } else { Char(next) })
      next += 1
    }

    words.push(word)
  }

  words + ["2"]
}

// What a tokenizer writes one unknown token for.
type Hides = nothing | word | char | run_of_chars

data Cut { tokens: List<Text> = [], words: List<Int> = [] }

fn Hides.cut(self, words: [Text]) -> Cut {
  var cut = Cut {}
  for at, word in words {
    for piece in @pieces(word) {
      cut.tokens.push(piece)
      cut.words.push(at)
    }
  }

  cut
}

fn Hides.pieces(self, word: Str) -> List<Text> {
  if self == :nothing or not word.contains("{strange}") { return [word] }
  if self == :word { return ["[UNK]"] }
  var pieces = word.replace("{strange}", " [UNK] ").words().map(piece => copy piece)
  if self == :run_of_chars { pieces.dedup() }
  pieces
}

fn aligned_hiding(seed: u64, first: Hides, second: Hides) -> (Cut, Cut, Alignment) {
  var rng = random.new(seed)
  words = words_with_strangers(edit rng, rng.below(6))
  (source, target) = (first.cut(words), second.cut(words))
  (source, target, align(source.tokens, target.tokens, bert_to_bert()))
}

test "a word's label and span go to its own tokens, and to no other word's unannounced" (
  seed: u64,
) {
  (source, target, alignment) = aligned_hiding(seed, each(Hides.all), each(Hides.all))
  for token, moved in alignment.move_labels(source.words).labels {
    if moved.label() is some(label) { expect label == target.words[token] }
    if moved is :conflict(labels) { expect labels.has(target.words[token]) }
  }

  for token, word in source.words {
    if alignment.move_span(span(token, token + 1), :narrow).span() is some(to) {
      expect target.words[to.start..to.end].all(other => other == word)
    }
  }
}

test "no token is left unmatched, whatever a tokenizer hides" (seed: u64) {
  (_, _, alignment) = aligned_hiding(seed, each(Hides.all), each(Hides.all))
  expect alignment.unmatched_source == [] and alignment.unmatched_target == []
}
