// Texts that are too long for the table, and so are pinned at anchors first.

import random
import tokalign { Alignment, Group, align }
import ./helpers { bert, bert_to_bert, joined, span, tokens }

// Words from a small stock, so that words and short phrases often come up again.
fn prose(seed: u8, size: Size) -> List<Text> {
  stock =
    tokens("the then a an of to in is it colour grey river stone under over walks . , and not")
  var rng = random.new(seed)
  List.filled_by(size, _ => stock[rng.below(stock.size)])
}

fn pair(source: Int, target: Int) -> Group {
  Group { source: span(source, source + 1), target: span(target, target + 1) }
}

fn is_word_for_word(alignment: Alignment, first_source: Int, size: Size) -> Bool {
  alignment.groups == List.filled_by(size, at => pair(first_source + at, at))
}

fn respelled(words: [Text]) -> List<Text> {
  words.map(word => word.replace("colour", "color").replace("grey", "gray"))
}

test "a long text with scattered respellings lines up word for word" (seed: u8) {
  source = prose(seed, 600)
  expect is_word_for_word(align(source, respelled(source)), 0, 600)
}

test "an excerpt is found wherever it is, in either list" (seed: u8) {
  (text, start, size) = (prose(seed, 500), each(0, 170, 380), each(20, 120))
  excerpt = respelled(text[start..start + size])
  expect is_word_for_word(align(text, excerpt), start, size)
  expect align(excerpt, text).groups == List.filled_by(size, at => pair(at, start + at))
}

test "a long passage that one list lacks is unmatched" (seed: u8) {
  (before, after) = (prose(seed, 150), prose(seed +% 1, 150))
  passage = ["7"] + prose(seed +% 2, 398) + ["7"]
  alignment = align(before + passage + after, respelled(before + after))
  expect alignment.groups
    == List.filled_by(300, at => pair(if at < 150 { at } else { at + 400 }, at))
}

test "a sentence that's repeated many times doesn't slip" {
  source =
    tokens(each("the colour of the river stone is grey under it . ", "colour grey ").repeat(150))
  expect is_word_for_word(align(source, respelled(source)), 0, source.size)
  expect is_word_for_word(align(source, source[..200]), 0, 200)
}

test "an excerpt that's in the text twice is matched with the first" {
  passage = prose(1, 100)
  source = tokens("12345 ".repeat(300)) + passage + passage
  expect is_word_for_word(align(source, respelled(passage)), 300, 100)
}

// Losing its 7 makes the first copy look like the last.
test "a slip in one of several near copies doesn't drag the match to another" {
  (opening, closing) = (prose(1, 150), prose(2, 150))
  draft = opening + ["7"] + closing
  source = draft + draft + opening + closing
  alignment = align(source, opening + closing + draft)
  expect alignment.unmatched_target == [] and alignment.groups.size == 601
}

test "a text with an undeclared mark on every letter still lines up" {
  source = prose(1, 200).flat_map(word => word.char_list().map(char => "{char}"))
  expect is_word_for_word(align(source, source.map(letter => "##{letter}")), 0, source.size)
}

test "a long passage that's one unknown token doesn't shift what comes after it" {
  source = tokens("{"東".repeat(300)} , {"京都 , ".repeat(200)}")
  target = tokens("[UNK] , ".repeat(201))
  expect is_word_for_word(align(source, target, bert()), 0, source.size)
}

// How a list writes a passage that shares no letter with the other's.
type Passage = word | one_unknown | unknowns

fn Passage.written(self, letter: Str, size: Size) -> List<Text> {
  match self {
    :word => [letter.repeat(size)]
    :one_unknown => ["[UNK]"]
    :unknowns => List.filled(size, "[UNK]")
  }
}

// Most passages are short, but a few are longer than the frame that slides along the texts.
fn marks_apart(edit rng: random.Rng, marks: [Text], kind: Passage, letter: Str) -> List<Text> {
  marks.flat_map(mark => {
    size = 2 + rng.below(if rng.below(50) == 0 { 600 } else { 4 })
    kind.written(letter, size) + [mark]
  })
}

test "the few letters that two texts share are matched, however far apart they are" (seed: u64) {
  set_time_limit(120s)
  var rng = random.new(seed)
  stock = tokens(", . ?")
  marks = List.filled_by(150, _ => stock[rng.below(stock.size)])
  kinds = List.filled_by(2, _ => Passage.all[rng.below(Passage.all.size)])

  // These two would share phrases by chance, and then which copy of a mark is meant is a guess.
  if kinds.all(kind => kind == :unknowns) { return }
  source = marks_apart(edit rng, marks, kinds[0], "東")
  target = marks_apart(edit rng, marks, kinds[1], "ж")
  expect align(source, target, bert_to_bert()).groups
      .count(group => stock.has(source[group.source.start]))
    == marks.size
}

test "texts with no letter in common have no groups" {
  expect align(prose(1, 300), tokens("12 345 ".repeat(200))).groups == []
}

test "between unrelated texts, an exact group has the same text" (seed: u8) {
  (source, target) = (prose(seed, 300), prose(seed +% 1, 200))
  alignment = align(source, target)
  for group in alignment.groups {
    if alignment.move_span(group.source, :refuse) is :exact(to) {
      expect to == group.target and joined(source, group.source) == joined(target, to)
    }
  }
}
