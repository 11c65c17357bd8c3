import tokalign { Group, Markup, Rules, align }
import ./helpers { aligned, bert, bert_to_bert, both_sides, described, outcome, span, tokens }

test "an unknown token stands for what the other list has in its place" {
  expect described("I ♥ junk", "i [UNK] junk", bert()) == "I=i ♥=[UNK] junk=junk"
  expect described("i [UNK] junk", "I ♥ junk", Rules { source: Markup.word_piece() })
    == "i=I [UNK]=♥ junk=junk"
  expect described("a♥b c", "▁a <unk> b ▁c", Rules { target: Markup.sentence_piece() })
    == "a♥b=▁a+<unk>+b c=▁c"
}

test "a lone letter between two of them is matched, and so is the rest of its word" {
  expect described("a b♥c♥ d", "▁a ▁b <unk> c <unk> ▁d", Rules { target: Markup.sentence_piece() })
    == "a=▁a b♥c♥=▁b+<unk>+c+<unk> d=▁d"
}

test "several are paired one for one if the counts agree, and are otherwise one group" {
  expect described("東 京 to", "[UNK] [UNK] to", bert()) == "東=[UNK] 京=[UNK] to=to"
  expect described("to 東京", "to [UNK] [UNK]", bert()) == "to=to 東京=[UNK]+[UNK]"
  expect described("to 東京 都 in", "to [UNK] [UNK] [UNK] in", bert())
    == "to=to 東京+都=[UNK]+[UNK]+[UNK] in=in"
}

test "one at the end of an excerpt doesn't swallow the rest of the text" {
  expect described("I ♥ my dog", "i [UNK]", bert()) == "I=i <♥ <my <dog >[UNK]"
  expect described("we all ♥ dogs", "[UNK] dogs", bert()) == "dogs=dogs <we <all <♥ >[UNK]"
}

test "the rule for the ends of the text is the same in either list" {
  rules = Rules { source: Markup.word_piece() }
  expect described("i [UNK]", "I ♥ my dog", rules) == "i=I <[UNK] >♥ >my >dog"
  expect described("to [UNK] [UNK]", "to 東京", rules) == "to=to [UNK]+[UNK]=東京"
}

test "in a group of several, any unknown token may be any of the words" {
  alignment = aligned("to 東京 都 in", "to [UNK] [UNK] [UNK] in", bert())
  expect alignment.move_labels([1, 2, 3, 4]).labels
    == [:exact(1), :conflict([2, 3]), :conflict([2, 3]), :conflict([2, 3]), :exact(4)]
  expect alignment.move_span(each(span(1, 2), span(2, 3)), :widen) == :widened(span(1, 4))
  expect alignment.move_span(span(2, 3), :narrow) == :vanished
  expect alignment.move_span(span(1, 3), :refuse) == :altered(span(1, 4))
}

test "more than 64 in both lists aren't grouped, unless the counts agree" {
  (words, unknowns) = (each(64, 65, 200), each(64, 65, 200))
  alignment = aligned("a {"東京 ".repeat(words)}b", "a {"[UNK] ".repeat(unknowns)}b", bert())
  expect alignment.unmatched_source.size
    == if words == unknowns or min(words, unknowns) == 64 { 0 } else { words }
}

test "one stands for all the tokens that share the characters in its place" {
  rules = Rules { source: Markup.byte_level(), target: Markup.word_piece() }
  expect described("a ðŁĺ ĢðŁĺ ģ", "a [UNK]", rules) == "a=a ðŁĺ+ĢðŁĺ+ģ=[UNK]"
}

test "one with nothing in its place is unmatched" {
  expect described("a b", "a [UNK] b", bert()) == "a=a b=b >[UNK]"
}

test "one beside a token that matches nothing stands for nothing" {
  expect described("a ♥ b", "a [UNK] 7 b", bert()) == "a=a b=b <♥ >[UNK] >7"
  expect described("a 7 [UNK] b", "a ♥ b", Rules { source: Markup.word_piece() })
    == "a=a b=b <7 <[UNK] >♥"
}

test "one beside a respelled end of a word stands for nothing" {
  expect outcome(aligned("the centre ♥ now", "the center [UNK] now", bert())) == "0 ~1 - 3 / 2"
}

test "one that hides ignored punctuation takes its neighbor's text" {
  rules = Rules { target: Markup.sentence_piece(), ignore_punctuation: true }
  expect outcome(aligned("Hi \{ 東京 } ok", "▁Hi ▁ <unk> ▁ <unk> ▁ <unk> ▁ok", rules))
    == "0 - ~2 ~2 ~2 ~2 ~2 4 / 1 3"
}

test "if each character is a token, a word between masks can be matched inside another" {
  chars = "Then he left".char_list().map(char => "{char}")
  expect outcome(align(chars, tokens("[MASK] he [MASK]"), bert()))
    == "~0 1+2 - / 3 4 5 6 7 8 9 10 11"
}

test "one also stands for the other list's unknown tokens, and whatever is around them" {
  rules = Rules { source: Markup.word_piece(), target: Markup.sentence_piece() }
  expect described("a [UNK] b", "▁a ▁x <unk> y ▁b", rules) == "a=▁a [UNK]=▁x+<unk>+y b=▁b"
  expect described("a [UNK] [UNK] b", "▁a <unk> ▁b", rules) == "a=▁a [UNK]+[UNK]=<unk> b=▁b"
}

test "those that both lists have beside matched text are paired as far as they go" {
  expect described("a [UNK] b [UNK] c", "[UNK] b [UNK]", bert_to_bert())
    == "[UNK]=[UNK] b=b [UNK]=[UNK] <a <c"
  expect described("a [UNK] 7 [UNK] [UNK] b", "a [UNK] 8 [UNK] b", bert_to_bert())
    == "a=a [UNK]=[UNK] [UNK]=[UNK] b=b <7 <[UNK] >8"
  expect described("[UNK]", "[UNK] [UNK]", bert_to_bert()) == "[UNK]=[UNK]+[UNK]"
  expect described("[UNK] [UNK]", "[UNK]", bert_to_bert()) == "[UNK]+[UNK]=[UNK]"
}

test "those at the very start of both lists aren't paired across other tokens" {
  alignment = aligned("[UNK] 7 8 b", "[UNK] [UNK] b", bert_to_bert())
  expect alignment.groups == [Group { source: span(3, 4), target: span(2, 3) }]
  expect alignment.move_labels([1, 2, 3, 4]).labels == [:unmatched, :unmatched, :exact(4)]
}

test "nor are those at the very end" {
  alignment = aligned("a 7 8 [UNK]", "a [UNK] [UNK]", bert_to_bert())
  expect alignment.groups == [Group { source: span(0, 1), target: span(0, 1) }]
  expect alignment.move_labels([1, 2, 3, 4]).labels == [:exact(1), :unmatched, :unmatched]
}

// Every list of one to four tokens that are each `known` or unknown.
fn every_mix(known: Text) -> List<List<Text>> {
  var mixes = List<List<Text>>()
  for size in 1..=4 {
    for bits in 0..(1 << size) {
      mixes.push(List.filled_by(size, at => if (bits >> at) % 2 == 0 { known } else { "[UNK]" }))
    }
  }

  mixes
}

fn stands_for(unknowns: [Text], others: [Text]) -> Bool {
  unknowns.all(token => token == "[UNK]") and (others.size == unknowns.size or others.size == 1)
}

test "at an end, those that stand for nothing are paired only right beside matched text" {
  (source, target) = (each(every_mix("7")), each(every_mix("8")))
  if stands_for(source, target) or stands_for(target, source) { return }

  // The word and the unknown tokens beside it in both lists are a group each, and there's no other.
  count = 1 + source.common_prefix(target).size
  expect align(["a"] + source, ["a"] + target, bert_to_bert()).groups
    == List.filled_by(count, at => Group { source: span(at, at + 1), target: span(at, at + 1) })

  (i, j) = (source.size + 1 - count, target.size + 1 - count)
  expect align(source.reversed() + ["a"], target.reversed() + ["a"], bert_to_bert()).groups
    == List.filled_by(count, at => Group {
      source: span(i + at, i + at + 1),
      target: span(j + at, j + at + 1),
    })

  expect align(source, target, bert_to_bert()).groups == []
}

test "what moves through an unknown token is never exact" {
  alignment = aligned(each("I ♥ it", "i [UNK] it"), "i [UNK] it", bert_to_bert())
  expect alignment.move_span(span(1, 2), :refuse) == :altered(span(1, 2))
  expect alignment.move_labels([1, 2, 3]).labels == [:exact(1), :altered(2), :exact(3)]
  expect not alignment.is_same_text()
}

// Halves of characters, unknown tokens and special ones, in any order.
table Odd | token: Str {
  letter  | "a"
  word    | "abÃ"
  lead    | "Ã"
  trail   | "©"
  both    | "©í"
  rest    | "ķľ"
  blank   | "Ġ"
  special | "<s>"
  unknown | "<unk>"
}

test "any jumble of bytes and unknown tokens can be aligned" (first: List<Odd>, second: List<Odd>) {
  (source, target) = (first.map(odd => copy odd.token), second.map(odd => copy odd.token))
  alignment = align(source, target, both_sides(Markup.byte_level()))
  for token, moved in alignment.move_labels(first).labels {
    if moved is :exact(label) { expect label != :unknown and second[token] != :unknown }
  }
}
