import tokalign { Markup, Rules, align }
import ./helpers { aligned, bert, described, span }

test "an unknown token stands for what the other list has in its place" {
  expect described("I ♥ junk", "i [UNK] junk", bert()) == "I=i ♥=[UNK] junk=junk"
  expect described("i [UNK] junk", "I ♥ junk", Rules { source: Markup.word_piece() })
    == "i=I [UNK]=♥ junk=junk"
  expect described("a♥b c", "▁a <unk> b ▁c", Rules { target: Markup.sentence_piece() })
    == "a♥b=▁a+<unk>+b c=▁c"
}

test "a lone letter between two of them is matched, and so is the rest of its word" {
  expect described("a b♥c♥ d", "▁a ▁b <unk> c <unk> ▁d", Rules { target: Markup.sentence_piece() })
    == "a=▁a b♥c♥=▁b+<unk>+c+<unk> d=▁d"
}

test "several are paired one for one if the counts agree, and are otherwise one group" {
  expect described("東 京 to", "[UNK] [UNK] to", bert()) == "東=[UNK] 京=[UNK] to=to"
  expect described("to 東京", "to [UNK] [UNK]", bert()) == "to=to 東京=[UNK]+[UNK]"
  expect described("to 東京 都 in", "to [UNK] [UNK] [UNK] in", bert())
    == "to=to 東京+都=[UNK]+[UNK]+[UNK] in=in"
}

test "one at the end of an excerpt doesn't swallow the rest of the text" {
  expect described("I ♥ my dog", "i [UNK]", bert()) == "I=i <♥ <my <dog >[UNK]"
  expect described("we all ♥ dogs", "[UNK] dogs", bert()) == "dogs=dogs <we <all <♥ >[UNK]"
}

test "the rule for the ends of the text is the same in either list" {
  rules = Rules { source: Markup.word_piece() }
  expect described("i [UNK]", "I ♥ my dog", rules) == "i=I <[UNK] >♥ >my >dog"
  expect described("to [UNK] [UNK]", "to 東京", rules) == "to=to [UNK]+[UNK]=東京"
}

test "in a group of several, any unknown token may be any of the words" {
  alignment = aligned("to 東京 都 in", "to [UNK] [UNK] [UNK] in", bert())
  expect alignment.move_labels([1, 2, 3, 4]).labels
    == [:exact(1), :conflict([2, 3]), :conflict([2, 3]), :conflict([2, 3]), :exact(4)]
  expect alignment.move_span(each(span(1, 2), span(2, 3)), :widen) == :widened(span(1, 4))
  expect alignment.move_span(span(2, 3), :narrow) == :vanished
  expect alignment.move_span(span(1, 3), :refuse) == :altered(span(1, 4))
}

test "more than 64 in both lists aren't grouped, unless the counts agree" {
  (words, unknowns) = (each(64, 65, 200), each(64, 65, 200))
  alignment = aligned("a {"東京 ".repeat(words)}b", "a {"[UNK] ".repeat(unknowns)}b", bert())
  expect alignment.unmatched_source.size
    == if words == unknowns or min(words, unknowns) == 64 { 0 } else { words }
}

test "one stands for all the tokens that share the characters in its place" {
  rules = Rules { source: Markup.byte_level(), target: Markup.word_piece() }
  expect described("a ðŁĺ ĢðŁĺ ģ", "a [UNK]", rules) == "a=a ðŁĺ+ĢðŁĺ+ģ=[UNK]"
}

test "one with nothing in its place is unmatched" {
  expect described("a b", "a [UNK] b", bert()) == "a=a b=b >[UNK]"
}

test "one beside a token that matches nothing stands for nothing" {
  expect described("a ♥ b", "a [UNK] 7 b", bert()) == "a=a b=b <♥ >[UNK] >7"
  expect described("a 7 [UNK] b", "a ♥ b", Rules { source: Markup.word_piece() })
    == "a=a b=b <7 <[UNK] >♥"
}

test "one also stands for the other list's unknown tokens, and whatever is around them" {
  rules = Rules { source: Markup.word_piece(), target: Markup.sentence_piece() }
  expect described("a [UNK] b", "▁a ▁x <unk> y ▁b", rules) == "a=▁a [UNK]=▁x+<unk>+y b=▁b"
  expect described("a [UNK] [UNK] b", "▁a <unk> ▁b", rules) == "a=▁a [UNK]+[UNK]=<unk> b=▁b"
}

test "those that both lists have beside matched text are paired as far as they go" {
  both = Rules { source: Markup.word_piece(), target: Markup.word_piece() }
  expect described("a [UNK] b [UNK] c", "[UNK] b [UNK]", both)
    == "[UNK]=[UNK] b=b [UNK]=[UNK] <a <c"
  expect described("a [UNK] 7 [UNK] [UNK] b", "a [UNK] 8 [UNK] b", both)
    == "a=a [UNK]=[UNK] [UNK]=[UNK] b=b <7 <[UNK] >8"
  expect described("[UNK]", "[UNK] [UNK]", both) == "[UNK]=[UNK]+[UNK]"
  expect described("[UNK] [UNK]", "[UNK]", both) == "[UNK]+[UNK]=[UNK]"
}

test "what moves through an unknown token is never exact" {
  both = Rules { source: Markup.word_piece(), target: Markup.word_piece() }
  alignment = aligned(each("I ♥ it", "i [UNK] it"), "i [UNK] it", both)
  expect alignment.move_span(span(1, 2), :refuse) == :altered(span(1, 2))
  expect alignment.move_labels([1, 2, 3]).labels == [:exact(1), :altered(2), :exact(3)]
  expect not alignment.is_same_text()
}

// Halves of characters, unknown tokens and special ones, in any order.
table Odd | token: Str {
  letter  | "a"
  word    | "abÃ"
  lead    | "Ã"
  trail   | "©"
  both    | "©í"
  rest    | "ķľ"
  blank   | "Ġ"
  special | "<s>"
  unknown | "<unk>"
}

test "any jumble of bytes and unknown tokens can be aligned" (first: List<Odd>, second: List<Odd>) {
  (source, target) = (first.map(odd => copy odd.token), second.map(odd => copy odd.token))
  alignment =
    align(source, target, Rules { source: Markup.byte_level(), target: Markup.byte_level() })
  for token, moved in alignment.move_labels(first).labels {
    if moved is :exact(label) { expect label != :unknown and second[token] != :unknown }
  }
}
