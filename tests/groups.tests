import random
import tokalign { Markup, Rules, align }
import ./helpers { Piece, Shared, aligned, bert, cut_up, described, joined, outcome, two_cuts }
import ./tokenizers { Tokenizer }

test "a contraction lines up with its three lowercase pieces" {
  expect described("I Don't know", "[CLS] i don ##' ##t know [SEP]", bert())
    == "I=i Don't=don+##'+##t know=know >[CLS] >[SEP]"
}

test "a group grows only until both lists have an edge" {
  expect described("I do n't", "I don ' t") == "I=I do+n't=don+'+t"
  expect described("北京 大学 生", "北京 大 学生") == "北京=北京 大学+生=大+学生"
}

test "respelled words still find each other" {
  expect described("the colour grey", "the color gray") == "the=the colour=color grey=gray"
  expect described("I won't go", "I will not go") == "I=I won't=will+not go=go"
  expect described("( a )", "-LRB- a -RRB-", Rules { target: Markup.treebank() })
    == "(=-LRB- a=a )=-RRB-"
}

test "a word that one list lacks is unmatched, and spoils no other group" {
  expect described("the then end", "then end") == "then=then end=end <the"
  expect described("my dog ran", "my cat ran") == "my=my ran=ran <dog >cat"
  expect described("one two three", "three one two") == "one=one two=two <three >three"
}

test "Korean words are grouped for the letters that their syllables share" {
  expect outcome(aligned("대학생", "과학자", bert())) == "~0"
  expect outcome(aligned("고양이", "강아지", bert())) == "~0"
  expect outcome(aligned("大学生", "科学家", bert())) == "- / 0"
}

test "a letter right beside matched text joins its token to a word, even across a long passage" {
  source = "I saw a man who was walking very slowly down the long road"
  expect outcome(aligned(source, "I saw abroad")) == "0 1 2+3+4+5+6+7+8+9+10+11+12"
}

test "a list that was cut short doesn't reach for the other's end" {
  expect described("to able people a .", "to a") == "to=to able=a <people <a <."
  expect described("go . stop .", "go .") == "go=go .=. <stop <."
}

test "one list's markup is plain text in the other" {
  expect described("## Title", "# # title", bert()) == "##=#+# Title=title"
}

test "an ignored token is unmatched, unless it's in the middle of a group" {
  expect described("well-known !", "well - known !", Rules { ignore_punctuation: true })
    == "well-known=well+-+known <! >!"
}

test "empty lists and empty tokens" {
  expect described("", "") == "" and described("a", "") == "<a" and described("", "a") == ">a"
  expect align(["", "a"], ["a", " "]).unmatched_source == [0]
  expect align(["", "a"], ["a", " "]).unmatched_target == [1]
}

test "only differences that aren't ignored make the texts differ" {
  expect aligned("Café au", "[CLS] cafe ##au", bert()).is_same_text()
  expect not aligned("Café", "cafe", Rules { ignore_accents: false }).is_same_text()
  expect not aligned("a", "a b").is_same_text() and not aligned("a b", "a").is_same_text()
}

test "a Greek iota subscript is an accent like any other" {
  expect aligned("τῷ λόγῳ", "τω λογω", bert()).is_same_text()
}

test "two cuts of one text have a group for each edge that they share" (text: List<Shared>) {
  (source, target) = two_cuts(text)
  alignment = align(source, target)
  shared_edges =
    text.last_items(max(text.size - 1, 0)).count(at => at.cuts_source and at.cuts_target)
  expect alignment.groups.size == if text.is_empty() { 0 } else { shared_edges + 1 }
  expect alignment.groups.all(group => joined(source, group.source) == joined(target, group.target))
  expect alignment.unmatched_source == [] and alignment.unmatched_target == []
  expect alignment.is_same_text()
}

test "a text lines up with itself even if its marks aren't in the standard order" {
  rules = Rules { ignore_accents: false }
  (beh, shadda, fatha) = ("\u{628}", "\u{651}", "\u{64e}")
  expect aligned("{beh}{shadda}{fatha}", "{beh} {shadda} {fatha}", rules).is_same_text()
  expect aligned("{beh}{shadda}{fatha}", "{beh}{fatha}{shadda}", rules).is_same_text()
}

test "letters in another order leave the marks in the standard one" {
  alignment = aligned("a\u{301}\u{323} on", "a\u{323}\u{301} no", Rules { ignore_accents: false })
  expect alignment.move_labels([1, 2]).labels[0] == :exact(1) and not alignment.is_same_text()
}

// These change under some rule, or when they're next to each other.
const tricky_chars = "aΣßİé™ﬁ ’-한😀\u{301}\u{323}\u{345}\u{64e}\u{651}\u{302e}\u{ad}".char_list()

test "any two cuts of any text line up completely, by any rules" (
  seed: u64,
  others: List<Char>,
  drawn: Rules,
) {
  var rng = random.new(seed), text = ""
  for _ in 0..rng.below(12) {
    stock = if others.is_empty() or rng.below(4) > 0 { tricky_chars[..] } else { others[..] }
    text.push_char(stock[rng.below(stock.size)])
  }

  (first, second) = (each(Tokenizer.plain, :byte_level), each(Tokenizer.plain, :byte_level))
  (source, target) = (first.cut(edit rng, text), second.cut(edit rng, text))
  rules = Rules { ..drawn, source: first.markup(), target: second.markup() }
  alignment = align(source.tokens, target.tokens, rules)
  expect alignment.is_same_text()
  for group in alignment.groups {
    expect alignment.move_span(group.source, :refuse) == :exact(group.target)
  }
}

test "each token of any two lists is accounted for once" (first: List<Piece>, second: List<Piece>) {
  (source, target) = (cut_up(first), cut_up(second))
  alignment = align(source, target)
  for token in 0..source.size {
    expect alignment.groups.count(group => group.source.has(token))
        + alignment.unmatched_source.count(other => other == token)
      == 1
  }

  for token in 0..target.size {
    expect alignment.groups.count(group => group.target.has(token))
        + alignment.unmatched_target.count(other => other == token)
      == 1
  }

  expect alignment.is_same_text() == (source.join("") == target.join(""))
}

test "any list is the same text as itself, by any rules" (list: List<Text>, rules: Rules) {
  alignment = align(list, list, Rules { ..rules, target: rules.source })
  if not list.any(token => rules.source.unknown_tokens.has(token)) {
    expect alignment.is_same_text()
  }

  expect alignment.groups.all(group => group.source == group.target)

  // Only tokens that are bytes can share a character.
  if rules.source.encoding == :plain {
    expect alignment.groups.all(group => group.source.size() == 1)
  }
}
