// Lists that are cut short near an unknown token.

import ./helpers { either_way, outcome, tokens }

fn labelled(source: Str, target: Str) -> Text {
  outcome(either_way(tokens(source), tokens(target)))
}

test "a list that ends soon after an unknown token ends right there" {
  alignment =
    either_way(tokens("I ♥ Washington but need to wash my car"), tokens("[CLS] i [UNK] wash [SEP]"))
  expect outcome(alignment) == "- 0 ~1 ~2 - / 3 4 5 6 7 8"
  expect alignment.move_tags(tokens("O O B-LOC O O O O O O"), :widen).tags
    == tokens("O O O B-LOC O")
}

test "a list that starts soon before an unknown token starts right there" {
  expect labelled("a ton of rain fell on Washington ♥ today", "##ton [UNK] today")
    == "~6 ~7 8 / 0 1 2 3 4 5"
}

test "unknown tokens near an end may stand for fewer tokens than there are of them" {
  expect labelled("我 喜欢 北京 大学 因为 它 很 大", "我 [UNK] [UNK] [UNK] [UNK] 大")
    == "0 1+2 1+2 1+2 1+2 ~3 / 4 5 6 7"
}

test "a whole token is still preferred, and an unknown token can still stand for several" {
  expect labelled("I have a cat", "i [MASK] a") == "0 ~1 2 / 3"
  expect labelled("I love New York City very much", "i love [MASK] very") == "0 1 2+3+4 5 / 6"
  expect labelled("I love Washington but need to wash", "i love wash") == "0 1 ~2 / 3 4 5 6"
}
