// Lists that are cut short near an unknown token.

import random { Rng }
import tokalign { Span }
import ./helpers { either_way, moved_positions, outcome, span, tokens }
import ./lists { positions }

fn labelled(source: Str, target: Str) -> Text {
  outcome(either_way(tokens(source), tokens(target)))
}

test "a list that ends soon after an unknown token ends right there" {
  alignment =
    either_way(tokens("I ♥ Washington but need to wash my car"), tokens("[CLS] i [UNK] wash [SEP]"))
  expect outcome(alignment) == "- 0 ~1 ~2 - / 3 4 5 6 7 8"
  expect alignment.move_tags(tokens("O O B-LOC O O O O O O"), :widen).tags
    == tokens("O O O B-LOC O")
}

test "a list that starts soon before an unknown token starts right there" {
  expect labelled("a ton of rain fell on Washington ♥ today", "##ton [UNK] today")
    == "~6 ~7 8 / 0 1 2 3 4 5"
}

test "unknown tokens near an end may stand for fewer tokens than there are of them" {
  expect labelled("我 喜欢 北京 大学 因为 它 很 大", "我 [UNK] [UNK] [UNK] [UNK] 大")
    == "0 1+2 1+2 1+2 1+2 ~3 / 4 5 6 7"
}

test "a whole token is still preferred, and an unknown token can still stand for several" {
  expect labelled("I have a cat", "i [MASK] a") == "0 ~1 2 / 3"
  expect labelled("I love New York City very much", "i love [MASK] very") == "0 1 2+3+4 5 / 6"
  expect labelled("I love Washington but need to wash", "i love wash") == "0 1 ~2 / 3 4 5 6"
}

test "both ends of a list can be cut short at once" {
  expect labelled("I think I ♥ Washington but need to wash", "i [UNK] wash")
    == "2 ~3 ~4 / 0 1 5 6 7 8"
  expect labelled("I hate it . I love a cat", "i [MASK] a") == "4 ~5 6 / 0 1 2 3 7"
}

test "the unknown tokens can be the first or the last of a list" {
  expect labelled("♥ Washington but need to wash it", "[UNK] wash") == "~0 ~1 / 2 3 4 5 6"
  expect labelled("a ton fell on Washington ♥", "##ton [UNK]") == "~4 ~5 / 0 1 2 3"
}

test "a list that starts with the text isn't drawn to its end by a last unknown token" {
  expect labelled("the cat sat on the mat", "the [MASK]") == "0 - / 1 2 3 4 5"
  expect labelled("saw a big cat", "[MASK] a [MASK]") == "~0 1 - / 2 3"
}

test "an end is placed even if an unknown token further in stands for several" {
  expect labelled("in New York we ♥ Washington , so wash", "in [MASK] we [UNK] wash")
    == "0 1+2 3 ~4 ~5 / 6 7 8"
  expect labelled("a ton on Washington ♥ but New York too", "##ton [UNK] but [MASK] too")
    == "~3 ~4 5 6+7 8 / 0 1 2"
}

test "a tie that moves neither end still goes to the earlier copy" {
  masked = "make [MASK] [MASK] , [MASK] , offer"
  expect labelled("make , use , sell , offer", masked) == "0 - - 1 2+3+4 5 6"
  expect labelled("make , use , sell , offer it", masked) == "0 - - 1 2+3+4 5 6 / 7"
}

test "a list is read as cut short if that keeps an unknown token to one token" {
  expect labelled("He met J . Smith .", "he met [MASK] .") == "0 1 ~2 3 / 4 5"
}

test "that can move a whole list's first word into what a mask hides" {
  expect labelled("If you specify a name", "if [MASK] a name") == "~2 ~2 3 4 / 0 1"
}

fn word(edit rng: Rng, longest: Size) -> Text {
  List.filled_by(1 + rng.below(longest), _ => "{Char(u8('a') + u8(rng.below(3)))}").join("")
}

// A place where some words have a piece, with how many have text before it and after it.
data Fit { words: Span, cuts: Int, before: Int, after: Int }

fn fits_of(piece: Str, words: [Text]) -> List<Fit> {
  text = words.join("")
  owners = positions(0, words.size).flat_map(at => List.filled(words[at].size, at))
  positions(0, text.size).filter(start => text[start..].starts_with(piece)).map(start => {
    (first, last) = (owners[start], owners[start + piece.size - 1])
    (head, tail) =
      (Int(owners.get(start - 1) == first), Int(owners.get(start + piece.size) == last))
    Fit {
      words: span(first, last + 1),
      cuts: head + tail,
      before: first + head,
      after: words.size - 1 - last + tail,
    }
  })
}

test "a piece beyond unknown tokens goes to the best place that keeps them to their number" (
  seed: u64,
) {
  var rng = random.new(seed)
  words = List.filled_by(12, _ => word(edit rng, 4))
  (piece, unknowns) = (word(edit rng, 3), List<Text>.filled(1 + rng.below(4), "[UNK]"))
  is_at_end = each(true, false)
  fits = fits_of(piece, words)
  near = fits.filter(fit => 1 <= (if is_at_end { fit.before } else { fit.after }) <= unknowns.size)
  best = (near.min_by(fit => fit.cuts) else fits.first_where(fit => fit.cuts == 0)) else return
  if is_at_end {
    back = either_way(["7"] + words, ["7"] + unknowns + [piece]).flipped()
    expect back.move_span(span(unknowns.size + 1, unknowns.size + 2), :widen).span()
      == span(best.words.start + 1, best.words.end + 1)
  } else {
    back = either_way(words + ["7"], [piece] + unknowns + ["7"]).flipped()
    expect back.move_span(span(0, 1), :widen).span() == best.words
  }
}

// A character comes up again and again, but only at multiples of 100 from where it was.
test "each known character of a list that's cut short gets its own word's label" (seed: u64) {
  set_time_limit(120s)
  var rng = random.new(seed), words = List<Text>(), chars = List<Text>(), owners = List<Int>()
  (percent_unknown, size) = (rng.below(76), 2 + rng.below(127))
  for at in 0..1000 {
    is_outermost = at == 0 or at == 999
    code = if is_outermost { 1000 + at } else { at % 100 + 100 * rng.below(3) }
    char = "{Char.of(u32(0x4e00 + code)) else panic("these are all Chinese characters")}"
    if at == 0 or rng.below(2) == 0 { words.push("") }
    words[words.size - 1].add(char)
    owners.push(words.size - 1)
    chars.push(if is_outermost or rng.below(100) >= percent_unknown { char } else { "[UNK]" })
  }

  start = each(0, chars.size - size)
  moved = moved_positions(either_way(words, chars[start..][..size]))
  for at, got in moved.labels {
    expect chars[start + at] == "[UNK]" or got.label() == owners[start + at]
  }
}
