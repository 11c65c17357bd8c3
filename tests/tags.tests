import tokalign { BadTag, Misfit, OnCut, WrongCount, align }
import ./helpers { Shared, aligned, bert, span, tokens, two_cuts }

test "only an entity's first piece begins it" {
  alignment = aligned("Anna Lee visits Oslo", "[CLS] an ##na lee visits os ##lo [SEP]", bert())
  moved = alignment.move_tags(tokens("B-PER I-PER O B-LOC"), :refuse)
  expect moved.tags == tokens("O B-PER I-PER I-PER O B-LOC I-LOC O") and moved.misfits == []
}

test "an entity that cuts a token follows the caller's choice, and is reported" {
  alignment = aligned("New York 's", "New York's")
  tags = tokens("B-LOC I-LOC O")
  expect alignment.move_tags(tags, :widen).tags == tokens("B-LOC I-LOC")
  expect alignment.move_tags(tags, :narrow).tags == tokens("B-LOC O")
  expect alignment.move_tags(tags, :refuse).tags == tokens("O O")
  expect alignment.move_tags(tags, :refuse).misfits
    == [Misfit { kind: "LOC", from: span(0, 2), moved: :refused, is_tagged: false }]
}

test "of two entities that are widened into one token, the first keeps it" {
  moved = aligned("Oslo - New York", "Oslo-New York").move_tags(tokens("B-A O B-B I-B"), :widen)
  expect moved.tags == tokens("B-A O")
  expect moved.misfits == [
    Misfit { kind: "A", from: span(0, 1), moved: :widened(span(0, 1)), is_tagged: true },
    Misfit { kind: "B", from: span(2, 4), moved: :widened(span(0, 2)), is_tagged: false },
  ]
}

test "an entity doesn't overwrite the end of the one before it" {
  moved = aligned("New York - Oslo", "New York-Oslo").move_tags(tokens("B-A I-A O B-B"), :widen)
  expect moved.tags == tokens("B-A I-A")
  expect moved.misfits == [
    Misfit { kind: "A", from: span(0, 2), moved: :widened(span(0, 2)), is_tagged: true },
    Misfit { kind: "B", from: span(3, 4), moved: :widened(span(1, 2)), is_tagged: false },
  ]
}

test "a respelled entity is tagged and reported" {
  moved = aligned("colour", "color").move_tags(["B-X"], each(OnCut.all))
  expect moved.tags == ["B-X"]
  expect moved.misfits
    == [Misfit { kind: "X", from: span(0, 1), moved: :altered(span(0, 1)), is_tagged: true }]
}

test "an entity that the target lacks is reported" {
  moved = aligned("a 7", "a").move_tags(["O", "B-X"], each(OnCut.all))
  expect moved.tags == ["O"]
  expect moved.misfits
    == [Misfit { kind: "X", from: span(1, 2), moved: :unmatched, is_tagged: false }]
}

test "neighboring entities stay apart, and I- may begin one" {
  moved =
    aligned("a b c d e f", "a b c d e f").move_tags(tokens("I-X B-X I-Y-Z I-Y-Z O I-Y-Z"), :widen)
  expect moved.tags == tokens("B-X B-X B-Y-Z I-Y-Z O B-Y-Z")
}

table Tag | text: Str | kind: Str {
  outside | "O"       | ""
  begin_x | "B-X"     | "X"
  in_x    | "I-X"     | "X"
  begin_y | "B-Y"     | "Y"
  in_y    | "I-Y"     | "Y"
}

test "a list's tags move to itself unchanged, but for an I- that continues nothing" (
  drawn: List<Tag>,
) {
  words = List<Text>.filled(drawn.size, "a")
  moved = align(words, words).move_tags(drawn.map(tag => copy tag.text), :refuse)
  for at, tag in drawn {
    is_new_kind = tag != :outside and (at == 0 or drawn[at - 1].kind != tag.kind)
    expect moved.tags[at] == if is_new_kind { "B-{tag.kind}" } else { tag.text }
  }

  expect moved.misfits == []
}

test "tags of another scheme are an error, as are too few" {
  alignment = aligned("a b", "ab")
  expect alignment.move_tags(["O", each("S-PER", "B", "B-", "", "o")], :widen) fails BadTag {
    token: 1,
    ..,
  }

  expect alignment.move_tags(["O"], :widen) fails WrongCount { labels: 1, tokens: 2 }
}

test "the errors say what's wrong" {
  expect "{BadTag { token: 1, tag: "S-PER" }}"
    == `the tag of token 1 is "S-PER", and not O, B-KIND or I-KIND`
  expect "{WrongCount { labels: 1, tokens: 2 }}"
    == "the number of labels is 1, but the number of tokens is 2"
}

test "every entity is in the tags or is reported as left out" (text: List<Shared>, on_cut: OnCut) {
  (source, target) = two_cuts(text)
  kinds = List.filled_by(source.size, token => "{token}")
  moved = align(source, target).move_tags(kinds.map(kind => "B-{kind}"), on_cut)
  for kind in kinds {
    left_out = moved.misfits.count(misfit => misfit.kind == kind and not misfit.is_tagged)
    expect moved.tags.count(tag => tag == "B-{kind}") + left_out == 1
  }
}
