// Aligns what each pair of tokenizers makes of a text, and compares every answer with one that's
// worked out from where the bytes went.

import random
import tokalign { Group, MovedLabel, MovedLabels, MovedSpan, OnCut, Rules, Span, align }
import ./helpers { every_span, span }
import ./lists { positions }
import ./tokenizers { Byte, Tokenized, Tokenizer, draft, plain_form, spelled }

fn share_a_letter(a: Byte, b: Byte) -> Bool {
  a.letters.start < b.letters.end and b.letters.start < a.letters.end
}

fn share_text(a: Byte, b: Byte) -> Bool {
  if a.char == b.char and a.letters == b.letters {
    a.offset == b.offset
  } else {
    share_a_letter(a, b)
  }
}

fn is_ignored(byte: Byte) -> Bool { byte.letters.size() == 0 }

// Pairs each token that's all ignored with those of `other` that have text from both sides of it.
fn ignored_pairs(list: Tokenized, other: Tokenized) -> List<(Int, Int)> {
  var found = List<(Int, Int)>()
  for byte in list.bytes {
    if list.bytes.any(own => own.token == byte.token and not is_ignored(own)) { continue }
    place = byte.letters.start
    for token in 0..other.tokens.size {
      text = other.bytes.filter(own => own.token == token and not is_ignored(own))
      if text.any(own => own.letters.start < place) and text.any(own => own.letters.end > place) {
        found.push((byte.token, token))
      }
    }
  }

  found
}

// The source and target tokens that have such a pair of bytes, or of which one is ignored in the
// middle of the other, in order.
fn pairs(
  source: Tokenized,
  target: Tokenized,
  accepts: fn(Byte, Byte) -> Bool,
) -> List<(Int, Int)> {
  var found = Set<(Int, Int)>()
  for a in source.bytes {
    for b in target.bytes {
      if not is_ignored(a) and not is_ignored(b) and accepts(a, b) { found.add((a.token, b.token)) }
    }
  }

  found.extend(ignored_pairs(source, target))
  found.extend(ignored_pairs(target, source).map(pair => (pair.1, pair.0)))
  found.keys().sorted()
}

fn covering(tokens: [Int]) -> Span? { span(try tokens.min(), (try tokens.max()) + 1) }

fn expected_groups(sharing: [(Int, Int)]) -> List<Group> {
  var groups = List<Group>()
  for (source, target) in sharing {
    if edit groups.last() is some(last) and (last.source.has(source) or last.target.has(target)) {
      (last.source.end, last.target.end) = (source + 1, max(last.target.end, target + 1))
    } else {
      groups.push(Group { source: span(source, source + 1), target: span(target, target + 1) })
    }
  }

  groups
}

fn expected_label(sharing: [(Int, Int)], token: Int) -> MovedLabel<Int> {
  labels = sharing.filter(pair => pair.1 == token).map(pair => pair.0)
  match labels {
    [] => :unmatched
    [label] => :exact(label)
    else => :conflict(labels)
  }
}

fn expected_first_pieces(sharing: [(Int, Int)], sources: Size, targets: Size) -> MovedLabels<Int> {
  labels = List.filled_by(targets, token => {
    is_later = sharing.any(((source, earlier)) => earlier < token and sharing.has((source, token)))
    if is_later { MovedLabel<Int>.continued } else { expected_label(sharing, token) }
  })

  lost = positions(0, sources).filter(source => {
    sharing.all(pair => pair.0 != source or labels[pair.1] == :continued)
  })

  MovedLabels { labels, lost: lost.map(source => Size(source)) }
}

fn expected_span(sharing: [(Int, Int)], from: Span, on_cut: OnCut) -> MovedSpan {
  reached = sharing.filter(pair => from.has(pair.0)).map(pair => pair.1)
  uncut = reached.filter(token => sharing.all(pair => pair.1 != token or from.has(pair.0)))
  widest = covering(reached) else return :unmatched
  if uncut == reached { return :exact(widest) }
  match on_cut {
    :widen => :widened(widest)
    :narrow => if covering(uncut) is some(kept) { :narrowed(kept) } else { :vanished }
    :refuse => :refused
  }
}

fn expect_model(source: Tokenized, target: Tokenized, rules: Rules) {
  alignment = align(source.tokens, target.tokens, rules)
  expect alignment.is_same_text()
  expect alignment.groups == expected_groups(pairs(source, target, share_a_letter))

  sharing = pairs(source, target, share_text)
  labels = positions(0, source.tokens.size)
  expect alignment.move_labels(labels).labels
    == List.filled_by(target.tokens.size, token => expected_label(sharing, token))
  expect alignment.move_labels(labels, :first_pieces)
    == expected_first_pieces(sharing, source.tokens.size, target.tokens.size)
  for from in every_span(source.tokens.size) {
    for on_cut in OnCut.all {
      expect alignment.move_span(from, on_cut) == expected_span(sharing, from, on_cut)
    }
  }
}

test "groups, labels and spans of one text go where its bytes went" (seed: u64) {
  var rng = random.new(seed)
  for first in Tokenizer.all {
    second = Tokenizer.all[rng.below(Tokenizer.all.size)]
    rows = draft(edit rng, rng.below(6))
    (source_text, respelled) = (spelled(edit rng, rows), spelled(edit rng, rows))
    source = first.cut(edit rng, source_text)
    target = second.cut(edit rng, if rng.below(2) == 0 { source_text } else { respelled })
    rules = Rules { source: first.markup(), target: second.markup(), ignore_spaces: false }
    expect_model(source, target, rules)
  }
}

// Puts spaces anywhere, even between letters that are one character in another spelling.
fn spaced(edit rng: random.Rng, text: Str) -> Text {
  text.char_list().map(char => "{char}" + ["", "", " ", " \u{a0}"][rng.below(4)]).join("")
}

test "an ignored token shares text just with the tokens that have text from both its sides" (
  seed: u64,
) {
  var rng = random.new(seed)
  for first in Tokenizer.all {
    second = Tokenizer.all[rng.below(Tokenizer.all.size)]
    rows = draft(edit rng, rng.below(5))
    (source_text, target_text) = (spelled(edit rng, rows), spelled(edit rng, rows))
    source = first.cut(edit rng, spaced(edit rng, source_text), ignored: " ")
    target = second.cut(edit rng, spaced(edit rng, target_text), ignored: " ")
    expect_model(source, target, Rules { source: first.markup(), target: second.markup() })
  }
}

// Deletes and inserts a little.
fn edited(edit rng: random.Rng, rows: [Size]) -> List<Size> {
  rows.flat_map(row => match rng.below(6) {
    0 => List<Size>()
    1 => draft(edit rng, 1) + [row]
    else => List.filled(1, row)
  })
}

// Here there's no one right answer, but there are answers that would mislead.
test "between texts that differ, whatever is called exact has the same text" (seed: u64) {
  var rng = random.new(seed)
  for first in Tokenizer.all {
    second = Tokenizer.all[rng.below(Tokenizer.all.size)]
    rows = draft(edit rng, rng.below(6))
    other_rows = edited(edit rng, rows)
    (source_text, target_text) = (spelled(edit rng, rows), spelled(edit rng, other_rows))
    (source, target) = (first.cut(edit rng, source_text), second.cut(edit rng, target_text))
    ignore_spaces = rng.below(2) == 0
    ignored = if ignore_spaces { " " } else { "" }
    rules = Rules { source: first.markup(), target: second.markup(), ignore_spaces }
    alignment = align(source.tokens, target.tokens, rules)
    (all_source, all_target) = (span(0, source.tokens.size), span(0, target.tokens.size))
    expect alignment.is_same_text()
      == (source.text_of(all_source, ignored) == target.text_of(all_target, ignored))

    for from in every_span(source.tokens.size) {
      if alignment.move_span(from, :refuse) is :exact(to) {
        expect source.text_of(from, ignored) == target.text_of(to, ignored)
      }

      // A token's text is all from the span if it got the span's label exactly.
      moved = alignment.move_labels(List.filled_by(source.tokens.size, token => from.has(token)))
      for token, label in moved.labels {
        if label == :exact(true) { expect is_part_of(target, token, source, from, ignored) }
      }
    }
  }
}

// Whether the span has each of the token's bytes, or else all the letters of that byte's character.
fn is_part_of(target: Tokenized, token: Int, source: Tokenized, from: Span, ignored: Str) -> Bool {
  text = source.text_of(from, ignored)
  target.bytes.filter(byte => byte.token == token).all(byte => {
    plain_form(byte.char) == ignored
      or plain_form(byte.char).char_list().all(letter => text.contains("{letter}"))
      or text.contains("<{byte.char}{byte.offset}>")
  })
}
