import tokalign { Alignment, Markup, MovedLabel, MovedLabels, Rules, Span, align }
import ./lists { positions }

pub fn tokens(words: Str) -> List<Text> { words.words().map(word => copy word) }

pub fn span(start: Int, end: Int) -> Span { Span { start, end } }

pub fn every_span(size: Size) -> List<Span> {
  var spans = List<Span>()
  for end in 0..=size {
    for start in 0..=end { spans.push(span(start, end)) }
  }

  spans
}

pub fn bert() -> Rules { Rules { target: Markup.word_piece() } }

pub fn both_sides(markup: Markup) -> Rules { Rules { source: markup, target: markup } }

pub fn bert_to_bert() -> Rules { both_sides(Markup.word_piece()) }

pub fn aligned(source: Str, target: Str, rules: Rules = Rules {}) -> Alignment {
  align(tokens(source), tokens(target), rules)
}

// The groups as in "do+n't=don't", followed by each list's unmatched tokens if there are any.
pub fn described(source: Str, target: Str, rules: Rules = Rules {}) -> Text {
  (left, right) = (tokens(source), tokens(target))
  alignment = align(left, right, rules)
  var parts = alignment.groups.map(
    group => "{joined(left, group.source, "+")}={joined(right, group.target, "+")}"
  )
  for token in alignment.unmatched_source { parts.push("<{left[token]}") }
  for token in alignment.unmatched_target { parts.push(">{right[token]}") }
  parts.join(" ")
}

pub fn joined(list: [Text], span: Span, separator: Str = "") -> Text {
  list[span.start..span.end].join(separator)
}

// Generated token lists use few letters, so that they often overlap.
pub type Piece = a | b | c | cut

pub fn cut_up(pieces: [Piece]) -> List<Text> {
  var list: List<Text> = [""]
  for piece in pieces {
    if piece == :cut { list.push("") } else { list[list.size - 1].add(piece.name) }
  }

  list
}

// A letter of one text, and whether each of two tokenizers starts a token at it.
pub data Shared { letter: Piece, cuts_source: Bool, cuts_target: Bool }

pub fn two_cuts(text: [Shared]) -> (List<Text>, List<Text>) {
  var source = List<Text>(), target = List<Text>()
  for at, place in text {
    if at == 0 or place.cuts_source { source.push("") }
    if at == 0 or place.cuts_target { target.push("") }
    source[source.size - 1].add(place.letter.name[..1])
    target[target.size - 1].add(place.letter.name[..1])
  }

  (source, target)
}

// The target has WordPiece markup. A test that calls this is also run with the lists swapped.
pub fn either_way(source: [Text], target: [Text]) -> Alignment {
  if each(true, false) { return align(source, target, bert()) }
  align(target, source, Rules { source: Markup.word_piece() }).flipped()
}

// Each source token's label is its position.
pub fn moved_positions(alignment: Alignment) -> MovedLabels<Int> {
  alignment.move_labels(positions(0, alignment.source_size()))
}

// What the target gets if each label is a position, and then what's lost. In "0 ~1 2+3 - / 4",
// those are an exact label, an altered one, a conflict and an unmatched token.
pub fn outcome(alignment: Alignment) -> Text {
  moved = moved_positions(alignment)
  var parts = moved.labels.map(got => match got {
    :exact(label) => "{label}"
    :altered(label) => "~{label}"
    :conflict(labels) => numbers(labels).replace(" ", "+")
    :unmatched | :continued => "-"
  })

  if not moved.lost.is_empty() { parts.push("/") }
  for token in moved.lost { parts.push("{token}") }
  parts.join(" ")
}

// The outcome in which the target gets these positions as exact labels, and the others are lost.
pub fn exactly(kept: [Int], source_size: Size) -> Text {
  "{numbers(kept)} / {numbers(positions(0, source_size).filter(at => not kept.has(at)))}"
}

pub fn numbers(list: [Int]) -> Text { list.map(number => "{number}").join(" ") }

// Whether the token got this label, alone or in a conflict.
pub fn carries(moved: MovedLabel<Int>, label: Int) -> Bool {
  moved.label() == label or (moved is :conflict(all) and all.has(label))
}
