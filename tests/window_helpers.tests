// Documents and windows for the tests, written out or drawn at random.

import random { Rng }
import tokalign { Disagreement, Markup, Rules, Vote, Window, WindowAlignment, align_windows }
import ./helpers { bert, span, tokens }
import ./tokenizers { Tokenized, Tokenizer, draft, spelled }

pub fn trip() -> List<Text> { tokens("Anna left New York for Washington today") }

// Each is behind a question that has a word of the document.
pub fn trip_windows() -> List<Window> {
  passages: List<(Text, Int)> = [
    ("an ##na left new", 0),
    ("new york for wash", 1),
    ("for wash ##ington today", 2),
  ]
  passages.map(((passage, overlap)) => Window {
    tokens: tokens("[CLS] anna ? [SEP] {passage} [SEP]"),
    passage: span(4, 8),
    overlap,
  })
}

pub fn aligned_trip() -> WindowAlignment { align_windows(trip(), trip_windows(), bert()) }

pub fn all_passage(passage: Str, overlap: Int = 0) -> Window {
  Window { tokens: tokens(passage), passage: span(0, tokens(passage).size), overlap }
}

// The windows cut é between its bytes.
pub fn aligned_bytes() -> WindowAlignment {
  rules = Rules { target: Markup.byte_level() }
  align_windows(tokens("a é b"), [all_passage("a Ã"), all_passage("© Ġb")], rules)
}

// Windows that were cut from `joined`. For each of their tokens, `origins` says which token of
// that list it is, or has none if it's outside the passage.
pub data Drawn {
  document: Tokenized,
  joined: Tokenized,
  rules: Rules,
  windows: List<Window>,
  origins: List<List<Int?>>,
}

// The two lists have any tokenizers, and sometimes differ in their texts. A passage may be empty,
// or be all overlap, and the tokens around it are copies of the list's own.
pub fn drawn_windows(edit rng: Rng) -> Drawn {
  first = Tokenizer.all[rng.below(Tokenizer.all.size)]
  second = Tokenizer.all[rng.below(Tokenizer.all.size)]
  rows = draft(edit rng, rng.below(7))
  other_rows = if rng.below(3) > 0 { rows } else { rows.filter(_ => rng.below(4) > 0) + [0] }
  (document_text, joined_text) = (spelled(edit rng, rows), spelled(edit rng, other_rows))
  (document, joined) = (first.cut(edit rng, document_text), second.cut(edit rng, joined_text))

  var windows = List<Window>(), origins = List<List<Int?>>(), last = span(0, 0)
  while last.end < joined.tokens.size or rng.below(3) == 0 {
    overlap = rng.below(last.size() + 1)
    last = span(last.end - overlap, min(last.end + rng.below(5), joined.tokens.size))
    (before, after) = (decoys(edit rng, joined.tokens), decoys(edit rng, joined.tokens))
    windows.push(Window {
      tokens: before + joined.tokens[last.start..last.end] + after,
      passage: span(before.size, before.size + last.size()),
      overlap,
    })

    var own = List<Int?>.filled(before.size, none)
    for token in last.start..last.end { own.push(token) }
    own.grow_by(after.size, none)
    origins.push(own)
  }

  rules = Rules { source: first.markup(), target: second.markup() }
  Drawn { document, joined, rules, windows, origins }
}

fn decoys(edit rng: Rng, stock: [Text]) -> List<Text> {
  List.filled_by(rng.below(3), _ => copy (rng.choice(stock) else "?"))
}

pub fn Drawn.aligned(self) -> WindowAlignment { align_windows(@document.tokens, @windows, @rules) }

// Gives each token of the joined list its label, by looking through every window for it.
pub fn Drawn.merged<L: Copy + Equal>(self, labels: [List<L>]) -> (List<L>, List<Disagreement<L>>) {
  var merged = List<L>(), disagreements = List<Disagreement<L>>()
  for token in 0..@joined.tokens.size {
    var votes = List<Vote<L>>()
    for window, origins in @origins {
      at = origins.find(token) else continue
      votes.push(Vote { window, token: at, label: labels[window][at] })
    }

    ranked = votes.sorted_by(vote => (-distance(@origins[vote.window], vote.token), vote.window))
    merged.push(ranked[0].label)
    if ranked.any(vote => vote.label != ranked[0].label) {
      disagreements.push(Disagreement { token, votes, winner: ranked[0].window })
    }
  }

  (merged, disagreements)
}

// How far this token of a window is from the nearer end of the passage.
fn distance(origins: [Int?], at: Size) -> Int {
  min(
    origins[..at].count(other => other is not none),
    origins[at + 1..].count(other => other is not none),
  )
}
