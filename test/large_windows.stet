// Moves a book's labels, tags and spans to its windows and back. Looking at the whole book, or at
// every entity, for each window would take many minutes on these.

import tokalign { Markup, MovedLabel, Rules, Span, Window, WindowAlignment, align_windows }
import ../tests/lists { positions }

const word_count = 200_000

data Mismatch { name: Text }

// Each passage has `size` tokens and starts `stride` after the one before, behind a question.
fn windows_of(pieces: [Text], size: Size, stride: Size) -> List<Window> {
  question: List<Text> = ["[CLS]", pieces[0], "?", "[SEP]"]
  var windows = List<Window>(), start = 0, last_end = 0
  while last_end < pieces.size {
    end = min(start + size, pieces.size)
    windows.push(Window {
      tokens: question + pieces[start..end] + ["[SEP]"],
      passage: Span { start: question.size, end: question.size + end - start },
      overlap: last_end - start,
    })

    (start, last_end) = (start + stride, end)
  }

  windows
}

// The passages have to overlap, and to spell the document. Then everything comes back as it was.
fn check(name: Str, document: [Text], windows: [Window]) {
  start = Clock.monotonic()
  alignment = align_windows(document, windows, Rules { target: Markup.word_piece() })
  aligned = Clock.monotonic()

  labels = positions(0, document.size)
  predicted =
    alignment.labels_to_windows(labels).windows.map(own => own.map(moved => moved.label() else -1))
  back = alignment.labels_from_windows(predicted)
  if back.disagreements != []
      or not labels.all(token => back.moved.labels[token] == :exact(token)) {
    fail Mismatch { name: "{name}: labels" }
  }

  // Every token is an entity, and then they're all one.
  for later in ["B-X", "I-X"] {
    tags = ["B-X"] + List<Text>.filled(document.size - 1, later)
    tagged = alignment.tags_to_windows(tags, :widen).windows.map(window => window.tags)
    if alignment.tags_from_windows(tagged, :widen).moved.tags != tags {
      fail Mismatch { name: "{name}: tags" }
    }
  }

  for at, window in windows {
    from = alignment.span_from_window(at, window.passage, :widen).span() else fail Mismatch { name }
    if alignment.span_to_window(at, from, :widen).span() != window.passage {
      fail Mismatch { name: "{name}: spans" }
    }
  }

  (aligning, moving) = ((aligned - start).ms(), (Clock.monotonic() - aligned).ms())
  Console.print("{name}: {windows.size} windows aligned in {aligning} ms, moved in {moving} ms")
  check_first_pieces(name, alignment, labels)
}

// Only the pieces that start a word are labelled, in each window that has them.
fn check_first_pieces(name: Str, alignment: WindowAlignment, labels: [Int]) {
  start = Clock.monotonic()
  moved = alignment.labels_to_windows(labels, :first_pieces)
  Console.print("{name}: first pieces labelled in {(Clock.monotonic() - start).ms()} ms")

  var expected = List<MovedLabel<Int>>.filled(alignment.joined_tokens.size, :continued)
  for word, group in alignment.joined.groups { expected[group.target.start] = :exact(labels[word]) }
  for at, passage in alignment.passages {
    own = moved.windows[at][passage.in_window.start..passage.in_window.end]
    if own != expected[passage.in_joined.start..passage.in_joined.end] or moved.lost != [] {
      fail Mismatch { name: "{name}: first pieces" }
    }
  }
}

fn main() {
  words = List.filled_by(word_count, at => "word{at}")
  pieces = words.flat_map(word => List.filled(1, copy word[..4]) + ["##{word[4..]}"])
  check("a model's windows", words, windows_of(pieces, size: 384, stride: 256))
  check("a window for each piece", words, windows_of(pieces, size: 2, stride: 1))
  check("two long windows", words, windows_of(pieces, size: pieces.size - 1, stride: 1))

  // All of these have the last word.
  last = Window { tokens: [words[word_count - 1]], passage: Span { start: 0, end: 1 }, overlap: 1 }
  whole = windows_of(words, size: word_count, stride: 1)
  check("one word in every window", words, whole + List.filled(word_count, last))

  // Every window clips this token, and gives it a label.
  check("one token", [words.join(" ")], windows_of(pieces, size: 384, stride: 256))
}
