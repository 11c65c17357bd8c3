import random
import tokalign {
  BadWindow, Disagreement, MovedLabel, Pieces, Vote, Window, WrongCount, WrongWindowCount, align,
  align_windows,
}
import ./helpers { bert, carries, span, tokens }
import ./window_helpers { aligned_bytes, aligned_trip, all_passage, drawn_windows, trip }

fn exact(labels: [Int]) -> List<MovedLabel<Int>> { labels.map(label => MovedLabel.exact(label)) }

// The labels of one of the trip's windows, given those of its passage.
fn trip_window_labels(passage: [Int]) -> List<MovedLabel<Int>> {
  List<MovedLabel<Int>>.filled(4, :unmatched) + exact(passage) + [:unmatched]
}

test "the passages get labels, and the question gets none" {
  moved = aligned_trip().labels_to_windows([1, 2, 3, 4, 5, 6, 7])
  expect moved.windows == [
    trip_window_labels([1, 1, 2, 3]),
    trip_window_labels([3, 4, 5, 6]),
    trip_window_labels([5, 6, 6, 7]),
  ]
  expect moved.lost == []
}

test "a window's place comes from its overlap, even if the text repeats" {
  windows = [all_passage("ha ha ha ha"), all_passage("ha ha ha", 1)]
  moved = align_windows(tokens("ha ha ha ha ha ha"), windows).labels_to_windows([1, 2, 3, 4, 5, 6])
  expect moved.windows == [exact([1, 2, 3, 4]), exact([4, 5, 6])]
}

test "both windows get the label of a character that they share" {
  expect aligned_bytes().labels_to_windows([1, 2, 3]).windows == [exact([1, 2]), exact([2, 3])]
}

test "with no windows, every label is lost" {
  moved = align_windows(trip(), []).labels_to_windows([1, 2, 3, 4, 5, 6, 7])
  expect moved.windows == [] and moved.lost == [0, 1, 2, 3, 4, 5, 6]
}

test "there has to be a label for each of the document's tokens" {
  expect aligned_trip().labels_to_windows([1]) fails WrongCount { labels: 1, tokens: 7 }
}

fn framed(passage: Str, overlap: Int = 0) -> Window {
  all = tokens("[CLS] {passage} [SEP]")
  Window { tokens: all, passage: span(1, all.size - 1), overlap }
}

test "a piece is first or later in the joined list, and not in its window" {
  windows = [framed("an ##na left wash"), framed("wash ##ing", 1), framed("##ton today")]
  alignment = align_windows(tokens("Anna left Washington today"), windows, bert())
  moved = alignment.labels_to_windows([1, 2, 3, 4], :first_pieces)
  expect moved.windows == [
    [:unmatched, :exact(1), :continued, :exact(2), :exact(3), :unmatched],
    [:unmatched, :exact(3), :continued, :unmatched],
    [:unmatched, :continued, :exact(4), :unmatched],
  ]
  expect moved.lost == []
}

test "with no windows, there are no first pieces" {
  alignment = align_windows(tokens("Anna left Washington today"), [], bert())
  moved = alignment.labels_to_windows([1, 2, 3, 4], :first_pieces)
  expect moved.windows == [] and moved.lost == [0, 1, 2, 3]
}

test "a word that has only later pieces is lost, even if a passage starts with one" {
  alignment = align_windows(tokens("ab cd"), [all_passage("a bc"), all_passage("d")])
  moved = alignment.labels_to_windows([1, 2], :first_pieces)
  expect moved.windows == [[:exact(1), :continued], [:continued]] and moved.lost == [1]
}

test "first pieces need a label for each of the document's tokens too" {
  labels = List.filled(each(6, 8), 1)
  expect aligned_trip().labels_to_windows(labels, :first_pieces) fails WrongCount { tokens: 7, .. }
}

test "each token of a passage gets what it gets in the joined list" (seed: u64) {
  var rng = random.new(seed)
  drawn = drawn_windows(edit rng)
  labels = drawn.document.tokens.map(_ => rng.below(3))
  pieces = each(Pieces.all)
  whole = align(drawn.document.tokens, drawn.joined.tokens, drawn.rules).move_labels(labels, pieces)
  moved = drawn.aligned().labels_to_windows(labels, pieces)
  expect moved.lost == whole.lost
  expect moved.windows == drawn.origins.map(origins => origins.map(origin => {
    if origin is some(token) { copy whole.labels[token] } else { MovedLabel<Int>.unmatched }
  }))
}

// Labels for the trip's windows, with 0 for each token outside a passage.
fn predicted(passages: [List<Int>]) -> List<List<Int>> {
  passages.map(passage => List.filled(4, 0) + passage + [0])
}

fn vote(window: Size, token: Size, label: Int) -> Vote<Int> { Vote { window, token, label } }

test "going back, a token takes the label of the window where it's most central" {
  back = aligned_trip().labels_from_windows(predicted([[1, 1, 2, 3], [0, 4, 5, 6], [8, 9, 9, 7]]))
  expect back.moved.labels == exact([1, 2, 3, 4, 5, 9, 7]) and back.moved.lost == []
  expect back.disagreements == [
    Disagreement { token: 3, votes: [vote(0, 7, 3), vote(1, 4, 0)], winner: 0 },
    Disagreement { token: 5, votes: [vote(1, 6, 5), vote(2, 4, 8)], winner: 1 },
    Disagreement { token: 6, votes: [vote(1, 7, 6), vote(2, 5, 9)], winner: 2 },
  ]
}

test "going back, a word whose pieces took different labels has a conflict" {
  back = aligned_trip().labels_from_windows(predicted([[1, 1, 2, 3], [0, 4, 5, 6], [8, 9, 6, 7]]))
  expect back.moved.labels[5] == :conflict([9, 6]) and back.moved.misfits() == [5]
}

test "a disagreement has every window of its token, even those that agree with the winner" {
  windows = [all_passage("a b"), all_passage("a b c", 2), all_passage("b c", 2)]
  back = align_windows(tokens("a b c"), windows).labels_from_windows([[1, 2], [1, 2, 3], [9, 3]])
  expect back.disagreements
    == [Disagreement { token: 1, votes: [vote(0, 1, 2), vote(1, 1, 2), vote(2, 0, 9)], winner: 1 }]
}

test "one window doesn't disagree with itself, even on a label that's not a number" {
  scores: List<List<F64>> = [[0.0 / 0.0]]
  back = align_windows(["a"], [all_passage("a")]).labels_from_windows(scores)
  expect back.disagreements.is_empty() and back.moved.misfits() == []
}

test "with no windows, no label comes back" {
  back = align_windows(trip(), []).labels_from_windows(List<List<Int>>())
  expect back.moved.labels == List<MovedLabel<Int>>.filled(7, :unmatched)
}

test "going back, there has to be a label for every token of every window" {
  (alignment, nine) = (aligned_trip(), List.filled(9, 0))
  expect alignment.labels_from_windows([nine, List.filled(each(4, 10), 0), nine]) fails BadWindow {
    window: 1,
    fault: :wrong_count(WrongCount { tokens: 9, .. }),
  }

  expect alignment.labels_from_windows(List.filled(each(0, 2, 4), nine)) fails WrongWindowCount {
    windows: 3,
    ..,
  }
}

test "a wrong count's error says what's wrong" {
  expect "{BadWindow { window: 1, fault: :wrong_count(WrongCount { labels: 4, tokens: 9 }) }}"
    == "window 1: the number of labels is 4, but the number of tokens is 9"
  expect "{WrongWindowCount { lists: 2, windows: 3 }}"
    == "the number of lists of labels is 2, but the number of windows is 3"
}

test "labels come back from the joined list, as a search of every window would merge them" (
  seed: u64,
) {
  var rng = random.new(seed)
  drawn = drawn_windows(edit rng)
  labels = drawn.origins.map(origins => origins.map(_ => rng.below(3)))
  (merged, disagreements) = drawn.merged(labels)
  back = drawn.aligned().labels_from_windows(labels)
  expect back.disagreements == disagreements
  expect back.moved
    == align(drawn.document.tokens, drawn.joined.tokens, drawn.rules).flipped().move_labels(merged)
}

test "a passage's label arrives or is reported, and no other token's is read" (seed: u64) {
  var rng = random.new(seed)
  drawn = drawn_windows(edit rng)
  alignment = drawn.aligned()
  for window, origins in drawn.origins {
    for at, origin in origins {
      var labels = drawn.origins.map(others => List.filled(others.size, 0))
      labels[window][at] = 1
      back = alignment.labels_from_windows(labels)
      has_arrived = back.moved.labels.any(got => carries(got, 1))
      is_reported = back.disagreements.any(found => found.votes.has(vote(window, at, 1)))
      is_lost = origin is some(token) and back.moved.lost.has(token)
      expect (has_arrived or is_reported or is_lost) == (origin is not none)
    }
  }
}
