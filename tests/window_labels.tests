import random
import tokalign { MovedLabel, WrongCount, align, align_windows }
import ./helpers { tokens }
import ./window_helpers { aligned_bytes, aligned_trip, all_passage, drawn_windows, trip }

fn exact(labels: [Int]) -> List<MovedLabel<Int>> { labels.map(label => MovedLabel.exact(label)) }

// The labels of one of the trip's windows, given those of its passage.
fn behind_question(passage: [Int]) -> List<MovedLabel<Int>> {
  List<MovedLabel<Int>>.filled(4, :unmatched) + exact(passage) + [:unmatched]
}

test "the passages get labels, and the question gets none" {
  moved = aligned_trip().labels_to_windows([1, 2, 3, 4, 5, 6, 7])
  expect moved.windows
    == [behind_question([1, 1, 2, 3]), behind_question([3, 4, 5, 6]), behind_question([5, 6, 6, 7])]
  expect moved.lost == []
}

test "a window's place comes from its overlap, even if the text repeats" {
  windows = [all_passage("ha ha ha ha"), all_passage("ha ha ha", 1)]
  moved = align_windows(tokens("ha ha ha ha ha ha"), windows).labels_to_windows([1, 2, 3, 4, 5, 6])
  expect moved.windows == [exact([1, 2, 3, 4]), exact([4, 5, 6])]
}

test "both windows get the label of a character that they share" {
  expect aligned_bytes().labels_to_windows([1, 2, 3]).windows == [exact([1, 2]), exact([2, 3])]
}

test "with no windows, every label is lost" {
  moved = align_windows(trip(), []).labels_to_windows([1, 2, 3, 4, 5, 6, 7])
  expect moved.windows == [] and moved.lost == [0, 1, 2, 3, 4, 5, 6]
}

test "there has to be a label for each of the document's tokens" {
  expect aligned_trip().labels_to_windows([1]) fails WrongCount { labels: 1, tokens: 7 }
}

test "each token of a passage gets what it gets in the joined list" (seed: u64) {
  var rng = random.new(seed)
  drawn = drawn_windows(edit rng)
  labels = drawn.document.tokens.map(_ => rng.below(3))
  whole = align(drawn.document.tokens, drawn.joined.tokens, drawn.rules).move_labels(labels)
  moved = drawn.aligned().labels_to_windows(labels)
  expect moved.lost == whole.lost
  expect moved.windows == drawn.origins.map(origins => origins.map(origin => {
    if origin is some(token) { copy whole.labels[token] } else { MovedLabel<Int>.unmatched }
  }))
}
