import tokalign { WrongCount, align }
import ./helpers { Piece, Shared, aligned, bert, carries, cut_up, tokens, two_cuts }
import ./lists { positions }

test "each piece of a word gets the word's label" {
  moved = aligned("Don't go", "[CLS] don ##' ##t go", bert()).move_labels(tokens("AUX VERB"))
  expect moved.labels == [:unmatched, :exact("AUX"), :exact("AUX"), :exact("AUX"), :exact("VERB")]
  expect moved.misfits() == [0] and moved.lost == []
}

test "tokens that are joined keep a label that they agree on, and otherwise conflict" {
  moved = aligned("New York do n't", "NewYork don't").move_labels([1, 1, 2, 3])
  expect moved.labels == [:exact(1), :conflict([2, 3])]
  expect moved.labels.map(label => label.label()) == [some(1), none]
  expect moved.misfits() == [1]
}

test "a token gets only the labels of the tokens that it overlaps" {
  expect aligned("ab cd", "a bc d").move_labels([1, 2]).labels
    == [:exact(1), :conflict([1, 2]), :exact(2)]
}

test "respelled tokens and lost labels are reported" {
  moved = aligned("colour 7 cat .", "color cats .").move_labels([1, 2, 3, 4])
  expect moved.labels == [:altered(1), :altered(3), :exact(4)]
  expect moved.misfits() == [0, 1] and moved.lost == [1]
}

test "a joined token is altered if any of its parts is" {
  source = each("water colour s", "waster color s", "water color so")
  expect aligned(source, "watercolors").move_labels([1, 1, 1]).labels == [:altered(1)]
  expect aligned("water colour", "watercolor").move_labels([1, 1]).labels == [:altered(1)]
}

test "a label that's not a number doesn't conflict with itself" {
  scores: List<F64> = [0.0 / 0.0, 0.5]
  expect aligned("ab c", "a b c").move_labels(scores).misfits() == []
}

test "there has to be a label for each source token" {
  expect aligned("a b", "ab").move_labels([1]) fails WrongCount { labels: 1, tokens: 2 }
  expect aligned("a b", "ab").move_labels([1, 2, 3]) fails WrongCount { labels: 3, tokens: 2 }
}

test "in one text, a token gets the labels of its characters" (text: List<Shared>) {
  (source, target) = two_cuts(text)
  char_labels = positions(0, source.size).flat_map(token => List.filled(source[token].size, token))
  var at = 0
  for token, moved in align(source, target).move_labels(positions(0, source.size)).labels {
    var expected = copy char_labels[at..][..target[token].size]
    expected.dedup()
    expect moved == if expected.size == 1 { :exact(expected[0]) } else { :conflict(expected) }
    at += target[token].size
  }
}

test "between any two lists, a label either arrives or is listed as lost" (
  first: List<Piece>,
  second: List<Piece>,
) {
  source = cut_up(first)
  moved = align(source, cut_up(second)).move_labels(positions(0, source.size))
  for label in positions(0, source.size) {
    has_arrived = moved.labels.any(got => carries(got, label))
    expect has_arrived != moved.lost.has(label)
  }
}

test "any labels move unchanged from a list to itself" (scores: List<F64>) {
  words = List<Text>.filled(scores.size, "a")
  for token, moved in align(words, words).move_labels(scores).labels {
    expect moved is :exact(score) and score.bits() == scores[token].bits()
  }
}
