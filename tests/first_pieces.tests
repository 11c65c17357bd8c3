import tokalign { Alignment, Markup, Rules, WrongCount, align }
import ./helpers { Piece, aligned, bert, both_sides, carries, cut_up }
import ./lists { positions }

fn anna() -> Alignment {
  aligned("Anna likes Washington", "[CLS] an ##na likes wash ##ing ##ton [SEP]", bert())
}

test "only the first piece of a word gets its label, and the rest aren't misfits" {
  moved = anna().move_labels([1, 2, 3], :first_pieces)
  expect moved.labels
    == [:unmatched, :exact(1), :continued, :exact(2), :exact(3), :continued, :continued, :unmatched]
  expect moved.misfits() == [0, 7] and moved.lost == []
}

test "a word that has the label of the one before it still has a first piece" {
  moved = anna().move_labels([5, 5, 5], :first_pieces)
  expect moved.labels.map(got => got.label() else -100) == [-100, 5, -100, 5, 5, -100, -100, -100]
}

test "first pieces need a label for each source token too" {
  expect anna().move_labels([1, 2], :first_pieces) fails WrongCount { labels: 2, tokens: 3 }
  expect anna().move_labels([1, 2, 3, 4], :first_pieces) fails WrongCount { labels: 4, tokens: 3 }
}

test "a respelled word is a misfit only at its first piece" {
  alignment = aligned("like colours today", "like color ##s", bert())
  moved = alignment.move_labels([1, 2, 3], :first_pieces)
  expect moved.labels == [:exact(1), :altered(2), :continued]
  expect moved.misfits() == [1] and moved.lost == [2]
}

test "a first piece of several words conflicts if their labels differ" {
  alignment = aligned("can not go", "cannot go", bert())
  differing = alignment.move_labels([1, 2, 3], :first_pieces)
  expect differing.labels == [:conflict([1, 2]), :exact(3)] and differing.lost == []
  agreeing = alignment.move_labels([1, 1, 3], :first_pieces)
  expect agreeing.labels == [:exact(1), :exact(3)] and agreeing.lost == []
}

test "a flipped alignment has first pieces of its own" {
  back = aligned("can not go", "cannot go", bert()).flipped()
  expect back.move_labels([7, 8], :first_pieces).labels == [:exact(7), :continued, :exact(8)]
}

test "a lone space mark isn't a first piece, and a character's bytes are later ones" {
  rules = Rules { target: Markup.sentence_piece() }
  alignment = aligned("to Zürich", "▁to ▁ Z <0xC3> <0xBC> rich", rules)
  expect alignment.move_labels([1, 2], :first_pieces).labels
    == [:exact(1), :unmatched, :exact(2), :continued, :continued, :continued]
}

test "a word that has only later pieces is lost, in order among the unmatched ones" {
  moved = aligned("7 ab cd e 8", "a bc d e").move_labels([0, 1, each(1, 2), 3, 4], :first_pieces)
  expect moved.labels == [:exact(1), :continued, :continued, :exact(3)]
  expect moved.misfits() == [] and moved.lost == [0, 2, 4]
}

test "a token that's the first to have its words is labelled, even in the middle of a group" {
  rules = both_sides(Markup.byte_level())
  alignment = aligned("Ã ©", "Ã ©", rules)
  expect alignment.groups.size == 1
  expect alignment.move_labels([1, 2], :first_pieces).labels == [:exact(1), :exact(2)]
}

test "of unknown tokens that stand for the same words, the first gets all their labels" {
  alignment = aligned("a 東 京 都 b", "a [UNK] [UNK] b", bert())
  moved = alignment.move_labels([1, 2, 3, 4, 5], :first_pieces)
  expect moved.labels == [:exact(1), :conflict([2, 3, 4]), :continued, :exact(5)]
  expect moved.lost == []
}

test "an empty list has no first pieces" {
  expect aligned("a b", "").move_labels([1, 2], :first_pieces).lost == [0, 1]
  expect aligned("", "a").move_labels(List<Int>(), :first_pieces).labels == [:unmatched]
}

test "between any two lists, a label goes to one first piece or is listed as lost" (
  first: List<Piece>,
  second: List<Piece>,
) {
  forth = align(cut_up(first), cut_up(second))
  for alignment in [forth.flipped(), forth] {
    labels = positions(0, alignment.source_size())
    moved = alignment.move_labels(labels, :first_pieces)
    for label in labels {
      expect moved.labels.count(got => carries(got, label)) + moved.lost.count(it => it == label)
        == 1
    }

    whole = alignment.move_labels(labels).labels
    for token, usual in whole {
      is_later = labels.any(
        label => carries(usual, label) and whole[..token].any(earlier => carries(earlier, label))
      )
      expect moved.labels[token] == if is_later { :continued } else { usual }
    }
  }
}
