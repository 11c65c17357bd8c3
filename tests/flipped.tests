import tokalign { Group, align }
import ./helpers { Piece, aligned, bert, cut_up, span }

test "a model's answers move back to the words" {
  back = aligned("Anna colour", "[CLS] an ##na color", bert()).flipped()
  expect back.move_span(span(1, 2), :widen) == :widened(span(0, 1))
  expect back.move_labels([0, 1, 2, 3]).labels == [:conflict([1, 2]), :altered(3)]
  expect back.unmatched_source == [0]
}

test "flipping keeps the groups, and an exact span moves back exactly" (
  first: List<Piece>,
  second: List<Piece>,
) {
  forth = align(cut_up(first), cut_up(second))
  back = forth.flipped()
  expect back.groups
    == forth.groups.map(group => Group { source: group.target, target: group.source })
  expect back.unmatched_source == forth.unmatched_target
  for group in forth.groups {
    is_exact = forth.move_span(group.source, :refuse) == :exact(group.target)
    expect back.move_span(group.target, :refuse)
      == if is_exact { :exact(group.source) } else { :altered(group.source) }
  }
}
