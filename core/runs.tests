fn is_accepted(triples: [(Size, Size, Size)]) -> Bool {
  runs = triples.map(((source, target, size)) => Run { source, target, size })
  passes_check(runs, [1, 2, 1], [1, 2, 3, 1])
}

test "the check refuses runs that differ, overlap, cross or go past an end" {
  expect is_accepted([]) and is_accepted([(0, 0, 2), (2, 3, 1)])
  expect not is_accepted([(0, 0, 3)])
  expect not is_accepted([(0, 0, 1), (2, 0, 1)]) and not is_accepted([(0, 0, 1), (0, 3, 1)])
  expect not is_accepted([(0, 3, 1), (1, 1, 1)])
  expect not is_accepted([(2, 0, 2)]) and not is_accepted([(0, 3, 2)])
}
