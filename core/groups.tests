import ./span { single }

fn groups_of(pairs: [(Size, Size)]) -> List<(Int, Int, Int, Int)> {
  var links = Links.new(9, 9)
  for (source, target) in pairs {
    links.add(Link { source: single(source), target: single(target) })
  }

  smallest_groups(links)
    .map(group => (group.source.start, group.source.end, group.target.start, group.target.end))
}

test "links that share no token make a group each" {
  expect groups_of([]) == []
  expect groups_of([(0, 0), (0, 0), (1, 1), (4, 2)]) == [(0, 1, 0, 1), (1, 2, 1, 2), (4, 5, 2, 3)]
}

test "links that overlap like bricks make one group" {
  expect groups_of([(0, 0), (0, 1), (1, 1), (1, 2), (2, 3)]) == [(0, 2, 0, 3), (2, 3, 3, 4)]
}

test "a token between two pieces of a word joins their group" {
  expect groups_of([(0, 0), (0, 3)]) == [(0, 1, 0, 4)]
  expect groups_of([(1, 5), (3, 5)]) == [(1, 4, 5, 6)]
}

test "the tokens before, between and after the spans are left over" {
  expect left_over([Span { start: 1, end: 3 }, Span { start: 4, end: 5 }], 7) == [0, 3, 5, 6]
  expect left_over([], 2) == [0, 1]
}
