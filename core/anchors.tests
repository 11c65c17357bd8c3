import ./excerpts { exact_anchors }

fn codes(text: Str) -> List<u32> { text.bytes.map(byte => u32(byte)) }

fn triples(runs: [Run]) -> List<(Int, Int, Int)> {
  runs.map(run => (run.source, run.target, run.size))
}

fn exact(source: Str, target: Str) -> List<(Int, Int, Int)> {
  triples(exact_anchors(codes(source), codes(target)))
}

test exact {
  "-abcabc", "abc"     => [(1, 0, 3)]
  "abc", "-abcabc"     => [(0, 1, 3)]
  "abc--def", "abcdef" => [(0, 0, 3), (5, 3, 3)]
  "abcd", "abc--d"     => [(0, 0, 3), (3, 5, 1)]
  "abc-def", "abc+def" => []
}

fn rare(source: Str, target: Str) -> List<(Int, Int, Int)> {
  triples(rare_anchors(codes(source), codes(target), 3))
}

test rare {
  "ab", "ab"               => []
  "abc-abcde", "abcde"     => [(4, 0, 5)]
  "abcabc", "abc"          => [(0, 0, 3)]
  "aaaaaaaaaaa", "aaa"     => []
  "abc", "abcabc"          => [(0, 0, 3)]
  "aaa", "aaaaaaaaaaa"     => []
  "xyz-abcde", "abcde+xyz" => [(4, 0, 5)]
  "xyabc-abcd", "xyabcd"   => [(0, 0, 5), (9, 5, 1)]
  "abc-def", "abcdef"      => [(0, 0, 3), (4, 3, 3)]
}

fn nearest(source: Str, target: Str) -> List<(Int, Int, Int)> {
  triples(nearest_anchors(codes(source), codes(target), 3))
}

test nearest {
  "abc", "xyz"           => []
  "abcabc", "abc"        => [(0, 0, 3)]
  "aaa-aaaa", "aaa+aaaa" => [(0, 0, 3), (4, 4, 4)]
  "abc--abc", "abcabc"   => [(0, 0, 3), (5, 3, 3)]
  "abcabc", "+++abc"     => [(0, 3, 3)]
  "abcabc", "abc--abc"   => [(0, 0, 3), (3, 5, 3)]
}

test "anchors are equal letters, in order" (first: List<Bool>, second: List<Bool>) {
  (source, target) = (first.map(bit => u32(Int(bit))), second.map(bit => u32(Int(bit))))
  size = each(1, 3, 5)
  for (runs, gram) in [
    (exact_anchors(source, target), 1),
    (rare_anchors(source, target, size), size),
    (nearest_anchors(source, target, size), size),
  ] {
    var i = 0, j = 0
    for run in runs {
      expect i <= run.source and j <= run.target and run.size > 0
      expect source[run.source..][..run.size] == target[run.target..][..run.size]

      // It's only shorter than a gram if the run before it has the rest.
      expect run.size >= gram or i == run.source or j == run.target
      (i, j) = (run.source + run.size, run.target + run.size)
      expect source[..i].common_suffix(target[..j]).size >= gram
    }
  }
}
