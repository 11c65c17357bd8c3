import random
import ./span { Span }

fn in_threes(codes: [u32]) -> Letters {
  Letters {
    codes,
    owners: List.filled_by(codes.size, at => Span { start: at / 3, end: at / 3 + 1 }),
  }
}

// Few letters make a text repeat itself, and many edits leave it without anchors.
test "whichever search finds them, runs are equal letters, in order" (seed: u64) {
  set_time_limit(120s)
  var rng = random.new(seed)
  (alphabet, edit_every) = (1 + rng.below(12), 2 + rng.below(40))
  first = List.filled_by(rng.below(800), _ => u32(rng.below(alphabet)))
  var second = List<u32>()
  for code in first {
    if rng.below(edit_every) > 0 { second.push(code) }
    if rng.below(edit_every) == 0 { second.push(u32(rng.below(alphabet + 1))) }
    if rng.below(500) == 0 { second.extend(first[..rng.below(first.size)]) }
  }

  var i = 0, j = 0
  for run in matching_runs(in_threes(first), in_threes(second)) {
    expect i <= run.source and j <= run.target
    expect first[run.source..][..run.size] == second[run.target..][..run.size]
    (i, j) = (run.source + run.size, run.target + run.size)
  }
}

test "rare anchors are kept if the others only add what's between them" {
  (opening, rule) = (List.filled_by(30, at => u32(at + 1)), List.filled(50, u32(0)))
  (source, target) = (opening + rule.repeat(6), opening + (rule + [99]).repeat(6))
  expect rare_anchors_unless_misled(source, target, 20) == rare_anchors(source, target, 20)
}
