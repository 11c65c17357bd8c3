import random
import ./letters { letters_of }
import ./rules { Markup, Rules }
import ./span { Side, Span }

fn in_threes(codes: [u32]) -> Letters {
  Letters {
    codes,
    owners: List.filled_by(codes.size, at => Span { start: at / 3, end: at / 3 + 1 }),
  }
}

// Few letters make a text repeat itself, and many edits leave it without anchors.
test "whichever search finds them, runs are equal letters, in order" (seed: u64) {
  set_time_limit(120s)
  var rng = random.new(seed)
  (alphabet, edit_every) = (1 + rng.below(12), 2 + rng.below(40))
  first = List.filled_by(rng.below(800), _ => u32(rng.below(alphabet)))
  var second = List<u32>()
  for code in first {
    if rng.below(edit_every) > 0 { second.push(code) }
    if rng.below(edit_every) == 0 { second.push(u32(rng.below(alphabet + 1))) }
    if rng.below(500) == 0 { second.extend(first[..rng.below(first.size)]) }
  }

  var i = 0, j = 0
  for run in matching_runs(in_threes(first), in_threes(second)) {
    expect i <= run.source and j <= run.target
    expect first[run.source..][..run.size] == second[run.target..][..run.size]
    (i, j) = (run.source + run.size, run.target + run.size)
  }
}

// Tokens are made of a few long parts, so that one often starts or ends as another does, or is the
// same as two others.
test "if tokens are cut out in one place, each that's left is all in one run" (seed: u64) {
  set_time_limit(120s)
  var rng = random.new(seed)
  parts = List.filled_by(3, _ => List.filled_by(1 + rng.below(70), _ => "{rng.below(2)}").join(""))
  all = List.filled_by(3 + rng.below(20), _ => {
    List.filled_by(1 + rng.below(3), _ => copy parts[rng.below(3)]).join("")
  })

  start = rng.below(all.size)
  rest = all[..start] + all[start + 1 + rng.below(all.size - start)..]
  (long, short) = (letters_of(all, Markup {}, Rules {}), letters_of(rest, Markup {}, Rules {}))
  side = each(Side.all)
  runs = if side == :source { matching_runs(short, long) } else { matching_runs(long, short) }
  expect runs.sum(run => run.size) == short.codes.size
  expect not runs.any(run => short.is_inside_token(run.start(side)))
}
