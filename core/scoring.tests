import ./letters { letters_of }
import ./rules { Markup, Rules }

fn letters_in(words: Str) -> Letters {
  letters_of(words.words().map(word => copy word), Markup { unknown_tokens: ["?"] }, Rules {})
}

fn best_runs(source: Letters, target: Letters) -> List<Run> {
  var runs = List<Run>()
  region = Region.whole(source.codes.size, target.codes.size)
  add_best_runs(edit runs, source, target, region)
  runs
}

fn matched(source: Str, target: Str) -> List<(Int, Int, Int)> {
  best_runs(letters_in(source), letters_in(target)).map(run => (run.source, run.target, run.size))
}

test matched {
  "", "a"                => []
  "do not", "don ot"     => [(0, 0, 5)]
  "colour", "color"      => [(0, 0, 4), (5, 4, 1)]
  "won't", "will not"    => [(0, 0, 1), (4, 6, 1)]
  "grey a grey", "gray"  => [(0, 0, 2), (3, 3, 1)]
  "dog", "on"            => []
  "the then", "then"     => [(3, 0, 4)]
  "a cat a dog", "a dog" => [(4, 0, 4)]
  "to able a", "to a"    => [(0, 0, 3)]
  "ha ha ha", "ha"       => [(0, 0, 2)]
}

fn roughly(first: Str, second: Str) -> Int {
  (source, target) = (letters_in(first), letters_in(second))
  region = Region.whole(source.codes.size, target.codes.size)
  rough_score(source, target, region, best_runs(source, target))
}

test "the rough score counts letters, runs, cuts and stretches as the table does" {
  (first, second) = each(
    ("a", "b"),
    ("a b c", "a c"),
    ("a ? b", "a ? b"),
    ("to able", "to a"),
    ("colour", "color"),
    ("color", "colour"),
  )
  expect roughly(first, second) == best_score(letters_in(first), letters_in(second), 0, 0)
}

// The best score of any match from a pair of places on, found by trying every run.
fn best_score(source: Letters, target: Letters, from_source: Int, from_target: Int) -> Int {
  var best =
    skip_score(source, target, from_source, from_target, source.codes.size, target.codes.size)
  for i in from_source..source.codes.size {
    for j in from_target..target.codes.size {
      for size in 1..=source.codes[i..].common_prefix(target.codes[j..]).size {
        score = skip_score(source, target, from_source, from_target, i, j)
          + run_score(source, target, Run { source: i, target: j, size })
          + best_score(source, target, i + size, j + size)
        best = max(best, score)
      }
    }
  }

  best
}

fn run_score(source: Letters, target: Letters, run: Run) -> Int {
  edges = [0, run.size].sum(offset => {
    match (
      source.is_inside_token(run.source + offset),
      target.is_inside_token(run.target + offset),
    ) {
      (true, true) => 10
      (false, false) => 0
      else => 8
    }
  })

  26 * source.codes[run.source..][..run.size].count(code => code != unknown) - 9 - edges
}

// The score of the cheapest way to skip from one pair of places to another.
fn skip_score(source: Letters, target: Letters, i: Int, j: Int, to_i: Int, to_j: Int) -> Int {
  var costs = List<Int>()
  if i < to_i {
    stretches = target.is_inside_token(j) and source.codes[i] != unknown
    costs.push(skip_score(source, target, i + 1, j, to_i, to_j) - Int(stretches))
  }

  if j < to_j {
    stretches = source.is_inside_token(i) and target.codes[j] != unknown
    costs.push(skip_score(source, target, i, j + 1, to_i, to_j) - Int(stretches))
  }

  costs.max() else 0
}

table Letter | text: Str {
  a          | "a"
  b          | "b"
  hidden     | " ? "
}

// Each is a letter, and whether a token ends after it.
type Pieces = List<(Letter, Bool)> where it.size <= 6

fn letters_from(pieces: Pieces) -> Letters {
  var words = ""
  for (letter, is_last) in pieces { words.add("{letter.text}{if is_last { " " } else { "" }}") }

  letters_in(words)
}

test "the table finds as good a match as trying them all" (first: Pieces, second: Pieces) {
  (source, target) = (letters_from(first), letters_from(second))
  var score = 0, i = 0, j = 0
  for run in best_runs(source, target) {
    expect i <= run.source and j <= run.target
    expect source.codes[run.source..][..run.size] == target.codes[run.target..][..run.size]
    score += skip_score(source, target, i, j, run.source, run.target)
      + run_score(source, target, run)
    (i, j) = (run.source + run.size, run.target + run.size)
  }

  score += skip_score(source, target, i, j, source.codes.size, target.codes.size)
  expect score == best_score(source, target, 0, 0)
}
