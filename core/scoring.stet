// Finds the best way to match the letters in a region, by filling in a table with a cell for each
// pair of places.
//
// Matching the most letters isn't enough. That would be as happy to take "then" from "the" and the
// end of some later word as from "then", and would scatter an excerpt over a whole document. So a
// match has a score, which also counts how well it respects the tokens.

import ./letters { Letters, unknown }
import ./runs { Region, Run }
import ./span { Span }

// Each matched letter earns this much. It pays for a lone letter that starts or ends a token on
// both sides, as w does in "won't" and "will", but not for one that two words share by chance.
const letter_gain = 26

// Each unbroken run of matched letters costs this much. It's more than a cut, so that a list that
// stops in the middle of a word doesn't send its last piece to some later word.
const run_cost = 9

// What it costs to start or end a run, by how many of the two texts are in the middle of a token
// there. Two cost little more than one, since that's how a respelled word looks: "gray" should
// take the y of "grey", and not an "a" that comes after it.
const cut_costs = [0, 8, 10]

// Skipping a letter costs this much while the other text is in the middle of a token, so that a
// token isn't stretched over a long passage for the sake of a letter or two. An unknown token is
// skipped for free, since it may well stand for a part of that token.
const stretch_cost = 1

// This is far below any real score, and leaves room to add to it or subtract from it.
const impossible = -(1 << 60)

// The best scores with which a pair of places can be reached: just after a matched letter, and
// with no run open.
data Scores { in_run: Int, in_gap: Int }

// The last step on the best way to a cell's `in_gap` score.
type GapStep = end_run | skip_source | skip_target

// How a cell's scores were reached. `starts_run` is about the letter that led to `in_run`.
data Steps { starts_run: Bool, gap: GapStep }

// A region is small if its table has at most this many cells for each of its letters. That's any
// region of up to 256 letters on both sides, or up to 128 on one.
pub const cells_per_letter = 128

pub fn is_small(region: Region) -> Bool {
  (height, width) = (region.source.size(), region.target.size())
  height * width <= cells_per_letter * (height + width)
}

// Appends the region's runs in order. It takes time and memory in proportion to the region's area.
pub fn add_best_runs(edit runs: List<Run>, source: Letters, target: Letters, region: Region) {
  (steps, ends_in_run) = fill_table(source, target, region)
  width = region.target.size() + 1

  // The best way is followed backward, from the region's end.
  first_new = runs.size
  var row = region.source.size(), column = region.target.size(), is_in_run = ends_in_run, size = 0
  while row > 0 and column > 0 {
    decreases 2 * (row + column) + Int(not is_in_run)

    step = steps[row * width + column]
    if is_in_run {
      (row, column, size) = (row - 1, column - 1, size + 1)
      if step.starts_run or row == 0 or column == 0 {
        runs.push(Run {
          source: region.source.start + row,
          target: region.target.start + column,
          size,
        })

        (is_in_run, size) = (false, 0)
      }
    } else {
      match step.gap {
        :end_run => is_in_run = true
        :skip_source => row -= 1
        :skip_target => column -= 1
      }
    }
  }

  runs[first_new..].reverse()
}

// Returns the table row by row, and whether the best way through it ends with a matched letter.
fn fill_table(source: Letters, target: Letters, region: Region) -> (List<Steps>, Bool) {
  width = region.target.size() + 1
  source_cuts = cuts_in(source, region.source, region.precedes_run)
  target_cuts = cuts_in(target, region.target, region.precedes_run)
  source_stretches = stretches_in(source, region.source)
  target_stretches = stretches_in(target, region.target)

  var steps = List<Steps>()
  var above = List.filled(width, Scores { in_run: impossible, in_gap: impossible })
  var current = copy above
  for row, source_cut in source_cuts {
    swap(edit above, edit current)
    at = region.source.start + row
    for column in 0..width {
      var in_run = impossible, in_gap = impossible
      var step = Steps { starts_run: false, gap: :end_run }
      if row == 0 and column == 0 {
        if region.follows_run { in_run = 0 } else { in_gap = 0 }
      } else if row > 0
          and column > 0
          and source.codes[at - 1] == target.codes[region.target.start + column - 1] {
        before = above[column - 1]
        started = before.in_gap - start_cost(source_cuts[row - 1] + target_cuts[column - 1])
        step.starts_run = started > before.in_run

        // Two unknown tokens needn't be the same text, so they only keep a run unbroken.
        gain = if source.codes[at - 1] == unknown { 0 } else { letter_gain }
        in_run = max(started, before.in_run) + gain
      }

      // A skip wins a tie, so that of two equally good matches the earlier is taken.
      in_gap = max(in_gap, in_run - cut_costs[source_cut + target_cuts[column]])
      skipping_source = above[column].in_gap - source_stretches[row] * target_cuts[column]
      if skipping_source >= in_gap { (in_gap, step.gap) = (skipping_source, :skip_source) }
      if column > 0 {
        skipping_target = current[column - 1].in_gap - target_stretches[column] * source_cut
        if skipping_target >= in_gap { (in_gap, step.gap) = (skipping_target, :skip_target) }
      }

      current[column] = Scores { in_run, in_gap }
      steps.push(step)
    }
  }

  last = current[width - 1]
  cuts = source_cuts[source_cuts.size - 1] + target_cuts[width - 1]
  (steps, region.precedes_run and last.in_run > last.in_gap - start_cost(cuts))
}

// Returns 1 for each place in the span that's inside a token, and 0 for the others. If no run comes
// next, the span's end is just where the search stopped looking, and it's free to stop there.
fn cuts_in(letters: Letters, span: Span, precedes_run: Bool) -> List<u8> {
  var cuts =
    List.filled_by(span.size() + 1, at => u8(Int(letters.is_inside_token(span.start + at))))
  if not precedes_run { cuts[span.size()] = 0 }
  cuts
}

// Returns, for each place in the span, the stretch cost of the letter just before it.
fn stretches_in(letters: Letters, span: Span) -> List<Int> {
  [0] + letters.codes_in(span).map(code => if code == unknown { 0 } else { stretch_cost })
}

fn start_cost(cuts: Int) -> Int { run_cost + cut_costs[cuts] }

// Scores any runs in a region as the table would, except that a gap only stretches a token that's
// matched on both sides of it.
pub fn rough_score(source: Letters, target: Letters, region: Region, runs: [Run]) -> Int {
  known = runs.sum(run => source.known_in(run.region().source))
  letter_gain * known - region.gaps(runs).sum(gap => gap_cost(source, target, gap))
}

// What it costs to end a run, skip the gap and start the next.
fn gap_cost(source: Letters, target: Letters, gap: Region) -> Int {
  if gap.follows_run and gap.source.size() == 0 and gap.target.size() == 0 { return 0 }
  var cost = 0
  if gap.follows_run {
    cost += cut_costs[cuts_between(source, target, gap.source.start, gap.target.start)]
  }

  if gap.precedes_run {
    cost += start_cost(cuts_between(source, target, gap.source.end, gap.target.end))
  }

  if is_in_one_token(target, gap.target) { cost += stretch_cost * source.known_in(gap.source) }
  if is_in_one_token(source, gap.source) { cost += stretch_cost * target.known_in(gap.target) }
  cost
}

fn cuts_between(source: Letters, target: Letters, i: Int, j: Int) -> Int {
  Int(source.is_inside_token(i)) + Int(target.is_inside_token(j))
}

fn is_in_one_token(letters: Letters, span: Span) -> Bool {
  for at in span.start..=span.end {
    if not letters.is_inside_token(at) { return false }
  }

  true
}
