// Lists that lack whole tokens, where the tokens are much alike.

import random { Rng }
import ./helpers { either_way, exactly, moved_positions, outcome, span, tokens }
import ./lists { positions }

test "a file name that's cut out isn't grouped with the next" {
  folder = "projects/tokenizers/transformers/documentation/english/".repeat(each(1, 5))
  names = tokens("README LICENSE SECURITY ISSUES CONTRIBUTING").map(name => "{folder}{name}.md")
  alignment = either_way(names, names[..2] + names[3..])
  expect outcome(alignment) == "0 1 3 4 / 2"

  moved = alignment.move_tags(tokens("O O B-X B-Y O"), each(:widen, :narrow, :refuse))
  expect moved.tags == tokens("O O B-Y O")
  expect moved.misfits.map(misfit => (misfit.from, misfit.moved)) == [(span(2, 3), :unmatched)]
}

// Each is a token, and they only differ in a number, which may be far from both ends.
fn numbered_lines(edit rng: Rng, count: Size) -> List<Text> {
  line = "INFO org.apache.hadoop.hdfs.server.datanode.DataNode: Receiving block ".repeat(4)
  (start, end) = (line[..rng.below(line.size)], line[..rng.below(2) * rng.below(line.size)])
  var ids = positions(1000, 2000)
  rng.shuffle(edit ids)
  ids[..count].map(id => "{start}<{id}>{end}")
}

fn cut_out(edit rng: Rng, edit kept: List<Int>) {
  start = rng.below(kept.size)
  kept.remove_range(start, min(start + 1 + rng.below(4), kept.size))
}

test "if lines are cut out in one place, they're lost and the rest are exact, even in pieces" (
  seed: u64,
) {
  set_time_limit(120s)
  var rng = random.new(seed), kept = positions(0, 30), target = List<Text>(), labels = List<Int>()
  lines = numbered_lines(edit rng, kept.size)
  cut_out(edit rng, edit kept)
  is_in_pieces = each(false, true)
  for at in kept {
    target.append(if is_in_pieces { tokens(lines[at].replace(".", " . ")) } else { [lines[at]] })
    labels.grow_to(target.size, at)
  }

  expect outcome(either_way(lines, target)) == exactly(labels, lines.size)
}

test "if they're cut out in several places, no line has another's label as exact" (seed: u64) {
  set_time_limit(120s)
  var rng = random.new(seed), kept = positions(0, 30)
  lines = numbered_lines(edit rng, kept.size)
  for _ in 0..3 { cut_out(edit rng, edit kept) }

  moved = moved_positions(either_way(lines, kept.map(at => copy lines[at])))
  for at, line in kept {
    // Alone between two cuts, a line can look like the start of one neighbor and the end of
    // another.
    is_alone = not kept.has(line - 1) and not kept.has(line + 1) and 0 < at < kept.size - 1
    expect moved.labels[at] == :exact(line) or (is_alone and moved.misfits().has(at))
  }
}

test "a last line is found after a cut, though only its last letters tell it from those cut out" {
  start = "INFO org.apache.hadoop.hdfs.server.datanode.DataNode: Receiving block ".repeat(3)
  lines = positions(0, 9).map(at => "{start}{at}{at}")
  expect outcome(either_way(lines, lines[..2] + lines[3..6] + lines[8..])) == "0 1 3 4 5 8 / 2 6 7"
}
