// Long texts in which every phrase comes up again and again, as in a log or a table.

import random { Rng }
import tokalign { Span, align }
import ./helpers { either_way, exactly, moved_positions, numbers, outcome, span, tokens }
import ./lists { positions }

const kinds_of_line: List<Text> = [
  "INFO request served from the cache in time .",
  "WARN request served from the origin too slowly .",
  "INFO user logged in with a password .",
  "INFO user logged out after a timeout .",
]

fn log(edit rng: Rng, line_count: Size) -> List<Text> {
  List
    .filled_by(line_count, _ => rng.below(kinds_of_line.size))
    .flat_map(at => tokens(kinds_of_line[at]))
}

fn all_of(list: [Text]) -> Span { span(0, list.size) }

test "an excerpt of a log is found in one piece" {
  var rng = random.new(1)
  source = log(edit rng, 400)
  excerpt = source[2000..2300]
  expect align(excerpt, source).move_span(all_of(excerpt), :refuse) == :exact(span(2000, 2300))
}

fn table_of_flags(edit rng: Rng, size: Size) -> List<Text> {
  List.filled_by(size, _ => if rng.below(2) == 0 { "true" } else { "false" })
}

fn repetitive(edit rng: Rng) -> List<Text> {
  match rng.below(4) {
    0 => log(edit rng, 150)
    1 => table_of_flags(edit rng, 1200)
    2 => log(edit rng, 12).repeat(12)
    else => table_of_flags(edit rng, 7).repeat(170)
  }
}

test "any excerpt is found in one piece, at the first place where it is" (seed: u64) {
  set_time_limit(120s)
  var rng = random.new(seed)
  text = repetitive(edit rng)
  excerpt = text[rng.below(text.size - 400)..][..=rng.below(400)]
  var first = 0
  while not text[first..].starts_with(excerpt) { first += 1 }
  expect outcome(either_way(text, excerpt))
    == exactly(positions(first, first + excerpt.size), text.size)
}

test "if any one passage is cut out, all that's left is matched" (seed: u64) {
  set_time_limit(120s)
  var rng = random.new(seed)
  text = repetitive(edit rng)
  start = rng.below(text.size - 400)
  rest = text[..start] + text[start + rng.below(400)..]
  expect moved_positions(either_way(text, rest)).misfits() == []
}

test "a log that lacks two passages doesn't slip between them" {
  var rng = random.new(2)
  source = log(edit rng, 400)
  rest = source[..500] + source[800..2000] + source[2300..]
  expect moved_positions(either_way(source, rest)).misfits() == []
}

test "the same slip in two places of a repeated line doesn't pull them together" {
  lines = tokens(kinds_of_line[0]).repeat(100)
  at = each(99, 720)
  (source, target) = (lines[..90] + ["7"] + lines[90..], lines[..at] + ["7"] + lines[at..])
  alignment = align(source, target)
  expect alignment.unmatched_source == [90] and alignment.unmatched_target == [at]
}

test "between any cuts in a log or a table, each token keeps its own place" (seed: u64) {
  set_time_limit(120s)
  var rng = random.new(seed), kept = List<Int>(), middles = List<Size>(), next = 0
  text = if rng.below(2) == 0 { log(edit rng, 400) } else { table_of_flags(edit rng, 3200) }
  for _ in 0..4 {
    next += rng.below(300)
    middles.push(kept.size + 200)
    kept.append(positions(next, next + 400))
    next += 400
  }

  moved = moved_positions(either_way(text, kept.map(at => copy text[at])))
  expect moved.misfits() == []

  // Beside a cut, the tokens may be the same as those at its other end.
  for middle in middles { expect moved.labels[middle] == :exact(kept[middle]) }
}

// It's some way from the ends and from the other's place, unless it's at that very place. Between
// differences that are close together, where a repeated passage goes on is still a guess.
fn with_stray(edit rng: Rng, text: [Text]) -> List<Text> {
  at = 20 * (1 + rng.below(text.size / 20 - 1))
  text[..at] + ["7"] + text[at..]
}

test "a stray token in each copy of a text unmatches no other" (seed: u64) {
  set_time_limit(120s)
  var rng = random.new(seed)
  text = repetitive(edit rng)
  (source, target) = (with_stray(edit rng, text), with_stray(edit rng, text))
  for token in moved_positions(align(source, target)).misfits() { expect target[token] == "7" }
}

test "an excerpt of a log doesn't start inside an earlier line's word" {
  line = "connected client alpha on port eighty after the usual handshake . "
  expect outcome(either_way(tokens("dis{line.repeat(6)}"), tokens(line.repeat(5))))
    == exactly(positions(11, 66), 66)
}

// Every line has the same letters as the excerpt's, but a few have more at one end.
test "an excerpt of any length goes to the first place where it cuts no token" (seed: u64) {
  set_time_limit(120s)
  var rng = random.new(seed)
  (line, count) = ("connected client alpha on port eighty", 1 + rng.below(30))
  lines = "{line} ".repeat(count).trim()
  text = tokens(
    List
        .filled_by(5, _ => match rng.below(5) {
          0 => "dis{lines} "
          1 => "{lines}one "
          2 => "re{lines}two "
          3 => "{line} "
          else => "7 "
        })
        .join("")
      + lines
  )

  excerpt = tokens(lines)
  var first = 0
  while not text[first..].starts_with(excerpt) { first += 1 }
  expect outcome(either_way(text, excerpt))
    == exactly(positions(first, first + excerpt.size), text.size)
}

test "an excerpt that has to end inside a word needn't start inside one too" {
  line = "connected client alpha on port eighty after the usual handshake . "
  count = each(1, 5, 50)
  excerpt = tokens("{line.repeat(count)} connected cli")
  alignment = either_way(tokens("dis{line.repeat(count + 2)}"), excerpt)
  last = 11 + excerpt.size - 1
  expect outcome(alignment).starts_with("{numbers(positions(11, last))} ~{last} /")
}

test "a long excerpt that cuts a token at both ends still goes to its first place" {
  line = "connected client alpha on port eighty after the usual handshake . "
  var excerpt = tokens("{line.repeat(6)} connected cli")
  excerpt[0] = "nected"
  expect outcome(either_way(tokens(line.repeat(12)), excerpt))
    == "~0 {numbers(positions(1, 67))} ~67 / {numbers(positions(68, 132))}"
}
