// Long texts in which every phrase comes up again and again, as in a log or a table.

import random { Rng }
import tokalign { Span, align }
import ./helpers { span, tokens }

const log_lines: List<Text> = [
  "INFO request served from the cache in time .",
  "WARN request served from the origin too slowly .",
  "INFO user logged in with a password .",
  "INFO user logged out after a timeout .",
]

fn log(edit rng: Rng, line_count: Size) -> List<Text> {
  List.filled_by(line_count, _ => rng.below(log_lines.size)).flat_map(at => tokens(log_lines[at]))
}

fn all_of(list: [Text]) -> Span { span(0, list.size) }

test "an excerpt of a log is found in one piece" {
  var rng = random.new(1)
  source = log(edit rng, 400)
  excerpt = source[2000..2300]
  expect align(excerpt, source).move_span(all_of(excerpt), :refuse) == :exact(span(2000, 2300))
}
