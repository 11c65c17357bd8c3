// Lists that lack whole tokens, where the tokens are much alike.

import ./helpers { either_way, outcome, span, tokens }

test "a file name that's cut out isn't grouped with the next" {
  folder = "projects/tokenizers/transformers/documentation/english/".repeat(each(1, 5))
  names = tokens("README LICENSE SECURITY ISSUES CONTRIBUTING").map(name => "{folder}{name}.md")
  alignment = either_way(names, names[..2] + names[3..])
  expect outcome(alignment) == "0 1 3 4 / 2"

  moved = alignment.move_tags(tokens("O O B-X B-Y O"), each(:widen, :narrow, :refuse))
  expect moved.tags == tokens("O O B-Y O")
  expect moved.misfits.map(misfit => (misfit.from, misfit.moved)) == [(span(2, 3), :unmatched)]
}
