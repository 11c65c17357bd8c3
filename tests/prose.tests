// Ordinary prose with words masked or left out, in which some phrases come up twice.

import ./helpers { either_way, numbers, outcome, positions, span, tokens }

const clauses = """
  or the modifications to produce it from the Program , in the form of source code under the terms of
  section 4 , provided that you also meet all of these conditions : a ) The work must carry prominent
  notices stating that you modified it , and giving a relevant date . b ) The work must carry
  prominent notices stating that it is released under this
  """

test "a few masks don't send a sentence's labels to the next" {
  (source, masks) = (tokens(clauses), [39, 42, 45, 51, 58, 63])
  var target = copy source
  for at in masks { target[at] = "[MASK]" }

  alignment = either_way(source, target)
  expect outcome(alignment)
    == positions(0, 68).map(at => if masks.has(at) { "~{at}" } else { "{at}" }).join(" ")
  expect alignment.move_span(span(40, 42), :refuse) == :exact(span(40, 42))
}

const peers = """
  Convey the object code using peer - to - peer transmission , provided you inform other peers where
  the object code and Corresponding Source of the work are being offered to the general public
  solely as a consequence of using peer - to - peer transmission to receive a copy likewise does not
  require acceptance . However , nothing other than this License grants you permission to propagate or
  modify any covered work . These actions infringe copyright
  """

test "an excerpt that lacks a word doesn't start in another passage" {
  source = tokens(peers)
  expect outcome(either_way(source, source[34..38] + source[39..]))
    == "34 35 36 37 {numbers(positions(39, 78))} / {numbers(positions(0, 34))} 38"
}
