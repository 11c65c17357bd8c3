import ./letters { letters_of }
import ./rules { Markup }

// The number of links that a run makes between two copies of "aß", with the ß cut in two.
fn link_count(start: Size, size: Size) -> Size {
  letters = letters_of(["a", "Ã", "Ł"], Markup.byte_level(), Rules {})
  var links = Links.new(3, 3)
  link_run(edit links, letters, letters, Run { source: start, target: start, size })
  links.all.size
}

test "a cut character's bytes are only paired if the run has all of its letters" {
  expect link_count(0, 3) == 3 and link_count(1, 2) == 2
  expect link_count(0, 2) == 2 and link_count(1, 1) == 1 and link_count(2, 1) == 1
}
