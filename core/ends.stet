// Places the ends of a list that was cut short near some unknown tokens.
//
// The searches let unknown tokens stand for any amount of text. In the middle of a list, what's on
// both sides holds them in place, but near an end they'd skip a whole book for a neater match. So
// an end is moved to a chain (chains.stet), if that leaves fewer of them loose.

import ./chains { Fitting, Place }
import ./letters { Letters }
import ./runs { Run }
import ./span { Span }

pub fn with_snug_ends(source: Letters, target: Letters, take runs: List<Run>) -> List<Run> {
  flipped = placed_in(source, target, runs).map(run => run.flipped())
  placed_in(target, source, flipped).map(run => run.flipped())
}

// From here on, the runs have `text` as their source and `list` as their target.
fn placed_in(text: Letters, list: Letters, take runs: List<Run>) -> List<Run> {
  fitting = Fitting.of(text, list) else return runs
  places_by_phrase = fitting.places_from_start()
  if places_by_phrase.size == fitting.phrases.size {
    with_both_moved(fitting, runs, places_by_phrase)
  } else {
    with_end_moved(fitting, with_start_moved(fitting, runs, places_by_phrase))
  }
}

// All of the list fits snugly somewhere, so neither end has to stay where it is.
fn with_both_moved(
  fitting: Fitting,
  take runs: List<Run>,
  places_by_phrase: [List<Place>],
) -> List<Run> {
  outer = outer_unknowns(fitting, runs)
  last = fitting.phrases.size - 1
  best = places_by_phrase[last].min_by(place => {
    is_end_loose = fitting.is_loose(outer.trailing, place.end, fitting.text.codes.size)
    (Int(place.is_start_loose) + Int(is_end_loose), place.cuts)
  }) else panic("each phrase has a place")

  snugger(fitting, runs, fitting.chain_to(best, places_by_phrase[..last]), outer)
}

// Tries the longest of the chains that leads snugly to where the next phrase is matched.
fn with_start_moved(
  fitting: Fitting,
  take runs: List<Run>,
  places_by_phrase: [List<Place>],
) -> List<Run> {
  for at, places in reverse places_by_phrase {
    next = fitting.phrases[at + 1]
    start = next.start_in(runs)
    snug = places.filter(place => not fitting.is_loose(next.unknowns, place.end, start))
    best = snug.min_by(place => place.order()) else continue
    rest = within(runs, Span { start: next.letters.start, end: fitting.list.codes.size })
    return snugger(fitting, runs, fitting.chain_to(best, places_by_phrase[..at]) + rest)
  }

  runs
}

// Tries the longest chain that leads from where some phrase is matched to the list's end.
fn with_end_moved(fitting: Fitting, take runs: List<Run>) -> List<Run> {
  places_by_phrase = fitting.places_from_matches(runs)
  last = fitting.phrases.size - 1
  best = places_by_phrase[last].min_by(place => place.order()) else return runs
  chain = fitting.chain_to(best, places_by_phrase[..last])
  snugger(fitting, runs, within(runs, Span { start: 0, end: chain[0].target }) + chain)
}

// How many unknown tokens before a list's first phrase, and after its last, have a say in where it
// goes. None do unless all of the list can move.
data OuterUnknowns { leading: Int = 0, trailing: Int = 0 }

fn outer_unknowns(fitting: Fitting, runs: [Run]) -> OuterUnknowns {
  (first, last) = (fitting.phrases[0], fitting.phrases[fitting.phrases.size - 1])
  (leading, trailing) = (first.unknowns, fitting.list.codes.size - last.letters.end)

  // A list that starts where the text does was cut short at any unknown tokens that it ends with,
  // so those don't draw it to the text's end.
  start = first.start_in(runs)
  starts_with_text = if leading == 0 { start == 0 } else { not fitting.is_loose(leading, 0, start) }
  OuterUnknowns { leading, trailing: if starts_with_text { 0 } else { trailing } }
}

// Returns `moved` if it moves an end of the list and is less loose, and otherwise `runs`.
fn snugger(
  fitting: Fitting,
  take runs: List<Run>,
  take moved: List<Run>,
  outer: OuterUnknowns = OuterUnknowns {},
) -> List<Run> {
  // If both ends stay where they are, the difference has nothing to do with being cut short.
  if extent(fitting, moved) == extent(fitting, runs) { return runs }
  if looseness(fitting, moved, outer) < looseness(fitting, runs, outer) { moved } else { runs }
}

// How many times the unknown tokens between two phrases are loose, and then, to settle a tie, at
// how many of the list's ends the outer ones are.
fn looseness(fitting: Fitting, runs: [Run], outer: OuterUnknowns) -> (Int, Int) {
  var between = 0
  for at in 1..fitting.phrases.size {
    (before, after) = (fitting.phrases[at - 1], fitting.phrases[at])
    between += Int(fitting.is_loose(after.unknowns, before.end_in(runs), after.start_in(runs)))
  }

  (start, end) = extent(fitting, runs)
  is_start_loose = fitting.is_loose(outer.leading, 0, start)
  is_end_loose = fitting.is_loose(outer.trailing, end, fitting.text.codes.size)
  (between, Int(is_start_loose) + Int(is_end_loose))
}

// Where the list's known letters start and end in the text, if they're matched there.
fn extent(fitting: Fitting, runs: [Run]) -> (Int?, Int?) {
  phrases = fitting.phrases
  (phrases[0].start_in(runs), phrases[phrases.size - 1].end_in(runs))
}

// The parts of the runs that have these letters of the list.
fn within(runs: [Run], letters: Span) -> List<Run> {
  runs.filter_map(run => {
    (start, end) = (max(letters.start - run.target, 0), min(letters.end - run.target, run.size))
    if start < end { run.part(start, end) } else { none }
  })
}
