// Finds all of one text in the other, letter for letter. That needs no guessing, however much the
// texts repeat themselves.
//
// It's asked for at two stages. `whole_excerpt` looks at the whole texts and their tokens, and its
// answer is final. `exact_anchors` only proposes anchors, whose ends are then matched again, so it
// can also take an excerpt that cuts a token at both ends, or one that lacks a passage.

import ./letters { Letters }
import ./places { places_of }
import ./runs { Run }

// All of the shorter text as one run, if no other match could be better.
pub fn whole_excerpt(source: Letters, target: Letters) -> Run? {
  if target.codes.size < source.codes.size {
    excerpt_in(source, target)
  } else {
    excerpt_in(target, source).map(run => run.flipped())
  }
}

// The first of the places that cut the fewest tokens. One that cuts a token at both ends is left to
// the searches, since two runs of whole tokens would be better.
fn excerpt_in(text: Letters, excerpt: Letters) -> Run? {
  size = excerpt.codes.size
  if size == 0 { return none }
  places = places_of(excerpt.codes, text.codes)
  best = try places.min_by(place => text.cuts_at(place))
  if text.cuts_at(best) < 2 { Run { source: best.start, target: 0, size } } else { none }
}

// All of the shorter text, at its first place in the other, or else around one passage that it
// lacks. If it's neither, there are no anchors.
pub fn exact_anchors(source: [u32], target: [u32]) -> List<Run> {
  if target.size <= source.size {
    exact_anchors_in(source, target)
  } else {
    exact_anchors_in(target, source).map(run => run.flipped())
  }
}

fn exact_anchors_in(text: [u32], excerpt: [u32]) -> List<Run> {
  if excerpt.is_empty() { return [] }
  if places_of(excerpt, text, limit: 1).first() is some(place) {
    return [Run { source: place.start, target: 0, size: excerpt.size }]
  }

  head = text.common_prefix(excerpt).size
  tail = text[head..].common_suffix(excerpt[head..]).size
  if head + tail < excerpt.size { return [] }
  runs = [
    Run { source: 0, target: 0, size: head },
    Run { source: text.size - tail, target: excerpt.size - tail, size: tail },
  ]

  runs.filter(run => run.size > 0)
}
