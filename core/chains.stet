// Finds the places where a text has a list's phrases, with snug unknown tokens between them.
//
// Unknown tokens are *snug* if they have some text, from no more tokens than there are of them.
// Otherwise they're *loose*. A *chain* has a place in the text for each of some phrases in a row,
// such that the unknown tokens between each two are snug.

import ./letters { Letters, unknown }
import ./places { places_of }
import ./runs { Run }
import ./span { Span, shifted }

// A small region beside a long text has no more phrases than this. Each may have to be looked for
// in all of the text, so a longer chain is only followed until that's been read `max_readings`
// times.
const max_phrases = 64
const max_readings = 8

// As many known letters in a row as the list has, and the number of unknown tokens before them.
pub data Phrase { letters: Span, unknowns: Size }

// A list whose phrases are being fitted into a text. Its runs have the text as their source.
pub type Fitting {
  pub readonly text: read Letters,
  pub readonly list: read Letters,
  pub readonly phrases: List<Phrase>,
  token_ends: List<Size>,
}

// A copy of a phrase in the text, and the best chain that ends with it.
pub data Place {
  // Where the copy ends.
  end: Int,
  // The phrase that the chain starts with.
  first_phrase: Size = 0,
  // Whether the chain starts the list, and the unknown tokens before it are loose.
  is_start_loose: Bool = false,
  // How many edges of the chain's phrases are inside tokens.
  cuts: Int = 0,
  // Which of the places for the phrase before this one it follows on.
  previous: Size? = none,
}

// Of two chains that end with the same phrase, the one with the lower order is better.
pub fn Place.order(self) -> (Size, Bool, Int) { (@first_phrase, @is_start_loose, @cuts) }

// There's nothing to fit unless the list has both unknown tokens and known letters.
pub fn Fitting.of(text: Letters, list: Letters) -> Fitting? {
  if not list.codes.has(unknown) { return none }
  phrases = phrases_of(list)
  if phrases.is_empty() { return none }
  Fitting { text, list, phrases, token_ends: text.token_ends() }
}

fn phrases_of(list: Letters) -> List<Phrase> {
  var phrases = List<Phrase>(), unknowns = 0
  for at, code in list.codes {
    if code == unknown {
      unknowns += 1
    } else if unknowns == 0 and edit phrases.last() is some(last) {
      last.letters.end += 1
    } else {
      phrases.push(Phrase { letters: Span { start: at, end: at + 1 }, unknowns })
      unknowns = 0
    }
  }

  phrases
}

// Follows the chains that start with the list's first phrase, anywhere in the text. Returns the
// places for each phrase, as far as there are any.
pub fn Fitting.places_from_start(self) -> List<List<Place>> {
  first = @phrases[0]
  var places = @copies_of(first, Span { start: 0, end: @text.codes.size }).map(letters => Place {
    end: letters.end,
    is_start_loose: @is_loose(first.unknowns, 0, letters.start),
    cuts: @text.cuts_at(letters),
  })

  var by_phrase = List<List<Place>>(), letters_read = 0
  while not places.is_empty() {
    by_phrase.push(places)
    next = @phrases.get(by_phrase.size) else break
    letters_read += @room_after(places, next).size()
    if by_phrase.size >= max_phrases and letters_read > max_readings * @text.codes.size { break }
    places = @places_after(places, next)
  }

  by_phrase
}

// Follows the chains that start snugly after one of the list's last phrases, wherever these runs
// have that. Returns the places for each of the list's phrases.
pub fn Fitting.places_from_matches(self, runs: [Run]) -> List<List<Place>> {
  first = max(1, @phrases.size - max_phrases)
  var by_phrase = List.filled(first, List<Place>())
  for at in first..@phrases.size {
    edit before = by_phrase[at - 1]
    if @phrases[at - 1].end_in(runs) is some(end) {
      // This place is no part of its chain, which starts with the next phrase.
      matched = Place { end, first_phrase: at }
      before.insert(before.partition_point(place => place.end < end), matched)
    }

    by_phrase.push(@places_after(before, @phrases[at]))
  }

  by_phrase
}

// The places for a phrase that follow snugly on any of those before, each chained to the best.
fn Fitting.places_after(self, before: [Place], phrase: Phrase) -> List<Place> {
  if before.is_empty() { return [] }

  // Only a text that's all repeats has more, and keeping them for each phrase could fill the
  // memory.
  max_places = 1024 + @text.codes.size / 16

  // The queue has those in reach that no later one beats, so the best is at its front.
  var places = List<Place>(), queue = Deque<Size>(), next = 0
  for letters in @copies_of(phrase, @room_after(before, phrase)) {
    while before.get(next) is some(place) and place.end < letters.start {
      while queue.last() is some(last) and place.order() < before[last].order() { queue.pop_back() }
      queue.push_back(next)
      next += 1
    }

    while queue.first() is some(first)
        and @is_loose(phrase.unknowns, before[first].end, letters.start) {
      queue.pop_front()
    }

    best = queue.first() else continue
    cuts = before[best].cuts + @text.cuts_at(letters)
    places.push(Place { ..before[best], end: letters.end, cuts, previous: best })
    if places.size == max_places { break }
  }

  places
}

// The part of the text that a phrase has to be in, to follow snugly on one of these places.
fn Fitting.room_after(self, before: [Place], phrase: Phrase) -> Span {
  end = @reach(before[before.size - 1].end, phrase.unknowns) + phrase.letters.size()
  Span { start: before[0].end, end: min(end, @text.codes.size) }
}

fn Fitting.copies_of(self, phrase: Phrase, room: Span) -> List<Span> {
  places_of(@list.codes_in(phrase.letters), @text.codes_in(room))
    .map(place => shifted(place, room.start))
}

// A run for each phrase of the chain that ends at `last`, given the places for each phrase before.
pub fn Fitting.chain_to(self, last: Place, earlier: [List<Place>]) -> List<Run> {
  var runs = List<Run>(), place = last
  for at in reverse last.first_phrase..=earlier.size {
    letters = @phrases[at].letters
    runs.push(Run {
      source: place.end - letters.size(),
      target: letters.start,
      size: letters.size(),
    })

    if place.previous is some(previous) { place = earlier[at - 1][previous] }
  }

  runs.reversed()
}

// Whether there are unknown tokens, and the text from `start` up to `end` wouldn't make them snug.
pub fn Fitting.is_loose(self, unknowns: Int, start: Int?, end: Int?) -> Bool {
  unknowns > 0
    and not (start is some(from) and end is some(to) and from < to <= @reach(from, unknowns))
}

// Where the text's next `count` tokens end, the first being the one that has the letter at `start`.
fn Fitting.reach(self, start: Int, count: Int) -> Int {
  first = @token_ends.partition_point(end => end <= start)
  @token_ends.get(first + count - 1) else @text.codes.size
}

// Where a phrase starts in the text and where it ends, if its letter there is matched.
pub fn Phrase.start_in(self, runs: [Run]) -> Int? { match_of(@letters.start, runs) }

pub fn Phrase.end_in(self, runs: [Run]) -> Int? {
  match_of(@letters.end - 1, runs).map(letter => letter + 1)
}

fn match_of(letter: Int, runs: [Run]) -> Int? {
  run = try runs.get(runs.partition_point(other => other.target + other.size <= letter))
  if run.target <= letter { run.source + letter - run.target } else { none }
}
