// Places the ends of a list that was cut short near some unknown tokens.
//
// The searches let unknown tokens stand for any amount of text. In the middle of a list, what's on
// both sides holds them in place, but near an end they'd skip a whole book for a neater match. So
// an end is moved if that makes them *snug*, which is having some text, from no more tokens than
// there are of them. Otherwise they're *loose*.

import ./letters { Letters, unknown }
import ./places { places_of }
import ./runs { Run }
import ./span { Span, shifted }

// A small region beside a long text has no more phrases than this. Each may have to be looked for
// in all of the text, so a longer chain is only followed until that's been read `max_readings`
// times.
const max_phrases = 64
const max_readings = 8

// As many known letters in a row as the list has, and the number of unknown tokens before them.
data Phrase { letters: Span, unknowns: Size }

// The runs in here have `text` as their source and `list` as their target.
type Ends { text: read Letters, list: read Letters, phrases: List<Phrase>, token_ends: List<Size> }

// A place in the text for a phrase. It ends a chain of phrases, with snug unknown tokens between.
data Place {
  letters: Span,
  // The chain with the lowest rank is best, and then the one with the fewest edges inside tokens.
  rank: Int,
  cuts: Int = 0,
  // Which of the places for the phrase before is in the chain.
  previous: Size? = none,
}

fn Place.order(self) -> (Int, Int) { (@rank, @cuts) }

pub fn with_snug_ends(source: Letters, target: Letters, take runs: List<Run>) -> List<Run> {
  flipped = placed_in(source, target, runs).map(run => run.flipped())
  placed_in(target, source, flipped).map(run => run.flipped())
}

fn placed_in(text: Letters, list: Letters, take runs: List<Run>) -> List<Run> {
  if not list.codes.has(unknown) { return runs }
  phrases = phrases_of(list)
  if phrases.is_empty() { return runs }

  ends = Ends { text, list, phrases, token_ends: text.token_ends() }
  chains = ends.chains_from_anywhere()
  if chains.size == ends.phrases.size { return ends.with_both_moved(runs, chains) }
  ends.with_end_moved(ends.with_start_moved(runs, chains))
}

fn phrases_of(list: Letters) -> List<Phrase> {
  var phrases = List<Phrase>(), unknowns = 0
  for at, code in list.codes {
    if code == unknown {
      unknowns += 1
    } else if unknowns == 0 and edit phrases.last() is some(last) {
      last.letters.end += 1
    } else {
      phrases.push(Phrase { letters: Span { start: at, end: at + 1 }, unknowns })
      unknowns = 0
    }
  }

  phrases
}

// All of the list fits snugly somewhere, so neither end has to stay where it is. A chain's rank is
// the number of its ends that have loose unknown tokens beyond them.
fn Ends.with_both_moved(self, take runs: List<Run>, chains: [List<Place>]) -> List<Run> {
  (start, end) = @extent(runs)
  leading = @phrases[0].unknowns
  is_start_loose = @is_loose(leading, 0, start)

  // A list that starts where the text does was cut short at any unknown tokens that it ends with,
  // so those don't draw it to the text's end.
  starts_with_text = if leading == 0 { start == 0 } else { not is_start_loose }
  trailing = if starts_with_text {
    0
  } else {
    @list.codes.size - @phrases[@phrases.size - 1].letters.end
  }

  var last = copy chains[chains.size - 1]
  for edit place in last {
    place.rank += Int(@is_loose(trailing, place.letters.end, @text.codes.size))
  }

  best = last.find_min_by(place => place.order()) else panic("each phrase has a place")
  moved = @chain(chains, @phrases.size, best)
  rank = Int(is_start_loose) + Int(@is_loose(trailing, end, @text.codes.size))
  @chosen(runs, moved, are_outer_ones_snugger: last[best].rank < rank)
}

// Tries the longest of the chains that leads snugly to where the next phrase is matched.
fn Ends.with_start_moved(self, take runs: List<Run>, chains: [List<Place>]) -> List<Run> {
  for count in reverse 1..=chains.size {
    (next, places) = (@phrases[count], chains[count - 1])
    start = next.start_in(runs)
    orders =
      places.map(place => (@is_loose(next.unknowns, place.letters.end, start), place.order()))
    best = orders.find_min_by(order => order) else panic("each phrase has a place")
    (is_loose, _) = orders[best]
    if is_loose { continue }

    rest = within(runs, Span { start: next.letters.start, end: @list.codes.size })
    return @chosen(runs, @chain(chains[..count], count, best) + rest)
  }

  runs
}

// Tries the longest chain that leads from where some phrase is matched to the list's end. A chain's
// rank is its first phrase, and it starts from an empty place at the end of the one before.
fn Ends.with_end_moved(self, take runs: List<Run>) -> List<Run> {
  var chains: List<List<Place>> = [[]]
  for at in max(1, @phrases.size - max_phrases)..@phrases.size {
    edit before = chains[chains.size - 1]
    if @phrases[at - 1].end_in(runs) is some(end) {
      origin = Place { letters: Span { start: end, end }, rank: at }
      before.insert(before.partition_point(place => place.letters.end < end), origin)
    }

    chains.push(@places_after(before, @phrases[at]))
  }

  best = chains[chains.size - 1].find_min_by(place => place.order()) else return runs
  chain = @chain(chains, @phrases.size, best).filter(run => run.size > 0)
  @chosen(runs, within(runs, Span { start: 0, end: chain[0].target }) + chain)
}

// The unknown tokens between phrases count before those that are first or last in the list.
fn Ends.chosen(
  self,
  take runs: List<Run>,
  take moved: List<Run>,
  are_outer_ones_snugger: Bool = false,
) -> List<Run> {
  // If both ends stay where they are, the difference has nothing to do with being cut short.
  if @extent(moved) == @extent(runs) { return runs }
  gain = @loose_count(runs) - @loose_count(moved)
  if gain > 0 or (gain == 0 and are_outer_ones_snugger) { moved } else { runs }
}

// The places for each of the list's first phrases, as far as there are any.
fn Ends.chains_from_anywhere(self) -> List<List<Place>> {
  first = @phrases[0]
  var places = @copies_of(first, Span { start: 0, end: @text.codes.size }).map(letters => Place {
    letters,
    rank: Int(@is_loose(first.unknowns, 0, letters.start)),
    cuts: @text.cuts_at(letters),
  })

  var chains = List<List<Place>>(), letters_read = 0
  while not places.is_empty() {
    chains.push(places)
    next = @phrases.get(chains.size) else break
    letters_read += @room_after(places, next).size()
    if chains.size >= max_phrases and letters_read > max_readings * @text.codes.size { break }
    places = @places_after(places, next)
  }

  chains
}

// The places for a phrase that follow snugly on any of those before, each chained to the best.
fn Ends.places_after(self, before: [Place], phrase: Phrase) -> List<Place> {
  if before.is_empty() { return [] }

  // Only a text that's all repeats has more, and keeping them for each phrase could fill the
  // memory.
  max_places = 1024 + @text.codes.size / 16

  // The queue has those in reach that no later one beats, so the best is at its front.
  var places = List<Place>(), queue = Deque<Size>(), next = 0
  for letters in @copies_of(phrase, @room_after(before, phrase)) {
    while before.get(next) is some(place) and place.letters.end < letters.start {
      while queue.last() is some(last) and place.order() < before[last].order() { queue.pop_back() }
      queue.push_back(next)
      next += 1
    }

    while queue.first() is some(first)
        and @is_loose(phrase.unknowns, before[first].letters.end, letters.start) {
      queue.pop_front()
    }

    best = queue.first() else continue
    cuts = before[best].cuts + @text.cuts_at(letters)
    places.push(Place { letters, rank: before[best].rank, cuts, previous: best })
    if places.size == max_places { break }
  }

  places
}

// The part of the text that a phrase has to be in, to follow snugly on one of these places.
fn Ends.room_after(self, before: [Place], phrase: Phrase) -> Span {
  end = @reach(before[before.size - 1].letters.end, phrase.unknowns) + phrase.letters.size()
  Span { start: before[0].letters.end, end: min(end, @text.codes.size) }
}

fn Ends.copies_of(self, phrase: Phrase, room: Span) -> List<Span> {
  places_of(@list.codes_in(phrase.letters), @text.codes_in(room))
    .map(place => shifted(place, room.start))
}

// The runs of the chain that ends at one of the last places, which are for the phrase before `end`.
fn Ends.chain(self, chains: [List<Place>], end: Size, last: Size) -> List<Run> {
  var runs = List<Run>(), next: Size? = last
  for places in reverse chains {
    place = places[next else break]
    target = @phrases[end - 1 - runs.size].letters.start
    runs.push(Run { source: place.letters.start, target, size: place.letters.size() })
    next = place.previous
  }

  runs.reversed()
}

// Whether there are unknown tokens, and the text from `start` up to `end` wouldn't make them snug.
fn Ends.is_loose(self, unknowns: Int, start: Int?, end: Int?) -> Bool {
  unknowns > 0
    and not (start is some(from) and end is some(to) and from < to <= @reach(from, unknowns))
}

// Where the text's next `count` tokens end, the first being the one that has the letter at `start`.
fn Ends.reach(self, start: Int, count: Int) -> Int {
  first = @token_ends.partition_point(end => end <= start)
  @token_ends.get(first + count - 1) else @text.codes.size
}

// How many times the unknown tokens between two phrases are loose.
fn Ends.loose_count(self, runs: [Run]) -> Int {
  var count = 0
  for at in 1..@phrases.size {
    (before, after) = (@phrases[at - 1], @phrases[at])
    count += Int(@is_loose(after.unknowns, before.end_in(runs), after.start_in(runs)))
  }

  count
}

fn Ends.extent(self, runs: [Run]) -> (Int?, Int?) {
  (@phrases[0].start_in(runs), @phrases[@phrases.size - 1].end_in(runs))
}

// Where a phrase starts in the text and where it ends, if its letter there is matched.
fn Phrase.start_in(self, runs: [Run]) -> Int? { match_of(@letters.start, runs) }

fn Phrase.end_in(self, runs: [Run]) -> Int? {
  match_of(@letters.end - 1, runs).map(letter => letter + 1)
}

fn match_of(letter: Int, runs: [Run]) -> Int? {
  run = try runs.get(runs.partition_point(other => other.target + other.size <= letter))
  if run.target <= letter { run.source + letter - run.target } else { none }
}

// The parts of the runs that have these letters of the list.
fn within(runs: [Run], letters: Span) -> List<Run> {
  runs.filter_map(run => {
    (start, end) = (max(letters.start - run.target, 0), min(letters.end - run.target, run.size))
    if start < end { run.part(start, end) } else { none }
  })
}
