// Quick ways to find long runs that two texts share. Each takes time about in proportion to the
// texts' sizes, and finds no run that's shorter than a gram, which is `gram` letters in a row.
// The runs that they return are in order in both texts. Where two would overlap, the later one
// loses its start, and what's left of it may be shorter.

import ./letters { unknown }
import ./runs { Run }

// A gram is rare if neither text has it more often than this. Taking only those that occur once
// goes wrong where a passage is repeated, as the few that are left there come from misspellings.
const max_repeats = 8

// The gram that starts at each place in the two texts, as a number below `count`. Equal numbers are
// equal letters. A place that can't be paired may have none.
data Grams { source: List<Size?>, target: List<Size?>, count: Size }

// Builds runs around as many rare grams as can be matched in order. Those are seldom a
// coincidence, so this finds its way past an insertion of any size.
pub fn rare_anchors(source: [u32], target: [u32], gram: Size) -> List<Run> {
  var runs = List<Run>(), latest = Run { source: 0, target: 0, size: 0 }
  for (i, j) in longest_rising(rare_pairs(source, target, gram)) {
    if i - latest.source == j - latest.target and i < latest.source + latest.size { continue }
    before = source[..i].common_suffix(target[..j]).size
    after = source[i..].common_prefix(target[j..]).size
    latest = Run { source: i - before, target: j - before, size: before + after }

    // Its first letters may have been matched with an earlier copy of themselves.
    while runs.last() is some(last) and latest.covers(last) { runs.pop() }
    overlap = runs.last().map(last => latest.overlap(last)) else 0
    if overlap < latest.size { runs.push(latest.part(overlap, latest.size)) }
  }

  runs
}

// Returns the places of each rare gram in the two texts, in every combination. They're in the
// source's order, and for one place in the source, against the target's.
fn rare_pairs(source: [u32], target: [u32], gram: Size) -> List<(Size, Size)> {
  var grams = Grams.of(source, target, gram), size = gram
  while grams.double_common(size) { size *= 2 }

  var last_place = List<Size?>.filled(grams.count, none), earlier_place = List<Size?>()
  for j, number in grams.target {
    earlier_place.push(if number is some(n) { replace(edit last_place[n], j) } else { none })
  }

  var pairs = List<(Size, Size)>()
  for i, number in grams.source {
    var place = last_place[number else continue]
    while place is some(j) {
      pairs.push((i, j))
      place = earlier_place[j]
    }
  }

  pairs
}

fn Grams.of(source: [u32], target: [u32], gram: Size) -> Grams {
  var numbers = Map<[u32], Size>(), grams = Grams { source: [], target: [], count: 0 }
  for j in 0..=target.size - gram {
    grams.target.push(numbers.get_or_insert(target[j..j + gram], numbers.size))
  }

  for i in 0..=source.size - gram { grams.source.push(numbers.get(source[i..i + gram])) }
  grams.count = numbers.size
  grams
}

// Joins each gram that both texts have, but that isn't rare, to the one `size` letters on. A log
// may have no rare phrase, and yet have rare series of lines. Returns false if there was no such
// gram.
fn Grams.double_common(edit self, size: Size) -> Bool {
  (in_source, in_target) = (tally(@source, @count), tally(@target, @count))
  is_common = List.filled_by(@count, number => {
    times = [in_source[number], in_target[number]]
    not times.has(0) and times.any(n => n > max_repeats)
  })

  if not is_common.has(true) { return false }

  var numbers = Map<(Size, Size), Size>()
  join_grams(edit @source, is_common, size, edit numbers)
  join_grams(edit @target, is_common, size, edit numbers)
  @count += numbers.size
  true
}

fn tally(grams: [Size?], count: Size) -> List<Size> {
  var times = List<Size>.filled(count, 0)
  for number in grams { times[number else continue] += 1 }
  times
}

// The joined grams are numbered on from those that there were.
fn join_grams(
  edit grams: [Size?],
  is_common: [Bool],
  size: Size,
  edit numbers: Map<(Size, Size), Size>,
) {
  for at in 0..grams.size {
    first = grams[at] else continue
    if not is_common[first] { continue }
    grams[at] = if at + size < grams.size and grams[at + size] is some(second) {
      numbers.get_or_insert((first, second), is_common.size + numbers.size)
    } else {
      none
    }
  }
}

// Returns as many of the pairs as can be kept, in order, with their second parts rising.
fn longest_rising(pairs: [(Size, Size)]) -> List<(Size, Size)> {
  // ends[n] is the pair that ends the best chain of n + 1 so far.
  var ends = List<Size>(), previous = List<Size?>()
  for at, pair in pairs {
    size = ends.partition_point(end => pairs[end].1 < pair.1)
    previous.push(ends.get(size - 1))
    if size == ends.size { ends.push(at) } else if pair.1 < pairs[ends[size]].1 { ends[size] = at }
  }

  var chain = List<(Size, Size)>(), next: Size? = ends.last()
  for _ in ends {
    at = next else panic("a chain has a pair for each of its ends")
    chain.push(pairs[at])
    next = previous[at]
  }

  chain.reverse()
  chain
}

// Reads both texts from the start, and after each difference goes on from the nearest gram that
// they share. This copes with a text that repeats itself, where no gram is rare.
pub fn nearest_anchors(source: [u32], target: [u32], gram: Size) -> List<Run> {
  var runs = List<Run>(), source_end = 0, target_end = 0
  while nearest_gram(source[source_end..], target[target_end..], gram) is some((ahead_i, ahead_j)) {
    (i, j) = (source_end + ahead_i, target_end + ahead_j)
    size = source[i..].common_prefix(target[j..]).size
    runs.push(Run { source: i, target: j, size })
    (source_end, target_end) = (i + size, j + size)
  }

  runs
}

// Returns where each text has it. An unknown token could be anything, so no gram begins with one.
pub fn nearest_gram(source: [u32], target: [u32], gram: Size) -> (Size, Size)? {
  var in_source = Map<[u32], Size>(), in_target = Map<[u32], Size>()
  for at in 0..=max(source.size, target.size) - gram {
    if source.slice(at, at + gram) is some(letters) and letters[0] != unknown {
      if in_target.get(letters) is some(place) { return (at, place) }
      _ = in_source.get_or_insert(letters, at)
    }

    if target.slice(at, at + gram) is some(letters) and letters[0] != unknown {
      if in_source.get(letters) is some(place) { return (place, at) }
      _ = in_target.get_or_insert(letters, at)
    }
  }

  none
}
