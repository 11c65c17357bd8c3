// Two quick ways to find long runs that two texts share. Both look for a gram, which is `gram`
// letters in a row, and take time in proportion to the texts' sizes (times a logarithm, for one).
// The runs that they return are in order in both texts, and don't overlap.

import ./runs { Run }

// Where a gram of the target has been seen so far.
type Sighting = in_target(Size) | once_in_each(source: Size, target: Size) | repeated

// Builds runs around the grams that occur just once in each text. Those are seldom a coincidence,
// so this finds its way past an insertion of any size.
pub fn unique_anchors(source: [u32], target: [u32], gram: Size) -> List<Run> {
  var sightings = Map<[u32], Sighting>()
  for at in 0..=target.size - gram {
    edit sighting = sightings.get_or_insert(target[at..at + gram], :in_target(at))
    if sighting != :in_target(at) { sighting = :repeated }
  }

  for at in 0..=source.size - gram {
    if edit sightings.get(source[at..at + gram]) is some(sighting) {
      sighting = if sighting is :in_target(place) { :once_in_each(at, place) } else { :repeated }
    }
  }

  // A Map keeps its entries in the order that they were added, which is the target's.
  var pairs = List<(Size, Size)>()
  for _, sighting in sightings {
    if sighting is :once_in_each(i, j) { pairs.push((i, j)) }
  }

  var runs = List<Run>(), source_end = 0, target_end = 0
  for (i, j) in longest_rising(pairs) {
    if i < source_end or j < target_end { continue }
    before = source[source_end..i].common_suffix(target[target_end..j]).size
    after = source[i..].common_prefix(target[j..]).size
    runs.push(Run { source: i - before, target: j - before, size: before + after })
    (source_end, target_end) = (i + after, j + after)
  }

  runs
}

// Returns as many of the pairs as can be kept, in order, with their first parts rising.
fn longest_rising(pairs: [(Size, Size)]) -> List<(Size, Size)> {
  // ends[n] is the pair that ends the best chain of n + 1 so far.
  var ends = List<Size>(), previous = List<Size?>()
  for at, pair in pairs {
    size = ends.partition_point(end => pairs[end].0 < pair.0)
    previous.push(ends.get(size - 1))
    if size == ends.size { ends.push(at) } else { ends[size] = at }
  }

  var chain = List<(Size, Size)>(), next: Size? = ends.last()
  for _ in ends {
    at = next else panic("a chain has a pair for each of its ends")
    chain.push(pairs[at])
    next = previous[at]
  }

  chain.reverse()
  chain
}

// Reads both texts from the start, and after each difference goes on from the nearest gram that
// they share. This copes with a text that repeats itself, where no gram is unique.
pub fn nearest_anchors(source: [u32], target: [u32], gram: Size) -> List<Run> {
  var runs = List<Run>(), source_end = 0, target_end = 0
  while nearest_gram(source[source_end..], target[target_end..], gram) is some((ahead_i, ahead_j)) {
    (i, j) = (source_end + ahead_i, target_end + ahead_j)
    size = source[i..].common_prefix(target[j..]).size
    runs.push(Run { source: i, target: j, size })
    (source_end, target_end) = (i + size, j + size)
  }

  runs
}

fn nearest_gram(source: [u32], target: [u32], gram: Size) -> (Size, Size)? {
  var in_source = Map<[u32], Size>(), in_target = Map<[u32], Size>()
  for at in 0..=max(source.size, target.size) - gram {
    if source.slice(at, at + gram) is some(letters) {
      if in_target.get(letters) is some(place) { return (at, place) }
      _ = in_source.get_or_insert(letters, at)
    }

    if target.slice(at, at + gram) is some(letters) {
      if in_source.get(letters) is some(place) { return (place, at) }
      _ = in_target.get_or_insert(letters, at)
    }
  }

  none
}
