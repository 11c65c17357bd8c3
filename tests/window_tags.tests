import random
import tokalign {
  BadTag, BadWindow, Disagreement, Entity, Misfit, OnCut, Span, TagsFromWindows, Vote,
  WindowAlignment, WrongCount, WrongWindowCount, align, align_windows,
}
import ./helpers { bert, span, tokens }
import ./window_helpers { aligned_trip, all_passage, drawn_windows, trip }

// The tags of the trip's windows, given those of their passages.
fn trip_tags(passages: [Text]) -> List<List<Text>> {
  passages.map(passage => tokens("O O O O {passage} O"))
}

const people_and_places = tokens("B-PER O B-LOC I-LOC O B-LOC O")

test "a clipped entity is tagged as far as the passage has it" {
  moved = aligned_trip().tags_to_windows(people_and_places, each(OnCut.widen, :narrow))
  expect moved.windows.map(window => window.tags)
    == trip_tags(["B-PER I-PER O B-LOC", "B-LOC I-LOC O B-LOC", "O B-LOC I-LOC O"])
}

test "a clipped entity is left out if that was chosen" {
  moved = aligned_trip().tags_to_windows(people_and_places, :refuse)
  expect moved.windows.map(window => window.tags)
    == trip_tags(["B-PER I-PER O O", "B-LOC I-LOC O O", "O B-LOC I-LOC O"])
}

test "each window lists the entities that it clips, whatever was chosen" {
  moved = aligned_trip().tags_to_windows(people_and_places, each(OnCut.all))
  expect moved.windows[0].clipped == [Entity { kind: "LOC", from: span(2, 4), to: span(7, 8) }]
  expect moved.windows[1].clipped == [Entity { kind: "LOC", from: span(5, 6), to: span(7, 8) }]
  expect moved.windows[2].clipped == [] and moved.misfits == [] and moved.never_whole == []
}

test "an entity that's whole in no window is listed, and each part begins with B-" {
  moved = aligned_trip().tags_to_windows(tokens("O B-X I-X I-X O O O"), :widen)
  expect moved.windows.map(window => window.tags)
    == trip_tags(["O O B-X I-X", "B-X I-X O O", "O O O O"])
  expect moved.windows[0].clipped == [Entity { kind: "X", from: span(1, 4), to: span(6, 8) }]
  expect moved.windows[1].clipped == [Entity { kind: "X", from: span(1, 4), to: span(4, 6) }]
  expect moved.windows[2].clipped == [] and moved.misfits == []
  expect moved.never_whole == [Entity { kind: "X", from: span(1, 4), to: span(2, 5) }]
}

test "a misfit is listed once, and one that's left out isn't clipped" {
  windows = [all_passage("oslo-new"), all_passage("oslo-new", 1), all_passage("york")]
  alignment = align_windows(tokens("Oslo - New York"), windows)
  moved = alignment.tags_to_windows(tokens("B-A O B-B I-B"), :widen)
  expect moved.windows.map(window => window.tags.join(" ")) == ["B-A", "B-A", "O"]
  expect moved.windows.all(window => window.clipped == []) and moved.never_whole == []
  expect moved.misfits == [
    Misfit { kind: "A", from: span(0, 1), moved: :widened(span(0, 1)), is_tagged: true },
    Misfit { kind: "B", from: span(2, 4), moved: :widened(span(0, 2)), is_tagged: false },
  ]
}

test "with no windows, every entity is a misfit" {
  moved = align_windows(trip(), []).tags_to_windows(people_and_places, :widen)
  expect moved.windows == [] and moved.misfits.size == 3 and moved.never_whole == []
}

test "the document's tags are checked as they are without windows" {
  expect aligned_trip().tags_to_windows(["O"], :widen) fails WrongCount { labels: 1, tokens: 7 }
  expect aligned_trip().tags_to_windows(tokens("O O ? O O O O"), :widen) fails BadTag {
    token: 2,
    tag: "?",
  }
}

// Each entity's kind is the position where it starts, so that it can be found wherever it goes.
fn drawn_entities(edit rng: random.Rng, size: Size) -> List<Text> {
  var tags = List<Text>()
  for token in 0..size {
    if rng.below(2) == 0 and tags.last() is some(last) and last != "O" {
      tags.push("I{last[1..]}")
    } else {
      tags.push(if rng.below(3) == 0 { "O" } else { "B-{token}" })
    }
  }

  tags
}

// The tokens that have this kind.
fn place_of(kind: Str, tags: [Text]) -> Span {
  first = tags.find_where(tag => tag.ends_with("-{kind}")) else return span(0, 0)
  span(first, first + tags.count(tag => tag.ends_with("-{kind}")))
}

test "each window gets its part of the joined list's entities, and clips those it lacks a part of" (
  seed: u64,
) {
  var rng = random.new(seed)
  drawn = drawn_windows(edit rng)
  (tags, on_cut) = (drawn_entities(edit rng, drawn.document.tokens.size), each(OnCut.all))
  whole = align(drawn.document.tokens, drawn.joined.tokens, drawn.rules).move_tags(tags, on_cut)
  entities = whole.tags.filter(tag => tag.starts_with("B-")).map(tag => {
    Entity { kind: tag[2..], from: place_of(tag[2..], tags), to: place_of(tag[2..], whole.tags) }
  })

  moved = drawn.aligned().tags_to_windows(tags, on_cut)
  var never_whole = copy entities
  for window, origins in drawn.origins {
    copied = origins.map(origin => if origin is some(at) { copy whole.tags[at] } else { "O" })
    var expected = List<Text>.filled(origins.size, "O"), clipped = List<Entity>()
    for entity in entities {
      to = place_of(entity.kind, copied)
      is_whole = to.size() == entity.to.size()
      if is_whole { never_whole.retain(other => other != entity) }
      if not is_whole and to.size() > 0 { clipped.push(Entity { ..entity, to }) }
      if not is_whole and on_cut == :refuse { continue }
      for at in to.start..to.end {
        expected[at] = if at == to.start { "B-{entity.kind}" } else { "I-{entity.kind}" }
      }
    }

    expect moved.windows[window].tags == expected and moved.windows[window].clipped == clipped
  }

  expect moved.windows.size == drawn.windows.size
  expect moved.misfits == whole.misfits and moved.never_whole == never_whole
}

fn there_and_back(alignment: WindowAlignment, tags: [Text]) -> TagsFromWindows {
  in_windows = alignment.tags_to_windows(tags, :widen).windows.map(window => window.tags)
  alignment.tags_from_windows(in_windows, :widen)
}

test "tags come back from the windows as they were" {
  back = there_and_back(aligned_trip(), people_and_places)
  expect back.moved.tags == people_and_places
  expect back.moved.misfits == [] and back.disagreements == []
}

test "an entity that's whole in no window comes back whole, and the windows disagree" {
  tags = tokens("O B-X I-X I-X O O O")
  back = there_and_back(aligned_trip(), tags)
  votes: List<Vote<Text>> = [
    Vote { window: 0, token: 7, label: "I-X" },
    Vote { window: 1, token: 4, label: "B-X" },
  ]
  expect back.moved.tags == tags and back.moved.misfits == []
  expect back.disagreements == [Disagreement { token: 3, votes, winner: 0 }]
}

test "an entity that's cut between passages with no overlap comes back as two" {
  alignment = align_windows(tokens("New York"), [all_passage("new"), all_passage("york")])
  back = there_and_back(alignment, ["B-X", "I-X"])
  expect back.moved.tags == ["B-X", "B-X"] and back.disagreements == []
}

test "an entity that one window refuses can come back short, though another has it whole" {
  windows = [all_passage("at new york city"), all_passage("york city now", 2)]
  alignment = align_windows(tokens("at New York City now"), windows, bert())
  there = alignment.tags_to_windows(tokens("O B-LOC I-LOC I-LOC O"), :refuse)
  in_windows = there.windows.map(window => window.tags)
  expect in_windows == [tokens("O B-LOC I-LOC I-LOC"), tokens("O O O")] and there.never_whole == []

  back = alignment.tags_from_windows(in_windows, :refuse)
  expect back.moved.tags == tokens("O B-LOC I-LOC O O") and back.moved.misfits == []
  expect back.disagreements.map(found => found.token) == [2, 3]
}

test "a bad tag fails even if it would be overruled, but isn't read outside a passage" {
  var tags = trip_tags(["O O O O", "O O O O", "O O O O"])
  tags[1][1] = "?"
  tags[1][8] = "?"
  expect aligned_trip().tags_from_windows(tags, :widen).moved.tags == tokens("O O O O O O O")

  at = each(4..8)
  tags[1][at] = "?"
  expected = BadWindow { window: 1, fault: :bad_tag(BadTag { token: at, tag: "?" }) }
  expect aligned_trip().tags_from_windows(tags, :widen) fails BadWindow(e) and e == expected
  expect "{expected}" == "window 1: the tag of token {at} is \"?\", and not O, B-KIND or I-KIND"
}

test "going back, there has to be a tag for every token of every window" {
  tags = trip_tags(["? O O O", "O O O O", "O O O"])
  expect aligned_trip().tags_from_windows(tags, :widen) fails BadWindow {
    window: 2,
    fault: :wrong_count(WrongCount { labels: 8, tokens: 9 }),
  }

  expect aligned_trip().tags_from_windows(tags[..2], :widen) fails WrongWindowCount {
    lists: 2,
    windows: 3,
  }
}

test "tags come back from the joined list, as a search of every window would merge them" (
  seed: u64,
) {
  var rng = random.new(seed)
  (drawn, on_cut, stock) = (drawn_windows(edit rng), each(OnCut.all), tokens("O B-X I-X I-Y"))
  tags = drawn.origins.map(origins => origins.map(origin => {
    if origin is none { "?" } else { copy stock[rng.below(stock.size)] }
  }))

  (merged, disagreements) = drawn.merged(tags)
  flipped = align(drawn.document.tokens, drawn.joined.tokens, drawn.rules).flipped()
  back = drawn.aligned().tags_from_windows(tags, on_cut)
  expect back.disagreements == disagreements and back.moved == flipped.move_tags(merged, on_cut)
}

test "if the passages all overlap, cutting the list into windows changes no tag that comes back" (
  seed: u64,
) {
  var rng = random.new(seed)
  drawn = drawn_windows(edit rng)
  if drawn.windows.count(window => window.overlap == 0) > 1 { return }
  (alignment, tags) = (drawn.aligned(), drawn_entities(edit rng, drawn.document.tokens.size))
  in_joined = alignment.joined.move_tags(tags, :widen).tags
  expect there_and_back(alignment, tags).moved
    == alignment.joined.flipped().move_tags(in_joined, :widen)
}
