// Moves BIO tags, which are labels that spell out spans. Copying them a token at a time would turn
// each piece of a word into an entity of its own.

part of tokalign

pub data MovedTags {
  // One for each target token. Every entity begins with B-.
  tags: List<Text>,
  // The source's entities that didn't move exactly, in order.
  misfits: List<Misfit>,
}

// An entity that moved `from` a span of the source `to` a span of the target, or of a window.
pub data Entity { kind: Text, from: Span, to: Span }

// The report on an entity that didn't move exactly.
pub data Misfit {
  // Such as PER.
  kind: Text,
  from: Span,
  moved: MovedSpan,
  // False if the entity was left out of the tags: it has no span, or else it was widened into a
  // token that the entity before it had taken.
  is_tagged: Bool,
}

// The source token's tag isn't O, or B- or I- followed by a kind.
pub data BadTag { token: Size, tag: Text }

BadTag is Shown {
  fn text(self) -> Text {
    "the tag of token {@token} is \"{@tag}\", and not O, B-KIND or I-KIND"
  }
}

// What became of the source's entities. One that's tagged but didn't move exactly is in both lists.
data Placement { tagged: List<Entity>, misfits: List<Misfit> }

pub fn Alignment.move_tags(self, tags: [Text], on_cut: OnCut) -> MovedTags
    fails WrongCount | BadTag {
  claim never panics
  claim succeeds == (tags.size == @source_size() and entity_spans(tags) succeeds)
  claim if succeeds {
    result.tags.size == @target_size()
      and spell_out(result.tags, @place_entities(tags, on_cut).tagged)
      and result.misfits == @place_entities(tags, on_cut).misfits
  }

  Placement { tagged, misfits } = @place_entities(tags, on_cut)
  MovedTags { tags: tags_for(tagged, @target_size()), misfits }
}

fn Alignment.place_entities(self, tags: [Text], on_cut: OnCut) -> Placement
    fails WrongCount | BadTag {
  claim never panics
  claim succeeds == (tags.size == @source_size() and entity_spans(tags) succeeds)
  claim if succeeds { are_in_turn(result.tagged) }

  // Each tagged entity is one of the source's, and is where its span moved to.
  claim if succeeds {
    every entity in result.tagged {
      entity_spans(tags).has(entity.from)
        and is_kind_of(entity.kind, entity.from, tags)
        and @move_span(entity.from, on_cut).span() == entity.to
        and 0 <= entity.to.start < entity.to.end <= @target_size()
    }
  }

  // An entity is tagged unless it has no span, or an earlier one has taken its first token.
  claim if succeeds {
    every from in entity_spans(tags) {
      is_among(from, result.tagged) == has_room(from, @move_span(from, on_cut), result.tagged)
    }
  }

  // That never happens to one that's exact, and so wouldn't be reported.
  claim if succeeds {
    every from in entity_spans(tags) {
      @move_span(from, on_cut) is not :exact(_) or is_among(from, result.tagged)
    }
  }

  // The misfits are just the entities that aren't exact, in order, and say what became of them.
  claim if succeeds {
    result.misfits.map(misfit => misfit.from)
      == entity_spans(tags).filter(from => @move_span(from, on_cut) is not :exact(_))
  }

  claim if succeeds {
    every misfit in result.misfits {
      is_kind_of(misfit.kind, misfit.from, tags)
        and misfit.moved == @move_span(misfit.from, on_cut)
        and misfit.is_tagged == is_among(misfit.from, result.tagged)
    }
  }

  if tags.size != @source_size() {
    fail WrongCount { labels: tags.size, tokens: @source_size() }
  }

  spans = entity_spans(tags)
  var tagged = List<Entity>(), misfits = List<Misfit>(), first_free = 0
  for at, from in spans {
    invariant every done in tagged { done.to.end <= first_free }
    invariant first_free == 0 or any done in tagged { done.to.end == first_free }
    invariant first_free == 0
      or (at > 0
        and is_reached(
          @pairing.links.all,
          Span { start: 0, end: spans[at - 1].end },
          first_free - 1,
        ))

    // What's claimed above holds of the entities so far.
    invariant every done in tagged { at > 0 and done.from.start < spans[at - 1].end }
    invariant every done in misfits { at > 0 and done.from.start < spans[at - 1].end }
    invariant every done in spans[..at] {
      is_among(done, tagged) == has_room(done, @move_span(done, on_cut), tagged)
    }

    invariant every done in spans[..at] {
      @move_span(done, on_cut) is not :exact(_) or is_among(done, tagged)
    }

    invariant misfits.map(misfit => misfit.from)
      == spans[..at].filter(done => @move_span(done, on_cut) is not :exact(_))
    invariant every done in misfits {
      done.moved == @move_span(done.from, on_cut) and done.is_tagged == is_among(done.from, tagged)
    }

    kind = kind_of(tags[from.start])
    moved = @move_span(from, on_cut) catch _ { panic("an entity is made of source tokens") }
    var is_tagged = false
    if moved.span() is some(to) and to.start >= first_free {
      tagged.push(Entity { kind, from, to })
      (is_tagged, first_free) = (true, to.end)
    }

    if moved is not :exact(_) { misfits.push(Misfit { kind, from, moved, is_tagged }) }
  }

  Placement { tagged, misfits }
}

spec fn is_among(from: Span, entities: [Entity]) -> Bool {
  any entity in entities { entity.from == from }
}

spec fn has_room(from: Span, moved: MovedSpan, tagged: [Entity]) -> Bool {
  moved.span() is some(to)
    and not any other in tagged { other.from.start < from.start and other.to.end > to.start }
}

spec fn is_kind_of(kind: [u8], from: Span, tags: [Text]) -> Bool {
  tags.get(from.start) is some(tag) and (is_tag(tag, 'B', kind) or is_tag(tag, 'I', kind))
}

// No entity is empty, and each ends before the next starts.
spec fn are_in_turn(entities: [Entity]) -> Bool {
  every j, entity in entities {
    entity.to.start < entity.to.end and every i in 0..j { entities[i].to.end <= entity.to.start }
  }
}

fn tags_for(entities: [Entity], token_count: Size) -> List<Text> {
  proved require are_in_turn(entities)
  claim result.size == token_count and spell_out(result, entities)

  var tags = List<Text>.filled(token_count, "O")
  for entity in entities { write_entity(edit tags, entity.kind, entity.to) }
  tags
}

fn write_entity(edit tags: [Text], kind: Str, to: Span) {
  tags[to.start..to.start + 1].fill("B-{kind}")
  tags[to.start + 1..to.end].fill("I-{kind}")
}

// Each entity has a B- tag and then I- tags all through its span, and every other tag is O.
spec fn spell_out(tags: [Text], entities: [Entity]) -> Bool {
  every token, tag in tags {
    (tag == "O" or any entity in entities { entity.to.has(token) }) and every entity in entities {
      if entity.to.has(token) {
        is_tag(tag, if token == entity.to.start { 'B' } else { 'I' }, entity.kind)
      }
    }
  }
}

spec fn is_tag(tag: [u8], role: u8, kind: [u8]) -> Bool { tag == [role, '-'] + kind }

spec fn is_good_tag(tag: [u8]) -> Bool {
  tag == ['O'] or (tag.size > 2 and (tag[0] == 'B' or tag[0] == 'I') and tag[1] == '-')
}

spec fn are_apart(spans: [Span], token_count: Int) -> Bool {
  (every from in spans { 0 <= from.start < from.end <= token_count }) and every j, later in spans {
    every i in 0..j { spans[i].end <= later.start }
  }
}

// An I- tag that has nothing of its kind to continue begins an entity, as it does in IOB1.
fn entity_spans(tags: [Text]) -> List<Span> {
  claim succeeds == every tag in tags { is_good_tag(tag) }
  claim if fails BadTag(bad) {
    bad.token < tags.size and bad.tag == tags[bad.token] and not is_good_tag(bad.tag)
  }

  claim if succeeds { are_apart(result, tags.size) }

  // No tag is skipped.
  claim if succeeds {
    every token, tag in tags { (tag == "O") == not result.any(from => from.has(token)) }
  }

  var spans = List<Span>()
  for token, tag in tags {
    if tag == "O" { continue }
    if tag.size <= 2 or not (tag.starts_with("B-") or tag.starts_with("I-")) {
      fail BadTag { token, tag }
    }

    if tag.starts_with("I-")
        and edit spans.last() is some(last)
        and last.end == token
        and kind_of(tags[last.start]) == kind_of(tag) {
      last.end += 1
    } else {
      spans.push(single(token))
    }
  }

  spans
}

// What comes after a tag's B- or I-.
fn kind_of(tag: Str) -> Str { tag[2..] }
