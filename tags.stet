// Moves BIO tags, which are labels that spell out spans. Copying them a token at a time would turn
// each piece of a word into an entity of its own.

part of tokalign

pub data MovedTags {
  // One for each target token. Every entity begins with B-.
  tags: List<Text>,
  // The source's entities that didn't move exactly, in order.
  misfits: List<Misfit>,
}

pub data Misfit {
  // Such as PER.
  kind: Text,
  from: Span,
  moved: MovedSpan,
  // False if the entity was left out of the tags: it has no span, or else it was widened into a
  // token that the entity before it had taken.
  is_tagged: Bool,
}

// The source token's tag isn't O, or B- or I- followed by a kind.
pub data BadTag { token: Size, tag: Text }

BadTag is Shown {
  fn text(self) -> Text {
    "the tag of token {@token} is \"{@tag}\", and not O, B-KIND or I-KIND"
  }
}

// Every entity is placed, and those that didn't move exactly are the misfits.
type Placed = Misfit

pub fn Alignment.move_tags(self, tags: [Text], on_cut: OnCut) -> MovedTags
    fails WrongCount | BadTag {
  claim never panics
  claim succeeds == (tags.size == @source_size() and entities_in(tags) succeeds)
  claim if succeeds {
    result.tags.size == @target_size()
      and spell_out(result.tags, @placed(entities_in(tags), on_cut))
      and result.misfits
        == @placed(entities_in(tags), on_cut).filter(entity => entity.moved is not :exact(_))
  }

  if tags.size != @source_size() {
    fail WrongCount { labels: tags.size, tokens: @source_size() }
  }

  entities = @placed(entities_in(tags), on_cut)
  MovedTags {
    tags: tags_for(entities, @target_size()),
    misfits: entities.filter(entity => entity.moved is not :exact(_)),
  }
}

fn Alignment.placed(self, entities: [(Str, Span)], on_cut: OnCut) -> List<Placed> {
  proved require are_apart(entities, @source_size())
  claim never panics
  claim every entity in result {
    tagged_span(entity) is none
      or tagged_span(entity) is some(to) and 0 <= to.start < to.end <= @target_size()
  }

  claim result.size == entities.size
  claim every at, entity in result {
    entity.kind == entities[at].0
      and entity.from == entities[at].1
      and entity.moved == @move_span(entity.from, on_cut)
  }

  // An entity is tagged unless it has no span, or an earlier one has taken its first token.
  claim every at, entity in result { entity.is_tagged == has_room(entity.moved, result[..at]) }

  // That never happens to one that's exact, and so wouldn't be reported.
  claim every entity in result { entity.moved is not :exact(_) or entity.is_tagged }

  var placed = List<Placed>(), first_free = 0
  for at, (kind, from) in entities {
    invariant every done in placed {
      tagged_span(done) is none or tagged_span(done) is some(to) and to.end <= first_free
    }

    invariant first_free == 0
      or any done in placed { tagged_span(done) is some(to) and to.end == first_free }
    invariant first_free == 0
      or (at > 0
        and is_reached(
          @pairing.links.all,
          Span { start: 0, end: entities[at - 1].1.end },
          first_free - 1,
        ))

    moved = @move_span(from, on_cut) catch _ { panic("an entity is made of source tokens") }
    var is_tagged = false
    if moved.span() is some(to) and to.start >= first_free {
      (is_tagged, first_free) = (true, to.end)
    }

    placed.push(Placed { kind, from, moved, is_tagged })
  }

  placed
}

spec fn tagged_span(entity: Placed) -> Span? {
  if entity.is_tagged { entity.moved.span() } else { none }
}

spec fn has_room(moved: MovedSpan, earlier: [Placed]) -> Bool {
  moved.span() is some(to)
    and not any other in earlier { tagged_span(other) is some(taken) and taken.end > to.start }
}

fn tags_for(entities: [Placed], token_count: Size) -> List<Text> {
  proved require every at, entity in entities {
    entity.is_tagged == has_room(entity.moved, entities[..at])
  }

  claim result.size == token_count and spell_out(result, entities)

  var tags = List<Text>.filled(token_count, "O")
  for entity in entities {
    if entity.is_tagged and entity.moved.span() is some(to) {
      write_entity(edit tags, entity.kind, to)
    }
  }

  tags
}

fn write_entity(edit tags: [Text], kind: Str, to: Span) {
  tags[to.start..to.start + 1].fill("B-{kind}")
  tags[to.start + 1..to.end].fill("I-{kind}")
}

// Each tagged entity has a B- tag and then I- tags all through its span, and every other tag is O.
spec fn spell_out(tags: [Text], entities: [Placed]) -> Bool {
  every token, tag in tags {
    (tag == "O" or any entity in entities { tagged_span(entity) is some(to) and to.has(token) })
      and every entity in entities {
        if tagged_span(entity) is some(to) and to.has(token) {
          is_tag(tag, if token == to.start { 'B' } else { 'I' }, entity.kind)
        }
      }
  }
}

spec fn is_tag(tag: [u8], role: u8, kind: [u8]) -> Bool { tag == [role, '-'] + kind }

spec fn is_good_tag(tag: [u8]) -> Bool {
  tag == ['O'] or (tag.size > 2 and (tag[0] == 'B' or tag[0] == 'I') and tag[1] == '-')
}

spec fn are_apart(entities: [(Str, Span)], token_count: Int) -> Bool {
  (every entity in entities { 0 <= entity.1.start < entity.1.end <= token_count })
    and every at in 1..entities.size { entities[at - 1].1.end <= entities[at].1.start }
}

// An I- tag that has nothing of its kind to continue begins an entity, as it does in IOB1.
fn entities_in(tags: [Text]) -> List<(Str, Span)> {
  claim succeeds == every tag in tags { is_good_tag(tag) }
  claim if fails BadTag(bad) {
    bad.token < tags.size and bad.tag == tags[bad.token] and not is_good_tag(bad.tag)
  }

  claim if succeeds { are_apart(result, tags.size) }

  // No tag is skipped.
  claim if succeeds {
    every token, tag in tags {
      (tag == "O") == not result.any(entity => entity.1.has(token))
    }
  }

  var entities = List<(Str, Span)>()
  for token, tag in tags {
    if tag == "O" { continue }
    (role, rest) = tag.cut('-')
    kind = rest else ""
    if kind.is_empty() or (role != "B" and role != "I") { fail BadTag { token, tag } }

    if role == "I"
        and edit entities.last() is some(last)
        and last.0 == kind
        and last.1.end == token {
      last.1.end += 1
    } else {
      entities.push((kind, single(token)))
    }
  }

  entities
}
