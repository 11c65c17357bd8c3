// Moves BIO tags, which are labels that spell out spans. Copying them a token at a time would turn
// each piece of a word into an entity of its own.

part of tokalign

pub data MovedTags {
  // One for each target token. Every entity begins with B-.
  tags: List<Text>,
  // The source's entities that didn't move exactly, in order.
  misfits: List<Misfit>,
}

pub data Misfit {
  // Such as PER.
  kind: Text,
  from: Span,
  moved: MovedSpan,
  // False if the entity was left out of the tags: it has no span, or else it was widened into a
  // token that the entity before it had taken.
  is_tagged: Bool,
}

// The source token's tag isn't O, or B- or I- followed by a kind.
pub data BadTag { token: Size, tag: Text }

BadTag is Shown {
  fn text(self) -> Text {
    "the tag of token {@token} is \"{@tag}\", and not O, B-KIND or I-KIND"
  }
}

pub fn Alignment.move_tags(self, tags: [Text], on_cut: OnCut) -> MovedTags
    fails WrongCount | BadTag {
  claim if succeeds {
    tags.size == @source_size() and result.tags.size == @target_size()
  }

  if tags.size != @source_size() {
    fail WrongCount { labels: tags.size, tokens: @source_size() }
  }

  var moved_tags = List<Text>.filled(@target_size(), "O"), misfits = List<Misfit>(), first_free = 0
  for (kind, from) in entities_in(tags) {
    moved = @move_span(from, on_cut) catch _ { panic("an entity is made of source tokens") }
    var is_tagged = false
    if moved.span() is some(to) and to.start >= first_free {
      moved_tags[to.start..to.end].fill("I-{kind}")
      moved_tags[to.start] = "B-{kind}"
      (is_tagged, first_free) = (true, to.end)
    }

    if moved is not :exact(_) { misfits.push(Misfit { kind, from, moved, is_tagged }) }
  }

  MovedTags { tags: moved_tags, misfits }
}

// An I- tag that has nothing of its kind to continue begins an entity, as it does in IOB1.
fn entities_in(tags: [Text]) -> List<(Str, Span)> {
  var entities = List<(Str, Span)>()
  for token, tag in tags {
    if tag == "O" { continue }
    (role, rest) = tag.cut('-')
    kind = rest else ""
    if kind.is_empty() or (role != "B" and role != "I") { fail BadTag { token, tag } }

    if role == "I"
        and edit entities.last() is some(last)
        and last.0 == kind
        and last.1.end == token {
      last.1.end += 1
    } else {
      entities.push((kind, single(token)))
    }
  }

  entities
}
