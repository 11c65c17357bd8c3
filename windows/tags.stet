// Moves BIO tags from the document to all of its windows, or back, by way of the joined list.

part of tokalign

pub data TagsInWindows {
  windows: List<WindowTags>,
  // The entities that didn't move exactly to the joined list, in order.
  misfits: List<Misfit>,
  // The entities that are tagged in the joined list, but that no passage has all of. Each one's
  // `to` is its span in the joined list.
  never_whole: List<Entity>,
}

pub data WindowTags {
  // One for each of the window's tokens. Every entity begins with B-.
  tags: List<Text>,
  // The entities that the passage has only a part of. Each one's `to` is that part, in the window.
  clipped: List<Entity>,
}

// A clipped entity is tagged as far as the passage has it, unless `on_cut` is `:refuse`.
pub fn WindowAlignment.tags_to_windows(self, tags: [Text], on_cut: OnCut) -> TagsInWindows
    fails WrongCount | BadTag {
  claim never panics
  claim succeeds == (tags.size == @joined.source_size() and entity_spans(tags) succeeds)
  claim if succeeds { result.misfits == @joined.move_tags(tags, on_cut).misfits }
  claim if succeeds {
    are_given_out(result, @joined.place_entities(tags, on_cut).tagged, @passages, on_cut)
  }

  Placement { tagged, misfits } = @joined.place_entities(tags, on_cut)
  TagsInWindows {
    windows: @passages.map(passage => window_tags(tagged, passage, on_cut)),
    misfits,
    never_whole: whole_in_none(tagged, @passages),
  }
}

fn whole_in_none(entities: [Entity], passages: [Passage]) -> List<Entity> {
  proved require layout.are_in_order(passages)
  claim never panics
  claim are_never_whole(result, entities, passages)

  var found = List<Entity>()
  for entity in entities {
    if windows_with(passages, entity.to) is none { found.push(entity) }
  }

  found
}

fn window_tags(entities: [Entity], passage: Passage, on_cut: OnCut) -> WindowTags {
  proved require are_in_turn(entities) and fits(passage, passage.in_joined.end)
  claim never panics
  claim are_tagged(result.tags, entities, passage, on_cut)
  claim are_clipped(result.clipped, entities, passage)

  // Looking at every entity for each window would take quadratic time.
  first = entities.partition_point(entity => entity.to.end <= passage.in_joined.start)
  end = entities.partition_point(entity => entity.to.start < passage.in_joined.end)

  var tags = List<Text>.filled(passage.window_size, "O"), clipped = List<Entity>()
  for entity in entities[first..end] {
    to = passage.part_of(entity.to) else continue
    is_whole = is_within(entity.to, passage.in_joined)
    if not is_whole { clipped.push(Entity { ..entity, to }) }
    if is_whole or on_cut != :refuse { write_entity(edit tags, entity.kind, to) }
  }

  WindowTags { tags, clipped }
}

spec fn are_given_out(
  got: TagsInWindows,
  entities: [Entity],
  passages: [Passage],
  on_cut: OnCut,
) -> Bool {
  got.windows.size == passages.size
    and (every window, own in got.windows {
      are_tagged(own.tags, entities, passages[window], on_cut)
        and are_clipped(own.clipped, entities, passages[window])
    })
    and are_never_whole(got.never_whole, entities, passages)
}

spec fn are_never_whole(found: [Entity], entities: [Entity], passages: [Passage]) -> Bool {
  (every entity in found { entities.has(entity) }) and every entity in entities {
    found.has(entity) == not any passage in passages { is_within(entity.to, passage.in_joined) }
  }
}

// Each entity has a B- tag and then I- tags all through the passage's part of it, unless it's
// clipped and refused. Every other tag is O.
spec fn are_tagged(tags: [Text], entities: [Entity], passage: Passage, on_cut: OnCut) -> Bool {
  tags.size == passage.window_size and every token, tag in tags {
    (tag == "O" or any entity in entities { tags_token(entity, token, passage, on_cut) })
      and every entity in entities {
        if tags_token(entity, token, passage, on_cut) {
          is_tag(
            tag,
            if tags_token(entity, token - 1, passage, on_cut) { 'I' } else { 'B' },
            entity.kind,
          )
        }
      }
  }
}

spec fn tags_token(entity: Entity, token: Int, passage: Passage, on_cut: OnCut) -> Bool {
  is_in_part(entity, token, passage)
    and (on_cut != :refuse or is_within(entity.to, passage.in_joined))
}

// This token of the window is in the passage, and is one of the entity's.
spec fn is_in_part(entity: Entity, token: Int, passage: Passage) -> Bool {
  passage.in_window.start <= token < passage.in_window.end
    and entity.to.start <= token - passage.in_window.start + passage.in_joined.start < entity.to.end
}

spec fn are_clipped(clipped: [Entity], entities: [Entity], passage: Passage) -> Bool {
  (every kept in clipped {
    any entity in entities { is_clipped_to(entity, kept, passage) }
  })
    and every entity in entities {
      not overlaps(entity.to, passage.in_joined)
        or is_within(entity.to, passage.in_joined)
        or any kept in clipped { is_clipped_to(entity, kept, passage) }
    }
}

spec fn is_clipped_to(entity: Entity, kept: Entity, passage: Passage) -> Bool {
  kept.kind == entity.kind
    and kept.from == entity.from
    and is_in_window(:clipped(kept.to), :exact(entity.to), passage)
}

pub data TagsFromWindows {
  // How they moved from the joined list, so each misfit's `from` is a span of that.
  moved: MovedTags,
  disagreements: List<Disagreement<Text>>,
}

// Takes a tag for every token of every window, and only reads those in the passages.
pub fn WindowAlignment.tags_from_windows(self, tags: [List<Text>], on_cut: OnCut) -> TagsFromWindows
    fails WrongWindowCount | BadWindow {
  claim never panics
  claim succeeds
    == (have_right_counts(tags, @passages)
      and every window, passage in @passages { has_good_tags(tags[window], passage) })
  claim if succeeds {
    result.moved == @back.move_tags(@merged(tags).0, on_cut)
      and identical(result.disagreements, @merged(tags).1)
  }

  @check_counts(tags)

  // This comes before the merge, so that a bad tag fails even if it would be overruled.
  for window, passage in @passages {
    _ = entity_spans(tags[window][passage.in_window.start..passage.in_window.end]) catch bad {
      token = passage.in_window.start + bad.token
      fail BadWindow { window, fault: :bad_tag(BadTag { ..bad, token }) }
    }
  }

  (merged, disagreements) = @merged(tags)
  moved = @back.move_tags(merged, on_cut) catch _ { panic("each joined token has one good tag") }
  TagsFromWindows { moved, disagreements }
}

spec fn has_good_tags(tags: [Text], passage: Passage) -> Bool {
  every token, tag in tags { not passage.in_window.has(token) or is_good_tag(tag) }
}
