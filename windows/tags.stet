// Moves BIO tags from the document to all of its windows, or back, by way of the joined list.

part of tokalign

pub data TagsInWindows {
  windows: List<WindowTags>,
  // The entities that didn't move exactly to the joined list, in order.
  misfits: List<Misfit>,
  // The entities that are tagged in the joined list, but that no passage has all of. Each one's
  // `to` is its span in the joined list.
  never_whole: List<Entity>,
}

pub data WindowTags {
  // One for each of the window's tokens. Every entity begins with B-.
  tags: List<Text>,
  // The entities that the passage has only a part of. Each one's `to` is that part, in the window.
  clipped: List<Entity>,
}

// An entity whose span in the document is `from`.
pub data Entity { kind: Text, from: Span, to: Span }

// A clipped entity is tagged as far as the passage has it, unless `on_cut` is `:refuse`.
pub fn WindowAlignment.tags_to_windows(self, tags: [Text], on_cut: OnCut) -> TagsInWindows
    fails WrongCount | BadTag {
  if tags.size != @joined.source_size() {
    fail WrongCount { labels: tags.size, tokens: @joined.source_size() }
  }

  placed = @joined.placed(entities_in(tags), on_cut)
  tagged = tagged_entities(placed)
  TagsInWindows {
    windows: @passages.map(passage => window_tags(tagged, passage, on_cut)),
    misfits: placed.filter(entity => entity.moved is not :exact(_)),
    never_whole: tagged.filter(entity => windows_with(@passages, entity.to) is none),
  }
}

fn tagged_entities(placed: [Placed]) -> List<Entity> {
  var tagged = List<Entity>()
  for entity in placed {
    if entity.is_tagged and entity.moved.span() is some(to) {
      tagged.push(Entity { kind: entity.kind, from: entity.from, to })
    }
  }

  tagged
}

fn window_tags(entities: [Entity], passage: Passage, on_cut: OnCut) -> WindowTags {
  // Looking at every entity for each window would take quadratic time.
  first = entities.partition_point(entity => entity.to.end <= passage.in_joined.start)
  end = entities.partition_point(entity => entity.to.start < passage.in_joined.end)

  var tags = List<Text>.filled(passage.window_size, "O"), clipped = List<Entity>()
  for entity in entities[first..end] {
    to = passage.part_of(entity.to) else continue
    is_whole = is_within(entity.to, passage.in_joined)
    if not is_whole { clipped.push(Entity { ..entity, to }) }
    if is_whole or on_cut != :refuse { write_entity(edit tags, entity.kind, to) }
  }

  WindowTags { tags, clipped }
}

pub data TagsFromWindows {
  // How they moved from the joined list, so each misfit's `from` is a span of that.
  moved: MovedTags,
  disagreements: List<Disagreement<Text>>,
}

// Takes a tag for every token of every window, and only reads those in the passages.
pub fn WindowAlignment.tags_from_windows(self, tags: [List<Text>], on_cut: OnCut) -> TagsFromWindows
    fails WrongWindowCount | BadWindow {
  @check_counts(tags)

  // This comes before the merge, so that a bad tag fails even if it would be overruled.
  for window, passage in @passages {
    _ = entities_in(tags[window][passage.in_window.start..passage.in_window.end]) catch bad {
      token = passage.in_window.start + bad.token
      fail BadWindow { window, fault: :bad_tag(BadTag { ..bad, token }) }
    }
  }

  (merged, disagreements) = @merged(tags)
  moved = @back.move_tags(merged, on_cut) catch _ { panic("each joined token has one good tag") }
  TagsFromWindows { moved, disagreements }
}
