// Why the tokens of two matched letters are all in one group.

part of tokalign

proof fn matches_are_grouped(found: [Group], paired: Pairing) {
  require are_in_order(found, paired.links.source_size, paired.links.target_size)
  require keep_links_whole(found, paired.links.all)
  claim every run in paired.runs {
    every offset in 0..run.size {
      are_grouped(found, paired, run.source + offset, run.target + offset)
    }
  }

  claim if paired.source.codes == paired.target.codes {
    every at in 0..paired.source.codes.size { are_grouped(found, paired, at, at) }
  }

  prove every run in paired.runs {
    every offset in 0..run.size {
      are_grouped(found, paired, run.source + offset, run.target + offset)
    }
  } by {
    tied_tokens_are_grouped(
      found,
      paired.links,
      paired.source.owners[run.source + offset],
      paired.target.owners[run.target + offset],
    )
  }
}

// Some group has a link between the two spans, and none of its four edges can be inside them.
proof fn tied_tokens_are_grouped(found: [Group], linked: Links, sources: Span, targets: Span) {
  require are_in_order(found, linked.source_size, linked.target_size)
  require keep_links_whole(found, linked.all)
  require sources.start < sources.end, are_tied(linked.all, sources, targets)
  claim any group in found {
    is_within(sources, group.source) and is_within(targets, group.target)
  }

  if found.first_where(group => overlaps(group.source, sources) and overlaps(group.target, targets))
      is some(group) {
    edges_are_unbound(found, linked, group)
  }
}

proof fn edges_are_unbound(found: [Group], linked: Links, group: Group) {
  require are_in_order(found, linked.source_size, linked.target_size)
  require keep_links_whole(found, linked.all), found.has(group)
  claim not is_bound(linked.all, :source, group.source.start)
  claim not is_bound(linked.all, :source, group.source.end)
  claim not is_bound(linked.all, :target, group.target.start)
  claim not is_bound(linked.all, :target, group.target.end)
}

// A letter's group has the cut before it, and the only clean cut that it can have there is its
// start.
proof fn shared_edges_start_groups(found: [Group], paired: Pairing) {
  require every group in found { is_smallest(group, paired.links.all) }
  require if paired.source.codes == paired.target.codes {
    every at in 0..paired.source.codes.size { are_grouped(found, paired, at, at) }
  }

  claim if paired.source.codes == paired.target.codes {
    every at in 1..paired.source.codes.size { starts_group_if_edge(found, paired, at) }
  }

  if paired.source.codes == paired.target.codes {
    prove every at in 1..paired.source.codes.size { starts_group_if_edge(found, paired, at) } by {
      prove if is_clean_cut(
        paired.links.all,
        paired.source.owners[at].start,
        paired.target.owners[at].start,
      ) {
        not parts_a_link(
          paired.links.all,
          paired.source.owners[at].start,
          paired.target.owners[at].start,
        )
      }
    }
  }
}
