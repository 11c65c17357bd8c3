// Moves a label for each source token to the target's tokens.

part of tokalign

// Which target tokens get labels. A later piece shares text with a source token that an earlier
// target token also shares text with, and `first_pieces` leaves those out.
pub type Pieces = all_pieces | first_pieces

// What one target token got from the source tokens that it shares text with.
pub type MovedLabel<L> =
  // They all have this label.
  | exact(L)
  // They all have this label, but one of them or the target token has text that the other list
  // lacks.
  | altered(L)
  // They disagree. Here is the label of each, in order.
  | conflict(List<L>)
  // There are none.
  | unmatched
  // It's a later piece, and only first pieces were asked for.
  | continued

// The token's label, if there's just one that it could have.
pub fn MovedLabel.label<L: Copy>(self) -> L? {
  claim (result is none) == (self is :conflict(_) | :unmatched | :continued)

  match self {
    :exact(label) | :altered(label) => label
    :conflict(_) | :unmatched | :continued => none
  }
}

pub data MovedLabels<L> {
  // One for each target token.
  labels: List<MovedLabel<L>>,
  // The source tokens whose labels reached no target token.
  lost: List<Size>,
}

// The target tokens whose labels aren't exact, apart from those that are continued.
pub fn MovedLabels.misfits(self) -> List<Size> {
  claim every token, label in @labels { result.has(token) == (label is not :exact(_) | :continued) }
  claim are_distinct_tokens(result, @labels.size)

  var tokens = List<Size>()
  for token, label in @labels {
    if label is not :exact(_) | :continued { tokens.push(token) }
  }

  tokens
}

// There wasn't one label for each source token.
pub data WrongCount { labels: Size, tokens: Size }

WrongCount is Shown {
  fn text(self) -> Text {
    "the number of labels is {@labels}, but the number of tokens is {@tokens}"
  }
}

// A token that the target cuts in pieces gives its label to each of them, or just to the first.
pub fn Alignment.move_labels<L: Copy + Equal>(
  self,
  labels: [L],
  pieces: Pieces = :all_pieces,
) -> MovedLabels<L> fails WrongCount {
  claim never panics
  claim succeeds == (labels.size == @source_size())
  claim if succeeds { result.labels.size == @target_size() }
  claim if succeeds and pieces == :all_pieces { result.lost == @unmatched_source }

  claim if succeeds {
    every token, moved in result.labels { is_faithful(moved, token, @pairing.links.all, labels) }
  }

  claim if succeeds {
    every token, moved in result.labels { tells_if_altered(moved, token, @pairing) }
  }

  // Later pieces are continued if that was asked for, and the choice changes no other token.
  claim if succeeds {
    every token, moved in result.labels {
      (moved is :continued)
          == (pieces == :first_pieces and follows_a_piece(@pairing.links.all, token))
        and (moved is :continued or identical(moved, @label_for(token, labels)))
    }
  }

  // With first pieces, each label goes to exactly one token, or else is listed as lost.
  claim if succeeds and pieces == :first_pieces {
    are_distinct_tokens(result.lost, @source_size()) and every source in 0..@source_size() {
      result.lost.has(source) == not any token in 0..@target_size() {
        gets_label(token, source, result.labels, @pairing.links.all)
      }
    }
  }

  claim if succeeds and pieces == :first_pieces {
    every source in 0..@source_size() {
      goes_to_one_at_most(source, result.labels, @pairing.links.all)
    }
  }

  if labels.size != @source_size() {
    fail WrongCount { labels: labels.size, tokens: @source_size() }
  }

  var moved = List<MovedLabel<L>>()
  for token in 0..@target_size() {
    is_continued = pieces == :first_pieces and @is_later_piece(token)
    moved.push(if is_continued { :continued } else { @label_for(token, labels) })
  }

  lost = if pieces == :first_pieces { @without_first_piece() } else { copy @unmatched_source }
  MovedLabels { labels: moved, lost }
}

// A token that isn't continued gets just what it gets when every piece is labelled.
pub proof fn first_pieces_keep_their_labels(alignment: Alignment, labels: [Int], token: Size) {
  require labels.size == alignment.source_size(), token < alignment.target_size()
  claim alignment.move_labels(labels, :first_pieces).labels[token] is :continued
    or alignment.move_labels(labels, :first_pieces).labels[token]
      == alignment.move_labels(labels).labels[token]
}

fn Alignment.is_later_piece(self, token: Size) -> Bool {
  claim result == follows_a_piece(@pairing.links.all, token)

  sources = @pairing.links.sources_of(token) else return false
  targets = @pairing.links.targets_of(sources) else return false
  prove any source in sources.start..sources.end {
    are_linked(@pairing.links.all, source, targets.start)
  } by {
    prove every link in @pairing.links.all {
      not overlaps(link.source, sources)
        or are_linked(@pairing.links.all, max(link.source.start, sources.start), link.target.start)
    }
  }

  targets.start < token
}

// The source tokens that are unmatched, or that begin inside a later piece of another, as "cd" does
// from "ab cd" to "a bc d".
fn Alignment.without_first_piece(self) -> List<Size> {
  claim are_distinct_tokens(result, @source_size())
  claim every source in 0..@source_size() {
    result.has(source) == not has_first_piece(@pairing.links, source)
  }

  var sources = List<Size>()
  for source in 0..@source_size() {
    targets = @pairing.links.targets_of(single(source))
    if targets is some(own) and not @is_later_piece(own.start) { continue }
    sources.push(source)
  }

  sources
}

fn Alignment.label_for<L: Copy + Equal>(self, token: Size, labels: [L]) -> MovedLabel<L> {
  require token < @target_size(), labels.size == @source_size()
  claim result is not :continued
  claim is_faithful(result, token, @pairing.links.all, labels)
  claim tells_if_altered(result, token, @pairing)

  sources = @pairing.links.sources_of(token) else return :unmatched
  own = labels[sources.start..sources.end]
  if own[1..].any(label => label != own[0]) { return :conflict(copy own) }
  if @is_altered(sources, single(token)) { :altered(own[0]) } else { :exact(own[0]) }
}

// The token has every label of the source tokens that it's linked to, and no other.
spec fn is_faithful<L: Copy + Equal>(
  moved: MovedLabel<L>,
  token: Int,
  links: [Link],
  labels: [L],
) -> Bool {
  match moved {
    :exact(label) | :altered(label) => links.any(link => link.target.has(token))
      and every source, own in labels { not are_linked(links, source, token) or own == label }
    :conflict(all) => (any label in all { label != all[0] })
      and (every source, own in labels { not are_linked(links, source, token) or all.has(own) })
      and every label in all {
        any source, own in labels { are_linked(links, source, token) and own == label }
      }
    :unmatched => not links.any(link => link.target.has(token))
    :continued => follows_a_piece(links, token)
  }
}

// The token shares text with a source token that an earlier target token also shares text with.
spec fn follows_a_piece(links: [Link], token: Int) -> Bool {
  any source: Int {
    are_linked(links, source, token)
      and any earlier in 0..token { are_linked(links, source, earlier) }
  }
}

spec fn has_first_piece(links: Links, source: Int) -> Bool {
  any token in 0..links.target_size {
    are_linked(links.all, source, token) and not follows_a_piece(links.all, token)
  }
}

// The source token's label is this token's, or is part of its conflict.
spec fn gets_label<L>(token: Int, source: Int, moved: [MovedLabel<L>], links: [Link]) -> Bool {
  are_linked(links, source, token)
    and moved.get(token) is some(:exact(_) | :altered(_) | :conflict(_))
}

spec fn goes_to_one_at_most<L>(source: Int, moved: [MovedLabel<L>], links: [Link]) -> Bool {
  every token in 0..moved.size {
    every earlier in 0..token {
      not (gets_label(earlier, source, moved, links) and gets_label(token, source, moved, links))
    }
  }
}

// A label that moved is altered if the token is, or any that it came from, and otherwise is exact.
spec fn tells_if_altered<L: Copy + Equal>(
  moved: MovedLabel<L>,
  token: Int,
  paired: Pairing,
) -> Bool {
  moved is :conflict(_) | :unmatched | :continued
    or (moved is :altered(_))
      == (is_altered(token, paired.target, paired.runs, :target)
        or any source in 0..paired.links.source_size {
          are_linked(paired.links.all, source, token)
            and is_altered(source, paired.source, paired.runs, :source)
        })
}
