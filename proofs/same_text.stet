// Why two spans have the same text if they're only linked to each other, and neither is altered.

part of tokalign

proof fn have_same_text(paired: Pairing, from: Span, to: Span) {
  require loses_nothing(paired.links.all, from, to), adds_nothing(paired.links.all, from, to)
  require not has_altered_source(paired, from), not has_altered_target(paired, to)
  claim text_of(paired.source, from) == text_of(paired.target, to)

  (source, target, all) = (paired.source, paired.target, paired.runs)
  prove every at, owners in source.owners {
    if overlaps(owners, from) { is_matched(at, all, :source) }
  } by {
    prove not is_altered(max(owners.start, from.start), source, all, :source)
  }

  prove every at, owners in target.owners {
    if overlaps(owners, to) { is_matched(at, all, :target) }
  } by {
    prove not is_altered(max(owners.start, to.start), target, all, :target)
  }

  start_the_same(paired, from, to, source.codes.size, target.codes.size)
}

// Walks back through both texts in step. A letter that's in no run is in neither span, and a pair
// that's matched is in both spans or in neither.
proof fn start_the_same(paired: Pairing, from: Span, to: Span, i: Int, j: Int) {
  require loses_nothing(paired.links.all, from, to), adds_nothing(paired.links.all, from, to)
  require every at, owners in paired.source.owners {
    not overlaps(owners, from) or is_matched(at, paired.runs, :source)
  }

  require every at, owners in paired.target.owners {
    not overlaps(owners, to) or is_matched(at, paired.runs, :target)
  }

  require 0 <= i <= paired.source.codes.size, 0 <= j <= paired.target.codes.size
  require every run in paired.runs { is_in_step(run, i, j) }
  claim text_before(paired.source, from, i) == text_before(paired.target, to, j)
  decreases i + j

  if i > 0 and not is_matched(i - 1, paired.runs, :source) {
    start_the_same(paired, from, to, i - 1, j)
  } else if j > 0 and not is_matched(j - 1, paired.runs, :target) {
    start_the_same(paired, from, to, i, j - 1)
  } else if i > 0 or j > 0 {
    are_both_in_or_out(
      paired.links.all,
      paired.source.owners[i - 1],
      paired.target.owners[j - 1],
      from,
      to,
    )
    start_the_same(paired, from, to, i - 1, j - 1)
  }
}

// As many of the run's letters are before `i` in the source as are before `j` in the target.
spec fn is_in_step(run: Run, i: Int, j: Int) -> Bool {
  min(max(i - run.source, 0), run.size) == min(max(j - run.target, 0), run.size)
}

proof fn are_both_in_or_out(links: [Link], sources: Span, targets: Span, from: Span, to: Span) {
  require are_tied(links, sources, targets)
  require loses_nothing(links, from, to), adds_nothing(links, from, to)
  claim overlaps(sources, from) == overlaps(targets, to)
}

proof fn unaltered_means_same(paired: Pairing) {
  claim (not paired.is_source_altered.has(true) and not paired.is_target_altered.has(true))
    == (paired.source.codes == paired.target.codes and not paired.source.codes.has(unknown))

  (source, target) = (paired.source, paired.target)
  if not paired.is_source_altered.has(true) and not paired.is_target_altered.has(true) {
    from = Span { start: 0, end: paired.links.source_size }
    to = Span { start: 0, end: paired.links.target_size }
    have_same_text(paired, from, to)
    all_tokens_have_all_letters(source, from.end, source.codes.size)
    all_tokens_have_all_letters(target, to.end, target.codes.size)
    prove every at, code in source.codes { code != unknown } by {
      prove not is_altered(source.owners[at].start, source, paired.runs, :source)
    }
  }
}

proof fn all_tokens_have_all_letters(letters: Letters, token_count: Size, end: Int) {
  require are_owned(letters, token_count), 0 <= end <= letters.codes.size
  claim text_before(letters, Span { start: 0, end: token_count }, end) == letters.codes[..end]
  decreases end

  if end > 0 { all_tokens_have_all_letters(letters, token_count, end - 1) }
}
