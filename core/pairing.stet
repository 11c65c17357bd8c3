// Goes from matched letters back to tokens.

import ./letters { Letters, letters_of_both, unknown }
import ./links { Link, Links }
import ./matching { matching_runs }
import ./rules { Rules }
import ./runs { Region, Run }
import ./span { Span, single }

// A token is altered if it has a letter that the other list lacks, or its text is unknown.
pub data Pairing { links: Links, is_source_altered: List<Bool>, is_target_altered: List<Bool> }
  where is_source_altered.size == links.source_size and is_target_altered.size == links.target_size

pub fn pair_tokens(source: [Text], target: [Text], rules: Rules) -> Pairing {
  claim result.links.source_size == source.size and result.links.target_size == target.size

  (source_letters, target_letters) = letters_of_both(source, target, rules)
  var links = Links.new(source.size, target.size)
  var is_source_matched = List.filled(source_letters.codes.size, false)
  var is_target_matched = List.filled(target_letters.codes.size, false)
  var rest = Region.whole(source_letters.codes.size, target_letters.codes.size)
  for run in matching_runs(source_letters, target_letters) {
    link_unknowns(edit links, source_letters, target_letters, rest.before(run))
    rest = rest.after(run)

    is_source_matched[run.source..][..run.size].fill(true)
    is_target_matched[run.target..][..run.size].fill(true)
    link_run(edit links, source_letters, target_letters, run)
  }

  link_unknowns(edit links, source_letters, target_letters, rest)

  Pairing {
    links,
    is_source_altered: altered_tokens(source_letters, is_source_matched, source.size),
    is_target_altered: altered_tokens(target_letters, is_target_matched, target.size),
  }
}

fn link_run(edit links: Links, source: Letters, target: Letters, run: Run) {
  var last: Link? = none
  for offset in 0..run.size {
    (i, j) = (run.source + offset, run.target + offset)
    link = Link { source: source.owners[i], target: target.owners[j] }
    if link == last { continue }
    last = link

    // Bytes only correspond if they're of the very same character, and all of it is matched.
    if source.cut_chars.get(i) is some(source_char)
        and target.cut_chars.get(j) is some(target_char)
        and source_char.char == target_char.char
        and offset + source_char.letter_count <= run.size {
      link_bytes(edit links, source_char.byte_owners, target_char.byte_owners)
    } else {
      links.add(link)
    }
  }
}

fn link_bytes(edit links: Links, source_owners: [Size], target_owners: [Size]) {
  for byte, source in source_owners {
    links.add(Link {
      source: single(source),
      target: single(target_owners[byte]),
      is_mid_char: byte > 0,
    })
  }
}

// If one side of a gap between runs is nothing but unknown tokens, they stand for the other side.
fn link_unknowns(edit links: Links, source: Letters, target: Letters, gap: Region) {
  if gap.source.size() == 0 or gap.target.size() == 0 { return }
  is_source_unknown = is_all_unknown(source, gap.source)
  if not is_source_unknown and not is_all_unknown(target, gap.target) { return }

  (sources, targets) = (source.tokens_in(gap.source), target.tokens_in(gap.target))
  known_count = if is_source_unknown { targets.size } else { sources.size }

  // At either end of the text a list may have been cut short, and an unknown token there mustn't
  // swallow all that the other list has left.
  is_enclosed = gap.follows_run and gap.precedes_run
  if sources.size == targets.size {
    for at, tokens in sources { links.add(Link { source: tokens, target: targets[at] }) }
  } else if is_enclosed or known_count == 1 {
    // These two make one group. Linking every pair would give every token all of the labels, which
    // in a long passage would take memory in proportion to its size squared.
    links.add(Link { source: covering(sources), target: targets[0] })
    links.add(Link { source: sources[sources.size - 1], target: covering(targets) })
  }
}

fn is_all_unknown(letters: Letters, gap: Span) -> Bool {
  letters.codes[gap.start..gap.end].all(code => code == unknown)
}

fn covering(spans: [Span]) -> Span {
  Span { start: spans[0].start, end: spans[spans.size - 1].end }
}

fn altered_tokens(letters: Letters, is_matched: [Bool], token_count: Size) -> List<Bool> {
  var is_altered = List.filled(token_count, false)
  for at, owners in letters.owners {
    if not is_matched[at] or letters.codes[at] == unknown {
      is_altered[owners.start..owners.end].fill(true)
    }
  }

  is_altered
}
