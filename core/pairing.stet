// Goes from matched letters back to tokens.

import ./letters { Letters, letters_of }
import ./links { Links }
import ./matching { matching_runs }
import ./rules { Rules }
import ./span { Span }

// A token is altered if it has a letter that the other list lacks.
pub data Pairing { links: Links, is_source_altered: List<Bool>, is_target_altered: List<Bool> }
  where is_source_altered.size == links.source_size and is_target_altered.size == links.target_size

pub fn pair_tokens(source: [Text], target: [Text], rules: Rules) -> Pairing {
  claim result.links.source_size == source.size and result.links.target_size == target.size

  source_letters = letters_of(source, rules.source, rules)
  target_letters = letters_of(target, rules.target, rules)
  var links = Links.new(source.size, target.size)
  var is_source_matched = List.filled(source_letters.codes.size, false)
  var is_target_matched = List.filled(target_letters.codes.size, false)
  for run in matching_runs(source_letters, target_letters) {
    is_source_matched[run.source..][..run.size].fill(true)
    is_target_matched[run.target..][..run.size].fill(true)
    for offset in 0..run.size {
      link_all(
        edit links,
        source_letters.owners[run.source + offset],
        target_letters.owners[run.target + offset],
      )
    }
  }

  Pairing {
    links,
    is_source_altered: altered_tokens(source_letters, is_source_matched, source.size),
    is_target_altered: altered_tokens(target_letters, is_target_matched, target.size),
  }
}

// Ties all of these tokens into one group.
fn link_all(edit links: Links, source: Span, target: Span) {
  links.add(source.start, target.start)
  links.add(source.end - 1, target.start)
  links.add(source.end - 1, target.end - 1)
}

fn altered_tokens(letters: Letters, is_matched: [Bool], token_count: Size) -> List<Bool> {
  var is_altered = List.filled(token_count, false)
  for at, owners in letters.owners {
    if not is_matched[at] { is_altered[owners.start..owners.end].fill(true) }
  }

  is_altered
}
