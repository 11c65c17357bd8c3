// Goes from matched letters back to tokens. This links the tokens of each run, and leaves the gaps
// between runs to unknowns.stet.

import ./letters { Letters, are_owned, are_rising, letters_of_both, starts_token, unknown }
import ./links { Link, Links, are_tied, ends_at, is_clean_cut }
import ./matching { matching_runs }
import ./rules { Rules }
import ./runs { Region, Run, are_matches }
import ./span { Side }
import ./unknowns { link_unknowns }

pub type Pairing {
  pub readonly links: Links,
  pub readonly is_source_altered: List<Bool>,
  pub readonly is_target_altered: List<Bool>,
  // What those were worked out from, which is only kept for the claims.
  pub readonly source: ProofOnly<Letters>,
  pub readonly target: ProofOnly<Letters>,
  pub readonly runs: ProofOnly<List<Run>>,
} where is_source_altered.size == links.source_size and is_target_altered.size == links.target_size
  claim are_owned(@source, @links.source_size) and are_owned(@target, @links.target_size)
  claim are_matches(@runs, @source.codes, @target.codes)
  claim if @source.codes == @target.codes {
    @runs.size == 1 and @runs[0] == Run { source: 0, target: 0, size: @source.codes.size }
  }
  claim if @source.codes == @target.codes {
    keeps_shared_edges(@links.all, @source, @target, @source.codes.size)
  }
  claim every run in @runs { is_linked(run, @links.all, @source, @target) }
  claim every token, flag in @is_source_altered {
    flag == is_altered(token, @source, @runs, :source)
  }
  claim every token, flag in @is_target_altered {
    flag == is_altered(token, @target, @runs, :target)
  }

// The tokens of each of the run's letters are linked to those of its match.
pub spec fn is_linked(run: Run, links: [Link], source: Letters, target: Letters) -> Bool {
  every offset in 0..run.size {
    source.owners.get(run.source + offset) is some(sources)
      and target.owners.get(run.target + offset) is some(targets)
      and are_tied(links, sources, targets)
  }
}

// Wherever both lists start a token at the same letter, up to `end`, no link reaches across.
pub spec fn keeps_shared_edges(links: [Link], source: Letters, target: Letters, end: Int) -> Bool {
  every at in 1..end {
    not (starts_token(source, at) and starts_token(target, at))
      or is_clean_cut(links, source.owners[at].start, target.owners[at].start)
  }
}

// A token is altered if it has a letter that the other list lacks, or its text is unknown.
pub spec fn is_altered(token: Int, letters: Letters, runs: [Run], side: Side) -> Bool {
  any at, owners in letters.owners {
    owners.has(token) and (letters.codes.get(at) == unknown or not is_matched(at, runs, side))
  }
}

pub spec fn is_matched(letter: Int, runs: [Run], side: Side) -> Bool {
  any run in runs { run.start(side) <= letter < run.start(side) + run.size }
}

pub fn pair_tokens(source: [Text], target: [Text], rules: Rules) -> Pairing {
  claim result.links.source_size == source.size and result.links.target_size == target.size
  claim identical(result.source, letters_of_both(source, target, rules).0)
  claim identical(result.target, letters_of_both(source, target, rules).1)

  (source_letters, target_letters) = letters_of_both(source, target, rules)
  runs = matching_runs(source_letters, target_letters)
  var links = Links.new(source.size, target.size)
  var rest = Region.whole(source_letters.codes.size, target_letters.codes.size)
  for at, run in runs {
    // Links are only ever added, so a run that's linked stays so.
    invariant every done in runs[..at] {
      is_linked(done, links.all, source_letters, target_letters)
    }

    // The same letters are one run, which leaves no gap for unknown tokens.
    invariant if at > 0 and source_letters.codes == target_letters.codes {
      rest.source.start == rest.source.end
        and keeps_shared_edges(links.all, source_letters, target_letters, source_letters.codes.size)
    }

    link_unknowns(edit links, source_letters, target_letters, rest.before(run))
    link_run(edit links, source_letters, target_letters, run)
    rest = rest.after(run)
  }

  link_unknowns(edit links, source_letters, target_letters, rest)

  Pairing {
    links,
    is_source_altered: altered_tokens(source_letters, runs, :source, source.size),
    is_target_altered: altered_tokens(target_letters, runs, :target, target.size),
    source: proof_only(source_letters),
    target: proof_only(target_letters),
    runs: proof_only(runs),
  }
}

// The same pairing, with the source and the target changing places.
pub fn Pairing.flipped(self) -> Pairing {
  claim identical(result.source, @target) and identical(result.target, @source)
  claim identical(result.links, @links.flipped())

  Pairing {
    links: @links.flipped(),
    is_source_altered: @is_target_altered,
    is_target_altered: @is_source_altered,
    source: @target,
    target: @source,
    runs: proof_only(@runs.map(run => run.flipped())),
  }
}

fn link_run(edit links: Links, source: Letters, target: Letters, run: Run) {
  proved require are_owned(source, links.source_size) and are_owned(target, links.target_size)
  proved require are_rising(source.owners) and are_rising(target.owners)
  claim is_linked(run, links.all, source, target)
  claim if run.source == 0 and run.target == 0 {
    keeps_shared_edges(links.all, source, target, run.size)
  }

  claim links.all.starts_with(old links.all)
  claim links.source_size == old links.source_size and links.target_size == old links.target_size

  var last: Link? = none
  for offset in 0..run.size {
    invariant links.all.starts_with(old links.all)
    invariant if last is some(done) {
      are_tied(links.all, done.source, done.target) and ends_at(links.all, done.source, done.target)
    }

    invariant if offset > 0 {
      last is some(done)
        and source.owners.get(run.source + offset - 1) == done.source
        and target.owners.get(run.target + offset - 1) == done.target
    }

    invariant if run.source == 0 and run.target == 0 {
      keeps_shared_edges(links.all, source, target, offset)
    }

    invariant is_linked(Run { ..run, size: offset }, links.all, source, target)

    (i, j) = (run.source + offset, run.target + offset)
    link = Link { source: source.owners[i], target: target.owners[j] }
    if link == last { continue }
    last = link

    // Bytes only correspond if they're of the very same character, and all of it is matched.
    if source.cut_chars.get(i) is some(source_char)
        and target.cut_chars.get(j) is some(target_char)
        and source_char.char == target_char.char
        and offset + source_char.letter_count <= run.size {
      links.add_bytes(source_char.byte_owners, target_char.byte_owners)
    } else {
      links.add(link)
    }
  }
}

fn altered_tokens(letters: Letters, runs: [Run], side: Side, token_count: Size) -> List<Bool> {
  proved require are_owned(letters, token_count)
  claim result.size == token_count
  claim every token, flag in result { flag == is_altered(token, letters, runs, side) }

  is_in_run = matched_letters(runs, side, letters.codes.size)
  var flags = List.filled(token_count, false)
  for at, owners in letters.owners {
    if not is_in_run[at] or letters.codes[at] == unknown {
      flags[owners.start..owners.end].fill(true)
    }
  }

  flags
}

fn matched_letters(runs: [Run], side: Side, letter_count: Size) -> List<Bool> {
  claim result.size == letter_count
  claim every letter, flag in result { flag == is_matched(letter, runs, side) }

  var flags = List.filled(letter_count, false)
  for run in runs {
    flags[run.start(side)..run.start(side) + run.size].fill(true)
  }

  flags
}
