// Gives each token of the joined list one label, from those that its windows have for it.

part of tokalign

// The windows that have this `token` of the joined list don't all give it the same label.
pub data Disagreement<L> {
  token: Size,
  // What each of those windows says, in order.
  votes: List<Vote<L>>,
  // The window whose label was taken.
  winner: Size,
}

// `token` is a position in the window.
pub data Vote<L> { window: Size, token: Size, label: L }

// There wasn't one list of labels for each window.
pub data WrongWindowCount { lists: Size, windows: Size }

WrongWindowCount is Shown {
  fn text(self) -> Text {
    "the number of lists of labels is {@lists}, but the number of windows is {@windows}"
  }
}

fn WindowAlignment.check_counts<L>(self, labels: [List<L>]) fails WrongWindowCount | BadWindow {
  claim succeeds == have_right_counts(labels, @passages)

  if labels.size != @passages.size {
    fail WrongWindowCount { lists: labels.size, windows: @passages.size }
  }

  for window, passage in @passages {
    if labels[window].size != passage.window_size {
      count = WrongCount { labels: labels[window].size, tokens: passage.window_size }
      fail BadWindow { window, fault: :wrong_count(count) }
    }
  }
}

fn WindowAlignment.merged<L: Copy + Equal>(
  self,
  labels: [List<L>],
) -> (List<L>, List<Disagreement<L>>) {
  proved require have_right_counts(labels, @passages)
  claim never panics
  claim result.0.size == @joined_tokens.size
  claim every token, label in result.0 { is_most_central(label, token, labels, @passages) }
  claim every found in result.1 { is_true_report(found, labels, @passages) }
  claim are_all_told(result.1, result.0, labels, @passages)
  claim every at in 1..result.1.size { result.1[at - 1].token < result.1[at].token }

  var merged = List<L>(), disagreements = List<Disagreement<L>>()
  for token in 0..@joined_tokens.size {
    invariant merged.size == token
    invariant every found in disagreements {
      found.token < token and is_true_report(found, labels, @passages)
    }

    invariant are_all_told(disagreements, merged, labels, @passages)

    windows = windows_with(@passages, single(token)) else panic("each token is from a passage")
    votes = @votes_on(token, windows, labels)
    winner = most_central(@passages, windows, token)
    prove every window, passage in @passages {
      not passage.in_joined.has(token) or votes[window - windows.start].window == window
    }

    merged.push(votes[winner - windows.start].label)
    if votes[1..].any(vote => vote.label != votes[0].label) {
      disagreements.push(Disagreement { token, votes, winner })
    }
  }

  (merged, disagreements)
}

fn WindowAlignment.votes_on<L: Copy>(
  self,
  token: Size,
  windows: Span,
  labels: [List<L>],
) -> List<Vote<L>> {
  proved require have_right_counts(labels, @passages)
  proved require 0 <= windows.start < windows.end <= @passages.size
  proved require every window in windows.start..windows.end {
    @passages[window].in_joined.has(token)
  }

  claim never panics
  claim result.size == windows.size()
  claim every at, vote in result {
    vote.window == windows.start + at and is_true_vote(vote, token, labels, @passages)
  }

  var votes = List<Vote<L>>()
  for window in windows.start..windows.end {
    own = token + @passages[window].offset()
    votes.push(Vote { window, token: own, label: labels[window][own] })
  }

  votes
}

spec fn have_right_counts<L>(labels: [List<L>], passages: [Passage]) -> Bool {
  labels.size == passages.size
    and every window, passage in passages { labels[window].size == passage.window_size }
}

// The window's label for a token of the joined list, if its passage has that token.
spec fn label_in<L: Copy>(window: Int, token: Int, labels: [List<L>], passages: [Passage]) -> L? {
  passage = try passages.get(window)
  if not passage.in_joined.has(token) { return none }
  (try labels.get(window)).get(passage.in_window.start + token - passage.in_joined.start)
}

spec fn is_most_central<L: Copy>(
  label: L,
  token: Int,
  labels: [List<L>],
  passages: [Passage],
) -> Bool {
  any window in 0..passages.size {
    wins(window, token, passages)
      and label_in(window, token, labels, passages) is some(own)
      and identical(own, label)
  }
}

spec fn is_true_vote<L: Copy>(
  vote: Vote<L>,
  token: Int,
  labels: [List<L>],
  passages: [Passage],
) -> Bool {
  label_in(vote.window, token, labels, passages) is some(label)
    and identical(label, vote.label)
    and vote.token - passages[vote.window].in_window.start
      == token - passages[vote.window].in_joined.start
}

// The votes are those of all the token's windows, and they do differ.
spec fn is_true_report<L: Copy + Equal>(
  found: Disagreement<L>,
  labels: [List<L>],
  passages: [Passage],
) -> Bool {
  wins(found.winner, found.token, passages)
    and (any vote in found.votes { vote.label != found.votes[0].label })
    and (every vote in found.votes { is_true_vote(vote, found.token, labels, passages) })
    and every window, passage in passages {
      not passage.in_joined.has(found.token) or any vote in found.votes { vote.window == window }
    }
}

// No window's label is overruled by a different one, unless its token is reported.
spec fn are_all_told<L: Copy + Equal>(
  told: [Disagreement<L>],
  merged: [L],
  labels: [List<L>],
  passages: [Passage],
) -> Bool {
  every token, taken in merged {
    (any found in told { found.token == token }) or every window in 0..passages.size {
      if label_in(window, token, labels, passages) is some(own) { own == taken }
    }
  }
}
