// Gives each token of the joined list one label, from those that its windows have for it.

part of tokalign

// The windows that have this `token` of the joined list don't all give it the same label.
pub data Disagreement<L> {
  token: Size,
  // What each of those windows says, in order.
  votes: List<Vote<L>>,
  // The window whose label was taken.
  winner: Size,
}

// `token` is a position in the window.
pub data Vote<L> { window: Size, token: Size, label: L }

// There wasn't one list of labels for each window.
pub data WrongWindowCount { lists: Size, windows: Size }

WrongWindowCount is Shown {
  fn text(self) -> Text {
    "the number of lists of labels is {@lists}, but the number of windows is {@windows}"
  }
}

fn WindowAlignment.check_counts<L>(self, labels: [List<L>]) fails WrongWindowCount | BadWindow {
  if labels.size != @passages.size {
    fail WrongWindowCount { lists: labels.size, windows: @passages.size }
  }

  for window, passage in @passages {
    if labels[window].size != passage.window_size {
      count = WrongCount { labels: labels[window].size, tokens: passage.window_size }
      fail BadWindow { window, fault: :wrong_count(count) }
    }
  }
}

fn WindowAlignment.merged<L: Copy + Equal>(
  self,
  labels: [List<L>],
) -> (List<L>, List<Disagreement<L>>) {
  var merged = List<L>(), disagreements = List<Disagreement<L>>()
  for token in 0..@joined_tokens.size {
    windows = windows_with(@passages, single(token)) else panic("each token is from a passage")
    votes = @votes_on(token, windows, labels)
    winner = most_central(@passages, windows, token)
    merged.push(votes[winner - windows.start].label)
    if votes[1..].any(vote => vote.label != votes[0].label) {
      disagreements.push(Disagreement { token, votes, winner })
    }
  }

  (merged, disagreements)
}

fn WindowAlignment.votes_on<L: Copy>(
  self,
  token: Size,
  windows: Span,
  labels: [List<L>],
) -> List<Vote<L>> {
  var votes = List<Vote<L>>()
  for window in windows.start..windows.end {
    own = token + @passages[window].offset()
    votes.push(Vote { window, token: own, label: labels[window][own] })
  }

  votes
}
