// Moves labels from the document to all of its windows, or back, by way of the joined list.

part of tokalign

pub data LabelsInWindows<L> {
  // For each window, one for each of its tokens. Those outside its passage are unmatched.
  windows: List<List<MovedLabel<L>>>,
  // The document's tokens whose labels reached no window.
  lost: List<Size>,
}

// A piece is first or later in the joined list, so a passage may start with one that's continued.
pub fn WindowAlignment.labels_to_windows<L: Copy + Equal>(
  self,
  labels: [L],
  pieces: Pieces = :all_pieces,
) -> LabelsInWindows<L> fails WrongCount {
  claim never panics
  claim succeeds == (labels.size == @joined.source_size())
  claim if succeeds {
    result.windows.size == @passages.size
      and result.lost == @joined.move_labels(labels, pieces).lost
  }

  claim if succeeds {
    every window, passage in @passages {
      are_in_window(result.windows[window], @joined.move_labels(labels, pieces).labels, passage)
    }
  }

  moved = @joined.move_labels(labels, pieces)
  LabelsInWindows {
    windows: @passages.map(passage => window_labels(moved.labels, passage)),
    lost: moved.lost,
  }
}

fn window_labels<L: Copy>(joined: [MovedLabel<L>], passage: Passage) -> List<MovedLabel<L>> {
  proved require fits(passage, joined.size)
  claim are_in_window(result, joined, passage)

  var labels = List<MovedLabel<L>>.filled(passage.in_window.start, :unmatched)
  labels.extend(joined[passage.in_joined.start..passage.in_joined.end])
  labels.grow_to(passage.window_size, :unmatched)
  labels
}

// Each token of the passage has its label from the joined list, and no other token has one.
spec fn are_in_window<L: Copy>(
  own: [MovedLabel<L>],
  joined: [MovedLabel<L>],
  passage: Passage,
) -> Bool {
  own.size == passage.window_size and every token, label in own {
    if passage.in_window.has(token) {
      joined.get(token - passage.in_window.start + passage.in_joined.start) is some(original)
        and identical(label, original)
    } else {
      label is :unmatched
    }
  }
}

pub data LabelsFromWindows<L> {
  // How they moved from the joined list, so those that are `lost` are positions in that.
  moved: MovedLabels<L>,
  disagreements: List<Disagreement<L>>,
}

// Takes a label for every token of every window, and only reads those in the passages.
pub fn WindowAlignment.labels_from_windows<L: Copy + Equal>(
  self,
  labels: [List<L>],
) -> LabelsFromWindows<L> fails WrongWindowCount | BadWindow {
  claim never panics
  claim succeeds == have_right_counts(labels, @passages)
  claim if succeeds {
    identical(result.moved, @back.move_labels(@merged(labels).0))
      and identical(result.disagreements, @merged(labels).1)
  }

  @check_counts(labels)
  (merged, disagreements) = @merged(labels)
  moved = @back.move_labels(merged) catch _ { panic("each joined token has one label") }
  LabelsFromWindows { moved, disagreements }
}
