// Moves labels from the document to all of its windows, or back, by way of the joined list.

part of tokalign

pub data LabelsInWindows<L> {
  // For each window, one for each of its tokens. Those outside its passage are unmatched.
  windows: List<List<MovedLabel<L>>>,
  // The document's tokens whose labels reached no window.
  lost: List<Size>,
}

pub fn WindowAlignment.labels_to_windows<L: Copy + Equal>(self, labels: [L]) -> LabelsInWindows<L>
    fails WrongCount {
  moved = @joined.move_labels(labels)
  LabelsInWindows {
    windows: @passages.map(passage => window_labels(moved.labels, passage)),
    lost: moved.lost,
  }
}

fn window_labels<L: Copy>(joined: [MovedLabel<L>], passage: Passage) -> List<MovedLabel<L>> {
  var labels = List<MovedLabel<L>>.filled(passage.in_window.start, :unmatched)
  labels.extend(joined[passage.in_joined.start..passage.in_joined.end])
  labels.grow_to(passage.window_size, :unmatched)
  labels
}

pub data LabelsFromWindows<L> {
  // How they moved from the joined list, so those that are `lost` are positions in that.
  moved: MovedLabels<L>,
  disagreements: List<Disagreement<L>>,
}

// Takes a label for every token of every window, and only reads those in the passages.
pub fn WindowAlignment.labels_from_windows<L: Copy + Equal>(
  self,
  labels: [List<L>],
) -> LabelsFromWindows<L> fails WrongWindowCount | BadWindow {
  @check_counts(labels)
  (merged, disagreements) = @merged(labels)
  moved = @back.move_labels(merged) catch _ { panic("each joined token has one label") }
  LabelsFromWindows { moved, disagreements }
}
