// The terms that the searches for matching letters share.

import ./span { Span }

// `size` letters that are the same in both texts, starting at these two places.
pub data Run { source: Size, target: Size, size: Size }

// A part of each text, whose letters are still to be matched.
pub data Region {
  source: Span,
  target: Span,
  // Whether the letters just before the region, and just after it, have been matched.
  follows_run: Bool = false,
  precedes_run: Bool = false,
}
