// The terms that the searches for matching letters share.

import ./span { Span }

// `size` letters that are the same in both texts, starting at these two places.
pub data Run { source: Size, target: Size, size: Size }

// The number of letters that this run has to lose from its start, to come after `earlier`.
pub fn Run.overlap(self, earlier: Run) -> Int {
  max(max(earlier.source - @source, earlier.target - @target) + earlier.size, 0)
}

// Whether this run takes in all of `earlier`'s letters in one text, and goes on past them.
pub fn Run.covers(self, earlier: Run) -> Bool { earlier.size <= @overlap(earlier) < @size }

// A part of each text, whose letters are still to be matched.
pub data Region {
  source: Span,
  target: Span,
  // Whether the letters just before the region, and just after it, have been matched.
  follows_run: Bool = false,
  precedes_run: Bool = false,
}

pub fn Region.whole(source_size: Size, target_size: Size) -> Region {
  Region {
    source: Span { start: 0, end: source_size },
    target: Span { start: 0, end: target_size },
  }
}

// The parts of a region on each side of a run that lies within it.
pub fn Region.before(self, run: Run) -> Region {
  Region {
    source: Span { start: @source.start, end: run.source },
    target: Span { start: @target.start, end: run.target },
    follows_run: @follows_run,
    precedes_run: true,
  }
}

pub fn Region.after(self, run: Run) -> Region {
  Region {
    source: Span { start: run.source + run.size, end: @source.end },
    target: Span { start: run.target + run.size, end: @target.end },
    follows_run: true,
    precedes_run: @precedes_run,
  }
}

// At most `size` letters from the start of each side.
pub fn Region.first(self, size: Size) -> Region {
  Region {
    source: Span { start: @source.start, end: min(@source.start + size, @source.end) },
    target: Span { start: @target.start, end: min(@target.start + size, @target.end) },
    follows_run: @follows_run,
  }
}

// What's left if the letters before these places stay unmatched.
pub fn Region.skip_to(self, source: Int, target: Int) -> Region {
  Region {
    source: Span { start: source, end: @source.end },
    target: Span { start: target, end: @target.end },
    precedes_run: @precedes_run,
  }
}
