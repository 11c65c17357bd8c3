// The terms that the searches for matching letters share.

import ./span { Side, Span }

// `size` letters that are the same in both texts, starting at these two places.
pub data Run { source: Size, target: Size, size: Size }

pub fn Run.start(self, side: Side) -> Size {
  if side == :source { @source } else { @target }
}

pub fn Run.flipped(self) -> Run { Run { source: @target, target: @source, size: @size } }

pub fn Run.region(self) -> Region {
  Region {
    source: Span { start: @source, end: @source + @size },
    target: Span { start: @target, end: @target + @size },
  }
}

// The run's letters from `start` up to `end`, counted from its first.
pub fn Run.part(self, start: Int, end: Int) -> Run {
  Run { source: @source + start, target: @target + start, size: end - start }
}

// The number of letters that this run has to lose from its start, to come after `earlier`.
pub fn Run.overlap(self, earlier: Run) -> Int {
  max(max(earlier.source - @source, earlier.target - @target) + earlier.size, 0)
}

// Whether this run takes in all of `earlier`'s letters in one text, and goes on past them.
pub fn Run.covers(self, earlier: Run) -> Bool { earlier.size <= @overlap(earlier) < @size }

// An anchor's margins are matched apart from its middle, which may split a character's letters.
pub fn joined(pieces: [Run]) -> List<Run> {
  var runs = List<Run>()
  for piece in pieces {
    if edit runs.last() is some(last)
        and last.source + last.size == piece.source
        and last.target + last.size == piece.target {
      last.size += piece.size
    } else {
      runs.push(piece)
    }
  }

  runs
}

// The runs are equal letters, and are in order in both texts.
pub spec fn are_matches(runs: [Run], source: [u32], target: [u32]) -> Bool {
  (every run in runs { is_match(run, source, target) }) and every j in 0..runs.size {
    every i in 0..j {
      runs[i].source + runs[i].size <= runs[j].source
        and runs[i].target + runs[i].size <= runs[j].target
    }
  }
}

pub spec fn is_match(run: Run, source: [u32], target: [u32]) -> Bool {
  run.source + run.size <= source.size
    and run.target + run.size <= target.size
    and source[run.source..run.source + run.size] == target[run.target..run.target + run.size]
}

pub fn passes_check(runs: [Run], source: [u32], target: [u32]) -> Bool {
  claim if result { are_matches(runs, source, target) }

  var source_end = 0, target_end = 0
  for run in runs {
    if run.source < source_end or run.target < target_end { return false }
    (source_end, target_end) = (run.source + run.size, run.target + run.size)
    if source_end > source.size or target_end > target.size { return false }
    if source[run.source..source_end] != target[run.target..target_end] { return false }
  }

  true
}

// A part of each text, whose letters are still to be matched.
pub data Region {
  source: Span,
  target: Span,
  // Whether the letters just before the region, and just after it, have been matched.
  follows_run: Bool = false,
  precedes_run: Bool = false,
}

pub fn Region.whole(source_size: Size, target_size: Size) -> Region {
  Region {
    source: Span { start: 0, end: source_size },
    target: Span { start: 0, end: target_size },
  }
}

// The number of letters in both of its sides together.
pub fn Region.size(self) -> Int { @source.size() + @target.size() }

// The parts of a region on each side of a run that lies within it.
pub fn Region.before(self, run: Run) -> Region {
  Region {
    source: Span { start: @source.start, end: run.source },
    target: Span { start: @target.start, end: run.target },
    follows_run: @follows_run,
    precedes_run: true,
  }
}

pub fn Region.after(self, run: Run) -> Region {
  Region {
    source: Span { start: run.source + run.size, end: @source.end },
    target: Span { start: run.target + run.size, end: @target.end },
    follows_run: true,
    precedes_run: @precedes_run,
  }
}

// What these runs leave of the region: a gap before each, and one after the last.
pub fn Region.gaps(self, runs: [Run]) -> List<Region> {
  var gaps = List<Region>(), rest = self
  for run in runs {
    gaps.push(rest.before(run))
    rest = rest.after(run)
  }

  gaps.push(rest)
  gaps
}

// At most `size` letters from the start of each side.
pub fn Region.first(self, size: Size) -> Region {
  Region {
    source: Span { start: @source.start, end: min(@source.start + size, @source.end) },
    target: Span { start: @target.start, end: min(@target.start + size, @target.end) },
    follows_run: @follows_run,
  }
}

// What's left if the letters before these places stay unmatched.
pub fn Region.skip_to(self, source: Int, target: Int) -> Region {
  Region {
    source: Span { start: source, end: @source.end },
    target: Span { start: target, end: @target.end },
    precedes_run: @precedes_run,
  }
}
