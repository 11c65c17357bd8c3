// Takes a second look wherever an anchor may have pinned the wrong copy of a phrase.
//
// Such an anchor parts the words beside it from their place in the other text, so it leaves letters
// over in both. A text that only lacks or masks some words leaves them over in just one.

import ./budget { Budget }
import ./letters { Letters }
import ./runs { Region, Run, joined }
import ./scoring { rough_score }
import ./span { Span }

// In matched letters. A long section can undo a long mistake, and a short one fits in the table.
const section_sizes = [8192, 2048, 512, 128, 64]

// A mistake leaves a gap of about its own size, though stray matches may break that up. So a
// section is left to the shorter ones if it's over this many times as long as its widest gap.
const max_size_per_gap = 32

// A gap inside a token that's no wider than this is just a respelling.
const max_slip = 2

// A gap that's at least this wide may be a jump from one copy of a phrase to another.
const min_jump = 20

// A suspect jump is doubted as much as this many letters that are left over. That's just enough for
// a second look.
const jump_doubt = 1

// A region, and the runs that have been found in it.
data Section { region: Region, runs: List<Run> }

// Calls `rematch` on the doubtful sections, and keeps its runs wherever they score higher.
pub fn mended(
  source: Letters,
  target: Letters,
  take runs: List<Run>,
  rematch: fn(Region) -> List<Run>,
) -> List<Run> {
  var whole = Section { region: Region.whole(source.codes.size, target.codes.size), runs }
  var budget = Budget.new(whole.region, whole.runs, longest_section: section_sizes[0])
  for size in section_sizes {
    if whole.doubt(source, target) == 0 { break }
    if size < section_sizes[0] { whole.trim(size) }
    if not whole.has_gap_for(size) { continue }

    // What's at the edge of a section the first time is in the middle of one the second.
    for first_size in [size, size / 2] {
      budget.start_pass(whole.region)
      var sections = whole.cut_up(first_size, size)
      mend_pass(edit sections, edit budget, source, target, size, rematch)
      whole.runs = joined(sections.flat_map(section => section.runs))
    }
  }

  whole.runs
}

// Takes a second look at as many of the doubtful sections as the budget allows.
fn mend_pass(
  edit sections: [Section],
  edit budget: Budget,
  source: Letters,
  target: Letters,
  size: Size,
  rematch: fn(Region) -> List<Run>,
) {
  for (at, doubt) in worst_first(source, target, sections, size) {
    edit section = sections[at]
    region = section.region
    if not budget.allows(region) { continue }
    other = rematch(region)
    if rough_score(source, target, region, other)
        > rough_score(source, target, region, section.runs) {
      section.runs = other
    }

    // A look is in vain unless it at least halves the doubt.
    budget.record(region, was_in_vain: 2 * section.doubt(source, target) > doubt)
  }
}

// The position and the doubt of each section that's worth a second look.
fn worst_first(
  source: Letters,
  target: Letters,
  sections: [Section],
  size: Size,
) -> List<(Size, Int)> {
  var found = List<(Size, Int)>()
  for at, section in sections {
    doubt = section.doubt(source, target)
    if doubt > 0 and section.has_gap_for(size) { found.push((at, doubt)) }
  }

  found.sorted_by(((_, doubt)) => -doubt)
}

// How much of the section looks wrongly matched, in letters.
fn Section.doubt(self, source: Letters, target: Letters) -> Int {
  left_over = @letters_left_over(source, target)
  if @has_suspect_jump(source, target) { left_over + jump_doubt } else { left_over }
}

// Counts the unmatched letters, and one for each cut inside a token, in the text that has fewer.
fn Section.letters_left_over(self, source: Letters, target: Letters) -> Int {
  var in_source = 0, in_target = 0
  for gap in @region.gaps(@runs) {
    if is_slip(source, target, gap) { continue }
    in_source += source.known_in(gap.source) + source.cuts_at(gap.source)
    in_target += target.known_in(gap.target) + target.cuts_at(gap.target)
  }

  min(in_source, in_target)
}

// At an excerpt's end, the words that lost their place may all have found other copies. Then the
// only signs are the jump, and a run more than it takes.
fn Section.has_suspect_jump(self, source: Letters, target: Letters) -> Bool {
  is_at_end = not (@region.follows_run and @region.precedes_run)
  is_at_end
    and @runs.size > 2
    and @region.gaps(@runs).any(gap => is_jump_between_copies(source, target, gap))
}

fn is_slip(source: Letters, target: Letters, gap: Region) -> Bool {
  width(gap) <= max_slip
    and not is_whole_tokens(source, gap.source)
    and not is_whole_tokens(target, gap.target)
}

fn is_whole_tokens(letters: Letters, span: Span) -> Bool {
  span.size() > 0 and letters.cuts_at(span) == 0
}

// Whether just one text skips a passage, and one of the runs beside that could go on into it.
fn is_jump_between_copies(source: Letters, target: Letters, gap: Region) -> Bool {
  is_jump =
    gap.follows_run and gap.precedes_run and gap.size() == width(gap) and gap.size() >= min_jump
  is_jump
    and (source.codes[gap.source.start] == target.codes[gap.target.start]
      or source.codes[gap.source.end - 1] == target.codes[gap.target.end - 1])
}

fn width(gap: Region) -> Int { max(gap.source.size(), gap.target.size()) }

fn Section.has_gap_for(self, size: Size) -> Bool {
  @region.gaps(@runs).any(gap => width(gap) * max_size_per_gap >= size)
}

// Where one text goes on far beyond the other, this keeps just `extra` letters of that, so that all
// of a book isn't searched again for each section of an excerpt.
fn Section.trim(edit self, extra: Size) {
  (first, last) = (@runs.first() else return, @runs.last() else return)
  (before, after) = (@region.before(first), @region.after(last))
  lead = min(before.source.size(), before.target.size()) + extra
  trail = min(after.source.size(), after.target.size()) + extra
  @region = Region {
    source: Span {
      start: max(before.source.start, first.source - lead),
      end: min(after.source.end, after.source.start + trail),
    },
    target: Span {
      start: max(before.target.start, first.target - lead),
      end: min(after.target.end, after.target.start + trail),
    },
  }
}

// Cuts after every `size` matched letters. The letter at each cut is a section by itself, which
// holds its neighbors in place as an anchor would.
fn Section.cut_up(self, first_size: Size, size: Size) -> List<Section> {
  var sections = List<Section>(), rest = @region, own = List<Run>(), room = first_size
  for run in @runs {
    var left = run
    while left.size > room {
      if room > 0 { own.push(left.part(0, room)) }
      pin = left.part(room, room + 1)
      sections.push(Section { region: rest.before(pin), runs: replace(edit own, []) })
      sections.push(Section { region: pin.region(), runs: [pin] })
      (rest, left, room) = (rest.after(pin), left.part(room + 1, left.size), size)
    }

    if left.size > 0 { own.push(left) }
    room -= left.size
  }

  sections.push(Section { region: rest, runs: own })
  sections
}
