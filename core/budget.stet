// Limits the work of mending. Texts that really differ are doubtful all over, so only so many
// letters are matched again in vain, and no region is matched again twice.

import ./runs { Region, Run }

// A budget starts with enough for all of the gaps, and for this many of the longest sections.
const spare_sections = 8

// Each pass can afford a few sections, whatever those before it have spent. It's given the size of
// its region divided by `pass_divisor`, and `pass_extra` more.
const pass_divisor = 32
const pass_extra = 2048

pub type Budget { letters_left: Int, tried: Set<Region> = Set() }

pub fn Budget.new(whole: Region, runs: [Run], longest_section: Int) -> Budget {
  in_runs = 2 * runs.sum(run => run.size)
  in_gaps = whole.size() - in_runs
  Budget { letters_left: in_gaps + min(in_runs, spare_sections * longest_section) }
}

pub fn Budget.start_pass(edit self, region: Region) {
  @letters_left += region.size() / pass_divisor + pass_extra
}

pub fn Budget.allows(self, region: Region) -> Bool {
  region.size() <= @letters_left and not @tried.has(region)
}

// A second look that helped is free.
pub fn Budget.record(edit self, region: Region, was_in_vain: Bool) {
  @tried.add(region)
  if was_in_vain { @letters_left -= region.size() }
}
