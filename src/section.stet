// Cuts a number of steps into sections. The spec functions here state each promise about sections,
// and the sections.stet at the top claims them of routes and jobs.

import ./problem { Problem }

// A list of this many takes 1.6 GB. A mistaken request for more is refused, since running out of
// memory would stop the caller's program with nothing to catch.
pub const max_sections = 100_000_000

// The steps of a route or a job from `start` up to, but not including, `end`.
pub data Section { start: Int, end: Int }

pub fn Section.size(self) -> Int { @end - @start }

// Whether it's a run of the steps below `total`. An empty run counts.
pub fn Section.is_within(self, total: Int) -> Bool { 0 <= @start <= @end <= total }

// Cuts the steps below `total` into `count` sections. The first ones take a step each of what's
// left over.
pub fn divide(total: Int, count: Int) -> List<Section> fails Problem {
  require total >= 0
  claim succeeds == is_allowed_count(count)
  claim if succeeds { is_cut_by_count(result, total, count) }

  // `divide_by_limit` needs to know how long they are.
  claim if succeeds {
    every section in result { total / count <= section.size() <= total.ceil_div(count) }
  }

  if count < 1 { fail :no_sections }
  if count > max_sections { fail :too_many_sections }
  var sections = List<Section>(), start = 0
  for index in 0..count {
    invariant start == index * (total / count) + min(index, total % count)

    end = start + total / count + Int(index < total % count)
    sections.push(Section { start, end })
    start = end
  }

  sections
}

// Cuts the steps below `total` evenly, into the fewest sections that have at most `limit` each.
pub fn divide_by_limit(total: Int, limit: Int) -> List<Section> fails Problem {
  require total >= 0
  claim succeeds == is_allowed_limit(total, limit)
  claim if succeeds { is_cut_by_limit(result, total, limit) }

  if limit < 1 { fail :limit_below_one }
  if total == 0 { return [] }
  divide(total, total.ceil_div(limit))
}

// The claims have their own copy of the limit, so that a slip in `max_sections` would show.
spec fn promised_max_sections() -> Int { 100_000_000 }

pub spec fn is_allowed_count(count: Int) -> Bool { 1 <= count <= promised_max_sections() }

pub spec fn is_allowed_limit(total: Int, limit: Int) -> Bool {
  limit >= 1 and total <= limit * promised_max_sections()
}

// Whether the sections follow one another from 0 to `total`, with no gap or overlap.
pub spec fn covers(sections: [Section], total: Int) -> Bool {
  (every section in sections { 0 <= section.start <= section.end <= total })
    and (every i in 1..sections.size { sections[i].start == sections[i - 1].end })
    and if sections.is_empty() {
      total == 0
    } else {
      sections[0].start == 0 and sections[sections.size - 1].end == total
    }
}

// Whether none is more than a step longer than another.
spec fn are_even(sections: [Section]) -> Bool {
  every a in sections {
    every b in sections { a.size() <= b.size() + 1 }
  }
}

// Whether the sections cover the steps below `total`, evenly or not, with at most `limit` in each.
spec fn keeps_to_limit(sections: [Section], total: Int, limit: Int) -> Bool {
  covers(sections, total) and every section in sections { section.size() <= limit }
}

// What a caller gets by asking for a number of sections.
pub spec fn is_cut_by_count(sections: [Section], total: Int, count: Int) -> Bool {
  covers(sections, total) and are_even(sections) and sections.size == count
}

// What a caller gets by asking for a limit. None is empty, and one section fewer couldn't hold all
// of the steps.
pub spec fn is_cut_by_limit(sections: [Section], total: Int, limit: Int) -> Bool {
  keeps_to_limit(sections, total, limit)
    and are_even(sections)
    and (every section in sections { section.size() >= 1 })
    and (sections.size - 1) * limit < total
}

// Whether `other` has at least as many sections as `chosen`, if it keeps to the limit at all.
pub spec fn is_no_worse_than(chosen: [Section], other: [Section], total: Int, limit: Int) -> Bool {
  if keeps_to_limit(other, total, limit) { chosen.size <= other.size }
}

// However the steps are cut, so many sections hold no more than `limit` times their number.
pub proof fn holds_at_most(sections: [Section], total: Int, limit: Int) {
  claim if keeps_to_limit(sections, total, limit) { total <= sections.size * limit }

  if sections.last() is some(last) {
    holds_at_most(sections[..sections.size - 1], last.start, limit)
  }
}
