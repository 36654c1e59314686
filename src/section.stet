import ./problem { Problem, max_sections }

// The steps of a route or a job from `start` up to, but not including, `end`.
pub data Section { start: Int, end: Int }

pub fn Section.size(self) -> Int { @end - @start }

// Whether it's a run of the steps below `total`. An empty run counts.
pub fn Section.is_within(self, total: Int) -> Bool { 0 <= @start <= @end <= total }

// Whether the sections follow one another from 0 to `total`, with no gap or overlap.
pub spec fn covers(sections: [Section], total: Int) -> Bool {
  (every section in sections { 0 <= section.start <= section.end <= total })
    and (every i in 1..sections.size { sections[i].start == sections[i - 1].end })
    and if sections.is_empty() {
      total == 0
    } else {
      sections[0].start == 0 and sections[sections.size - 1].end == total
    }
}

// Cuts the steps below `total` into `count` sections. The first ones take a step each of what's
// left over.
pub fn divide(total: Int, count: Int) -> List<Section> fails Problem {
  require total >= 0
  claim succeeds == (1 <= count <= 100_000_000)
  claim if succeeds { result.size == count and covers(result, total) }
  claim if succeeds {
    every section in result { total / count <= section.size() <= total.ceil_div(count) }
  }

  if count < 1 { fail :no_sections }
  if count > max_sections { fail :too_many_sections }
  var sections = List<Section>(), start = 0
  for index in 0..count {
    invariant start == index * (total / count) + min(index, total % count)

    end = start + total / count + Int(index < total % count)
    sections.push(Section { start, end })
    start = end
  }

  sections
}

// Whether the sections cover the steps below `total` evenly, each with 1 to `limit` of them, and
// one section fewer couldn't hold them all.
pub spec fn is_cut_by_limit(sections: [Section], total: Int, limit: Int) -> Bool {
  covers(sections, total)
    and (every section in sections { 1 <= section.size() <= limit })
    and (every a in sections {
      every b in sections { a.size() <= b.size() + 1 }
    })
    and (sections.size - 1) * limit < total
}

// Cuts the steps below `total` evenly, into the fewest sections that have at most `limit` each.
pub fn divide_by_limit(total: Int, limit: Int) -> List<Section> fails Problem {
  require total >= 0
  claim succeeds == (limit >= 1 and total <= limit * 100_000_000)
  claim if succeeds { is_cut_by_limit(result, total, limit) }

  if limit < 1 { fail :limit_below_one }
  if total == 0 { return [] }
  divide(total, total.ceil_div(limit))
}

// However the steps are cut, so many sections hold no more than `limit` times their number.
pub proof fn holds_at_most(sections: [Section], total: Int, limit: Int) {
  require covers(sections, total), every section in sections { section.size() <= limit }
  claim total <= sections.size * limit

  if sections.last() is some(last) {
    holds_at_most(sections[..sections.size - 1], last.start, limit)
  }
}
