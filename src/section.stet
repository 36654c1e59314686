import ./problem { Problem }

// The steps of a route from `start` up to, but not including, `end`.
pub data Section { start: Int, end: Int }

pub fn Section.size(self) -> Int { @end - @start }

// Cuts the steps below `total` into `count` sections. The first ones take a step each of what's
// left over.
pub fn divide(total: Int, count: Int) -> List<Section> fails Problem {
  require total >= 0

  if count < 1 { fail :no_sections }
  if Size.of(count) is none { fail :too_large }
  var sections = List<Section>(), start = 0
  for index in 0..count {
    end = start + total / count + Int(index < total % count)
    sections.push(Section { start, end })
    start = end
  }

  sections
}
