// At most 100,000,000 sections may be asked for. test/large.stet asks for just that many.
import meander { Mask, Section }
import ./checks { cell, job_of }

const too_many = "too many sections: a request for more than 100,000,000 is too large"

fn answer(cut: fn() -> List<Section> fails meander.Problem) -> Text {
  sections = cut() catch problem { return "{problem}" }
  "{sections.size} sections"
}

test "too many sections are refused by a rectangle, a plan's route, a job and a pass" {
  count = each(100_000_001, 1_000_000_000_000)
  job = job_of("#", cell(0, 0))
  expect answer(() => meander.rectangle(2, 2).sections(count)) == too_many
  expect answer(() => meander.plan(Mask.parse("#")).routes[0].sections(count)) == too_many
  expect answer(() => job.sections(count)) == too_many
  expect answer(() => job.passes[0].route.sections(count)) == too_many
}

test "a limit that would take too many sections is refused" {
  (side, limit) = each((100_000, 1), (1_000_000_000, 10_000_000_000 - 1))
  expect answer(() => meander.rectangle(side, side).sections_of_at_most(limit)) == too_many
}

test "a larger limit on the same square is allowed" {
  sections = meander.rectangle(100_000, 100_000).sections_of_at_most(1_000_000)
  expect sections.size == 10_000 and sections.all(section => section.size() == 1_000_000)
}
