// Cutting a route or a job into sections. Both keep the same promises, stated in src/section.stet.

part of meander

// Cuts the route into `count` sections, in order. If its cells don't divide evenly, the first
// sections are one cell longer, and if there are too few of them, the last sections are empty.
pub fn Route.sections(self, count: Int) -> List<Section> fails Problem {
  claim succeeds == sections.is_allowed_count(count)
  claim if succeeds { sections.is_cut_by_count(result, @size(), count) }

  sections.divide(@size(), count)
}

// Cuts the job into `count` sections, just as a route is cut. One may span several passes.
pub fn Job.sections(self, count: Int) -> List<Section> fails Problem {
  claim succeeds == sections.is_allowed_count(count)
  claim if succeeds { sections.is_cut_by_count(result, @size(), count) }

  sections.divide(@size(), count)
}

// Cuts the route into as few sections as will do, in order, with at most `limit` cells in each.
// They're as even as those of `sections`, and a route with no cells has none.
pub fn Route.sections_of_at_most(self, limit: Int) -> List<Section> fails Problem {
  claim succeeds == sections.is_allowed_limit(@size(), limit)
  claim if succeeds { sections.is_cut_by_limit(result, @size(), limit) }

  sections.divide_by_limit(@size(), limit)
}

// Cuts the job into as few sections as will do, with at most `limit` cells in each, just as a route
// is cut. Travel doesn't count, and a section may span several passes.
pub fn Job.sections_of_at_most(self, limit: Int) -> List<Section> fails Problem {
  claim succeeds == sections.is_allowed_limit(@size(), limit)
  claim if succeeds { sections.is_cut_by_limit(result, @size(), limit) }

  sections.divide_by_limit(@size(), limit)
}

// No other way of cutting a route that keeps to the limit, even or not, takes fewer fills of ink.
pub proof fn no_fewer_sections_would_do(route: Route, limit: Int, other: [Section]) {
  claim if route.sections_of_at_most(limit) returns chosen {
    sections.is_no_worse_than(chosen, other, route.size(), limit)
  }

  sections.holds_at_most(other, route.size(), limit)
}

// The same holds for a job.
pub proof fn no_fewer_job_sections_would_do(made: Job, limit: Int, other: [Section]) {
  claim if made.sections_of_at_most(limit) returns chosen {
    sections.is_no_worse_than(chosen, other, made.size(), limit)
  }

  sections.holds_at_most(other, made.size(), limit)
}
